// The toy exchange's stocks, and the line of text that each is stored and shown as.

pub table Symbol | code: Str | opening: Band {
  acme           | "ACME"    | Band { low: 90, high: 110 }
  bolt           | "BOLT"    | Band { low: 40, high: 60 }
  crux           | "CRUX"    | Band { low: 200, high: 250 }
}

// A stock's price limits.
pub data Band { low: Int, high: Int } where 0 < low < high

pub type Status = trading | halted
pub data Stock { status: Status, band: Band }

pub fn Symbol.parse(code: Str) -> Symbol? {
  for symbol in Symbol.all {
    if symbol.code == code { return symbol }
  }

  none
}

pub fn Band.parse(low_text: Str, high_text: Str) -> Band? {
  low = try low_text.to_int()
  high = try high_text.to_int()
  if 0 < low < high { Band { low, high } } else { none }
}

pub fn Band.text(self) -> Text { "{@low}..{@high}" }

pub fn Stock.text(self) -> Text { "{@status.name} {@band.text()}" }

pub fn Stock.parse(line: Str) -> Stock? {
  (status, some(band)) = line.cut(' ') else return none
  (low, some(high)) = band.cut_text("..") else return none
  Stock { status: try Status.from_name(status), band: try Band.parse(low, high) }
}

test "a stock reads back as it was written" (stock: Stock) {
  expect Stock.parse(stock.text()) == stock
}

expect Band.parse("5", "5") is none
expect Band.parse("0", "5") is none
expect Stock.parse("closed 1..2") is none
