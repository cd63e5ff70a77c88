// The toy engine: a folder with a file for each stock, which all the consoles share.
import error
import io
import ./stock { Stock, Symbol }

pub data Engine { folder: Path }

// Puts every stock in its opening state.
pub fn Engine.init(self) {
  io.make_folders(@folder, durable: false)
  for symbol in Symbol.all {
    @save(symbol, Stock { status: :trading, band: symbol.opening })
  }
}

pub fn Engine.load(self, symbol: Symbol) -> Stock {
  line = io.read_text("{@folder}/{symbol.code}")
  Stock.parse(line) else fail error.other("the record of {symbol.code} is damaged")
}

pub fn Engine.save(self, symbol: Symbol, stock: Stock) {
  io.save("{@folder}/{symbol.code}", stock.text(), durable: false)
}

pub fn Engine.describe(self, symbol: Symbol) -> Text { "{symbol.code} {@load(symbol).text()}" }

pub fn Engine.show(self) {
  for symbol in Symbol.all { Console.print(@describe(symbol)) }
}
