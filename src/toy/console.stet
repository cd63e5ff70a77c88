// An operator's console for the toy exchange. It has two faults on purpose, for the tester to find,
// and each is marked below. Neither shows while only one operator is at work.
import io
import system
import ./engine { Engine }
import ./stock { Band, Status, Stock, Symbol }

// Ends a command early, with nothing changed.
table Refusal     | message: Str {
  unknown_command | "Commands: status, halt, resume, limits or match, and a stock; quit."
  unknown_stock   | "There's no such stock."
  bad_limits      | "Limits are whole numbers above 0, with the lower one first."
  own_limits      | "A stock already matches itself."
  not_confirmed   | "Nothing was changed."
}

type LoggedOut {}

pub fn run(engine: Engine) {
  loop {
    reply = obey(engine, ask("exchange")) catch e {
      match e {
        Refusal(refusal) => refusal.message
        LoggedOut(_) => return
        else => fail e
      }
    }

    Console.print(reply)
  }
}

fn obey(engine: Engine, line: Str) -> Text {
  match line.words().list() {
    ["status", code] => engine.describe(find_stock(code))
    ["halt", code] => set_status(engine, find_stock(code), :halted)
    ["resume", code] => set_status(engine, find_stock(code), :trading)
    ["limits", code] => amend_limits(engine, find_stock(code))
    ["match", code] => match_limits(engine, find_stock(code))
    ["quit"] => fail LoggedOut {}
    else => fail Refusal.unknown_command
  }
}

// The first fault: this reads the record before it has the lock, and later writes all of it back.
fn set_status(engine: Engine, symbol: Symbol, status: Status) -> Text {
  before = engine.load(symbol)
  reason = ask("Reason")
  confirm("Mark {symbol.code} as {status.name} ({reason})?")
  _lock = engine.lock(symbol)
  commit(engine, symbol, Stock { ..before, status })
}

fn amend_limits(engine: Engine, symbol: Symbol) -> Text {
  _lock = engine.lock(symbol)
  low = ask("Lower limit")
  high = ask("Upper limit")
  band = Band.parse(low, high) else fail Refusal.bad_limits
  confirm_limits(engine, symbol, band)
}

// The second fault: this takes its two locks in the order that the operator names the stocks.
fn match_limits(engine: Engine, symbol: Symbol) -> Text {
  _lock = engine.lock(symbol)
  source = find_stock(ask("Take the limits of"))
  if source == symbol { fail Refusal.own_limits }
  _source_lock = engine.lock(source)
  confirm_limits(engine, symbol, engine.load(source).band)
}

// The caller holds the stock's lock.
fn confirm_limits(engine: Engine, symbol: Symbol, band: Band) -> Text {
  confirm("Set the limits of {symbol.code} to {band.text()}?")
  commit(engine, symbol, Stock { ..engine.load(symbol), band })
}

fn commit(engine: Engine, symbol: Symbol, stock: Stock) -> Text {
  engine.save(symbol, stock)
  "Done: {engine.describe(symbol)}"
}

fn find_stock(code: Str) -> Symbol { Symbol.parse(code) else fail Refusal.unknown_stock }

fn confirm(question: Str) {
  if ask("{question} yes/no") != "yes" { fail Refusal.not_confirmed }
}

fn ask(question: Str) -> Text {
  io.write_stdout("{question}> ")
  line = io.read_stdin_line(system.no_limit) else fail LoggedOut {}
  copy line.utf8_lossy().trim()
}
