// The toy engine: a folder with a file for each stock, which all the consoles share.
import error
import exec
import io
import ./stock { Stock, Symbol }

pub data Engine { folder: Path }

// Puts every stock in its opening state.
pub fn Engine.init(self) {
  io.make_folders(@folder, durable: false)
  for symbol in Symbol.all {
    @save(symbol, Stock { status: :trading, band: symbol.opening })
  }
}

pub fn Engine.load(self, symbol: Symbol) -> Stock {
  line = io.read_text("{@folder}/{symbol.code}")
  Stock.parse(line) else fail error.other("the record of {symbol.code} is damaged")
}

pub fn Engine.save(self, symbol: Symbol, stock: Stock) {
  io.save("{@folder}/{symbol.code}", stock.text(), durable: false)
}

pub fn Engine.describe(self, symbol: Symbol) -> Text { "{symbol.code} {@load(symbol).text()}" }

pub fn Engine.show(self) {
  for symbol in Symbol.all { Console.print(@describe(symbol)) }
}

// Waits for the stock's lock, which lasts until the result is dropped.
pub fn Engine.lock(self, symbol: Symbol) -> io.File {
  file = io.open_to_write("{@folder}/{symbol.code}.lock", durable: false)
  file.lock(wait: 0s) catch io.Error { reason: :busy, .. } { wait_in_kernel(file) }
  file
}

// `File.lock` waits by polling, which looks like any other sleep from outside. flock(1) waits in
// the kernel, where the tester can see what for. It locks our own open file, so the lock outlasts
// it.
fn wait_in_kernel(file: io.File) {
  :ok(shared) = Exec.from_file(file.handle, 0) else fail error.other("can't share {file.name}")
  options = exec.Start { extra_fds: [shared.id()], input_permit: exec.any_input() }
  :started(flock) = exec.start("flock 3", options) else fail error.other("can't run flock")
  if exec.wait_for_end(flock) is not :exited(0) { fail error.other("can't lock {file.name}") }
}
