// Reads the files in Linux's /proc, for the other modules in this folder. Any of their looks may
// fail because a process ended in the middle of it, so callers look again.
import error
import io

// A process's name needn't be UTF-8.
internal fn read(path: Path) -> Text { io.read(path).utf8_lossy() }

internal fn field(text: Str, label: Str) -> Str {
  for line in text.lines() {
    if line.strip_prefix(label) is some(value) { return value.trim() }
  }

  fail error.other("/proc has no {label} line. Linux 5.14 or later is needed")
}

internal fn number(text: Str) -> Int {
  text.to_int() else fail error.other("/proc has {text} where a number was expected")
}
