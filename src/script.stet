// An operator's script: the lines that they type, in order.

// A terminal drops whatever a line has beyond this, so a longer step couldn't be typed as written.
const max_step_bytes = 4095

// `commands` has the number of each step's command, counted from 1. It's empty if no divider was
// named.
pub data Script { name: Text, steps: List<Text>, commands: List<Size> = [] }
  where steps.size > 0 and (commands.is_empty() or commands.size == steps.size)

pub fn Script.is_divided(self) -> Bool { not @commands.is_empty() }

pub fn Script.count_commands(self) -> Size { @commands.last() else 1 }

pub fn Script.begins_command(self, step: Size) -> Bool {
  step < @commands.size and (step == 0 or @commands[step] != @commands[step - 1])
}

// Whether a divider follows the first `steps` of an operator's script.
pub spec fn has_divider(scripts: [Script], operator: Int, steps: Int) -> Bool {
  0 <= operator < scripts.size
    and 0 < steps < scripts[operator].commands.size
    and scripts[operator].commands[steps] != scripts[operator].commands[steps - 1]
}

pub spec fn are_divided(scripts: [Script]) -> Bool {
  every script in scripts { script.commands.size > 0 }
}

pub spec fn sizes_of(scripts: [Script]) -> [Int] { scripts.map(script => script.steps.size) }

pub type Problem = empty | too_long(line: Int) | control_character(line: Int)

pub fn Problem.message(self) -> Text {
  match self {
    :empty => "it has no steps"
    :too_long(line) => "line {line} is over {max_step_bytes} bytes, which a terminal can't take"
    :control_character(line) => "line {line} has a control character, which a terminal may act on"
  }
}

spec fn steps_among(lines: [Str], divider: List<u8>?) -> [Str] {
  lines.filter(line => divider is not some(text) or line.bytes != text)
}

// Each line but a divider is a step, so a blank one presses Enter.
pub fn parse(name: Str, text: Str, divider: List<u8>? = none) -> Script {
  // No divider is a step, and no step is lost or moved.
  claim if succeeds { result.steps == steps_among(text.lines(), divider) }
  claim if succeeds { result.is_divided() == (divider is not none) }

  var steps = List<Text>(), commands = List<Size>(), command = 1
  for index, line in text.lines() {
    if is_divider(line, divider) {
      if commands.last() == command { command += 1 }
      continue
    }

    if line.size > max_step_bytes { fail Problem.too_long(index + 1) }
    if line.bytes.any(is_control) { fail Problem.control_character(index + 1) }
    steps.push(line)
    if divider is not none { commands.push(command) }
  }

  if steps.is_empty() { fail Problem.empty }
  Script { name, steps, commands }
}

fn is_divider(line: Str, divider: List<u8>?) -> Bool {
  divider is some(text) and line.bytes == text
}

fn is_control(byte: u8) -> Bool { byte < ' ' or byte == 0x7f }

// Names an operator after their script's file. The name differs from those that are taken, and has
// none of a schedule's punctuation.
pub fn name_for(path: Str, taken: [Text]) -> Text {
  claim not taken.has(result)

  file = path.cut_last('/').1 else path
  var stem = ""
  for char in file.cut('.').0.chars {
    stem.push_char(if char is ',' | ':' | ' ' or char.is_unsafe_to_print() { '_' } else { char })
  }

  if stem.is_empty() { stem = "operator" }
  var name = stem, copies = 1
  while taken.has(name) {
    copies += 1
    name = "{stem}-{copies}"
  }

  name
}

expect parse("ann", "halt ACME\r\n\nyes\n").steps == ["halt ACME", "", "yes"]
expect parse("ann", "yes").steps == ["yes"]
expect parse("ann", "") fails Problem.empty
expect parse("ann", "a\nb\u{3}") fails Problem.control_character(2)
expect parse("ann", "x".repeat(4095)).steps.size == 1
expect parse("ann", "x".repeat(4096)) fails Problem.too_long(1)

test name_for {
  "desk/ann.txt", []         => "ann"
  "ann", ["ann", "ann-2"]    => "ann-3"
  "night shift:1,2.keys", [] => "night_shift_1_2"
  "./.keys", []              => "operator"
}
