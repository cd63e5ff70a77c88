fn divided(text: Str, divider: Str) -> (List<Text>, List<Size>) {
  script = parse("ann", text, copy divider.bytes)
  (script.steps, script.commands)
}

expect divided("a\nb\n---\nc\n", "---") == (["a", "b", "c"], [1, 1, 2])
expect divided("---\r\na\r\n---\r\n---\r\n\r\n---", "---") == (["a", ""], [1, 2])
expect divided("--- \n----\n ---\n", "---") == (["--- ", "----", " ---"], [1, 1, 1])
expect divided("\na\n \n\n\nb\n\n", "") == (["a", " ", "b"], [1, 1, 2])
expect divided("---\n---\n", "---") fails Problem.empty
expect parse("ann", "a\n---\n\n") == Script { name: "ann", steps: ["a", "---", ""] }

// What a terminal can't take is no trouble in a divider, which still counts as a line of the file.
expect divided("a\n\t\nb\n", "\t") == (["a", "b"], [1, 2])
expect divided("a\n{"-".repeat(5000)}\nb\n", "-".repeat(5000)) == (["a", "b"], [1, 2])
expect divided("a\n---\nb\tc\n", "---") fails Problem.control_character(3)

type Line = blank | dashes | word

test "the commands are the stretches of lines between dividers" (kinds: List<Line>) {
  divider = each("", "---")
  lines = List.filled_by(kinds.size, at => match kinds[at] {
    :blank => ""
    :dashes => "---"
    :word => "step {at}"
  })

  var steps = List<Text>(), commands = List<Size>()
  stretches = lines.split_where(line => line == divider).filter(each => not each.is_empty())
  for index, stretch in stretches {
    steps.extend(stretch)
    commands.grow_by(stretch.size, index + 1)
  }

  text = lines.map(line => "{line}\n").join("")
  if steps.is_empty() {
    expect divided(text, divider) fails Problem.empty
  } else {
    expect divided(text, divider) == (steps, commands)
  }
}
