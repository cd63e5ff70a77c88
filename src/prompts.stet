// What a console prints when it wants a line.

const usual_end = "> "

// The texts that the user named, if any. They needn't be UTF-8.
pub data Prompts { named: List<List<u8>> }

pub fn Prompts.are_named(self) -> Bool { not @named.is_empty() }

// Whether a console's output ends as a prompt does.
pub fn Prompts.recognize(self, output: [u8]) -> Bool {
  if @are_named() {
    @named.any(text => output.ends_with(text))
  } else {
    output.ends_with(usual_end)
  }
}
