// Sees that a console has come to a prompt, and checks before its next step that it's still there.
// It isn't frozen meanwhile, so it may have left, as when a question times out.
part of sessions

// How long a console may run without printing, and still be taken to be printing a notice.
const longest_notice = 250ms

// A session's threads as they were left at a prompt, and those that were waiting for the terminal.
data PromptSighting { threads: List<Thread>, readers: List<Thread> }

// Returns none if the lull is only a pause.
fn Sessions.find_prompt(edit self, operator: Operator, lull: Lull) -> PromptSighting? {
  edit session = @session(operator)
  if not @prompts.recognize(session.terminal.answer) { return none }
  if session.processes.console_threads(lull.threads).is_empty() { return none }
  readers = readers_of(session.terminal, lull.sleepers, @processor)
  if readers.is_empty() or session.terminal.read_output() { return none }

  // The nudges made the readers run.
  threads = lull.threads.map(was => readers.first_where(now => now.id == was.id) else was)
  PromptSighting { threads, readers }
}

// Whether the console's last prompt still stands, so that it needn't be waited for again.
fn Sessions.is_still_at_prompt(edit self, operator: Operator) -> Bool {
  // With named prompts, even a notice calls for another, so the output has to be read again.
  if @prompts.are_named() { return false }

  // Only those threads could have started another.
  seen = copy @slots[operator].prompt else panic("a step is offered only after a prompt")
  if are_unchanged(seen.threads) { return true }

  // One look may not tell, since it may be printing a notice, or have a timer that keeps waking it.
  var last_sign = Clock.monotonic()
  poll(@patience, () => {
    if @is_listening(operator, seen) is some(answer) { return answer }
    if not @session(operator).processes.has_console() { return false }
    if @is_printing_or_reading(operator) { last_sign = Clock.monotonic() }
    if Clock.monotonic() - last_sign > longest_notice { false } else { none }
  }) else false
}

// Whether a console is waiting for its terminal and isn't blocked, or none if it stirs too much to
// tell.
fn Sessions.is_listening(edit self, operator: Operator, seen: PromptSighting) -> Bool? {
  lull = try @session(operator).find_lull(@processor)
  if not @blocks(operator, lull.waits).is_empty() { return false }

  session = @session(operator)
  if session.processes.console_threads(lull.threads).is_empty() { return false }
  if seen.readers.any(reader => lull.threads.has(reader)) { return true }
  if not readers_of(session.terminal, lull.sleepers, @processor).is_empty() { return true }
  if session.processes.threads() == lull.threads { false } else { none }
}

// Whether a console has printed more, or has a thread that could be waiting for its terminal.
fn Sessions.is_printing_or_reading(edit self, operator: Operator) -> Bool {
  edit session = @session(operator)
  if session.terminal.read_output() { return true }
  sleepers = sleepers_in(session.processes.threads(), @processor)
  sleepers.any(sleeper => sleeper.call is :input(_, _))
}

// A console that hasn't ended has to prompt again, or its step could never be typed.
fn Sessions.await_another_prompt(edit self, operator: Operator) -> Rest {
  rest = @await_rest(operator)
  if rest is :blocked(_) | :silent and @session(operator).processes.has_console() {
    fail error.other(
      "console {operator + 1} left its prompt by itself, and didn't come back to one"
    )
  }

  rest
}
