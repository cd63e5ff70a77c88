// One operator's place in their script, and the state of their session.
import ./consoles { Rest }
import ./ending { Ending, Role }
import ./script { Script }

pub type State = working | ready | blocked | ended(Ending)

pub type Seat {
  pub readonly steps: List<Text>,
  pub readonly scheduled: Size = 0,  // How many of them have had their place in the schedule.
  pub readonly typed: Size = 0,      // That's one fewer if the console had ended before the last.
  pub readonly state: State = :working,
}
  claim @typed <= @scheduled <= @steps.size
  claim if @state is :ready { @typed == @scheduled and @typed < @steps.size }
  claim if @state is :ended(:finished) { @typed == @steps.size }
  claim if @state is :ended(:exited(_, left)) { left == @steps.size - @typed }

pub fn Seat.new(script: Script) -> Seat {
  claim result.steps == script.steps and result.scheduled == 0 and result.state is :working

  Seat { steps: script.steps }
}

// Returns the step to type next.
pub fn Seat.take_step(edit self) -> Text {
  proved require @state is :ready
  claim result == @steps[old @typed] and @typed == old @typed + 1 and @steps == old @steps
  claim @scheduled == old @scheduled + 1 and @state is :working

  @state = :working
  @scheduled += 1
  @typed += 1
  @steps[@typed - 1]
}

// The console had ended when its next step came up.
pub fn Seat.miss_step(edit self) {
  proved require @state is :ready
  claim @typed == old @typed and @steps == old @steps
  claim @scheduled == old @scheduled + 1 and @state is :working

  @state = :working
  @scheduled += 1
}

pub fn Seat.come_to_rest(edit self, rest: Rest) {
  claim (@state is :ready) == (rest is :prompt and @typed < @steps.size)
  claim @typed == old @typed and @scheduled == old @scheduled and @steps == old @steps

  if rest is :prompt and @typed < @scheduled { panic("a console that has ended gives no prompt") }
  @state = match ending.after_step(rest, @steps.size - @typed) {
    some(how) => :ended(how)
    none => if rest is :prompt { :ready } else { :blocked }
  }
}

// Takes note of where its console came to rest after the hang-up. Returns its new ending, if that
// has changed.
pub fn Seat.depart(edit self, rest: Rest, role: Role) -> Ending? {
  proved require @state is :ended(_)
  claim @typed == old @typed and @scheduled == old @scheduled and @steps == old @steps

  so_far = @ending() else panic("only a session that has ended is hung up")
  revised = ending.after_hang_up(so_far, rest, role)
  @state = :ended(revised)
  if revised == so_far { none } else { revised }
}

pub fn Seat.ending(self) -> Ending? {
  if @state is :ended(how) { how } else { none }
}
