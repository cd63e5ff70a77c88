// One operator's place in their script, and the state of their session.
import ./consoles { Rest }
import ./script { Script }

pub type Ending =
  | finished
  | exited(code: Int, steps_left: Int)
  | killed(signal: Int)
  | silent
  | overdue  // It hung on its way out.
  | deadlocked

pub type State = working | ready | blocked | ended(Ending)

pub type Seat {
  pub readonly steps: List<Text>,
  pub readonly scheduled: Size = 0,  // How many of them have had their place in the schedule.
  pub readonly typed: Size = 0,      // That's one fewer if the console had ended before the last.
  pub readonly state: State = :working,
}
  claim @typed <= @scheduled <= @steps.size
  claim if @state is :ready { @typed == @scheduled and @typed < @steps.size }
  claim if @state is :ended(:finished) { @typed == @steps.size }
  claim if @state is :ended(:exited(_, left)) { left == @steps.size - @typed }

pub fn Seat.new(script: Script) -> Seat {
  claim result.steps == script.steps and result.scheduled == 0 and result.state is :working

  Seat { steps: script.steps }
}

// Returns the line to type next.
pub fn Seat.take_step(edit self) -> Text {
  proved require @state is :ready
  claim result == @steps[old @typed] and @typed == old @typed + 1 and @steps == old @steps
  claim @scheduled == old @scheduled + 1 and @state is :working

  @state = :working
  @scheduled += 1
  @typed += 1
  @steps[@typed - 1]
}

// The console had ended when its next step came up.
pub fn Seat.miss_step(edit self) {
  proved require @state is :ready
  claim @typed == old @typed and @steps == old @steps
  claim @scheduled == old @scheduled + 1 and @state is :working

  @state = :working
  @scheduled += 1
}

pub fn Seat.come_to_rest(edit self, rest: Rest) {
  claim (@state is :ready) == (rest is :prompt and @typed < @steps.size)
  claim @typed == old @typed and @scheduled == old @scheduled and @steps == old @steps

  if rest is :prompt and @typed < @scheduled { panic("a console that has ended gives no prompt") }
  steps_left = @steps.size - @typed
  @state = match rest {
    :prompt if steps_left > 0 => :ready
    :prompt => :ended(:finished)
    :blocked(_) => :blocked
    :exited(0) if steps_left == 0 => :ended(:finished)
    :exited(code) => :ended(:exited(code, steps_left))
    :killed(signal) => :ended(:killed(signal))
    :silent => :ended(:silent)
  }
}

// Its console outlasted the hang-up. Returns whether that's now its ending, as it is unless the
// console had already hung in a step.
pub fn Seat.overstay(edit self) -> Bool {
  proved require @state is :ended(_)
  claim @typed == old @typed and @scheduled == old @scheduled and @steps == old @steps

  if @state is :ended(:silent) { return false }
  @state = :ended(:overdue)
  true
}
