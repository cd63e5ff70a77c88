// One operator's place in their script, and the state of their session.
import ./consoles { Rest }
import ./script { Script }

pub type Ending =
  | finished
  | exited(code: Int, steps_left: Int)
  | killed(signal: Int)
  | silent
  | deadlocked

pub type State = working | ready | blocked | ended(Ending)

pub type Seat {
  pub readonly steps: List<Text>,
  pub readonly typed: Size = 0,
  pub readonly state: State = :working,
}
  claim @typed <= @steps.size
  claim if @state is :ready { @typed < @steps.size }
  claim if @state is :ended(:finished) { @typed == @steps.size }

pub fn Seat.new(script: Script) -> Seat {
  claim result.steps == script.steps and result.typed == 0 and result.state is :working

  Seat { steps: script.steps }
}

// Returns the line to type next.
pub fn Seat.take_step(edit self) -> Text {
  proved require @state is :ready
  claim result == @steps[old @typed] and @typed == old @typed + 1 and @steps == old @steps
  claim @state is :working

  @state = :working
  @typed += 1
  @steps[@typed - 1]
}

pub fn Seat.come_to_rest(edit self, rest: Rest) {
  claim (@state is :ready) == (rest is :prompt and @typed < @steps.size)
  claim @typed == old @typed and @steps == old @steps

  steps_left = @steps.size - @typed
  @state = match rest {
    :prompt if steps_left > 0 => :ready
    :prompt => :ended(:finished)
    :blocked(_) => :blocked
    :exited(0) if steps_left == 0 => :ended(:finished)
    :exited(code) => :ended(:exited(code, steps_left))
    :killed(signal) => :ended(:killed(signal))
    :silent => :ended(:silent)
  }
}
