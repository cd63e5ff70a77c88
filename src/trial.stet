// Plays the scripts once, in one order.
import error
import system
import ./consoles { Consoles }
import ./course { Course, Move }
import ./schedule { Operator, Schedule }
import ./script { Script }
import ./seat { Ending, Seat }

pub type Happening = typed(Text) | said(Text) | blocked(by: List<Operator>) | woken | ended(Ending)

pub data Event { operator: Operator, happening: Happening }
pub data Trial { moves: Course, events: List<Event>, endings: List<Ending> }
pub data Run { trial: Trial, final_state: Text }

// The schedule gave a step, counted from 1, to a session that couldn't take it.
pub data NotReady { operator: Operator, step: Int }

pub fn Trial.schedule(self) -> Schedule { course.schedule_of(@moves) }

// Follows `prefix`, and from there stays with each operator for as long as they can go on.
pub fn play<C: Consoles>(edit consoles: C, scripts: [Script], prefix: [Operator]) -> Trial {
  var room = Room { seats: scripts.map(Seat.new) }
  for operator in 0..scripts.size { room.open(edit consoles, operator) }

  var moves = Course()
  loop {
    ready = share(room.ready(), moves)
    operator = choose(prefix, moves, ready) else break
    if room.seats[operator].state is not :ready { fail NotReady { operator, step: moves.size + 1 } }
    room.type_step(edit consoles, operator)
    room.wake_waiters(edit consoles)
    moves.push(Move { operator, ready })
  }

  // Nobody is left to free a session that's still blocked.
  endings = room.seats.map(seat => if seat.state is :ended(ending) { ending } else { :deadlocked })
  for operator in copy room.waiting { room.note(operator, :ended(:deadlocked)) }
  Trial { moves, events: room.events, endings }
}

// The search keeps every course, and who is ready seldom changes from one move to the next.
fn share(take ready: List<Operator>, moves: [Move]) -> Frozen<List<Operator>> {
  if moves.last() is some(last) and last.ready[..] == ready { last.ready } else { Frozen.of(ready) }
}

fn choose(prefix: [Operator], moves: [Move], ready: [Operator]) -> Operator? {
  if moves.size < prefix.size { return prefix[moves.size] }
  if moves.last() is some(last) and ready.has(last.operator) { return last.operator }
  ready.first()
}

type Room {
  seats: List<Seat>,
  waiting: List<Operator> = [],  // The blocked sessions, with the longest wait first.
  events: List<Event> = [],
}

fn Room.ready(self) -> List<Operator> {
  var ready = List<Operator>()
  for operator, seat in @seats {
    if seat.state is :ready { ready.push(operator) }
  }

  ready
}

fn Room.open<C: Consoles>(edit self, edit consoles: C, operator: Operator) {
  consoles.open()
  reply = consoles.settle(operator)
  if reply.rest is not :prompt {
    printed = system.unquoted_line(reply.output.last_bytes(200).trim())
    fail error.other("console {operator + 1} didn't open at a prompt. It printed: {printed}")
  }

  @seats[operator].come_to_rest(reply.rest)
  @note(operator, :said(reply.output))
}

fn Room.type_step<C: Consoles>(edit self, edit consoles: C, operator: Operator) {
  proved require operator < @seats.size and @seats[operator].state is :ready

  line = @seats[operator].take_step()
  consoles.send(operator, line)
  @note(operator, :typed(line))
  @watch(edit consoles, operator)
}

fn Room.watch<C: Consoles>(edit self, edit consoles: C, operator: Operator) {
  reply = consoles.settle(operator)
  @seats[operator].come_to_rest(reply.rest)
  @note(operator, :said(reply.output))
  if reply.rest is :blocked(holders) {
    @waiting.push_unique(operator)
    @note(operator, :blocked(holders))
  } else {
    @waiting.retain(waiter => waiter != operator)
  }

  if @seats[operator].state is :ended(ending) {
    consoles.hang_up(operator)
    @note(operator, :ended(ending))
  }
}

// A session that wakes may free one that's ahead of it, so each wake starts again from the front.
fn Room.wake_waiters<C: Consoles>(edit self, edit consoles: C) {
  var place = 0
  while place < @waiting.size {
    operator = @waiting[place]
    place += 1
    if consoles.wake(operator) {
      @note(operator, :woken)
      @watch(edit consoles, operator)
      place = 0
    }
  }
}

fn Room.note(edit self, operator: Operator, take happening: Happening) {
  @events.push(Event { operator, happening })
}
