// Plays the scripts once, in one order.
import error
import system
import ./consoles { Consoles, Rest }
import ./course { Course, Move }
import ./ending { Ending, Role, after_trial }
import ./overlaps { Overlap, Overlaps }
import ./schedule { Operator, Schedule }
import ./script { Script, are_divided, sizes_of }
import ./seat { Seat }

pub type Happening =
  | typed(Text)
  | missed  // Its step came up, but it had ended at its prompt without a word.
  | said(List<u8>)
  | blocked(by: List<Operator>)
  | woken
  | ended(Ending)

pub data Event { operator: Operator, happening: Happening }

pub data Trial {
  moves: Course,
  events: List<Event>,
  endings: List<Ending>,
  overlaps: List<Overlap>,
}

pub data Run { trial: Trial, final_state: Text }

// The schedule gave a step, counted from 1, to a session that couldn't take it.
pub data NotReady { operator: Operator, step: Int }

pub fn Trial.schedule(self) -> Schedule { course.schedule_of(@moves) }

pub spec fn Trial.count_steps(self, operator: Int) -> Int {
  course.steps_of(@moves, @moves.size, operator)
}

pub spec fn has_wait(events: [Event]) -> Bool {
  any event in events { event.happening is :blocked(_) }
}

// How many of an operator's steps a transcript shows as typed.
spec fn count_typed(events: [Event], operator: Int) -> Int {
  events.count(event => event.operator == operator and event.happening is :typed(_))
}

// What the search relies on in a trial, whatever the consoles do. Its first `planned` steps were
// chosen for it.
pub spec fn Trial.is_play_of(self, scripts: [Script], planned: Int) -> Bool {
  course.is_whole(@moves)
    and course.fits(@moves, sizes_of(scripts))
    and course.marks_dividers(@moves, scripts)
    and course.is_uninterrupted(@moves, planned, @moves.size)
    and (has_wait(@events) or course.nobody_returns(@moves))
    and shows_splits(@overlaps, @moves, scripts)
}

// With dividers, there's an overlap if any command was split.
spec fn shows_splits(found: [Overlap], moves: [Move], scripts: [Script]) -> Bool {
  not are_divided(scripts) or found.size > 0 or course.keeps_commands_whole(moves, moves.size)
}

// Follows `prefix`, and from there stays with each operator for as long as they can go on.
pub fn play<C: Consoles>(
  edit consoles: C,
  scripts: [Script],
  prefix: [Operator],
  role: Role = :operator,
) -> Trial {
  claim if succeeds { result.is_play_of(scripts, prefix.size) }
  claim if succeeds {
    result.endings.size == scripts.size and every operator, ending in result.endings {
      if ending is :finished { result.count_steps(operator) == scripts[operator].steps.size }
    }
  }

  // The steps that an ending counts as left are just those that aren't shown as typed.
  claim if succeeds {
    every operator, ending in result.endings {
      untyped = scripts[operator].steps.size - count_typed(result.events, operator)
      match ending {
        :finished => untyped == 0
        :exited(_, left) => untyped == left
        else => true
      }
    }
  }

  var room = Room { seats: scripts.map(Seat.new), role }
  for operator in 0..scripts.size {
    invariant room.has_played(scripts, []) and room.waiting.is_empty()

    room.open(edit consoles, operator)
  }

  var moves = Course(), overlaps = Overlaps.new()
  loop {
    invariant room.has_played(scripts, moves)
    invariant course.fits(moves, sizes_of(scripts))
    invariant course.marks_dividers(moves, scripts)
    invariant overlaps.follows(scripts, room.seats) and shows_splits(overlaps.found, moves, scripts)
    invariant course.is_uninterrupted(moves, prefix.size, moves.size)
    invariant every at, move in moves {
      move.ready.has(move.operator) and every other in move.ready {
        other == move.operator
          or if at + 1 < moves.size { moves[at + 1].ready.has(other) } else { room.is_ready(other) }
      }
    }

    invariant if not has_wait(room.events) { course.nobody_returns(moves) }
    invariant if not has_wait(room.events) and moves.last() is some(last) {
      every other: Operator {
        if room.is_ready(other) { last.ready.has(other) }
      }
    }

    ready = share(room.ready(), moves)
    operator = choose(prefix, moves, ready) else break
    if room.seats[operator].state is not :ready { fail NotReady { operator, step: moves.size + 1 } }
    at_divider = moves.last() is some(last)
      and scripts[last.operator].begins_command(room.seats[last.operator].scheduled)
    overlaps.note_step(scripts, room.seats, operator)
    room.offer_step(edit consoles, operator)
    room.wake_waiters(edit consoles)
    moves.push(Move { operator, ready, at_divider })
  }

  endings = List.filled_by(scripts.size, operator => room.ending_of(operator))
  for operator in copy room.waiting {
    invariant every at, seat in room.seats { seat.typed == count_typed(room.events, at) }

    room.note(operator, :ended(endings[operator]))
  }

  Trial { moves, events: room.events, endings, overlaps: overlaps.found }
}

// The search keeps every course, and who is ready seldom changes from one move to the next.
fn share(take ready: List<Operator>, moves: [Move]) -> Frozen<List<Operator>> {
  claim result[..] == old ready

  if moves.last() is some(last) and last.ready[..] == ready { last.ready } else { Frozen.of(ready) }
}

fn choose(prefix: [Operator], moves: [Move], ready: [Operator]) -> Operator? {
  if moves.size < prefix.size { return prefix[moves.size] }
  if moves.last() is some(last) and ready.has(last.operator) { return last.operator }
  ready.first()
}

type Room {
  seats: List<Seat>,
  role: Role,
  waiting: List<Operator> = [],  // The blocked sessions, with the longest wait first.
  events: List<Event> = [],
}
  claim every waiter in @waiting {
    waiter < @seats.size and @seats[waiter].state is :blocked | :ended(_)
  }
  claim @waiting.is_empty() or has_wait(@events)

spec fn Room.is_ready(self, operator: Operator) -> Bool {
  operator < @seats.size and @seats[operator].state is :ready
}

spec fn Room.has_played(self, scripts: [Script], moves: [Move]) -> Bool {
  @seats.size == scripts.size and every operator, seat in @seats {
    seat.steps == scripts[operator].steps
      and seat.scheduled == course.steps_of(moves, moves.size, operator)
      and seat.typed == count_typed(@events, operator)
  }
}

// No step has come up, and no wait forgotten.
spec fn Room.is_at_same_step(self, before: Room) -> Bool {
  @seats.size == before.seats.size
    and (has_wait(@events) or not has_wait(before.events))
    and every at, seat in @seats {
      seat.steps == before.seats[at].steps
        and seat.scheduled == before.seats[at].scheduled
        and seat.typed == before.seats[at].typed
        and count_typed(@events, at) == count_typed(before.events, at)
    }
}

spec fn Room.reopens_nothing(self, before: Room) -> Bool {
  @seats.size == before.seats.size and every at, seat in @seats {
    seat.state is :ended(_) or before.seats[at].state is not :ended(_)
  }
}

spec fn Room.differs_only_for(self, before: Room, operator: Operator) -> Bool {
  @seats.size == before.seats.size
    and every other, seat in @seats { other == operator or seat == before.seats[other] }
}

fn Room.ready(self) -> List<Operator> {
  claim every operator: Operator { result.has(operator) == @is_ready(operator) }

  var ready = List<Operator>()
  for operator, seat in @seats {
    if seat.state is :ready { ready.push(operator) }
  }

  ready
}

fn Room.open<C: Consoles>(edit self, edit consoles: C, operator: Operator) {
  proved require @waiting.is_empty()
  claim @is_at_same_step(old self) and @waiting.is_empty()

  consoles.open()
  reply = consoles.settle(operator)
  if reply.rest is not :prompt {
    printed = system.unquoted_line(reply.output.utf8_lossy().last_bytes(200).trim())
    fail error.other("console {operator + 1} didn't open at a prompt. It printed: {printed}")
  }

  @seats[operator].come_to_rest(reply.rest)
  @note(operator, :said(reply.output))
}

// Types an operator's next step, unless their console has ended.
fn Room.offer_step<C: Consoles>(edit self, edit consoles: C, operator: Operator) {
  proved require operator < @seats.size and @seats[operator].state is :ready
  claim @differs_only_for(old self, operator)
  claim if succeeds {
    @seats[operator].scheduled == (old @seats)[operator].scheduled + 1
  }

  claim @seats[operator].steps == (old @seats)[operator].steps
  claim has_wait(@events) or not has_wait(old @events)
  claim if succeeds {
    every other, seat in @seats {
      count_typed(@events, other) - count_typed(old @events, other)
        == seat.typed - (old @seats)[other].typed
    }
  }

  reply = consoles.confirm_prompt(operator)
  if not reply.output.is_empty() { @note(operator, :said(reply.output)) }
  if reply.rest is not :prompt {
    if reply.output.is_empty() { @note(operator, :missed) }
    @seats[operator].miss_step()
    return @follow_rest(edit consoles, operator, reply.rest)
  }

  step = @seats[operator].take_step()
  consoles.send(operator, step)
  @note(operator, :typed(step))
  @watch(edit consoles, operator)
}

// Follows a session that has been set going, until it comes to rest or has gone.
fn Room.watch<C: Consoles>(edit self, edit consoles: C, operator: Operator) {
  claim @is_at_same_step(old self) and @differs_only_for(old self, operator)
  claim @reopens_nothing(old self)

  if @seats[operator].state is :ended(_) { return @see_off(edit consoles, operator) }
  reply = consoles.settle(operator)
  @note(operator, :said(reply.output))
  @follow_rest(edit consoles, operator, reply.rest)
}

// Takes note of where a session came to rest, and hangs it up if that's its end.
fn Room.follow_rest<C: Consoles>(edit self, edit consoles: C, operator: Operator, rest: Rest) {
  @come_to_rest(operator, rest)
  :ended(ending) = @seats[operator].state else return
  consoles.hang_up(operator)
  @note(operator, :ended(ending))
  @see_off(edit consoles, operator)
}

fn Room.see_off<C: Consoles>(edit self, edit consoles: C, operator: Operator) {
  proved require operator < @seats.size and @seats[operator].state is :ended(_)

  rest = consoles.see_off(operator)
  if rest is :blocked(holders) { return @join_queue(operator, holders) }
  if @seats[operator].depart(rest, @role) is some(revised) { @note(operator, :ended(revised)) }
  @leave_queue(operator)
}

fn Room.come_to_rest(edit self, operator: Operator, rest: Rest) {
  claim @is_at_same_step(old self) and @differs_only_for(old self, operator)
  claim if @is_ready(operator) { rest is :prompt }

  if rest is not :blocked(_) { @leave_queue(operator) }
  @seats[operator].come_to_rest(rest)
  if rest is :blocked(holders) { @join_queue(operator, holders) }
}

// A session that's blocked again keeps its place.
fn Room.join_queue(edit self, operator: Operator, holders: [Operator]) {
  proved require operator < @seats.size and @seats[operator].state is :blocked | :ended(_)

  @note(operator, :blocked(holders))
  @waiting.push_unique(operator)
}

fn Room.leave_queue(edit self, operator: Operator) { @waiting.retain(waiter => waiter != operator) }

// A session that wakes may free one that's ahead of it, so each wake starts again from the front.
fn Room.wake_waiters<C: Consoles>(edit self, edit consoles: C) {
  claim @is_at_same_step(old self) and @reopens_nothing(old self)
  claim every other: Operator {
    if (old self).is_ready(other) { @is_ready(other) }
  }

  claim has_wait(@events) or @seats == old @seats

  var place = 0
  while place < @waiting.size {
    operator = @waiting[place]
    place += 1
    if consoles.wake(operator) {
      @note(operator, :woken)
      @watch(edit consoles, operator)
      place = 0
    }
  }
}

fn Room.ending_of(self, operator: Operator) -> Ending {
  after_trial(@seats[operator].ending(), is_blocked: @waiting.has(operator))
}

fn Room.note(edit self, operator: Operator, take happening: Happening) {
  @events.push(Event { operator, happening })
}
