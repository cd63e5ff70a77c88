// Finds the commands that were under way at the same time.
import ./schedule { Operator }
import ./script { Script }
import ./seat { Seat }

// A command, by its operator and the position of its first step in their script.
pub data CommandId { operator: Operator, first_step: Size }
pub data Overlap { earlier: CommandId, later: CommandId }

pub type Overlaps {
  under_way: List<CommandId> = [],  // In the order that they began, as of the latest to begin.
  pub readonly found: List<Overlap> = [],
}
  claim @under_way.size <= 1 or not @found.is_empty()

// Whether a session has had some of a command's steps, and is still open for the rest.
pub spec fn is_partway(seat: Seat, script: Script) -> Bool {
  seat.state is not :ended(_)
    and 0 < seat.scheduled < script.commands.size
    and script.commands[seat.scheduled] == script.commands[seat.scheduled - 1]
}

pub spec fn Overlaps.has_begun(self, operator: Operator) -> Bool {
  any command in @under_way { command.operator == operator }
}

pub spec fn Overlaps.follows(self, scripts: [Script], seats: [Seat]) -> Bool {
  seats.size == scripts.size and every operator, seat in seats {
    not is_partway(seat, scripts[operator]) or @has_begun(operator)
  }
}

pub fn Overlaps.new() -> Overlaps { Overlaps {} }

// Takes note of the step that's next in the schedule.
pub fn Overlaps.note_step(edit self, scripts: [Script], seats: [Seat], operator: Operator) {
  proved require @follows(scripts, seats)
    and operator < seats.size
    and seats[operator].state is :ready
  claim @follows(scripts, seats) and @found.size >= old @found.size
  claim if seats[operator].scheduled < scripts[operator].commands.size {
    @has_begun(operator) and every other, seat in seats {
      if other != operator and is_partway(seat, scripts[other]) { not @found.is_empty() }
    }
  }

  later = CommandId { operator, first_step: seats[operator].scheduled }
  if not scripts[operator].begins_command(later.first_step) { return }

  @under_way.retain(each => is_in_command(seats[each.operator], scripts[each.operator]))
  for earlier in @under_way { @found.push(Overlap { earlier, later }) }
  @under_way.push(later)
}

// A command is under way until its last step is answered, or its session ends.
fn is_in_command(seat: Seat, script: Script) -> Bool {
  match seat.state {
    :ready => not script.begins_command(seat.scheduled)
    :working | :blocked => true
    :ended(_) => false
  }
}
