// Finds the commands that were under way at the same time.
import ./schedule { Operator }
import ./script { Script }
import ./seat { Seat }

// A command, by its operator and the position of its first step in their script.
pub data CommandId { operator: Operator, first_step: Size }
pub data Overlap { earlier: CommandId, later: CommandId }

pub type Overlaps {
  under_way: List<CommandId> = [],  // In the order that they began, as of the latest to begin.
  pub readonly found: List<Overlap> = [],
}

pub fn Overlaps.new() -> Overlaps { Overlaps {} }

// Takes note of a step that's about to be typed.
pub fn Overlaps.note_step(edit self, scripts: [Script], seats: [Seat], operator: Operator) {
  later = CommandId { operator, first_step: seats[operator].typed }
  if not scripts[operator].begins_command(later.first_step) { return }

  @under_way.retain(each => is_in_command(seats[each.operator], scripts[each.operator]))
  for earlier in @under_way { @found.push(Overlap { earlier, later }) }
  @under_way.push(later)
}

// A command is under way until its last step is answered, or its session ends.
fn is_in_command(seat: Seat, script: Script) -> Bool {
  match seat.state {
    :ready => not script.begins_command(seat.typed)
    :working | :blocked => true
    :ended(_) => false
  }
}
