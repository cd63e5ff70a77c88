// Chooses the schedules to try.
//
// The schedules form a tree, and which steps can follow a prefix is only learned by playing it. So
// each trial follows one open branch to its end, and opens a branch for every other step that could
// have been taken on the way. Branches that interrupt fewer operators are tried first, where to
// interrupt is to switch from someone who could have gone on. The serial runs interrupt nobody.
import ./schedule { Operator, Schedule }
import ./trial { Move }

// All the schedules that follow `along` for `depth` steps, and then give a step to `operator`.
type Branch { along: Frozen<Schedule>, depth: Size, operator: Operator, is_serial: Bool }
  where depth <= along.size

fn Branch.prefix(self) -> Schedule { @along[..@depth] + [@operator] }

pub data Plan { prefix: Schedule, is_serial: Bool }

pub type Search { open: Deque<Branch>, pub readonly tried: List<Frozen<Schedule>> = [] }

pub fn Search.new(operators: Size) -> Search {
  var open = Deque<Branch>()
  for operator in 0..operators {
    open.push_back(Branch { along: Frozen.of(Schedule()), depth: 0, operator, is_serial: true })
  }

  Search { open }
}

// Returns how the next trial has to begin, or none if no schedule is left.
pub fn Search.plan(self) -> Plan? {
  branch = try @open.first()
  Plan { prefix: branch.prefix(), is_serial: branch.is_serial }
}

// Takes note of the trial that followed `plan`.
pub fn Search.record(edit self, moves: [Move]) {
  followed = @open.pop_front() else panic("a trial was planned")
  along = Frozen.of(moves.map(move => move.operator))
  if not along.starts_with(followed.prefix()) { panic("a trial follows its plan") }

  for depth in followed.depth + 1..moves.size {
    interrupts = moves[depth].ready.has(along[depth - 1])
    for operator in moves[depth].ready {
      if operator == along[depth] { continue }
      branch = Branch { along, depth, operator, is_serial: followed.is_serial and not interrupts }
      if interrupts { @open.push_back(branch) } else { @open.push_front(branch) }
    }
  }

  @tried.push(along)
}
