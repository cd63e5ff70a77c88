// Chooses the schedules to try.
//
// The schedules form a tree, and which steps can follow a prefix is only learned by playing it. So
// each trial follows one open branch to its end, and opens a branch for every other step that could
// have been taken on the way. Branches that interrupt fewer operators are tried first, where to
// interrupt is to switch from someone who could have gone on. The serial runs interrupt nobody.
import ./schedule { Operator, Schedule }
import ./trial { Move }

// All the schedules that follow `along` for `depth` steps, and then give a step to `operator`.
type Branch { along: Frozen<Schedule>, depth: Size, operator: Operator, is_serial: Bool }
  where depth <= along.size

fn Branch.prefix(self) -> Schedule { @along[..@depth] + [@operator] }

// Whether two schedules have the same first `steps`.
spec fn agree(a: [Operator], b: [Operator], steps: Int) -> Bool {
  0 <= steps <= min(a.size, b.size) and a[..steps] == b[..steps]
}

spec fn goes_on_with(schedule: [Operator], along: [Operator], depth: Int, operator: Int) -> Bool {
  agree(schedule, along, depth) and depth < schedule.size and schedule[depth] == operator
}

// How many times a schedule has been tried, plus the number of branches that lead to it.
spec fn chances(schedule: [Operator], open: [Branch], tried: [Frozen<Schedule>]) -> Int {
  open.count(branch => goes_on_with(schedule, branch.along, branch.depth, branch.operator))
    + tried.count(done => done[..] == schedule)
}

// The schedule is with the trial at `depth`, and doesn't leave it there for anyone below
// `operator`.
spec fn awaits_branch(schedule: [Operator], along: [Operator], depth: Int, operator: Int) -> Bool {
  agree(schedule, along, depth + 1)
    or (agree(schedule, along, depth) and depth < schedule.size and schedule[depth] >= operator)
}

proof fn agree_one_more(a: [Operator], b: [Operator], steps: Int) {
  require 0 <= steps < b.size
  claim agree(a, b, steps + 1) == goes_on_with(a, b, steps, b[steps])
}

pub data Plan { prefix: Schedule, is_serial: Bool }

pub type Search {
  operators: Size,
  open: Deque<Branch>,
  pub readonly tried: List<Frozen<Schedule>> = [],
}
  // No schedule is counted twice.
  claim every schedule: Schedule { @tried.count(done => done[..] == schedule) <= 1 }

  // That holds because a schedule is in at most one branch, and in none once it has been tried.
  claim every schedule: Schedule { chances(schedule, @open.items(), @tried) <= 1 }

pub fn Search.new(operators: Size) -> Search {
  claim result.tried.is_empty()

  var open = Deque<Branch>()
  for operator in 0..operators {
    invariant every schedule: Schedule {
      chances(schedule, open.items(), [])
        <= if schedule.first() is some(first) and first < operator { 1 } else { 0 }
    }

    open.push_back(Branch { along: Frozen.of(Schedule()), depth: 0, operator, is_serial: true })
  }

  Search { operators, open }
}

// Returns how the next trial has to begin, or none if no schedule is left.
pub fn Search.plan(self) -> Plan? {
  branch = try @open.first()
  Plan { prefix: branch.prefix(), is_serial: branch.is_serial }
}

// Takes note of the trial that followed `plan`.
pub fn Search.record(edit self, moves: [Move]) {
  claim @tried.size == old @tried.size + 1

  followed = @open.pop_front() else panic("a trial was planned")
  along = Frozen.of(moves.map(move => move.operator))
  fork = followed.depth
  if along.get(fork) != followed.operator or along[..fork] != followed.along[..fork] {
    panic("a trial follows its plan")
  }

  prove every schedule: Schedule {
    agree(schedule, along, fork + 1)
      == goes_on_with(schedule, followed.along, fork, followed.operator)
  } by {
    agree_one_more(schedule, along, fork)
  }

  for depth in fork + 1..moves.size {
    // The schedules that are still with this trial are in no branch.
    invariant every schedule: Schedule {
      chances(schedule, @open.items(), @tried) <= if agree(schedule, along, depth) { 0 } else { 1 }
    }

    prove every schedule: Schedule {
      agree(schedule, along, depth + 1) == goes_on_with(schedule, along, depth, along[depth])
    } by {
      agree_one_more(schedule, along, depth)
    }

    interrupts = moves[depth].ready.has(along[depth - 1])
    for operator in 0..@operators {
      invariant every schedule: Schedule {
        chances(schedule, @open.items(), @tried)
          <= if awaits_branch(schedule, along, depth, operator) { 0 } else { 1 }
      }

      if operator == along[depth] or not moves[depth].ready.has(operator) { continue }
      branch = Branch { along, depth, operator, is_serial: followed.is_serial and not interrupts }
      if interrupts { @open.push_back(branch) } else { @open.push_front(branch) }
    }
  }

  @tried.push(along)
}
