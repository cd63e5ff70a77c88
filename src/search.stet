// Chooses the schedules to try.
//
// The schedules form a tree, and which steps can follow a prefix is only learned by playing it. So
// each trial follows one open branch to its end, and opens a branch for every other step that could
// have been taken on the way. To interrupt is to switch from someone who could have gone on. The
// serial runs do that only at dividers, and are tried first. Among them, and then among the rest,
// branches with fewer interruptions come first.
import ./course {
  Course, Move, agree, is_schedule_of, is_uninterrupted, keeps_commands_whole, rules_out,
}
import ./interleavings { forks_at, forks_between, left_after, ways, ways_via }
import ./schedule { Operator, Schedule, is_one_at_a_time }
import ./script { Script, sizes_of }

// All the schedules that follow `along` for `depth` steps, and then give a step to `operator`.
type Branch {
  along: Frozen<Course>,
  depth: Size,
  operator: Operator,
  is_serial: Bool,
  interruptions: Int,
  place: Int,  // Orders the branches that are otherwise equal.
} where depth < along.size
  claim @is_serial
    == (keeps_commands_whole(@along, @depth)
      and not course.splits_command(@along, @depth, @operator))

fn comes_before(a: Branch, b: Branch) -> Bool {
  (not a.is_serial, a.interruptions, a.place) < (not b.is_serial, b.interruptions, b.place)
}

fn Branch.start(self) -> Course {
  @along[..@depth] + [Move { ..@along[@depth], operator: @operator }]
}

spec fn goes_on_with(schedule: [Operator], along: [Move], depth: Int, operator: Int) -> Bool {
  agree(schedule, along, depth) and depth < schedule.size and schedule[depth] == operator
}

// How many times a schedule has been tried, plus the number of branches that lead to it.
spec fn chances(schedule: [Operator], open: [Branch], tried: [Frozen<Course>]) -> Int {
  open.count(branch => goes_on_with(schedule, branch.along, branch.depth, branch.operator))
    + tried.count(done => is_schedule_of(schedule, done))
}

spec fn can_start(schedule: [Operator], operators: Int) -> Bool {
  schedule.size > 0 and schedule[0] < operators
}

spec fn is_settled(schedule: [Operator], tried: [Frozen<Course>]) -> Bool {
  any done in tried { is_schedule_of(schedule, done) or rules_out(done, schedule) }
}

spec fn is_accounted_for(schedule: [Operator], open: [Branch], tried: [Frozen<Course>]) -> Bool {
  chances(schedule, open, []) > 0 or is_settled(schedule, tried)
}

spec fn ways_in(open: [Branch], sizes: [Int]) -> Int {
  open.sum(branch => ways_via(sizes, branch.along, branch.depth, branch.operator))
}

spec fn each_has_a_way(open: [Branch], sizes: [Int]) -> Bool {
  every branch in open {
    ways_via(sizes, branch.along, branch.depth, branch.operator) >= 1
  }
}

// A branch that isn't serial forks from a trial, which shows that it leads to no serial run.
spec fn is_queued(open: [Branch], tried: [Frozen<Course>]) -> Bool {
  is_heap(open, comes_before)
    and every branch in open { branch.is_serial or tried.has(branch.along) }
}

// The schedule is with the trial at `depth`, and doesn't leave it there for anyone below
// `operator`.
spec fn awaits_branch(schedule: [Operator], along: [Move], depth: Int, operator: Int) -> Bool {
  agree(schedule, along, depth + 1)
    or (agree(schedule, along, depth) and depth < schedule.size and schedule[depth] >= operator)
}

proof fn agree_one_more(a: [Operator], b: [Move], steps: Int) {
  require 0 <= steps < b.size
  claim agree(a, b, steps + 1) == goes_on_with(a, b, steps, b[steps].operator)
}

fn enqueue(edit open: Heap<Branch>, take branch: Branch) {
  claim every sizes: List<Size> {
    ways_in(open.items(), sizes)
      == ways_in((old open).items(), sizes) + ways_in([old branch], sizes)
  }

  claim every schedule: Schedule {
    chances(schedule, open.items(), [])
      == chances(schedule, (old open).items(), []) + chances(schedule, [old branch], [])
  }

  claim every each in open.items() {
    identical(each, old branch) or any known in (old open).items() { identical(each, known) }
  }

  claim if is_heap((old open).items(), comes_before) { is_heap(open.items(), comes_before) }

  open.push(branch, comes_before)
}

// `start` has the moves that a trial has to begin with, if the exchange repeats itself.
pub data Plan { start: Course, is_serial: Bool }

pub type Search {
  pub readonly sizes: List<Size>,  // The number of steps in each script.
  pub readonly scripts: ProofOnly<List<Script>>,
  open: Heap<Branch>,
  opened: Int,  // How many branches there have been.
  pub readonly tried: List<Frozen<Course>> = [],
}
  // No schedule is counted twice.
  claim every schedule: Schedule { @tried.count(done => is_schedule_of(schedule, done)) <= 1 }

  // That holds because a schedule is in at most one branch, and in none once it has been tried.
  claim every schedule: Schedule { chances(schedule, @open.items(), @tried) <= 1 }

  // No schedule is forgotten.
  claim every schedule: Schedule {
    if can_start(schedule, @sizes.size) { is_accounted_for(schedule, @open.items(), @tried) }
  }

  // So if none is counted as untried, each has been tried or is impossible.
  claim each_has_a_way(@open.items(), @sizes)

  claim is_queued(@open.items(), @tried)
  claim every done in @tried { course.marks_dividers(done, @scripts) }

// Whether every serial schedule has been tried, or shown to be impossible.
pub spec fn Search.has_every_serial_run(self) -> Bool {
  every schedule: Schedule {
    if can_start(schedule, @sizes.size) and is_one_at_a_time(schedule, @scripts) {
      is_settled(schedule, @tried)
    }
  }
}

// The number of interleavings that begin with an open branch.
pub spec fn Search.untried(self) -> Int { ways_in(@open.items(), @sizes) }

pub spec fn Search.is_next(self, plan: Plan) -> Bool {
  @open.items().first() is some(branch)
    and plan.start.size == branch.depth + 1
    and plan.is_serial == branch.is_serial
}

// Whether every schedule has been tried, or shown to be impossible.
pub spec fn Search.is_complete(self) -> Bool {
  every schedule: Schedule {
    if can_start(schedule, @sizes.size) { is_settled(schedule, @tried) }
  }
}

pub fn Search.new(scripts: [Script]) -> Search {
  proved require scripts.size > 0
  claim result.tried.is_empty() and result.scripts == scripts and result.sizes == sizes_of(scripts)
  claim result.untried() == ways(result.sizes)

  sizes = scripts.map(script => Size(script.steps.size))
  everyone = Frozen.of(List.filled_by(sizes.size, operator => Operator(operator)))
  var open = Heap<Branch>()
  for operator in 0..sizes.size {
    invariant every schedule: Schedule {
      chances(schedule, open.items(), []) == if can_start(schedule, operator) { 1 } else { 0 }
    }

    invariant ways_in(open.items(), sizes) == interleavings.ways_below(sizes, operator)

    along = Frozen<Course>.of([Move { operator, ready: everyone, at_divider: false }])
    prove left_after(sizes, along, 0) == sizes
    proof interleavings.there_is_a_way(interleavings.after_step(sizes, operator))
    branch = Branch {
      along,
      depth: 0,
      operator,
      is_serial: true,
      interruptions: 0,
      place: operator,
    }

    enqueue(edit open, branch)
  }

  proof interleavings.someone_goes_first(sizes)
  Search { sizes, scripts: proof_only(scripts), open, opened: sizes.size }
}

// Returns how the next trial has to begin, or none if no schedule is left.
pub fn Search.plan(self) -> Plan? {
  claim if result is some(plan) { @is_next(plan) } else { @untried() == 0 }

  claim if result is some(plan) and not plan.is_serial { @has_every_serial_run() }

  prove every each in @open.items() {
    every schedule: Schedule {
      if not each.is_serial
          and is_one_at_a_time(schedule, @scripts)
          and goes_on_with(schedule, each.along, each.depth, each.operator) {
        is_settled(schedule, @tried)
      }
    }
  } by {
    course.no_serial_run_splits(each.along, schedule, each.depth, @scripts)
  }

  branch = try @open.peek()
  Plan { start: branch.start(), is_serial: branch.is_serial }
}

// Takes note of the trial that followed `plan`.
pub fn Search.record(edit self, plan: Plan, moves: [Move]) {
  proved require @is_next(plan) and is_uninterrupted(moves, plan.start.size, moves.size)
  proved require course.is_whole(moves) and course.fits(moves, @sizes)
  proved require course.marks_dividers(moves, @scripts)
  claim @tried.size == old @tried.size + 1 and @sizes == old @sizes and @scripts == old @scripts
  claim plan.start.size <= moves.size
  claim @untried()
    == (old self).untried()
      - ways(left_after(@sizes, moves, plan.start.size))
      + forks_between(@sizes, moves, plan.start.size, moves.size)
  claim plan.is_serial == keeps_commands_whole(moves, moves.size)
  claim if (old self).has_every_serial_run() { @has_every_serial_run() }

  followed = @open.pop(comes_before) else panic("a trial was planned")
  if not moves.starts_with(followed.start()) { panic("a trial follows its plan") }
  along = Frozen.of(copy moves)
  fork = plan.start.size - 1

  prove every schedule: Schedule {
    agree(schedule, along, fork + 1)
      == goes_on_with(schedule, followed.along, fork, followed.operator)
  } by {
    agree_one_more(schedule, along, fork)
  }

  spec others = ways_in(@open.items(), @sizes)
  prove left_after(@sizes, moves, fork) == left_after(@sizes, followed.along, fork) by {
    prove moves[..fork] == followed.along[..fork]
  }

  prove others == (old self).untried() - ways(left_after(@sizes, moves, fork + 1)) by {
    interleavings.one_more_step(@sizes, moves, fork)
  }

  prove followed.is_serial == keeps_commands_whole(moves, fork + 1)
  for depth in fork + 1..moves.size {
    invariant is_queued(@open.items(), @tried + [along]) and each_has_a_way(@open.items(), @sizes)
    invariant ways_in(@open.items(), @sizes)
      == others + forks_between(@sizes, moves, fork + 1, depth)

    // The schedules that are still with this trial are in no branch.
    invariant every schedule: Schedule {
      chances(schedule, @open.items(), @tried) <= if agree(schedule, along, depth) { 0 } else { 1 }
    }

    invariant every schedule: Schedule {
      if can_start(schedule, @sizes.size) {
        is_accounted_for(schedule, @open.items(), @tried)
          or rules_out(moves, schedule)
          or agree(schedule, along, depth)
      }
    }

    prove every schedule: Schedule {
      agree(schedule, along, depth + 1)
        == goes_on_with(schedule, along, depth, along[depth].operator)
    } by {
      agree_one_more(schedule, along, depth)
    }

    interrupts = moves[depth].ready.has(moves[depth - 1].operator)
    for operator in 0..@sizes.size {
      invariant is_queued(@open.items(), @tried + [along]) and each_has_a_way(@open.items(), @sizes)
      invariant ways_in(@open.items(), @sizes)
        == others
          + forks_between(@sizes, moves, fork + 1, depth)
          + forks_at(@sizes, moves, depth, operator)

      invariant every schedule: Schedule {
        chances(schedule, @open.items(), @tried)
          <= if awaits_branch(schedule, along, depth, operator) { 0 } else { 1 }
      }

      invariant every schedule: Schedule {
        if can_start(schedule, @sizes.size) {
          is_accounted_for(schedule, @open.items(), @tried)
            or rules_out(moves, schedule)
            or awaits_branch(schedule, along, depth, operator)
        }
      }

      if operator == moves[depth].operator or not moves[depth].ready.has(operator) { continue }
      proof interleavings.fork_has_a_way(@sizes, moves, depth, operator)

      // Among its equals, a branch goes last if it adds an interruption, and otherwise first.
      @opened += 1
      branch = Branch {
        along,
        depth,
        operator,
        is_serial: followed.is_serial and (moves[depth].at_divider or not interrupts),
        interruptions: followed.interruptions + if interrupts { 1 } else { 0 },
        place: if interrupts { @opened } else { -@opened },
      }

      enqueue(edit @open, branch)
    }
  }

  @tried.push(along)
}
