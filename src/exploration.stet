// Runs trials until the schedules or the budget run out, and keeps what they showed.
import error
import system
import ./course
import ./interleavings
import ./outcomes { Example, Outcome, Outcomes }
import ./schedule { Operator, Schedule }
import ./script { Script, are_divided, sizes_of }
import ./search { Plan, Search }
import ./tally { Tally }
import ./trial { NotReady, Run, Trial }

pub data Blocking { waiter: Operator, holder: Operator }

pub type Exploration {
  pub readonly scripts: List<Script>,
  budget: Size,
  compares_replies: Bool,
  search: Search,
  pub readonly tally: Tally,
  pub readonly outcomes: Outcomes = Outcomes.new(),
  pub readonly blockings: Map<Blocking, Int> = Map(),  // In how many trials each happened.
}
  // The number that's reported as tried is that of the distinct schedules, and is within the
  // budget.
  claim @tally.tried == @search.tried.size and @tally.tried <= @budget
  claim @search.sizes == sizes_of(@scripts) and @tally.sizes == @search.sizes
  claim @search.scripts == @scripts

  // The number that's reported as untried is that of the interleavings still open to the search.
  claim @tally.remainder() == @search.untried()

  // However early the search stops, nothing is an anomaly while a serial run is still to be played.
  claim if @outcomes.has_anomaly() { @search.has_every_serial_run() }

  // With dividers, every anomaly names an overlap.
  claim if are_divided(@scripts) { @outcomes.has_overlap_in_each_anomaly() }

// "0 untried" means that every possible schedule was tried.
pub proof fn nothing_untried_means_complete(explored: Exploration) {
  claim if explored.tally.remainder() == 0 { explored.search.is_complete() }
}

// An outcome can't be judged until every serial run has been played, so the budget has to cover
// them.
pub fn Exploration.new(
  take scripts: List<Script>,
  budget: Size,
  compares_replies: Bool,
) -> Exploration {
  require scripts.size > 0

  check_budget(budget, scripts)
  search = Search.new(scripts)
  tally = Tally.new(search.sizes)
  Exploration { scripts, budget, compares_replies, search, tally }
}

fn check_budget(budget: Size, scripts: [Script]) {
  claim fails == (budget < interleavings.ways(scripts.map(script => script.count_commands())))

  orders = tally.count_interleavings(scripts.map(script => script.count_commands()))
  if orders.to_u64() is some(count) and count <= budget { return }

  runs = if scripts.any(script => script.is_divided()) {
    "serial runs, which need {orders.decimal().with_commas()}"
  } else {
    "{scripts.size}! serial runs"
  }

  fail error.other(system.unquoted_line("a budget of {budget} doesn't cover the {runs}"))
}

// `play` runs one trial on a clean exchange. If this fails, the trials before the failure still
// stand.
pub fn Exploration.run(
  edit self,
  play: fn([Script], [Operator]) -> Run fails error.Error | NotReady,
) {
  claim if succeeds { @tally.tried == @budget or @tally.remainder() == 0 }

  // However the search ends, each anomaly that it shows came out again from the schedule shown.
  claim are_confirmed(@outcomes, old @outcomes)

  while @search.tried.size < @budget and @search.plan() is some(plan) {
    invariant are_confirmed(@outcomes, old @outcomes)

    prefix = course.schedule_of(plan.start)
    run = @follow(prefix, play)

    // What's counted as impossible or as serial rests on who was ready the first time.
    if not run.trial.moves.starts_with(plan.start) {
      fail @unrepeatable(prefix, "found other sessions ready than before")
    }

    if plan.is_serial { @check_serial(run.trial) } else { @check_repeats(run, play) }
    @record(plan, run)
  }
}

spec fn are_confirmed(now: Outcomes, before: Outcomes) -> Bool {
  every outcome: Outcome, shown: Schedule {
    not now.shows(outcome, shown)
      or before.shows(outcome, shown)
      or any Exploration.play_again(_, order, _) returned again {
        order == shown and again == outcome
      }
  }
}

// An exchange that varies by itself would otherwise make an anomaly of every schedule.
fn Exploration.check_repeats(
  self,
  run: Run,
  play: fn([Script], [Operator]) -> Run fails error.Error | NotReady,
) {
  outcome = @outcome_of(run)
  order = run.trial.schedule()
  if @outcomes.would_show(outcome, Example.of(run.trial)) and @play_again(order, play) != outcome {
    fail @unrepeatable(order, "had two different outcomes")
  }
}

// It has a name of its own so that `are_confirmed` can tell a second play from a first.
fn Exploration.play_again(
  self,
  order: Schedule,
  play: fn([Script], [Operator]) -> Run fails error.Error | NotReady,
) -> Outcome {
  @outcome_of(@follow(order, play))
}

// Plays a trial that begins with steps that earlier trials have shown to be possible.
fn Exploration.follow(
  self,
  prefix: [Operator],
  play: fn([Script], [Operator]) -> Run fails error.Error | NotReady,
) -> Run {
  play(@scripts, prefix) catch NotReady(_) {
    fail @unrepeatable(prefix, "was possible once, but not again")
  }
}

fn Exploration.unrepeatable(self, prefix: [Operator], how: Str) -> error.Error {
  turns = schedule.format(prefix, @scripts)
  error.other(system.unquoted_line("the exchange doesn't repeat itself: {turns} {how}"))
}

// A run in which a session had to wait isn't one at a time, so nothing can be compared with it.
fn Exploration.check_serial(self, played: Trial) {
  claim if succeeds { not trial.has_wait(played.events) }

  for event in played.events {
    trouble = match event.happening {
      :blocked(_) => "was blocked"
      :ended(:silent) => "gave no prompt in time"
      else => continue
    }

    name = @scripts[event.operator].name
    turns = schedule.format(played.schedule(), @scripts)
    fail error.other(system.unquoted_line("{name} {trouble} in the serial run {turns}"))
  }
}

fn Exploration.record(edit self, plan: Plan, run: Run) {
  proved require @search.tried.size < @budget
  proved require @search.is_next(plan) and run.trial.is_play_of(@scripts, plan.start.size)
  proved require if plan.is_serial {
    not trial.has_wait(run.trial.events)
  } else {
    @search.has_every_serial_run()
  }

  claim @tally.tried == old @tally.tried + 1 and @budget == old @budget

  // No trial is counted without its outcome being judged.
  claim any Outcomes.record(_, noted, _, _, _) returned _ {
    noted.final_state == run.final_state and noted.endings == run.trial.endings
  }

  played = run.trial
  outcome = @outcome_of(run)
  @search.record(plan, played.moves)
  @tally.record(played.moves, plan.start.size)

  example = Example.of(played)
  proof course.serial_means_whole_commands(played.moves, example.schedule, @scripts)
  @outcomes.record(outcome, example, plan.is_serial, proof_only(@scripts))
  for blocking in blockings_in(played) { @blockings.increment(blocking) }
}

fn Exploration.outcome_of(self, run: Run) -> Outcome {
  replies = if @compares_replies { replies_in(run.trial) } else { List<List<u8>>() }
  Outcome { final_state: run.final_state, endings: run.trial.endings, replies }
}

fn replies_in(played: Trial) -> List<List<u8>> {
  var replies = List.filled(played.endings.size, List<u8>())
  for event in played.events {
    if event.happening is :said(output) { replies[event.operator].extend(output) }
  }

  replies
}

fn blockings_in(played: Trial) -> Set<Blocking> {
  var blockings = Set<Blocking>()
  for event in played.events {
    :blocked(holders) = event.happening else continue
    for holder in holders {
      _ = blockings.add(Blocking { waiter: event.operator, holder })
    }
  }

  blockings
}
