// An anomaly is shown only if it comes out the same twice. These tests search a model that does
// something different in one of its plays, and go through all the plays that were asked for.
import ./exploration { Exploration }
import ./model { Cuts, Model, Team, commands_for, run_model, scripts_for }
import ./outcomes { Outcome }
import ./reference
import ./schedule { Operator }
import ./trial { Event, Run }

type Fluke = state | ending | reply

// `fluke_at` counts the plays from 0, including second plays. With none, there's no fluke.
data Case {
  team: Team,
  cuts: Cuts = none,
  compares_replies: Bool = false,
  fluke: Fluke = :state,
  fluke_at: Int? = none,
}

// What the search asked for, and what it got.
data Play { prefix: List<Operator>, order: List<Operator>, outcome: Outcome }

// Returns a run of the model, and the outcome that the search should make of it.
fn play_model(case: Case, prefix: [Operator], has_fluke: Bool) -> (Run, Outcome) {
  var run = run_model(scripts_for(case.team, case.cuts), prefix, Model.new(case.team.size))
  var replies = List.filled(case.team.size, List<u8>())
  if has_fluke {
    match case.fluke {
      :state => run.final_state.add("!")
      :ending => run.trial.endings[0] = :killed(9)
      :reply => {
        run.trial.events.push(Event { operator: 0, happening: :said("!".bytes) })
        replies[0].extend("!")
      }
    }
  }

  if not case.compares_replies { replies.clear() }
  outcome = Outcome { final_state: run.final_state, endings: run.trial.endings, replies }
  (run, outcome)
}

// `complaint` is empty unless the search stopped with one.
data Recording { exploration: Exploration, plays: List<Play>, complaint: Text }

fn record_search(case: Case) -> Recording {
  var exploration = Exploration.new(scripts_for(case.team, case.cuts), 30, case.compares_replies)
  var plays = List<Play>(), complaint = ""
  exploration.run((_, prefix) => {
    (run, outcome) = play_model(case, prefix, has_fluke: case.fluke_at == plays.size)
    plays.push(Play { prefix, order: run.trial.schedule(), outcome })
    run
  }) catch e {
    complaint = "{e}"
  }

  Recording { exploration, plays, complaint }
}

// What a search should have made of its plays.
data Expected {
  prefixes: List<List<Operator>> = [],  // One for each play that it should have asked for.
  tried: Int = 0,
  replaced: Int = 0,  // How often a simpler trial took the place of one that was shown.
  complaint: Text = "",
}

// A trial is played again if it's the simplest so far of an outcome that no serial run had.
fn expected_from(case: Case, plays: [Play]) -> Expected {
  var expected = Expected {}, serial = Set<Outcome>(), simplest = Map<Outcome, (Int, Int, Int)>()
  while plays.get(expected.prefixes.size) is some(play) {
    expected.prefixes.push(play.prefix)
    order = play.order.map(each => Int(each))
    rank = reference.complexity(case.team, case.cuts, reference.play(case.team, order))
    if reference.is_serial(order, commands_for(case.team, case.cuts)) { serial.add(play.outcome) }
    is_simplest = simplest.get(play.outcome).map(best => rank < best) else true
    if is_simplest and not serial.has(play.outcome) {
      again = plays[expected.prefixes.size]
      expected.prefixes.push(play.order)
      if again.outcome != play.outcome {
        turns = schedule.format(play.order, scripts_for(case.team))
        expected.complaint =
          "the exchange doesn't repeat itself: {turns} had two different outcomes"
        break
      }

      if simplest.has(play.outcome) { expected.replaced += 1 }
      simplest[play.outcome] = rank
    }

    expected.tried += 1
  }

  expected
}

fn check_search(case: Case) {
  Recording { exploration, plays, complaint } = record_search(case)
  for anomaly in exploration.outcomes.anomalies() {
    shown = plays.filter(play => play.order == anomaly.sightings.simplest.schedule)
    expect shown.map(play => play.outcome) == [anomaly.outcome, anomaly.outcome]
  }

  expected = expected_from(case, plays)
  findings = exploration.outcomes.serial() + exploration.outcomes.anomalies()
  expect plays.map(play => play.prefix) == expected.prefixes
  expect complaint == expected.complaint
  expect exploration.tally.tried == expected.tried
  expect findings.sum(each => each.sightings.count) == expected.tried
}

// Checks a search with no fluke, and that a simpler trial replaces another in it.
fn check_replacement(case: Case) {
  check_search(case)
  expect expected_from(case, record_search(case).plays).replaced > 0
}

test "a trial is played twice just if it's to be shown, and has to come out the same" (
  team: Team,
  fluke: Fluke,
  fluke_at: u8,
  compares_replies: Bool,
) {
  check_search(Case { team, compares_replies, fluke, fluke_at: Int(fluke_at) % 40 })
}

test "a fluke in any play is never shown, even in a trial that replaces another" {
  steady = Case { team: [[:lock_b, :read], [:lock_a, :lock_b], [:lock_b, :lock_a]] }
  check_replacement(steady)
  (fluke, compares_replies) = (each(Fluke.all), each(false, true))
  for fluke_at in 0..60 {
    check_search(Case { ..steady, compares_replies, fluke, fluke_at })
  }
}

test "nor is one in a trial that replaces another by having fewer overlaps" {
  team: Team = [[:read, :write], [:unlock, :write, :unlock]]
  steady = Case { team, cuts: [:nowhere, :after_both] }
  check_replacement(steady)
  for fluke_at in 0..15 { check_search(Case { ..steady, fluke: :state, fluke_at }) }
}
