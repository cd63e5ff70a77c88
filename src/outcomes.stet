// The distinct outcomes that the trials have had.
import ./ending { Ending }
import ./overlaps { Overlap }
import ./schedule { Schedule, count_turns, is_one_at_a_time, turns }
import ./script { Script }
import ./trial { Event, Trial }

// `replies` has all that each console printed, or is empty if that isn't being compared.
pub data Outcome { final_state: Text, endings: List<Ending>, replies: List<List<u8>> }

// One trial that had an outcome.
pub data Example { schedule: Schedule, events: List<Event>, overlaps: List<Overlap> }

pub fn Example.of(played: Trial) -> Example {
  Example { schedule: played.schedule(), events: played.events, overlaps: played.overlaps }
}

pub data Sightings { count: Size, has_serial_run: Bool, simplest: Example }
pub data Finding { outcome: Outcome, sightings: Sightings }

pub type Outcomes { seen: Map<Outcome, Sightings> = Map() }

// Without dividers, no trial has any overlaps.
spec fn is_no_harder(a: Example, b: Example) -> Bool {
  if a.overlaps.size != b.overlaps.size { return a.overlaps.size < b.overlaps.size }
  if turns(a.schedule) != turns(b.schedule) { return turns(a.schedule) < turns(b.schedule) }
  a.schedule.size <= b.schedule.size
}

pub spec fn Outcomes.has_anomaly(self) -> Bool {
  any _, sightings in @seen { not sightings.has_serial_run }
}

pub spec fn Outcomes.has_overlap_in_each_anomaly(self) -> Bool {
  every _, sightings in @seen {
    sightings.has_serial_run or sightings.simplest.overlaps.size > 0
  }
}

// Whether the outcome is an anomaly, and that's the schedule that it's reported with.
pub spec fn Outcomes.shows(self, outcome: Outcome, schedule: Schedule) -> Bool {
  @seen.get(outcome) is some(sightings)
    and not sightings.has_serial_run
    and sightings.simplest.schedule == schedule
}

pub fn Outcomes.new() -> Outcomes { Outcomes {} }

pub fn Outcomes.record(
  edit self,
  outcome: Outcome,
  example: Example,
  is_serial: Bool,
  scripts: ProofOnly<List<Script>>,
) {
  // The mark is right, and nobody had to wait in a trial that has it.
  proved require is_serial == is_one_at_a_time(example.schedule, scripts)
  proved require not (is_serial and trial.has_wait(example.events))

  claim every other: Outcome {
    other == outcome or @seen.get(other) == (old @seen).get(other)
  }

  claim @seen.get(outcome) is some(now) and match (old @seen).get(outcome) {
    none => now.count == 1 and now.has_serial_run == is_serial and now.simplest == example
    some(before) => now.count == before.count + 1
      and now.has_serial_run == (before.has_serial_run or is_serial)
      and (now.simplest == example or now.simplest == before.simplest)
      and is_no_harder(now.simplest, example)
      and is_no_harder(now.simplest, before.simplest)
  }

  claim every other: Outcome, shown: Schedule {
    if @shows(other, shown) and not (old self).shows(other, shown) {
      other == outcome
        and shown == example.schedule
        and not is_serial
        and (old self).would_show(outcome, example)
    }
  }

  first = Sightings { count: 0, has_serial_run: false, simplest: example }
  edit sightings = @seen.get_or_insert(outcome, first)
  sightings.count += 1
  if is_serial { sightings.has_serial_run = true }
  if is_simpler(example, sightings.simplest) { sightings.simplest = example }
}

// Whether a trial that isn't serial would become the one that's shown for an anomaly.
pub fn Outcomes.would_show(self, outcome: Outcome, example: Example) -> Bool {
  sightings = @seen.get(outcome) else return true
  not sightings.has_serial_run and is_simpler(example, sightings.simplest)
}

// The outcomes that a serial run had.
pub fn Outcomes.serial(self) -> List<Finding> { @select(has_serial_run: true) }

// The outcomes that no serial run had, with the simplest first.
pub fn Outcomes.anomalies(self) -> List<Finding> {
  claim every finding in result { @seen.get(finding.outcome) == finding.sightings }
  claim result.is_empty() or @has_anomaly()
  claim every finding in result { not finding.sightings.has_serial_run }
  claim every outcome, sightings in @seen {
    sightings.has_serial_run or result.has(Finding { outcome, sightings })
  }

  claim every j in 0..result.size {
    every i in 0..j {
      is_no_harder(result[i].sightings.simplest, result[j].sightings.simplest)
    }
  }

  @select(has_serial_run: false).sorted_by(finding => complexity(finding.sightings.simplest))
}

fn Outcomes.select(self, has_serial_run: Bool) -> List<Finding> {
  var findings = List<Finding>()
  for outcome, sightings in @seen {
    if sightings.has_serial_run == has_serial_run { findings.push(Finding { outcome, sightings }) }
  }

  findings
}

fn complexity(example: Example) -> (Int, Int, Int) {
  (example.overlaps.size, count_turns(example.schedule), example.schedule.size)
}

fn is_simpler(example: Example, other: Example) -> Bool { complexity(example) < complexity(other) }
