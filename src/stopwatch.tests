// Makes random changes to a running machine, and then replays what it did against a stopwatch.
//
// The proofs reason in angles. This model works in seconds, from the travel times and the speeds
// that the machine really ran at, and it has its own list of what can hit what.
import random
import ./machine { Machine }
import ./mechanisms { Mechanism }
import ./random_changes { random_angle, random_angles, random_change, random_speed, random_timing }
import ./setup { SectionCount }
import ./timing { Event, Timing, off, on, standard_with }

// ## What happened

data Catch { section: Int, cut: Int, timing: Timing }

// `seconds` has the time of each cut. `slowed_cuts` counts those after which the machine was held
// below its set speed, and `pauses` the lumps that a running section let go by.
data Run {
  machine: Machine,
  seconds: List<F64>,
  catches: List<Catch> = [],
  slowed_cuts: Int = 0,
  pauses: Int = 0,
}

fn Run.step(edit self) {
  sections = @machine.sections.size
  before = copy @machine
  @machine.step()
  @seconds.push(@seconds[before.cuts] + 600.0 / F64(before.speed.units * sections))
  if @machine.speed != @machine.setup.speed { @slowed_cuts += 1 }

  for at, section in @machine.sections {
    was = before.sections[at]
    if was.state is :running { @pauses += section.tally.diverted - was.tally.diverted }
    if section.tally.offered - section.tally.diverted > was.tally.offered - was.tally.diverted {
      expect was.state is :running and at == before.cuts % sections
      @catches.push(Catch { section: at, cut: @machine.cuts, timing: before.setup.timings[at] })
    }
  }
}

fn random_run(sections: SectionCount, seed: Int) -> Run {
  var rng = random.new(seed), run = Run { machine: Machine(sections), seconds: [0.0] }
  for _ in 0..Int(1_200).round_up(sections) {
    run.machine.change(random_change(edit rng, run.machine)) catch _ {}
    run.machine.replace_state(
      rng.below(sections),
      if rng.below(20) == 0 { :stopped } else { :running },
    )
    run.step()
  }

  for section in 0..sections { run.machine.replace_state(section, :stopped) }
  for _ in 0..4 * sections { run.step() }
  run
}

// ## The replay

// When an event happened for a lump. The blank side and the arm start in the lump's own cycle, the
// blow side starts after the arm, and each mechanism is switched off after it's switched on.
fn Run.time_of(self, lump: Catch, event: Event) -> F64 {
  var tenths = 0
  if event.mechanism is :blow_mold | :blow_head | :takeout {
    tenths = lump.timing.angle(on(:arm)).units
  }

  for next in [on(event.mechanism), event] {
    var found = lump.timing.angle(next).units
    while found < tenths { found += 3_600 }
    tenths = found
  }

  // With 7 or 11 sections the cuts fall between ticks. The machine rounds them, and this doesn't.
  scaled = tenths * @machine.sections.size
  cut = lump.cut + scaled / 3_600
  @seconds[cut] + (@seconds[cut + 1] - @seconds[cut]) * F64(scaled % 3_600) / 3_600.0
}

// A mechanism's two strokes for one lump, in seconds.
data Trip { leaves: F64, arrives: F64, turns_back: F64, is_home: F64 }

fn Run.trip(self, lump: Catch, mechanism: Mechanism) -> Trip {
  leaves = @time_of(lump, on(mechanism))
  turns_back = @time_of(lump, off(mechanism))
  Trip {
    leaves,
    arrives: leaves + F64(mechanism.advance_ms) / 1_000.0,
    turns_back,
    is_home: turns_back + F64(mechanism.retract_ms) / 1_000.0,
  }
}

// The nanosecond allows for rounding in the sums of floats.
fn is_done_by(done: F64, time: F64) -> Bool { done <= time + 1e-9 }

fn Trip.holds_still_for(self, other: Trip) -> Bool {
  is_done_by(@arrives, other.leaves) and is_done_by(other.is_home, @turns_back)
}

fn Trip.precedes(self, other: Trip) -> Bool { is_done_by(@is_home, other.leaves) }

fn Run.is_safe(self, lump: Catch) -> Bool {
  trips = Mechanism.all.map(mechanism => @trip(lump, mechanism))
  [blank, funnel, baffle, plunger, arm, mold, head, takeout] = trips[..] else panic("there are 8")

  trips.all(trip => is_done_by(trip.arrives, trip.turns_back))
    and blank.holds_still_for(funnel)
    and funnel.precedes(baffle)
    and blank.holds_still_for(plunger)
    and baffle.holds_still_for(plunger)
    and [blank, funnel, baffle, plunger].all(trip => trip.precedes(arm))
    and is_done_by(arm.arrives, mold.leaves)
    and is_done_by(mold.arrives, arm.turns_back)
    and arm.precedes(head)
    and mold.holds_still_for(head)
    and mold.precedes(takeout)
}

// Each side of a section has to be rid of one lump before the next comes to it.
fn Run.makes_way(self, lump: Catch, next: Catch) -> Bool {
  @trip(lump, :arm).precedes(@trip(next, :blank_mold))
    and @trip(lump, :takeout).precedes(@trip(next, :arm))
}

fn Run.expect_safe_and_counted(self) {
  for at, section in @machine.sections {
    lumps = @catches.filter(lump => lump.section == at)
    for lump in lumps { expect @is_safe(lump) }
    for next in 1..lumps.size { expect @makes_way(lumps[next - 1], lumps[next]) }

    tally = section.tally
    expect tally.bottles + tally.slumped + tally.cracked == lumps.size
    expect lumps.size + tally.diverted == @machine.cycles()
  }
}

// ## Tests

test "among live changes to 3 sections, nothing collides and every lump is counted" {
  random_run(3, each(0..100)).expect_safe_and_counted()
}

test "among live changes to 1 to 12 sections, nothing collides and every lump is counted" {
  random_run(each(1..=12), each(100..110)).expect_safe_and_counted()
}

test "when the turns fall between ticks, nothing collides and every lump is counted" {
  random_run(each(7, 11), each(0..30)).expect_safe_and_counted()
}

test "the random live changes often hold the speed back, and often divert a lump" {
  sections = each(1, 3, 7, 11)
  runs = List.filled_by(10, seed => random_run(sections, seed))
  expect runs.sum(run => run.slowed_cuts) > 100
  expect runs.sum(run => run.pauses) > 50
}

test "a timing is accepted exactly when the stopwatch finds it safe" {
  sections = 3
  var rng = random.new(1), accepted = 0
  for _ in 0..20_000 {
    speed = random_speed(edit rng)
    var changes = random_angles(edit rng, speed)
    for _ in 0..rng.below(3) { changes.push(random_angle(edit rng)) }

    angles = standard_with(changes)
    seconds = List.filled_by(5 * sections, cut => F64(cut) * 600.0 / F64(speed.units * sections))
    run = Run { machine: Machine(sections), seconds }
    lump = Catch { section: 0, cut: 0, timing: angles }
    is_safe = run.is_safe(lump) and run.makes_way(lump, Catch { ..lump, cut: sections })
    expect (angles.fault(speed) is none) == is_safe
    if is_safe { accepted += 1 }
  }

  expect 2_000 < accepted < 18_000
}

test "at a steady speed, a lump is diverted exactly when the stopwatch finds the last in its way" {
  var rng = random.new(2), pairs = 0, pauses = 0
  for _ in 0..10_000 {
    speed = random_speed(edit rng)
    var run = Run { machine: Machine(1), seconds: [0.0] }
    run.machine.change([:speed(speed)] + random_timing(edit rng, 0, speed)) catch _ { continue }
    run.step()
    run.machine.change(random_timing(edit rng, 0, speed)) catch _ { continue }
    for _ in 0..4 { run.step() }

    next = Catch { section: 0, cut: 2, timing: run.machine.setup.timings[0] }
    expect run.pauses == if run.makes_way(run.catches[0], next) { 0 } else { 1 }
    pairs += 1
    pauses += run.pauses
  }

  expect 100 < pauses < pairs - 100
}
