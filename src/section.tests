import ./cycle { Angle, ticks_per_cycle }
import ./pass { pass_in }
import ./timing { Event, late_arm, off, on, standard_with }

// Runs the section up to its turn in a cycle, and offers it a lump.
fn Section.take_turn(
  edit self,
  cycle_number: Int,
  changes: [(Event, Angle)] = [],
  speed: Speed = 10,
) {
  new_pass = pass_in(i128(cycle_number) + 1, standard_with(changes), speed)
  @run(new_pass.caught_at - ticks_per_cycle, new_pass.caught_at, speed)
  @offer(new_pass)
}

fn Section.top_speeds(self) -> List<Speed> { @lumps.map(lump => lump.pass.top_speed) }

test "a running section catches a lump in every cycle, and holds two at a time" {
  var section = Section()
  for cycle_number in 0..5 { section.take_turn(cycle_number) }

  expect section.tally == Tally { offered: 5, bottles: 3 }
  expect section.lumps.size == 2
}

test "a section works just the same after the longest run" {
  var first = Section(), last = Section()
  for cycle_number in 0..5 {
    first.take_turn(cycle_number)
    last.take_turn(Int.max_value() - 5 + cycle_number)
  }

  expect last.tally == first.tally
  expect last.molds == first.molds and last.last_formed == first.last_formed
}

test "a stopped section finishes what it holds, and diverts the rest until it's started" {
  var section = Section()
  section.take_turn(0)
  section.replace_state(:stopped)
  for cycle_number in 1..4 { section.take_turn(cycle_number) }
  expect section.tally == Tally { offered: 4, diverted: 3, bottles: 1 }

  section.replace_state(:running)
  section.take_turn(4)
  expect section.lumps.size == 1
}

test "a swab skips just that many lumps, while the section finishes what it holds" {
  lumps = each(1..=20)
  var section = Section()
  section.take_turn(0)
  section.swab(lumps)
  for skipped in 0..lumps {
    expect section.state == :swabbing(lumps - skipped)
    section.take_turn(1 + skipped)
  }

  expect section.state == :running
  section.take_turn(1 + lumps)
  expect section.tally == Tally { offered: lumps + 2, diverted: lumps, bottles: 1 }
  expect section.lumps.size == 1
}

test "a lump that would have gone by anyway is one of a swab's" {
  var section = Section()
  section.take_turn(0, late_arm)
  section.swab(1)
  for cycle_number in 1..5 { section.take_turn(cycle_number) }

  expect section.tally.diverted == 1
}

test "one lump goes by if the new timing would run into the old" {
  var section = Section()
  section.take_turn(0, late_arm)
  for cycle_number in 1..5 { section.take_turn(cycle_number) }

  // The first lump slumps, because that timing blows it late.
  expect section.tally == Tally { offered: 5, diverted: 1, bottles: 1, slumped: 1 }
}

test "the lumps in a section speed up only if their own timing allows it" {
  var section = Section()
  section.take_turn(0, [(on(:arm), 196)])
  section.take_turn(1)
  section.allow_speed(12.1)
  expect section.top_speeds() == [10, 10]

  section.allow_speed(12)
  expect section.top_speeds() == [12, 12]
}

test "a section's lumps don't speed up if the old timing would then run into the new" {
  var section = Section()

  // This arm is home at just 360° at 10 cycles a minute, and after that at 11.
  section.take_turn(0, late_arm + [(off(:arm), 330)])
  section.take_turn(1)
  section.allow_speed(11)
  expect section.top_speeds() == [10, 10]
}

test "a lump stays allowed its old speed after a slowdown, since its strokes may have begun" {
  var section = Section()
  section.take_turn(0)
  section.take_turn(1, speed: 5)
  section.allow_speed(6)
  expect section.top_speeds() == [10, 6]
}

// One cycle in a section's life. With `is_shifted`, its lump is pressed and blown at other angles.
data Turn { speed: SoundSpeed, cooling: Cooling, is_running: Bool, is_shifted: Bool }

type SoundSpeed = Speed where it <= 12
type Cuts = Int where 1 <= it <= 12

// The temperatures at the end of each turn, if the other sections' cuts divide it into parts.
fn temperatures(turns: [Turn], cuts: Cuts) -> List<F64> {
  shifted = standard_with([(on(:plunger), 100), (on(:blow_head), 10)])
  var section = Section(), found = List<F64>()
  for number, turn in turns {
    angles = if turn.is_shifted { shifted } else { timing.standard }
    start = i128(number) * ticks_per_cycle
    section.replace_state(if turn.is_running { :running } else { :stopped })
    section.set_cooling(turn.cooling)
    section.offer(Pass { caught_at: start, timing: angles, top_speed: 12 })
    for cut in 0..cuts {
      from = start + ticks_per_cycle * cut / cuts
      section.run(from, start + ticks_per_cycle * (cut + 1) / cuts, turn.speed)
    }

    found.append([section.molds.celsius.blank_mold, section.molds.celsius.blow_mold])
    if section.last_formed is some(glass) { found.append([glass.parison_celsius, glass.celsius]) }
  }

  found
}

test "a section's heat doesn't depend on how many others there are" (
  turns: List<Turn>,
  cuts: Cuts,
) {
  alone = temperatures(turns, 1)
  among_others = temperatures(turns, cuts)
  expect alone.size == among_others.size
  for at, celsius in alone { expect (celsius - among_others[at]).abs() < 1e-6 }
}
