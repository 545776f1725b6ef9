import random
import ./heat
import ./random_changes { random_change }
import ./section { Tally }
import ./timing { off, on }

fn Machine.tallies(self) -> List<Tally> { @sections.map(section => section.tally) }

test "the sections take turns" {
  var machine = Machine(3)
  for _ in 0..4 { machine.step() }

  expect machine.tallies().map(tally => tally.offered) == [2, 1, 1]
  expect machine.cycles() == 1
}

test "the cycle's position doesn't overflow, however many cuts there have been" {
  sections = each(1..=12)
  cut = each(Int.max_value() / ticks_per_cycle + 1, Int.max_value())
  expect position_of(cut, sections) - position_of(cut - sections, sections) == ticks_per_cycle
}

test "no lump is diverted in steady running, however many sections there are" {
  var machine = Machine(each(1..=12))
  machine.change([:speed(13.3)])
  machine.advance(20)

  expect machine.tallies().all(tally => tally.offered == 20 and tally.diverted == 0)
}

test "a stopped section's lumps are diverted, and the others don't get them" {
  var machine = Machine(2)
  machine.replace_state(0, :stopped)
  machine.advance(5)

  expect machine.tallies() == [Tally { offered: 5, diverted: 5 }, Tally { offered: 5, bottles: 3 }]
}

test "a swab counts its own section's turns, wherever in the cycle it begins" {
  var machine = Machine(3)
  for _ in 0..each(0..3) { machine.step() }
  machine.swab(1, 4)
  machine.advance(3)
  expect machine.sections[1].state == :swabbing(1)

  machine.advance(10)
  expect machine.tallies().map(tally => tally.diverted) == [0, 4, 0]
}

test "a section that's stopped before a swab or during it stays stopped" {
  var machine = Machine(1)
  is_stopped_first = each(true, false)
  if not is_stopped_first { machine.swab(0, 2) }
  machine.replace_state(0, :stopped)
  if is_stopped_first { expect machine.swab(0, 2) fails Stopped { section: 0 } }
  machine.advance(5)

  expect machine.sections[0].state == :stopped
  expect machine.tallies() == [Tally { offered: 5, diverted: 5 }]
}

// Three machines get the same random changes. In the first, one section is swabbed now and then. In
// the second, an engineer sends it STOP and START at just the right moments, and the third runs on.
test "a swab does what a well-timed STOP and START would, and diverts no other section's lumps" {
  sections = each(1, 2, 7, 12)
  var rng = random.new(each(0..5))
  var swabbed = Machine(sections), by_hand = Machine(sections), unswabbed = Machine(sections)
  chosen = rng.below(sections)
  var left = 0, finished = 0
  for cut in 0..300 * sections {
    change = random_change(edit rng, swabbed)
    if swabbed.setup.changed(change) succeeds {
      swabbed.change(change)
      by_hand.change(change)
      unswabbed.change(change)
    }

    if rng.below(15 * sections) == 0 {
      left = 1 + rng.below(20)
      swabbed.swab(chosen, left)
    }

    by_hand.replace_state(chosen, if left == 0 { :running } else { :stopped })
    swabbed.step()
    by_hand.step()
    unswabbed.step()
    if cut % sections == chosen and left > 0 {
      left -= 1
      if left == 0 { finished += 1 }
    }

    expect swabbed.setup == unswabbed.setup and swabbed.speed == by_hand.speed
    for at, section in swabbed.sections {
      same = by_hand.sections[at]
      expect section.tally == same.tally and section.lumps == same.lumps
      expect section.molds == same.molds
      expect at == chosen or section.tally.diverted == unswabbed.sections[at].tally.diverted
    }
  }

  expect finished > 3
}

test "a stopped section is empty two cycles after its last catch, even with the longest pass" {
  var machine = Machine(each(1, 7, 12))
  machine.change([
    :speed(1),
    :angle(:section(0), on(:arm), 359.9),
    :angle(:section(0), on(:blow_mold), 4),
    :angle(:section(0), off(:arm), 6),
    :angle(:section(0), on(:blow_head), 10),
    :angle(:section(0), on(:blank_mold), 10),
    :angle(:section(0), off(:takeout), 357.2),
  ])
  machine.step()
  machine.replace_state(0, :stopped)
  for _ in 1..2 * machine.sections.size { machine.step() }
  expect machine.sections[0].lumps.size == 1

  machine.step()
  expect machine.sections[0].lumps.is_empty()
}

test "a change of speed alone takes effect at the next cut, and diverts nothing" {
  var machine = Machine(6)
  speeds: List<Speed> = [13.3, 1, 13.3, 8]
  for speed in speeds {
    machine.change([:speed(speed)])
    machine.step()
    expect machine.speed == speed
    machine.advance(1)
  }

  expect machine.tallies().all(tally => tally.diverted == 0)
}

test "a speed that only the new timing allows waits until the old timing's lumps are out" {
  var machine = Machine(2)
  machine.change([:angle(:every_section, on(:arm), 193)])
  machine.advance(3)

  machine.change([:angle(:every_section, on(:arm), 200), :speed(13)])
  machine.advance(1)
  expect machine.speed == 10
  machine.advance(1)
  expect machine.speed == 13
}

test "a higher speed is reached within two cycles, even if the timing keeps changing" {
  var machine = Machine(each(1, 7, 12))
  machine.change([:angle(:every_section, on(:arm), 193)])
  machine.advance(3)

  machine.change([:angle(:every_section, on(:arm), 200), :speed(13)])
  for cut in 0..2 * machine.sections.size {
    machine.change([:angle(:every_section, on(:arm), if cut % 2 == 0 { 198 } else { 200 })])
    machine.step()
    if cut == 0 { expect machine.speed == 10 }
  }

  expect machine.speed == 13
}

test "a refused change leaves the machine as it was" {
  var machine = Machine(2)
  expect machine.change([:speed(9), :angle(:section(1), off(:plunger), 178)]) fails setup.Refusal {
    ..,
  }

  expect machine.setup == Setup(2)
}

fn tally_after(edits: [Edit], cycles: Size) -> Tally {
  var machine = Machine(6)
  machine.change(edits)
  machine.advance(cycles)
  machine.sections[0].tally
}

test "the standard timing makes good bottles from 8 to 11, and rejects well outside that" {
  expect tally_after([:speed(each(8, 11))], 300) == Tally { offered: 300, bottles: 299 }
  expect tally_after([:speed(7)], 300) == Tally { offered: 300, cracked: 299 }
  expect tally_after([:speed(13)], 300) == Tally { offered: 300, slumped: 299 }
}

test "more time in the blow mold cures the slumping at a higher speed" {
  expect tally_after([:speed(12)], 300).slumped > 250

  longer: List<Edit> = [
    :speed(12),
    :angle(:every_section, on(:blow_head), 310),
    :angle(:every_section, off(:blow_mold), 100),
    :angle(:every_section, on(:takeout), 120),
    :angle(:every_section, off(:takeout), 160),
  ]
  expect tally_after(longer, 300) == Tally { offered: 300, bottles: 299 }
}

test "a section that's stopped for long cracks its bottles until its molds are warm again" {
  var machine = Machine(6)
  machine.replace_state(0, :stopped)
  machine.advance(100)
  machine.replace_state(0, :running)
  machine.advance(5)
  expect machine.sections[0].tally == Tally { offered: 105, diverted: 100, cracked: 4 }

  machine.advance(50)
  expect machine.sections[0].last_formed?.outcome() == :bottle
}

test "the first lump's temperatures agree with a separate calculation" {
  var machine = Machine(12)
  machine.advance(2)
  glass = machine.sections[0].last_formed else panic("the first lump is out")

  // These come from integrating the same heat flows in steps of 10 microseconds.
  expect (glass.parison_celsius - 962.1).abs() < 0.5
  expect (glass.celsius - 726.2).abs() < 0.5
}

test "a cooling acts on the glass that's already in the section" {
  var usual = Machine(1)
  usual.advance(1)
  var chilled = copy usual
  chilled.change([:cooling(:every_section, :blow_mold, 300)])
  usual.advance(2)
  chilled.advance(2)

  // This lump was caught before the change, and was in the blow mold at the next turn.
  usual_glass = usual.sections[0].last_formed else panic("the first lump is out")
  chilled_glass = chilled.sections[0].last_formed else panic("the first lump is out")
  expect chilled_glass.parison_celsius == usual_glass.parison_celsius
  expect chilled_glass.celsius < usual_glass.celsius
}

test "a change of cooling diverts no lump, and delays no speed" {
  var machine = Machine(each(1, 7, 12))
  for cut in 0..40 {
    (speed, percent): (Speed, heat.Percent) = if cut % 3 == 0 { (13.3, 300) } else { (8, 20) }
    machine.change([:speed(speed), :cooling(:every_section, :blank_mold, percent)])
    machine.step()
    expect machine.speed == speed
  }

  expect machine.tallies().all(tally => tally.diverted == 0)
}
