import random
import ./machine { Machine }
import ./random_changes { random_setup }
import ./setup { Edit, SectionCount }

// Runs a copy of the machine until its molds have settled, and returns each section's last lump.
// With the least cooling, a mold needs 20 minutes to get two thirds of the way, so this takes 7
// hours.
pub fn lumps_in_the_end(take machine: Machine, edits: [Edit]) -> List<Glass> {
  machine.change(edits)
  minutes = 7 * 60
  machine.advance(minutes * machine.setup.speed.units / 10)  // A speed's units are tenths.
  machine.sections.map(section => section.last_formed else panic("it has been running"))
}

fn expect_alike(formed: Glass, expected: Glass) {
  expect (expected.parison_celsius - formed.parison_celsius).abs() < 1e-6
  expect (expected.celsius - formed.celsius).abs() < 1e-6
}

fn expect_to_settle(sections: SectionCount, edits: [Edit]) {
  changed = Setup(sections).changed(edits)
  for at, formed in lumps_in_the_end(Machine(sections), edits) {
    expect_alike(formed, settled_glass(changed, at))
  }
}

test "the machine settles to the glass that was worked out, with the least or the most cooling" {
  expect_to_settle(each(1, 2), [
    :speed(each(1, 13.3)),
    :cooling(:every_section, :blank_mold, each(20, 300)),
    :cooling(:every_section, :blow_mold, each(20, 300)),
  ])
}

test "the machine settles to the glass that was worked out, with any setup and number of sections" {
  sections = each(1..=12)
  var rng = random.new(sections)
  expect_to_settle(sections, random_setup(edit rng, sections))
}

fn for_every_section(change: Edit) -> Edit {
  match change {
    :speed(_) => change
    :angle(_, event, angle) => :angle(:every_section, event, angle)
    :cooling(_, mold, percent) => :cooling(:every_section, mold, percent)
  }
}

test "sections that are set alike settle alike, whatever their number and the machine's size" {
  sections = each(2..=12)
  var rng = random.new(each(0..3) * 12 + sections)
  edits = random_setup(edit rng, 1).map(for_every_section)
  alone = lumps_in_the_end(Machine(1), edits)[0]
  for formed in lumps_in_the_end(Machine(sections), edits) { expect_alike(formed, alone) }
}
