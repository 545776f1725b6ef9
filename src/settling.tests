import random
import ./machine { Machine }
import ./random_changes { random_setup }
import ./section { Section }
import ./setup { Edit, SectionCount }

fn settled_machine(sections: SectionCount, edits: [Edit]) -> Machine {
  var machine = Machine(sections)
  machine.change(edits)

  // With the least cooling, a mold needs 20 minutes to get two thirds of the way. This is 7 hours.
  machine.advance(42 * machine.setup.speed.units)
  machine
}

fn expect_to_form(section: Section, expected: Glass) {
  formed = section.last_formed else panic("it has been running")
  expect (expected.parison_celsius - formed.parison_celsius).abs() < 1e-6
  expect (expected.celsius - formed.celsius).abs() < 1e-6
}

// Runs a machine until its molds have settled, and compares each section's last lump.
fn expect_to_settle(sections: SectionCount, edits: [Edit]) {
  machine = settled_machine(sections, edits)
  for at, section in machine.sections { expect_to_form(section, settled_glass(machine.setup, at)) }
}

test "the machine settles to the glass that was worked out, with the least or the most cooling" {
  expect_to_settle(each(1, 2), [
    :speed(each(1, 13.3)),
    :cooling(:every_section, :blank_mold, each(20, 300)),
    :cooling(:every_section, :blow_mold, each(20, 300)),
  ])
}

test "so it does with any timing, speed and cooling, and any number of sections" {
  sections = each(1..=12)
  var rng = random.new(sections)
  expect_to_settle(sections, random_setup(edit rng, sections))
}

fn for_every_section(change: Edit) -> Edit {
  match change {
    :speed(_) => change
    :angle(_, event, angle) => :angle(:every_section, event, angle)
    :cooling(_, mold, percent) => :cooling(:every_section, mold, percent)
  }
}

test "sections that are set alike settle alike, whatever their number and the machine's size" {
  sections = each(2..=12)
  var rng = random.new(each(0..3) * 12 + sections)
  edits = random_setup(edit rng, 1).map(for_every_section)
  alone = settled_machine(1, edits).sections[0].last_formed else panic("it has been running")
  for section in settled_machine(sections, edits).sections { expect_to_form(section, alone) }
}
