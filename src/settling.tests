import random
import ./live_changes { random_setup }
import ./machine { Machine }
import ./setup { Edit }

// Runs a machine until its molds have settled, and compares each section's last lump.
fn expect_to_settle(sections: SectionCount, edits: [Edit]) {
  var machine = Machine(sections)
  machine.change(edits)

  // With the least cooling, a mold needs 20 minutes to get two thirds of the way. This is 7 hours.
  machine.advance(42 * machine.setup.speed.units)

  for at, section in machine.sections {
    formed = section.last_formed else panic("it has been running")
    settled = settled_glass(machine.setup, at)
    expect (settled.parison_celsius - formed.parison_celsius).abs() < 1e-6
    expect (settled.celsius - formed.celsius).abs() < 1e-6
  }
}

test "the machine settles to the glass that was worked out, with the least or the most cooling" {
  expect_to_settle(each(1, 2), [
    :speed(each(1, 13.3)),
    :cooling(:every_section, :blank_mold, each(20, 300)),
    :cooling(:every_section, :blow_mold, each(20, 300)),
  ])
}

test "so it does with any timing, speed and cooling, and any number of sections" {
  sections = each(1..=12)
  var rng = random.new(sections)
  expect_to_settle(sections, random_setup(edit rng, sections))
}
