import ./section { Tally }
import ./timing { off, on }

fn Machine.tallies(self) -> List<Tally> { @sections.map(section => section.tally) }

test "the sections take turns" {
  var machine = Machine(3)
  for _ in 0..4 { machine.step() }

  expect machine.tallies().map(tally => tally.offered) == [2, 1, 1]
  expect machine.cycles() == 1
}

test "no lump is diverted in steady running, however many sections there are" {
  var machine = Machine(each(1..=12))
  machine.change([:speed(13.3)])
  machine.advance(20)

  expect machine.tallies().all(tally => tally.offered == 20 and tally.diverted == 0)
}

test "a stopped section's lumps are diverted, and the others don't get them" {
  var machine = Machine(2)
  machine.set_running(0, false)
  machine.advance(5)

  expect machine.tallies() == [Tally { offered: 5, diverted: 5 }, Tally { offered: 5, bottles: 3 }]
}

test "a change of speed alone takes effect at the next cut, and diverts nothing" {
  var machine = Machine(6)
  speeds: List<Speed> = [13.3, 1, 13.3, 8]
  for speed in speeds {
    machine.change([:speed(speed)])
    machine.step()
    expect machine.speed == speed
    machine.advance(1)
  }

  expect machine.tallies().all(tally => tally.diverted == 0)
}

test "a speed that only the new timing allows waits until the old timing's lumps are out" {
  var machine = Machine(2)
  machine.change([:angle(:every_section, on(:arm), 193)])
  machine.advance(3)

  machine.change([:angle(:every_section, on(:arm), 200), :speed(13)])
  machine.advance(1)
  expect machine.speed == 10
  machine.advance(1)
  expect machine.speed == 13
}

test "a refused change leaves the machine as it was" {
  var machine = Machine(2)
  expect machine.change([:speed(9), :angle(:section(1), off(:plunger), 178)]) fails setup.Refusal {
    ..,
  }

  expect machine.setup == Setup(2)
}
