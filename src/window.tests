import random
import ./machine { Machine }
import ./random_changes { random_setup }
import ./settling { lumps_in_the_end }
import ./setup { SectionCount }

fn makes_bottles(setup: Setup, speed: Speed) -> Bool {
  changed = setup.changed([:speed(speed)]) catch _ { return false }
  List
    .filled_by(setup.timings.size, at => settled_glass(changed, at))
    .all(glass => glass.outcome() == :bottle)
}

test "the window has every good speed, and no other" {
  var rng = random.new(1), windows = 0
  for _ in 0..300 {
    sections: SectionCount = 1 + rng.below(2)
    setup = Setup(sections).changed(random_setup(edit rng, sections))
    window = good_speeds(setup)
    if window is not none { windows += 1 }

    for tenths in 10..=600 {
      speed: Speed = Tenths.units(tenths)
      expect makes_bottles(setup, speed)
        == (window is some(found) and found.slowest <= speed <= found.fastest)
    }
  }

  expect 30 < windows < 270
}

// The search relies on this when it stops at the end of the first run of good speeds.
test "at each higher speed, the glass leaves both molds hotter" {
  var rng = random.new(each(0..200))
  setup = Setup(1).changed(random_setup(edit rng, 1))
  var slower = settled_glass(setup.changed([:speed(1)]), 0)
  for tenths in 11..=setup.limit().speed.units {
    faster = settled_glass(setup.changed([:speed(Tenths.units(tenths))]), 0)
    expect faster.parison_celsius > slower.parison_celsius and faster.celsius > slower.celsius
    slower = faster
  }
}

// What's wrong with the glass that the real machine settles to at a speed.
fn harms_in_the_end(machine: Machine, speed: Speed) -> List<Harm?> {
  lumps_in_the_end(machine, [:speed(speed)]).map(glass => glass.harm())
}

fn expect_to_meet(machine: Machine, number: Tenths, expected: Obstacle) {
  match expected {
    :bad_speed => expect Speed.of(number) is none
    :refused(refusal) => expect machine.setup.changed([:speed(number)]) fails refusal
    :spoils(section, harm) => {
      harms = harms_in_the_end(machine, number)
      expect harms[section] == harm and harms[..section].all(lower => lower is none)
    }
  }
}

test "the machine makes good bottles at both ends of the window, and goes wrong outside as it says" {
  sections = each(1..=2)
  var rng = random.new(each(0..10)), machine = Machine(sections)
  loop {
    machine.change(random_setup(edit rng, sections))
    window = good_speeds(machine.setup) else continue
    for speed in [window.slowest, window.fastest] {
      expect harms_in_the_end(machine, speed).all(harm => harm is none)
    }

    expect_to_meet(machine, window.slowest - 0.1, window.below)
    expect_to_meet(machine, window.fastest + 0.1, window.beyond)
    return
  }
}
