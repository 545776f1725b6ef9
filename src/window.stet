// The speeds at which a timing and a cooling make good bottles.
import ./cycle { Speed, Tenths }
import ./heat { Glass, Harm }
import ./settling { settled_glass }
import ./setup { Refusal, Setup }

// Why a speed isn't a good one. The first two are SET's reasons for refusing it.
pub type Obstacle = bad_speed | refused(Refusal) | spoils(section: Size, harm: Harm)

// `below` is what goes wrong at 0.1 less than `slowest`, and `beyond` at 0.1 more than `fastest`.
pub data Window { slowest: Speed, fastest: Speed, below: Obstacle, beyond: Obstacle }

// Returns none if no speed is good. The setup's own speed doesn't matter.
//
// The faster it runs, the hotter the glass leaves each mold, so the good speeds are all in one run.
// This tries each in turn until it has passed that run.
pub fn good_speeds(setup: Setup) -> Window? {
  // **The window.** Every speed in it is good, and no slower one is.
  claim if result is some(window) {
    window.slowest <= window.fastest and every speed: Speed {
      if speed <= window.fastest { is_good(setup, speed) == (window.slowest <= speed) }
    }
  }

  claim if result is none {
    every speed: Speed { not is_good(setup, speed) }
  }

  claim if result is some(window) {
    is_in_the_way(window.below, setup, window.slowest - 0.1)
      and is_in_the_way(window.beyond, setup, window.fastest + 0.1)
  }

  var slowest: Speed = 1, below: Obstacle = :bad_speed
  while obstacle(setup, slowest) is some(found) {
    below = found
    slowest = try Speed.of(slowest + 0.1)
  }

  var fastest = slowest
  loop {
    if obstacle(setup, fastest + 0.1) is some(beyond) {
      return Window { slowest, fastest, below, beyond }
    }

    fastest += 0.1
  }
}

// Whether a speed can be set, and every section then settles to good bottles.
spec fn is_good(setup: Setup, speed: Speed) -> Bool {
  setup.accepts([:speed(speed)]) and every section in 0..setup.timings.size {
    glass_at(setup, speed, section).outcome() == :bottle
  }
}

// Whether an obstacle is real, and is in the lowest section to have one.
spec fn is_in_the_way(found: Obstacle, setup: Setup, number: Tenths) -> Bool {
  speed = Speed.of(number) else return found is :bad_speed
  match found {
    :bad_speed => false
    :refused(reason) => setup.is_refused_for([:speed(speed)], reason)
    :spoils(section, harm) => setup.accepts([:speed(speed)])
      and section < setup.timings.size
      and glass_at(setup, speed, section).harm() == harm
      and every lower in 0..section { glass_at(setup, speed, lower).outcome() == :bottle }
  }
}

spec fn glass_at(setup: Setup, speed: Speed, section: Size) -> Glass {
  require setup.accepts([:speed(speed)])

  settled_glass(setup.changed([:speed(speed)]) catch _ { setup }, section)
}

fn obstacle(setup: Setup, number: Tenths) -> Obstacle? {
  claim (result is none) == (Speed.of(number) is some(speed) and is_good(setup, speed))
  claim if result is some(found) { is_in_the_way(found, setup, number) }

  speed = Speed.of(number) else return :bad_speed
  changed = setup.changed([:speed(speed)]) catch refusal { return :refused(refusal) }
  for section in 0..changed.timings.size {
    if settled_glass(changed, section).harm() is some(harm) {
      prove glass_at(setup, speed, section).outcome() != :bottle
      return :spoils(section, harm)
    }
  }

  none
}
