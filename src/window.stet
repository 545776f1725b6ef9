// The speeds at which a timing and a cooling make good bottles.
import ./cycle { Speed, Tenths }
import ./heat { Harm }
import ./settling { settled_glass }
import ./setup { Refusal, Setup }

// Why a speed isn't a good one. The first two are SET's reasons for refusing it.
pub type Obstacle = bad_speed | refused(Refusal) | spoils(section: Size, harm: Harm)

// `below` is what goes wrong at 0.1 less than `slowest`, and `beyond` at 0.1 more than `fastest`.
pub data Window { slowest: Speed, fastest: Speed, below: Obstacle, beyond: Obstacle }

// Returns none if no speed is good. The setup's own speed doesn't matter.
//
// The faster it runs, the hotter the glass leaves each mold, so the good speeds are all in one run.
// This tries each in turn until it has passed that run.
pub fn good_speeds(setup: Setup) -> Window? {
  var slowest: Speed = 1, below: Obstacle = :bad_speed
  while obstacle(setup, slowest) is some(found) {
    below = found
    slowest = try Speed.of(slowest + 0.1)
  }

  var fastest = slowest
  loop {
    if obstacle(setup, fastest + 0.1) is some(beyond) {
      return Window { slowest, fastest, below, beyond }
    }

    fastest += 0.1
  }
}

fn obstacle(setup: Setup, number: Tenths) -> Obstacle? {
  speed = Speed.of(number) else return :bad_speed
  changed = setup.changed([:speed(speed)]) catch refusal { return :refused(refusal) }
  for section in 0..changed.timings.size {
    if settled_glass(changed, section).harm() is some(harm) { return :spoils(section, harm) }
  }

  none
}
