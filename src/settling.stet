// What a section's glass comes to be like, if the section runs on for good with the same setup.
//
// A mold can take hundreds of cycles to settle, so this doesn't run them. It solves for the
// temperatures that a cycle leaves as it found them.
import ./cycle { Speed, seconds_for, ticks_per_cycle }
import ./heat { Contact, Cooling, Glass, Mold, Molds, PerMold, both_molds }
import ./pass { Pass }
import ./setup { Setup }
import ./timing { Timing }

// What happens in each cycle: the seconds that one lump spends in each stage, and that each mold
// then stands empty until the next.
data Routine { stages: List<(Contact, F64)>, idle: PerMold<F64> }

pub fn settled_glass(setup: Setup, section: Size) -> Glass {
  routine_of(setup.timings[section], setup.speed).settle(setup.coolings[section])
}

fn Routine.settle(self, cooling: Cooling) -> Glass {
  // The blow mold has no effect on the blank mold, which comes first and so is settled first.
  var molds = Molds { cooling }
  for mold in Mold.all {
    molds.celsius.of(mold) = unchanged_by(celsius => {
      var trial = molds
      trial.celsius.of(mold) = celsius
      @form(trial).molds.celsius.of(mold)
    })
  }

  @form(molds).glass
}

// **A section's heat is its own.** What it settles to doesn't depend on its number, on how many
// others there are, or on how they're set.
pub proof fn sections_settle_alike(one: Setup, at: Size, other: Setup, other_at: Size) {
  require at < one.timings.size, other_at < other.timings.size
  require one.speed == other.speed
  require one.timings[at] == other.timings[other_at], one.coolings[at] == other.coolings[other_at]

  claim identical(settled_glass(one, at), settled_glass(other, other_at))
}

// The temperature that a cycle brings a mold back to. Heat flows in proportion to differences, so
// `after_cycle` is a straight line, which any two points give. Its slope is below 1, since a mold
// always has some cooling.
fn unchanged_by(after_cycle: fn(F64) -> F64) -> F64 {
  from_zero = after_cycle(0.0)
  slope = (after_cycle(1_000.0) - from_zero) / 1_000.0
  from_zero / (1.0 - slope)
}

// A lump as it leaves, and each mold as the next lump will meet it.
data Formed { glass: Glass, molds: Molds }

fn Routine.form(self, take molds: Molds) -> Formed {
  var glass = Glass {}
  for (contact, seconds) in @stages { glass.cool(contact, seconds, edit molds) }
  for mold in Mold.all { molds.cool_idle(mold, @idle.of(mold)) }
  Formed { glass, molds }
}

fn routine_of(timing: Timing, speed: Speed) -> Routine {
  stages = Pass { caught_at: 0, timing, top_speed: speed }.stages()
  var idle = both_molds(0.0)
  for stage in stages {
    if stage.contact is :mold(mold) {
      idle.of(mold) = seconds_for(Int(stage.start + ticks_per_cycle - stage.end), speed)
    }
  }

  Routine {
    stages: stages.map(stage => (stage.contact, seconds_for(Int(stage.end - stage.start), speed))),
    idle,
  }
}
