// What a section's glass comes to be like, if the section runs on for good with the same setup.
//
// A mold can take hundreds of cycles to settle, so this doesn't run them. It solves for the
// temperatures that a cycle leaves as it found them.
import ./cycle { Position, Speed, ticks_per_cycle }
import ./heat { Contact, Glass, Molds }
import ./machine { position_of }
import ./pass { Pass }
import ./setup { SectionCount, Setup }

// What happens in each cycle: how long one lump spends in each stage, and how long each mold then
// stands empty until the next.
data Routine { stages: List<(Contact, Duration)>, blank_idle: Duration, blow_idle: Duration }

pub fn settled_glass(setup: Setup, section: Size) -> Glass {
  routine = routine_of(setup, section)

  // The blow mold has no effect on the blank mold, so that one is settled first.
  var molds = Molds { cooling: setup.coolings[section] }
  molds.blank_celsius = unchanged_by(blank_celsius => {
    routine.form(Molds { ..molds, blank_celsius }).molds.blank_celsius
  })

  molds.blow_celsius = unchanged_by(blow_celsius => {
    routine.form(Molds { ..molds, blow_celsius }).molds.blow_celsius
  })

  routine.form(molds).glass
}

// **A section's heat is its own.** What it settles to doesn't depend on its number, on how many
// others there are, or on how they're set.
pub proof fn sections_settle_alike(one: Setup, at: Size, other: Setup, other_at: Size) {
  require at < one.timings.size, other_at < other.timings.size
  require one.speed == other.speed
  require one.timings[at] == other.timings[other_at], one.coolings[at] == other.coolings[other_at]

  claim identical(settled_glass(one, at), settled_glass(other, other_at))
}

// The temperature that a cycle brings a mold back to. Heat flows in proportion to differences, so
// `after_cycle` is a straight line, which any two points give. Its slope is below 1, since a mold
// always has some cooling.
fn unchanged_by(after_cycle: fn(F64) -> F64) -> F64 {
  from_zero = after_cycle(0.0)
  slope = (after_cycle(1_000.0) - from_zero) / 1_000.0
  from_zero / (1.0 - slope)
}

// A lump as it leaves, and each mold as the next lump will meet it.
data Formed { glass: Glass, molds: Molds }

fn Routine.form(self, take molds: Molds) -> Formed {
  var glass = Glass {}
  for (contact, time) in @stages { glass.cool(contact, time, edit molds) }
  molds.cool_idle(:blank_mold, @blank_idle)
  molds.cool_idle(:blow_mold, @blow_idle)
  Formed { glass, molds }
}

fn routine_of(setup: Setup, section: Size) -> Routine {
  sections = setup.timings.size
  speed = setup.speed
  caught_at = position_of(section + 1, sections)
  stages = Pass { caught_at, timing: setup.timings[section], top_speed: speed }.stages()
  [_, in_blank, _, in_blow] = stages
  Routine {
    stages: stages.map(
      stage => (stage.contact, time_taken(stage.start, stage.end, speed, sections))
    ),
    blank_idle: time_taken(in_blank.end, in_blank.start + ticks_per_cycle, speed, sections),
    blow_idle: time_taken(in_blow.end, in_blow.start + ticks_per_cycle, speed, sections),
  }
}

// The machine goes from cut to cut, and rounds each part of the way down to a microsecond. This
// does the same, or glass that's within a hair of a limit could be judged the other way.
fn time_taken(start: Position, end: Position, speed: Speed, sections: SectionCount) -> Duration {
  var time = 0s, from = start, cut = Int(start * sections / ticks_per_cycle)
  while from < end {
    cut += 1
    to = min(position_of(cut, sections), end)
    time += cycle.time_for(Int(to - from), speed)
    from = to
  }

  time
}
