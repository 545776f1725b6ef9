// Random speeds, timings and coolings, for the tests of several modules.
import random
import ./cycle { Angle, Speed, Tenths }
import ./heat { Mold, Percent }
import ./machine { Machine }
import ./setup { Edit, SectionCount }
import ./timing { Event, off, on, standard_with }

// A section's events in their usual order, each with how long to leave before the next.
const process: List<(Event, Int)> = [
  (on(:blank_mold), 250),
  (on(:funnel), 200),
  (off(:funnel), 200),
  (on(:baffle), 200),
  (on(:plunger), 300),
  (off(:plunger), 200),
  (off(:baffle), 0),
  (off(:blank_mold), 250),
  (on(:arm), 650),
  (on(:blow_mold), 250),
  (off(:arm), 500),
  (on(:blow_head), 150),
  (off(:blow_head), 150),
  (off(:blow_mold), 250),
  (on(:takeout), 400),
  (off(:takeout), 450),
]

pub fn random_speed(edit rng: random.Rng) -> Speed { Tenths.units(10 + rng.below(190)) }

// Every angle of a new timing. Half of its gaps have no room to spare at this speed.
pub fn random_angles(edit rng: random.Rng, speed: Speed) -> List<(Event, Angle)> {
  var angles = List<(Event, Angle)>(), tenths = 0
  slack = 1 + rng.below(900)
  for (event, gap_ms) in process {
    if rng.below(2) == 0 { tenths += rng.below(slack) }
    angles.push((event, Tenths.units(tenths % 3_600)))
    tenths += (gap_ms * speed.units * 6).ceil_div(1_000)
  }

  angles
}

pub fn random_angle(edit rng: random.Rng) -> (Event, Angle) {
  (process[rng.below(process.size)].0, Tenths.units(rng.below(3_600)))
}

fn edits_for(section: Size, angles: [(Event, Angle)]) -> List<Edit> {
  angles.map(((event, angle)) => :angle(:section(section), event, angle))
}

// A change that gives a section a whole new timing, which may be refused.
pub fn random_timing(edit rng: random.Rng, section: Size, speed: Speed) -> List<Edit> {
  edits_for(section, random_angles(edit rng, speed))
}

fn random_percent(edit rng: random.Rng) -> Percent { Tenths.units(200 + rng.below(2_801)) }

// A change that will be accepted, which gives each section a timing and a cooling of its own.
pub fn random_setup(edit rng: random.Rng, sections: SectionCount) -> List<Edit> {
  speed = random_speed(edit rng)
  var edits: List<Edit> = [:speed(speed)]
  for section in 0..sections {
    edits.append(random_sound_timing(edit rng, section, speed))
    for mold in Mold.all {
      edits.push(:cooling(:section(section), mold, random_percent(edit rng)))
    }
  }

  edits
}

fn random_sound_timing(edit rng: random.Rng, section: Size, speed: Speed) -> List<Edit> {
  loop {
    angles = random_angles(edit rng, speed)
    if standard_with(angles).fault(speed) is none { return edits_for(section, angles) }
  }
}

// A change of speed, timing or both for a running machine, which may be refused.
pub fn random_change(edit rng: random.Rng, machine: Machine) -> List<Edit> {
  sections = machine.sections.size
  section = rng.below(sections)
  speed = random_speed(edit rng)
  match rng.below(5) {
    0 => [:speed(speed)]
    1 => [:speed(machine.setup.limit().speed)]
    2 => random_timing(edit rng, section, machine.setup.speed)
    3 => edits_for(section, [random_angle(edit rng)])
    else => {
      var edits: List<Edit> = [:speed(speed)]
      for each_section in 0..sections { edits.append(random_timing(edit rng, each_section, speed)) }
      edits
    }
  }
}
