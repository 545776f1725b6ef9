// Words the lines of each answer, and the reason for each refusal.
import ./cycle
import ./forecast { Forecast }
import ./heat { Glass, PerMold }
import ./machine { Machine, Stopped }
import ./mechanisms { Clearance, Mechanism, Motion, clearances }
import ./protocol { ParseError }
import ./section { Section, State, Tally }
import ./setup { Refusal, Setup }
import ./timing { Event, Timing, off, on }
import ./window { Obstacle, Window }

// ## Answers

pub fn travel_times() -> List<Text> {
  Mechanism.all.map(mechanism => {
    "{mechanism.name} advance_ms={mechanism.advance_ms} retract_ms={mechanism.retract_ms}"
  })
}

pub fn angles(section_timing: Timing) -> List<Text> {
  Mechanism.all.map(mechanism => {
    on_angle = section_timing.angle(on(mechanism))
    "{mechanism.name} on={on_angle} off={section_timing.angle(off(mechanism))}"
  })
}

// The tightest comes first.
pub fn margins(setup: Setup, section: Size) -> List<Text> {
  clearances
    .map(clearance => (setup.timings[section].margin(clearance, setup.speed), clearance))
    .sorted_by(((margin, _)) => margin)
    .map(((margin, clearance)) => "{clearance_name(clearance)} margin_ms={margin.ms()}")
}

pub fn limit(setup: Setup) -> List<Text> {
  found = setup.limit()
  ["fastest={found.speed}", "beyond: {refusal(found.reason)}"]
}

pub fn status(machine: Machine) -> List<Text> {
  speeds = "speed={machine.speed} set_speed={machine.setup.speed}"
  ["{speeds} sections={machine.sections.size} cycles={machine.cycles()} lumps={machine.cuts}"]
}

// A line for each section, and one for their total.
pub fn production(sections: [Section]) -> List<Text> {
  lines = numbered(sections, (number, section) => {
    "{number} {state_name(section.state)} {counts(section.tally, section.lumps.size)}"
  })

  var total = Tally {}
  for section in sections { total.add(section.tally) }
  lines + ["total {counts(total, sections.sum(section => section.lumps.size))}"]
}

table state_name(state: State) -> Str {
  :running     => "running"
  :swabbing(_) => "swabbing"
  :stopped     => "stopped"
}

fn counts(tally: Tally, forming: Int) -> Text {
  "lumps={tally.offered} {fates(tally)} forming={forming}"
}

// What became of the lumps that are no longer in a section.
fn fates(tally: Tally) -> Text {
  Tally { bottles, slumped, cracked, diverted, .. } = tally
  "bottles={bottles} slumped={slumped} cracked={cracked} diverted={diverted}"
}

// Each section's molds, and the last lump that it formed, if there is one.
pub fn temperatures(sections: [Section]) -> List<Text> {
  numbered(sections, (number, section) => {
    PerMold { blank_mold, blow_mold } = section.molds.celsius
    molds = "{number} blank_mold_c={blank_mold.to_fixed(0)} blow_mold_c={blow_mold.to_fixed(0)}"
    if section.last_formed is some(glass) { "{molds} {heat_drawn(glass)}" } else { molds }
  })
}

fn heat_drawn(glass: Glass) -> Text {
  [
    "last={glass.outcome().name}",
    glass_temperatures(glass),
    "blank_kj={kilojoules(glass.mold_joules.blank_mold)}",
    "blow_kj={kilojoules(glass.mold_joules.blow_mold)}",
    "air_kj={kilojoules(glass.air_joules)}",
  ].join(" ")
}

fn glass_temperatures(glass: Glass) -> Text {
  "parison_c={glass.parison_celsius.to_fixed(0)} bottle_c={glass.celsius.to_fixed(0)}"
}

fn kilojoules(joules: F64) -> Text { (joules / 1_000.0).to_fixed(1) }

pub fn coolings(setup: Setup) -> List<Text> {
  numbered(setup.coolings, (number, cooling) => {
    "{number} blank_mold={cooling.blank_mold} blow_mold={cooling.blow_mold}"
  })
}

pub fn forecasts(sections: [Forecast]) -> List<Text> {
  numbered(sections, (number, section) => {
    Forecast { settled, added } = section
    "{number} settles={settled.outcome().name} {glass_temperatures(settled)} {fates(added)}"
  })
}

pub fn good_speeds(window: Window?) -> List<Text> {
  found = window else return ["none"]
  [
    "slowest={found.slowest} fastest={found.fastest}",
    "below: {obstacle(found.below)}",
    "beyond: {obstacle(found.beyond)}",
  ]
}

fn obstacle(reason: Obstacle) -> Text {
  match reason {
    :bad_speed => parse_error(:bad(:speed))
    :refused(found) => refusal(found)
    :spoils(section, harm) => "{harm.outcome.name} {section_name(section)} {harm.mold.name}"
  }
}

// A line for each section, worded from its number and what's known of it.
fn numbered<T>(sections: [T], line: fn(Int, T) -> Text) -> List<Text> {
  List.filled_by(sections.size, at => line(section_number(at), sections[at]))
}

// ## Refusals

pub fn parse_error(reason: ParseError) -> Text {
  match reason {
    :unknown => "unknown"
    :usage(form) => "usage {form}"
    :bad(expected) => "bad {expected.name}"
  }
}

pub fn stopped(reason: Stopped) -> Text { "stopped {section_name(reason.section)}" }

pub fn refusal(reason: Refusal) -> Text {
  section = section_name(reason.section)
  match reason.fault {
    :collision(found) =>
      "collision {section} at={cycle.angle_at(found.position)} {clearance_name(found.clearance)}"
    :out_of_order(rule) => "order {section} {event_name(rule.first)} after {event_name(rule.then)}"
  }
}

// ## Names

// Engineers number the sections from 1.
fn section_number(section: Size) -> Int { section + 1 }

fn section_name(section: Size) -> Text { "section={section_number(section)}" }

fn clearance_name(clearance: Clearance) -> Text {
  "{motion_name(clearance.a)} {motion_name(clearance.b)}"
}

fn motion_name(motion: Motion) -> Text {
  if motion.phase is :whole { return motion.mechanism.name }
  "{motion.mechanism.name}.{motion.phase.name}"
}

fn event_name(event: Event) -> Text { "{event.mechanism.name}.{event.edge.name}" }
