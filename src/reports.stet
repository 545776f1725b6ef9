// Words what the server tells an engineer.
import ./cycle
import ./forecast { Forecast }
import ./heat { Glass }
import ./machine { Machine }
import ./mechanisms { Clearance, Mechanism, Motion, clearances }
import ./section { Section, State }
import ./setup { Refusal, Setup }
import ./timing { Event, Timing, off, on }
import ./window { Obstacle, Window }

pub fn travel_times() -> List<Text> {
  Mechanism.all.map(mechanism => {
    "{mechanism.name} advance_ms={mechanism.advance_ms} retract_ms={mechanism.retract_ms}"
  })
}

pub fn angles(section_timing: Timing) -> List<Text> {
  Mechanism.all.map(mechanism => {
    on_angle = section_timing.angle(on(mechanism))
    "{mechanism.name} on={on_angle} off={section_timing.angle(off(mechanism))}"
  })
}

// The tightest comes first.
pub fn margins(setup: Setup, section: Size) -> List<Text> {
  clearances
    .map(clearance => (setup.timings[section].margin(clearance, setup.speed), clearance))
    .sorted_by(((margin, _)) => margin)
    .map(((margin, clearance)) => "{clearance_name(clearance)} margin_ms={margin.ms()}")
}

pub fn limit(setup: Setup) -> List<Text> {
  found = setup.limit()
  ["fastest={found.speed}", "beyond: {refusal(found.reason)}"]
}

pub fn status(machine: Machine) -> List<Text> {
  speeds = "speed={machine.speed} set_speed={machine.setup.speed}"
  ["{speeds} sections={machine.sections.size} cycles={machine.cycles()} lumps={machine.cuts}"]
}

// A line for each section, and one for their total.
pub fn production(sections: [Section]) -> List<Text> {
  var lines = List<Text>()
  for at, section in sections {
    lines.push("{at + 1} {state_name(section.state)} {counts(sections[at..at + 1])}")
  }

  lines + ["total {counts(sections)}"]
}

table state_name(state: State) -> Str {
  :running     => "running"
  :swabbing(_) => "swabbing"
  :stopped     => "stopped"
}

fn counts(sections: [Section]) -> Text {
  [
    "lumps={sections.sum(section => section.tally.offered)}",
    "bottles={sections.sum(section => section.tally.bottles)}",
    "slumped={sections.sum(section => section.tally.slumped)}",
    "cracked={sections.sum(section => section.tally.cracked)}",
    "diverted={sections.sum(section => section.tally.diverted)}",
    "forming={sections.sum(section => section.lumps.size)}",
  ].join(" ")
}

// Each section's molds, and the last lump that it formed, if there is one.
pub fn temperatures(sections: [Section]) -> List<Text> {
  var lines = List<Text>()
  for at, section in sections {
    blank = section.molds.celsius.blank_mold.to_fixed(0)
    var line =
      "{at + 1} blank_mold_c={blank} blow_mold_c={section.molds.celsius.blow_mold.to_fixed(0)}"
    if section.last_formed is some(glass) { line.add(" {heat_drawn(glass)}") }
    lines.push(line)
  }

  lines
}

fn heat_drawn(glass: Glass) -> Text {
  [
    "last={glass.outcome().name}",
    glass_temperatures(glass),
    "blank_kj={kilojoules(glass.mold_joules.blank_mold)}",
    "blow_kj={kilojoules(glass.mold_joules.blow_mold)}",
    "air_kj={kilojoules(glass.air_joules)}",
  ].join(" ")
}

fn glass_temperatures(glass: Glass) -> Text {
  "parison_c={glass.parison_celsius.to_fixed(0)} bottle_c={glass.celsius.to_fixed(0)}"
}

fn kilojoules(joules: F64) -> Text { (joules / 1_000.0).to_fixed(1) }

pub fn coolings(setup: Setup) -> List<Text> {
  var lines = List<Text>()
  for at, cooling in setup.coolings {
    lines.push("{at + 1} blank_mold={cooling.blank_mold} blow_mold={cooling.blow_mold}")
  }

  lines
}

pub fn forecasts(sections: [Forecast]) -> List<Text> {
  var lines = List<Text>()
  for at, section in sections {
    Forecast { settled, added } = section
    lines.push(
      [
        "{at + 1} settles={settled.outcome().name}",
        glass_temperatures(settled),
        "bottles={added.bottles} slumped={added.slumped} cracked={added.cracked}",
        "diverted={added.diverted}",
      ].join(" ")
    )
  }

  lines
}

pub fn good_speeds(window: Window?) -> List<Text> {
  found = window else return ["none"]
  [
    "slowest={found.slowest} fastest={found.fastest}",
    "below: {obstacle(found.below)}",
    "beyond: {obstacle(found.beyond)}",
  ]
}

fn obstacle(reason: Obstacle) -> Text {
  match reason {
    :bad_speed => "bad speed"
    :refused(found) => refusal(found)
    :spoils(section, harm) => "{harm.outcome.name} section={section + 1} {harm.mold.name}"
  }
}

pub fn refusal(reason: Refusal) -> Text {
  section = "section={reason.section + 1}"
  match reason.fault {
    :collision(found) =>
      "collision {section} at={cycle.angle_at(found.position)} {clearance_name(found.clearance)}"
    :out_of_order(rule) => "order {section} {event_name(rule.first)} after {event_name(rule.then)}"
  }
}

fn clearance_name(clearance: Clearance) -> Text {
  "{motion_name(clearance.a)} {motion_name(clearance.b)}"
}

fn motion_name(motion: Motion) -> Text {
  if motion.phase is :whole { return motion.mechanism.name }
  "{motion.mechanism.name}.{motion.phase.name}"
}

fn event_name(event: Event) -> Text { "{event.mechanism.name}.{event.edge.name}" }
