// Carries out each command, and words its answer. Each command sees the machine at one instant.
import shared_state { SharedState }
import ./cycle
import ./mechanisms { Clearance, Mechanism, Motion, clearances }
import ./protocol { Command }
import ./setup { Refusal, Setup }
import ./timing { Event, Timing, off, on }

pub shared port Shared = SharedState<Setup>

// Returns the lines of the answer.
pub fn run(command: Command) -> List<Text> fails Refusal {
  match command {
    :mechanisms => Mechanism.all.map(mechanism => travel_line(mechanism))
    :timing(section) => shared_state.read(Shared, setup => timing_lines(setup.timings[section]))
    :clearances(section) => shared_state.read(Shared, setup => clearance_lines(setup, section))
    :limit => {
      limit = shared_state.read(Shared, setup => setup.limit())
      ["fastest={limit.speed}", "beyond: {refusal_text(limit.reason)}"]
    }
    :check(edits) => {
      _ = shared_state.read(Shared, setup => setup.changed(edits))
      []
    }
    :set(edits) => {
      shared_state.change(Shared, (setup, _) => setup = setup.changed(edits))
      []
    }
  }
}

fn travel_line(mechanism: Mechanism) -> Text {
  "{mechanism.name} advance_ms={mechanism.advance_ms} retract_ms={mechanism.retract_ms}"
}

fn timing_lines(angles: Timing) -> List<Text> {
  Mechanism.all.map(mechanism => {
    "{mechanism.name} on={angles.angle(on(mechanism))} off={angles.angle(off(mechanism))}"
  })
}

// The tightest comes first.
fn clearance_lines(setup: Setup, section: Size) -> List<Text> {
  clearances
    .map(clearance => (setup.timings[section].margin(clearance, setup.speed), clearance))
    .sorted_by(((margin, _)) => margin)
    .map(((margin, clearance)) => "{clearance_name(clearance)} margin_ms={margin.ms()}")
}

pub fn refusal_text(refusal: Refusal) -> Text {
  section = "section={refusal.section + 1}"
  match refusal.fault {
    :collision(found) =>
      "collision {section} at={cycle.angle_at(found.position)} {clearance_name(found.clearance)}"
    :out_of_order(rule) => "order {section} {event_name(rule.first)} after {event_name(rule.then)}"
  }
}

fn clearance_name(clearance: Clearance) -> Text {
  "{motion_name(clearance.a)} {motion_name(clearance.b)}"
}

fn motion_name(motion: Motion) -> Text {
  if motion.phase is :whole { return motion.mechanism.name }
  "{motion.mechanism.name}.{motion.phase.name}"
}

fn event_name(event: Event) -> Text { "{event.mechanism.name}.{event.edge.name}" }
