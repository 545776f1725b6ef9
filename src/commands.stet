// Carries out each command, and words its answer.
import ./mechanisms { Mechanism }
import ./protocol { Command }

// Returns the lines of the answer.
pub fn run(command: Command) -> List<Text> {
  match command {
    :mechanisms => Mechanism.all.map(mechanism => travel_line(mechanism))
  }
}

fn travel_line(mechanism: Mechanism) -> Text {
  "{mechanism.name} advance_ms={mechanism.advance_ms} retract_ms={mechanism.retract_ms}"
}
