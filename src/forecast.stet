// What a change would do to the glass, worked out without making it.
import ./heat { Glass }
import ./machine { Machine }
import ./section { Tally }
import ./settling { settled_glass }
import ./setup { Edit, Refusal }

const trial_cycles = 100

// `added` is what a trial run would add to the section's tally.
pub data Forecast { settled: Glass, added: Tally }

// Tries a change on a copy of the machine, with every stopped section started, and returns a
// forecast for each section. A swab runs its course, as it would on the real machine.
pub fn try_change(machine: Machine, edits: [Edit]) -> List<Forecast> fails Refusal {
  // It refuses just what SET would.
  claim succeeds == machine.setup.accepts(edits)
  claim if fails Refusal(reason) { machine.setup.is_refused_for(edits, reason) }

  // What a section settles to depends on the changed setup alone, and not on how warm it is now.
  claim if succeeds {
    result.size == machine.sections.size and every section, each_forecast in result {
      identical(each_forecast.settled, settled_glass(machine.setup.changed(edits), section))
    }
  }

  var trial = copy machine
  trial.change(edits)
  for section in 0..trial.sections.size {
    if trial.sections[section].state is :stopped { trial.replace_state(section, :running) }
  }

  trial.advance(trial_cycles)

  List.filled_by(trial.sections.size, section => Forecast {
    settled: settled_glass(trial.setup, section),
    added: trial.sections[section].tally.since(machine.sections[section].tally),
  })
}
