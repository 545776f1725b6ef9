// Carries out each command. Every one sees or changes the machine in a single step, so no other
// client can come between its check and its change.
import cores
import shared_state { SharedState }
import tasks
import ./forecast
import ./machine { Machine, Stopped }
import ./protocol { Command }
import ./reports
import ./setup { Refusal }
import ./window

pub shared port Shared = SharedState<Machine>

// Woken by each command that changes the machine.
pub const machine_changed: tasks.Notify = tasks.Notify.new()

// The connection's task was canceled, as at the end of a shutdown, before it had an answer.
pub data Canceled {}

// Returns the lines of the answer.
pub fn run(command: Command) -> List<Text> fails Refusal | Stopped | Canceled {
  match command {
    :nothing => []
    :mechanisms => reports.travel_times()
    :timing(section) => report(machine => reports.angles(machine.setup.timings[section]))
    :clearances(section) => report(machine => reports.margins(machine.setup, section))
    :limit => report(machine => reports.limit(machine.setup))
    :status => report(machine => reports.status(machine))
    :report => report(machine => reports.production(machine.sections))
    :heat => report(machine => reports.temperatures(machine.sections))
    :cooling => report(machine => reports.coolings(machine.setup))
    :check(edits) => report(machine => {
      _ = machine.setup.changed(edits)
      []
    })
    :forecast(edits) =>
      look_ahead(machine => reports.forecasts(forecast.try_change(machine, edits)))
    :window(edits) =>
      look_ahead(machine => reports.good_speeds(window.good_speeds(machine.setup.changed(edits))))
    :set(edits) => change(machine => machine.change(edits))
    :stop(section) => change(machine => machine.replace_state(section, :stopped))
    :start(section) => change(machine => machine.replace_state(section, :running))
    :swab(section, lumps) => change(machine => machine.swab(section, lumps))
    :advance(cycles) => change(machine => machine.advance(cycles))
  }
}

fn report(lines: pure fn(Machine) -> List<Text> fails Refusal) -> List<Text> {
  shared_state.read(Shared, lines)
}

// Works on a copy of the machine, on another thread, so the clock and other clients don't wait.
fn look_ahead(lines: pure fn(Machine) -> List<Text> fails Refusal) -> List<Text> {
  snapshot = shared_state.read(Shared, machine => copy machine)
  cores.compute(() => lines(snapshot)) else fail Canceled {}
}

fn change(apply: pure fn(edit Machine) fails Refusal | Stopped) -> List<Text> {
  shared_state.change(Shared, (machine, tx) => {
    apply(edit machine)
    tx.wake_all(machine_changed)
  })

  []
}
