// Keeps the machine running in real time.
import shared_state
import tasks
import ./commands { Shared }

// Runs until it's canceled. Each cut is due a set time after the last one was due, so a late wakeup
// is made up, and doesn't slow the machine.
pub fn run() {
  var due = Clock.monotonic()
  loop {
    due += shared_state.read(Shared, machine => machine.time_between_cuts())
    if tasks.sleep(max(due - Clock.monotonic(), 0s)) is not :woke { return }
    shared_state.change(Shared, (machine, _) => machine.step())
  }
}
