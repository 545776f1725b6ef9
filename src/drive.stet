// Keeps the machine running in real time.
import shared_state
import tasks
import ./commands { Shared, machine_changed }
import ./cycle { Speed }

// Runs until it's canceled. Each cut is due a set time after the last one was due, so a late wakeup
// is made up, and doesn't slow the machine.
pub fn run() {
  var last_cut = Clock.monotonic()
  loop {
    last_cut = wait_for_next_cut(last_cut)
    if not tasks.may_wait() { return }
    shared_state.change(Shared, (machine, _) => machine.step())
  }
}

// Returns when the cut was due. An ADVANCE can bring in a new speed during the wait, and then the
// rest of the way is turned at that speed.
fn wait_for_next_cut(last_cut: MonotonicTime) -> MonotonicTime {
  var due = last_cut + shared_state.read(Shared, machine => machine.time_between_cuts())
  loop {
    speed = speed_now()
    time_left = max(due - Clock.monotonic(), 0s)
    if not machine_changed.wait_until(time_left, () => speed_now() != speed) { return due }

    now = Clock.monotonic()
    due = now + (due - now) * speed.units / speed_now().units
  }
}

fn speed_now() -> Speed { shared_state.read(Shared, machine => machine.speed) }
