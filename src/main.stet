// bottler --listen HOST:PORT [--sections N] [--manual]
//
// A simulated glass bottle machine, which engineers adjust over TCP. README.md has the protocol.
import cli
import net
import shared_state
import tasks
import server/listener
import ./commands { Shared }
import ./drive
import ./machine { Machine }
import ./setup { SectionCount }
import ./talk

data Options is cli.Cli {
  listen: net.Address,         // where engineers connect
  sections: SectionCount = 6,  // how many sections the machine has
  manual: Bool,                // run only on ADVANCE, and not by the clock
}

// The exit code is 2 for a bad option, and 1 for any other failure.
fn main() {
  options = cli.read<Options>("bottler")
  address = options.listen
  with Shared = shared_state.new(Machine(options.sections)) {
    has_listened = listener.serve(
      address.host,
      address.port,
      talk.options,
      port => Console.line("listening on {address.line_with_port(port)}"),
      connection => talk.handle_connection(edit connection, options.sections),
      talk.send_goodbye,
      background: () => if not options.manual { drive.run() },
    )
    if not has_listened { tasks.quit(1) }
  }
}
