// Handles one connection: it reads each line, parses it, and sends the reply.
import net
import server/listener
import ./commands { Canceled }
import ./machine { Stopped }
import ./protocol { ParseError }
import ./reports
import ./setup { Refusal, SectionCount }

// This has room for a change that names every setting of every section.
const max_line_size = 8_192

pub const options: listener.Options = listener.Options {
  idle_timeout: 30m,  // An engineer may watch the machine for a while between changes.
  request_read_timeout: 30s,
  shutdown_timeout: 4s,
  files_per_connection: 0,
}

pub fn handle_connection(edit connection: listener.Connection, sections: SectionCount) {
  loop {
    connection.mark_idle()  // A shutdown doesn't wait for a connection that is between requests.
    line = connection.read_line(max_line_size)
    reply = ok_reply(commands.run(protocol.parse(line, sections))) catch e {
      match e {
        // The client may be speaking another protocol, so its later lines mustn't run as commands.
        ParseError(:unknown) => return connection.send(error_reply(reports.parse_error(:unknown)))
        ParseError(reason) => error_reply(reports.parse_error(reason))
        Refusal(reason) => error_reply(reports.refusal(reason))
        Stopped(reason) => error_reply(reports.stopped(reason))
        Canceled(_) => fail listener.EndReason.aborted
      }
    }

    connection.send(reply)
  }
}

fn ok_reply(lines: [Text]) -> Text { "OK {lines.size}\n" + lines.map(line => "{line}\n").join("") }
fn error_reply(reason: Str) -> Text { "ERR {reason}\n" }

// The listener calls this whenever a connection ends, unless handle_connection returned normally.
pub fn send_goodbye(socket: net.Conn, reason: listener.EndReason) {
  match reason {
    :full => _ = Net.write(socket, "ERR full\n")
    :too_long => _ = Net.write(socket, "ERR too_long\n")
    :draining | :idle | :stopped(_) | :closed | :aborted => {}
  }
}
