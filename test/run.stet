// Checks the built server, for what a simulation can't show: real sockets, the real clock, and the
// largest requests from many clients.
//
// It's run in an empty folder, with the program's path in PROGRAM and a free port in PORT.
import exec
import net
import settings
import tasks
import unix
import server/listener

const sections = 12
const clients = 100

// Sends one request on a new connection, and returns the lines after its OK. `may_get` is an error
// that's also a right answer.
fn ask(port: net.Port, request: Str, may_get: Str? = none) -> List<Text> {
  socket = net.connect("127.0.0.1", port)
  var connection = listener.wrap_outgoing(socket.id(), 60s)
  connection.send("{request}\n")
  first = connection.read_line(1_000).utf8_lossy()
  if may_get is some(error) and first == error { return [] }
  count = first.strip_prefix("OK ")?.to_int() else panic("a request was refused: {first}")

  var lines = List<Text>()
  for _ in 0..count { lines.push(connection.read_line(1_000).utf8_lossy()) }
  lines
}

// The number after `name=` in a line.
fn field(line: Str, name: Str) -> Int {
  word = line.words().first_where(word => word.starts_with("{name}=")) else panic("no {name}")
  word[name.size + 1..].to_int() else panic("{name} isn't a number")
}

// A change that names every setting of every section, and then fills the longest line allowed.
fn largest_change(port: net.Port, command: Str) -> Text {
  var change: Text = command
  for section in 1..=sections {
    change.add(" {section}.blank_mold.cooling=100.5 {section}.blow_mold.cooling=100.5")
    for line in ask(port, "TIMING {section}") {
      [mechanism, on, off] = line.words().list()[..] else panic("a bad line: {line}")
      change.add(" {section}.{mechanism}.{on} {section}.{mechanism}.{off}")
    }
  }

  while change.size < 8_180 { change.add(" speed=11") }
  change.pad_end(8_192)
}

fn lumps_cut(port: net.Port) -> Int { field(ask(port, "STATUS")[0], "lumps") }

fn check_clock(port: net.Port) {
  _ = tasks.sleep(1200ms)
  if lumps_cut(port) == 0 { panic("the machine isn't running") }
}

// A client sends a request with no line feed, and closes its side.
fn check_unfinished_line(port: net.Port) {
  socket = net.connect("127.0.0.1", port)
  if Net.write(socket, "SET speed=1") is not :sent { panic("the request wasn't sent") }
  Net.shutdown(socket)

  var reply = List<u8>()
  if Net.read(socket, edit reply, 1_000) is not :closed { panic("an unfinished line got a reply") }
  if not ask(port, "STATUS")[0].contains(" set_speed=10.0 ") { panic("an unfinished line was run") }
}

// Two clients ask without a pause, while the machine runs at its first speed.
fn check_forecasts(port: net.Port) {
  requests = ["FORECAST", "WINDOW"].map(command => largest_change(port, command))
  lumps_before = lumps_cut(port)
  start = Clock.monotonic()
  _ = tasks.map(requests, request => {
    while Clock.monotonic() - start < 3s {
      asked = Clock.monotonic()
      _ = ask(port, request)
      if Clock.monotonic() - asked > 1s { panic("an answer took over a second") }
    }
  })

  // There's a cut every 500 ms. Either count may have been read just before one or just after.
  lumps = lumps_cut(port) - lumps_before
  due = (Clock.monotonic() - start).ms() / 500
  if (lumps - due).abs() > 1 { panic("{lumps} lumps were cut in the time for {due}") }
}

fn check_load(port: net.Port) {
  change = largest_change(port, "SET")
  _ = tasks.map_index(clients, client => {
    section = client % sections + 1
    for request in [change, "STOP {section}", "ADVANCE 1000", "START {section}"] {
      _ = ask(port, request)
    }

    // Another client may have stopped this section again.
    _ = ask(port, "SWAB {section} 20", may_get: "ERR stopped section={section}")
    for request in ["LIMIT", "HEAT", "FORECAST", "WINDOW"] { _ = ask(port, request) }
  })

  for line in ask(port, "REPORT") {
    ends = ["bottles", "slumped", "cracked", "diverted", "forming"].sum(name => field(line, name))
    if field(line, "lumps") != ends { panic("the counts don't add up: {line}") }
    if ends < clients * 1_000 { panic("an ADVANCE was lost: {line}") }
  }
}

fn main() {
  program = Env.get("PROGRAM") else panic("PROGRAM isn't set")
  port = settings.port("PORT") else panic("PORT isn't set")
  command = exec.any_program(program, ["--listen", "127.0.0.1:{port}", "--sections", "{sections}"])
  :started(server) = exec.start(command, exec.Start { output: :pipe, error: :inherit })
    else panic("the server didn't start")
  if Exec.stream(server, :output)?.next() is none { panic("the server didn't start") }

  check_clock(port)
  check_unfinished_line(port)
  check_forecasts(port)
  check_load(port)

  // On Windows, :term is a kill.
  stopped = exec.stop(server, :term, 10s)
  if stopped is not :exited(0) and Process.system() is not :windows {
    panic("the server didn't stop cleanly")
  }
}
