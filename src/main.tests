// These tests run the real main on a simulated network and clock.
import server/scenarios { checkpoint, send_sigterm, write_bytes }

with scenarios

fn with_server(scenario: fn()) {
  scenarios.run(main, settings: ["--listen", "127.0.0.1:8090"], scenario)
}

// Sends a request on the named connection, which stays open, and returns the reply.
fn send(connection: Str, request: Str) -> Text {
  write_bytes(connection, "{request}\n", 1s).bytes().utf8_lossy().trim_end()
}

fn ask(request: Str) -> Text { send("engineer", request) }

test "MECHANISMS lists how long each stroke takes" {
  with_server(() => {
    lines = ask("MECHANISMS").lines().map(line => copy line)
    expect lines.size == 9
    expect lines[0] == "OK 8"
    expect lines[5] == "arm advance_ms=650 retract_ms=500"
  })
}

test "a command may be in any case, and one that's misused keeps the connection" {
  with_server(() => {
    expect ask("MECHANISMS please") == "ERR usage MECHANISMS"
    expect ask("  Mechanisms \r").starts_with("OK 8\n")
  })
}

test "a line that isn't a command closes the connection, and the lines after it aren't run" {
  with_server(() => {
    reply = write_bytes("stranger", "{each("HELLO", "")}\nMECHANISMS\n", 1s)
    expect reply.bytes() == "ERR unknown\n"
    expect reply.is_closed()
  })
}

test "a line that's too long closes the connection" {
  with_server(() => {
    reply = write_bytes("stranger", "MECHANISMS{" ".repeat(9_000)}\n", 1s)
    expect reply.bytes() == "ERR too_long\n"
    expect reply.is_closed()
  })
}

test "a shutdown doesn't wait for an idle client" {
  with_server(() => {
    expect ask("MECHANISMS").starts_with("OK")
    since = checkpoint()
    send_sigterm()
    expect since.exit_codes() == [0]
    expect checkpoint().at - since.at < 1000
  })
}
