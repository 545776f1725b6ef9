// Runs the real main on a simulated network and clock. Most of the tests that do so, which are
// called scenes, are in scenes/.
import server/scenarios { checkpoint, close, send_sigterm, start }
import ./scenes/engineer { all_that_shows, ask, carry_out }

with scenarios

// Starts a fresh server with these flags. With --manual the machine only moves on ADVANCE, so a
// test knows just where it is.
pub fn with_server(flags: Str, scene: fn()) {
  scenarios.run(main, settings: "--listen 127.0.0.1:8090 {flags}".words().list(), scene)
}

test "a shutdown doesn't wait for an idle client, or for the next cut" {
  with_server("--sections 2", () => {
    expect ask("MECHANISMS").starts_with("OK")
    since = checkpoint()
    send_sigterm()
    expect since.exit_codes() == [0]
    expect checkpoint().at - since.at < 1000
  })
}

test "a restart forgets stops and swabs, along with the settings" {
  with_server("--manual --sections 2", () => {
    fresh = all_that_shows()
    carry_out(["SET speed=11 1.arm.on=205 2.blow_mold.cooling=150", "STOP 1", "SWAB 2 20"])
    carry_out(["ADVANCE 3"])
    close("engineer")
    send_sigterm()

    start(["--listen", "127.0.0.1:8090", "--manual", "--sections", "2"])
    expect all_that_shows() == fresh
  })
}
