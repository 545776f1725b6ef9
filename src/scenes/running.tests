// Stopping and starting sections, and running the machine by the clock.
import sim
import tasks
import server/scenarios { wait }
import ../main { with_server }
import ./engineer { arm_of, ask, carry_out, report_line, send, stopped_sections }

with scenarios

test "STOP keeps glass from a section until START, and REPORT accounts for every lump" {
  with_server("--manual", () => {
    carry_out(["ADVANCE 10", "STOP 2", "STOP 2", "ADVANCE 3"])
    expect report_line(2)
      == "2 stopped lumps=13 bottles=10 slumped=0 cracked=0 diverted=3 forming=0"

    carry_out(["START 2", "ADVANCE 1"])
    expect report_line(2)
      == "2 running lumps=14 bottles=10 slumped=0 cracked=0 diverted=3 forming=1"

    // A pass takes 527 degrees, so the last three sections still hold their lumps from before.
    expect report_line(7) == "total lumps=84 bottles=72 slumped=0 cracked=0 diverted=3 forming=9"
  })
}

test "STOP and START act on just the section that they name" {
  first = each(1..=3)
  second = first + each(1..=3)
  with_server("--manual", () => {
    for section in [first, second] { carry_out(["STOP {section}"]) }
    expect stopped_sections() == [first, second]

    carry_out(["START {first}"])
    expect stopped_sections() == [second]
  })
}

// ## The clock

test "the machine runs by the clock, at the speed that's set" {
  with_server("--sections 2", () => {
    wait(61s)
    expect ask("STATUS") == "OK 1\nspeed=10.0 set_speed=10.0 sections=2 cycles=10 lumps=20"

    // The next cut is still at 63 s, and then there's one every 6 s.
    carry_out(["SET speed=5"])
    wait(64s)
    expect ask("STATUS") == "OK 1\nspeed=5.0 set_speed=5.0 sections=2 cycles=15 lumps=31"
  })
}

test "the clock takes up a speed that was reached during an ADVANCE" {
  with_server("--sections 2", () => {
    carry_out(["SET speed=1"])
    wait(3s)
    carry_out(["SET speed=12", "ADVANCE 1"])
    expect ask("STATUS") == "OK 1\nspeed=12.0 set_speed=12.0 sections=2 cycles=1 lumps=3"

    // There's now a cut every 2.5 s, and not every 30 s.
    wait(21s)
    expect ask("STATUS") == "OK 1\nspeed=12.0 set_speed=12.0 sections=2 cycles=5 lumps=11"
  })
}

test "the machine keeps time when a cut doesn't take a whole number of milliseconds" {
  sections = each(7, 11)
  with_server("--sections {sections}", () => {
    wait(10m + 200ms)
    expect ask("STATUS").ends_with(" cycles=100 lumps={100 * sections}")
  })
}

test "with --manual, time doesn't move the machine" {
  with_server("--manual", () => {
    wait(1m)
    expect ask("STATUS").ends_with(" lumps=0")
  })
}

test "clients that act at once on a live machine lose none of each other's work" {
  with_server("--sections 2", () => {
    carry_out(["STOP 1"])
    wait(2500ms)  // The clock's first cut comes among these requests.
    requests = [
      "ADVANCE 3\nADVANCE 1",
      "SET 2.arm.on=205\nADVANCE 2",
      "SET 2.arm.off=280\nADVANCE 4",
    ]
    _ = simulate(only: [], () => tasks.map(requests, request => {
      wait(Sim.below(3) * 250ms)
      expect send(request, request) == "OK 0\nOK 0"
    }))

    wait(1s)
    expect arm_of(2) == "arm on=205.0 off=280.0"
    expect report_line(1)
      == "1 stopped lumps=11 bottles=0 slumped=0 cracked=0 diverted=11 forming=0"
  })
}
