// Changes of timing and speed: making them, refusing them, and showing how much room is left.
import tasks
import server/scenarios
import ../main { with_server }
import ../timing { late_arm }
import ./engineer { angle_words, answer, arm_of, ask, carry_out, report_line, send, usual_cooling }

with scenarios

test "SET changes the sections that it names, and CHECK changes nothing" {
  with_server("--manual", () => {
    carry_out(["CHECK all.arm.on=205"])
    expect arm_of(1) == "arm on=200.0 off=274.0"

    carry_out(["SET all.arm.on=205 2.arm.off=275.5"])
    expect arm_of(1) == "arm on=205.0 off=274.0"
    expect arm_of(2) == "arm on=205.0 off=275.5"
  })
}

test "STATUS shows the speed that's set, and the one that the machine has reached" {
  with_server("--manual", () => {
    carry_out(["SET speed=11"])
    expect ask("STATUS") == "OK 1\nspeed=10.0 set_speed=11.0 sections=6 cycles=0 lumps=0"
    carry_out(["ADVANCE 2"])
    expect ask("STATUS") == "OK 1\nspeed=11.0 set_speed=11.0 sections=6 cycles=2 lumps=12"
  })
}

test "after a slowdown, a lump's strokes still have the room that they had at the higher speed" {
  // The late arm is home at 365° at 10 cycles a minute, and at 350° at 5.
  (first_speed, diverted) = each((10, 1), (5, 0))
  with_server("--manual --sections 2", () => {
    carry_out([
      "SET speed={first_speed} {angle_words(2, late_arm)}",
      "ADVANCE 1",
      "SET speed=5 2.blank_mold.on=0",
      "ADVANCE 3",
    ])

    expect report_line(2).contains(" diverted={diverted} ")
  })
}

// ## Refusals

test "a change that's refused says why, and none of it is made" {
  with_server("--manual", () => {
    start = "{each("SET", "CHECK")} 1.arm.on=205"
    expect ask("{start} 4.arm.on=190") == "ERR collision section=4 at=190.0 arm blank_mold"
    expect ask("{start} speed=12.1") == "ERR collision section=1 at=252.0 arm.advance blow_mold"
    expect ask("{start} 3.blow_head.on=175 3.blow_head.off=190")
      == "ERR order section=3 blow_head.off after blow_mold.off"
    expect ask("{start} 7.arm.on=205") == "ERR bad section"
    expect arm_of(1) == "arm on=200.0 off=274.0"
  })
}

test "a change that's refused leaves the cooling, the angles and the speed as they were" {
  command = each("SET", "CHECK", "FORECAST", "WINDOW")
  start = "{command} {each("", "speed=10.5 1.arm.on=205 2.blank_mold.cooling=50")}"
  with_server("--manual --sections 2", () => {
    expect ask("{start} 1.blow_mold.cooling=150 2.arm.on=190")
      == "ERR collision section=2 at=190.0 arm blank_mold"
    for percent in ["19.9", "300.1", "100.25"] {
      expect ask("{start} 1.blow_mold.cooling={percent}") == "ERR bad cooling"
    }

    expect ask("{start} 1.arm.cooling=100") == "ERR bad setting"
    expect answer("COOLING") == usual_cooling
    expect arm_of(1) == "arm on=200.0 off=274.0"
    expect ask("STATUS").contains(" set_speed=10.0 ")
  })
}

test "a collision that wraps around the cycle is refused" {
  // The arm takes 30° to swing home, and the blank mold starts to close at 360°.
  with_server("--manual", () => {
    expect ask("SET 5.blow_head.on=10 5.arm.off=335")
      == "ERR collision section=5 at=0.0 arm blank_mold"
    carry_out(["SET 5.blow_head.on=10 5.arm.off=330"])
  })
}

test "a stopped section's timing is still checked, so it can always be started" {
  with_server("--manual", () => {
    carry_out(["STOP 3"])
    expect ask("SET 3.arm.on=190") == "ERR collision section=3 at=190.0 arm blank_mold"
  })
}

test "of two changes at once that are only safe apart, exactly one is made" {
  with_server("--manual", () => {
    changes = ["SET speed=13", "SET 1.arm.on=210"]
    replies = simulate(only: [], () => tasks.map(changes, change => send(change, change)))
    expect replies.sorted() == ["ERR collision section=1 at=252.0 arm.advance blow_mold", "OK 0"]
    expect (arm_of(1) == "arm on=210.0 off=274.0") == (replies[1] == "OK 0")
  })
}

// ## How much room there is

test "MECHANISMS lists how long each stroke takes" {
  with_server("--manual", () => {
    lines = answer("MECHANISMS")
    expect lines.size == 8
    expect lines[4] == "arm advance_ms=650 retract_ms=500"
  })
}

test "CLEARANCES lists each margin, with the tightest first" {
  with_server("--manual", () => {
    carry_out(["SET 2.blow_head.on=10 2.arm.off=327"])
    expect ask("CLEARANCES 2").starts_with("OK 25\narm blank_mold margin_ms=50\n")
    expect ask("CLEARANCES 1").contains("\narm blank_mold margin_ms=116\n")
  })
}

test "CLEARANCES goes by the speed that's set, even before the machine has reached it" {
  with_server("--manual --sections 2", () => {
    carry_out(["SET speed=11"])
    expect answer("STATUS")[0].starts_with("speed=10.0 ")
    expect answer("CLEARANCES 1").has("arm blank_mold margin_ms=83")
  })
}

test "LIMIT gives a speed that can be set, and why the next one can't" {
  with_server("--manual", () => {
    expect ask("LIMIT")
      == "OK 2\nfastest=13.3\nbeyond: collision section=1 at=252.0 arm.advance blow_mold"

    carry_out(["SET 4.arm.on=196"])
    reason = "collision section=4 at=196.0 arm blank_mold"
    expect ask("LIMIT") == "OK 2\nfastest=12.0\nbeyond: {reason}"
    expect ask("SET speed=12.1") == "ERR {reason}"
    carry_out(["SET speed=12"])
  })
}

test "a stopped section's timing still counts toward LIMIT" {
  with_server("--manual --sections 2", () => {
    carry_out(["STOP 2", "SET 2.arm.on=196"])
    reason = "collision section=2 at=196.0 arm blank_mold"
    expect answer("LIMIT") == ["fastest=12.0", "beyond: {reason}"]
    expect ask("SET speed=12.1") == "ERR {reason}"
    carry_out(["SET speed=12"])
  })
}
