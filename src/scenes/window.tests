// WINDOW, which finds the speeds that make good bottles.
import server/scenarios
import ../main { with_server }
import ./engineer { answer, ask, carry_out, stand_warm, usual_cooling }

with scenarios

test "WINDOW gives the speeds that make good bottles, whatever speed is set or named" {
  with_server("--manual --sections 2", () => {
    carry_out(["SET speed={each(10, 2, 13)}"])
    expect answer("WINDOW {each("", "speed=1", "speed=13.3")}") == [
      "slowest=7.9 fastest=11.6",
      "below: cracked section=1 blow_mold",
      "beyond: slumped section=1 blow_mold",
    ]
  })
}

test "WINDOW refuses a change that collides at the speed that's set or named" {
  with_server("--manual --sections 2", () => {
    expect ask("WINDOW speed=13.4") == "ERR collision section=1 at=252.0 arm.advance blow_mold"
    expect ask("WINDOW 2.arm.on=192") == "ERR collision section=2 at=192.0 arm blank_mold"
    expect answer("WINDOW 2.arm.on=192 speed=1") == [
      "slowest=7.9 fastest=9.3",
      "below: cracked section=1 blow_mold",
      "beyond: collision section=2 at=192.0 arm blank_mold",
    ]
  })
}

test "with more cooling, the window reaches the limit" {
  with_server("--manual --sections 2", () => {
    expect answer("WINDOW all.blow_mold.cooling=200") == [
      "slowest=9.5 fastest=13.3",
      "below: cracked section=1 blow_mold",
      "beyond: collision section=1 at=252.0 arm.advance blow_mold",
    ]
    expect answer("COOLING") == usual_cooling
  })
}

test "WINDOW names the section and the mold, whether that section is running or stopped" {
  with_server("--manual --sections 2", () => {
    carry_out(["{each("START", "STOP")} 2"])
    expect answer("WINDOW 2.blank_mold.cooling=50 2.blow_mold.cooling=150") == [
      "slowest=8.0 fastest=10.7",
      "below: cracked section=2 blow_mold",
      "beyond: slumped section=2 blank_mold",
    ]
  })
}

test "WINDOW says none if no speed suits every section" {
  with_server("--manual --sections 2", () => {
    stand_warm()
    expect answer("WINDOW") == ["none"]
  })
}

test "a window may have just the slowest speed that there is" {
  angles = [
    "funnel.on=2 funnel.off=4 baffle.on=6 plunger.on=8 plunger.off=11 baffle.off=13",
    "blank_mold.off=13 arm.on=15 blow_mold.on=19 arm.off=21 blow_head.on=24 blow_head.off=27",
    "blow_mold.off=30 takeout.on=32 takeout.off=35",
  ].join(" ")
  with_server("--manual --sections 2", () => {
    expect answer("WINDOW speed=1 all.{angles.replace(" ", " all.")}") == [
      "slowest=1.0 fastest=1.0",
      "below: bad speed",
      "beyond: collision section=1 at=24.0 arm blow_head",
    ]
  })
}
