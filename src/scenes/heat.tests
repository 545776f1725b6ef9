// The heat of the glass and the molds, as HEAT and REPORT show it, and how cooling changes it.
import server/scenarios
import ../main { with_server }
import ../thermometer { Contacts, Shift }
import ./engineer { answer, arm_of, ask, carry_out, field, report_line, stand_warm, usual_cooling }

with scenarios

// HEAT rounds to a degree, or a tenth of a kilojoule. The rest allows for the model's own steps of
// a millisecond, in which glass cools by 0.2 °C at most.
fn expect_readings(line: Str, shift: Shift) {
  for (name, expected) in thermometer.readings(shift) {
    allowed = if name.ends_with("_kj") { 0.05 + 0.03 } else { 0.5 + 0.2 }
    expect (field(line, name) - expected).abs() <= allowed
  }
}

test "REPORT and HEAT show which sections slump or crack their bottles" {
  with_server("--manual", () => {
    expect ask("HEAT").lines()[1] == "1 blank_mold_c=450 blow_mold_c=450"

    // Section 2 blows late, and section 3 keeps its glass too long in both molds.
    carry_out([
      "SET 2.blow_head.on=20",
      "SET 3.plunger.on=70 3.blank_mold.off=196 3.arm.on=211",
      "SET 3.blow_mold.off=145 3.takeout.on=160 3.takeout.off=184",
      "ADVANCE 5",
    ])

    expect report_line(1) == "1 running lumps=5 bottles=4 slumped=0 cracked=0 diverted=0 forming=1"
    expect report_line(2) == "2 running lumps=5 bottles=0 slumped=4 cracked=0 diverted=0 forming=1"
    expect report_line(3) == "3 running lumps=5 bottles=0 slumped=0 cracked=3 diverted=0 forming=2"

    heat = ask("HEAT")
    expect heat.lines()[2].contains(" last=slumped ") and heat.lines()[3].contains(" last=cracked ")
  })
}

test "HEAT's temperatures and kilojoules agree with a separate model" {
  sections = each(1, 2, 7, 12)
  speed = each(1, 6, 10, 12)
  with_server("--manual --sections {sections}", () => {
    carry_out(["SET speed={speed}", "ADVANCE 20"])

    expect_readings(ask("HEAT").lines()[1], Shift { sections, speed, cycles: 20 })
  })
}

test "each line of HEAT follows its own section's timing" {
  with_server("--manual --sections 12", () => {
    change = "SET 3.plunger.on=90 3.blank_mold.off=182 3.blow_head.on=10 3.blow_mold.off=80"
    carry_out([change, "ADVANCE 20"])

    heat = ask("HEAT")
    contacts = Contacts { pressed: 90, released: 182, blown: 360 + 10, formed: 360 + 80 }
    shift = Shift { sections: 12, speed: 10, cycles: 20 }
    expect_readings(heat.lines()[3], Shift { ..shift, section: 3, contacts })
    expect_readings(heat.lines()[4], Shift { ..shift, section: 4 })
  })
}

test "glass that leaves the blow mold just warm enough isn't cracked, however many sections run" {
  with_server("--manual --sections {each(1, 2, 12)}", () => {
    carry_out(["SET speed=8 all.blow_head.on=303", "ADVANCE 300"])

    expect ask("HEAT").lines()[1].contains(" last=bottle parison_c=913 bottle_c=650 ")
  })
}

test "glass that settles at 649.9996 °C cracks in every section, however many there are" {
  sections = each(1..=12)
  with_server("--manual --sections {sections}", () => {
    carry_out([
      "SET speed=10.7 all.blank_mold.cooling=300 all.blow_mold.cooling=230",
      "ADVANCE 1000",
    ])
    expect answer("HEAT").count(line => line.contains(" last=cracked ")) == sections

    settled =
      "settles=cracked parison_c=918 bottle_c=650 bottles=0 slumped=0 cracked=100 diverted=0"
    expect answer("FORECAST") == List.filled_by(sections, at => "{at + 1} {settled}")
    expect answer("WINDOW") == [
      "slowest=10.8 fastest=13.3",
      "below: cracked section=1 blow_mold",
      "beyond: collision section=1 at=252.0 arm.advance blow_mold",
    ]
  })
}

// ## Cooling

test "COOLING shows what SET last set, along with angles and speed" {
  with_server("--manual --sections 2", () => {
    carry_out(["CHECK all.blank_mold.cooling=50"])
    expect answer("COOLING") == usual_cooling
    expect ask("COOLING 1") == "ERR usage COOLING"

    carry_out(["SET all.blank_mold.cooling=20.5 speed=11 2.blow_mold.cooling=150 1.arm.on=205"])
    expect answer("COOLING")
      == ["1 blank_mold=20.5 blow_mold=100.0", "2 blank_mold=20.5 blow_mold=150.0"]
    expect arm_of(1) == "arm on=205.0 off=274.0"
    expect ask("STATUS").contains(" set_speed=11.0 ")
  })
}

test "HEAT agrees with a separate model at any cooling, in just the section that has it" {
  sections = each(2, 7)
  (blank_percent, blow_percent) = each((20, 300), (300, 20), (75, 150))
  with_server("--manual --sections {sections}", () => {
    change = "SET 2.blank_mold.cooling={blank_percent} 2.blow_mold.cooling={blow_percent}"
    carry_out([change, "ADVANCE 20"])

    heat = answer("HEAT")
    shift = Shift { sections, speed: 10, cycles: 20 }
    expect_readings(heat[0], shift)
    expect_readings(heat[1], Shift { ..shift, section: 2, blank_percent, blow_percent })
  })
}

test "a cooling starts at the section's own next turn" {
  with_server("--manual --sections 2", () => {
    carry_out(["SET all.blank_mold.cooling=300 all.blow_mold.cooling=300", "ADVANCE 1"])
    expect answer("HEAT")
      == ["1 blank_mold_c=439 blow_mold_c=429", "2 blank_mold_c=440 blow_mold_c=440"]
  })
}

test "less cooling keeps a stopped section warm" {
  with_server("--manual --sections 2", () => {
    stand_warm()
    expect answer("HEAT")[1].starts_with("2 blank_mold_c=269 blow_mold_c=298 ")
  })
}
