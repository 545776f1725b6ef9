// FORECAST, and what it has in common with WINDOW.
import tasks
import server/scenarios
import ../main { with_server }
import ../timing { late_arm }
import ./actions { Actions, Settings }
import ./engineer {
  all_that_shows, angle_words, answer, ask, carry_out, field, report_line, send, stand_warm,
  stopped_sections, usual_cooling,
}

with scenarios

test "FORECAST says what the glass would come to, with a change or without, and changes nothing" {
  with_server("--manual --sections 2", () => {
    expect answer("FORECAST") == [
      "1 settles=bottle parison_c=956 bottle_c=732 bottles=99 slumped=0 cracked=0 diverted=0",
      "2 settles=bottle parison_c=956 bottle_c=732 bottles=98 slumped=0 cracked=0 diverted=0",
    ]
    expect answer("FORECAST speed=13.3") == [
      "1 settles=slumped parison_c=1001 bottle_c=817 bottles=0 slumped=99 cracked=0 diverted=0",
      "2 settles=slumped parison_c=1001 bottle_c=817 bottles=0 slumped=98 cracked=0 diverted=0",
    ]
    expect answer("STATUS") == ["speed=10.0 set_speed=10.0 sections=2 cycles=0 lumps=0"]
  })
}

test "once a change is made, the machine does what FORECAST said" {
  change = "speed=13.3 all.blow_mold.cooling=200"
  with_server("--manual --sections 2", () => {
    expect answer("FORECAST {change}") == [
      "1 settles=bottle parison_c=1001 bottle_c=766 bottles=85 slumped=14 cracked=0 diverted=0",
      "2 settles=bottle parison_c=1001 bottle_c=766 bottles=85 slumped=13 cracked=0 diverted=0",
    ]
    expect answer("COOLING") == usual_cooling

    carry_out(["SET {change}", "ADVANCE 100"])
    expect report_line(1).contains(" bottles=85 slumped=14 cracked=0 diverted=0 ")
    expect report_line(2).contains(" bottles=85 slumped=13 cracked=0 diverted=0 ")
    expect answer("COOLING")
      == ["1 blank_mold=100.0 blow_mold=200.0", "2 blank_mold=100.0 blow_mold=200.0"]

    carry_out(["ADVANCE 900"])
    expect answer("HEAT")[0]
      == "1 blank_mold_c=438 blow_mold_c=349 last=bottle parison_c=1001 bottle_c=766 "
        + "blank_kj=19.2 blow_kj=30.2 air_kj=8.1"
  })
}

test "FORECAST counts what a stopped section would crack as it warms up, and leaves it stopped" {
  with_server("--manual --sections 2", () => {
    carry_out(["ADVANCE 100", "STOP 2", "ADVANCE 100"])
    expect answer("FORECAST") == [
      "1 settles=bottle parison_c=956 bottle_c=732 bottles=100 slumped=0 cracked=0 diverted=0",
      "2 settles=bottle parison_c=956 bottle_c=732 bottles=76 slumped=0 cracked=22 diverted=0",
    ]
    expect report_line(2)
      == "2 stopped lumps=200 bottles=100 slumped=0 cracked=0 diverted=100 forming=0"
  })
}

test "FORECAST shows that a section that was kept warm would crack fewer" {
  with_server("--manual --sections 2", () => {
    stand_warm()
    expect answer("FORECAST 2.blank_mold.cooling=100 2.blow_mold.cooling=100")[1]
      == "2 settles=bottle parison_c=956 bottle_c=732 bottles=95 slumped=0 cracked=3 diverted=0"
  })
}

test "FORECAST counts a lump that a change of timing would divert" {
  with_server("--manual --sections 2", () => {
    carry_out(["SET {angle_words(2, late_arm)}", "ADVANCE 1"])
    expect answer("FORECAST 2.arm.off=274 2.blank_mold.on=0")[1].ends_with(" diverted=1")
  })
}

test "FORECAST counts the rest of a swab, and leaves it under way" {
  with_server("--manual --sections 2", () => {
    carry_out(["ADVANCE 100", "SWAB 2 20", "ADVANCE 5"])
    expect answer("FORECAST")[1].ends_with(" bottles=80 slumped=0 cracked=3 diverted=15")
    expect report_line(2)
      == "2 swabbing lumps=105 bottles=100 slumped=0 cracked=0 diverted=5 forming=0"

    carry_out(["ADVANCE 100"])
    expect report_line(2)
      == "2 running lumps=205 bottles=180 slumped=0 cracked=3 diverted=20 forming=2"
  })
}

// ## FORECAST and WINDOW together

test "whatever was done before, FORECAST and WINDOW change nothing, and FORECAST comes true" (
  actions: Actions,
  settings: Settings,
) {
  change = settings.map(setting => setting.words()).join(" ")
  with_server("--manual --sections 2", () => {
    for action in actions { _ = ask(action.request()) }
    shown = all_that_shows()
    reply = ask("FORECAST {change}")
    window = ask("WINDOW {change}")
    expect all_that_shows() == shown
    expect if reply.starts_with("ERR") { window == reply } else { window.starts_with("OK") }

    before = answer("REPORT")
    if not settings.is_empty() {
      expect ask("SET {change}") == if reply.starts_with("ERR") { reply } else { "OK 0" }
    }

    if reply.starts_with("ERR") { return }
    for section in stopped_sections() { carry_out(["START {section}"]) }
    carry_out(["ADVANCE 100"])
    after = answer("REPORT")
    for _ in 0..5 { carry_out(["ADVANCE 1000"]) }
    heat = answer("HEAT")

    for at, line in reply.lines()[1..] {
      for name in ["bottles", "slumped", "cracked", "diverted"] {
        expect field(line, name) == field(after[at], name) - field(before[at], name)
      }

      settled = line.cut('=').1?.cut_text(" bottles=").0 else panic("a short line: {line}")
      expect heat[at].contains(" last={settled} ")
    }
  })
}

test "while another client makes a change, FORECAST and WINDOW see all of it or none" {
  change = "speed=13.3 all.blow_mold.cooling=200"
  questions = ["FORECAST", "WINDOW"]
  with_server("--manual --sections 2", () => {
    before = questions.map(question => ask(question))
    after = questions.map(question => ask("{question} {change}"))
    requests: List<Text> = ["FORECAST", "WINDOW", "SET {change}"]
    replies = simulate(only: [], () => tasks.map(requests, request => send(request, request)))

    for at in 0..2 { expect replies[at] == before[at] or replies[at] == after[at] }
    expect replies[2] == "OK 0"
    expect questions.map(question => ask(question)) == after
  })
}
