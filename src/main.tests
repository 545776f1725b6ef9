// These tests run the real main on a simulated network and clock.
import sim
import tasks
import server/scenarios { checkpoint, send_sigterm, wait, write_bytes }
import ./scenes/actions { Actions, Settings }
import ./scenes/engineer {
  all_that_shows, answer, arm_of, ask, carry_out, field, report_line, send, stand_warm,
  stopped_sections, usual_cooling,
}
import ./thermometer { Contacts, Shift }

with scenarios

// Starts a fresh server with these flags. With --manual the machine only moves on ADVANCE, so a
// test knows just where it is.
pub fn with_server(flags: Str, scene: fn()) {
  scenarios.run(main, settings: "--listen 127.0.0.1:8090 {flags}".words().list(), scene)
}

const readme: Str = embed "../README.md"

fn readme_section(title: Str) -> List<Text> {
  (_, some(rest)) = readme.cut_text("\n## {title}\n") else panic("README.md has no {title}")
  rest.cut_text("\n## ").0.lines().map(line => copy line)
}

test "each session in README.md gets the replies that it shows" {
  title = each("A session", "Reaching 13.3", "Swabbing")
  shown = readme_section(title).filter_map(line => copy try line.strip_prefix("    "))
  requests = shown.filter_map(line => copy try line.strip_prefix("> "))
  expect not requests.is_empty()

  with_server("--manual --sections 2", () => {
    expect requests.map(request => "> {request}\n{ask(request)}").join("\n") == shown.join("\n")
  })
}

test "each section starts with the angles in README.md's table" {
  rows = readme_section("The machine").filter(line => line.starts_with("| `")).map(row => {
    [_, name, _, on, off, ..] = row.split('|').list()[..] else panic("a short row: {row}")
    "{name.trim().trim_chars("`")} on={on.trim()}.0 off={off.trim()}.0"
  })

  with_server("--manual", () => {
    expect ask("TIMING {each(1, 6)}") == "OK 8\n{rows.join("\n")}"
  })
}

test "MECHANISMS lists how long each stroke takes" {
  with_server("--manual", () => {
    lines = answer("MECHANISMS")
    expect lines.size == 8
    expect lines[4] == "arm advance_ms=650 retract_ms=500"
  })
}

test "SET changes the sections that it names, and CHECK changes nothing" {
  with_server("--manual", () => {
    carry_out(["CHECK all.arm.on=205"])
    expect arm_of(1) == "arm on=200.0 off=274.0"

    carry_out(["SET all.arm.on=205 2.arm.off=275.5"])
    expect arm_of(1) == "arm on=205.0 off=274.0"
    expect arm_of(2) == "arm on=205.0 off=275.5"
  })
}

test "a change that's refused says why, and none of it is made" {
  with_server("--manual", () => {
    start = "{each("SET", "CHECK")} 1.arm.on=205"
    expect ask("{start} 4.arm.on=190") == "ERR collision section=4 at=190.0 arm blank_mold"
    expect ask("{start} speed=12.1") == "ERR collision section=1 at=252.0 arm.advance blow_mold"
    expect ask("{start} 3.blow_head.on=175 3.blow_head.off=190")
      == "ERR order section=3 blow_head.off after blow_mold.off"
    expect ask("{start} 7.arm.on=205") == "ERR bad section"
    expect arm_of(1) == "arm on=200.0 off=274.0"
  })
}

test "a collision that wraps around the cycle is refused" {
  with_server("--manual", () => {
    expect ask("SET 5.blow_head.on=10 5.arm.off=335")
      == "ERR collision section=5 at=0.0 arm blank_mold"
    carry_out(["SET 5.blow_head.on=10 5.arm.off=330"])
  })
}

test "LIMIT gives a speed that can be set, and why the next one can't" {
  with_server("--manual", () => {
    expect ask("LIMIT")
      == "OK 2\nfastest=13.3\nbeyond: collision section=1 at=252.0 arm.advance blow_mold"

    carry_out(["SET 4.arm.on=196"])
    reason = "collision section=4 at=196.0 arm blank_mold"
    expect ask("LIMIT") == "OK 2\nfastest=12.0\nbeyond: {reason}"
    expect ask("SET speed=12.1") == "ERR {reason}"
    carry_out(["SET speed=12"])
  })
}

test "CLEARANCES lists each margin, with the tightest first" {
  with_server("--manual", () => {
    carry_out(["SET 2.blow_head.on=10 2.arm.off=327"])
    expect ask("CLEARANCES 2").starts_with("OK 25\narm blank_mold margin_ms=50\n")
    expect ask("CLEARANCES 1").contains("\narm blank_mold margin_ms=116\n")
  })
}

test "of two changes at once that are only safe apart, exactly one is made" {
  with_server("--manual", () => {
    changes = ["SET speed=13", "SET 1.arm.on=210"]
    replies = simulate(only: [], () => tasks.map(changes, change => send(change, change)))
    expect replies.sorted() == ["ERR collision section=1 at=252.0 arm.advance blow_mold", "OK 0"]
    expect (arm_of(1) == "arm on=210.0 off=274.0") == (replies[1] == "OK 0")
  })
}

test "STOP keeps glass from a section until START, and REPORT accounts for every lump" {
  with_server("--manual", () => {
    carry_out(["ADVANCE 10", "STOP 2", "STOP 2", "ADVANCE 3"])
    expect report_line(2)
      == "2 stopped lumps=13 bottles=10 slumped=0 cracked=0 diverted=3 forming=0"

    carry_out(["START 2", "ADVANCE 1"])
    expect report_line(2)
      == "2 running lumps=14 bottles=10 slumped=0 cracked=0 diverted=3 forming=1"

    // A pass takes 527 degrees, so the last three sections still hold their lumps from before.
    expect report_line(7) == "total lumps=84 bottles=72 slumped=0 cracked=0 diverted=3 forming=9"
  })
}

test "after a slowdown, a lump's strokes still have the room that they had at the higher speed" {
  // The arm is home at 365° at 10 cycles a minute, and at 350° at 5.
  (first_speed, diverted) = each((10, 1), (5, 0))
  with_server("--manual --sections 2", () => {
    carry_out([
      "SET speed={first_speed} 2.arm.off=335 2.blow_head.on=10 2.blank_mold.on=5",
      "ADVANCE 1",
      "SET speed=5 2.blank_mold.on=0",
      "ADVANCE 3",
    ])

    expect report_line(2).contains(" diverted={diverted} ")
  })
}

test "STOP and START act on just the section that they name" {
  first = each(1..=3)
  second = first + each(1..=3)
  with_server("--manual", () => {
    for section in [first, second] { carry_out(["STOP {section}"]) }
    expect stopped_sections() == [first, second]

    carry_out(["START {first}"])
    expect stopped_sections() == [second]
  })
}

test "REPORT and HEAT show which sections slump or crack their bottles" {
  with_server("--manual", () => {
    expect ask("HEAT").lines()[1] == "1 blank_mold_c=450 blow_mold_c=450"

    // Section 2 blows late, and section 3 keeps its glass too long in both molds.
    carry_out([
      "SET 2.blow_head.on=20",
      "SET 3.plunger.on=70 3.blank_mold.off=196 3.arm.on=211",
      "SET 3.blow_mold.off=145 3.takeout.on=160 3.takeout.off=184",
      "ADVANCE 5",
    ])

    expect report_line(1) == "1 running lumps=5 bottles=4 slumped=0 cracked=0 diverted=0 forming=1"
    expect report_line(2) == "2 running lumps=5 bottles=0 slumped=4 cracked=0 diverted=0 forming=1"
    expect report_line(3) == "3 running lumps=5 bottles=0 slumped=0 cracked=3 diverted=0 forming=2"

    heat = ask("HEAT")
    expect heat.lines()[2].contains(" last=slumped ") and heat.lines()[3].contains(" last=cracked ")
  })
}

// HEAT rounds to a degree, or a tenth of a kilojoule. The rest allows for the model's own steps of
// a millisecond, in which glass cools by 0.2 °C at most.
fn expect_readings(line: Str, shift: Shift) {
  for (name, expected) in thermometer.readings(shift) {
    allowed = if name.ends_with("_kj") { 0.05 + 0.03 } else { 0.5 + 0.2 }
    expect (field(line, name) - expected).abs() <= allowed
  }
}

test "HEAT's temperatures and kilojoules agree with a separate model" {
  sections = each(1, 2, 7, 12)
  speed = each(1, 6, 10, 12)
  with_server("--manual --sections {sections}", () => {
    carry_out(["SET speed={speed}", "ADVANCE 20"])

    expect_readings(ask("HEAT").lines()[1], Shift { sections, speed, cycles: 20 })
  })
}

test "glass that leaves the blow mold just warm enough isn't cracked, however many sections run" {
  with_server("--manual --sections {each(1, 2, 12)}", () => {
    carry_out(["SET speed=8 all.blow_head.on=303", "ADVANCE 300"])

    expect ask("HEAT").lines()[1].contains(" last=bottle parison_c=913 bottle_c=650 ")
  })
}

test "each line of HEAT follows its own section's timing" {
  with_server("--manual --sections 12", () => {
    change = "SET 3.plunger.on=90 3.blank_mold.off=182 3.blow_head.on=10 3.blow_mold.off=80"
    carry_out([change, "ADVANCE 20"])

    heat = ask("HEAT")
    contacts = Contacts { pressed: 90, released: 182, blown: 360 + 10, formed: 360 + 80 }
    shift = Shift { sections: 12, speed: 10, cycles: 20 }
    expect_readings(heat.lines()[3], Shift { ..shift, section: 3, contacts })
    expect_readings(heat.lines()[4], Shift { ..shift, section: 4 })
  })
}

test "a stopped section's timing is still checked, so it can always be started" {
  with_server("--manual", () => {
    carry_out(["STOP 3"])
    expect ask("SET 3.arm.on=190") == "ERR collision section=3 at=190.0 arm blank_mold"
  })
}

test "STATUS shows the speed that's set, and the one that the machine has reached" {
  with_server("--manual", () => {
    carry_out(["SET speed=11"])
    expect ask("STATUS") == "OK 1\nspeed=10.0 set_speed=11.0 sections=6 cycles=0 lumps=0"
    carry_out(["ADVANCE 2"])
    expect ask("STATUS") == "OK 1\nspeed=11.0 set_speed=11.0 sections=6 cycles=2 lumps=12"
  })
}

test "the machine runs by the clock, at the speed that's set" {
  with_server("--sections 2", () => {
    wait(61s)
    expect ask("STATUS") == "OK 1\nspeed=10.0 set_speed=10.0 sections=2 cycles=10 lumps=20"

    // The next cut is still at 63 s, and then there's one every 6 s.
    carry_out(["SET speed=5"])
    wait(64s)
    expect ask("STATUS") == "OK 1\nspeed=5.0 set_speed=5.0 sections=2 cycles=15 lumps=31"
  })
}

test "the clock takes up a speed that was reached during an ADVANCE" {
  with_server("--sections 2", () => {
    carry_out(["SET speed=1"])
    wait(3s)
    carry_out(["SET speed=12", "ADVANCE 1"])
    expect ask("STATUS") == "OK 1\nspeed=12.0 set_speed=12.0 sections=2 cycles=1 lumps=3"

    // There's now a cut every 2.5 s, and not every 30 s.
    wait(21s)
    expect ask("STATUS") == "OK 1\nspeed=12.0 set_speed=12.0 sections=2 cycles=5 lumps=11"
  })
}

test "it keeps time when a cut doesn't take a whole number of milliseconds" {
  sections = each(7, 11)
  with_server("--sections {sections}", () => {
    wait(10m + 200ms)
    expect ask("STATUS").ends_with(" cycles=100 lumps={100 * sections}")
  })
}

test "with --manual, time doesn't move the machine" {
  with_server("--manual", () => {
    wait(1m)
    expect ask("STATUS").ends_with(" lumps=0")
  })
}

test "clients that act at once on a live machine lose none of each other's work" {
  with_server("--sections 2", () => {
    carry_out(["STOP 1"])
    wait(2500ms)  // The clock's first cut comes among these requests.
    requests = [
      "ADVANCE 3\nADVANCE 1",
      "SET 2.arm.on=205\nADVANCE 2",
      "SET 2.arm.off=280\nADVANCE 4",
    ]
    _ = simulate(only: [], () => tasks.map(requests, request => {
      wait(Sim.below(3) * 250ms)
      expect send(request, request) == "OK 0\nOK 0"
    }))

    wait(1s)
    expect arm_of(2) == "arm on=205.0 off=280.0"
    expect report_line(1)
      == "1 stopped lumps=11 bottles=0 slumped=0 cracked=0 diverted=11 forming=0"
  })
}

test "a command may be in any case, and one that's misused keeps the connection" {
  with_server("--manual", () => {
    expect ask("MECHANISMS please") == "ERR usage MECHANISMS"
    expect ask("  Mechanisms \r").starts_with("OK 8\n")
  })
}

test "a line that isn't a command closes the connection, and the lines after it aren't run" {
  with_server("--manual", () => {
    reply = write_bytes("stranger", "{each("HELLO", "\u{c}")}\nMECHANISMS\n", 1s)
    expect reply.bytes() == "ERR unknown\n"
    expect reply.is_closed()
  })
}

test "a blank line is answered, and the rest of the script is run" {
  end = each("\n", "\r\n")
  with_server("--manual --sections 2", () => {
    reply = write_bytes("engineer", "STATUS{end}{end}  \t{end}STOP 1{end}", 1s)
    expect reply.bytes().utf8_lossy()
      == "OK 1\nspeed=10.0 set_speed=10.0 sections=2 cycles=0 lumps=0\nOK 0\nOK 0\nOK 0\n"
    expect stopped_sections() == [1]
  })
}

test "after a blank line, one that isn't a command still closes the connection" {
  with_server("--manual --sections 2", () => {
    reply = write_bytes("stranger", "\nHELLO\nSTOP 1\n", 1s)
    expect reply.bytes().utf8_lossy() == "OK 0\nERR unknown\n"
    expect reply.is_closed()
    expect report_line(1).starts_with("1 running ")
  })
}

type Gap = space | tab

// A line of a script. A stranger is a line that isn't a command, though most of these look blank.
type Line = blank(Gaps) | advance(Gaps) | misused | refused | stranger(Gaps, Stranger)

type Gaps = List<Gap> where it.size <= 4
type Script = List<(Line, Bool)> where it.size <= 8  // The Bool says whether a line ends in CR LF.

table Stranger   | spelling: Str {
  word           | "HELLO"
  form_feed      | "\u{c}"
  vertical_tab   | "\u{b}"
  lone_return    | "\r "
  null           | "\u{0}"
  no_break_space | "\u{a0}"
}

fn spacing(gaps: Gaps) -> Text {
  gaps.map(gap => if gap is :tab { "\t" } else { " " }).join("")
}

fn Line.request_and_reply(self) -> (Text, Text) {
  match self {
    :blank(gaps) => (spacing(gaps), "OK 0")
    :advance(gaps) => ("{spacing(gaps)}ADVANCE 1{spacing(gaps)}", "OK 0")
    :misused => ("STOP", "ERR usage STOP section")
    :refused => ("SET 1.arm.on=190", "ERR collision section=1 at=190.0 arm blank_mold")
    :stranger(gaps, stranger) => ("{spacing(gaps)}{stranger.spelling}", "ERR unknown")
  }
}

test "each line of a script is answered and run, up to one that's neither blank nor a command" (
  script: Script,
) {
  var sent = "", replies = "", cycles = 0, is_closed = false
  for (line, has_return) in script {
    (request, reply) = line.request_and_reply()
    sent.add(request + if has_return { "\r\n" } else { "\n" })
    if is_closed { continue }

    replies.add("{reply}\n")
    if line is :advance(_) { cycles += 1 }
    is_closed = line is :stranger(_, _)
  }

  with_server("--manual --sections 2", () => {
    reply = write_bytes("script", sent, 1s)
    expect reply.bytes().utf8_lossy() == replies
    expect reply.is_closed() == is_closed
    expect ask("STATUS").contains(" cycles={cycles} ")
  })
}

test "a line that's too long closes the connection" {
  with_server("--manual", () => {
    reply = write_bytes("stranger", "MECHANISMS{" ".repeat(9_000)}\n", 1s)
    expect reply.bytes() == "ERR too_long\n"
    expect reply.is_closed()
  })
}

test "a shutdown doesn't wait for an idle client, or for the next cut" {
  with_server("--sections 2", () => {
    expect ask("MECHANISMS").starts_with("OK")
    since = checkpoint()
    send_sigterm()
    expect since.exit_codes() == [0]
    expect checkpoint().at - since.at < 1000
  })
}

// ## Cooling

test "COOLING shows what SET last set, along with angles and speed" {
  with_server("--manual --sections 2", () => {
    carry_out(["CHECK all.blank_mold.cooling=50"])
    expect answer("COOLING") == usual_cooling
    expect ask("COOLING 1") == "ERR usage COOLING"

    carry_out(["SET all.blank_mold.cooling=20.5 speed=11 2.blow_mold.cooling=150 1.arm.on=205"])
    expect answer("COOLING")
      == ["1 blank_mold=20.5 blow_mold=100.0", "2 blank_mold=20.5 blow_mold=150.0"]
    expect arm_of(1) == "arm on=205.0 off=274.0"
    expect ask("STATUS").contains(" set_speed=11.0 ")
  })
}

test "a change that's refused leaves the cooling, the angles and the speed as they were" {
  command = each("SET", "CHECK", "FORECAST", "WINDOW")
  start = "{command} {each("", "speed=10.5 1.arm.on=205 2.blank_mold.cooling=50")}"
  with_server("--manual --sections 2", () => {
    expect ask("{start} 1.blow_mold.cooling=150 2.arm.on=190")
      == "ERR collision section=2 at=190.0 arm blank_mold"
    for percent in ["19.9", "300.1", "100.25"] {
      expect ask("{start} 1.blow_mold.cooling={percent}") == "ERR bad cooling"
    }

    expect ask("{start} 1.arm.cooling=100") == "ERR bad setting"
    expect answer("COOLING") == usual_cooling
    expect arm_of(1) == "arm on=200.0 off=274.0"
    expect ask("STATUS").contains(" set_speed=10.0 ")
  })
}

test "a value with a sign or an exponent is refused, and changes nothing" {
  command = each("SET", "CHECK", "FORECAST", "WINDOW")
  with_server("--manual --sections 2", () => {
    for (change, what) in [
      ("speed=+1", "speed"),
      ("speed=1e1", "speed"),
      ("speed=100E-1", "speed"),
      ("speed=11 1.blow_head.off=+5", "angle"),
      ("1.blank_mold.on=-0", "angle"),
      ("1.blow_mold.cooling=+20", "cooling"),
      ("all.blow_mold.cooling=1e2", "cooling"),
    ] {
      expect ask("{command} {change}") == "ERR bad {what}"
    }

    expect ask("STATUS").contains(" set_speed=10.0 ")
    expect answer("TIMING 1").has("blow_head on=316.0 off=60.0")
    expect answer("COOLING") == usual_cooling
  })
}

test "a value may begin with its point, or end in zeros" {
  with_server("--manual --sections 2", () => {
    carry_out(["SET speed=10.50 1.blank_mold.on=.5 1.blow_mold.cooling=100.20"])
    expect ask("STATUS").contains(" set_speed=10.5 ")
    expect answer("TIMING 1").has("blank_mold on=0.5 off=178.0")
    expect answer("COOLING")[0] == "1 blank_mold=100.0 blow_mold=100.2"
  })
}

test "HEAT agrees with a separate model at any cooling, in just the section that has it" {
  sections = each(2, 7)
  (blank_percent, blow_percent) = each((20, 300), (300, 20), (75, 150))
  with_server("--manual --sections {sections}", () => {
    change = "SET 2.blank_mold.cooling={blank_percent} 2.blow_mold.cooling={blow_percent}"
    carry_out([change, "ADVANCE 20"])

    heat = answer("HEAT")
    shift = Shift { sections, speed: 10, cycles: 20 }
    expect_readings(heat[0], shift)
    expect_readings(heat[1], Shift { ..shift, section: 2, blank_percent, blow_percent })
  })
}

test "a cooling starts at the section's own next turn" {
  with_server("--manual --sections 2", () => {
    carry_out(["SET all.blank_mold.cooling=300 all.blow_mold.cooling=300", "ADVANCE 1"])
    expect answer("HEAT")
      == ["1 blank_mold_c=439 blow_mold_c=429", "2 blank_mold_c=440 blow_mold_c=440"]
  })
}

test "less cooling keeps a stopped section warm" {
  with_server("--manual --sections 2", () => {
    stand_warm()
    expect answer("HEAT")[1].starts_with("2 blank_mold_c=269 blow_mold_c=298 ")
  })
}

// ## FORECAST

test "FORECAST says what the glass would come to, with a change or without, and changes nothing" {
  with_server("--manual --sections 2", () => {
    expect answer("FORECAST") == [
      "1 settles=bottle parison_c=956 bottle_c=732 bottles=99 slumped=0 cracked=0 diverted=0",
      "2 settles=bottle parison_c=956 bottle_c=732 bottles=98 slumped=0 cracked=0 diverted=0",
    ]
    expect answer("FORECAST speed=13.3") == [
      "1 settles=slumped parison_c=1001 bottle_c=817 bottles=0 slumped=99 cracked=0 diverted=0",
      "2 settles=slumped parison_c=1001 bottle_c=817 bottles=0 slumped=98 cracked=0 diverted=0",
    ]
    expect answer("STATUS") == ["speed=10.0 set_speed=10.0 sections=2 cycles=0 lumps=0"]
  })
}

test "once the change is made, the machine does what FORECAST said" {
  change = "speed=13.3 all.blow_mold.cooling=200"
  with_server("--manual --sections 2", () => {
    expect answer("FORECAST {change}") == [
      "1 settles=bottle parison_c=1001 bottle_c=766 bottles=85 slumped=14 cracked=0 diverted=0",
      "2 settles=bottle parison_c=1001 bottle_c=766 bottles=85 slumped=13 cracked=0 diverted=0",
    ]
    expect answer("COOLING") == usual_cooling

    carry_out(["SET {change}", "ADVANCE 100"])
    expect report_line(1).contains(" bottles=85 slumped=14 cracked=0 diverted=0 ")
    expect report_line(2).contains(" bottles=85 slumped=13 cracked=0 diverted=0 ")
    expect answer("COOLING")
      == ["1 blank_mold=100.0 blow_mold=200.0", "2 blank_mold=100.0 blow_mold=200.0"]

    carry_out(["ADVANCE 900"])
    expect answer("HEAT")[0]
      == "1 blank_mold_c=438 blow_mold_c=349 last=bottle parison_c=1001 bottle_c=766 "
        + "blank_kj=19.2 blow_kj=30.2 air_kj=8.1"
  })
}

test "FORECAST counts what a stopped section would crack as it warms up, and leaves it stopped" {
  with_server("--manual --sections 2", () => {
    carry_out(["ADVANCE 100", "STOP 2", "ADVANCE 100"])
    expect answer("FORECAST") == [
      "1 settles=bottle parison_c=956 bottle_c=732 bottles=100 slumped=0 cracked=0 diverted=0",
      "2 settles=bottle parison_c=956 bottle_c=732 bottles=76 slumped=0 cracked=22 diverted=0",
    ]
    expect report_line(2)
      == "2 stopped lumps=200 bottles=100 slumped=0 cracked=0 diverted=100 forming=0"
  })
}

test "FORECAST shows that a section that was kept warm would crack fewer" {
  with_server("--manual --sections 2", () => {
    stand_warm()
    expect answer("FORECAST 2.blank_mold.cooling=100 2.blow_mold.cooling=100")[1]
      == "2 settles=bottle parison_c=956 bottle_c=732 bottles=95 slumped=0 cracked=3 diverted=0"
  })
}

test "FORECAST counts a lump that a change of timing would divert" {
  with_server("--manual --sections 2", () => {
    carry_out(["SET 2.arm.off=335 2.blow_head.on=10 2.blank_mold.on=5", "ADVANCE 1"])
    expect answer("FORECAST 2.arm.off=274 2.blank_mold.on=0")[1].ends_with(" diverted=1")
  })
}

test "whatever was done before, FORECAST and WINDOW change nothing, and FORECAST comes true" (
  actions: Actions,
  settings: Settings,
) {
  change = settings.map(setting => setting.words()).join(" ")
  with_server("--manual --sections 2", () => {
    for action in actions { _ = ask(action.request()) }
    shown = all_that_shows()
    reply = ask("FORECAST {change}")
    window = ask("WINDOW {change}")
    expect all_that_shows() == shown
    expect if reply.starts_with("ERR") { window == reply } else { window.starts_with("OK") }

    before = answer("REPORT")
    if not settings.is_empty() {
      expect ask("SET {change}") == if reply.starts_with("ERR") { reply } else { "OK 0" }
    }

    if reply.starts_with("ERR") { return }
    for section in stopped_sections() { carry_out(["START {section}"]) }
    carry_out(["ADVANCE 100"])
    after = answer("REPORT")
    for _ in 0..5 { carry_out(["ADVANCE 1000"]) }
    heat = answer("HEAT")

    for at, line in reply.lines()[1..] {
      for name in ["bottles", "slumped", "cracked", "diverted"] {
        expect field(line, name) == field(after[at], name) - field(before[at], name)
      }

      settled = line.cut('=').1?.cut_text(" bottles=").0 else panic("a short line: {line}")
      expect heat[at].contains(" last={settled} ")
    }
  })
}

// ## WINDOW

test "WINDOW gives the speeds that make good bottles, whatever speed is set or named" {
  with_server("--manual --sections 2", () => {
    carry_out(["SET speed={each(10, 2, 13)}"])
    expect answer("WINDOW {each("", "speed=1", "speed=13.3")}") == [
      "slowest=7.9 fastest=11.6",
      "below: cracked section=1 blow_mold",
      "beyond: slumped section=1 blow_mold",
    ]
  })
}

test "WINDOW refuses a change that collides at the speed that's set or named" {
  with_server("--manual --sections 2", () => {
    expect ask("WINDOW speed=13.4") == "ERR collision section=1 at=252.0 arm.advance blow_mold"
    expect ask("WINDOW 2.arm.on=192") == "ERR collision section=2 at=192.0 arm blank_mold"
    expect answer("WINDOW 2.arm.on=192 speed=1") == [
      "slowest=7.9 fastest=9.3",
      "below: cracked section=1 blow_mold",
      "beyond: collision section=2 at=192.0 arm blank_mold",
    ]
  })
}

test "with more cooling, the window reaches the limit" {
  with_server("--manual --sections 2", () => {
    expect answer("WINDOW all.blow_mold.cooling=200") == [
      "slowest=9.5 fastest=13.3",
      "below: cracked section=1 blow_mold",
      "beyond: collision section=1 at=252.0 arm.advance blow_mold",
    ]
    expect answer("COOLING") == usual_cooling
  })
}

test "WINDOW names the section and the mold, whether that section is running or stopped" {
  with_server("--manual --sections 2", () => {
    carry_out(["{each("START", "STOP")} 2"])
    expect answer("WINDOW 2.blank_mold.cooling=50 2.blow_mold.cooling=150") == [
      "slowest=8.0 fastest=10.7",
      "below: cracked section=2 blow_mold",
      "beyond: slumped section=2 blank_mold",
    ]
  })
}

test "WINDOW says none if no speed suits every section" {
  with_server("--manual --sections 2", () => {
    stand_warm()
    expect answer("WINDOW") == ["none"]
  })
}

test "glass that settles at 649.9996 °C cracks in every section, however many there are" {
  sections = each(1..=12)
  with_server("--manual --sections {sections}", () => {
    carry_out([
      "SET speed=10.7 all.blank_mold.cooling=300 all.blow_mold.cooling=230",
      "ADVANCE 1000",
    ])
    expect answer("HEAT").count(line => line.contains(" last=cracked ")) == sections

    settled =
      "settles=cracked parison_c=918 bottle_c=650 bottles=0 slumped=0 cracked=100 diverted=0"
    expect answer("FORECAST") == List.filled_by(sections, at => "{at + 1} {settled}")
    expect answer("WINDOW") == [
      "slowest=10.8 fastest=13.3",
      "below: cracked section=1 blow_mold",
      "beyond: collision section=1 at=252.0 arm.advance blow_mold",
    ]
  })
}

test "a window may have just the slowest speed that there is" {
  angles = [
    "funnel.on=2 funnel.off=4 baffle.on=6 plunger.on=8 plunger.off=11 baffle.off=13",
    "blank_mold.off=13 arm.on=15 blow_mold.on=19 arm.off=21 blow_head.on=24 blow_head.off=27",
    "blow_mold.off=30 takeout.on=32 takeout.off=35",
  ].join(" ")
  with_server("--manual --sections 2", () => {
    expect answer("WINDOW speed=1 all.{angles.replace(" ", " all.")}") == [
      "slowest=1.0 fastest=1.0",
      "below: bad speed",
      "beyond: collision section=1 at=24.0 arm blow_head",
    ]
  })
}

test "while another client makes a change, FORECAST and WINDOW see all of it or none" {
  change = "speed=13.3 all.blow_mold.cooling=200"
  questions = ["FORECAST", "WINDOW"]
  with_server("--manual --sections 2", () => {
    before = questions.map(question => ask(question))
    after = questions.map(question => ask("{question} {change}"))
    requests: List<Text> = ["FORECAST", "WINDOW", "SET {change}"]
    replies = simulate(only: [], () => tasks.map(requests, request => send(request, request)))

    for at in 0..2 { expect replies[at] == before[at] or replies[at] == after[at] }
    expect replies[2] == "OK 0"
    expect questions.map(question => ask(question)) == after
  })
}

test "FORECAST counts the rest of a swab, and leaves it under way" {
  with_server("--manual --sections 2", () => {
    carry_out(["ADVANCE 100", "SWAB 2 20", "ADVANCE 5"])
    expect answer("FORECAST")[1].ends_with(" bottles=80 slumped=0 cracked=3 diverted=15")
    expect report_line(2)
      == "2 swabbing lumps=105 bottles=100 slumped=0 cracked=0 diverted=5 forming=0"

    carry_out(["ADVANCE 100"])
    expect report_line(2)
      == "2 running lumps=205 bottles=180 slumped=0 cracked=3 diverted=20 forming=2"
  })
}
