// These tests run the real main on a simulated network and clock.
import sim
import tasks
import server/scenarios { checkpoint, send_sigterm, wait, write_bytes }
import ./scenes/engineer {
  all_that_shows, answer, arm_of, ask, carry_out, field, report_line, send, stand_warm,
  stopped_sections, usual_cooling,
}

with scenarios

// Starts a fresh server with these flags. With --manual the machine only moves on ADVANCE, so a
// test knows just where it is.
pub fn with_server(flags: Str, scene: fn()) {
  scenarios.run(main, settings: "--listen 127.0.0.1:8090 {flags}".words().list(), scene)
}

const readme: Str = embed "../README.md"

fn readme_section(title: Str) -> List<Text> {
  (_, some(rest)) = readme.cut_text("\n## {title}\n") else panic("README.md has no {title}")
  rest.cut_text("\n## ").0.lines().map(line => copy line)
}

test "each session in README.md gets the replies that it shows" {
  title = each("A session", "Reaching 13.3", "Swabbing")
  shown = readme_section(title).filter_map(line => copy try line.strip_prefix("    "))
  requests = shown.filter_map(line => copy try line.strip_prefix("> "))
  expect not requests.is_empty()

  with_server("--manual --sections 2", () => {
    expect requests.map(request => "> {request}\n{ask(request)}").join("\n") == shown.join("\n")
  })
}

test "each section starts with the angles in README.md's table" {
  rows = readme_section("The machine").filter(line => line.starts_with("| `")).map(row => {
    [_, name, _, on, off, ..] = row.split('|').list()[..] else panic("a short row: {row}")
    "{name.trim().trim_chars("`")} on={on.trim()}.0 off={off.trim()}.0"
  })

  with_server("--manual", () => {
    expect ask("TIMING {each(1, 6)}") == "OK 8\n{rows.join("\n")}"
  })
}

test "MECHANISMS lists how long each stroke takes" {
  with_server("--manual", () => {
    lines = answer("MECHANISMS")
    expect lines.size == 8
    expect lines[4] == "arm advance_ms=650 retract_ms=500"
  })
}

test "SET changes the sections that it names, and CHECK changes nothing" {
  with_server("--manual", () => {
    carry_out(["CHECK all.arm.on=205"])
    expect arm_of(1) == "arm on=200.0 off=274.0"

    carry_out(["SET all.arm.on=205 2.arm.off=275.5"])
    expect arm_of(1) == "arm on=205.0 off=274.0"
    expect arm_of(2) == "arm on=205.0 off=275.5"
  })
}

test "a change that's refused says why, and none of it is made" {
  with_server("--manual", () => {
    start = "{each("SET", "CHECK")} 1.arm.on=205"
    expect ask("{start} 4.arm.on=190") == "ERR collision section=4 at=190.0 arm blank_mold"
    expect ask("{start} speed=12.1") == "ERR collision section=1 at=252.0 arm.advance blow_mold"
    expect ask("{start} 3.blow_head.on=175 3.blow_head.off=190")
      == "ERR order section=3 blow_head.off after blow_mold.off"
    expect ask("{start} 7.arm.on=205") == "ERR bad section"
    expect arm_of(1) == "arm on=200.0 off=274.0"
  })
}

test "a collision that wraps around the cycle is refused" {
  with_server("--manual", () => {
    expect ask("SET 5.blow_head.on=10 5.arm.off=335")
      == "ERR collision section=5 at=0.0 arm blank_mold"
    carry_out(["SET 5.blow_head.on=10 5.arm.off=330"])
  })
}

test "LIMIT gives a speed that can be set, and why the next one can't" {
  with_server("--manual", () => {
    expect ask("LIMIT")
      == "OK 2\nfastest=13.3\nbeyond: collision section=1 at=252.0 arm.advance blow_mold"

    carry_out(["SET 4.arm.on=196"])
    reason = "collision section=4 at=196.0 arm blank_mold"
    expect ask("LIMIT") == "OK 2\nfastest=12.0\nbeyond: {reason}"
    expect ask("SET speed=12.1") == "ERR {reason}"
    carry_out(["SET speed=12"])
  })
}

test "CLEARANCES lists each margin, with the tightest first" {
  with_server("--manual", () => {
    carry_out(["SET 2.blow_head.on=10 2.arm.off=327"])
    expect ask("CLEARANCES 2").starts_with("OK 25\narm blank_mold margin_ms=50\n")
    expect ask("CLEARANCES 1").contains("\narm blank_mold margin_ms=116\n")
  })
}

test "of two changes at once that are only safe apart, exactly one is made" {
  with_server("--manual", () => {
    changes = ["SET speed=13", "SET 1.arm.on=210"]
    replies = simulate(only: [], () => tasks.map(changes, change => send(change, change)))
    expect replies.sorted() == ["ERR collision section=1 at=252.0 arm.advance blow_mold", "OK 0"]
    expect (arm_of(1) == "arm on=210.0 off=274.0") == (replies[1] == "OK 0")
  })
}

test "STOP keeps glass from a section until START, and REPORT accounts for every lump" {
  with_server("--manual", () => {
    carry_out(["ADVANCE 10", "STOP 2", "STOP 2", "ADVANCE 3"])
    expect report_line(2)
      == "2 stopped lumps=13 bottles=10 slumped=0 cracked=0 diverted=3 forming=0"

    carry_out(["START 2", "ADVANCE 1"])
    expect report_line(2)
      == "2 running lumps=14 bottles=10 slumped=0 cracked=0 diverted=3 forming=1"

    // A pass takes 527 degrees, so the last three sections still hold their lumps from before.
    expect report_line(7) == "total lumps=84 bottles=72 slumped=0 cracked=0 diverted=3 forming=9"
  })
}

test "after a slowdown, a lump's strokes still have the room that they had at the higher speed" {
  // The arm is home at 365° at 10 cycles a minute, and at 350° at 5.
  (first_speed, diverted) = each((10, 1), (5, 0))
  with_server("--manual --sections 2", () => {
    carry_out([
      "SET speed={first_speed} 2.arm.off=335 2.blow_head.on=10 2.blank_mold.on=5",
      "ADVANCE 1",
      "SET speed=5 2.blank_mold.on=0",
      "ADVANCE 3",
    ])

    expect report_line(2).contains(" diverted={diverted} ")
  })
}

test "STOP and START act on just the section that they name" {
  first = each(1..=3)
  second = first + each(1..=3)
  with_server("--manual", () => {
    for section in [first, second] { carry_out(["STOP {section}"]) }
    expect stopped_sections() == [first, second]

    carry_out(["START {first}"])
    expect stopped_sections() == [second]
  })
}

test "a stopped section's timing is still checked, so it can always be started" {
  with_server("--manual", () => {
    carry_out(["STOP 3"])
    expect ask("SET 3.arm.on=190") == "ERR collision section=3 at=190.0 arm blank_mold"
  })
}

test "STATUS shows the speed that's set, and the one that the machine has reached" {
  with_server("--manual", () => {
    carry_out(["SET speed=11"])
    expect ask("STATUS") == "OK 1\nspeed=10.0 set_speed=11.0 sections=6 cycles=0 lumps=0"
    carry_out(["ADVANCE 2"])
    expect ask("STATUS") == "OK 1\nspeed=11.0 set_speed=11.0 sections=6 cycles=2 lumps=12"
  })
}

test "the machine runs by the clock, at the speed that's set" {
  with_server("--sections 2", () => {
    wait(61s)
    expect ask("STATUS") == "OK 1\nspeed=10.0 set_speed=10.0 sections=2 cycles=10 lumps=20"

    // The next cut is still at 63 s, and then there's one every 6 s.
    carry_out(["SET speed=5"])
    wait(64s)
    expect ask("STATUS") == "OK 1\nspeed=5.0 set_speed=5.0 sections=2 cycles=15 lumps=31"
  })
}

test "the clock takes up a speed that was reached during an ADVANCE" {
  with_server("--sections 2", () => {
    carry_out(["SET speed=1"])
    wait(3s)
    carry_out(["SET speed=12", "ADVANCE 1"])
    expect ask("STATUS") == "OK 1\nspeed=12.0 set_speed=12.0 sections=2 cycles=1 lumps=3"

    // There's now a cut every 2.5 s, and not every 30 s.
    wait(21s)
    expect ask("STATUS") == "OK 1\nspeed=12.0 set_speed=12.0 sections=2 cycles=5 lumps=11"
  })
}

test "it keeps time when a cut doesn't take a whole number of milliseconds" {
  sections = each(7, 11)
  with_server("--sections {sections}", () => {
    wait(10m + 200ms)
    expect ask("STATUS").ends_with(" cycles=100 lumps={100 * sections}")
  })
}

test "with --manual, time doesn't move the machine" {
  with_server("--manual", () => {
    wait(1m)
    expect ask("STATUS").ends_with(" lumps=0")
  })
}

test "clients that act at once on a live machine lose none of each other's work" {
  with_server("--sections 2", () => {
    carry_out(["STOP 1"])
    wait(2500ms)  // The clock's first cut comes among these requests.
    requests = [
      "ADVANCE 3\nADVANCE 1",
      "SET 2.arm.on=205\nADVANCE 2",
      "SET 2.arm.off=280\nADVANCE 4",
    ]
    _ = simulate(only: [], () => tasks.map(requests, request => {
      wait(Sim.below(3) * 250ms)
      expect send(request, request) == "OK 0\nOK 0"
    }))

    wait(1s)
    expect arm_of(2) == "arm on=205.0 off=280.0"
    expect report_line(1)
      == "1 stopped lumps=11 bottles=0 slumped=0 cracked=0 diverted=11 forming=0"
  })
}

test "a command may be in any case, and one that's misused keeps the connection" {
  with_server("--manual", () => {
    expect ask("MECHANISMS please") == "ERR usage MECHANISMS"
    expect ask("  Mechanisms \r").starts_with("OK 8\n")
  })
}

test "a line that isn't a command closes the connection, and the lines after it aren't run" {
  with_server("--manual", () => {
    reply = write_bytes("stranger", "{each("HELLO", "\u{c}")}\nMECHANISMS\n", 1s)
    expect reply.bytes() == "ERR unknown\n"
    expect reply.is_closed()
  })
}

test "a blank line is answered, and the rest of the script is run" {
  end = each("\n", "\r\n")
  with_server("--manual --sections 2", () => {
    reply = write_bytes("engineer", "STATUS{end}{end}  \t{end}STOP 1{end}", 1s)
    expect reply.bytes().utf8_lossy()
      == "OK 1\nspeed=10.0 set_speed=10.0 sections=2 cycles=0 lumps=0\nOK 0\nOK 0\nOK 0\n"
    expect stopped_sections() == [1]
  })
}

test "after a blank line, one that isn't a command still closes the connection" {
  with_server("--manual --sections 2", () => {
    reply = write_bytes("stranger", "\nHELLO\nSTOP 1\n", 1s)
    expect reply.bytes().utf8_lossy() == "OK 0\nERR unknown\n"
    expect reply.is_closed()
    expect report_line(1).starts_with("1 running ")
  })
}

type Gap = space | tab

// A line of a script. A stranger is a line that isn't a command, though most of these look blank.
type Line = blank(Gaps) | advance(Gaps) | misused | refused | stranger(Gaps, Stranger)

type Gaps = List<Gap> where it.size <= 4
type Script = List<(Line, Bool)> where it.size <= 8  // The Bool says whether a line ends in CR LF.

table Stranger   | spelling: Str {
  word           | "HELLO"
  form_feed      | "\u{c}"
  vertical_tab   | "\u{b}"
  lone_return    | "\r "
  null           | "\u{0}"
  no_break_space | "\u{a0}"
}

fn spacing(gaps: Gaps) -> Text {
  gaps.map(gap => if gap is :tab { "\t" } else { " " }).join("")
}

fn Line.request_and_reply(self) -> (Text, Text) {
  match self {
    :blank(gaps) => (spacing(gaps), "OK 0")
    :advance(gaps) => ("{spacing(gaps)}ADVANCE 1{spacing(gaps)}", "OK 0")
    :misused => ("STOP", "ERR usage STOP section")
    :refused => ("SET 1.arm.on=190", "ERR collision section=1 at=190.0 arm blank_mold")
    :stranger(gaps, stranger) => ("{spacing(gaps)}{stranger.spelling}", "ERR unknown")
  }
}

test "each line of a script is answered and run, up to one that's neither blank nor a command" (
  script: Script,
) {
  var sent = "", replies = "", cycles = 0, is_closed = false
  for (line, has_return) in script {
    (request, reply) = line.request_and_reply()
    sent.add(request + if has_return { "\r\n" } else { "\n" })
    if is_closed { continue }

    replies.add("{reply}\n")
    if line is :advance(_) { cycles += 1 }
    is_closed = line is :stranger(_, _)
  }

  with_server("--manual --sections 2", () => {
    reply = write_bytes("script", sent, 1s)
    expect reply.bytes().utf8_lossy() == replies
    expect reply.is_closed() == is_closed
    expect ask("STATUS").contains(" cycles={cycles} ")
  })
}

test "a line that's too long closes the connection" {
  with_server("--manual", () => {
    reply = write_bytes("stranger", "MECHANISMS{" ".repeat(9_000)}\n", 1s)
    expect reply.bytes() == "ERR too_long\n"
    expect reply.is_closed()
  })
}

test "a shutdown doesn't wait for an idle client, or for the next cut" {
  with_server("--sections 2", () => {
    expect ask("MECHANISMS").starts_with("OK")
    since = checkpoint()
    send_sigterm()
    expect since.exit_codes() == [0]
    expect checkpoint().at - since.at < 1000
  })
}

test "a change that's refused leaves the cooling, the angles and the speed as they were" {
  command = each("SET", "CHECK", "FORECAST", "WINDOW")
  start = "{command} {each("", "speed=10.5 1.arm.on=205 2.blank_mold.cooling=50")}"
  with_server("--manual --sections 2", () => {
    expect ask("{start} 1.blow_mold.cooling=150 2.arm.on=190")
      == "ERR collision section=2 at=190.0 arm blank_mold"
    for percent in ["19.9", "300.1", "100.25"] {
      expect ask("{start} 1.blow_mold.cooling={percent}") == "ERR bad cooling"
    }

    expect ask("{start} 1.arm.cooling=100") == "ERR bad setting"
    expect answer("COOLING") == usual_cooling
    expect arm_of(1) == "arm on=200.0 off=274.0"
    expect ask("STATUS").contains(" set_speed=10.0 ")
  })
}

test "a value with a sign or an exponent is refused, and changes nothing" {
  command = each("SET", "CHECK", "FORECAST", "WINDOW")
  with_server("--manual --sections 2", () => {
    for (change, what) in [
      ("speed=+1", "speed"),
      ("speed=1e1", "speed"),
      ("speed=100E-1", "speed"),
      ("speed=11 1.blow_head.off=+5", "angle"),
      ("1.blank_mold.on=-0", "angle"),
      ("1.blow_mold.cooling=+20", "cooling"),
      ("all.blow_mold.cooling=1e2", "cooling"),
    ] {
      expect ask("{command} {change}") == "ERR bad {what}"
    }

    expect ask("STATUS").contains(" set_speed=10.0 ")
    expect answer("TIMING 1").has("blow_head on=316.0 off=60.0")
    expect answer("COOLING") == usual_cooling
  })
}

test "a value may begin with its point, or end in zeros" {
  with_server("--manual --sections 2", () => {
    carry_out(["SET speed=10.50 1.blank_mold.on=.5 1.blow_mold.cooling=100.20"])
    expect ask("STATUS").contains(" set_speed=10.5 ")
    expect answer("TIMING 1").has("blank_mold on=0.5 off=178.0")
    expect answer("COOLING")[0] == "1 blank_mold=100.0 blow_mold=100.2"
  })
}
