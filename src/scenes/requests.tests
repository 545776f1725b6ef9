// How requests are read: their words, their values, and the lines that they come in.
import server/scenarios { close, wait, write_bytes }
import ../main { with_server }
import ./engineer { answer, ask, carry_out, report_line, stopped_sections, usual_cooling }

with scenarios

test "a command may be in any case, and one that's misused keeps the connection" {
  with_server("--manual", () => {
    expect ask("MECHANISMS please") == "ERR usage MECHANISMS"
    expect ask("  Mechanisms \r").starts_with("OK 8\n")
  })
}

test "a value with a sign or an exponent is refused, and changes nothing" {
  command = each("SET", "CHECK", "FORECAST", "WINDOW")
  with_server("--manual --sections 2", () => {
    for (change, what) in [
      ("speed=+1", "speed"),
      ("speed=1e1", "speed"),
      ("speed=100E-1", "speed"),
      ("speed=11 1.blow_head.off=+5", "angle"),
      ("1.blank_mold.on=-0", "angle"),
      ("1.blow_mold.cooling=+20", "cooling"),
      ("all.blow_mold.cooling=1e2", "cooling"),
    ] {
      expect ask("{command} {change}") == "ERR bad {what}"
    }

    expect ask("STATUS").contains(" set_speed=10.0 ")
    expect answer("TIMING 1").has("blow_head on=316.0 off=60.0")
    expect answer("COOLING") == usual_cooling
  })
}

test "a value may begin with its point, or end in zeros" {
  with_server("--manual --sections 2", () => {
    carry_out(["SET speed=10.50 1.blank_mold.on=.5 1.blow_mold.cooling=100.20"])
    expect ask("STATUS").contains(" set_speed=10.5 ")
    expect answer("TIMING 1").has("blank_mold on=0.5 off=178.0")
    expect answer("COOLING")[0] == "1 blank_mold=100.0 blow_mold=100.2"
  })
}

test "a change is refused for the first thing in it that's bad, ahead of any collision" {
  with_server("--manual --sections 2", () => {
    expect ask("SET speed=0 3.arm.on=200") == "ERR bad speed"
    expect ask("SET 3.arm.on=200 speed=0") == "ERR bad section"
    expect ask("SET 3.leg.on=400") == "ERR bad section"
    expect ask("SET 1.leg.on=400") == "ERR bad setting"
    expect ask("SET 1.arm.on=190 speed=0") == "ERR bad speed"
  })
}

// ## Lines

test "a line that isn't a command closes the connection, and the lines after it aren't run" {
  with_server("--manual", () => {
    reply = write_bytes("stranger", "{each("HELLO", "\u{c}")}\nMECHANISMS\n", 1s)
    expect reply.bytes() == "ERR unknown\n"
    expect reply.is_closed()
  })
}

test "a line that's too long closes the connection" {
  with_server("--manual", () => {
    reply = write_bytes("stranger", "MECHANISMS{" ".repeat(9_000)}\n", 1s)
    expect reply.bytes() == "ERR too_long\n"
    expect reply.is_closed()
  })
}

test "a line of 8,192 bytes is run, and one of 8,193 isn't" {
  with_server("--manual --sections 2", () => {
    carry_out(["STOP 1".pad_end(8_192)])
    reply = write_bytes("stranger", "STOP 2".pad_end(8_193) + "\n", 1s)
    expect reply.bytes() == "ERR too_long\n"
    expect reply.is_closed()
    expect report_line(1).starts_with("1 stopped ") and report_line(2).starts_with("2 running ")
  })
}

test "a line that isn't UTF-8 closes the connection, even if it begins as a command" {
  with_server("--manual --sections 2", () => {
    reply = write_bytes("stranger", concat(["STOP 1 ", [0xFF], "\nSTOP 2\n"]), 1s)
    expect reply.bytes() == "ERR unknown\n"
    expect reply.is_closed()
    expect report_line(1).starts_with("1 running ") and report_line(2).starts_with("2 running ")
  })
}

// A scene can't close just one side of a connection, so test/run.stet tries that.
test "a line that the client leaves without its line feed isn't run" {
  with_server("--manual --sections 2", () => {
    expect write_bytes("leaver", "SET speed=1", 1s).bytes().is_empty()
    close("leaver")
    wait(1s)
    expect ask("STATUS").contains(" set_speed=10.0 ")
  })
}

test "a blank line is answered, and the rest of the script is run" {
  end = each("\n", "\r\n")
  with_server("--manual --sections 2", () => {
    reply = write_bytes("engineer", "STATUS{end}{end}  \t{end}STOP 1{end}", 1s)
    expect reply.bytes().utf8_lossy()
      == "OK 1\nspeed=10.0 set_speed=10.0 sections=2 cycles=0 lumps=0\nOK 0\nOK 0\nOK 0\n"
    expect stopped_sections() == [1]
  })
}

test "after a blank line, one that isn't a command still closes the connection" {
  with_server("--manual --sections 2", () => {
    reply = write_bytes("stranger", "\nHELLO\nSTOP 1\n", 1s)
    expect reply.bytes().utf8_lossy() == "OK 0\nERR unknown\n"
    expect reply.is_closed()
    expect report_line(1).starts_with("1 running ")
  })
}

// ## Random scripts

type Gap = space | tab

// A line of a script. A stranger is a line that isn't a command, though most of these look blank.
type Line = blank(Gaps) | advance(Gaps) | misused | refused | stranger(Gaps, Stranger)

type Gaps = List<Gap> where it.size <= 4
type Script = List<(Line, Bool)> where it.size <= 8  // The Bool says whether a line ends in CR LF.

table Stranger   | spelling: Str {
  word           | "HELLO"
  form_feed      | "\u{c}"
  vertical_tab   | "\u{b}"
  lone_return    | "\r "
  null           | "\u{0}"
  no_break_space | "\u{a0}"
}

fn spacing(gaps: Gaps) -> Text {
  gaps.map(gap => if gap is :tab { "\t" } else { " " }).join("")
}

fn Line.request_and_reply(self) -> (Text, Text) {
  match self {
    :blank(gaps) => (spacing(gaps), "OK 0")
    :advance(gaps) => ("{spacing(gaps)}ADVANCE 1{spacing(gaps)}", "OK 0")
    :misused => ("STOP", "ERR usage STOP section")
    :refused => ("SET 1.arm.on=190", "ERR collision section=1 at=190.0 arm blank_mold")
    :stranger(gaps, stranger) => ("{spacing(gaps)}{stranger.spelling}", "ERR unknown")
  }
}

test "each line of a script is answered and run, up to one that's neither blank nor a command" (
  script: Script,
) {
  var sent = "", replies = "", cycles = 0, is_closed = false
  for (line, has_return) in script {
    (request, reply) = line.request_and_reply()
    sent.add(request + if has_return { "\r\n" } else { "\n" })
    if is_closed { continue }

    replies.add("{reply}\n")
    if line is :advance(_) { cycles += 1 }
    is_closed = line is :stranger(_, _)
  }

  with_server("--manual --sections 2", () => {
    reply = write_bytes("script", sent, 1s)
    expect reply.bytes().utf8_lossy() == replies
    expect reply.is_closed() == is_closed
    expect ask("STATUS").contains(" cycles={cycles} ")
  })
}
