// SWAB, and how it meets STOP and START.
import tasks
import server/scenarios { wait }
import ../main { with_server }
import ./actions { Actions }
import ./engineer { all_that_shows, answer, ask, carry_out, report_line, send, stopped_sections }

with scenarios

test "SWAB diverts a section's next lumps, and then it takes glass again by itself" {
  with_server("--manual --sections 2", () => {
    carry_out(["ADVANCE 100", "SWAB 1 3"])
    expect report_line(1)
      == "1 swabbing lumps=100 bottles=99 slumped=0 cracked=0 diverted=0 forming=1"

    carry_out(["ADVANCE 2"])
    expect report_line(1)
      == "1 swabbing lumps=102 bottles=100 slumped=0 cracked=0 diverted=2 forming=0"

    carry_out(["ADVANCE 1"])
    expect report_line(1)
      == "1 running lumps=103 bottles=100 slumped=0 cracked=0 diverted=3 forming=0"

    carry_out(["ADVANCE 10"])
    expect answer("REPORT") == [
      "1 running lumps=113 bottles=109 slumped=0 cracked=0 diverted=3 forming=1",
      "2 running lumps=113 bottles=111 slumped=0 cracked=0 diverted=0 forming=2",
      "total lumps=226 bottles=220 slumped=0 cracked=0 diverted=3 forming=3",
    ]
  })
}

test "a section may still hold glass for as long as it shows as swabbing" {
  with_server("--manual --sections 2", () => {
    carry_out(["ADVANCE 100", "SWAB 1 1"])
    expect report_line(1)
      == "1 swabbing lumps=100 bottles=99 slumped=0 cracked=0 diverted=0 forming=1"

    carry_out(["ADVANCE 1"])
    expect report_line(1)
      == "1 running lumps=101 bottles=100 slumped=0 cracked=0 diverted=1 forming=0"
  })
}

test "a swab ends by the clock, with no ADVANCE" {
  with_server("--sections 2", () => {
    carry_out(["SWAB 1 3"])
    wait(14s)  // Section 1's turns come at 3 s, 9 s and 15 s.
    expect report_line(1) == "1 swabbing lumps=2 bottles=0 slumped=0 cracked=0 diverted=2 forming=0"

    wait(8s)
    expect report_line(1) == "1 running lumps=4 bottles=0 slumped=0 cracked=0 diverted=3 forming=1"
  })
}

test "ADVANCE uses up a swab, even when the machine runs by the clock" {
  with_server("--sections 2", () => {
    carry_out(["SWAB 1 20", "ADVANCE 21"])  // The clock's first cut isn't until 3 s.
    expect report_line(1)
      == "1 running lumps=21 bottles=0 slumped=0 cracked=0 diverted=20 forming=1"
  })
}

test "the molds cool during a long swab, and crack the next bottles" {
  with_server("--manual --sections 2", () => {
    carry_out(["ADVANCE 100", "SWAB 2 20", "ADVANCE 20"])
    expect answer("HEAT")[1].starts_with("2 blank_mold_c=274 blow_mold_c=303 ")

    carry_out(["ADVANCE 30"])
    expect report_line(2)
      == "2 running lumps=150 bottles=125 slumped=0 cracked=3 diverted=20 forming=2"
  })
}

test "a second SWAB replaces the number still to be skipped" {
  with_server("--manual --sections 2", () => {
    carry_out(["SWAB 1 5", "ADVANCE 2", "SWAB 1 1", "ADVANCE 4"])
    expect report_line(1) == "1 running lumps=6 bottles=2 slumped=0 cracked=0 diverted=3 forming=1"
  })
}

test "START ends a swab early" {
  with_server("--manual --sections 2", () => {
    carry_out(["SWAB 1 10", "ADVANCE 2", "START 1"])
    expect report_line(1) == "1 running lumps=2 bottles=0 slumped=0 cracked=0 diverted=2 forming=0"

    carry_out(["ADVANCE 4"])
    expect report_line(1) == "1 running lumps=6 bottles=3 slumped=0 cracked=0 diverted=2 forming=1"
  })
}

test "a new speed and cooling are taken up during a swab" {
  with_server("--manual --sections 2", () => {
    change = "SET speed=11 2.blank_mold.cooling=20 2.blow_mold.cooling=20"
    carry_out(["ADVANCE 100", "SWAB 2 20", change, "ADVANCE 20"])
    expect answer("HEAT")[1].starts_with("2 blank_mold_c=391 blow_mold_c=434 ")
    expect answer("STATUS")[0].starts_with("speed=11.0 ")
    expect report_line(2)
      == "2 running lumps=120 bottles=100 slumped=0 cracked=0 diverted=20 forming=0"
  })
}

test "a SWAB that's misused says how, with a bad section first, and swabs nothing" {
  with_server("--manual --sections 2", () => {
    for words in ["1 0", "1 21", "1 2.5"] { expect ask("SWAB {words}") == "ERR bad lumps" }
    for words in ["3 2", "all 2", "3 0"] { expect ask("SWAB {words}") == "ERR bad section" }
    for words in ["", "1", "1 2 3"] { expect ask("SWAB {words}") == "ERR usage SWAB section lumps" }
    for section in 1..=2 {
      expect report_line(section).starts_with("{section} running ")
    }
  })
}

// ## Swabs and stops

test "a stopped section can't be swabbed, and gets no glass until START" {
  (section, other) = each((1, 2), (2, 1))
  is_stopped_in_a_swab = each(false, true)
  swab = "SWAB {section} {each(1, 2, 3, 5, 20)}"
  with_server("--manual --sections 2", () => {
    if is_stopped_in_a_swab { carry_out([swab]) }
    carry_out(["STOP {section}"])
    expect ask(swab) == "ERR stopped section={section}"
    expect ask("SWAB {section} 0") == "ERR bad lumps"
    expect ask("SWAB {section}") == "ERR usage SWAB section lumps"
    expect stopped_sections() == [section]

    carry_out(["SWAB {other} 1", "ADVANCE 5"])
    expect report_line(section)
      == "{section} stopped lumps=5 bottles=0 slumped=0 cracked=0 diverted=5 forming=0"

    carry_out(["START {section}", "ADVANCE 1"])
    expect report_line(section)
      == "{section} running lumps=6 bottles=0 slumped=0 cracked=0 diverted=5 forming=1"
  })
}

test "a section that refused a SWAB takes one after START" {
  with_server("--manual --sections 2", () => {
    carry_out(["STOP 1"])
    expect ask("SWAB 1 3") == "ERR stopped section=1"

    carry_out(["ADVANCE 5", "START 1", "SWAB 1 3", "ADVANCE 5"])
    expect report_line(1) == "1 running lumps=10 bottles=1 slumped=0 cracked=0 diverted=8 forming=1"
  })
}

// `skips` and `is_stopped` are what an engineer would believe of each section, from the replies.
test "whatever was done before, a SWAB that's OK has started, and only START ends a stop" (
  actions: Actions,
) {
  with_server("--manual --sections 2", () => {
    var skips = [0, 0], is_stopped = [false, false]
    for action in actions {
      shown = all_that_shows()
      reply = ask(action.request())
      if action is :swab(at, _) {
        expect (reply == "ERR stopped section={at}") == is_stopped[at - 1]
      }

      if reply != "OK 0" {
        expect all_that_shows() == shown
        continue
      }

      match action {
        :stop(at) | :start(at) => {
          is_stopped[at - 1] = action is :stop(_)
          skips[at - 1] = 0
        }
        :swab(at, lumps) => skips[at - 1] = lumps
        :advance(cycles) => for edit left in skips { left = max(left - cycles, 0) }
        :set(_) => {}
      }

      for at in 0..2 {
        expect report_line(at + 1).contains(" swabbing ") == (skips[at] > 0)
        expect report_line(at + 1).contains(" stopped ") == is_stopped[at]
      }
    }
  })
}

test "when clients swab, stop and advance at once, the stop holds and the swab is exact" {
  with_server("--manual --sections 2", () => {
    requests = ["SWAB 1 2", "STOP 1", "SWAB 2 3", "ADVANCE 2"]
    replies = simulate(only: [], () => tasks.map(requests, request => send(request, request)))
    expect replies[0] is "OK 0" | "ERR stopped section=1"  // The STOP may have come first.
    expect replies[1..].all(reply => reply == "OK 0")

    carry_out(["ADVANCE 10"])
    expect stopped_sections() == [1]
    expect report_line(2) == "2 running lumps=12 bottles=7 slumped=0 cracked=0 diverted=3 forming=2"
  })
}
