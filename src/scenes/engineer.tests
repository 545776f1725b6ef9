// What an engineer does in the scenes: sends requests, and reads what the replies show.
import server/scenarios { write_bytes }
import ../cycle { Angle }
import ../timing { Event }

// Sends a request on the named connection, which stays open, and returns the reply.
pub fn send(connection: Str, request: Str) -> Text {
  write_bytes(connection, "{request}\n", 1s).bytes().utf8_lossy().trim_end()
}

pub fn ask(request: Str) -> Text { send("engineer", request) }

// The lines of a reply that's OK.
pub fn answer(request: Str) -> List<Text> {
  lines = ask(request).lines().map(line => copy line)
  expect lines[0] == "OK {lines.size - 1}"
  copy lines[1..]
}

// Sends each request in turn, and expects it to be accepted.
pub fn carry_out(requests: [Str]) {
  for request in requests { expect ask(request) == "OK 0" }
}

// ## Reading the machine

// The number after `name=` in a line.
pub fn field(line: Str, name: Str) -> F64 {
  word = line.words().first_where(word => word.starts_with("{name}=")) else panic("no {name}")
  word[name.size + 1..].to_float() else panic("{name} isn't a number")
}

// The line of TIMING that's about the arm.
pub fn arm_of(section: Int) -> Text { ask("TIMING {section}").lines()[5] }

// A line of REPORT. The total comes after the last section.
pub fn report_line(number: Int) -> Text { ask("REPORT").lines()[number] }

pub fn stopped_sections() -> List<Int> {
  report = ask("REPORT")
  report.lines().filter_map(line => try line.cut_text(" stopped ").0.to_int())
}

pub const usual_cooling: List<Text> = [
  "1 blank_mold=100.0 blow_mold=100.0",
  "2 blank_mold=100.0 blow_mold=100.0",
]

pub fn all_that_shows() -> List<Text> {
  ["STATUS", "REPORT", "HEAT", "COOLING", "TIMING 1", "TIMING 2"].map(request => ask(request))
}

// ## Setting it up

// The settings that give a section these angles.
pub fn angle_words(section: Int, angles: [(Event, Angle)]) -> Text {
  angles
    .map(((event, angle)) => "{section}.{event.mechanism.name}.{event.edge.name}={angle}")
    .join(" ")
}

// Section 2 runs for 100 cycles, and then stands for 100 with the least cooling.
pub fn stand_warm() {
  carry_out([
    "ADVANCE 100",
    "STOP 2",
    "SET 2.blank_mold.cooling=20 2.blow_mold.cooling=20",
    "ADVANCE 100",
  ])
}
