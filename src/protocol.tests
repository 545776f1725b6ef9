fn parse_line(line: Str) -> Command { parse(line, 6) }

test "a change lists its edits in order" {
  expect parse_line("SET speed=10.5 all.arm.on=0 6.Takeout.OFF=359.9") == :set([
    :speed(10.5),
    :angle(:every_section, timing.on(:arm), 0),
    :angle(:section(5), timing.off(:takeout), 359.9),
  ])
}

test "a number that's out of range or too precise is refused, and not rounded" {
  angle = each("360", "-0.1", "12.34", "", "x", "nan", "99999999999999999999")
  expect parse_line("SET 1.arm.on={angle}") fails :bad(:angle)
  expect parse_line("SET speed={each("0", "0.9", "60.1", "10.05")}") fails :bad(:speed)
  expect parse_line("ADVANCE {each("0", "1001", "1.5")}") fails :bad(:cycles)
}

test "a cooling is from 20 to 300, with one decimal place at most" {
  expect parse_line("SET all.blank_mold.cooling=20 6.Blow_Mold.COOLING=300.0")
    == :set([:cooling(:every_section, :blank_mold, 20), :cooling(:section(5), :blow_mold, 300)])

  percent = each("19.9", "300.1", "100.25", "-100", "", "100%")
  expect parse_line("SET 1.blow_mold.cooling={percent}") fails :bad(:cooling)
}

test "only a mold of a section has a cooling" {
  name = each("1.arm.cooling", "blow_mold.cooling", "1.cooling", "cooling")
  expect parse_line("SET {name}={each(100, 19)}") fails :bad(:setting)
  expect parse_line("SET 7.blow_mold.cooling=100") fails :bad(:section)
}

test "a section that a request names has to exist" {
  section = each("0", "7", "-1", "x", "99999999999999999999")
  expect parse_line("{each("TIMING", "CLEARANCES", "STOP", "START")} {section}") fails :bad(
    :section
  )
  expect parse_line("CHECK {section}.arm.on=200") fails :bad(:section)
}

test "a swab skips a whole number of lumps from 1 to 20" {
  expect parse_line("SWAB 1 1") == :swab(0, 1)
  expect parse_line("swab 6 20") == :swab(5, 20)

  lumps = each("0", "21", "-1", "3.0", "x", "99999999999999999999")
  expect parse_line("SWAB 1 {lumps}") fails :bad(:lumps)
}

test "a setting has to exist, and to have a value" {
  word = each("speed", "arm.on=1", "1.leg.on=1", "1.arm.up=1", "1.arm.on.off=1", "=")
  expect parse_line("SET speed=10 {word}") fails :bad(:setting)
  expect parse_line("SET") fails :usage("SET setting=value ...")
}

test "no line makes the parser panic" (start: Text, rest: List<u8>) {
  _ = parse(concat([each("", "SET ", "SET 1.arm.on="), start, rest]), 6) catch _ { return }
}

// ## Numbers

// The tenths that a word spells, if it's digits with at most one point, and isn't too precise or
// far too large. This reads it a digit at a time, and shares nothing with the parser.
fn plain_tenths(word: Str) -> Int? {
  (whole, after_point) = word.cut('.')
  fraction = after_point else ""
  if whole.is_empty() and fraction.is_empty() { return none }

  var tenths = 0
  for at, byte in concat([whole, fraction, "0"]) {
    digit = try "0123456789".find(byte)
    if at <= whole.size { tenths = tenths * 10 + digit } else if digit != 0 { return none }
    if tenths > 1_000_000 { return none }
  }

  tenths
}

// Each place where a request has a number, which goes at the `#`. The range is in tenths.
table Slot | request: Str                     | lowest: Int | highest: Int | has_point: Bool {
  speed    | "SET speed=#"                    | 10          | 600          | true
  angle    | "CHECK 1.arm.on=#"               | 0           | 3_599        | true
  cooling  | "WINDOW all.blow_mold.cooling=#" | 200         | 3_000        | true
  section  | "STOP #"                         | 10          | 60           | false
  lumps    | "SWAB 1 #"                       | 10          | 200          | false
  cycles   | "ADVANCE #"                      | 10          | 10_000       | false
}

// The tenths that the parser takes a word for, or none if it refuses it with this slot's error.
fn Slot.parsed_tenths(self, word: Str) -> Int? {
  command = parse_line(@request.replace("#", word)) catch e {
    expect e is :bad(what) and what.name == @name
    return none
  }

  match command {
    :set([:speed(speed)]) => speed.units
    :check([:angle(_, _, angle)]) => angle.units
    :window([:cooling(_, _, percent)]) => percent.units
    :stop(section) => (section + 1) * 10
    :swab(_, lumps) => lumps * 10
    :advance(cycles) => cycles * 10
    else => panic("no slot gives {command}")
  }
}

fn Slot.allowed_tenths(self, word: Str) -> Int? {
  tenths = try plain_tenths(word)
  if @lowest <= tenths <= @highest and (@has_point or not word.has('.')) { tenths } else { none }
}

fn Slot.misread(self, words: [Text]) -> List<Text> {
  words.filter(word => @parsed_tenths(word) != @allowed_tenths(word))
}

test "every short number is taken as the plain number that was written, or refused" {
  slot = each(Slot.all)
  var words: List<Text> = [""]
  for _ in 0..5 {
    words = words.flat_map(word => "0129.+-E_,x".char_list().map(next => "{word}{next}"))
    expect slot.misread(words) == []
  }
}

test "a number that's long, or has any other character in it, is taken as written or refused" (
  slot: Slot,
  other: Char,
) {
  if other is ' ' | '\t' | '\n' | '\r' | '\u{c}' { return }  // These would end the word.

  zeros = "0".repeat(4_000)
  words: List<Text> = [
    "{other}20",
    "2{other}0",
    "20{other}",
    "{zeros}20.{zeros}",
    "20.{zeros}1",
    "2{zeros}",
    "18446744073709551636",  // 2⁶⁴ + 20
  ]
  expect slot.misread(words) == []
}
