fn parse_line(line: Str) -> Command { parse(line, 6) }

test "a change lists its edits in order" {
  expect parse_line("SET speed=10.5 all.arm.on=0 6.Takeout.OFF=359.9") == :set([
    :speed(10.5),
    :angle(:every_section, timing.on(:arm), 0),
    :angle(:section(5), timing.off(:takeout), 359.9),
  ])
}

test "a number that's out of range or too precise is refused, and not rounded" {
  angle = each("360", "-0.1", "12.34", "", "x", "nan", "99999999999999999999")
  expect parse_line("SET 1.arm.on={angle}") fails :bad(:angle)
  expect parse_line("SET speed={each("0", "0.9", "60.1", "10.05")}") fails :bad(:speed)
  expect parse_line("ADVANCE {each("0", "1001", "1.5")}") fails :bad(:cycles)
}

test "a cooling is from 20 to 300, with one decimal place at most" {
  expect parse_line("SET all.blank_mold.cooling=20 6.Blow_Mold.COOLING=300.0")
    == :set([:cooling(:every_section, :blank_mold, 20), :cooling(:section(5), :blow_mold, 300)])

  percent = each("19.9", "300.1", "100.25", "-100", "", "100%")
  expect parse_line("SET 1.blow_mold.cooling={percent}") fails :bad(:cooling)
}

test "only a mold of a section has a cooling" {
  name = each("1.arm.cooling", "blow_mold.cooling", "1.cooling", "cooling")
  expect parse_line("SET {name}={each(100, 19)}") fails :bad(:setting)
  expect parse_line("SET 7.blow_mold.cooling=100") fails :bad(:section)
}

test "a section has to exist" {
  section = each("0", "7", "-1", "x", "99999999999999999999")
  expect parse_line("{each("TIMING", "CLEARANCES", "STOP", "START")} {section}") fails :bad(
    :section
  )
  expect parse_line("CHECK {section}.arm.on=200") fails :bad(:section)
}

test "a swab skips a whole number of lumps from 1 to 20" {
  expect parse_line("SWAB 1 1") == :swab(0, 1)
  expect parse_line("swab 6 20") == :swab(5, 20)

  lumps = each("0", "21", "-1", "3.0", "x", "99999999999999999999")
  expect parse_line("SWAB 1 {lumps}") fails :bad(:lumps)
}

test "a setting has to exist, and to have a value" {
  word = each("speed", "arm.on=1", "1.leg.on=1", "1.arm.up=1", "1.arm.on.off=1", "=")
  expect parse_line("SET speed=10 {word}") fails :bad(:setting)
  expect parse_line("SET") fails :usage("SET setting=value ...")
}

test "no line makes the parser panic" (start: Text, rest: List<u8>) {
  _ = parse(concat([each("", "SET ", "SET 1.arm.on="), start, rest]), 6) catch _ { return }
}
