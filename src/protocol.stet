// Parses a line into a command. README.md lists the commands.
import ./cycle { Angle, Speed, Tenths }
import ./heat { Mold, Percent }
import ./mechanisms { Mechanism }
import ./section { Skips }
import ./setup { Edit, Scope, SectionCount }
import ./timing { Edge, Event }

// Other clients wait during an ADVANCE, so a longer run takes several.
pub type Cycles = Int where 1 <= it <= 1_000

pub type Command =
  | nothing  // a blank line
  | mechanisms
  | timing(section: Size)
  | clearances(section: Size)
  | limit
  | status
  | report
  | heat
  | cooling
  | check(List<Edit>)
  | set(List<Edit>)
  | forecast(List<Edit>)
  | window(List<Edit>)
  | stop(section: Size)
  | start(section: Size)
  | swab(section: Size, lumps: Skips)
  | advance(Cycles)

pub type Expected = section | setting | angle | speed | cooling | lumps | cycles

pub type ParseError =
  | unknown  // The line doesn't begin with a command.
  | usage(form: Text)
  | bad(Expected)

// How each command is written.
const forms: List<Text> = [
  "MECHANISMS",
  "TIMING section",
  "CLEARANCES section",
  "LIMIT",
  "STATUS",
  "REPORT",
  "HEAT",
  "COOLING",
  "CHECK setting=value ...",
  "SET setting=value ...",
  "FORECAST [setting=value ...]",
  "WINDOW [setting=value ...]",
  "STOP section",
  "START section",
  "SWAB section lumps",
  "ADVANCE cycles",
]

// Every section in the result is one that the machine has.
pub fn parse(line: [u8], sections: SectionCount) -> Command {
  if line.all(byte => byte is ' ' | '\t') { return :nothing }

  text = (line.utf8() else fail ParseError.unknown).lower_ascii()
  words = text.words().list()
  match words[..] {
    ["mechanisms"] => :mechanisms
    ["timing", section] => :timing(parse_section(section, sections))
    ["clearances", section] => :clearances(parse_section(section, sections))
    ["limit"] => :limit
    ["status"] => :status
    ["report"] => :report
    ["heat"] => :heat
    ["cooling"] => :cooling
    ["check", _, ..] => :check(parse_edits(words[1..], sections))
    ["set", _, ..] => :set(parse_edits(words[1..], sections))
    ["forecast", ..] => :forecast(parse_edits(words[1..], sections))
    ["window", ..] => :window(parse_edits(words[1..], sections))
    ["stop", section] => :stop(parse_section(section, sections))
    ["start", section] => :start(parse_section(section, sections))
    ["swab", section, lumps] =>
      :swab(parse_section(section, sections), parse_skips(lumps) else fail ParseError.bad(:lumps))
    ["advance", cycles] => :advance(parse_cycles(cycles) else fail ParseError.bad(:cycles))
    [word, ..] => fail ParseError.usage(form_of(word) else fail ParseError.unknown)
    [] => fail ParseError.unknown
  }
}

fn form_of(word: Str) -> Text? {
  forms.first_where(form => form.cut(' ').0.equals_no_case_ascii(word))
}

fn parse_edits(words: [Str], sections: SectionCount) -> List<Edit> {
  words.map(word => parse_edit(word, sections))
}

// Reads a word such as `speed=10.5`, `2.arm.on=205` or `all.blow_mold.cooling=150`.
fn parse_edit(word: Str, sections: SectionCount) -> Edit {
  (name, some(value)) = word.cut('=') else fail ParseError.bad(:setting)
  match name.split('.').list()[..] {
    ["speed"] => :speed(parse_speed(value) else fail ParseError.bad(:speed))
    [scope, mold, "cooling"] => :cooling(
      parse_scope(scope, sections),
      Mold.from_name(mold) else fail ParseError.bad(:setting),
      parse_percent(value) else fail ParseError.bad(:cooling),
    )
    [scope, mechanism, edge] => :angle(
      parse_scope(scope, sections),
      parse_event(mechanism, edge) else fail ParseError.bad(:setting),
      parse_angle(value) else fail ParseError.bad(:angle),
    )
    else => fail ParseError.bad(:setting)
  }
}

fn parse_scope(word: Str, sections: SectionCount) -> Scope {
  if word == "all" { :every_section } else { :section(parse_section(word, sections)) }
}

// Engineers number the sections from 1.
fn parse_section(word: Str, sections: SectionCount) -> Size {
  number = word.parse_digits(10) else fail ParseError.bad(:section)
  if not (1 <= number <= sections) { fail ParseError.bad(:section) }
  number - 1
}

fn parse_event(mechanism: Str, edge: Str) -> Event? {
  Event { mechanism: try Mechanism.from_name(mechanism), edge: try Edge.from_name(edge) }
}

fn parse_skips(word: Str) -> Skips? { Skips.of(try word.parse_digits(10)) }
fn parse_cycles(word: Str) -> Cycles? { Cycles.of(try word.parse_digits(10)) }
fn parse_speed(word: Str) -> Speed? { Speed.of(try parse_tenths(word)) }
fn parse_angle(word: Str) -> Angle? { Angle.of(try parse_tenths(word)) }
fn parse_percent(word: Str) -> Percent? { Percent.of(try parse_tenths(word)) }

// `read` alone would also take a sign or an exponent, and whoever writes `+1` means one more.
fn parse_tenths(word: Str) -> Tenths? {
  if word.bytes.all(byte => byte is '0'..='9' | '.') { Tenths.read(word) } else { none }
}
