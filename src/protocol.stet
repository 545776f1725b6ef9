// Parses a line into a command. README.md lists the commands.

pub type Command = mechanisms

pub type ParseError =
  | unknown  // The line doesn't begin with a command.
  | usage(form: Text)

// How each command is written.
const forms: List<Text> = ["MECHANISMS"]

pub fn parse(line: [u8]) -> Command {
  text = (line.utf8() else fail ParseError.unknown).lower_ascii()
  match text.words().list()[..] {
    ["mechanisms"] => :mechanisms
    [word, ..] => fail ParseError.usage(form_of(word) else fail ParseError.unknown)
    [] => fail ParseError.unknown
  }
}

fn form_of(word: Str) -> Text? {
  forms.first_where(form => form.cut(' ').0.equals_no_case_ascii(word))
}
