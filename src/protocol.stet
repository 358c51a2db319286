// Parses a line into a request.

pub type Request = colors

pub type ParseError = unknown_command | bad_arguments(usage: Text)

pub fn parse(line: [u8]) -> Request fails ParseError {
  text = (line.utf8() else fail ParseError.unknown_command).lower_ascii()
  words = text.words().list()
  verb = Verb.from_name(words.first() else "") else fail ParseError.unknown_command
  parse_arguments(verb, words[1..]) else fail ParseError.bad_arguments(verb.usage)
}

table Verb | usage: Str {
  colors   | "COLORS"
}

fn parse_arguments(verb: Verb, arguments: [Str]) -> Request? {
  match (verb, arguments) {
    (:colors, []) => :colors
    else => none
  }
}
