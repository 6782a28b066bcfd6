// Reads a line from a client as a command.
import unicode

pub type Command = nothing_typed | join(name: Text) | host(key: Text) | quit

pub type BadLine = unprintable | unknown_command | usage(Text)

pub BadLine is Shown {
  fn text(self) -> Text {
    match self {
      :unprintable => "a line has to be UTF-8 text with no control characters"
      :unknown_command => "that isn't a command"
      :usage(form) => "the form is: {form}"
    }
  }
}

pub fn parse(bytes: [u8]) -> Command {
  line = (bytes.utf8() else fail BadLine.unprintable).replace("\t", " ")

  // Parts of a line are shown to others, whose terminals would obey a control character.
  if line.chars.any(char => char.is_unsafe_to_print()) { fail BadLine.unprintable }

  (verb, after_verb) = unicode.trim(line).cut(' ')
  rest = (after_verb else "").trim()
  match (verb.lower_ascii()[..], rest.words().list()) {
    ("", _) => :nothing_typed
    ("join", [name]) => :join(name)
    ("join", _) => fail BadLine.usage("join NAME")
    ("host", []) => fail BadLine.usage("host KEY")
    ("host", _) => :host(rest)
    ("quit", []) => :quit
    else => fail BadLine.unknown_command
  }
}

expect parse(" JOIN\tAnn ") == :join("Ann")
expect parse("join") fails :usage(_)
expect parse("join \u{1b}[2J") fails :unprintable
expect parse([0xff]) fails :unprintable
