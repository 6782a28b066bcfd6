// Reads a line from a client as a command.
import unicode
import ./seals { Sealed }

pub type Command =
  | nothing_typed
  | join(name: Text)
  | rejoin(name: Text, code: Text)
  | host(key: Text)
  | answer(Sealed)
  | for_host(HostCommand)
  | status
  | scores
  | rounds
  | results(round_number: Int)
  | card(name: Text?)  // With no name, it's the sender's own.
  | help
  | units
  | quit

pub type HostCommand =
  | ask(question: Text, truth: Sealed)
  | close
  | cancel
  | reveal_round
  | correct(round_number: Int, truth: Sealed)
  | strike(round_number: Int)
  | restore(round_number: Int)

pub type BadLine = unprintable | unknown_command | usage(Text)

pub BadLine is Shown {
  fn text(self) -> Text {
    match self {
      :unprintable => "a line has to be UTF-8 text with no control characters"
      :unknown_command => "that isn't a command; for a list, type: help"
      :usage(form) => "the form is: {form}"
    }
  }
}

// Whether the question is what's before the only `=`, and the true value is all that's after it.
spec fn asks(text: Str, question: Str, truth: Sealed) -> Bool {
  text.parts('=') is [before, after] and question == before.trim() and truth.is_reading_of(after)
}

// Likewise, whether the round's number is what's before it.
spec fn corrects(text: Str, number: Int, truth: Sealed) -> Bool {
  text.parts('=') is [before, after]
    and before.trim().parse_digits(10) == number
    and truth.is_reading_of(after)
}

// Whether the line has this command's word, and its value, key or number. It leaves out names and
// codes.
spec fn Command.is_typed_in(self, line: Str) -> Bool {
  (first, after) = line.cut(' ')
  verb = first.lower_ascii()
  rest = (after else "").trim()
  match self {
    :answer(guess) => guess.is_reading_of(line) or (verb == "answer" and guess.is_reading_of(rest))
    :for_host(:ask(question, truth)) => verb == "ask" and asks(rest, question, truth)
    :for_host(:close) => verb == "close"
    :for_host(:cancel) => verb == "cancel"
    :for_host(:reveal_round) => verb == "reveal"
    :for_host(:correct(number, truth)) => verb == "correct" and corrects(rest, number, truth)
    :for_host(:strike(number)) => verb == "strike" and rest.parse_digits(10) == number
    :for_host(:restore(number)) => verb == "restore" and rest.parse_digits(10) == number
    :host(key) => verb == "host" and key == rest
    :card(_) => verb == "card"
    :join(_) => verb == "join"
    :rejoin(_, _) => verb == "rejoin"
    :results(number) => verb == "results" and rest.parse_digits(10) == number
    :rounds => verb == "rounds"
    :nothing_typed | :status | :scores | :help | :units | :quit => true
  }
}

pub fn parse(bytes: [u8]) -> Command {
  claim if succeeds { result.is_typed_in(clean(bytes)) }

  trimmed = clean(bytes)
  if trimmed.get(0) is some('0'..='9' | '.' | '+' | '-') { return :answer(Sealed.parse(trimmed)) }

  (verb, after_verb) = trimmed.cut(' ')
  rest = (after_verb else "").trim()
  match (verb.lower_ascii()[..], rest.words().list()) {
    ("", _) => :nothing_typed
    ("join", [name]) => :join(name)
    ("rejoin", [name, code]) => :rejoin(name, code)
    ("rejoin", _) => fail BadLine.usage("rejoin NAME CODE")
    ("join", _) => fail BadLine.usage("join NAME, where NAME is one word")
    ("host", []) => fail BadLine.usage("host KEY")
    ("host", _) => :host(rest)
    ("answer", _) => :answer(Sealed.parse(rest))
    ("ask", _) => :for_host(parse_question(rest))
    ("close", []) => :for_host(:close)
    ("cancel", []) => :for_host(:cancel)
    ("reveal", []) => :for_host(:reveal_round)
    ("correct", _) => :for_host(parse_correction(rest))
    ("strike", _) => :for_host(:strike(parse_round_number(rest, "strike N")))
    ("restore", _) => :for_host(:restore(parse_round_number(rest, "restore N")))
    ("status", []) => :status
    ("scores", []) => :scores
    ("rounds", []) => :rounds
    ("rounds", _) => fail BadLine.usage("rounds, with nothing after it")
    ("results", _) => :results(parse_round_number(rest, "results N"))
    ("card", []) => :card(none)
    ("card", [name]) => :card(name)
    ("card", _) => fail BadLine.usage("card NAME")
    ("help", _) => :help
    ("units", _) => :units
    ("quit", []) => :quit
    else => fail BadLine.unknown_command
  }
}

// Returns the line as text, with spaces for its tabs and none at either end.
fn clean(bytes: [u8]) -> Text {
  line = (bytes.utf8() else fail BadLine.unprintable).replace("\t", " ")

  // Parts of a line are shown to others, whose terminals would obey a control character.
  if line.chars.any(char => char.is_unsafe_to_print()) { fail BadLine.unprintable }

  unicode.trim(line)
}

// With a second `=`, as in "whale = 150 t = 1.5e5 kg", the question might give the value away.
fn parse_question(text: Str) -> HostCommand {
  claim if succeeds {
    result is :ask(question, truth) and asks(text, question, truth)
  }

  if text.split('=').list() is [question, truth] and not question.is_blank() {
    return :ask(question.trim(), Sealed.parse(truth))
  }

  fail BadLine.usage("ask QUESTION = VALUE, with just one =")
}

fn parse_correction(text: Str) -> HostCommand {
  claim if succeeds {
    result is :correct(number, truth) and corrects(text, number, truth)
  }

  if text.split('=').list() is [number, truth] {
    return :correct(parse_round_number(number.trim(), "correct N = VALUE"), Sealed.parse(truth))
  }

  fail BadLine.usage("correct N = VALUE, with just one =")
}

fn parse_round_number(text: Str, form: Str) -> Int {
  text.parse_digits(10) else fail BadLine.usage("{form}, where N is a revealed round's number")
}

expect parse(" JOIN\tAnn ") is :join("Ann")
expect parse(each("answer -4 °C", "-4 °C")) is :answer(guess) and guess.open().typed == "-4 °C"

expect parse("ask A whale? = 150 t") is :for_host(:ask("A whale?", truth))
  and truth.open().typed == "150 t"

expect parse(
  each("ask A whale? 150 t", "ask = 150 t", "ask whale = 150 t = 1.5e5 kg")
) fails :usage(_)

expect parse(each("correct 2 = 8849 m", "CORRECT 2=8849 m")) is :for_host(:correct(2, truth))
  and truth.open().typed == "8849 m"

expect parse("correct {each("", "2 8849 m", "= 1 m", "two = 1 m", "2 = 1 m = 1 m")}") fails :usage(
  _
)

expect parse("Results  12") is :results(12)
expect parse("results {each("", "two", "-1", "1.5", "1 2", "9".repeat(20))}") fails :usage(_)
expect parse(" Rounds ") is :rounds
expect parse(each("join", "card Ann Bo", "rounds 1")) fails :usage(_)
expect parse("join \u{1b}[2J") fails :unprintable
expect parse([0xff]) fails :unprintable
