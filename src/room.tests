import addr
import tasks
import unicode

const host = ClientId(0)

// The host, two players and a visitor. Their greetings, with the random codes, have been sent.
fn full_room() -> Room {
  var room = Room.new(sha256.sha256("key"))
  for number, line in ["host key", "join Ann", "join Bo", ""] {
    room.enter(ClientId(number), auth_throttle.unlimited())
    room.hear(ClientId(number), line)
  }

  _ = room.take_messages()
  room
}

fn Room.take_messages(edit self) -> List<Message> {
  var messages = List<Message>()
  while @next_message() is some(message) { messages.push(message) }
  messages
}

type Sender = Int where 0 <= it <= 3
type Figures = Int where 1 <= it <= 1_000_000
type Exponent = Int where -300 <= it <= 300
type Kind = mass | length | temperature

table Measure | mass: Str | length: Str   | temperature: Str {
  small       | "mg"      | "in"          | "°F"
  base        | "kg"      | "m"           | "K"
  large       | "tonnes"  | "light years" | "degrees Celsius"
}

data Value { figures: Figures, exponent: Exponent, measure: Measure }

// A value that differs between two worlds in everything but its dimension.
data Secret { kind: Kind, values: [Value; 2] }

fn Secret.typed(self, world: Int) -> Text {
  Value { figures, exponent, measure } = @values[world]
  unit = match @kind {
    :mass => measure.mass
    :length => measure.length
    :temperature => measure.temperature
  }

  "{figures}e{exponent} {unit}"
}

type Word = close | cancel | status | scores | rounds | help
type Step = ask(Secret) | answer(Secret) | say(Word) | try_to_reveal

fn Room.take_step(edit self, sender: ClientId, step: Step, world: Int) {
  line = match step {
    :ask(secret) => "ask How much? = {secret.typed(world)}"
    :answer(secret) => secret.typed(world)
    :say(word) => "{word.name}"
    :try_to_reveal => if sender == host { "" } else { "reveal" }
  }

  @hear(sender, line)
}

// If anything that's sent depended on a value or its units, the two worlds would differ.
test "until the reveal, everyone is sent the same whatever the values are" (
  truth: Secret,
  steps: List<(Sender, Step)>,
) {
  var one = full_room(), other = full_room()
  opening: List<(Sender, Step)> = [(0, :ask(truth))]
  for (sender, step) in opening + steps {
    one.take_step(ClientId(sender), step, 0)
    other.take_step(ClientId(sender), step, 1)
    expect one.take_messages() == other.take_messages()
  }

  one.end_evening()
  other.end_evening()
  expect one.take_messages() == other.take_messages()
}

const kelvin_note = "°C and °F mean a temperature, scored in kelvin. Give a difference in K."

test "wherever a dimension is shown, a note on differences follows just if it's temperature" (
  truth: Secret,
  steps: List<(Sender, Step)>,
) {
  var room = full_room()
  room.take_step(host, :ask(truth), 0)
  for (sender, step) in steps { room.take_step(ClientId(sender), step, 0) }
  room.hear(ClientId(3), each("join Cy", "host key", "rejoin Bo {room.seats["bo"].code}"))
  for message in room.take_messages() {
    lines = message.text.lines()
    for at, line in lines {
      expect line.starts_with("Dimension: temperature (K).") == (lines.get(at + 1) == kelvin_note)
    }
  }
}

type RoundNumber = Int where 0 <= it <= 3

type Review =
  | correct(RoundNumber, Value)
  | strike(RoundNumber)
  | restore(RoundNumber)
  | results(RoundNumber)
  | card
  | rounds

fn Value.as_mass(self) -> Text { "{@figures}e{@exponent} {@measure.mass}" }

fn Review.typed(self) -> Text {
  match self {
    :correct(number, value) => "correct {number} = {value.as_mass()}"
    :strike(number) => "strike {number}"
    :restore(number) => "restore {number}"
    :results(number) => "results {number}"
    :card => "card Ann"
    :rounds => "rounds"
  }
}

test "going back over a round shows nothing of the one in play, and leaves it alone" (
  truth: Secret,
  answer: Secret,
  reviews: List<(Sender, Review)>,
) {
  var rooms = [full_room(), full_room()]
  for world, edit room in rooms {
    room.play(Played { truth: "150 t", answers: ["15 t", none] }, "reveal")
    room.take_step(host, :ask(truth), world)
    room.take_step(ClientId(1), :answer(Secret { ..answer, kind: truth.kind }), world)
    for (sender, review) in reviews { room.hear(ClientId(sender), review.typed()) }

    // This is refused, so its value has to stay secret too.
    room.hear(host, "correct 2 = {truth.typed(world)}")
  }

  expect rooms[0].take_messages() == rooms[1].take_messages()
  rooms[0].hear(host, "reveal")
  round = rooms[0].quiz.past_round(2)
  expect round.truth.typed == truth.typed(0)
  expect round.marks().map(marked => marked.typed)
    == [Secret { ..answer, kind: truth.kind }.typed(0)]
}

// `answers` are Ann's and Bo's.
data Played { truth: Text, answers: [Text?; 2], is_struck: Bool = false }

fn Room.play(edit self, round: Played, ending: Str) {
  @hear(host, "ask How much? = {round.truth}")
  for at, answer in round.answers { @hear(ClientId(at + 1), answer else "") }
  @hear(host, ending)
}

fn Room.reply_to(edit self, line: Str) -> Text {
  @hear(host, line)
  @take_messages().last()?.text else panic("there's a reply")
}

test "the totals are as if corrected values had been typed first, and struck rounds canceled" (
  evening: List<(Value, [Value?; 2], List<Review>)>,
) {
  var room = full_room(), rounds = List<Played>()
  for (truth, answers, reviews) in evening {
    played = Played {
      truth: truth.as_mass(),
      answers: [answers[0]?.as_mass(), answers[1]?.as_mass()],
    }

    room.play(played, "reveal")
    rounds.push(played)
    for review in reviews {
      room.hear(host, review.typed())
      match review {
        :correct(number, value) => if edit rounds.get(number - 1) is some(round) {
          if not round.is_struck { round.truth = value.as_mass() }
        }
        :strike(number) | :restore(number) => if edit rounds.get(number - 1) is some(round) {
          round.is_struck = review is :strike(_)
        }
        :results(_) | :card | :rounds => {}
      }
    }

    var replay = full_room()
    for round in rounds {
      replay.play(round, if round.is_struck { "cancel" } else { "reveal" })
    }

    expect room.reply_to("scores") == replay.reply_to("scores")
  }
}

test "a refused question doesn't repeat its value" {
  var room = full_room()
  room.hear(
    host,
    "ask Whale? = {each("157 tons", "157 whales", "t 157", "157 t = 1 g", "157,0 t")}",
  )
  [message] = room.take_messages() else panic("there's one reply")
  expect message.to == [host] and message.text.starts_with("Refused")
  expect not message.text.contains("157")
}

test "whatever a player types, the round stays in play and others' terminals are safe" (
  tail: List<u8>,
) {
  var room = full_room()
  room.hear(host, "ask Whale? = 150 t")
  start =
    each("", "1", "1 kg", "answer ", "join ", "rejoin Bo ", "ask ", "reveal", "results ", "card ")
  room.hear(ClientId(each(1, 3)), concat([start, tail]))
  expect room.quiz.round?.is_open == true

  room.hear(host, "reveal")
  for message in room.take_messages() {
    expect message.text.chars.all(char => char == '\n' or not char.is_unsafe_to_print())
  }
}

// Connects from a public address, and returns the reply to this key.
fn Room.try_key(edit self, key: Str) -> Text {
  address = addr.parse("93.184.216.34") else panic("it's an address")
  @enter(ClientId(9), auth_throttle.from_forwarded(address))
  @hear(ClientId(9), "host {key}")
  @take_messages().last()?.text else panic("there's a reply")
}

test "guessing the host's key is slowed down, however long the key is" {
  key = each("sesame", "a passphrase that's easy to remember")
  var room = Room.new(sha256.sha256(key))
  for number in 0..30 {
    expect room.try_key("{key}{number}") == "Refused: that isn't the host's key.\n"
  }

  expect room.try_key(key) == "Refused: there have been too many wrong keys, so try later.\n"
  _ = tasks.sleep(1m)
  expect room.try_key(key).starts_with("You're the host.")
}

type Name = ann | bo | cy

type Visit =
  | connect
  | leave
  | join(Name)
  | rejoin(name: Name, with_code_of: Name)
  | sign_in
  | play_round
  | review(Review)
  | say(Word)

// The claims say that it takes a code to get a seat back, but not who gets to see one.
test "a code is sent once, to its owner alone, and a visitor overhears nothing" (
  visits: List<(Sender, Visit)>,
) {
  var room = Room.new(sha256.sha256("key")), codes = Map<Name, Text>()
  var sent = List<Message>(), owners = Map<Name, ClientId>()
  for number in 0..4 { room.enter(ClientId(number), auth_throttle.unlimited()) }
  _ = room.take_messages()

  for (sender, visit) in visits {
    client = ClientId(sender)
    match visit {
      :connect => room.enter(client, auth_throttle.unlimited())
      :leave => room.leave(client)
      :join(name) => {
        room.hear(client, "join {name.name}")
        if not codes.has(name) and room.seats.get(name.name) is some(seat) {
          codes[name] = seat.code
          owners[name] = client
        }
      }
      :rejoin(name, owner) => room.hear(client, "rejoin {name.name} {codes.get(owner) else "0"}")
      :sign_in => room.hear(client, "host key")
      :play_round => for line in ["ask Whale? = 150 t", "1 t", "reveal"] { room.hear(client, line) }
      :review(review) => room.hear(client, review.typed())
      :say(word) => room.hear(client, word.name)
    }

    for message in room.take_messages() {
      expect message.is_last or message.to.all(hearer => hearer == client or room.is_in(hearer))
      sent.push(message)
    }
  }

  for name, code in codes {
    hearers = sent.filter(message => message.text.contains(code)).flat_map(message => message.to)
    expect hearers == [owners[name]]
  }
}

// A value that's refused is never sealed, and it may be only a slip away from the real one.
test "no refusal repeats a value's figures" (tail: Text) {
  var room = full_room()
  (sender, start) = each(
    (0, "ask Whale? = "),
    (0, "correct 1 = "),
    (0, "correct "),
    (1, ""),
    (1, "answer "),
    (3, ""),
    (3, "ask Why? = "),
  )

  middle = each("", " ", " t", " t/", " m^", "e", ",", " = ", " °C ")
  room.hear(ClientId(sender), "{start}{each("", "-", "t ")}86753{middle}{tail}")
  for message in room.take_messages().filter(message => message.text.starts_with("Refused")) {
    expect message.to == [ClientId(sender)] and not message.text.contains("86753")
  }
}

fn code_points(property: Str) -> List<Int> {
  bounds = unicode.property_ranges(property) else panic("it's a Unicode property")
  bounds.chunks(2)
    .list()
    .flat_map(range => List.filled_by(range[1] - range[0] + 1, at => range[0] + at))
}

// No property covers these. They're what Unicode's charts call a blank, a filler, a null or a
// placeholder, and give no ink.
const inkless: List<Int> = [0x2800, 0xfffc, 0x13441, 0x13442, 0x16fe4, 0x1d159]

test "no character that draws nothing makes a second Ann" {
  name = each("#Ann", "A#nn", "Ann#")
  var room = full_room()
  for code in code_points("White_Space") + code_points("Default_Ignorable_Code_Point") + inkless {
    char = Char.of(u32(code)) else panic("it's a character")
    room.enter(ClientId(3), auth_throttle.unlimited())
    room.hear(ClientId(3), "join {name.replace("#", "{char}")}")
    expect not room.is_in(ClientId(3))
  }
}

// Each is one letter, with the ways to type it. The dot of İ may be a character of its own.
table Letter  | forms: Str {
  i           | "i I İ ı I\u{307} i\u{307}"
  i_acute     | "í Í i\u{301} ı\u{301} İ\u{301}"
  i_dot_below | "ị Ị ı\u{323} İ\u{323}"
  s           | "s S"
  s_cedilla   | "ş Ş S\u{327}"
  z           | "z Z"
  z_dot       | "ż Ż z\u{307}"
}

type Spelling = List<(Letter, u8)> where 1 <= it.size <= 3

fn spell(spelling: Spelling, shift: Int) -> Text {
  spelling
    .map(((letter, form)) => {
      forms = letter.forms.words().list()
      forms[(Int(form) + shift) % forms.size]
    })
    .join("")
}

test "a name finds a player just if it has their letters, however they're typed" (
  name: Spelling,
  other: Spelling,
) {
  typed = each(name, other)
  is_same = typed.map(pair => pair.0) == name.map(pair => pair.0)
  (first, second) = (spell(name, 0), spell(typed, each(0..6)))
  var room = full_room()
  room.hear(ClientId(3), "join {first}")
  code = room.seats.values().last()?.code else panic("they have a seat")
  room.hear(host, "ask How far? = 1 m")
  room.hear(ClientId(3), "2 m")
  room.hear(host, "reveal")
  expect room.reply_to("card {second}").starts_with("Card for {first}:") == is_same

  for number in [4, 5] { room.enter(ClientId(number), auth_throttle.unlimited()) }
  room.hear(ClientId(4), "join {second}")
  expect room.is_in(ClientId(4)) != is_same
  room.hear(ClientId(5), "rejoin {second} {code}")
  expect room.is_in(ClientId(5)) == is_same
}
