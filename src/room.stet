// Who is connected, what each of them may do, and what they're told. Nothing here waits: each call
// leaves its messages in an outbox for the event loop.
import unicode
import ./commands { Command }

const max_players = 200
const max_name_chars = 30

pub type ClientId = distinct Int

// `text` is whole lines. If `is_last` is set, the connection is closed after it.
pub data Message { to: List<ClientId>, text: Text, is_last: Bool = false }

type Role = visitor | player(name: Text)

pub type Room {
  roles: Map<ClientId, Role> = Map(),
  names: Set<Text> = Set(),  // The `name_key` of everyone who has joined this evening.
  outbox: Deque<Message> = Deque(),
}

type Refusal = already_in | bad_name | name_taken | full

Refusal is Shown {
  fn text(self) -> Text {
    match self {
      :already_in => "you're already in"
      :bad_name => "a name is one word of at most {max_name_chars} visible characters"
      :name_taken => "that name is taken"
      :full => "the evening already has {max_players} players"
    }
  }
}

pub fn Room.new() -> Room { Room {} }

pub fn Room.next_message(edit self) -> Message? { @outbox.pop_front() }

pub fn Room.enter(edit self, client: ClientId) {
  @roles[client] = :visitor
  @tell(client, "Welcome to Estimation Duel. To play, type: join NAME")
}

pub fn Room.leave(edit self, client: ClientId) {
  if @roles.swap_remove(client) is some(:player(name)) { @announce("{name} left.") }
}

pub fn Room.hear(edit self, client: ClientId, line: [u8]) {
  @run(client, commands.parse(line)) catch refusal { @tell(client, "Refused: {refusal}.") }
}

fn Room.run(edit self, client: ClientId, command: Command) {
  match command {
    :nothing_typed => {}
    :join(name) => @join(client, name)
    :quit => @dismiss(client, "Goodbye.")
  }
}

fn Room.join(edit self, client: ClientId, name: Str) {
  if @roles.get(client) is not some(:visitor) { fail Refusal.already_in }
  if not is_valid_name(name) { fail Refusal.bad_name }
  key = unicode.name_key(name)
  if @names.has(key) { fail Refusal.name_taken }
  if @names.size >= max_players { fail Refusal.full }

  @names.add(key)
  @announce("{name} joined.")
  @roles[client] = :player(name)
  @tell(client, "Hello, {name}.")
}

// With an invisible character, a name could look just like someone else's.
fn is_valid_name(name: Str) -> Bool {
  name.char_count() <= max_name_chars
    and name.chars.all(
      char => unicode.is_printable(char) and not unicode.is_default_ignorable(char)
    )
}

pub fn Room.tell(edit self, client: ClientId, text: Str) {
  @outbox.push_back(Message { to: [client], text: "{text}\n" })
}

// Tells everyone who has joined.
fn Room.announce(edit self, text: Str) {
  to = @roles.filter_map((client, role) => if role is :visitor { none } else { client })
  @outbox.push_back(Message { to, text: "{text}\n" })
}

fn Room.dismiss(edit self, client: ClientId, text: Str) {
  @outbox.push_back(Message { to: [client], text: "{text}\n", is_last: true })
}
