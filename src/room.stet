// Who is connected, what each of them may do, and what they're told. Nothing here waits: each call
// leaves its messages in an outbox for the event loop.
part access, turns

import codec
import sha256
import server/auth_throttle
import ./commands { Command, HostCommand }
import ./names
import ./past_rounds { PastRound }
import ./quiz { Quiz }
import ./reports
import ./rounds { Round }
import ./seals { Sealed }

const max_players = 200

pub type ClientId = distinct Int

// `text` is whole lines. If `is_last` is set, the connection is closed after it.
pub data Message { to: List<ClientId>, text: Text, is_last: Bool = false }

// A visitor's `source` limits how fast keys can be guessed from its address.
type Role = visitor(source: auth_throttle.Source) | player(name: Text) | host

// A player's place for the whole evening. Only someone who has its code can come back to it.
data Seat { name: Text, code: Text }

pub type Room {
  host_key_hash: [u8; 32],
  roles: Map<ClientId, Role> = Map(),
  seats: Map<Text, Seat> = Map(),  // By the `names.key` of the name.
  quiz: Quiz,
  outbox: Deque<Message> = Deque(),
}
  // Each player has a seat, so nobody can join under their name, in any case of letters.
  claim every key, seat in @seats { key == names.key(seat.name) }
  claim every _, role in @roles {
    if role is :player(name) {
      @seats.get(names.key(name)) is some(seat) and seat.name == name
    }
  }
  // No two connections play under one name.
  claim every client, role in @roles {
    every other: ClientId {
      if role is :player(name) and @plays_as(other, name) { other == client }
    }
  }
  // The host's key never changes, and nor does a seat or its code.
  claim every method { @host_key_hash == old @host_key_hash }
  claim every method {
    every key, seat in old @seats { @seats.get(key) == seat }
  }
  // Only a line that asks for a role can give one, as the claims on these methods say.
  claim every method except [hear, respond, run, join, rejoin, admit_host] {
    @has_admitted_nobody(old self)
  }
  // Likewise, only an answer or a host's command changes the round or the totals.
  claim every method except [hear, respond, run, answer, obey_host] { identical(@quiz, old @quiz) }

type Refusal =
  | not_in
  | already_in
  | bad_name
  | name_taken
  | wrong_code
  | full
  | not_host
  | host_answering
  | host_card
  | not_in_table

Refusal is Shown {
  fn text(self) -> Text {
    match self {
      :not_in => "first type: join NAME"
      :already_in => "you're already in"
      :bad_name => "a name is one word of at most {names.max_chars} visible characters"
      :name_taken => "that name is taken; if it's yours, type: rejoin NAME CODE"
      :wrong_code => "that name and code don't match"
      :full => "the evening already has {max_players} players"
      :not_host => "only the host can do that"
      :host_answering => "the host knows the true value, and so can't answer"
      :host_card => "the host has no card; for a player's, type: card NAME"
      :not_in_table => "that name isn't in the table"
    }
  }
}

pub fn Room.new(host_key_hash: [u8; 32]) -> Room {
  claim result.host_key_hash == host_key_hash
    and result.roles.is_empty()
    and result.seats.is_empty()

  Room { host_key_hash, quiz: Quiz.new() }
}

pub fn Room.next_message(edit self) -> Message? {
  // Each message comes out once, in order, and as it was queued.
  claim if result is some(message) {
    identical(old @outbox.items(), [message] + @outbox.items())
  } else {
    old @outbox.is_empty() and @outbox.is_empty()
  }

  @outbox.pop_front()
}

pub fn Room.enter(edit self, client: ClientId, source: auth_throttle.Source) {
  claim not @has_role(client)

  @roles[client] = :visitor(source)
  @tell(client, "Welcome to Estimation Duel. Type join NAME to play, or help.")
}

pub fn Room.leave(edit self, client: ClientId) {
  match @roles.swap_remove(client) {
    some(:player(name)) => @announce("{name} left.")
    some(:host) => @announce("The host left.")
    some(:visitor(_)) | none => {}
  }
}

// The totals aren't saved, so everyone gets them one last time. A round in play stays sealed.
pub fn Room.end_evening(edit self) {
  @announce("\n{reports.totals(@quiz.standings)}")
  for client in @roles.keys() { @dismiss(client, "The server is stopping. Good night.") }
  @roles.clear()
}

// A visitor's long line could be a web page's request, so that ends the connection.
pub fn Room.refuse_long_line(edit self, client: ClientId, max_bytes: Int) {
  text = "Refused: a line can't be longer than {max_bytes} bytes."
  if @is_in(client) { @tell(client, text) } else { @dismiss(client, text) }
}

// A line goes through three functions, so that a claim can show that its value isn't given away:
// - `hear` is the only one to see the line, in which the value is unsealed. Its claims are the
//   room's rules, in the terms of access.stet and turns.stet.
// - `respond` does all that's done about a command, even refusing it. Since that's one call, and it
//   only gets the sealed value, `hear` can claim that nothing else has any effect.
// - `run` carries the command out, or else fails with a refusal for `respond` to send.
pub fn Room.hear(edit self, client: ClientId, line: [u8]) {
  // ---- Roles ----

  // Only the sender can gain a role, and only by the host's key, a new name or a seat's code.
  claim if commands.parse(line) returns command { @has_admitted_only(old self, client, command) }

  // Without a player's code, nobody can put them out of the game, and nobody can put out the host.
  // A line that can't be read changes nobody's role.
  claim if commands.parse(line) returns command {
    @has_ousted_only(old self, command)
  } else {
    identical(@roles, old @roles)
  }

  // Nor is anyone else's connection closed, unless the line has their code.
  claim before Room.dismiss(_, dismissed, _) {
    dismissed == client
      or (commands.parse(line) returns command and (old self).is_replaced_by(dismissed, command))
  }

  // ---- The game ----

  // A player's answer or the host's command takes effect whenever the rules allow it. No other line
  // changes the game.
  claim if commands.parse(line) returns command { @has_played(old self, client, command) }
  claim if commands.parse(line) fails _ { identical(@quiz, old @quiz) }

  // ---- Seals ----

  // Once the line has been read, nothing happens before `respond`, which is given just its command.
  claim before Room.respond(room, sender, command) {
    identical(room, old self)
      and sender == client
      and commands.parse(line) returns typed
      and identical(command, typed)
  }

  // For the host or a player, nothing happens after it either.
  claim if old @has_role(client) and commands.parse(line) returns _ {
    any Room.respond(room, _, _) returned _ { identical(self, room) }
  }

  // A round's seals are only opened for a line from the host that says `reveal`.
  claim before Round.unseal(_) {
    (old @roles).get(client) is some(:host)
      and commands.parse(line) returns :for_host(:reveal_round)
  }

  // The only other seal that's opened is on the value in the host's own `correct`, once that's
  // found to be for a revealed round.
  claim before PastRound.correct(_, truth) {
    (old @roles).get(client) is some(:host)
      and commands.parse(line) returns :for_host(:correct(number, typed))
      and (old @quiz).has_past_round(number)
      and identical(truth, typed)
  }

  // ---- Who is told ----

  // A line that can't be read may hold an answer, unsealed, so nobody else hears of it.
  claim if commands.parse(line) fails _ { @has_told_only(old self, client) }

  // Nor does anyone else hear of a request for the list, results or a card, or of an amendment
  // that's refused.
  claim if commands.parse(line) returns command and (old self).is_private(client, command) {
    @has_told_only(old self, client)
  }

  // The host and the players can have the list at any point.
  claim if old @has_role(client) and commands.parse(line) returns :rounds {
    @has_just_listed_rounds(old self)
  }

  // What `obey_host` announces with the totals is still waiting to be sent.
  claim if commands.parse(line) returns :for_host(order) and (old self).rescores(client, order) {
    any Room.obey_host(room, _) returned _ { identical(self, room) }
  }

  // Any web page can post to this port, and the lines of its body mustn't be taken for commands.
  if not @is_in(client) and line.contains(" HTTP/1.") {
    return @dismiss(client, "This isn't a web server. Connect with a line client, such as nc.")
  }

  command = commands.parse(line) catch refusal { return @tell(client, "Refused: {refusal}.") }
  @respond(client, command)
}

fn Room.respond(edit self, client: ClientId, take command: Command) {
  // These are rules from `hear`, whose proof rests on them.
  claim @has_admitted_only(old self, client, old command)
  claim @has_ousted_only(old self, old command)
  claim @has_played(old self, client, old command)
  claim if (old self).is_private(client, old command) { @has_told_only(old self, client) }
  claim if old @has_role(client) and old command is :rounds { @has_just_listed_rounds(old self) }

  @run(client, command) catch refusal { @tell(client, "Refused: {refusal}.") }
}

fn Room.run(edit self, client: ClientId, take command: Command) {
  // Only the host runs a round.
  claim if (old @roles).get(client) is not some(:host) { Room.obey_host never called }

  // Like those on `respond`, these are for the proof of `hear`.
  claim @has_admitted_only(old self, client, old command)
  claim @has_ousted_only(old self, old command)
  claim @has_played(old self, client, old command)

  match take command {
    :nothing_typed => {}
    :join(name) => @join(client, name)
    :rejoin(name, code) => @rejoin(client, name, code)
    :host(key) => @admit_host(client, key)
    :answer(guess) => @answer(client, guess)
    :for_host(order) => {
      if not @is_host(client) { fail Refusal.not_host }
      @obey_host(order)
    }
    :status | :scores | :rounds | :results(_) | :card(_) if not @is_in(client) =>
      fail Refusal.not_in
    :status => @tell(client, reports.status(@quiz))
    :scores => @tell(client, reports.totals(@quiz.standings))
    :rounds => @tell(client, reports.round_list(@quiz))
    :results(number) => @tell(client, reports.results(number, @quiz.past_round(number)))
    :card(name) => @tell(client, reports.card(@quiz, @card_holder(client, name)))
    :help => @tell(client, reports.help)
    :units => @tell(client, reports.unit_guide)
    :quit => @dismiss(client, "Goodbye.")
  }
}

pub fn Room.is_in(self, client: ClientId) -> Bool { @roles.get(client) is some(:player(_) | :host) }

fn Room.is_host(self, client: ClientId) -> Bool { @roles.get(client) is some(:host) }

// Returns the player whose card is asked for, spelled as they joined.
fn Room.card_holder(self, client: ClientId, name: Text?) -> Text {
  claim if succeeds { @quiz.standings.has_row_for(result) }
  claim if succeeds {
    if name is some(typed) {
      names.key(result) == names.key(typed)
    } else {
      @plays_as(client, result)
    }
  }

  player = if name is some(typed) {
    @seats.get(names.key(typed))?.name else fail Refusal.not_in_table
  } else {
    some(:player(own)) = @roles.get(client) else fail Refusal.host_card
    own
  }

  if not @quiz.standings.has_row_for(player) { fail Refusal.not_in_table }
  player
}

fn Room.answer(edit self, client: ClientId, take guess: Sealed) {
  // An answer only goes in under the name of the player who sent it.
  claim before Quiz.answer(_, player, _) {
    (old @roles).get(client) is some(:player(sender)) and sender == player
  }

  claim @has_played(old self, client, :answer(old guess))

  if @is_host(client) { fail Refusal.host_answering }
  some(:player(name)) = @roles.get(client) else fail Refusal.not_in

  // Only the first is announced, so that one player can't flood the others by changing it.
  if @quiz.answer(name, guess) {
    @announce("{name} has answered.", except: client)
    @tell(client, "Your answer is sealed. You can change it until the round closes.")
  } else {
    @tell(client, "Your new answer is sealed.")
  }
}

fn Room.obey_host(edit self, take order: HostCommand) {
  claim if old order is not :reveal_round { Quiz.reveal_round never called }
  claim has_obeyed(@quiz, old @quiz, old order)

  // Everyone is sent the results of the round that was in play, or whatever else has changed, and
  // the new totals.
  claim if succeeds and old order is :reveal_round {
    @quiz.past.last() is some(round)
      and @has_just_announced_with_totals(reports.results(@quiz.past.size, round))
  }

  claim if succeeds and old order is :correct(corrected, _) {
    @has_just_announced_with_totals(reports.results(corrected, @quiz.past[corrected - 1]))
  }

  claim if succeeds and old order is :strike(struck) {
    @has_just_announced_with_totals(reports.strike(struck))
  }

  claim if succeeds and old order is :restore(restored) {
    @has_just_announced_with_totals("Round {restored} counts again.")
  }

  number = @quiz.round_number()
  match take order {
    :ask(question, truth) => {
      @quiz.ask(question, truth)
      @announce("\n{reports.status(@quiz)}")
    }
    :close => {
      @quiz.close()
      @announce("Round {number} is closed.")
    }
    :cancel => {
      @quiz.cancel()
      @announce("Round {number} is canceled, and won't be scored.")
    }
    :reveal_round => {
      @quiz.reveal_round()
      @announce_with_totals(reports.results(number, @quiz.past_round(number)))
    }
    :correct(corrected, truth) => {
      @quiz.correct(corrected, truth)
      @announce_with_totals(reports.results(corrected, @quiz.past_round(corrected)))
    }
    :strike(struck) => {
      @quiz.strike(struck)
      @announce_with_totals(reports.strike(struck))
    }
    :restore(restored) => {
      @quiz.restore(restored)
      @announce_with_totals(reports.restoration(restored))
    }
  }
}

fn Room.announce_with_totals(edit self, news: Str) {
  @announce("\n{news}\n{reports.totals(@quiz.standings)}")
}

fn Room.join(edit self, client: ClientId, name: Str) {
  claim @has_admitted_only(old self, client, :join(name))
  claim if succeeds { @plays_as(client, name) }
  claim succeeds
    == (old @roles.get(client) is some(:visitor(_))
      and names.is_valid(name)
      and not old @seats.has(names.key(name))
      and old @seats.size < max_players)

  // Its code can't be guessed.
  claim if succeeds {
    any Random.bytes(count) returned drawn {
      count >= 16 and @seats.get(names.key(name))?.code == codec.hex(drawn)
    }
  }

  if @roles.get(client) is not some(:visitor(_)) { fail Refusal.already_in }
  if not names.is_valid(name) { fail Refusal.bad_name }
  key = names.key(name)
  if @seats.has(key) { fail Refusal.name_taken }
  if @seats.size >= max_players { fail Refusal.full }

  code = codec.hex(Random.bytes(16))
  @seats[key] = Seat { name, code }
  @announce("{name} joined.")
  @roles[client] = :player(name)
  @tell(client, "Hello, {name}. If you get cut off, come back with: rejoin {name} {code}")
  @tell(client, reports.status(@quiz))
}

fn Room.rejoin(edit self, client: ClientId, typed_name: Str, code: Str) {
  claim @has_admitted_only(old self, client, :rejoin(typed_name, code))
  claim @has_ousted_only(old self, :rejoin(typed_name, code))

  // The right code always gets its seat back.
  claim if not old @has_role(client)
      and (old @seats).get(names.key(typed_name)) is some(seat)
      and seat.code == code {
    succeeds and @plays_as(client, seat.name)
  }

  if @is_in(client) { fail Refusal.already_in }
  seat = @seats.get(names.key(typed_name)) else fail Refusal.wrong_code
  if not sha256.constant_time_eq(code, seat.code) { fail Refusal.wrong_code }

  // The old connection may still look open, as when a laptop has gone to sleep.
  name = copy seat.name
  holder = @roles.keys()
    .first_where(other => @roles.get(other) is some(:player(its_name)) and its_name == name)

  prove every id: ClientId {
    if @plays_as(id, name) { holder == id }
  }

  if holder is some(other) {
    _ = @roles.swap_remove(other)
    @dismiss(other, "You've rejoined from somewhere else.")
  }

  prove every other: ClientId { not @plays_as(other, name) }
  @announce("{name} is back.")
  @roles[client] = :player(name)
  @tell(client, "Welcome back, {name}.\n{reports.status(@quiz)}")
}

fn Room.admit_host(edit self, client: ClientId, key: Str) {
  claim @has_admitted_only(old self, client, :host(key))

  some(:visitor(source)) = @roles.get(client) else fail Refusal.already_in

  // A long key isn't let off the limit, as a random token would be, since a person chose it.
  outcome = auth_throttle.attempt(source, () => {
    if sha256.constant_time_eq(sha256.sha256(key), @host_key_hash) { some(()) } else { none }
  })

  match outcome {
    :valid(_) => {
      @announce("The host is here.")
      @roles[client] = :host
      @tell(client, "You're the host.\n{reports.status(@quiz)}")
    }
    :invalid => @dismiss(client, "Refused: that isn't the host's key.")
    :try_later => @dismiss(client, "Refused: there have been too many wrong keys, so try later.")
  }
}

fn Room.tell(edit self, client: ClientId, text: Str) {
  @outbox.push_back(Message { to: [client], text: "{text}\n" })
}

// Tells everyone who has joined.
fn Room.announce(edit self, text: Str, except: ClientId? = none) {
  to = @roles.keys().filter(client => @is_in(client) and except != client)
  @outbox.push_back(Message { to, text: "{text}\n" })
}

pub fn Room.dismiss(edit self, client: ClientId, text: Str) {
  @outbox.push_back(Message { to: [client], text: "{text}\n", is_last: true })
}
