// The event loop. It cuts each connection's bytes into lines for the room, and sends what the room
// has to say.
//
// It's paced so that no paste and no slow reader holds anyone else up:
// - A connection isn't read again until all that it has sent has been heard (`receive`).
// - Its lines are heard in turns, each of which ends after `max_turn_bytes` (`take_turn`).
// - It gets no turn while it has too much to read itself (`can_take_turn`).
// - Each message waits in the backlogs of those it's for, and anyone who's too far behind is
//   dropped (`deliver`). src/backlogs.stet has the limits on both.
// - A backlog is sent as fast as its connection takes it (`flush`).
import conns { Conns }
import net
import streams { LineReader }
import tasks
import server/auth_throttle
import ./backlogs { Backlog }
import ./room { ClientId, Room }

const max_line_bytes = 1024

// Without this, connections that never say anything could take up every place.
const time_to_join = 2m
const check_interval = 10s

// Once a client's lines have made this much text, it's written and the others get their turns.
const max_turn_bytes = 64 << 10

const limits = conns.Limits {
  // These are copied for each connection, so the rest wait in backlogs.
  max_unsent_bytes: 64 << 10,
  max_connections: 500,
  idle_timeout: 12h,  // A player may only listen, and there may be a long break for dinner.
  write_timeout: 60s,
}

// What a client has sent, and how far that has been heard.
type Input {
  reader: LineReader,
  connected_at: MonotonicTime,
  unread: List<u8> = [],
  needs_turn: Bool = false,  // It has sent something, or has ended, and that isn't all dealt with.
  has_ended: Bool = false,
}

// A client gets an input and a backlog when it's accepted. It loses its input as soon as it's no
// longer listened to (`disconnect`). Its backlog and its connection last until that has all been
// sent (`flush_and_close_if_done`).
type Server {
  connections: Conns<ClientId>,
  inputs: Map<ClientId, Input> = Map(),
  backlogs: Map<ClientId, Backlog> = Map(),
  accepted_count: Int = 0,
  room: Room,
}
  claim every client, backlog in @backlogs { backlog.client == client }
  claim every client, _ in @inputs { @backlogs.has(client) }

// Serves clients until the task is canceled.
pub fn serve(listener: net.Conn, take room: Room) {
  claim never uses Room.new  // The evening never starts again.

  var server = Server { connections: Conns<ClientId>.new(limits), room }
  while not tasks.is_canceled() {
    is_busy = server.inputs.any((client, _) => server.can_take_turn(client))
    patience = if is_busy { 0s } else { check_interval }
    tasks.limit_waits(patience, () => server.connections.wait_and_accept([listener.id()]))
    while server.connections.next() is some(event) { server.handle(take event) }
    for client in server.inputs.keys() { server.take_turn(client) }
    server.dismiss_lingerers()
  }

  tasks.uncanceled(3s, () => server.shut_down())
}

// Sends the last messages, and waits for the connections to close or for the deadline to pass.
fn Server.shut_down(edit self) {
  @room.end_evening()
  _ = @deliver()
  while not @connections.is_empty() and not tasks.is_canceled() {
    @connections.wait()
    while @connections.next() is some(event) {
      if event is :writable(client) { @flush_and_close_if_done(client) }
    }
  }
}

fn Server.handle(edit self, take event: conns.Event<ClientId>) {
  // Bytes are only ever taken as coming from the connection that has just sent them.
  claim before Server.receive(_, sender, _) { old event is :data(client, _) and sender == client }

  match take event {
    :accepted(socket, _) => @accept(take socket)
    :data(client, bytes) => @receive(client, bytes)
    :read_closed(client) => @end_input(client)
    :closed(client, _) => {
      @flush_and_close_if_done(client)
      @end_input(client)
    }
    :writable(client) => @flush_and_close_if_done(client)
  }

  _ = @deliver()
}

fn Server.accept(edit self, take socket: net.Conn) {
  @accepted_count += 1
  client = ClientId(@accepted_count)
  source = guessing_source(socket)
  if not @connections.add(client, take socket) { return }
  @inputs[client] = Input {
    reader: LineReader.new(max_line_bytes),
    connected_at: Clock.monotonic(),
  }

  @backlogs[client] = Backlog.new(client)
  @room.enter(client, source)
}

// auth_throttle lets off local and private addresses, but that's where the players are. So every
// address is counted as a public one.
fn guessing_source(socket: net.Conn) -> auth_throttle.Source {
  peer = net.Net.peer_key(socket).map(key => net.PeerKey { ..key, is_public: true })
  auth_throttle.from_request(peer, limits_unknown: true)
}

// Nothing more is read from a client until all of this has been heard.
fn Server.receive(edit self, client: ClientId, bytes: [u8]) {
  // No other connection's input changes.
  claim before Server.take_turn(server, sender) {
    sender == client and every other: ClientId {
      other == client or server.inputs.get(other)?.unread == (old @inputs).get(other)?.unread
    }
  }

  edit sender = @inputs.get(client) else return
  sender.unread.extend(bytes)
  sender.needs_turn = true
  @connections.pause(client, true)
  @take_turn(client)
}

// The lines that have already arrived are still heard.
fn Server.end_input(edit self, client: ClientId) {
  edit sender = @inputs.get(client) else return
  sender.has_ended = true
  sender.needs_turn = true
  @take_turn(client)
}

fn Server.can_take_turn(self, client: ClientId) -> Bool {
  @inputs.get(client)?.needs_turn == true and not @backlogs[client].holds_lines()
}

fn Server.take_turn(edit self, client: ClientId) {
  var bytes_left: i128 = max_turn_bytes
  while bytes_left > 0 and @can_take_turn(client) {
    @hear_next_line(client)
    bytes_left -= @deliver()
  }
}

fn Server.hear_next_line(edit self, client: ClientId) {
  proved require @inputs.has(client)

  // A line is only ever taken as coming from the connection whose turn it is.
  claim before Room.hear(_, sender, _) { sender == client }

  edit sender = @inputs[client]
  has_line = sender.reader.next_from_buffer(edit sender.unread, ended: false) catch _ {
    return @room.refuse_long_line(client, max_line_bytes)
  }

  if has_line {
    @room.hear(client, sender.reader.line())
  } else if sender.has_ended {
    // An unfinished last line is dropped, since it may have been cut off partway.
    @disconnect(client)
  } else {
    sender.needs_turn = false
    @connections.pause(client, false)
  }
}

fn Server.dismiss_lingerers(edit self) {
  now = Clock.monotonic()
  for client, input in @inputs {
    if now - input.connected_at >= time_to_join and not @room.is_in(client) {
      @room.dismiss(client, "You didn't join in time. Connect again when you're ready.")
    }
  }

  _ = @deliver()
}

// Moves the room's messages into the backlogs. Returns the size of their text, with each message
// counted once, however many it goes to. As in a backlog, that's an i128 since nothing limits it.
fn Server.deliver(edit self) -> i128 {
  claim result >= 0

  // Only the room's messages go into a backlog.
  claim before Backlog.add(_, added) {
    last Room.next_message returned some(message) and identical(added.value, message)
  }

  var text_bytes: i128 = 0
  while @room.next_message() is some(next) {
    message = Frozen.of(next)
    text_bytes += message.text.size
    for client in message.to {
      if not @inputs.has(client) { continue }
      @backlogs[client].add(message)

      // A client that's this far behind is dropped, so that it never sees a game with gaps in it.
      is_dropped = @backlogs[client].is_too_long()
      if is_dropped { @connections.abort(client) }
      if is_dropped or message.is_last { @disconnect(client) } else { @flush(client) }
    }
  }

  text_bytes
}

// Passes on as much of a backlog as its connection will take. A closed one takes it all.
fn Server.flush(edit self, client: ClientId) {
  // A connection is only sent the oldest message in its own backlog, which is addressed to it.
  claim before Conns<ClientId>.send(_, receiver, bytes) {
    last Backlog.first(source) returned some(message)
      and source.client == receiver
      and message.to.has(receiver)
      and bytes == message.text
  }

  edit backlog = @backlogs.get(client) else return
  while backlog.first() is some(message) {
    if @connections.send(client, message.text) is :full { return }
    backlog.remove_first()
  }
}

// A connection is done when it's no longer listened to, and its backlog has been sent.
fn Server.flush_and_close_if_done(edit self, client: ClientId) {
  @flush(client)
  if not @inputs.has(client) and @backlogs.get(client)?.is_empty() == true {
    _ = @backlogs.swap_remove(client)
    @connections.close(client)
  }
}

// Stops listening to a client, who leaves the room at once. They're still sent their backlog.
fn Server.disconnect(edit self, client: ClientId) {
  _ = @inputs.swap_remove(client)
  @room.leave(client)
  @connections.pause(client, false)
  @flush_and_close_if_done(client)
}
