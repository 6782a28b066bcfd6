// The event loop. It cuts each connection's bytes into lines for the room, and sends what the room
// has to say.
import conns { Conns }
import net
import streams { LineReader }
import tasks
import server/auth_throttle
import ./room { ClientId, Room }

const max_line_bytes = 1024

// Without this, connections that never say anything could take up every place.
const time_to_join = 2m
const check_interval = 10s

const limits = conns.Limits {
  max_unsent_bytes: 1 << 20,
  max_connections: 500,
  idle_timeout: 12h,  // A player may only listen, and there may be a long break for dinner.
  write_timeout: 60s,
}

type Client { reader: LineReader, connected_at: MonotonicTime }

type Server {
  connections: Conns<ClientId>,
  clients: Map<ClientId, Client> = Map(),  // Those that are still being listened to.
  accepted_count: Int = 0,
  room: Room,
}

// Serves clients until the task is canceled.
pub fn serve(listener: net.Conn, take room: Room) {
  claim never uses Room.new  // The evening never starts again.

  var server = Server { connections: Conns<ClientId>.new(limits), room }
  while not tasks.is_canceled() {
    tasks.limit_waits(check_interval, () => server.connections.wait_and_accept([listener.id()]))
    while server.connections.next() is some(event) { server.handle(take event) }
    server.dismiss_lingerers()
  }

  tasks.uncanceled(3s, () => server.shut_down())
}

// Sends the last messages, and waits for the connections to close or for the deadline to pass.
fn Server.shut_down(edit self) {
  @room.end_evening()
  @deliver()
  while not @connections.is_empty() and not tasks.is_canceled() {
    @connections.wait()
    while @connections.next() is not none {}
  }
}

fn Server.handle(edit self, take event: conns.Event<ClientId>) {
  // A line is only ever taken as coming from the connection that has just sent something.
  claim before Room.hear(_, sender, _) { old event is :data(client, _) and sender == client }

  match take event {
    :accepted(socket, _) => @accept(take socket)
    :data(client, bytes) => @receive(client, bytes)
    // An unfinished last line is dropped, since it may have been cut off partway.
    :read_closed(client) | :closed(client, _) => @disconnect(client)
    :writable(_) => {}
  }

  @deliver()
}

fn Server.accept(edit self, take socket: net.Conn) {
  @accepted_count += 1
  client = ClientId(@accepted_count)
  source = guessing_source(socket)
  if not @connections.add(client, take socket) { return }
  @clients[client] = Client {
    reader: LineReader.new(max_line_bytes),
    connected_at: Clock.monotonic(),
  }

  @room.enter(client, source)
}

// auth_throttle lets off local and private addresses, but that's where the players are. So every
// address is counted as a public one.
fn guessing_source(socket: net.Conn) -> auth_throttle.Source {
  peer = net.Net.peer_key(socket).map(key => net.PeerKey { ..key, is_public: true })
  auth_throttle.from_request(peer, limits_unknown: true)
}

fn Server.receive(edit self, client: ClientId, take bytes: List<u8>) {
  var unread = bytes
  loop {
    edit sender = @clients.get(client) else return
    has_line = sender.reader.next_from_buffer(edit unread, ended: false) catch _ {
      @room.refuse_long_line(client, max_line_bytes)
      @deliver()
      continue
    }

    if not has_line { return }
    @room.hear(client, sender.reader.line())
    @deliver()
  }
}

fn Server.dismiss_lingerers(edit self) {
  now = Clock.monotonic()
  for id, client in @clients {
    if now - client.connected_at >= time_to_join and not @room.is_in(id) {
      @room.dismiss(id, "You didn't join in time. Connect again when you're ready.")
    }
  }

  @deliver()
}

fn Server.deliver(edit self) {
  // A connection is only sent the room's messages, and only those that are addressed to it.
  claim before Conns<ClientId>.send(_, client, bytes) {
    last Room.next_message returned some(message)
      and message.to.has(client)
      and bytes == message.text
  }

  while @room.next_message() is some(message) {
    for client in message.to {
      // A client that's this far behind is dropped, so that it never sees a game with gaps in it.
      if @connections.send(client, message.text) is :full {
        @connections.abort(client)
        @disconnect(client)
      } else if message.is_last {
        @disconnect(client)
      }
    }
  }
}

// What's waiting to be written is still sent. It's harmless to call this twice.
fn Server.disconnect(edit self, client: ClientId) {
  @connections.close(client)
  _ = @clients.swap_remove(client)
  @room.leave(client)
}
