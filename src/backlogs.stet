// The messages that one connection has yet to be sent. An announcement is kept just once, however
// many backlogs it's in, so each reader can go at their own pace and nobody waits for the slowest.
import ./room { ClientId, Message }

// A connection that's further behind than this is dropped. A message's size is in bytes of memory.
const drop_size = 128 << 20

// A connection's own lines wait while it's further behind than this. So a paste is slowed to its
// sender's pace long before it could get them dropped, or anyone who reads about as fast.
const hold_size = 64 << 20

// Replies aren't shared, so its lines also wait while it has more than this much of them.
const reply_hold_size = 1 << 20

// The sums are i128 because nothing here limits them: it's the event loop that drops a backlog when
// it's too long. An Int would need a proof that it can't overflow.
pub type Backlog {
  pub readonly client: ClientId,
  messages: Deque<Frozen<Message>> = Deque(),
  size: i128 = 0,
  reply_size: i128 = 0,
}
  claim every message in @messages.items() { message.to.has(@client) }
  claim @size == @messages.items().sum(message => size_of(message.value))
  claim @reply_size == @messages.items().sum(message => reply_size_of(message.value))

// Each addressee takes up a place in `to` and one in a backlog, which can outweigh a short text.
fn size_of(message: Message) -> Int { message.text.size + 16 * message.to.size }

// Any message with one addressee counts as a reply, since no other backlog shares it. That includes
// an announcement when there's just one person to hear it.
fn reply_size_of(message: Message) -> Int {
  if message.to.size == 1 { size_of(message) } else { 0 }
}

pub fn Backlog.new(client: ClientId) -> Backlog { Backlog { client } }

pub fn Backlog.add(edit self, take message: Frozen<Message>) {
  proved require message.to.has(@client)
  claim identical(@messages.items(), old @messages.items() + [old message])

  @size += size_of(message.value)
  @reply_size += reply_size_of(message.value)
  @messages.push_back(message)
}

pub fn Backlog.is_empty(self) -> Bool { @messages.is_empty() }

pub fn Backlog.first(self) -> Frozen<Message>? {
  claim identical(result, @messages.items().first())

  @messages.first()
}

pub fn Backlog.remove_first(edit self) {
  proved require not @messages.is_empty()
  claim identical(@messages.items(), (old @messages.items())[1..])

  message = @messages.remove(0)
  @size -= size_of(message.value)
  @reply_size -= reply_size_of(message.value)
}

// Whether this connection's next line has to wait until it has read more.
pub fn Backlog.holds_lines(self) -> Bool { @reply_size > reply_hold_size or @size > hold_size }

pub fn Backlog.is_too_long(self) -> Bool { @size > drop_size }
