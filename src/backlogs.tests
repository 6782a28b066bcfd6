// With its addressees, this takes up just 1 MiB.
fn mebibyte(to: List<ClientId>) -> Frozen<Message> {
  Frozen.of(Message { to, text: "x".repeat((1 << 20) - 16 * to.size) })
}

test "lines wait behind 64 MiB of announcements, and more than 128 is too long" {
  message = mebibyte([ClientId(1), ClientId(2)])
  var backlog = Backlog.new(ClientId(1))
  for count in 1..=129 {
    backlog.add(message)
    expect backlog.holds_lines() == (count > 64) and backlog.is_too_long() == (count > 128)
  }
}

test "lines wait behind more than 1 MiB of replies, until they're read" {
  var backlog = Backlog.new(ClientId(1))
  for _ in 0..2 { backlog.add(mebibyte([ClientId(1)])) }
  expect backlog.holds_lines()
  backlog.remove_first()
  expect not backlog.holds_lines()
}
