// These tests run the real main on a simulated network and clock, so a wait takes no time and a
// race can be repeated.
import tasks
import server/scenarios { checkpoint, close, send_sigterm, write_bytes }

const welcome = "Welcome to Estimation Duel. To play, type: join NAME\n"

fn with_server(scenario: fn()) {
  scenarios.run(main, settings: ["--listen", "127.0.0.1:8090", "HOST_KEY=open sesame"], scenario)
}

// Sends text on the named connection, which stays open, and returns what arrives within a second.
fn send(connection: Str, text: Str) -> Text {
  write_bytes(connection, text, 1s).bytes().utf8_lossy()
}

fn receive(connection: Str) -> Text { send(connection, "") }

fn is_closed(connection: Str) -> Bool { write_bytes(connection, "", 1s).is_closed() }

test "players see each other join and leave, and a visitor sees neither" with scenarios {
  with_server(() => {
    expect receive("visitor") == welcome
    expect send("ann", "join Ann\r\n").contains("Hello, Ann.")
    _ = send("bo", "join Bo\n")
    close("bo")
    expect receive("ann") == "Bo joined.\nBo left.\n"
    expect receive("visitor") == ""
  })
}

test "a name has to be free and visible" with scenarios {
  with_server(() => {
    _ = (send("ann", "join Zoë\n"), receive("bo"))
    expect send("ann", "join Ann\n") == "Refused: you're already in.\n"
    expect send("bo", "join ZOE\u{308}\n").starts_with("Refused: that name is taken")
    expect send("bo", "join Zoë\u{200b}\n").starts_with("Refused: a name is one word")
    expect send("bo", "join {"b".repeat(31)}\n").starts_with("Refused: a name is one word")
    expect send("bo", "join {"b".repeat(30)}\n").starts_with("Hello")
  })
}

test "of those who ask for a name at once, just one gets it" with scenarios {
  with_server(() => {
    replies = simulate(only: [], () => tasks.map_index(3, i => send("client-{i}", "join Ann\n")))
    expect replies.count(reply => reply.contains("Hello, Ann.")) == 1
    expect replies.count(reply => reply.contains("that name is taken")) == 2
  })
}

test "the host needs the key, and gets one try for each connection" with scenarios {
  with_server(() => {
    _ = send("ann", "join Ann\n")
    expect send("ann", "host open sesame\n") == "Refused: you're already in.\n"

    reply = write_bytes("thief", "host open\nhost open sesame\n", 1s)
    expect reply.bytes() == "{welcome}Refused: that isn't the host's key.\n"
    expect reply.is_closed()

    expect send("host", "host open sesame\n").contains("You're the host.")
    expect send("host", "join Bo\n") == "Refused: you're already in.\n"
    close("host")
    expect receive("ann") == "The host is here.\nThe host left.\n"
  })
}

test "a line may come in pieces, and one that's too long is skipped" with scenarios {
  with_server(() => {
    expect send("ann", "jo") == welcome
    expect send("ann", "in Ann\n").starts_with("Hello, Ann.")
    expect send("ann", "{"x".repeat(3000)}quit\n\ndance\n").lines()
      == ["Refused: a line can't be longer than 1024 bytes.", "Refused: that isn't a command."]
  })
}

test "nothing is read after quit" with scenarios {
  with_server(() => {
    reply = write_bytes("ann", "quit\njoin Ann\n", 1s)
    expect reply.bytes() == "{welcome}Goodbye.\n"
    expect reply.is_closed()
    expect send("bo", "join Ann\n").contains("Hello, Ann.")
  })
}

test "a shutdown doesn't wait for an idle client" with scenarios {
  with_server(() => {
    _ = send("ann", "join Ann\n")
    since = checkpoint()
    send_sigterm()
    expect since.exit_codes() == [0]
    expect checkpoint().at - since.at < 3000
    expect is_closed("ann")
  })
}
