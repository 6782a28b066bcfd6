import tasks
import server/scenarios { checkpoint, close, send_sigterm, wait, write_bytes, write_bytes_until }
import ./scenes/helpers {
  is_closed, receive, revealed_answers, send, table_in, welcome, with_players, with_server,
  with_whale_question,
}

test "a line may come in pieces, and one that's too long is skipped" with scenarios {
  with_server(() => {
    expect send("ann", "jo") == welcome
    expect send("ann", "in Ann\n").starts_with("Hello, Ann.")
    expect send("ann", "{"x".repeat(3000)}quit\n\ndance\n").lines() == [
      "Refused: a line can't be longer than 1024 bytes.",
      "Refused: that isn't a command; for a list, type: help.",
    ]
  })
}

test "a web page's request is never read as commands" with scenarios {
  with_whale_question(() => {
    path = each("/", "/{"x".repeat(2000)}")
    expect write_bytes("browser", "POST {path} HTTP/1.1\r\n\r\njoin Eve\n", 1s).is_closed()
    expect receive("ann") == ""
  })
}

test "a silent visitor is dropped, and a silent player isn't" with scenarios {
  with_whale_question(() => {
    _ = receive("visitor")
    wait(110s)
    expect not is_closed("visitor")
    wait(20s)
    expect is_closed("visitor")
    wait(3h)
    expect send("ann", "100 t\n").starts_with("Your answer is sealed.")
  })
}

test "a player who floods the server and never reads is dropped, and play goes on" with scenarios {
  with_whale_question(() => {
    _ = write_bytes("bo", "15 t\n{"units\n".repeat(2000)}", 0s)
    expect send("ann", "100 t\n").contains("Your answer is sealed.")
    wait(70s)
    expect receive("ann") == "Bo left.\n"
    expect revealed_answers() == ["Ann 100 t 0.176 100 t", "Bo 15 t 1.000 15 t"]
  })
}

test "a line that's cut off by a lost connection isn't an answer" with scenarios {
  with_whale_question(() => {
    _ = send("ann", "100 t\n150 kg")
    close("ann")
    expect revealed_answers() == ["Ann 100 t 0.176 100 t"]
  })
}

test "nothing is read after quit" with scenarios {
  with_server(() => {
    reply = write_bytes("ann", "quit\njoin Ann\n", 1s)
    expect reply.bytes() == "{welcome}Goodbye.\n"
    expect reply.is_closed()
    expect send("bo", "join Ann\n").contains("Hello, Ann.")
  })
}

test "a shutdown doesn't wait for an idle client" with scenarios {
  with_server(() => {
    _ = send("ann", "join Ann\n")
    since = checkpoint()
    send_sigterm()
    expect since.exit_codes() == [0]
    expect checkpoint().at - since.at < 3000
    expect is_closed("ann")
  })
}

test "a player who stops reading holds nobody up, and is dropped after a minute" with scenarios {
  with_whale_question(() => {
    // The replies are more than the network holds, and well short of the limit on a backlog.
    _ = write_bytes("bo", "15 t\n{"units\n".repeat(100)}", 0s)
    expect send("ann", "100 t\n").contains("Your answer is sealed.")
    wait(50s)
    expect receive("ann") == ""
    wait(20s)
    expect receive("ann") == "Bo left.\n"
    expect revealed_answers() == ["Ann 100 t 0.176 100 t", "Bo 15 t 1.000 15 t"]
  })
}

test "a connection that carries nothing for 12 hours is dropped" with scenarios {
  with_server(() => {
    _ = send("ann", "join Ann\n")
    wait(12h - 1m)
    expect not is_closed("ann")
    wait(2m)
    expect is_closed("ann")
  })
}

const long_question = "How far? ".repeat(110)

// Each leaves the game as it found it, so its replies are the same however often it's typed.
table Routine | lines: Text {
  correct     | "correct 1 = 1 km\ncorrect 1 = 4 km\n"
  strike      | "strike 1\nresults 1\nrestore 1\n"
  ask         | "ask {long_question}= 1 m\nstatus\ncancel\n"
  results     | "results 1\nrounds\n"
}

// Reveals a round with long lines, so that a short paste has long replies. Cy never reads again.
fn with_long_round(scenario: fn()) {
  with_players([], () => {
    _ = send("host", "ask {long_question}= 4 km\n")
    for player in ["ann", "bo", "cy"] {
      _ = send(player, "join {player}\n5 km{" s s^-1".repeat(140)}\n")
    }

    _ = (send("host", "reveal\ncorrect 1 = 4 km\n"), receive("ann"), receive("bo"))
    scenario()
  })
}

// Starts to send `lines`, reads nothing during the pause, and then reads `size` bytes. A write
// reads nothing until it's done, so this sends no more at once than the network holds.
fn paste(connection: Str, lines: Str, pause: Duration, size: Int) -> Text {
  pieces = lines.bytes.chunks(64 << 10).list()
  var heard = write_bytes(connection, pieces.first() else [], 0s).bytes()
  wait(pause)
  for at in 1..pieces.size { heard += write_bytes(connection, pieces[at], 1s).bytes() }
  if heard.size < size {
    rest = write_bytes_until(connection, "", 30s, reply => heard.size + reply.bytes().size >= size)
    heard += rest.bytes()
  }

  heard.utf8_lossy()
}

type Routines = List<Routine> where 1 <= it.size <= 3
type Megabytes = Int where 0 <= it <= 2
type Seconds = Int where 0 <= it <= 15

test "whatever is pasted, each reader gets what they would if it were typed line by line" (
  routines: Routines,
  host_megabytes: Megabytes,
  ann_megabytes: Megabytes,
  pauses: [Seconds; 3],
) with scenarios {
  with_long_round(() => {
    lines = routines.map(routine => routine.lines).join("")
    reply = lines.lines().map(line => send("host", "{line}\n")).join("")
    news = receive("ann")
    expect receive("bo") == news
    guide = send("ann", "units\n")

    // Ann's replies may come anywhere between the host's announcements.
    times = 1 + (host_megabytes << 20) / reply.size
    guides = (ann_megabytes << 20) / guide.size
    turns: List<(Text, Text, Text, Int)> = [
      ("host", lines.repeat(times), reply.repeat(times), 0),
      ("ann", "units\n".repeat(guides), news.repeat(times), guides),
      ("bo", "", news.repeat(times), 0),
    ]

    _ = tasks.map_index(turns.size, at => {
      (connection, pasted, expected, count) = turns[at]
      heard = paste(connection, pasted, 1s * pauses[at], expected.size + count * guide.size)
      is_whole = heard.count(guide) == count and heard.replace(guide, "") == expected
      expect is_whole
    })

    for (connection, _, _, _) in turns { expect table_in(send(connection, "scores\n")).size == 3 }
  })
}

// Each has about 5 KB of replies in the long round.
fn corrections(count: Int) -> Text { "correct 1 = 1 km\n".repeat(count) }

test "a host who pastes and then stops reading, or leaves, holds nobody up" with scenarios {
  with_long_round(() => {
    _ = write_bytes("host", "{corrections(900)}strike 1\n", 0s)
    if each(false, true) { close("host") }
    heard = receive("ann")
    expect heard.count("Round 1 corrected") == 900 and heard.contains("Round 1 is struck")
  })
}

test "a player who's far behind can still answer, and change it" with scenarios {
  with_long_round(() => {
    _ = send("host", "ask Next? = 1 m\n{corrections(900)}")
    _ = write_bytes("cy", "1 km\n10 m\n", 0s)
    expect revealed_answers() == ["cy 10 m 1.000 10 m"]
  })
}

test "someone who's far behind is sent it all before their goodbye" with scenarios {
  with_long_round(() => {
    _ = send("host", corrections(900))
    reply = write_bytes("ann", "quit\n", 1s)
    heard = reply.bytes().utf8_lossy()
    expect heard.count("Round 1 corrected") == 900 and heard.ends_with("Goodbye.\n")
    expect reply.is_closed()
  })
}

test "a shutdown still sends a backlog, and then the totals" with scenarios {
  with_long_round(() => {
    _ = send("host", corrections(900))
    (_, heard) = tasks.all(() => send_sigterm(), () => receive("ann"))
    expect heard.count("Round 1 corrected") == 900 and heard.ends_with("Good night.\n")
  })
}
