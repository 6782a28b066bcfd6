// Pastes, floods and readers who fall behind.
import tasks
import server/scenarios { close, send_sigterm, wait, write_bytes, write_bytes_until }
import ./helpers { receive, revealed_answers, send, table_in, with_players, with_whale_question }

const long_question = "How far? ".repeat(110)

// Reveals a round with long lines, so that a short paste has long replies. Cy never reads again.
fn with_long_round(scenario: fn()) {
  with_players([], () => {
    _ = send("host", "ask {long_question}= 4 km\n")
    for player in ["ann", "bo", "cy"] {
      _ = send(player, "join {player}\n5 km{" s s^-1".repeat(140)}\n")
    }

    _ = (send("host", "reveal\ncorrect 1 = 4 km\n"), receive("ann"), receive("bo"))
    scenario()
  })
}

// Each has about 5 KB of replies in the long round.
fn corrections(count: Int) -> Text { "correct 1 = 1 km\n".repeat(count) }

test "a player who stops reading, or floods, holds nobody up and is dropped after a minute"
    with scenarios {
  with_whale_question(() => {
    // 100 replies are more than the network holds. 2000 are also enough to hold back Bo's lines.
    _ = write_bytes("bo", "15 t\n{"units\n".repeat(each(100, 2000))}", 0s)
    expect send("ann", "100 t\n").contains("Your answer is sealed.")
    wait(50s)
    expect receive("ann") == ""
    wait(20s)
    expect receive("ann") == "Bo left.\n"
    expect revealed_answers() == ["Ann 100 t 0.176 100 t", "Bo 15 t 1.000 15 t"]
  })
}

test "a host who pastes and then stops reading, or leaves, holds nobody up" with scenarios {
  with_long_round(() => {
    _ = write_bytes("host", "{corrections(900)}strike 1\n", 0s)
    if each(false, true) { close("host") }
    heard = receive("ann")
    expect heard.count("Round 1 corrected") == 900 and heard.contains("Round 1 is struck")
  })
}

test "a player who's far behind can still answer, and change it" with scenarios {
  with_long_round(() => {
    _ = send("host", "ask Next? = 1 m\n{corrections(900)}")
    _ = write_bytes("cy", "1 km\n10 m\n", 0s)
    expect revealed_answers() == ["cy 10 m 1.000 10 m"]
  })
}

test "someone who's far behind is sent it all before their goodbye" with scenarios {
  with_long_round(() => {
    _ = send("host", corrections(900))
    reply = write_bytes("ann", "quit\n", 1s)
    heard = reply.bytes().utf8_lossy()
    expect heard.count("Round 1 corrected") == 900 and heard.ends_with("Goodbye.\n")
    expect reply.is_closed()
  })
}

test "a shutdown still sends a backlog, and then the totals" with scenarios {
  with_long_round(() => {
    _ = send("host", corrections(900))
    (_, heard) = tasks.all(() => send_sigterm(), () => receive("ann"))
    expect heard.count("Round 1 corrected") == 900 and heard.ends_with("Good night.\n")
  })
}

// Each leaves the game as it found it, so its replies are the same however often it's typed.
table Routine | lines: Text {
  correct     | "correct 1 = 1 km\ncorrect 1 = 4 km\n"
  strike      | "strike 1\nresults 1\nrestore 1\n"
  ask         | "ask {long_question}= 1 m\nstatus\ncancel\n"
  results     | "results 1\nrounds\n"
}

// Starts to send `lines`, reads nothing during the pause, and then reads `size` bytes. A write
// reads nothing until it's done, so this sends no more at once than the network holds.
fn paste(connection: Str, lines: Str, pause: Duration, size: Int) -> Text {
  pieces = lines.bytes.chunks(64 << 10).list()
  var heard = write_bytes(connection, pieces.first() else [], 0s).bytes()
  wait(pause)
  for at in 1..pieces.size { heard += write_bytes(connection, pieces[at], 1s).bytes() }
  if heard.size < size {
    rest = write_bytes_until(connection, "", 30s, reply => heard.size + reply.bytes().size >= size)
    heard += rest.bytes()
  }

  heard.utf8_lossy()
}

type Routines = List<Routine> where 1 <= it.size <= 3
type Megabytes = Int where 0 <= it <= 2
type Seconds = Int where 0 <= it <= 15

test "whatever is pasted, each reader gets what they would if it were typed line by line" (
  routines: Routines,
  host_megabytes: Megabytes,
  ann_megabytes: Megabytes,
  pauses: [Seconds; 3],
) with scenarios {
  with_long_round(() => {
    lines = routines.map(routine => routine.lines).join("")
    reply = lines.lines().map(line => send("host", "{line}\n")).join("")
    news = receive("ann")
    expect receive("bo") == news
    guide = send("ann", "units\n")

    // Ann's replies may come anywhere between the host's announcements.
    times = 1 + (host_megabytes << 20) / reply.size
    guides = (ann_megabytes << 20) / guide.size
    turns: List<(Text, Text, Text, Int)> = [
      ("host", lines.repeat(times), reply.repeat(times), 0),
      ("ann", "units\n".repeat(guides), news.repeat(times), guides),
      ("bo", "", news.repeat(times), 0),
    ]

    _ = tasks.map_index(turns.size, at => {
      (connection, pasted, expected, count) = turns[at]
      heard = paste(connection, pasted, 1s * pauses[at], expected.size + count * guide.size)
      is_whole = heard.count(guide) == count and heard.replace(guide, "") == expected
      expect is_whole
    })

    for (connection, _, _, _) in turns { expect table_in(send(connection, "scores\n")).size == 3 }
  })
}
