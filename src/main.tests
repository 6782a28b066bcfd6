import tasks
import server/scenarios { checkpoint, close, send_sigterm, wait, write_bytes, write_bytes_until }
import ./scenes/helpers {
  host_key, is_closed, join_for_code, receive, revealed_answers, send, sign_in, squeezed, table_in,
  welcome, with_players, with_server, with_whale_question,
}

test "only the host runs a round, and only players answer" with scenarios {
  with_whale_question(() => {
    _ = receive("visitor")
    for line in [
      "ask Why? = 1 m\n", "close\n", "cancel\n", "reveal\n", "correct 1 = 1 t\n", "strike 1\n",
      "restore 1\n",
    ] {
      for connection in ["ann", "visitor"] {
        expect send(connection, line) == "Refused: only the host can do that.\n"
      }
    }

    expect send("visitor", "1 t\nstatus\nscores\n") == "Refused: first type: join NAME.\n".repeat(3)
    expect send("host", "150 t\n")
      == "Refused: the host knows the true value, and so can't answer.\n"
    expect send("host", "reveal\n").ends_with("Nobody answered.\nNobody has a score yet.\n")
    expect receive("visitor") == ""
  })
}

test "players see each other join and leave, and a visitor sees neither" with scenarios {
  with_server(() => {
    expect receive("visitor") == welcome
    expect send("ann", "join Ann\r\n").contains("Hello, Ann.")
    _ = send("bo", "join Bo\n")
    close("bo")
    expect receive("ann") == "Bo joined.\nBo left.\n"
    expect receive("visitor") == ""
  })
}

test "an answer and a total outlast a connection, and only the code gets them back" with scenarios {
  with_whale_question(() => {
    rejoin = join_for_code("cy", "Cy")
    others_rejoin = join_for_code("di", "Di")
    _ = send("cy", "15 t\n")
    close("cy")

    _ = receive("thief")
    expect send("thief", "join cy\n").starts_with("Refused: that name is taken")
    for line in [others_rejoin.replace("Di", "Cy"), "rejoin Cy 0\n", "rejoin Eve 0\n"] {
      expect send("thief", line) == "Refused: that name and code don't match.\n"
    }

    expect send("di", rejoin).ends_with("Refused: you're already in.\n")
    expect revealed_answers() == ["Cy 15 t 1.000 15 t"]

    expect send("cy", rejoin.replace("Cy", "CY")).contains("Welcome back, Cy.")
    _ = (send("host", "ask A minute? = 60 s\n"), send("cy", "100 min\n"), revealed_answers())
    expect receive("cy").ends_with("  1  Cy           2  3.000\n")
  })
}

test "rejoining takes over from a connection that's still open" with scenarios {
  with_whale_question(() => {
    rejoin = join_for_code("laptop", "Cy")
    _ = (send("laptop", "1 kg\n"), receive("ann"))
    expect send("phone", "{rejoin}15 t\n").ends_with("Your new answer is sealed.\n")

    reply = write_bytes("laptop", "2 kg\n", 1s)
    expect reply.bytes() == "You've rejoined from somewhere else.\n"
    expect reply.is_closed()
    expect receive("ann") == "Cy is back.\n"
    expect revealed_answers() == ["Cy 15 t 1.000 15 t"]
  })
}

test "a wrong code doesn't disturb a player who's still connected" with scenarios {
  with_whale_question(() => {
    expect send("thief", "rejoin Ann 0\n").ends_with("Refused: that name and code don't match.\n")
    expect send("ann", "100 t\n").starts_with("Your answer is sealed.")
  })
}

test "a name has to be free and visible" with scenarios {
  with_server(() => {
    _ = (send("ann", "join Zoë\n"), receive("bo"))
    expect send("ann", "join Ann\n") == "Refused: you're already in.\n"
    expect send("bo", "join ZOE\u{308}\n").starts_with("Refused: that name is taken")
    expect send("bo", "join Zoë\u{200b}\n").starts_with("Refused: a name is one word")
    expect send("bo", "join Zoë\u{2800}\n").starts_with("Refused: a name is one word")
    expect send("bo", "join Zoë\u{1d159}\n").starts_with("Refused: a name is one word")
    expect send("bo", "join {"b".repeat(31)}\n").starts_with("Refused: a name is one word")
    expect send("bo", "join {"b".repeat(30)}\n").starts_with("Hello")
  })
}

test "a Turkish name is the same name in any case" with scenarios {
  with_players([], () => {
    rejoin = join_for_code("laptop", "İpek")
    _ = (send("host", "ask Length of a metre rule? = 1 m\n"), send("laptop", "2 m\n"))
    _ = (send("host", "reveal\n"), receive("phone"), receive("other"))
    for name in ["ipek", "IPEK"] {
      expect squeezed(send("host", "card {name}\n"))
        == ["Card for İpek:", "Round Score", "1 0.301", "Total 0.301"]
    }

    expect send("phone", "join ipek\n").starts_with("Refused: that name is taken")
    expect send("phone", rejoin.replace("İpek", "ipek")).starts_with("Welcome back, İpek.")

    expect send("isik", "join Işık\n").contains("Hello, Işık.")
    for name in ["IŞIK", "ışık"] {
      expect send("other", "join {name}\n").starts_with("Refused: that name is taken")
    }

    expect send("other", "join Isik\n").starts_with("Hello, Isik.")
  })
}

test "of those who ask for a name at once, just one gets it" with scenarios {
  with_server(() => {
    replies = simulate(only: [], () => tasks.map_index(3, i => send("client-{i}", "join Ann\n")))
    expect replies.count(reply => reply.contains("Hello, Ann.")) == 1
    expect replies.count(reply => reply.contains("that name is taken")) == 2
  })
}

test "the host needs the key, and gets one try for each connection" with scenarios {
  with_server(() => {
    _ = send("ann", "join Ann\n")
    expect sign_in("ann") == "Refused: you're already in.\n"

    reply = write_bytes("thief", "host open\nhost {host_key}\n", 1s)
    expect reply.bytes() == "{welcome}Refused: that isn't the host's key.\n"
    expect reply.is_closed()

    expect sign_in("host").contains("You're the host.")
    expect send("host", "join Bo\n") == "Refused: you're already in.\n"
    close("host")
    expect receive("ann") == "The host is here.\nThe host left.\n"
  })
}

test "a guesser on the host's own network is told to try later" with scenarios {
  with_server(() => {
    replies = tasks.map_index(31, number => send("thief-{number}", "host guess {number}\n"))
    expect replies.count(reply => reply.contains("too many wrong keys")) == 1
  })
}

data Burst { guesses: Int, key_length: Int, pause_seconds: Int }
  where 0 <= guesses <= 60 and 1 <= key_length <= 40 and 0 <= pause_seconds <= 20

type Bursts = List<Burst> where it.size <= 3

test "however keys are guessed, 30 are checked and then one every 2 seconds" (bursts: Bursts)
    with scenarios {
  with_server(() => {
    since = checkpoint()
    var checked = 0
    for at, burst in bursts {
      replies = tasks.map_index(burst.guesses, number => {
        send("thief-{at}-{number}", "host {"x".repeat(burst.key_length)}\n")
      })

      checked += replies.count(reply => reply.contains("that isn't the host's key"))
      expect checked <= 30 + (checkpoint().at - since.at) / 2000
      wait(1s * burst.pause_seconds)
    }

    wait(2s)
    expect sign_in("host").contains("You're the host.")
  })
}

test "a line may come in pieces, and one that's too long is skipped" with scenarios {
  with_server(() => {
    expect send("ann", "jo") == welcome
    expect send("ann", "in Ann\n").starts_with("Hello, Ann.")
    expect send("ann", "{"x".repeat(3000)}quit\n\ndance\n").lines() == [
      "Refused: a line can't be longer than 1024 bytes.",
      "Refused: that isn't a command; for a list, type: help.",
    ]
  })
}

test "anyone may ask for help, and for the units" with scenarios {
  with_server(() => {
    help = send("visitor", "help\n")
    forms = [
      "ask QUESTION = VALUE",
      "correct N = VALUE",
      "strike N",
      "restore N",
      "rounds  ",
      "results N",
      "card NAME",
    ]
    expect forms.all(form => help.contains(form))
    guide = send("visitor", "units\n")
    expect guide.contains("mass (kg): g* (gram), t+ (tonne), lb (pound),")
    expect guide.lines().all(line => line.char_count() <= 80)
  })
}

test "a web page's request is never read as commands" with scenarios {
  with_whale_question(() => {
    path = each("/", "/{"x".repeat(2000)}")
    expect write_bytes("browser", "POST {path} HTTP/1.1\r\n\r\njoin Eve\n", 1s).is_closed()
    expect receive("ann") == ""
  })
}

test "a silent visitor is dropped, and a silent player isn't" with scenarios {
  with_whale_question(() => {
    _ = receive("visitor")
    wait(110s)
    expect not is_closed("visitor")
    wait(20s)
    expect is_closed("visitor")
    wait(3h)
    expect send("ann", "100 t\n").starts_with("Your answer is sealed.")
  })
}

test "a player who floods the server and never reads is dropped, and play goes on" with scenarios {
  with_whale_question(() => {
    _ = write_bytes("bo", "15 t\n{"units\n".repeat(2000)}", 0s)
    expect send("ann", "100 t\n").contains("Your answer is sealed.")
    wait(70s)
    expect receive("ann") == "Bo left.\n"
    expect revealed_answers() == ["Ann 100 t 0.176 100 t", "Bo 15 t 1.000 15 t"]
  })
}

test "a line that's cut off by a lost connection isn't an answer" with scenarios {
  with_whale_question(() => {
    _ = send("ann", "100 t\n150 kg")
    close("ann")
    expect revealed_answers() == ["Ann 100 t 0.176 100 t"]
  })
}

test "nothing is read after quit" with scenarios {
  with_server(() => {
    reply = write_bytes("ann", "quit\njoin Ann\n", 1s)
    expect reply.bytes() == "{welcome}Goodbye.\n"
    expect reply.is_closed()
    expect send("bo", "join Ann\n").contains("Hello, Ann.")
  })
}

test "a shutdown doesn't wait for an idle client" with scenarios {
  with_server(() => {
    _ = send("ann", "join Ann\n")
    since = checkpoint()
    send_sigterm()
    expect since.exit_codes() == [0]
    expect checkpoint().at - since.at < 3000
    expect is_closed("ann")
  })
}

test "of those who rejoin as one player at once, just one can answer" with scenarios {
  with_whale_question(() => {
    rejoin = join_for_code("laptop", "Cy")
    phones = ["phone-1", "phone-2", "phone-3"]
    replies = simulate(only: [], () => tasks.map(phones, phone => send(phone, rejoin)))
    expect replies.all(reply => reply.contains("Welcome back, Cy."))
    expect is_closed("laptop")

    ousted = "You've rejoined from somewhere else."
    var holders = List<Text>()
    for at, phone in phones {
      if not replies[at].contains(ousted) and not receive(phone).contains(ousted) {
        holders.push(phone)
      }
    }

    expect holders.size == 1
    _ = send(holders[0], "15 t\n")
    expect revealed_answers() == ["Cy 15 t 1.000 15 t"]
  })
}

test "a player who stops reading holds nobody up, and is dropped after a minute" with scenarios {
  with_whale_question(() => {
    // The replies are more than the network holds, and well short of the limit on a backlog.
    _ = write_bytes("bo", "15 t\n{"units\n".repeat(100)}", 0s)
    expect send("ann", "100 t\n").contains("Your answer is sealed.")
    wait(50s)
    expect receive("ann") == ""
    wait(20s)
    expect receive("ann") == "Bo left.\n"
    expect revealed_answers() == ["Ann 100 t 0.176 100 t", "Bo 15 t 1.000 15 t"]
  })
}

test "a connection that carries nothing for 12 hours is dropped" with scenarios {
  with_server(() => {
    _ = send("ann", "join Ann\n")
    wait(12h - 1m)
    expect not is_closed("ann")
    wait(2m)
    expect is_closed("ann")
  })
}

const long_question = "How far? ".repeat(110)

// Each leaves the game as it found it, so its replies are the same however often it's typed.
table Routine | lines: Text {
  correct     | "correct 1 = 1 km\ncorrect 1 = 4 km\n"
  strike      | "strike 1\nresults 1\nrestore 1\n"
  ask         | "ask {long_question}= 1 m\nstatus\ncancel\n"
  results     | "results 1\nrounds\n"
}

// Reveals a round with long lines, so that a short paste has long replies. Cy never reads again.
fn with_long_round(scenario: fn()) {
  with_players([], () => {
    _ = send("host", "ask {long_question}= 4 km\n")
    for player in ["ann", "bo", "cy"] {
      _ = send(player, "join {player}\n5 km{" s s^-1".repeat(140)}\n")
    }

    _ = (send("host", "reveal\ncorrect 1 = 4 km\n"), receive("ann"), receive("bo"))
    scenario()
  })
}

// Starts to send `lines`, reads nothing during the pause, and then reads `size` bytes. A write
// reads nothing until it's done, so this sends no more at once than the network holds.
fn paste(connection: Str, lines: Str, pause: Duration, size: Int) -> Text {
  pieces = lines.bytes.chunks(64 << 10).list()
  var heard = write_bytes(connection, pieces.first() else [], 0s).bytes()
  wait(pause)
  for at in 1..pieces.size { heard += write_bytes(connection, pieces[at], 1s).bytes() }
  if heard.size < size {
    rest = write_bytes_until(connection, "", 30s, reply => heard.size + reply.bytes().size >= size)
    heard += rest.bytes()
  }

  heard.utf8_lossy()
}

type Routines = List<Routine> where 1 <= it.size <= 3
type Megabytes = Int where 0 <= it <= 2
type Seconds = Int where 0 <= it <= 15

test "whatever is pasted, each reader gets what they would if it were typed line by line" (
  routines: Routines,
  host_megabytes: Megabytes,
  ann_megabytes: Megabytes,
  pauses: [Seconds; 3],
) with scenarios {
  with_long_round(() => {
    lines = routines.map(routine => routine.lines).join("")
    reply = lines.lines().map(line => send("host", "{line}\n")).join("")
    news = receive("ann")
    expect receive("bo") == news
    guide = send("ann", "units\n")

    // Ann's replies may come anywhere between the host's announcements.
    times = 1 + (host_megabytes << 20) / reply.size
    guides = (ann_megabytes << 20) / guide.size
    turns: List<(Text, Text, Text, Int)> = [
      ("host", lines.repeat(times), reply.repeat(times), 0),
      ("ann", "units\n".repeat(guides), news.repeat(times), guides),
      ("bo", "", news.repeat(times), 0),
    ]

    _ = tasks.map_index(turns.size, at => {
      (connection, pasted, expected, count) = turns[at]
      heard = paste(connection, pasted, 1s * pauses[at], expected.size + count * guide.size)
      is_whole = heard.count(guide) == count and heard.replace(guide, "") == expected
      expect is_whole
    })

    for (connection, _, _, _) in turns { expect table_in(send(connection, "scores\n")).size == 3 }
  })
}

// Each has about 5 KB of replies in the long round.
fn corrections(count: Int) -> Text { "correct 1 = 1 km\n".repeat(count) }

test "a host who pastes and then stops reading, or leaves, holds nobody up" with scenarios {
  with_long_round(() => {
    _ = write_bytes("host", "{corrections(900)}strike 1\n", 0s)
    if each(false, true) { close("host") }
    heard = receive("ann")
    expect heard.count("Round 1 corrected") == 900 and heard.contains("Round 1 is struck")
  })
}

test "a player who's far behind can still answer, and change it" with scenarios {
  with_long_round(() => {
    _ = send("host", "ask Next? = 1 m\n{corrections(900)}")
    _ = write_bytes("cy", "1 km\n10 m\n", 0s)
    expect revealed_answers() == ["cy 10 m 1.000 10 m"]
  })
}

test "someone who's far behind is sent it all before their goodbye" with scenarios {
  with_long_round(() => {
    _ = send("host", corrections(900))
    reply = write_bytes("ann", "quit\n", 1s)
    heard = reply.bytes().utf8_lossy()
    expect heard.count("Round 1 corrected") == 900 and heard.ends_with("Goodbye.\n")
    expect reply.is_closed()
  })
}

test "a shutdown still sends a backlog, and then the totals" with scenarios {
  with_long_round(() => {
    _ = send("host", corrections(900))
    (_, heard) = tasks.all(() => send_sigterm(), () => receive("ann"))
    expect heard.count("Round 1 corrected") == 900 and heard.ends_with("Good night.\n")
  })
}
