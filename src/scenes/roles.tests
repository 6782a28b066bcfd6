// Who may do what, and how a connection becomes a player or the host.
import tasks
import server/scenarios { checkpoint, close, wait, write_bytes }
import ./helpers {
  host_key, is_closed, join_for_code, receive, results_in, revealed_answers, send, sign_in, welcome,
  with_players, with_server, with_whale_question,
}

test "anyone may ask for help, and for the units" with scenarios {
  with_server(() => {
    help = send("visitor", "help\n")
    forms = [
      "ask QUESTION = VALUE",
      "correct N = VALUE",
      "strike N",
      "restore N",
      "rounds  ",
      "results N",
      "card NAME",
    ]
    expect forms.all(form => help.contains(form))
    guide = send("visitor", "units\n")
    expect guide.contains("mass (kg): g* (gram), t+ (tonne), lb (pound),")
    expect guide.lines().all(line => line.char_count() <= 80)
  })
}

test "only the host runs a round, and only players answer" with scenarios {
  with_whale_question(() => {
    _ = receive("visitor")
    for line in [
      "ask Why? = 1 m\n", "close\n", "cancel\n", "reveal\n", "correct 1 = 1 t\n", "strike 1\n",
      "restore 1\n",
    ] {
      for connection in ["ann", "visitor"] {
        expect send(connection, line) == "Refused: only the host can do that.\n"
      }
    }

    expect send("visitor", "1 t\nstatus\nscores\n") == "Refused: first type: join NAME.\n".repeat(3)
    expect send("host", "150 t\n")
      == "Refused: the host knows the true value, and so can't answer.\n"
    expect send("host", "reveal\n").ends_with("Nobody answered.\nNobody has a score yet.\n")
    expect receive("visitor") == ""
  })
}

test "players see each other join and leave, and a visitor sees neither" with scenarios {
  with_server(() => {
    expect receive("visitor") == welcome
    expect send("ann", "join Ann\r\n").contains("Hello, Ann.")
    _ = send("bo", "join Bo\n")
    close("bo")
    expect receive("ann") == "Bo joined.\nBo left.\n"
    expect receive("visitor") == ""
  })
}

test "an answer and a total outlast a connection, and only the code gets them back" with scenarios {
  with_whale_question(() => {
    rejoin = join_for_code("cy", "Cy")
    others_rejoin = join_for_code("di", "Di")
    _ = send("cy", "15 t\n")
    close("cy")

    _ = receive("thief")
    expect send("thief", "join cy\n").starts_with("Refused: that name is taken")
    for line in [others_rejoin.replace("Di", "Cy"), "rejoin Cy 0\n", "rejoin Eve 0\n"] {
      expect send("thief", line) == "Refused: that name and code don't match.\n"
    }

    expect send("di", rejoin).ends_with("Refused: you're already in.\n")
    expect revealed_answers() == ["Cy 15 t 1.000 15 t"]

    expect send("cy", rejoin.replace("Cy", "CY")).contains("Welcome back, Cy.")
    _ = (send("host", "ask A minute? = 60 s\n"), send("cy", "100 min\n"), revealed_answers())
    expect receive("cy").ends_with("  1  Cy           2  3.000\n")
  })
}

test "rejoining takes over from a connection that's still open" with scenarios {
  with_whale_question(() => {
    rejoin = join_for_code("laptop", "Cy")
    _ = (send("laptop", "1 kg\n"), receive("ann"))
    expect send("phone", "{rejoin}15 t\n").ends_with("Your new answer is sealed.\n")

    reply = write_bytes("laptop", "2 kg\n", 1s)
    expect reply.bytes() == "You've rejoined from somewhere else.\n"
    expect reply.is_closed()
    expect receive("ann") == "Cy is back.\n"
    expect revealed_answers() == ["Cy 15 t 1.000 15 t"]
  })
}

test "a wrong code doesn't disturb a player who's still connected" with scenarios {
  with_whale_question(() => {
    expect send("thief", "rejoin Ann 0\n").ends_with("Refused: that name and code don't match.\n")
    expect send("ann", "100 t\n").starts_with("Your answer is sealed.")
  })
}

test "of those who rejoin as one player at once, just one can answer" with scenarios {
  with_whale_question(() => {
    rejoin = join_for_code("laptop", "Cy")
    phones = ["phone-1", "phone-2", "phone-3"]
    replies = simulate(only: [], () => tasks.map(phones, phone => send(phone, rejoin)))
    expect replies.all(reply => reply.contains("Welcome back, Cy."))
    expect is_closed("laptop")

    ousted = "You've rejoined from somewhere else."
    var holders = List<Text>()
    for at, phone in phones {
      if not replies[at].contains(ousted) and not receive(phone).contains(ousted) {
        holders.push(phone)
      }
    }

    expect holders.size == 1
    _ = send(holders[0], "15 t\n")
    expect revealed_answers() == ["Cy 15 t 1.000 15 t"]
  })
}

test "the host needs the key, and gets one try for each connection" with scenarios {
  with_server(() => {
    _ = send("ann", "join Ann\n")
    expect sign_in("ann") == "Refused: you're already in.\n"

    reply = write_bytes("thief", "host open\nhost {host_key}\n", 1s)
    expect reply.bytes() == "{welcome}Refused: that isn't the host's key.\n"
    expect reply.is_closed()

    expect sign_in("host").contains("You're the host.")
    expect send("host", "join Bo\n") == "Refused: you're already in.\n"
    close("host")
    expect receive("ann") == "The host is here.\nThe host left.\n"
  })
}

test "two hosts share a round, and either can finish it" with scenarios {
  with_players([], () => {
    _ = (sign_in("cohost"), send("ann", "join Ann\n"), receive("host"))
    expect send("host", "close\n") == "Refused: no question is in play.\n"
    _ = (send("host", "ask A day? = 24 h\n"), send("ann", "1 d\n"), receive("host"))
    expect send("host", "reveal now\n")
      == "Refused: that isn't a command; for a list, type: help.\n"

    _ = (send("cohost", "close\n"), receive("host"), receive("ann"))
    expect send("host", "close\n") == "Refused: this round is already closed.\n"
    _ = send("host", "quit\n")
    expect receive("ann") == "The host left.\n"
    _ = send("cohost", "reveal\n")
    expect results_in(receive("ann"))[3..] == ["Ann 24 h 0.000 1 d", "A miss costs 1.000."]
  })
}

test "a guesser on the host's own network is told to try later" with scenarios {
  with_server(() => {
    replies = tasks.map_index(31, number => send("thief-{number}", "host guess {number}\n"))
    expect replies.count(reply => reply.contains("too many wrong keys")) == 1
  })
}

data Burst { guesses: Int, key_length: Int, pause_seconds: Int }
  where 0 <= guesses <= 60 and 1 <= key_length <= 40 and 0 <= pause_seconds <= 20

type Bursts = List<Burst> where it.size <= 3

test "however keys are guessed, 30 are checked and then one every 2 seconds" (bursts: Bursts)
    with scenarios {
  with_server(() => {
    since = checkpoint()
    var checked = 0
    for at, burst in bursts {
      replies = tasks.map_index(burst.guesses, number => {
        send("thief-{at}-{number}", "host {"x".repeat(burst.key_length)}\n")
      })

      checked += replies.count(reply => reply.contains("that isn't the host's key"))
      expect checked <= 30 + (checkpoint().at - since.at) / 2000
      wait(1s * burst.pause_seconds)
    }

    wait(2s)
    expect sign_in("host").contains("You're the host.")
  })
}
