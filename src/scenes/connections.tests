// How a connection's bytes become lines, and when it's closed.
import server/scenarios { close, wait, write_bytes }
import ./helpers {
  is_closed, receive, revealed_answers, send, welcome, with_players, with_server,
  with_whale_question,
}

test "a line may come in pieces, and one that's too long is skipped" with scenarios {
  with_server(() => {
    expect send("ann", "jo") == welcome
    expect send("ann", "in Ann\n").starts_with("Hello, Ann.")
    expect send("ann", "{"x".repeat(3000)}quit\n\ndance\n").lines() == [
      "Refused: a line can't be longer than 1024 bytes.",
      "Refused: that isn't a command; for a list, type: help.",
    ]
  })
}

test "a line's ending counts toward its 1024 bytes" with scenarios {
  with_players(["Ann"], () => {
    _ = (send("host", "ask A day? = 24 h\n"), receive("ann"))
    expect send("ann", "{"1 d".pad_end(1023)}\n").starts_with("Your answer is sealed.")
    for line in ["{"2 d".pad_end(1024)}\n", "{"2 d".pad_end(1023)}\r\n"] {
      expect send("ann", line) == "Refused: a line can't be longer than 1024 bytes.\n"
    }

    expect revealed_answers() == ["Ann 24 h 0.000 1 d"]
  })
}

test "a line that's cut off by a lost connection isn't an answer" with scenarios {
  with_whale_question(() => {
    _ = send("ann", "100 t\n150 kg")
    close("ann")
    expect revealed_answers() == ["Ann 100 t 0.176 100 t"]
  })
}

test "nothing is read after quit" with scenarios {
  with_server(() => {
    reply = write_bytes("ann", "quit\njoin Ann\n", 1s)
    expect reply.bytes() == "{welcome}Goodbye.\n"
    expect reply.is_closed()
    expect send("bo", "join Ann\n").contains("Hello, Ann.")
  })
}

test "a web page's request is never read as commands" with scenarios {
  with_whale_question(() => {
    path = each("/", "/{"x".repeat(2000)}")
    expect write_bytes("browser", "POST {path} HTTP/1.1\r\n\r\njoin Eve\n", 1s).is_closed()
    expect receive("ann") == ""
  })
}

test "a silent visitor is dropped, and a silent player isn't" with scenarios {
  with_whale_question(() => {
    _ = receive("visitor")
    wait(110s)
    expect not is_closed("visitor")
    wait(20s)
    expect is_closed("visitor")
    wait(3h)
    expect send("ann", "100 t\n").starts_with("Your answer is sealed.")
  })
}

test "a connection that carries nothing for 12 hours is dropped" with scenarios {
  with_server(() => {
    _ = send("ann", "join Ann\n")
    wait(12h - 1m)
    expect not is_closed("ann")
    wait(2m)
    expect is_closed("ann")
  })
}
