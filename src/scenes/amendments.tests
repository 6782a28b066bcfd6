// Going back over revealed rounds: results, cards, corrections, strikes and restorations.
import tasks
import server/scenarios
import ./helpers {
  receive, results_in, revealed_answers, send, send_for_all, send_quietly, sign_in, squeezed,
  table_in, table_now, with_players, with_whale_question,
}

test "a revealed round is shown again, just to whoever asks, and no other is" with scenarios {
  with_whale_question(() => {
    _ = (send("ann", "15 t\n"), send("host", "reveal\nask A day? = 24 h\n"), send("ann", "1 h\n"))
    _ = (receive("host"), receive("bo"), receive("visitor"))
    asker = each("host", "bo")
    expect send(asker, "results 1\n").lines() == [
      "Round 1 revealed: Mass of a blue whale?",
      "The true value is 150 t.",
      "  Player  Converted  Score  Typed",
      "  Ann          15 t  1.000  15 t",
      "A miss costs 1.000.",
    ]

    lines = "results 0\nresults 2\nresults 3\n"
    expect send(asker, lines) == "Refused: no revealed round has that number.\n".repeat(3)
    expect send("visitor", "results 1\n{lines}") == "Refused: first type: join NAME.\n".repeat(4)
    expect receive("ann") == ""
  })
}

test "a card shows how a total adds up, for a name that's in the table" with scenarios {
  with_whale_question(() => {
    _ = (send("ann", "15 t\n"), send("host", "reveal\nask A day? = 24 h\n"))
    _ = (send("ann", "2400 h\n"), send("host", "reveal\nask A mile? = 1 mi\n"))
    _ = (send("zoe", "join Zoë\n2 mi\n"), send("host", "reveal\nstrike 1\nask Next? = 1 m\n"))
    _ = (send("zoe", "1 km\n"), receive("host"), receive("ann"), receive("bo"))
    card = """
      Card for Zoë:
        Round         Score
            1        struck
            2  missed 2.000
            3         0.301
        Total         2.301

      """

    expect send("zoe", "card\n") == card
    expect send(each("host", "bo"), "card ZOË\n") == card
    expect send("bo", "card\ncard Bo\ncard Zed\n")
      == "Refused: that name isn't in the table.\n".repeat(3)
    expect send("host", "card\n").starts_with("Refused: the host has no card")
    expect receive("ann") == ""

    _ = send("host", "strike 3\n")
    expect send("zoe", "card\n").ends_with("Refused: that name isn't in the table.\n")
  })
}

test "a correction converts and scores afresh, and may be corrected again" with scenarios {
  with_players(["Ann", "Bo"], () => {
    _ = (send("host", "ask One? = 1 m\n"), send("ann", "10 m\n"))
    _ = send("host", "reveal\nask Two? = 1 m\n")
    _ = (send("ann", "100 cm\n"), send("bo", "100 cm\n"))
    expect table_in(send("host", "reveal\n")) == ["1 Ann 2 1.000", "1 Bo 1 1.000"]
    expect table_in(send("host", "correct 1 = 10 m\n")) == ["1 Ann 2 0.000", "2 Bo 1 1.000"]

    _ = (receive("bo"), send("host", "correct 1 = 1 cm\n"))
    expect receive("bo") == """

      Round 1 corrected: One?
      The true value is 1 cm.
        Player  Converted  Score  Typed
        Ann       1000 cm  3.000  10 m
      A miss costs 3.000.
      Totals (lowest first):
        #  Player  Rounds  Total
        1  Ann          2  3.000
        1  Bo           1  3.000

      """
  })
}

test "a correction may put a temperature on another scale" with scenarios {
  with_players(["Ann", "Bo"], () => {
    _ = send("host", "ask Boiling point of water? = 100 K\n")
    _ = (send("ann", "100 °C\n"), send("bo", "300 K\n"))
    expect revealed_answers() == ["Bo 300 K 0.477 300 K", "Ann 373.15 K 0.572 100 °C"]
    expect results_in(send("host", "correct 1 = 212 °F\n"))[3..]
      == ["Ann 212 °F 0.000 100 °C", "Bo 80.33 °F 0.095 300 K", "A miss costs 1.000."]
  })
}

test "a struck round leaves the totals but keeps its number, until it's restored" with scenarios {
  with_whale_question(() => {
    _ = (send("ann", "15 t\n"), send("host", "reveal\n"), receive("ann"), receive("bo"))
    results = send("bo", "results 1\n")
    totals = send("bo", "scores\n")
    struck = "Round 1 is struck, and doesn't count.\n"
    expect send("host", "restore 1\n") == "Refused: that round isn't struck.\n"

    _ = send("host", "strike 1\n")
    expect receive("bo") == "\n{struck}Nobody has a score yet.\n"
    expect send("bo", "results 1\n") == results + struck
    expect send("bo", "status\n") == "Waiting for the host to ask round 2.\n"
    expect send("host", "strike 1\n").starts_with("Refused: that round is struck")

    _ = send("host", "restore 1\n")
    expect receive("bo") == "\nRound 1 counts again.\n{totals}"
    expect send("bo", "results 1\n") == results
  })
}

test "of two hosts who strike a round as a player answers, just one does" with scenarios {
  with_whale_question(() => {
    _ = (send("ann", "15 t\n"), send("host", "reveal\nask A day? = 24 h\n"))
    _ = sign_in("cohost")
    lines = [("host", "strike 1\n"), ("cohost", "strike 1\n"), ("bo", "1 d\n")]
    replies = simulate(only: [], () => tasks.map(lines, line => send(line.0, line.1)))
    expect replies.count(reply => reply.contains("Refused: that round is struck")) == 1
    expect receive("ann").count("Round 1 is struck") == 1
    expect table_in(send("host", "reveal\n")) == ["1 Bo 1 0.000"]
  })
}

test "an evening with a latecomer, a mistyped value and struck rounds" with scenarios {
  with_whale_question(() => {
    _ = (send("ann", "3e8 g\n"), send("bo", "250000 lbs\n"), receive("host"))
    whale = send("host", "reveal\n")
    expect results_in(whale)[3..]
      == ["Bo 113.398 t 0.121 250000 lbs", "Ann 300 t 0.301 3e8 g", "A miss costs 1.000."]
    expect table_in(whale) == ["1 Bo 1 0.121", "2 Ann 1 0.301"]

    // Cy comes late, the host mistypes a value, and Bo misses that round.
    _ = send("cy", "join Cy\n")
    expect table_now() == table_in(whale)
    expect send_quietly("cy", "card") == "Refused: that name isn't in the table.\n"
    _ = send("host", "ask Height of Everest? = 8849 km\n")
    _ = (send("ann", "9 km\n"), send("cy", "29000 ft\n"))
    mistyped = send_for_all("reveal")
    expect results_in(mistyped)[3..]
      == ["Ann 9 km 2.993 9 km", "Cy 8.8392 km 3.000 29000 ft", "A miss costs 3.000."]
    expect table_in(mistyped) == ["1 Bo 1 3.122", "2 Ann 2 3.294", "3 Cy 1 4.000"]

    // The host puts it right while the next round is open.
    _ = (send("host", "ask Length of a day on Mars? = 24.6 h\n"), send("ann", "2460 h\n"))
    corrected = send_for_all("correct 2 = 8849 m")
    expect results_in(corrected) == [
      "Round 2 corrected: Height of Everest?",
      "The true value is 8849 m.",
      "Player Converted Score Typed",
      "Cy 8839.2 m 0.000 29000 ft",
      "Ann 9000 m 0.007 9 km",
      "A miss costs 1.000.",
    ]
    expect table_in(corrected) == ["1 Ann 2 0.308", "2 Cy 1 1.000", "3 Bo 1 1.121"]
    expect squeezed(send_quietly("bo", "results 2")) == results_in(corrected)

    // A refusal goes to its sender alone, and changes nothing.
    refusals: List<(Text, Text, Text)> = [
      ("host", "correct 2 = 8849 kg", "is mass (kg), but the question's is length (m)"),
      ("host", "correct 2 = 5 blorps", "isn't a known unit"),
      ("host", "correct 2 = 0 m", "above zero"),
      ("host", "correct 3 = 25 h", "no revealed round"),
      ("host", "strike 3", "no revealed round"),
      ("host", "results 3", "no revealed round"),
      ("host", "results 0", "no revealed round"),
      ("host", "results 4", "no revealed round"),
      ("host", "strike two", "the form is: strike N"),
      ("host", "restore 1", "isn't struck"),
      ("host", "card", "the host has no card"),
      ("ann", "strike 1", "only the host"),
      ("ann", "correct 1 = 300 t", "only the host"),
      ("ann", "card Zed", "isn't in the table"),
      ("visitor", "results 1", "first type: join NAME"),
      ("visitor", "card Ann", "first type: join NAME"),
    ]

    for (sender, line, reason) in refusals {
      reply = send_quietly(sender, line)
      expect reply.starts_with("Refused: ") and reply.contains(reason) and reply.lines().size == 1
      expect table_now() == table_in(corrected)
    }

    // The open round has kept Ann's answer, and the latecomer takes the lead.
    _ = (send("bo", "24.6 h\n"), send("cy", "1476 min\n"))
    mars = send_for_all("reveal")
    expect results_in(mars)[3..] == [
      "Bo 24.6 h 0.000 24.6 h",
      "Cy 24.6 h 0.000 1476 min",
      "Ann 2460 h 2.000 2460 h",
      "A miss costs 2.000.",
    ]
    expect table_in(mars) == ["1 Cy 2 1.000", "2 Bo 2 1.121", "3 Ann 3 2.308"]

    // Rounds are struck and restored.
    struck = "Round 1 is struck, and doesn't count."
    expect table_in(send_for_all("strike 1")) == ["1 Cy 2 0.000", "2 Bo 1 1.000", "3 Ann 2 2.007"]
    expect squeezed(send_quietly("ann", "card bo"))[2..]
      == ["1 struck", "2 missed 1.000", "3 0.000", "Total 1.000"]
    expect squeezed(send_quietly("ann", "results 1")) == results_in(whale) + [struck]
    for line in ["strike 1", "correct 1 = 140 t"] {
      expect send_quietly("host", line).starts_with("Refused: that round is struck")
    }

    expect table_in(send_for_all("strike 3")) == ["1 Cy 1 0.000", "2 Ann 1 0.007"]
    expect table_in(send_for_all("restore 1")) == table_in(corrected)

    // A round that nobody answers charges nothing, even to someone who joins later.
    expect send_for_all("ask Length of a metre rule? = 1 m").starts_with("\nRound 4: ")
    unanswered = send_for_all("reveal")
    expect results_in(unanswered)[2..] == ["Nobody answered."]
    expect table_in(unanswered) == table_in(corrected)
    expect table_in(send_for_all("restore 3")) == table_in(mars)

    _ = (send("di", "join Di\n"), send("host", "ask A minute? = 60 s\n"), send("di", "1 min\n"))
    expect table_in(send_for_all("reveal"))
      == ["1 Cy 2 2.000", "2 Bo 2 2.121", "3 Ann 3 3.308", "4 Di 1 4.000"]
    expect squeezed(send("di", "card\n")).last_items(6) == [
      "1 missed 1.000",
      "2 missed 1.000",
      "3 missed 2.000",
      "4 missed 0.000",
      "5 0.000",
      "Total 4.000",
    ]
  })
}
