// A round, from its question to its reveal.
import tasks
import server/scenarios
import ./helpers { receive, revealed_answers, send, with_whale_question }

test "two rounds, as a player sees them" with scenarios {
  with_whale_question(() => {
    expect send("ann", "1 kg\nanswer 3e8 g\n") == """
      Your answer is sealed. You can change it until the round closes.
      Your new answer is sealed.

      """
    _ = send("bo", "150000 kg\n")
    _ = send("host", "close\nreveal\nask How far does light go in 1 µs? = 299.792458 m\n")
    expect receive("ann") == """
      Bo has answered.
      Round 1 is closed.

      Round 1 revealed: Mass of a blue whale?
      The true value is 150 t.
        Player  Converted  Score  Typed
        Bo          150 t  0.000  150000 kg
        Ann         300 t  0.301  3e8 g
      A miss costs 1.000.
      Totals (lowest first):
        #  Player  Rounds  Total
        1  Bo           1  0.000
        2  Ann          1  0.301

      Round 2: How far does light go in 1 µs?
      Dimension: length (m). Any units will do.

      """

    _ = (send("ann", "0.3 km\n"), send("bo", "100 feet\n"))
    expect revealed_answers() == ["Ann 300 m 0.000 0.3 km", "Bo 30.48 m 0.993 100 feet"]
    expect send("ann", "scores\n").lines().last_items(2)
      == ["  1  Ann          2  0.301", "  2  Bo           2  0.993"]
  })
}

test "a refusal says why, and the earlier answer stands" with scenarios {
  with_whale_question(() => {
    _ = send("ann", "100 t\n")
    expect send("ann", "0.3 km\n5\n150 whales\n150 tons\n0 kg\n").lines() == [
      "Refused: your answer's dimension is length (m), but the question's is mass (kg).",
      "Refused: your answer's dimension is pure number (no unit), but the question's is mass (kg).",
      "Refused: \"whales\" isn't a known unit; for a list, type: units.",
      "Refused: \"tons\" has several meanings, so type tonne, us-ton or uk-ton.",
      "Refused: a value has to be above zero.",
    ]

    _ = send("host", "close\n")
    expect send("ann", "150 t\n") == "Round 1 is closed.\nRefused: this round is closed.\n"
    expect revealed_answers() == ["Ann 100 t 0.176 100 t"]
    expect send("ann", "150 t\n").ends_with("Refused: no question is in play.\n")
  })
}

test "someone who joins late is told the question" with scenarios {
  with_whale_question(() => {
    _ = send("ann", "100 t\n")
    expect send("cy", "join Cy\n").lines().last_items(2) == [
      "Round 1: Mass of a blue whale?",
      "Dimension: mass (kg). Any units will do. 1 answer so far.",
    ]
    _ = send("host", "close\n")
    expect send("cy", "status\n").ends_with("Closed, with 1 answer.\n")
  })
}

test "an answer that races the close counts just if its player is told so" with scenarios {
  with_whale_question(() => {
    lines = [("ann", "15 t\n"), ("host", "close\n"), ("bo", "150 t\n")]
    replies = simulate(only: [], () => tasks.map(lines, line => send(line.0, line.1)))
    rows = revealed_answers()
    expect rows.has("Ann 15 t 1.000 15 t") == replies[0].contains("Your answer is sealed.")
    expect rows.has("Bo 150 t 0.000 150 t") == replies[2].contains("Your answer is sealed.")
    expect rows.size + replies.count(reply => reply.contains("Refused: this round is closed")) == 2
  })
}

test "a canceled round is never shown or scored" with scenarios {
  with_whale_question(() => {
    _ = send("ann", "100 t\n")
    expect send("host", "ask Again? = 1 m\ncancel\nreveal\nscores\nstatus\n").lines() == [
      "Ann has answered.",
      "Refused: reveal or cancel this round first.",
      "Round 1 is canceled, and won't be scored.",
      "Refused: no question is in play.",
      "Nobody has a score yet.",
      "Waiting for the host to ask round 1.",
    ]
  })
}
