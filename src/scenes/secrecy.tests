// Nothing gives a value away before its reveal.
import tasks
import server/scenarios { close, send_sigterm }
import ./helpers { receive, send, send_quietly, squeezed, with_players, with_whale_question }

// The claims cover the room. This adds the event loop, which has each line before it's sealed.
test "until the reveal, every connection is sent the same bytes whatever the values"
    with scenarios {
  (truth, first, second) = each(("150 t", "150 t", "1 g"), ("2e-9 lb", "7 Gt", "2e-9 pounds"))
  with_players(["Ann", "Bo"], () => {
    _ = (receive("host"), receive("ann"), receive("visitor"))
    question = "\nRound 1: How much?\nDimension: mass (kg). Any units will do.\n"
    expect send("host", "ask How much? = {truth}\n") == question
    expect send("ann", "{first}\n{second}\n{first}{" ".repeat(1024)}\n") == question + """
      Your answer is sealed. You can change it until the round closes.
      Your new answer is sealed.
      Refused: a line can't be longer than 1024 bytes.

      """

    // This leaves a value in the line reader as the connection ends.
    _ = send("ann", first)
    close("ann")
    news = "Ann has answered.\nAnn left.\nRound 1 is closed.\n"
    expect send("host", "close\n") == news
    expect receive("bo") == question + news
    expect receive("visitor") == ""
  })
}

test "the round in play is listed, and shows no value or score until its reveal" with scenarios {
  with_whale_question(() => {
    _ = send("cy", "join Cy\n")
    asker = each("host", "ann", "cy")
    expect send_quietly(asker, "rounds") == """
      Questions so far:
        Round  True value  Answers  Closest  Score  Question
            1  sealed            0  nobody          Mass of a blue whale?

      """

    _ = (send("ann", "1 t\n3e8 g\n"), send("bo", "250000 lbs\n"))
    sealed = """
      Questions so far:
        Round  True value  Answers  Closest  Score  Question
            1  sealed            2  sealed          Mass of a blue whale?

      """

    expect send_quietly(asker, "rounds") == sealed
    _ = send("host", "close\n")
    expect send_quietly(asker, "rounds") == sealed

    _ = send("host", "reveal\nask A day? = 24 h\n")
    expect send_quietly(asker, "rounds") == """
      Questions so far:
        Round  True value  Answers  Closest  Score  Question
            1  150 t             2  Bo       0.121  Mass of a blue whale?
            2  sealed            0  nobody          A day?

      """
  })
}

test "a list that races the reveal has the round once, sealed until its results are out"
    with scenarios {
  with_whale_question(() => {
    _ = (send("ann", "15 t\n"), receive("bo"))
    lines = [("bo", "rounds\n"), ("host", "reveal\n")]
    replies = simulate(only: [], () => tasks.map(lines, line => send(line.0, line.1)))
    heard = replies[0] + receive("bo")
    is_after_results = heard.starts_with("\nRound 1 revealed")
    expect squeezed(heard).filter(line => line.starts_with("1 ") and line.ends_with("whale?")) == [
      "1 {if is_after_results { "150 t 1 Ann 1.000" } else { "sealed 1 sealed" }} Mass of a blue whale?",
    ]
  })
}

test "a shutdown sends the totals, and nothing from the round in play" with scenarios {
  with_whale_question(() => {
    _ = (send("ann", "15 t\n"), send("host", "reveal\nask A day? = 24 h\n"), send("ann", "1 h\n"))
    send_sigterm()
    expect receive("ann").lines() == [
      "",
      "Totals (lowest first):",
      "  #  Player  Rounds  Total",
      "  1  Ann          1  1.000",
      "The server is stopping. Good night.",
    ]
  })
}
