// The list of questions that `rounds` shows.
import server/scenarios
import ./helpers { send, send_quietly, with_players }

// Returns the lines of the list that this connection is sent, with `|` between their filled cells.
fn list_for(asker: Str) -> List<Text> {
  lines = send_quietly(asker, "rounds").lines().map(line => {
    line.split_text("  ").filter(cell => not cell.is_blank()).map(cell => cell.trim()).join(" | ")
  })

  expect lines[..2]
    == ["Questions so far:", "Round | True value | Answers | Closest | Score | Question"]
  lines[2..]
}

test "the list follows an evening with a correction, a canceled round, strikes and ties"
    with scenarios {
  with_players(["Ann", "bo", "Cy"], () => {
    expect send_quietly("ann", "rounds") == "No questions so far.\n"
    expect send_quietly("ann", "rounds 1")
      == "Refused: the form is: rounds, with nothing after it.\n"

    _ = send("host", "ask Mass of a blue whale? = 150 t\n")
    _ = (send("ann", "3e8 g\n"), send("bo", "250000 lbs\n"), send("host", "reveal\n"))
    expect list_for("cy") == ["1 | 150 t | 2 | bo | 0.121 | Mass of a blue whale?"]
    expect send_quietly("host", "rounds") == send_quietly("cy", "rounds")
    expect send_quietly("visitor", "rounds") == "Refused: first type: join NAME.\n"

    // The host mistypes a value, and puts it right.
    _ = send("host", "ask Height of Everest? = 8849 km\n")
    _ = (send("ann", "9 km\n"), send("cy", "29000 ft\n"), send("host", "reveal\n"))
    expect list_for("ann")[1..] == ["2 | 8849 km | 2 | Ann | 2.993 | Height of Everest?"]
    _ = send("host", "correct 2 = 8849 m\n")
    expect list_for("ann")[1..] == ["2 | 8849 m | 2 | Cy | 0.000 | Height of Everest?"]

    // A canceled question leaves the list, and the next has a tie.
    _ = (send("host", "ask Speed of sound? = 343 m/s\n"), send("ann", "300 m/s\n"))
    _ = send("host", "cancel\n")
    expect list_for("ann").size == 2
    _ = (send("host", "ask Length of a day on Mars? = 24.6 h\n"), send("cy", "246 h\n"))
    _ = (send("bo", "2.46 h\n"), send("ann", "2460 h\n"), send("host", "reveal\n"))
    expect list_for("ann")[2..] == ["3 | 24.6 h | 3 | bo, Cy | 1.000 | Length of a day on Mars?"]

    // Nobody answers a round, and two are struck and restored.
    _ = send("host", "ask Length of a metre rule? = 1 m\nreveal\n")
    four_rounds = list_for("ann")
    expect four_rounds[3..] == ["4 | 1 m | 0 | nobody | Length of a metre rule?"]
    _ = send("host", "strike 1\nstrike 4\n")
    expect list_for("ann") == [
      "1 | 150 t | 2 | struck | Mass of a blue whale?",
      four_rounds[1],
      four_rounds[2],
      "4 | 1 m | 0 | struck | Length of a metre rule?",
    ]

    _ = send("host", "restore 1\nrestore 4\n")
    expect list_for("ann") == four_rounds

    // A latecomer sees it all. Three who tie are named, and four are counted.
    _ = send("di", "join Di\n")
    expect list_for("di") == four_rounds
    _ = (send("host", "ask Length of the bridge? = 1000 m\n"), send("di", "1002 m\n"))
    _ = (send("cy", "100000 cm\n"), send("bo", "1001 m\n"), send("ann", "1 km\n"))
    _ = send("host", "reveal\n")
    expect list_for("ann")[4..] == ["5 | 1000 m | 4 | Ann, bo, Cy | 0.000 | Length of the bridge?"]
    _ = send("host", "correct 5 = 1001 m\n")
    expect list_for("ann")[4..] == ["5 | 1001 m | 4 | 4 players | 0.000 | Length of the bridge?"]
  })
}
