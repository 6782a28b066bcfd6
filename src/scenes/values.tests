// What a typed value is taken to mean.
import server/scenarios
import ./helpers { receive, revealed_answers, send, send_quietly, with_players }

test "pT and PT are teslas, and pt is a pint" with scenarios {
  with_players(["Ann", "Bo"], () => {
    _ = send("host", "ask Magnetic field of a heartbeat? = 0.05 nT\n")
    expect send("ann", "1 nT\n50 pT\n").ends_with("Your new answer is sealed.\n")
    _ = send("bo", "1 PT\n")
    pint = each("pt", "Pt", "Pint")
    expect send("bo", "1 {pint}\n")
      == "Refused: \"{pint}\" has several meanings, so type us-pint or uk-pint.\n"
    expect revealed_answers() == ["Ann 0.05 nT 0.000 50 pT", "Bo 1e24 nT 25.301 1 PT"]
    expect send("host", "ask Drift? = 50 pT/s\n").starts_with("\nRound 2: Drift?")
  })
}

const after_degree = "Refused: a degree followed by another unit has several meanings, "
  + "so type the angle alone, or °C or °F by itself.\n"

test "a true value in degrees of temperature doesn't start a round about an angle" with scenarios {
  with_players([], () => {
    truth = each("15 million degrees C", "5778 degrees Kelvin", "6.5 deg C/km")
    expect send("host", "ask How hot? = {truth}\n").contains("has several meanings")
  })
}

test "each misuse of a degree gets its own refusal" with scenarios {
  with_players([], () => {
    expect send("host", "ask How much? = 6.5 deg C/km\n") == after_degree
    for (truth, name) in [
      ("6.5 deg c/km", "deg c"),
      ("6.5 °C/km", "°C"),
      ("300 K degrees", "K degrees"),
    ] {
      expect send("host", "ask How much? = {truth}\n")
        == "Refused: \"{name}\" has several meanings, so type K, or °C or °F by itself.\n"
    }

    expect send("host", "ask How much? = 20 deg c\n").contains("Dimension: temperature (K).")
  })
}

test "a compass letter isn't read as a unit, in a question, an answer or a correction"
    with scenarios {
  with_players(["Ann"], () => {
    for truth in ["51.5° N", "74° W", "20 degrees (C)", "300 degrees (K)", "3 degree days"] {
      expect send_quietly("host", "ask Latitude of London? = {truth}") == after_degree
    }

    expect send("ann", "status\n") == "Waiting for the host to ask round 1.\n"
    _ = (send("host", "ask Latitude of London? = 51.5°\n"), send("ann", "51°\n"))
    expect send_quietly("ann", "52 deg N") == after_degree
    expect revealed_answers() == ["Ann 51 ° 0.004 51°"]

    results = send_quietly("ann", "results 1")
    expect send_quietly("host", "correct 1 = 51.5° N") == after_degree
    expect send_quietly("ann", "results 1") == results
  })
}

test "a degree may still be a temperature, or be divided, raised or multiplied" with scenarios {
  with_players([], () => {
    rounds: List<(Text, Text)> = [
      ("20 ° C", "temperature (K)"),
      ("68 degrees F", "temperature (K)"),
      ("20 degrees Celsius", "temperature (K)"),
      ("15 degrees per hour", "time^-1 angle (s^-1 rad)"),
      ("5 deg/s", "time^-1 angle (s^-1 rad)"),
      ("5 deg^2", "angle^2 (rad^2)"),
      ("5 N m/deg", "mass length^2 time^-2 angle^-1 (kg m^2 s^-2 rad^-1)"),
      ("5 deg*N", "mass length time^-2 angle (kg m s^-2 rad)"),
    ]

    for (truth, dimension) in rounds {
      expect send("host", "ask How much? = {truth}\ncancel\n").contains("Dimension: {dimension}.")
    }
  })
}

const kelvin_note = "°C and °F mean a temperature, scored in kelvin. Give a difference in K.\n"

test "a round about temperature says how to give a difference, whatever its units" with scenarios {
  with_players(["Ann"], () => {
    _ = receive("host")
    question =
      "Round 1: Warming since 1850?\nDimension: temperature (K). Any units will do.\n" + kelvin_note

    expect send("host", "ask Warming since 1850? = 1.2 °C\n") == "\n{question}"
    expect receive("ann") == "\n{question}"
    expect send("ann", "status\n") == question
    expect send("bo", "join Bo\n").ends_with(question)

    _ = (send("host", "cancel\n"), receive("ann"))
    expect send("host", "ask Warming since 1850? = 1.2 K\n") == "\n{question}"
    expect receive("ann") == "\n{question}"
    _ = (send("ann", "12 K\n"), send("bo", "1.2 K\n"))
    expect revealed_answers() == ["Bo 1.2 K 0.000 1.2 K", "Ann 12 K 1.000 12 K"]

    reply = send("host", "ask How much? = {each("6.5 K/km", "150 t")}\n")
    expect reply.ends_with("Any units will do.\n")
  })
}
