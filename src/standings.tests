fn after(rounds: [List<(Text, Score)>]) -> List<Text> {
  var standings = Standings.new()
  for round in rounds {
    standings.add_round(round.map(((player, score)) => Marked {
      player,
      typed: "",
      converted: "",
      score,
    }))
  }

  standings.rows().map(row => "{row.place} {row.player} {scores.format(row.tally.total)}")
}

expect after([]).is_empty()

test "the lowest total leads" {
  expect after([[("Ann", 100_000), ("Bo", 500_000)], [("Bo", 0), ("Ann", 2_000_000)]])
    == ["1 Bo 0.500", "2 Ann 2.100"]
}

test "skipping a round doesn't pay" {
  expect after([[("Ann", 0), ("Bo", 500_000)], [("Bo", 9_000_000)]])
    == ["1 Bo 9.500", "2 Ann 0.000"]
}

test "totals that look the same share a place" {
  expect after([[("Cy", 602_059), ("Di", 700_000), ("bo", 602_060)]])
    == ["1 bo 0.602", "1 Cy 0.602", "3 Di 0.700"]
}
