import ./past_rounds { round_with }

fn after(rounds: [List<(Text, Score)>]) -> List<Text> {
  var standings = Standings.new()
  for round in rounds { standings.add_round(round_with(round)) }
  standings.rows().map(row => "{row.place} {row.player} {scores.format(row.tally.total)}")
}

expect after([]).is_empty()

test "the lowest total leads" {
  expect after([[("Ann", 100_000), ("Bo", 500_000)], [("Bo", 0), ("Ann", 2_000_000)]])
    == ["1 Bo 0.500", "2 Ann 2.100"]
}

test "a missed round costs its worst score, or 1.000 if that's more" {
  first: List<(Text, Score)> = [("Ann", 0), ("Bo", 500_000)]
  expect after([first, [("Bo", 9_000_000)]]) == ["1 Ann 9.000", "2 Bo 9.500"]
  expect after([first, [("Bo", 200_000)]]) == ["1 Bo 0.700", "2 Ann 1.000"]
  expect after([first, []]) == ["1 Ann 0.000", "2 Bo 0.500"]
}

test "a latecomer is charged for the earlier rounds, and can still win" {
  expect after([[("Ann", 100_000)], [("Ann", 2_000_000), ("Cy", 0)]])
    == ["1 Cy 1.000", "2 Ann 2.100"]
}

test "the number of rounds doesn't break a tie" {
  expect after([[("Bo", 1_000_000)], [("Ann", 0), ("Bo", 0)]]) == ["1 Ann 1.000", "1 Bo 1.000"]
}

test "totals that look the same share a place" {
  expect after([[("Cy", 602_059), ("Di", 700_000), ("bo", 602_060)]])
    == ["1 bo 0.602", "1 Cy 0.602", "3 Di 0.700"]
}
