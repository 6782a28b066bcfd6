// Each answer misses a true value of 1 by just enough to get its score.
pub fn round_with(scored: [(Text, Score)]) -> PastRound {
  var answers = Map<Text, Quantity>()
  for (player, score) in scored {
    answers[player] = quantities.parse("{10.0.pow(F64(score) / 1e6)}")
  }

  PastRound.new("How many?", quantities.parse("1"), answers)
}

fn closest_of(scored: [(Text, Score)]) -> Closest? { round_with(scored).closest() }

expect closest_of([]) is none

expect closest_of([("Ann", 301_030), ("Bo", 121_000), ("Cy", 2_000_000)])
  == Closest { players: ["Bo"], score: 121_000 }

test "a tie goes by how scores show, and not by how near they are" {
  expect closest_of([("Ann", 1499), ("Bo", 500), ("Cy", 1500)])?.players == ["Ann", "Bo"]
  expect closest_of([("Ann", 500), ("Bo", 499)])?.players == ["Bo"]
}
