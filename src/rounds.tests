import ./dimensions
import ./past_rounds { Marked }

fn whale() -> Round { Round.new("Mass of a blue whale?", Sealed.parse("150 t")) }

test "each player's last answer is converted and scored, best first" {
  var round = whale()
  round.answer("Ann", Sealed.parse("1 kg"))
  round.answer("Bo", Sealed.parse("15000 kg"))
  round.answer("Ann", Sealed.parse("3e8 g"))
  past = round.unseal()
  expect past.question == "Mass of a blue whale?" and past.truth.typed == "150 t"
  expect past.marks() == [
    Marked { player: "Ann", typed: "3e8 g", converted: "300 t", score: 301_030 },
    Marked { player: "Bo", typed: "15000 kg", converted: "15 t", score: 1_000_000 },
  ]
}

test "an answer that's refused leaves the earlier one standing" {
  var round = whale()
  round.answer("Ann", Sealed.parse("100 t"))
  expect round.answer("Ann", Sealed.parse("0.3 km")) fails BadAnswer.wrong_dimension(
    dimensions.length, dimensions.mass,
  )

  round.close()
  expect round.answer(each("Ann", "Bo"), Sealed.parse("150 t")) fails :closed
  expect round.unseal().marks().map(marked => marked.typed) == ["100 t"]
}

expect whale().unseal().marks().is_empty()
