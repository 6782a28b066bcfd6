import ./quantities

fn score_of(answer: Str, truth: Str) -> Score {
  score(quantities.parse(answer).log_size, quantities.parse(truth).log_size)
}

expect score_of(each("150 t", "1.5e8 g", "150000 kg"), "150 t") == 0
expect score_of("5280 ft", "1 mi") == 0
expect score_of("98.6 °F", "37 °C") == 0
expect score_of("-273.1499999999999 °C", "1e-13 K") == 0
expect score_of("-273.149999999999999 °C", "1 fK") == 0
expect score_of(each("1500 t", "15000 kg"), "150 t") == 1_000_000
expect score_of(each("3e8 g", "75 t"), "150 t") == 301_030
expect score_of("0.3 km", "299.792458 m") == 301
expect score_of("1e308 Qm^33", "1e-307 qm^33") == 2_595_000_000

expect [0, 499, 500, 301_030, 999_500, 12_000_000].map(each => format(each))
  == ["0.000", "0.000", "0.001", "0.301", "1.000", "12.000"]

type Figures = Int where 1 <= it <= 1_000_000_000

test "a score is the absolute log of the ratio" (ounces: Figures, kilograms: Figures) {
  ratio = F64(ounces) * 0.028349523125 / F64(kilograms)
  expect (F64(score_of("{ounces} oz", "{kilograms} kg")) / 1e6).is_near(ratio.log10().abs(), 6e-7)
}

test "an exact answer is free in any units, and a factor of ten costs one" (feet: Figures) {
  expect score_of("{feet * 3048}e-1 mm", "{feet} ft") == 0
  expect score_of("{feet * 12}{each("e1", "e-1")} in", "{feet} ft") == 1_000_000
}
