import big
import ./quantities

fn score_of(answer: Str, truth: Str) -> Score {
  score(quantities.parse(answer).log_size, quantities.parse(truth).log_size)
}

expect score_of(each("150 t", "1.5e8 g", "150000 kg"), "150 t") == 0
expect score_of("5280 ft", "1 mi") == 0
expect score_of("98.6 °F", "37 °C") == 0
expect score_of("-273.1499999999999 °C", "1e-13 K") == 0
expect score_of("-273.149999999999999 °C", "1 fK") == 0
expect score_of(each("1500 t", "15000 kg"), "150 t") == 1_000_000
expect score_of(each("3e8 g", "75 t"), "150 t") == 301_030
expect score_of("0.3 km", "299.792458 m") == 301
expect score_of("1e308 Qm^33", "1e-307 qm^33") == 2_595_000_000

expect [0, 499, 500, 301_030, 999_500, 12_000_000].map(each => format(each))
  == ["0.000", "0.000", "0.001", "0.301", "1.000", "12.000"]

type Figures = Int where 1 <= it <= 1_000_000_000

test "a score is the absolute log of the ratio" (ounces: Figures, kilograms: Figures) {
  ratio = F64(ounces) * 0.028349523125 / F64(kilograms)
  expect (F64(score_of("{ounces} oz", "{kilograms} kg")) / 1e6).is_near(ratio.log10().abs(), 6e-7)
}

test "an exact answer is free in any units, and a factor of ten costs one" (feet: Figures) {
  expect score_of("{feet * 3048}e-1 mm", "{feet} ft") == 0
  expect score_of("{feet * 12}{each("e1", "e-1")} in", "{feet} ft") == 1_000_000
}

// A step is 5 °C or 9 °F, scaled down.
type Steps = Int where 1 <= it <= 100_000_000
type Coldness = Int where 0 <= it <= 290
type Shift = Int where -3 <= it <= 3

// Writes the reading that's `figures` times 10^-(`coldness` + 10) degrees above absolute zero,
// which is `zero` hundredths of a degree below the scale's own.
fn cold_reading(zero: Int, figures: Figures, coldness: Coldness, shift: Shift) -> Text {
  above = big.Integer.from_int(figures)
  below = big.Integer.from_int(zero).mul(big.Integer.from_int(10).pow(coldness + 8)).sub(above)
  digits = "000{below.decimal()}"
  "-{digits[..6 - shift]}.{digits[6 - shift..]}e{shift}"
}

test "an exact temperature is free on every scale, however cold it is" (
  steps: Steps,
  coldness: Coldness,
  shift: Shift,
) {
  kelvin = "{steps * 5}e-{coldness + 10} K"
  expect score_of("{cold_reading(27315, steps * 5, coldness, shift)} °C", kelvin) == 0
  expect score_of("{cold_reading(45967, steps * 9, coldness, shift)} °F", kelvin) == 0
}
