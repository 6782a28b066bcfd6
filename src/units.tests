import ./dimensions { Dimension, area, energy, frequency, length, mass, speed, temperature, volume }

fn reads_as(text: Str, size: F64, dimension: Dimension) -> Bool {
  unit = parse(text)
  unit.dimension == dimension and (unit.log_size - size.log10()).abs() < 1e-9
}

expect reads_as("", 1, dimensions.number)
expect reads_as(each("km/h", "km / h", "km h^-1", "kilometres per hour"), 1 / 3.6, speed)
expect reads_as(each("J", "N m", "N*m", "N·m", "kg m^2/s^2", "kg (m/s)²", "W s"), 1, energy)
expect reads_as(each("m/s/s", "m/s^2", "m/(s s)"), 1, dimensions.acceleration)
expect reads_as(each("/ms", "per ms", "kHz"), 1e3, frequency)
expect reads_as(each("g/cm³", "metric tons per cubic metre"), 1e3, mass - volume)
expect reads_as(each("square miles", "sq mi"), 2_589_988.110336, area)
expect reads_as("light minutes", 17_987_547_480, length)
expect reads_as("kJ/(kg K)", 1e3, energy - mass - temperature)
expect reads_as("million km^2", 1e12, area)
expect reads_as(each("nautical miles", "nautical-mile"), 1852, length)
expect reads_as("us gallons", 3.785411784e-3, volume)
expect reads_as(each("\u{212b}", "\u{c5}", "A\u{30a}"), 1e-10, length)
expect reads_as(each("\u{2126}", "\u{3a9}"), 1, dimensions.resistance)
expect reads_as("{"(".repeat(500)}m{")".repeat(500)}", 1, length)

expect parse("kg whales") fails :unknown("whales")
expect parse("light") fails :unknown("light")
expect parse("m-") fails :unknown("m-")
expect parse(each("square", "square m^2", "cubic (m)", "m square")) fails :malformed
expect parse("tons") fails :several_meanings("tons", _)
expect parse("fl oz") fails :several_meanings("fl oz", _)
expect parse(each("J/kg K", "J/kg*K", "m/s (kg)")) fails :product_after_division
expect parse(each("m/", "*m", "m*", "m**2", "m//s", "(m", "m)", "()", "/", "per")) fails :malformed
expect parse(each("m^", "^2", "m^2^2", "m²³", "m^1.5", "m^1/2", "m^--1", "m^2-1")) fails :malformed
expect parse(each("m2", "ft 10 in", "kg.", "kg?", "-m", "m^99999999999999999999")) fails :malformed
expect parse(each("m^1001", "km^400", "(m^999)^999/(m^999)^999", "m^600 m^600")) fails :out_of_range
expect parse("m (psi in^2/lbf)^1000000000000000") fails :out_of_range
expect parse("m (((((psi in^2/lbf)^999)^999)^999)^999)^999") fails :out_of_range
expect reads_as("((m/ft)^-10)^100 (m/ft)^1000", 1, dimensions.number)

table Sample | symbol: Str | size: F64 | kg: F64 | m: F64 | s: F64 {
  gram       | "g"         | 1e-3      | 1       | 0      | 0
  foot       | "ft"        | 0.3048    | 0       | 1      | 0
  hour       | "h"         | 3600      | 0       | 0      | 1
  kilowatt   | "kW"        | 1e3       | 1       | 2      | -3
}

type Exponent = Int where -3 <= it <= 3
type Factors = List<(Sample, Exponent)> where it.size <= 5

test "units multiply and divide as their sizes and exponents do" (above: Factors, below: Factors) {
  var size = 1.0, kg = 0.0, m = 0.0, s = 0.0
  for (sample, exponent) in above + below.map(((sample, exponent)) => (sample, -exponent)) {
    size *= sample.size.powi(exponent)
    kg += sample.kg * F64(exponent)
    m += sample.m * F64(exponent)
    s += sample.s * F64(exponent)
  }

  product = above.map(((sample, exponent)) => "{sample.symbol}^{exponent}").join(" ")
  divisors = below.map(((sample, exponent)) => "/{sample.symbol}^{exponent}").join("")
  expect reads_as(product + divisors, size, Dimension { mass: kg, length: m, time: s })
}

const pieces: List<Text> = [
  "m", "kg", "per", "light", " ", "*", "/", "(", ")", "^", "-", "9", "²", "µ",
]

test "any text is read or refused" (choices: List<u8>, tail: Text) {
  text = choices.map(choice => pieces[Int(choice) % pieces.size]).join("")
  unit = parse(text + each("", tail)) catch _ { return }
  expect unit.log_size.is_finite()
}

// The catalog's tests name a unit's dimension by the same constant as the catalog does.
test "each derived unit is its standard product of base units" {
  (unit, product) = each(
    ("ha", "hm^2"),
    ("L", "dm^3"),
    ("Hz", "s^-1"),
    ("kph", "km h^-1"),
    ("N", "kg m s^-2"),
    ("Pa", "kg m^-1 s^-2"),
    ("J", "kg m^2 s^-2"),
    ("W", "kg m^2 s^-3"),
    ("C", "A s"),
    ("V", "kg m^2 s^-3 A^-1"),
    ("ohm", "kg m^2 s^-3 A^-2"),
    ("F", "kg^-1 m^-2 s^4 A^2"),
    ("T", "kg s^-2 A^-1"),
  )
  expected = parse(product)
  expect reads_as(unit, 10.0.pow(expected.log_size), expected.dimension)
}

test "each base unit has a dimension of its own" {
  for (symbol, name) in [
    ("kg", "mass"),
    ("m", "length"),
    ("s", "time"),
    ("A", "electric current"),
    ("K", "temperature"),
    ("mol", "amount of substance"),
    ("cd", "luminous intensity"),
    ("rad", "angle"),
  ] {
    expect parse(symbol).dimension.describe() == "{name} ({symbol})"
  }
}

type Powers = List<i16> where it.size <= 8

// Each of these is exactly one, though its logs may not add up to exactly zero.
test "a unit that's accepted has its true size, whatever powers it's raised to" (powers: Powers) {
  var text: Text = each("psi in^2/lbf", "mph h/mi", "ly/(light-second yr/s)", "lb gee/lbf")
  for power in powers { text = "({text})^{power}" }
  unit = parse(text) catch :out_of_range { return }
  expect unit.log_size.abs() < 1e-9
}
