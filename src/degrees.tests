import ./dimensions
import ./quantities

test "the first check that fits the text decides" {
  expect quantities.parse("20 deg C").dimension() == dimensions.temperature
  unit = each("deg C/km", "whales deg C", "°C deg N")
  expect quantities.parse("20 {unit}") fails :unit_after_degree
  expect quantities.parse("20 deg c/whales") fails :several_meanings("deg c", _)
  expect quantities.parse("20 whales/deg c") fails :unknown("whales")
}

// Everywhere that one unit can stand in an expression.
fn in_each_place(unit: Str) -> Text {
  each("#", "million #", "# kg", "#/km", "J/#", "J/(kg #)", "(#)", "#^2", "square #")
    .replace("#", unit)
}

test "a degree of temperature is never read as an angle" {
  degree = each("°", "deg", "degree", "Degrees")
  scale = each("C", "F", "K", "kelvin", "Kelvins", "celsius", "Fahrenheit")
  name = each("{degree} {scale}", "{degree}{scale}", "{scale} {degree}")
  expect units.parse(in_each_place(name)) fails _
}

test "a degree that isn't part of a temperature is an angle" {
  expect units.parse(each("deg", "degrees/K", "K*deg", "kg degrees", "°*s")).dimension.angle == 1
}

expect units.parse(
  each("°N", "degW", "°K", "deg deg", "deg C/km", "degrees (Celsius)", "° us gallons", "deg tons")
) fails :unit_after_degree

expect units.parse(each("(deg) N", "deg² N", "N deg")).dimension.angle > 0
expect units.parse("° S") fails :unknown("S")
