fn convert(text: Str, unit: Str) -> Text { parse(text).in_units_of(parse("1 {unit}")) }

expect convert(each("150 t", "150t", "+1.5E8 g", "1.5e+5kg", ".15 kt", "150. t"), "t") == "150 t"
expect convert("3e8 g", "t") == "300 t"
expect convert("0.3 km", "m") == "300 m"
expect convert("60 mph", "km/h") == "96.5606 km/h"
expect convert("5eV", "J") == "8.01088e-19 J"
expect convert("2Em", "m") == "2e18 m"
expect convert("37 trillion", "") == "3.7e13"
expect convert("999999 m", "m") == "999999 m"
expect convert("999999.9 m", "m") == "1e6 m"
expect convert("0.1 mm", "m") == "0.0001 m"
expect convert("1e308 Qm^30", "qm^30") == "1e2108 qm^30"
expect convert("1e-307 qm^30", "Qm^30") == "1e-2107 Qm^30"

expect convert(each("100 °C", "100degC", "100 degrees Celsius", "212 °F"), "K") == "373.15 K"
expect convert(each("32 fahrenheit", "273.15 K", "0 °C"), "°C") == "0 °C"
expect convert("-40 °C", "°F") == "-40 °F"
expect convert("-273.149999999962 °C", "pK") == "38 pK"
expect convert("1e308 QK", "°C") == "1e338 °C"
expect convert("1e-300 K", "°C") == "-273.15 °C"
expect parse("20 C").dimension() == dimensions.charge
expect parse("4 J/(g °C)") fails :several_meanings("°C", _)

expect parse(
  each("", "kg", "1,000 kg", "1.2.3 m", "1e2.5 m", "inf m", "nan", "-", "~5 m")
) fails :bad_number

expect parse(each("1e309 m", "1e-320 m", "1e-400 m")) fails BadQuantity.out_of_range
expect parse(each("0 kg", "-0 kg", "0e5 kg", "-3 kg", "-300 kg")) fails :not_positive

expect parse(
  each("-273.15 °C", "-459.670 °F", "-273.15000000000000001 °C", "-500 °F")
) fails :below_absolute_zero

expect parse(each("1 000 kg", "5 ft 10 in", "1/2 kg", "3*10^8 m", "3 - 4 kg")) fails :malformed

type Figures = Int where 1 <= it <= 999_999
type Exponent = Int where -290 <= it <= 290

test "a conversion is exact to six figures" (figures: Figures, exponent: Exponent) {
  (number, unit) = convert("{figures}e{exponent} km", "mm").cut(' ')
  expect number.to_float() == F64.from_decimal(figures, exponent + 6) and unit == "mm"
}

test "any value that's accepted can be shown" (number: F64, tail: Text) {
  quantity = parse("{number}{each(tail[..], " Qm^33", " qm^33", " °F")}") catch _ { return }
  expect not quantity.in_units_of(quantity).is_empty()
}

type Fifths = Int where -54 <= it <= 10_000

// Every 5 °C is a whole number of °F, so both readings are exact.
test "a temperature reads the same on every scale" (fifths: Fifths) {
  (celsius, fahrenheit) = ("{fifths * 5} °C", "{fifths * 9 + 32} °F")
  expect convert(celsius, "°F") == fahrenheit and convert(fahrenheit, "°C") == celsius
  expect 10.0.pow(parse(fahrenheit).log_size).is_near(F64(fifths * 5) + 273.15, 1e-6)
}
