fn is_unit(word: Str, size: F64, dimension: Dimension) -> Bool {
  found = find(word) else return false
  found.dimension == dimension and (found.log_size - size.log10()).abs() < 1e-7
}

test "no spelling has two meanings" {
  expect by_symbol.size == symbols().size
  expect by_name.size == names().size
  for symbol, meaning in by_symbol {
    name = symbol.lower_ascii()
    for reading in [name[..], name.trim_suffix("s")] {
      if by_name.get(reading) is some(other) { expect other == meaning }
    }
  }
}

// These are the published values, and aren't worked out as the catalog's are.
test "units have their standard sizes" {
  for (word, size, dimension) in [
    ("kg", 1.0, mass),
    ("t", 1e3, mass),
    ("lb", 0.45359237, mass),
    ("oz", 0.028349523, mass),
    ("stone", 6.3502932, mass),
    ("us-ton", 907.18474, mass),
    ("uk-ton", 1016.0469, mass),
    ("kDa", 1.6605391e-24, mass),
    ("ft", 0.3048, length),
    ("yd", 0.9144, length),
    ("furlong", 201.168, length),
    ("mi", 1609.344, length),
    ("au", 1.4959787e11, length),
    ("ly", 9.4607305e15, length),
    ("Mpc", 3.0856776e22, length),
    ("min", 60.0, time),
    ("fortnight", 1_209_600.0, time),
    ("month", 2_629_800.0, time),
    ("Gyr", 3.15576e16, time),
    ("deg", 0.017453293, angle),
    ("arcsec", 4.8481368e-6, angle),
    ("acre", 4046.8564, area),
    ("mL", 1e-6, volume),
    ("us-gallon", 3.7854118e-3, volume),
    ("uk-pint", 5.6826125e-4, volume),
    ("rpm", 0.016666667, frequency),
    ("mph", 0.44704, speed),
    ("knot", 0.51444444, speed),
    ("lbf", 4.4482216, force),
    ("psi", 6894.7573, pressure),
    ("mbar", 100.0, pressure),
    ("kWh", 3.6e6, energy),
    ("MeV", 1.6021766e-13, energy),
    ("kcal", 4184.0, energy),
    ("hp", 745.69987, power),
    ("mAh", 3.6, charge),
  ] {
    expect is_unit(word, size, dimension)
  }
}

expect is_unit("mW", 1e-3, power) and is_unit("MW", 1e6, power)
expect is_unit("ms", 1e-3, time)
expect is_unit(each("us", "\u{b5}s", "\u{3bc}s", "microseconds"), 1e-6, time)
expect is_unit(each("km", "kilometre", "Kilometers"), 1e3, length)
expect find(each("", "KM", "Kg", "kms", "kmetre", "kilom", "mt", "kmi", "kkg", "S")) is none

test "a word with several meanings is left out" {
  word = each("ton", "Tons", "gal", "gallons", "pt", "pint", "calories")
  expect find(word) is none and choices_for(word) is not none
}
