import ./quantities
import ./units

fn is_unit(word: Str, size: F64, dimension: Dimension) -> Bool {
  found = find(word) else return false
  found.dimension == dimension and (found.log_size - size.log10()).abs() < 1e-7
}

test "no spelling has two meanings" {
  expect by_symbol.size == symbols().size
  expect by_name.size == names().size
  for symbol, meaning in by_symbol {
    name = symbol.lower_ascii()
    for reading in [name[..], name.trim_suffix("s")] {
      if by_name.get(reading) is some(other) { expect other == meaning }
    }
  }
}

// These are the published values, and aren't worked out as the catalog's are.
const standard_sizes: List<(Text, F64, Dimension)> = [
  ("kg", 1.0, mass),
  ("t", 1e3, mass),
  ("lb", 0.45359237, mass),
  ("oz", 0.028349523, mass),
  ("stone", 6.3502932, mass),
  ("us-ton", 907.18474, mass),
  ("uk-ton", 1016.0469, mass),
  ("kDa", 1.6605391e-24, mass),
  ("ft", 0.3048, length),
  ("yd", 0.9144, length),
  ("furlong", 201.168, length),
  ("mi", 1609.344, length),
  ("au", 1.4959787e11, length),
  ("ly", 9.4607305e15, length),
  ("Mpc", 3.0856776e22, length),
  ("micron", 1e-6, length),
  ("angstrom", 1e-10, length),
  ("m", 1.0, length),
  ("in", 0.0254, length),
  ("nmi", 1852.0, length),
  ("light-second", 2.99792458e8, length),
  ("light-minute", 1.7987547e10, length),
  ("min", 60.0, time),
  ("fortnight", 1_209_600.0, time),
  ("month", 2_629_800.0, time),
  ("Gyr", 3.15576e16, time),
  ("s", 1.0, time),
  ("h", 3600.0, time),
  ("d", 86_400.0, time),
  ("week", 604_800.0, time),
  ("decade", 3.15576e8, time),
  ("century", 3.15576e9, time),
  ("A", 1.0, current),
  ("K", 1.0, temperature),
  ("mol", 1.0, amount),
  ("cd", 1.0, luminosity),
  ("deg", 0.017453293, angle),
  ("arcsec", 4.8481368e-6, angle),
  ("rad", 1.0, angle),
  ("arcmin", 2.9088821e-4, angle),
  ("acre", 4046.8564, area),
  ("ha", 1e4, area),
  ("mL", 1e-6, volume),
  ("us-gallon", 3.7854118e-3, volume),
  ("uk-pint", 5.6826125e-4, volume),
  ("cc", 1e-6, volume),
  ("uk-gallon", 4.54609e-3, volume),
  ("us-pint", 4.7317647e-4, volume),
  ("rpm", 0.016666667, frequency),
  ("Hz", 1.0, frequency),
  ("mph", 0.44704, speed),
  ("knot", 0.51444444, speed),
  ("kph", 0.27777778, speed),
  ("gee", 9.80665, acceleration),
  ("lbf", 4.4482216, force),
  ("N", 1.0, force),
  ("psi", 6894.7573, pressure),
  ("mbar", 100.0, pressure),
  ("Pa", 1.0, pressure),
  ("atm", 101_325.0, pressure),
  ("mmHg", 133.32239, pressure),
  ("kWh", 3.6e6, energy),
  ("MeV", 1.6021766e-13, energy),
  ("kcal", 4184.0, energy),
  ("J", 1.0, energy),
  ("cal", 4.184, energy),
  ("btu", 1055.0559, energy),
  ("erg", 1e-7, energy),
  ("kilocalorie", 4184.0, energy),
  ("hp", 745.69987, power),
  ("W", 1.0, power),
  ("mAh", 3.6, charge),
  ("C", 1.0, charge),
  ("V", 1.0, voltage),
  ("ohm", 1.0, resistance),
  ("F", 1.0, capacitance),
  ("T", 1.0, magnetic_field),
  ("gauss", 1e-4, magnetic_field),
  ("thousand", 1000.0, number),
  ("million", 1e6, number),
  ("billion", 1e9, number),
  ("trillion", 1e12, number),
]

test "units have their standard sizes" {
  for (word, size, dimension) in standard_sizes { expect is_unit(word, size, dimension) }
}

test "no unit is missing from the standard sizes" {
  for entry in entries {
    symbol_forms = entry.symbols.words()
      .list()
      .flat_map(symbol => ["", "k", "m", "M", "G"].map(prefix => "{prefix}{symbol}"))
    forms = symbol_forms + entry.names.words().map(name => "{name}")
    expect standard_sizes.any(
      ((word, _, dimension)) => forms.has(word) and dimension == entry.dimension
    )
  }
}

fn has_prefix(symbol: Str, name: Str, exponent: Int) -> Bool {
  size = 10.0.powi(exponent)
  is_unit("{symbol}W", size, power) and is_unit("{name}watts", size, power)
}

test has_prefix {
  "Q", "quetta", 30  => true
  "R", "ronna", 27   => true
  "Y", "yotta", 24   => true
  "Z", "zetta", 21   => true
  "E", "exa", 18     => true
  "P", "peta", 15    => true
  "T", "tera", 12    => true
  "G", "giga", 9     => true
  "M", "mega", 6     => true
  "k", "kilo", 3     => true
  "h", "hecto", 2    => true
  "da", "deca", 1    => true
  "d", "deci", -1    => true
  "c", "centi", -2   => true
  "m", "milli", -3   => true
  "u", "micro", -6   => true
  "n", "nano", -9    => true
  "p", "pico", -12   => true
  "f", "femto", -15  => true
  "a", "atto", -18   => true
  "z", "zepto", -21  => true
  "y", "yocto", -24  => true
  "r", "ronto", -27  => true
  "q", "quecto", -30 => true
}

expect is_unit("mW", 1e-3, power) and is_unit("MW", 1e6, power)
expect is_unit("ms", 1e-3, time)
expect is_unit(each("us", "\u{b5}s", "\u{3bc}s", "microseconds"), 1e-6, time)
expect is_unit(each("km", "kilometre", "Kilometers"), 1e3, length)
expect find(each("", "KM", "Kg", "kms", "kmetre", "kilom", "mt", "kmi", "kkg", "S")) is none

test "a word with several meanings is left out" {
  word = each("ton", "Tons", "gal", "gallons", "pt", "pint", "calories")
  expect find(word) is none and choices_for(word) is not none
}

test "a name of two words means the same with a space as with a hyphen" {
  place = each("#", "#s", "kg #", "kg/#", "#^2", "square #")
  for name in by_name.keys().filter(name => name.has('-')) {
    expect units.parse(place.replace("#", name.replace("-", " ")))
      == units.parse(place.replace("#", name))
  }
}

fn refusal_of(text: Str) -> Text {
  _ = units.parse(text) catch refusal { return "{refusal}" }
  "accepted"
}

test "a degree is only ever combined with another unit by a sign" (choice: u16) {
  spelled = by_symbol.keys() + by_name.keys().map(name => name.replace("-", " "))
  other = spelled[Int(choice) % spelled.size]
  degree = each("°", "deg", "degree", "Degrees")
  for gap in [" #", "  #", "(#)", " ( (#))", " square #", " (cubic #)"] {
    for place in ["#", "kg #", "kg*#", "m/#", "m/(#)", "(#)^2", "square #", "#/s"] {
      text = place.replace("#", degree + gap.replace("#", other))
      expect refusal_of(text).ends_with("meanings, so type the angle alone, or °C or °F by itself")
    }
  }

  measured = units.parse(other).dimension
  for product in ["{degree}*{other}", "{degree} · ({other})", "{degree}^1 {other}"] {
    expect units.parse(product).dimension == angle + measured
  }

  for quotient in ["{degree}/{other}", "{degree} per {other}", "{degree} (/{other})"] {
    expect units.parse(quotient).dimension == angle - measured
  }
}

// This goes by what `units` says, and reads each symbol as a player's value is read.
test "every listed symbol, with each prefix that it's said to take, is read as that unit" {
  (place, exponent) = each(("1 #", 1.0), ("1#", 1.0), ("1 #*s/s", 1.0), ("1 m/(m #)", -1.0))
  for listed in listing().values().join([]) {
    marked = listed.cut(' ').0
    symbol = marked.trim_chars(ascii_set("*+"))
    plain = find(symbol) else panic("it's in the catalog")
    var forms: List<(Text, Int)> = [(symbol, 0)]
    for prefix in Prefix.all {
      if marked.ends_with("*") or (marked.ends_with("+") and prefix.symbols is "k" | "M" | "G") {
        for start in prefix.symbols.words() { forms.push(("{start}{symbol}", prefix.exponent)) }
      }
    }

    for (form, power_of_ten) in forms {
      value = quantities.parse(place.replace("#", form))
      expect value.dimension() == plain.dimension * exponent
      expect (value.log_size - (plain.log_size + F64(power_of_ten)) * exponent).abs() < 1e-9
    }
  }
}
