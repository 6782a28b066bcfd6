// The units that have a name of their own, and their prefixes.
import math { pi }
import ./dimensions {
  Dimension, amount, angle, area, capacitance, charge, current, energy, force, frequency, length,
  luminosity, magnetic_field, mass, number, power, pressure, resistance, speed, acceleration,
  temperature, time, voltage, volume,
}

// `log_size` is the base-10 log of the unit's size in SI base units. So adding two Units multiplies
// them, subtracting divides them, and scaling one raises it to a power.
pub data Unit { log_size: F64, dimension: Dimension }

pub Unit is vector

// `large` is just k, M and G, so that "mt" and "ct" aren't read as fractions of a tonne.
table Prefixes | mark: Str {
  metric       | "*"
  large        | "+"
  bare         | ""
}

// Symbols are matched exactly, since mW isn't MW. Names may be in any case, and may add an s.
data Entry { symbols: Str, names: Str, size: F64, dimension: Dimension, prefixes: Prefixes }

fn unit(
  symbols: Str,
  names: Str,
  size: F64,
  dimension: Dimension,
  prefixes: Prefixes = :bare,
) -> Entry {
  Entry { symbols, names, size, dimension, prefixes }
}

const inch = 0.0254
const foot = 12 * inch
const mile = 5280 * foot
const pound = 0.45359237
const gravity = 9.80665
const hour = 3600.0
const day = 24 * hour
const year = 365.25 * day
const us_gallon = 231 * inch * inch * inch
const uk_gallon = 4.54609e-3
const speed_of_light = 299_792_458.0
const astronomical_unit = 149_597_870_700.0

const entries: List<Entry> = [
  unit("g", "gram gramme", 1e-3, mass, :metric),
  unit("t", "tonne metric-ton", 1e3, mass, :large),
  unit("lb lbs", "pound", pound, mass),
  unit("oz", "ounce", pound / 16, mass),
  unit("st", "stone", 14 * pound, mass),
  unit("", "us-ton", 2000 * pound, mass),
  unit("", "uk-ton", 2240 * pound, mass),
  unit("Da", "dalton", 1.66053906892e-27, mass, :large),
  unit("m", "metre meter", 1, length, :metric),
  unit("", "micron", 1e-6, length),
  unit("Å", "angstrom", 1e-10, length),
  unit("in", "inch inches", inch, length),
  unit("ft", "foot feet", foot, length),
  unit("yd", "yard", 3 * foot, length),
  unit("", "furlong", mile / 8, length),
  unit("mi", "mile", mile, length),
  unit("nmi", "nautical-mile", 1852, length),
  unit("au AU", "", astronomical_unit, length),
  unit("", "light-second", speed_of_light, length),
  unit("", "light-minute", speed_of_light * 60, length),
  unit("ly", "light-year lightyear", speed_of_light * year, length, :large),
  unit("pc", "parsec", astronomical_unit * 648_000 / pi, length, :large),
  unit("s", "second sec", 1, time, :metric),
  unit("", "minute min", 60, time),
  unit("h", "hour hr", hour, time),
  unit("d", "day", day, time),
  unit("", "week", 7 * day, time),
  unit("", "fortnight", 14 * day, time),
  unit("", "month", year / 12, time),
  unit("yr", "year yr", year, time, :large),
  unit("", "decade", 10 * year, time),
  unit("", "century centuries", 100 * year, time),
  unit("A", "ampere amp", 1, current, :metric),
  unit("K", "kelvin", 1, temperature, :metric),
  unit("mol", "mole", 1, amount, :metric),
  unit("cd", "candela", 1, luminosity, :metric),
  unit("rad", "radian", 1, angle, :metric),
  unit("deg °", "degree", pi / 180, angle),
  unit("", "arcminute arcmin", pi / 180 / 60, angle),
  unit("", "arcsecond arcsec", pi / 180 / 3600, angle),
  unit("ha", "hectare", 1e4, area),
  unit("", "acre", mile * mile / 640, area),
  unit("L l", "litre liter", 1e-3, volume, :metric),
  unit("cc", "", 1e-6, volume),
  unit("", "us-gallon", us_gallon, volume),
  unit("", "uk-gallon", uk_gallon, volume),
  unit("", "us-pint", us_gallon / 8, volume),
  unit("", "uk-pint", uk_gallon / 8, volume),
  unit("Hz", "hertz", 1, frequency, :metric),
  unit("rpm bpm", "", 1.0 / 60, frequency),
  unit("mph", "", mile / hour, speed),
  unit("kph", "", 1000 / hour, speed),
  unit("kn", "knot", 1852 / hour, speed),
  unit("", "gee", gravity, acceleration),
  unit("N", "newton", 1, force, :metric),
  unit("lbf", "", pound * gravity, force),
  unit("Pa", "pascal", 1, pressure, :metric),
  unit("bar", "bar", 1e5, pressure, :metric),
  unit("atm", "atmosphere", 101_325, pressure),
  unit("psi", "", pound * gravity / (inch * inch), pressure),
  unit("mmHg", "", 133.322387415, pressure),
  unit("J", "joule", 1, energy, :metric),
  unit("Wh", "watt-hour", hour, energy, :metric),
  unit("eV", "electronvolt", 1.602176634e-19, energy, :metric),
  unit("cal", "", 4.184, energy, :large),
  unit("", "kilocalorie", 4184, energy),
  unit("", "btu", 1055.05585262, energy),
  unit("", "erg", 1e-7, energy),
  unit("W", "watt", 1, power, :metric),
  unit("hp", "horsepower", 550 * foot * pound * gravity, power),
  unit("C", "coulomb", 1, charge, :metric),
  unit("Ah", "amp-hour", hour, charge, :metric),
  unit("V", "volt", 1, voltage, :metric),
  unit("Ω", "ohm", 1, resistance, :metric),
  unit("F", "farad", 1, capacitance, :metric),
  unit("T", "tesla", 1, magnetic_field, :metric),
  unit("", "gauss", 1e-4, magnetic_field),
  unit("", "thousand", 1e3, number),
  unit("", "million", 1e6, number),
  unit("", "billion", 1e9, number),
  unit("", "trillion", 1e12, number),
]

// A prefix's symbol goes with a unit's symbol, and its name with a unit's name. Micro has both the
// micro sign and the Greek letter.
table Prefix | symbols: Str       | exponent: Int {
  quetta     | "Q"                | 30
  ronna      | "R"                | 27
  yotta      | "Y"                | 24
  zetta      | "Z"                | 21
  exa        | "E"                | 18
  peta       | "P"                | 15
  tera       | "T"                | 12
  giga       | "G"                | 9
  mega       | "M"                | 6
  kilo       | "k"                | 3
  hecto      | "h"                | 2
  deca       | "da"               | 1
  deci       | "d"                | -1
  centi      | "c"                | -2
  milli      | "m"                | -3
  micro      | "u \u{b5} \u{3bc}" | -6
  nano       | "n"                | -9
  pico       | "p"                | -12
  femto      | "f"                | -15
  atto       | "a"                | -18
  zepto      | "z"                | -21
  yocto      | "y"                | -24
  ronto      | "r"                | -27
  quecto     | "q"                | -30
}

table allows(prefixes: Prefixes, prefix: Prefix) -> Bool {
  :metric | _                       => true
  :large  | :kilo or :mega or :giga => true
  _       | _                       => false
}

// Lists each way to write a unit, with and without its prefixes, and what it stands for.
fn spellings(of_unit: fn(Entry) -> Str, of_prefix: fn(Prefix) -> Str) -> List<(Text, Unit)> {
  var all = List<(Text, Unit)>()
  for entry in entries {
    plain = Unit { log_size: entry.size.log10(), dimension: entry.dimension }
    for word in of_unit(entry).words() {
      all.push((word, plain))
      for prefix in Prefix.all.filter(each => allows(entry.prefixes, each)) {
        scaled = Unit { ..plain, log_size: plain.log_size + F64(prefix.exponent) }
        for start in of_prefix(prefix).words() { all.push(("{start}{word}", scaled)) }
      }
    }
  }

  all
}

fn symbols() -> List<(Text, Unit)> { spellings(entry => entry.symbols, prefix => prefix.symbols) }

fn names() -> List<(Text, Unit)> { spellings(entry => entry.names, prefix => prefix.name) }

const by_symbol: Map<Text, Unit> = Map.of_pairs(symbols())
const by_name: Map<Text, Unit> = Map.of_pairs(names())

// A name of two words may have a space or a hyphen between them.
pub fn find(spelling: Str) -> Unit? {
  if by_symbol.get(spelling) is some(found) { return found }
  name = spelling.lower_ascii().replace(" ", "-")
  by_name.get(name) else by_name.get(name.trim_suffix("s"))
}

// Lists the units of each dimension by their usual spellings, marked for the prefixes they take.
pub fn listing() -> Map<Text, List<Text>> {
  var groups = Map<Text, List<Text>>()
  for entry in entries {
    mark = entry.prefixes.mark
    groups.get_or_insert(entry.dimension.describe(), [])
      .push(match (entry.symbols.words().first(), entry.names.words().first()) {
        (some(symbol), some(name)) if symbol != name => "{symbol}{mark} ({name})"
        (some(word), _) | (none, some(word)) => "{word}{mark}"
        (none, none) => panic("a unit has a symbol or a name")
      })
  }

  groups
}

// For a name of one or two words that `find` leaves out because it has several meanings, returns
// what to type instead.
pub fn choices_for(name: Str) -> Str? {
  if by_symbol.has(name) { return none }  // A symbol's case counts, so "pT" isn't "pt".

  match name.lower_ascii().words().list() {
    ["ton" | "tons"] => "tonne, us-ton or uk-ton"
    ["gal" | "gallon" | "gallons"] => "us-gallon or uk-gallon"
    ["pt" | "pint" | "pints"] => "us-pint or uk-pint"
    ["fl", "oz" | "ounce" | "ounces"] => "mL"
    ["calorie" | "calories"] => "cal or kcal"
    else => none
  }
}
