// A number with its units, such as "150 t". Its size is kept as a base-10 log, which is what's
// scored, and which can't overflow when it's converted.
import ./catalog { Unit }
import ./dimensions { Dimension }
import ./units

// A float spans 309 orders of magnitude each way, and a unit spans `units.max_power`.
pub type LogSize = F64 where -1400 <= it <= 1400

// What a number is measured in. `offset` is added to it before `unit` applies, as for °C.
data Scale { text: Text, unit: Unit, offset: F64 = 0 }

pub type Quantity {
  pub readonly typed: Text,
  pub readonly log_size: LogSize,  // In SI base units.
  scale: Scale,
}
  // No exponent is NaN, so dimensions can be compared.
  claim @scale.unit.dimension.has_powers_within(units.max_power)

pub type BadQuantity = bad_number | out_of_range | not_positive | below_absolute_zero

pub BadQuantity is Shown {
  fn text(self) -> Text {
    match self {
      :bad_number => "a value has to begin with a number like 150, 0.3 or 3e8, with no commas"
      :out_of_range => "a number has to be between about 1e-307 and 1e308"
      :not_positive => "a value has to be above zero"
      :below_absolute_zero => "a temperature has to be above absolute zero"
    }
  }
}

pub fn parse(text: Str) -> Quantity {
  claim if succeeds { result.typed == text.trim() }

  typed = text.trim()
  (number, unit_text) = read_number(typed)
  scale = read_scale(unit_text.trim())
  size = number + scale.offset
  if size <= 0 {
    fail if scale.offset == 0 { BadQuantity.not_positive } else { BadQuantity.below_absolute_zero }
  }

  log_size = LogSize.of(size.log10() + scale.unit.log_size)
    else panic("a number and a unit each have a range")
  Quantity { typed, log_size, scale }
}

const digit_or_point = ascii_set("0123456789.")

// Returns the number that `text` begins with, and the text after it.
fn read_number(text: Str) -> (F64, Str) {
  mantissa_end = text.skip(after_sign(text, 0), digit_or_point)
  var end = mantissa_end
  if text.get(end) is some('e' | 'E') {
    // With no digit after it, the letter begins a unit, as in "5eV".
    start = after_sign(text, end + 1)
    if text.get(start) is some('0'..='9') { end = text.skip(start, digit_or_point) }
  }

  if text.get(end) is some(',') { fail BadQuantity.bad_number }
  number = text[..end].parse_float() catch reason {
    fail if reason is :malformed { BadQuantity.bad_number } else { BadQuantity.out_of_range }
  }

  is_zero = not text[..mantissa_end].bytes.any(byte => byte is '1'..='9')
  if number.abs() < F64.smallest_normal() and not is_zero { fail BadQuantity.out_of_range }
  (number, text[end..])
}

fn after_sign(text: Str, at: Size) -> Size {
  if text.get(at) is some('+' | '-') { at + 1 } else { at }
}

const kelvin = Unit { log_size: 0, dimension: dimensions.temperature }
const rankine = Unit { ..kelvin, log_size: (5.0 / 9.0).log10() }

fn read_scale(text: Str) -> Scale {
  if is_temperature_scale(text, "c", "celsius") {
    return Scale { text, unit: kelvin, offset: 273.15 }
  }

  if is_temperature_scale(text, "f", "fahrenheit") {
    return Scale { text, unit: rankine, offset: 459.67 }
  }

  Scale { text, unit: units.parse(text) }
}

// The letter alone doesn't count, since C is the coulomb and F is the farad.
fn is_temperature_scale(text: Str, letter: Str, name: Str) -> Bool {
  spelled = text.lower_ascii()
  spelled == name or catalog.degree_words.any(degrees => {
    spelled.strip_prefix(degrees) is some(rest) and (rest.trim() == letter or rest.trim() == name)
  })
}

pub fn Quantity.dimension(self) -> Dimension { @scale.unit.dimension }

// Writes this quantity in the units that `other` was typed in, to six significant figures.
pub fn Quantity.in_units_of(self, other: Quantity) -> Text {
  proved require @dimension() == other.dimension()

  log = @log_size - other.scale.unit.log_size
  offset = other.scale.offset

  // Past 1e12, an offset doesn't reach the figures that are shown.
  number = if offset == 0 or log > 12 {
    format_power_of_ten(log)
  } else {
    format_reading(10.0.pow(log) - offset)
  }

  if other.scale.text.is_empty() { number } else { "{number} {other.scale.text}" }
}

// Taking away an offset leaves a rounding error, which mustn't show in a reading such as 0 °C.
fn format_reading(reading: F64) -> Text {
  rounded = reading.round_to(9)
  if rounded == 0 { return "0" }
  "{if rounded < 0 { "-" } else { "" }}{format_power_of_ten(rounded.abs().log10())}"
}

fn format_power_of_ten(log: F64) -> Text {
  var exponent = log.floor().to_int() else panic("a quantity's log is finite")
  var figures = 10.0.pow(log - log.floor() + 5).round().to_int() else panic("it has six figures")
  if figures == 1_000_000 {
    figures = 100_000
    exponent += 1
  }

  if -4 <= exponent < 6 {
    F64.from_decimal(figures, exponent - 5).without_exponent()
  } else {
    "{F64.from_decimal(figures, -5)}e{exponent}"
  }
}
