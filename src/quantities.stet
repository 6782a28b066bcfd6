// A number with its units, such as "150 t". Its size is kept as a base-10 log, which is what's
// scored, and which can't overflow when it's converted.
import big { Integer }
import ./catalog { Unit }
import ./degrees
import ./dimensions { Dimension }
import ./units

// A float spans 309 orders of magnitude each way, and a unit spans `units.max_power`.
pub type LogSize = F64 where -1400 <= it <= 1400

// What a number is measured in. An offset is added to it before `unit` applies, as for °C.
data Scale { text: Text, unit: Unit, offset_hundredths: Int = 0 }

fn Scale.offset(self) -> F64 { F64(@offset_hundredths) / 100 }

// `mantissa` is the number as it was typed, up to any exponent.
data Number { value: F64, mantissa: Str }

pub type Quantity {
  pub readonly typed: Text,
  pub readonly log_size: LogSize,  // In SI base units.
  scale: Scale,
}
  // No exponent is NaN, so dimensions can be compared.
  claim @scale.unit.dimension.has_powers_within(units.max_power)

pub type BadQuantity = bad_number | out_of_range | not_positive | below_absolute_zero

pub BadQuantity is Shown {
  fn text(self) -> Text {
    match self {
      :bad_number => "a value has to begin with a number like 150, 0.3 or 3e8, with no commas"
      :out_of_range => "a number has to be between about 1e-307 and 1e308"
      :not_positive => "a value has to be above zero"
      :below_absolute_zero => "a temperature has to be above absolute zero"
    }
  }
}

pub fn parse(text: Str) -> Quantity {
  claim if succeeds { result.typed == text.trim() }

  typed = text.trim()
  (number, unit_text) = read_number(typed)
  scale = read_scale(unit_text.trim())
  size = add_offset(number, scale)
  if size < F64.smallest_normal() {
    fail if scale.offset() == 0 {
      BadQuantity.not_positive
    } else {
      BadQuantity.below_absolute_zero
    }
  }

  log_size = LogSize.of(size.log10() + scale.unit.log_size)
    else panic("a number and a unit each have a range")
  Quantity { typed, log_size, scale }
}

// Near absolute zero, a reading and its offset cancel in all the figures that a float holds. So a
// reading that's hundreds below zero is added exactly, from the digits that were typed.
fn add_offset(number: Number, scale: Scale) -> F64 {
  if not (-900 < number.value < -200) { return number.value + scale.offset() }

  // Whatever its exponent, such a reading is `digits / denominator` thousands below zero.
  var digits = Integer.from_int(0), denominator = Integer.from_int(1)
  for digit in number.mantissa.bytes.filter_map(byte => byte.to_digit(10)) {
    digits = digits.mul_int(10).add_int(digit)
    if not digits.is_zero() { denominator = denominator.mul_int(10) }
  }

  hundredths = denominator.mul_int(scale.offset_hundredths).sub(digits.mul_int(100_000))
  hundredths.divide_to_float(denominator.mul_int(100)) else panic("the sum is under a thousand")
}

const digit_or_point = ascii_set("0123456789.")

// Returns the number that `text` begins with, and the text after it.
fn read_number(text: Str) -> (Number, Str) {
  mantissa_end = text.skip(after_sign(text, 0), digit_or_point)
  var end = mantissa_end
  if text.get(end) is some('e' | 'E') {
    // With no digit after it, the letter begins a unit, as in "5eV".
    start = after_sign(text, end + 1)
    if text.get(start) is some('0'..='9') { end = text.skip(start, digit_or_point) }
  }

  if text.get(end) is some(',') { fail BadQuantity.bad_number }
  value = text[..end].parse_float() catch reason {
    fail if reason is :malformed { BadQuantity.bad_number } else { BadQuantity.out_of_range }
  }

  mantissa = text[..mantissa_end]
  is_zero = not mantissa.bytes.any(byte => byte is '1'..='9')
  if value.abs() < F64.smallest_normal() and not is_zero { fail BadQuantity.out_of_range }
  (Number { value, mantissa }, text[end..])
}

fn after_sign(text: Str, at: Size) -> Size {
  if text.get(at) is some('+' | '-') { at + 1 } else { at }
}

const kelvin = Unit { log_size: 0, dimension: dimensions.temperature }
const rankine = Unit { ..kelvin, log_size: (5.0 / 9.0).log10() }

fn read_scale(text: Str) -> Scale {
  match degrees.temperature_scale(text) {
    some(:celsius) => Scale { text, unit: kelvin, offset_hundredths: 273_15 }
    some(:fahrenheit) => Scale { text, unit: rankine, offset_hundredths: 459_67 }
    none => Scale { text, unit: units.parse(text) }
  }
}

pub fn Quantity.dimension(self) -> Dimension { @scale.unit.dimension }

// Writes this quantity in the units that `other` was typed in, to six significant figures.
pub fn Quantity.in_units_of(self, other: Quantity) -> Text {
  proved require @dimension() == other.dimension()

  log = @log_size - other.scale.unit.log_size
  offset = other.scale.offset()

  // Past 1e12, an offset doesn't reach the figures that are shown.
  number = if offset == 0 or log > 12 {
    format_power_of_ten(log)
  } else {
    format_reading(10.0.pow(log) - offset)
  }

  if other.scale.text.is_empty() { number } else { "{number} {other.scale.text}" }
}

// Taking away an offset leaves a rounding error, which mustn't show in a reading such as 0 °C.
fn format_reading(reading: F64) -> Text {
  rounded = reading.round_to(9)
  if rounded == 0 { return "0" }
  "{if rounded < 0 { "-" } else { "" }}{format_power_of_ten(rounded.abs().log10())}"
}

fn format_power_of_ten(log: F64) -> Text {
  var exponent = log.floor().to_int() else panic("a quantity's log is finite")
  var figures = 10.0.pow(log - log.floor() + 5).round().to_int() else panic("it has six figures")
  if figures == 1_000_000 {
    figures = 100_000
    exponent += 1
  }

  if -4 <= exponent < 6 {
    F64.from_decimal(figures, exponent - 5).without_exponent()
  } else {
    "{F64.from_decimal(figures, -5)}e{exponent}"
  }
}
