// Reads unit text, such as "kg m^2/s^2", "miles per hour" or "J/(kg K)".
//
//     expression = [product] {("/" | "per") factor}
//     product    = factor {["*" | "·"] factor}
//     factor     = (word | "(" expression ")") ["^" integer | "²" | "³"] | ("square" | "cubic") word
import unicode
import ./catalog { Unit }
import ./degrees
import ./dimensions

// Within this, exponents stay exact and a log keeps a dozen decimal places.
pub const max_power = 1000.0

const one = Unit { log_size: 0, dimension: dimensions.number }

// A word holds no digits, so no case can repeat any part of a value.
pub type BadUnit =
  | unknown(word: Text)
  | several_meanings(word: Text, choices: Text)
  | unit_after_degree
  | product_after_division
  | malformed
  | out_of_range

pub BadUnit is Shown {
  fn text(self) -> Text {
    match self {
      :unknown(word) => "\"{word}\" isn't a known unit; for a list, type: units"
      :several_meanings(word, choices) => "\"{word}\" has several meanings, so type {choices}"
      :unit_after_degree => "a degree followed by another unit has several meanings, "
        + "so type the angle alone, or °C or °F by itself"
      :product_after_division => "a/b c can be read in two ways, so type a/(b c) or a c/b"
      :malformed => "those units can't be read; they should look like km/h, kg m^2 or J/(kg K)"
      :out_of_range => "those units have too large a power"
    }
  }
}

// Empty text is the unit of a pure number.
pub fn parse(text: Str) -> Unit {
  claim if succeeds { result.dimension.has_powers_within(max_power) }

  var tokens = tokenize(unicode.nfc(text))
  if tokens.is_empty() { return one }
  if degrees.has_unit_after_degree(tokens) { fail BadUnit.unit_after_degree }
  unit = read_expression(edit tokens).unit
  if not tokens.is_empty() { fail BadUnit.malformed }
  checked(unit)
}

pub type Token = word(Text) | times | over | power(Int) | power_of_next(Int) | open | close

fn tokenize(text: Str) -> Deque<Token> {
  var tokens = Deque<Token>(), rest = text.trim_start()
  while rest.chars.first() is some(first) {
    var size = first.utf8_size()
    tokens.push_back(match first {
      '*' | '·' => :times
      '/' => :over
      '(' => :open
      ')' => :close
      '²' => :power(2)
      '³' => :power(3)
      '^' => {
        (digits, _) = unicode.split_prefix_where(rest[1..], char => char.is_digit() or char == '-')
        size += digits.size
        :power(digits.to_int() else fail BadUnit.malformed)
      }
      else => {
        if not is_letter(first) { fail BadUnit.malformed }
        (word, _) = unicode.split_prefix_where(rest, char => is_letter(char) or char == '-')
        size = word.size
        match word.lower_ascii()[..] {
          "per" => :over
          "square" | "sq" => :power_of_next(2)
          "cubic" => :power_of_next(3)
          else => :word(word)
        }
      }
    })

    rest = rest[size..].trim_start()
  }

  tokens
}

fn is_letter(char: Char) -> Bool { unicode.is_letter(char) or char == '°' }

// Consumes the next token if it's `token`.
fn skip(edit tokens: Deque<Token>, token: Token) -> Bool {
  is_next = tokens.first() == token
  if is_next { _ = tokens.pop_front() }
  is_next
}

fn continues_product(tokens: Deque<Token>) -> Bool {
  tokens.first() is some(:times | :word(_) | :power_of_next(_) | :open)
}

// `highest_power` is the most that any one word in it is raised to. That multiplies the word's
// rounding error, even if the word then cancels out.
data Term { unit: Unit, highest_power: F64 = 1 }

fn Term.times(self, other: Term) -> Term {
  Term { unit: @unit + other.unit, highest_power: max(@highest_power, other.highest_power) }
}

fn Term.raised_to(self, exponent: Int) -> Term {
  highest_power = @highest_power * F64(exponent).abs()
  if highest_power > max_power { fail BadUnit.out_of_range }
  Term { unit: checked(@unit * F64(exponent)), highest_power }
}

// allow(may-not-terminate): each level consumes a "(", and the server limits a line's length.
fn read_expression(edit tokens: Deque<Token>) -> Term {
  var term = if tokens.first() is some(:over) {
    Term { unit: one }
  } else {
    read_factor(edit tokens)
  }

  while continues_product(tokens) {
    _ = skip(edit tokens, :times)
    term = term.times(read_factor(edit tokens))
  }

  while skip(edit tokens, :over) { term = term.times(read_factor(edit tokens).raised_to(-1)) }
  if continues_product(tokens) { fail BadUnit.product_after_division }
  term
}

fn read_factor(edit tokens: Deque<Token>) -> Term {
  base = match tokens.pop_front() {
    some(:word(word)) => Term { unit: read_named(word, edit tokens) }
    some(:power_of_next(exponent)) => {
      some(:word(word)) = tokens.pop_front() else fail BadUnit.malformed
      return Term { unit: read_named(word, edit tokens) }.raised_to(exponent)
    }
    some(:open) => {
      inner = read_expression(edit tokens)
      if not skip(edit tokens, :close) { fail BadUnit.malformed }
      inner
    }
    else => fail BadUnit.malformed
  }

  some(:power(exponent)) = tokens.first() else return base
  _ = tokens.pop_front()
  base.raised_to(exponent)
}

// Two words that make a name are never a product, even if each is a unit too, as in "us gallons".
fn read_named(word: Str, edit tokens: Deque<Token>) -> Unit {
  if tokens.first() is some(:word(next)) and look_up("{word} {next}") is some(unit) {
    _ = tokens.pop_front()
    return unit
  }

  look_up(word) else fail BadUnit.unknown(word)
}

fn look_up(name: Str) -> Unit? {
  if catalog.choices_for(name) is some(choices) { fail BadUnit.several_meanings(name, choices) }
  if degrees.is_scale_name(name) {
    fail BadUnit.several_meanings(name, "K, or °C or °F by itself")
  }

  catalog.find(name)
}

fn checked(unit: Unit) -> Unit {
  is_in_range = unit.log_size.abs() <= max_power and unit.dimension.has_powers_within(max_power)
  if is_in_range { unit } else { fail BadUnit.out_of_range }
}
