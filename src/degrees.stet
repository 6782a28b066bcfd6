// The rule on degrees. A degree is an angle, but people also type it for a temperature, and before
// a compass point. So the text after a value's number meets these checks in order, and the first
// that it fits decides.
//
// 1. `temperature_scale` accepts text that's just °C or °F, as in "deg C" or "celsius".
// 2. `has_unit_after_degree` refuses text in which a unit follows a degree, as in "deg C/km" or
//    "°N". It looks at all the words before any is read, so it comes before an unknown unit.
// 3. `is_scale_name` refuses a temperature that's left, as in "°C/km" or "K degrees". It's asked of
//    each name as that's read, so an earlier mistake comes first. "deg c/km" gets this far, because
//    C is the coulomb and c is no unit.
//
// A degree that passes all three is an angle, as in "deg/s", "deg^2" or "deg*N".
import ./catalog
import ./units { Token }

const degree_words: List<Text> = ["°", "deg", "degree", "degrees"]

pub table TemperatureScale | letter: Str {
  celsius                  | "c"
  fahrenheit               | "f"
}

// Check 1. The letter alone doesn't count, since C is the coulomb and F is the farad.
pub fn temperature_scale(text: Str) -> TemperatureScale? {
  spelled = text.lower_ascii()
  TemperatureScale.all.first_where(scale => scale.is_spelled(spelled))
}

fn TemperatureScale.is_spelled(self, spelled: Str) -> Bool {
  spelled == @name or degree_words.any(degree => {
    spelled.strip_prefix(degree) is some(rest) and (rest.trim() == @letter or rest.trim() == @name)
  })
}

// Check 2. As in "° N" or "degrees (C)", that's more likely a compass point or a scale than a
// product.
pub fn has_unit_after_degree(tokens: Deque<Token>) -> Bool {
  for at, token in tokens {
    :word(word) = token else continue
    if degree_words.has(word.lower_ascii()) {
      if is_followed_by_name(tokens, at) { return true }
    } else if is_degree_joined_to_name(word) {
      return true
    }
  }

  false
}

// A name has one word or two, and may come after opening brackets, "square" or "cubic".
fn is_followed_by_name(tokens: Deque<Token>, at: Size) -> Bool {
  var next = at + 1
  while tokens.get(next) is some(:open | :power_of_next(_)) { next += 1 }
  some(:word(first)) = tokens.get(next) else return false
  is_name(first) or (tokens.get(next + 1) is some(:word(second)) and is_name("{first} {second}"))
}

// With no space, as in "°N", the two are one word. But "°C" is a name itself.
fn is_degree_joined_to_name(word: Str) -> Bool {
  degree_words.any(degree => word.strip_prefix(degree) is some(rest) and is_name(rest))
    and not is_name(word)
}

// A name counts even if it would be refused for having several meanings, as "tons" would.
fn is_name(name: Str) -> Bool {
  catalog.find(name) is not none or catalog.choices_for(name) is not none or is_scale_name(name)
}

// Check 3, of a name that has one word or two.
pub fn is_scale_name(name: Str) -> Bool {
  match name.lower_ascii().cut(' ') {
    // Beside other units, these might mean a temperature or a difference of two.
    (word, none) => word is "°c" | "°f" | "degc" | "degf" | "celsius" | "fahrenheit"
    // Read as a product, these would be an angle times a coulomb, a farad or a kelvin.
    (one, some(other)) => are_degrees_of(one, other) or are_degrees_of(other, one)
  }
}

fn are_degrees_of(word: Str, scale: Str) -> Bool {
  scale is "c" | "f" | "k" | "kelvin" | "kelvins" and degree_words.has(word)
}
