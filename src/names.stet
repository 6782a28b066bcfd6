// Which names are the same player's.
import unicode

const dot_above = '\u{307}'

// Two names are the same if their keys are. Case doesn't count, and accents do. But Turkish pairs I
// with ı and İ with i, and a name doesn't say what language it's in, so those four are one letter.
pub fn key(name: Str) -> Text {
  var folded = "", is_on_i = false
  for char in unicode.nfd(unicode.name_key(name)).chars {
    letter = if char == 'ı' { 'i' } else { char }
    if unicode.category(letter) is not :nonspacing_mark { is_on_i = letter == 'i' }
    if not (is_on_i and letter == dot_above) { folded.push_char(letter) }
  }

  folded
}

expect key(each("İpek", "ipek", "IPEK", "ıpek", "I\u{307}pek")) == key("Ipek")
expect key(each("Ípek", "Ïpek", "Iṗek", "Ipėk")) != key("Ipek")
expect key("Straße") == key("STRASSE") and key("Οδυσσέας") == key("ΟΔΥΣΣΈΑΣ")
