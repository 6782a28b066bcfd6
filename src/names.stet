// The rules on names: which are allowed, which are the same, and how those who tie are ordered.
//
// The three keys all ignore case, and differ in the rest, so none can stand in for another:
//
//     Key               Used for            Accents                       I, İ, ı and i
//     key               finding a player    make another name             are one letter
//     alphabetical_key  ties in `rounds`    only decide between equals    ı comes after Z
//     totals_key        ties in the totals  put a letter after Z          ı comes after Z
//
// A round's results use none of them. Their ties are in the order that the players first answered.
import unicode

pub const max_chars = 30

pub fn is_valid(name: Str) -> Bool {
  name.char_count() <= max_chars and name.chars.all(char => is_visible(char))
}

// Unicode counts these as printable, but they may be drawn as a space or as nothing.
const blanks: List<Char> = [
  '\u{2800}',   // Braille's blank cell
  '\u{fffc}',   // The place of a missing object
  '\u{13441}',  // Egyptian full blank
  '\u{13442}',  // Egyptian half blank
  '\u{16fe4}',  // Khitan filler
  '\u{1d159}',  // Music's null notehead
]

// With an invisible character, a name could look just like someone else's.
fn is_visible(char: Char) -> Bool {
  unicode.is_printable(char) and not unicode.is_default_ignorable(char) and not blanks.has(char)
}

const dot_above = '\u{307}'

// Two names are the same if their keys are. Case doesn't count, and accents do. But Turkish pairs I
// with ı and İ with i, and a name doesn't say what language it's in, so those four are one letter.
pub fn key(name: Str) -> Text {
  var folded = "", is_on_i = false
  for char in unicode.nfd(unicode.name_key(name)).chars {
    letter = if char == 'ı' { 'i' } else { char }
    if unicode.category(letter) is not :nonspacing_mark { is_on_i = letter == 'i' }
    if not (is_on_i and letter == dot_above) { folded.push_char(letter) }
  }

  folded
}

expect key(each("İpek", "ipek", "IPEK", "ıpek", "I\u{307}pek")) == key("Ipek")
expect key(each("Ípek", "Ïpek", "Iṗek", "Ipėk")) != key("Ipek")
expect key("Straße") == key("STRASSE") and key("Οδυσσέας") == key("ΟΔΥΣΣΈΑΣ")

// Case doesn't count, and accents only decide between names that are otherwise the same. A letter
// such as Ł isn't an accented one to Unicode, and so comes after Z.
pub fn alphabetical_key(name: Str) -> (List<Char>, Text) {
  folded = unicode.name_key(name)
  (unicode.nfd(folded).chars.filter(char => unicode.category(char) is not :nonspacing_mark), folded)
}

// Case doesn't count, and otherwise this is the order of Unicode's code points.
pub fn totals_key(name: Str) -> Text { unicode.name_key(name) }

test "the two orders differ on accents" {
  tied = ["Łukasz", "ışık", "Zoe", "Émile", "İpek", "eve"]
  expect tied.sorted_by(name => alphabetical_key(name))
    == ["Émile", "eve", "İpek", "Zoe", "ışık", "Łukasz"]
  expect tied.sorted_by(name => totals_key(name))
    == ["eve", "İpek", "Zoe", "Émile", "ışık", "Łukasz"]
}
