// Names as people type them. Hebrew that's pasted from elsewhere often has invisible direction
// marks or vowel points in it, and keyboards differ in their quotes. None of those may make one
// advertiser into two.
import unicode

pub type Name = Text where not key(it).is_empty(), "can't be blank"

pub fn cleaned(name: Name) -> Name {
  Name.of(printable(name)) else panic("making a name printable doesn't change its key")
}

// Returns the name on one line, without anything that could steer a terminal.
fn printable(name: Str) -> Text {
  var kept = ""
  for char in name.chars {
    if char.is_space() {
      kept.push(' ')
    } else if not char.is_unsafe_to_print() {
      kept.push_char(char)
    }
  }

  unicode.words(kept).join(" ")
}

// Two names have the same key if they differ only in case, extra spaces, invisible
// characters, Hebrew points or the style of their quotes and dashes.
fn key(name: Str) -> Text {
  // NFD splits a pointed letter that's one character, such as U+FB2A, into a letter and its points.
  var kept = ""
  for char in unicode.nfd(name).chars {
    if not (unicode.is_default_ignorable(char) or is_hebrew_point(char)) { kept.push_char(char) }
  }

  var plain = ""
  for char in unicode.name_key(printable(kept)).chars {
    if plain_mark(char) is some(mark) { plain.add(mark) } else { plain.push_char(char) }
  }

  plain
}

// Cantillation marks count too. The gaps between the ranges are punctuation, such as the maqaf.
table is_hebrew_point(char: Char) -> Bool {
  '\u{591}'..='\u{5bd}' or '\u{5bf}' or '\u{5c1}'..='\u{5c2}' => true
  '\u{5c4}'..='\u{5c5}' or '\u{5c7}' or '\u{fb1e}' => true
  else => false
}

// Gives quotes and dashes one form each, with Hebrew's geresh, gershayim and maqaf among them. A
// double quote is two apostrophes, since gershayim are often typed that way.
table plain_mark(char: Char) -> Str? {
  '`' or '\u{b4}' or '\u{2bc}' or '\u{5f3}' or '\u{2018}'..='\u{201b}' or '\u{2032}' => "'"
  '"' or '\u{5f4}' or '\u{201c}'..='\u{201f}' or '\u{2033}' => "''"
  '\u{5be}' or '\u{2010}'..='\u{2015}' or '\u{2212}' => "-"
  else => none
}

// Wraps right-to-left text in Unicode's isolate marks. Without them, a terminal would reverse two
// Hebrew names on one line along with the border between them, and so swap a spread's pages.
pub fn isolated(text: Str) -> Text {
  if text.chars.any(is_right_to_left) { "\u{2068}{text}\u{2069}" } else { text }
}

// Unicode sets these blocks aside for the scripts that are written from right to left.
table is_right_to_left(char: Char) -> Bool {
  '\u{590}'..='\u{8ff}' => true
  '\u{fb1d}'..='\u{fdff}' or '\u{fe70}'..='\u{fefc}' => true
  '\u{10800}'..='\u{10fff}' or '\u{1e800}'..='\u{1efff}' => true
  else                  => false
}

pub data Spellings { by_key: Map<Text, Name> = Map() }

// Returns the first spelling that was seen of this name.
pub fn Spellings.usual(edit self, name: Name) -> Name {
  @by_key.get_or_insert(key(name), cleaned(name))
}

expect printable(" two\nlines \u{1b}[31m") == "two lines [31m"
expect key("\u{200f}בנק\u{a0} הצפון\u{200e}") == key("בנק הצפון")
expect key("Bank Tavor") == key("bank TAVOR") and key("Bank Tavor") != key("BankTavor")

test "a name that's made printable is still the same name" (name: Text) {
  expect key(printable(name)) == key(name)
}
