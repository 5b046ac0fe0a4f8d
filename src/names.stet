// Names as people type them. Hebrew that's pasted from elsewhere often has invisible direction
// marks or vowel points in it, and keyboards differ in their quotes. None of those may make one
// advertiser into two.
import unicode

pub type Name = Text where not key(it).is_empty(), "can't be blank"

pub fn cleaned(name: Name) -> Name {
  Name.of(printable(name)) else panic("making a name printable doesn't change its key")
}

// Returns the name on one line, without anything that could steer a terminal.
fn printable(name: Str) -> Text {
  var kept = ""
  for char in name.chars {
    if char.is_space() {
      kept.push(' ')
    } else if not char.is_unsafe_to_print() {
      kept.push_char(char)
    }
  }

  unicode.words(kept).join(" ")
}

// Two names have the same key if they differ only in case, extra spaces, invisible
// characters, Hebrew points or how their quotes and dashes are typed.
fn key(name: Str) -> Text {
  // NFD splits a pointed letter that's one character, such as U+FB2A, into a letter and its points.
  var kept = ""
  for char in unicode.nfd(name).chars {
    if not (unicode.is_default_ignorable(char) or is_hebrew_point(char)) { kept.push_char(char) }
  }

  var plain = ""
  for char in unicode.name_key(printable(kept)).chars { plain.push_char(plain_form(char)) }
  with_quotes_closed_up(with_dashes_as_spaces(plain))
}

fn plain_form(char: Char) -> Char {
  if is_quote(char) { '\'' } else if is_dash(char) { '-' } else { char }
}

// Between two other characters, any run of dashes and spaces counts as one space.
fn with_dashes_as_spaces(plain: Str) -> Text {
  (leading, rest) = unicode.split_prefix_where(plain, char => char is '-' | ' ')
  (inner, trailing) = unicode.split_suffix_where(rest, char => char is '-' | ' ')
  leading + unicode.words(inner.replace("-", " ")).join(" ") + trailing
}

// Several quotes in a row count as one, and the spaces beside one don't count.
fn with_quotes_closed_up(plain: Str) -> Text {
  var kept = ""
  for at, between in plain.split('\'').list() {
    if at > 0 and not kept.ends_with("'") { kept.push('\'') }
    kept.add(between.trim())
  }

  kept
}

// Cantillation marks count too. The gaps between the ranges are punctuation, such as the maqaf.
table is_hebrew_point(char: Char) -> Bool {
  '\u{591}'..='\u{5bd}' or '\u{5bf}' or '\u{5c1}'..='\u{5c2}' => true
  '\u{5c4}'..='\u{5c5}' or '\u{5c7}' or '\u{fb1e}' => true
  else => false
}

table is_quote(char: Char) -> Bool {
  // Unicode's quotation marks
  '"' or '\'' or '«' or '»' or '\u{2018}'..='\u{201f}' or '\u{2039}'..='\u{203a}' => true
  '\u{2e42}' or '\u{300c}'..='\u{300f}' or '\u{301d}'..='\u{301f}' => true
  '\u{fe41}'..='\u{fe44}' or '\u{ff02}' or '\u{ff07}' or '\u{ff62}'..='\u{ff63}' => true
  // other apostrophes, and the geresh and gershayim
  '\u{2bb}'..='\u{2bd}' or '\u{2ee}' or '\u{55a}' or '\u{5f3}'..='\u{5f4}' => true
  // accents and primes, which are typed for quotes
  '`' or '\u{b4}' or '\u{ff40}' => true
  '\u{2b9}'..='\u{2ba}' or '\u{2032}'..='\u{2037}' or '\u{2057}' => true
  // ornamental quotes
  '\u{275b}'..='\u{2760}' or '\u{276e}'..='\u{276f}' or '\u{1f676}'..='\u{1f678}' => true
  else                          => false
}

// Unicode's dashes are this category, which has the maqaf, and the swung dash and the minus signs.
fn is_dash(char: Char) -> Bool {
  unicode.category(char) is :dash_punctuation
    or char is '\u{2053}' | '\u{207b}' | '\u{208b}' | '\u{2212}'
}

// Wraps right-to-left text in Unicode's isolate marks. Without them, a terminal would reverse two
// Hebrew names on one line along with the border between them, and so swap a spread's pages.
pub fn isolated(text: Str) -> Text {
  if text.chars.any(is_right_to_left) { "\u{2068}{text}\u{2069}" } else { text }
}

// Unicode sets these blocks aside for the scripts that are written from right to left.
table is_right_to_left(char: Char) -> Bool {
  '\u{590}'..='\u{8ff}' => true
  '\u{fb1d}'..='\u{fdff}' or '\u{fe70}'..='\u{fefc}' => true
  '\u{10800}'..='\u{10fff}' or '\u{1e800}'..='\u{1efff}' => true
  else                  => false
}

pub data Spellings { by_key: Map<Text, Name> = Map() }

// Returns the first spelling that was seen of this name.
pub fn Spellings.usual(edit self, name: Name) -> Name {
  @by_key.get_or_insert(key(name), cleaned(name))
}

expect printable(" two\nlines \u{1b}[31m") == "two lines [31m"
expect key("\u{200f}בנק\u{a0} הצפון\u{200e}") == key("בנק הצפון")
expect key("Bank Tavor") == key("bank TAVOR") and key("Bank Tavor") != key("BankTavor")

test "a name that's made printable is still the same name" (name: Text) {
  expect key(printable(name)) == key(name)
}
