import ./samples { characters, hebrew_points, quotes }

// Returns every letter of the scripts that have these names.
fn letters(scripts: Str) -> List<Char> {
  scripts.words().list().flat_map(characters).filter(unicode.is_letter)
}

test "a letter of any right-to-left script gets a name isolated" {
  scripts = `
    Hebrew Arabic Syriac Samaritan Mandaic Thaana Nko Adlam Hanifi_Rohingya Yezidi Garay
    Mende_Kikakui Phoenician Imperial_Aramaic Nabataean Palmyrene Hatran Old_South_Arabian
    Old_North_Arabian Avestan Manichaean Sogdian Kharoshthi Old_Turkic Old_Hungarian Cypriot Lydian
    `
  for letter in letters(scripts) {
    expect isolated("1 {letter}") == "\u{2068}1 {letter}\u{2069}"
  }
}

test "a name in a left-to-right script is printed bare" {
  for letter in letters("Latin Cyrillic Greek Armenian Georgian Ethiopic Devanagari Hiragana") {
    expect isolated("1 {letter}") == "1 {letter}"
  }
}

// Unicode's single characters for a pointed letter, and in the same order, their bare letters.
const pointed_letters = "\u{fb1d}\u{fb1f}\u{fb2a}\u{fb2b}\u{fb2c}\u{fb2d}\u{fb2e}\u{fb2f}\u{fb30}"
  + "\u{fb31}\u{fb32}\u{fb33}\u{fb34}\u{fb35}\u{fb36}\u{fb38}\u{fb39}\u{fb3a}"
  + "\u{fb3b}\u{fb3c}\u{fb3e}\u{fb40}\u{fb41}\u{fb43}\u{fb44}\u{fb46}\u{fb47}"
  + "\u{fb48}\u{fb49}\u{fb4a}\u{fb4b}\u{fb4c}\u{fb4d}\u{fb4e}"

const bare_letters = "יײששששאאאבגדהוזטיךכלמנסףפצקרשתובכפ"

fn bare(char: Char) -> Text {
  if hebrew_points().has(char) { return "" }
  if char == '\u{5f4}' { return "\u{5f3}" }  // Gershayim match a geresh.
  at = pointed_letters.char_list().find(char) else return "{char}"
  "{bare_letters.char_list()[at]}"
}

test "two Hebrew characters match exactly when they're the same without their points" {
  hebrew = characters("Hebrew").map(char => (key("א{char}ב"), bare(char)))
  for (one_key, one_bare) in hebrew {
    for (other_key, other_bare) in hebrew {
      expect (one_key == other_key) == (one_bare == other_bare)
    }
  }
}

test "points with no letter are blank, and aren't a word of a name" {
  for point in hebrew_points() {
    expect Name.of("{point}") is none and Name.of("{point} \u{200f}{point}") is none
    expect key("{point} א {point} ב {point}") == key("א ב")
  }
}

test "a visible mark of any other script makes another name" {
  for mark in characters("Mark") {
    if unicode.script(mark) is :hebrew or unicode.is_default_ignorable(mark) { continue }
    expect key("e{mark}") != key("e") and key("א{mark}") != key("א")
  }

  expect key("Caf\u{e9}") == key("CAFE\u{301}") and key("Caf\u{e9}") != key("Cafe")
}

test "every quote matches an apostrophe, and no other punctuation or symbol does" {
  known = quotes().map(char => "{char}")
  for char in quotes() + characters("Punctuation") + characters("Symbol") {
    expect (key("a{char}b") == key("a'b")) == known.has(unicode.nfc("{char}"))
    expect key("a{char}b") != key("ab")
  }
}

test "every dash matches a space, and no other punctuation or symbol does" {
  dashes = characters("Dash")
  for char in characters("Punctuation") + characters("Symbol") {
    expect (key("a{char}b") == key("a b")) == dashes.has(char)
  }
}

test "a dash at either end is part of a name, whatever its style, and may be all of it" {
  for dash in characters("Dash") {
    expect Name.of("{dash}") is not none and key(" {dash} ") == key("-")
    expect key("{dash}a") == key("-a") and key("{dash}a") != key("a")
    expect key("a{dash}") == key("a-") and key("a{dash}") != key("a")
  }
}
