// Returns every letter of the scripts that have these names.
fn letters(scripts: Str) -> List<Char> {
  var found = List<Char>()
  for script in scripts.words() {
    bounds = unicode.property_ranges(script) else panic("{script} is a script")
    for range in bounds.chunks(2) {
      for code in range[0]..=range[1] {
        if Char.of(u32(code)) is some(char) and unicode.is_letter(char) { found.push(char) }
      }
    }
  }

  found
}

test "a letter of any right-to-left script gets a name isolated" {
  scripts = `
    Hebrew Arabic Syriac Samaritan Mandaic Thaana Nko Adlam Hanifi_Rohingya Yezidi Garay
    Mende_Kikakui Phoenician Imperial_Aramaic Nabataean Palmyrene Hatran Old_South_Arabian
    Old_North_Arabian Avestan Manichaean Sogdian Kharoshthi Old_Turkic Old_Hungarian Cypriot Lydian
    `
  for letter in letters(scripts) {
    expect isolated("1 {letter}") == "\u{2068}1 {letter}\u{2069}"
  }
}

test "a name in a left-to-right script is printed bare" {
  for letter in letters("Latin Cyrillic Greek Armenian Georgian Ethiopic Devanagari Hiragana") {
    expect isolated("1 {letter}") == "1 {letter}"
  }
}
