// How right-to-left names are printed, so that a terminal doesn't swap two pages.
import server/scenarios
import ../main { run_with }

// Returns the names that a line has between isolate marks. It expects that the marks are paired,
// that there's no Hebrew or Arabic outside them, and that nothing else could steer a terminal.
fn isolated_names(line: Str) -> List<Text> {
  var found = List<Text>(), is_inside = false
  for char in line.chars {
    if char is '\u{2068}' | '\u{2069}' {
      expect is_inside == (char == '\u{2069}')
      is_inside = not is_inside
      if is_inside { found.push("") }
    } else {
      expect not char.is_unsafe_to_print()
      expect is_inside or char is not '\u{590}'..='\u{6ff}'
      if is_inside { found[found.size - 1].push_char(char) }
    }
  }

  expect not is_inside
  found
}

// It has a name in every place that one is printed. Some are too long for the drawing, some mix
// directions, and some have an escape, a line break or direction marks of their own.
const hebrew: Str = `
  {"title": "מרפסת\u001b\u202e", "sheets": [{"pages": 8}],
    "articles": [
      {"title": "שירים\nחדשים מן העיר הלבנה", "kind": "שי\u0007רה", "pages": 6}
    ],
    "ads": [
      {"advertiser": "Cafe\u2069 דקל", "contracted": [{"facing": "שירה"}],
        "preferred": [{"facing": "ראיון\u2066"}]},
      {"advertiser": "مقهى", "color": true, "contracted": ["back_cover"]}
    ]}
  `

test "every right-to-left name is isolated, wherever it's printed" with scenarios {
  var in_lists = List<Text>(), in_drawings = Set<Text>()
  for line in run_with(hebrew).stdout.lines() {
    found = isolated_names(line)
    if line.contains("│") {
      in_drawings.extend(found)
    } else if not found.is_empty() {
      in_lists.push(found.join(" / "))
    }
  }

  expect in_drawings.has_all(Set.of(["מרפסת", "1/6 שירה", "שירים חדשים מן…", "Cafe דקל"]))
  expect in_lists == [
    "מרפסת",
    "مقهى",
    "Cafe דקל / שירה",
    "مقهى",
    "Cafe דקל / ראיון",
    "مقهى",
    "مقهى",
    "Cafe דקל / ראיון",
    "שירים חדשים מן העיר הלבנה",
  ]
}
