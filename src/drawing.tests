import ./issue { Ad, Article, Issue, Sheet }
import ./old_module { old_plan }
import ./plan { Content }

fn drawn(article: Article, advertiser: Str) -> Text {
  spreads(old_plan(Issue {
    title: "Winter",
    sheets: [Sheet { pages: 8, color: :outer }],
    articles: [article],
    ads: [Ad { advertiser, color: true }],
  }))
}

test "the spreads run from right to left, with color pages in a double border" {
  article = Article { title: "A Long Walk in Haifa", kind: "essay", pages: 2 }
  expect drawn(article, "Museum").lines() == [
    "┌─────── 3 ───────┐┌─────── 2 ───────┐   ╔═══════ 1 ═══════╗",
    "│ 2/2 essay       ││ 1/2 essay       │   ║ COVER           ║",
    "│ A Long Walk in… ││ A Long Walk in… │   ║ Winter          ║",
    "└─────────────────┘└─────────────────┘   ╚═════════════════╝",
    "┌─────── 7 ───────┐┌─────── 6 ───────┐   ╔═══════ 5 ═══════╗╔═══════ 4 ═══════╗",
    "│ (filler)        ││ (filler)        │   ║ (filler)        ║║ AD 1, color     ║",
    "│                 ││                 │   ║                 ║║ Museum          ║",
    "└─────────────────┘└─────────────────┘   ╚═════════════════╝╚═════════════════╝",
    "                                                            ╔═══════ 8 ═══════╗",
    "                                                            ║ (filler)        ║",
    "                                                            ║                 ║",
    "                                                            ╚═════════════════╝",
  ]
}

test "Hebrew titles are isolated from each other, and their vowel points take no room" {
  drawing = drawn(Article { title: "שִׁירָה", pages: 2 }, "מוזיאון")
  cell = "│ \u{2068}שִׁירָה\u{2069}            │"
  expect drawing.contains(cell + cell)
}

test "Syriac titles are isolated too" {
  cell = "│ \u{2068}ܐܪܡܝܐ\u{2069}           │"
  expect drawn(Article { title: "ܐܪܡܝܐ", pages: 2 }, "Museum").contains(cell + cell)
}

test "a standby advertisement has its number above its name" {
  issue = Issue { title: "T", sheets: [Sheet { pages: 4 }], standby: ["Offer", "Alon Books"] }
  pages: List<Content> = [:cover, :standby(1), :standby(0), :filler]
  expect spreads(Plan.checked(issue, List.filled(4, false), pages)).lines()[1..3] == [
    "│ STANDBY 1       ││ STANDBY 2       │   │ COVER           │",
    "│ Offer           ││ Alon Books      │   │ T               │",
  ]
}
