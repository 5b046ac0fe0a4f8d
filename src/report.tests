import ./issue { Ad, Article, Sheet }
import ./old_module { old_plan }

fn plan_of(ads: [Ad]) -> Plan {
  old_plan(Issue {
    title: "Winter",
    sheets: [Sheet { pages: 4, color: :outer }],
    articles: [Article { title: "Poems", kind: "review", pages: 1, starts: 4 }],
    ads,
  })
}

// Returns the lines that follow the drawing.
fn lists(ads: [Ad]) -> List<Text> {
  text = section("PLAN", plan_of(ads))
  text.split_text("\n\n").list()[2].lines().map(line => copy line)
}

test "the header lists the color pages" {
  expect header(plan_of([])) == "Winter: 4 pages\nColor pages (in a double border): 1, 4\n"
}

test "a plan that meets everything says so" {
  expect lists([Ad { advertiser: "Cafe", contracted: [:inside_front_cover] }]) == [
    "Advertisements left out: none",
    "Contracted positions unmet: none",
    "Preferences unmet: none",
  ]
}

test "each thing that's unmet has a line" {
  expect lists([
    Ad { advertiser: "Museum", color: true, contracted: [:back_cover] },
    Ad {
      advertiser: "Cafe",
      contracted: [:facing("review")],
      preferred: [:left_page, :right_page],
    },
    Ad { advertiser: "Books", preferred: [:facing("reveiw"), :page(5)] },
  ])
    == [
      "Advertisements left out: 1",
      "  Ad 1 (Museum)",
      "Contracted positions unmet: 2",
      "  Ad 1 (Museum) wanted the back cover, but has no page",
      `  Ad 2 (Cafe) wanted to face "review", but is on page 2`,
      "Preferences unmet: 3",
      "  Ad 2 (Cafe) wanted a left page, but is on page 2",
      `  Ad 3 (Books) wanted to face "reveiw" (there's no such article), but is on page 3`,
      "  Ad 3 (Books) wanted page 5 (there's no such page), but is on page 3",
    ]
}

expect ranges([2, 4, 5, 6, 9, 10]) == "2, 4-6, 9-10"
