import ./issue { Ad, Article, Sheet }
import ./old_module { old_plan }
import ./plan { ArticlePage, Content }

fn plan_with_ads(ads: [Ad]) -> Plan {
  old_plan(Issue {
    title: "Winter",
    sheets: [Sheet { pages: 4, color: :outer }],
    articles: [Article { title: "Poems", kind: "review", pages: 1, starts: 4 }],
    ads,
  })
}

fn plan_with_articles(articles: [Article]) -> Plan {
  old_plan(Issue { title: "T", sheets: [Sheet { pages: 8 }], articles })
}

// Returns a plan of eight pages that has a three-page essay on these.
fn essay_on(numbers: [Int]) -> Plan {
  var pages = [Content.cover] + List.filled(7, Content.filler)
  for part, number in numbers {
    pages[number - 1] = :article(ArticlePage { article: 0, part })
  }

  articles: List<Article> = [Article { title: "Essay", pages: 3 }]
  issue = Issue { title: "T", sheets: [Sheet { pages: 8 }], articles }
  Plan.checked(issue, List.filled(8, false), pages)
}

// Returns the lines that follow the drawing.
fn lists(plan: Plan) -> List<Text> {
  section("PLAN", plan).split_text("\n\n").list()[2].lines().map(line => copy line)
}

test "the header lists the color pages" {
  expect header(plan_with_ads([])) == "Winter: 4 pages\nColor pages (in a double border): 1, 4\n"
  expect header(essay_on([2, 3, 4])) == "T: 8 pages\nColor pages (in a double border): none\n"
}

test "a plan that meets everything says so" {
  plan = plan_with_ads([Ad { advertiser: "Cafe", contracted: [:inside_front_cover] }])
  expect lists(plan) == [
    "Advertisements left out: none",
    "Contracted positions unmet: none",
    "Preferences unmet: none",
  ]
}

test "each thing that's unmet has a line" {
  plan = plan_with_ads([
    Ad { advertiser: "Museum", color: true, contracted: [:back_cover] },
    Ad {
      advertiser: "Cafe",
      contracted: [:facing("review")],
      preferred: [:left_page, :right_page],
    },
    Ad { advertiser: "Books", preferred: [:facing("reveiw"), :page(5)] },
  ])
  expect lists(plan) == [
    "Advertisements left out: 1",
    "  Ad 1 (Museum)",
    "Contracted positions unmet: 2",
    "  Ad 1 (Museum) wanted the back cover, but has no page",
    `  Ad 2 (Cafe) wanted to face "review", but is on page 2`,
    "Preferences unmet: 3",
    "  Ad 2 (Cafe) wanted a left page, but is on page 2",
    `  Ad 3 (Books) wanted to face "reveiw" (there's no such article), but is on page 3`,
    "  Ad 3 (Books) wanted page 5 (there's no such page), but is on page 3",
  ]
}

test "unmet article preferences come after the contracts, by article and then as written" {
  plan = plan_with_articles([
    Article { title: "Contents", pages: 1, preferred: [:full_spread, :page(9), :unbroken, :color] },
    Article { title: "שירים", pages: 2, starts: 5, preferred: [:left_page, :right_page] },
  ])
  expect lists(plan) == [
    "Advertisements left out: none",
    "Contracted positions unmet: none",
    "Article preferences unmet: 4",
    "  Contents wanted to open on a full spread, but is on 2",
    "  Contents wanted to open on page 9 (there's no such page), but is on 2",
    "  Contents wanted to be in color, but is on 2",
    "  \u{2068}שירים\u{2069} wanted to open on a right page, but is on 5-6",
    "Preferences unmet: none",
  ]
}

test "article preferences have a list if any article has a condition of either sort" {
  plain = Article { title: "A", pages: 1 }
  asking =
    each(Article { ..plain, required: [:unbroken] }, Article { ..plain, preferred: [:unbroken] })
  expect lists(plan_with_articles([plain, asking])).has("Article preferences unmet: none")
  expect lists(plan_with_articles([plain, plain])).size == 3
}

test "each position has its own words" {
  issue = plan_with_ads([]).issue
  positions: List<Position> = [
    :back_cover,
    :inside_front_cover,
    :inside_back_cover,
    :center_spread,
    :front_half,
    :left_page,
    :right_page,
    :page(4),
    :facing("Poems"),
  ]
  expect positions.map(position => wording(issue, position)) == [
    "the back cover",
    "the inside front cover",
    "the inside back cover",
    "the center spread",
    "the front half",
    "a left page",
    "a right page",
    "page 4",
    `to face "Poems"`,
  ]
}

test "an article has shifted if any one of its pages has" {
  expect shifts(essay_on([3, 4, 5]), essay_on([3, 4, 5])).is_empty()
  expect shifts(essay_on([3, 4, 5]), essay_on([2, 4, 5])) == ["Essay: from 3-5 to 2, 4-5"]
  expect shifts(essay_on([3, 4, 5]), essay_on([3, 4, 6])) == ["Essay: from 3-5 to 3-4, 6"]
  expect shifts(essay_on([3, 4, 6]), essay_on([3, 5, 6])) == ["Essay: from 3-4, 6 to 3, 5-6"]
}
