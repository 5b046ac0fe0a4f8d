// The positions that advertisers are promised, and which give way when not all can be kept.
import json
import server/scenarios
import ../issue { Article, Issue }
import ../main { both_drawn_as, no_plan_does_better, nothing_unmet, printout }
import ../samples

// Contracts the advertisements for these pages, and has each prefer to face a review.
fn promised_pages(take issue: Issue, pages: [Int]) -> Text {
  for at, edit ad in issue.ads {
    ad.contracted = [:page(pages[at])]
    ad.preferred = [:facing("review")]
  }

  json.encode(issue)
}

const every_fourth_page: List<Int> = [4, 8, 12, 16, 20, 24, 28, 32, 36, 40]

// The old plan has Alon Books on the back cover, which faces nothing.
const facing_a_review: Str = `
  {"title": "Spring", "sheets": [{"pages": 8, "color": "outer"}],
    "articles": [
      {"title": "A Long Walk in Haifa", "kind": "essay", "pages": 2},
      {"title": "Three Novels", "kind": "review", "pages": 1},
      {"title": "The Night Bus", "kind": "story", "pages": 2}],
    "ads": [
      {"advertiser": "Alon Books", "color": true, "contracted": [{"facing": "review"}],
        "preferred": ["left_page"]},
      {"advertiser": "Cafe Dekel", "contracted": ["inside_back_cover"],
        "preferred": ["right_page"]}]}
  `

test "an article is interrupted so that an advertisement faces the review" with scenarios {
  brief = """
    THE OLD PLAN: first gaps
    1/2 essay | 2/2 essay | 1/1 review | 1/2 story | 2/2 story | AD 2 | AD 1, color
    A Long Walk in…, A Long Walk in…, Three Novels, The Night Bus, The Night Bus, Cafe Dekel, Alon Books
    Advertisements left out: none
    Contracted positions unmet: 1
      Ad 1 (Alon Books) wanted to face "review", but is on page 8
    Preferences unmet: 2
      Ad 1 (Alon Books) wanted a left page, but is on page 8
      Ad 2 (Cafe Dekel) wanted a right page, but is on page 7
    THE NEW PLAN: promised positions
    1/2 essay | 2/2 essay | 1/1 review | AD 1, color | 1/2 story | AD 2 | 2/2 story
    A Long Walk in…, A Long Walk in…, Three Novels, Alon Books, The Night Bus, Cafe Dekel, The Night Bus
    Advertisements left out: none
    Contracted positions unmet: none
    Preferences unmet: 1
      Ad 2 (Cafe Dekel) wanted a right page, but is on page 7
    Articles shifted: 1
      The Night Bus: from 5-6 to 6, 8
    No plan with this running order does better by the advertisers.
    """
  printed = printout(facing_a_review)
  expect printed.header == "Spring: 8 pages\nColor pages (in a double border): 1, 4-5, 8"
  expect printed.in_brief() == brief
}

test "with no tries, that promise stays unmet and the last line warns of it" with scenarios {
  brief = """
    THE OLD PLAN: first gaps
    1/2 essay | 2/2 essay | 1/1 review | 1/2 story | 2/2 story | AD 2 | AD 1, color
    A Long Walk in…, A Long Walk in…, Three Novels, The Night Bus, The Night Bus, Cafe Dekel, Alon Books
    Advertisements left out: none
    Contracted positions unmet: 1
      Ad 1 (Alon Books) wanted to face "review", but is on page 8
    Preferences unmet: 2
      Ad 1 (Alon Books) wanted a left page, but is on page 8
      Ad 2 (Cafe Dekel) wanted a right page, but is on page 7
    THE NEW PLAN: promised positions
    1/2 essay | 2/2 essay | 1/1 review | 1/2 story | 2/2 story | AD 2 | AD 1, color
    A Long Walk in…, A Long Walk in…, Three Novels, The Night Bus, The Night Bus, Cafe Dekel, Alon Books
    Advertisements left out: none
    Contracted positions unmet: 1
      Ad 1 (Alon Books) wanted to face "review", but is on page 8
    Preferences unmet: 2
      Ad 1 (Alon Books) wanted a left page, but is on page 8
      Ad 2 (Cafe Dekel) wanted a right page, but is on page 7
    Articles shifted: none
    The search ran out of tries, so there may be a better plan. Raise --tries to look further.
    """
  printed = printout(facing_a_review, "--tries 0 issue.json")
  expect printed.header == "Spring: 8 pages\nColor pages (in a double border): 1, 4-5, 8"
  expect printed.in_brief() == brief
}

test "a contract is broken so that another advertisement has a page" with scenarios {
  source = `
    {"title": "Spring", "sheets": [{"pages": 4, "color": "outer"}],
      "articles": [{"title": "Contents", "pages": 1}],
      "ads": [
        {"advertiser": "Cafe Dekel", "contracted": ["back_cover"],
          "preferred": ["inside_front_cover"]},
        {"advertiser": "Design Museum", "color": true}]}
    `
  brief = """
    THE OLD PLAN: first gaps
    1/1 article | AD 1 | AD 2, color
    Contents, Cafe Dekel, Design Museum
    Advertisements left out: none
    Contracted positions unmet: 1
      Ad 1 (Cafe Dekel) wanted the back cover, but is on page 3
    Preferences unmet: 1
      Ad 1 (Cafe Dekel) wanted the inside front cover, but is on page 3
    THE NEW PLAN: promised positions
    AD 1 | 1/1 article | AD 2, color
    Cafe Dekel, Contents, Design Museum
    Advertisements left out: none
    Contracted positions unmet: 1
      Ad 1 (Cafe Dekel) wanted the back cover, but is on page 2
    Preferences unmet: none
    Articles shifted: 1
      Contents: from 2 to 3
    No plan with this running order does better by the advertisers.
    """
  printed = printout(source)
  expect printed.header == "Spring: 4 pages\nColor pages (in a double border): 1, 4"
  expect printed.in_brief() == brief
}

test "a contract gives way if it would put competitors on one spread" with scenarios {
  source = `
    {"title": "Spring", "sheets": [{"pages": 4}],
      "ads": [
        {"advertiser": "Bank Tavor", "preferred": ["left_page"]},
        {"advertiser": "Carmel Group", "contracted": ["front_half"]},
        {"advertiser": "Gilboa Life"}],
      "competitors": [["Bank Tavor", "Carmel Group"], ["Carmel Group", "Gilboa Life"]]}
    `
  brief = """
    THE OLD PLAN: first gaps
    AD 1 | AD 3 | AD 2
    Bank Tavor, Gilboa Life, Carmel Group
    Advertisements left out: none
    Contracted positions unmet: 1
      Ad 2 (Carmel Group) wanted the front half, but is on page 4
    Preferences unmet: 1
      Ad 1 (Bank Tavor) wanted a left page, but is on page 2
    THE NEW PLAN: promised positions
    AD 3 | AD 1 | AD 2
    Gilboa Life, Bank Tavor, Carmel Group
    Advertisements left out: none
    Contracted positions unmet: 1
      Ad 2 (Carmel Group) wanted the front half, but is on page 4
    Preferences unmet: none
    Articles shifted: none
    No plan with this running order does better by the advertisers.
    """
  printed = printout(source)
  expect printed.header == "Spring: 4 pages\nColor pages (in a double border): none"
  expect printed.in_brief() == brief
}

test "a promise of a page or an article that the issue lacks is just unmet" with scenarios {
  source = `
    {"title": "Spring",
      "sheets": [{"pages": 4, "color": "inner"}, {"pages": 4}, {"pages": 4, "color": "outer"}],
      "articles": [{"title": "White City", "pages": 9, "starts": 3}],
      "ads": [
        {"advertiser": "Alon Books",
          "contracted": [{"page": 13}, {"facing": "interview"}, {"page": 13}],
          "preferred": [{"page": 13}, {"page": 1}]}]}
    `
  brief = """
    THE OLD PLAN: first gaps
    AD 1 | 1/9 article | 2/9 article | 3/9 article | 4/9 article | 5/9 article | 6/9 article | 7/9 article | 8/9 article | 9/9 article | (filler)
    Alon Books, White City, White City, White City, White City, White City, White City, White City, White City, White City
    Advertisements left out: none
    Contracted positions unmet: 2
      Ad 1 (Alon Books) wanted page 13 (there's no such page), but is on page 2
      Ad 1 (Alon Books) wanted to face "interview" (there's no such article), but is on page 2
    Preferences unmet: 2
      Ad 1 (Alon Books) wanted page 13 (there's no such page), but is on page 2
      Ad 1 (Alon Books) wanted page 1, but is on page 2
    THE NEW PLAN: promised positions
    AD 1 | 1/9 article | 2/9 article | 3/9 article | 4/9 article | 5/9 article | 6/9 article | 7/9 article | 8/9 article | 9/9 article | (filler)
    Alon Books, White City, White City, White City, White City, White City, White City, White City, White City, White City
    Advertisements left out: none
    Contracted positions unmet: 2
      Ad 1 (Alon Books) wanted page 13 (there's no such page), but is on page 2
      Ad 1 (Alon Books) wanted to face "interview" (there's no such article), but is on page 2
    Preferences unmet: 2
      Ad 1 (Alon Books) wanted page 13 (there's no such page), but is on page 2
      Ad 1 (Alon Books) wanted page 1, but is on page 2
    Articles shifted: none
    No plan with this running order does better by the advertisers.
    """
  printed = printout(source)
  expect printed.header == "Spring: 12 pages\nColor pages (in a double border): 2, 5, 8, 11"
  expect printed.in_brief() == brief
}

test "repeating a contract doesn't win a page from someone who has more to lose" with scenarios {
  source = `
    {"title": "T", "sheets": [{"pages": 4}], "ads": [
      {"advertiser": "A", "contracted": ["back_cover", "back_cover", "back_cover"]},
      {"advertiser": "B", "contracted": ["back_cover", "right_page", {"page": 4}]}]}
    `
  lists = printout(source).new_plan.lists
  expect lists.contains("Contracted positions unmet: 1\n  Ad 1 (A) wanted the back cover, but")
}

test "a title may be the article's own kind, or a kind that nobody asks to face" with scenarios {
  source = `
    {"title": "Spring", "sheets": [{"pages": 8}],
      "articles": [{"title": "Poetry", "kind": "poetry", "pages": 1},
        {"title": "Review", "kind": "editorial", "pages": 1, "starts": 4},
        {"title": "Three Novels", "kind": "review", "pages": 2},
        {"title": "Sea Songs", "kind": "poetry", "pages": 2}],
      "ads": [{"advertiser": "Alon Books", "contracted": [{"facing": "poetry"}]}],
      "competitors": []}
    `
  drawing = """
    ┌─────── 3 ───────┐┌─────── 2 ───────┐   ┌─────── 1 ───────┐
    │ AD 1            ││ 1/1 Poetry      │   │ COVER           │
    │ Alon Books      ││ Poetry          │   │ Spring          │
    └─────────────────┘└─────────────────┘   └─────────────────┘
    ┌─────── 7 ───────┐┌─────── 6 ───────┐   ┌─────── 5 ───────┐┌─────── 4 ───────┐
    │ 1/2 Poetry      ││ 2/2 Review      │   │ 1/2 Review      ││ 1/1 editorial   │
    │ Sea Songs       ││ Three Novels    │   │ Three Novels    ││ Review          │
    └─────────────────┘└─────────────────┘   └─────────────────┘└─────────────────┘
                                                                ┌─────── 8 ───────┐
                                                                │ 2/2 Poetry      │
                                                                │ Sea Songs       │
                                                                └─────────────────┘
    """
  expect printout(source) == both_drawn_as(8, drawing)
}

test "preferring to face a review costs no contract" with scenarios {
  printed = printout(promised_pages(samples.book_reviews(10), every_fourth_page))
  expect printed.new_plan.lists.starts_with("{nothing_unmet}\n")
  expect printed.verdict == no_plan_does_better
}

test "preferring to face a review costs no contract in a full issue" with scenarios {
  var issue = samples.book_reviews(10)
  issue.articles.push(Article { title: "R13", kind: "review", pages: 1 })
  shifts = """
    Articles shifted: 13
      R1: from 2-4 to 2-3, 5
      R2: from 5-7 to 6-7, 9
      R3: from 8-10 to 10-11, 13
      R4: from 11-13 to 14-15, 17
      R5: from 14-16 to 18-19, 21
      R6: from 17-19 to 22-23, 25
      R7: from 20-22 to 26-27, 29
      R8: from 23-25 to 30-31, 33
      R9: from 26-28 to 34-35, 37
      R10: from 29-31 to 38-39, 41
      R11: from 32-34 to 42-44
      R12: from 35-37 to 45-47
      R13: from 38 to 48
    """
  printed = printout(promised_pages(issue, every_fourth_page))
  expect printed.new_plan.lists == "{nothing_unmet}\n{shifts}"
  expect printed.verdict == no_plan_does_better
}

test "preferring to face a review costs no contract on either side of a spread" with scenarios {
  pages: List<Int> = [4, 9, 12, 16, 20, 25, 28, 33, 37, 41, 44]
  shifts = """
    Articles shifted: 12
      R1: from 2-4 to 2-3, 5
      R2: from 5-7 to 6-8
      R3: from 8-10 to 10-11, 13
      R4: from 11-13 to 14-15, 17
      R5: from 14-16 to 18-19, 21
      R6: from 17-19 to 22-24
      R7: from 20-22 to 26-27, 29
      R8: from 23-25 to 30-32
      R9: from 26-28 to 34-36
      R10: from 29-31 to 38-40
      R11: from 32-34 to 42-43, 45
      R12: from 35-37 to 46-48
    """
  printed = printout(promised_pages(samples.book_reviews(11), pages))
  expect printed.new_plan.lists == "{nothing_unmet}\n{shifts}"
  expect printed.verdict == no_plan_does_better
}

test "an article with no kind is drawn as an article, but can't be faced as one" with scenarios {
  source = `
    {"title": "Spring", "sheets": [{"pages": 4}], "articles": [{"title": "Letters", "pages": 1}],
      "ads": [{"advertiser": "Alon Books", "contracted": [{"facing": "article"}]}]}
    `
  plan = printout(source).new_plan
  expect plan.drawing.contains("│ AD 1            ││ 1/1 article     │")
  expect plan.lists.contains(`wanted to face "article" (there's no such article), but is on page 3`)
}
