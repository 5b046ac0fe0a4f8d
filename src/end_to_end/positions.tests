// The positions that advertisers are promised, and which give way when not all can be kept.
import json
import server/scenarios
import ../issue { Article, Issue }
import ../main { both_drawn_as, no_plan_does_better, nothing_unmet, printout }
import ../samples

// Contracts the advertisements for these pages, and has each prefer to face a review.
fn promised_pages(take issue: Issue, pages: [Int]) -> Text {
  for at, edit ad in issue.ads {
    ad.contracted = [:page(pages[at])]
    ad.preferred = [:facing("review")]
  }

  json.encode(issue)
}

const every_fourth_page: List<Int> = [4, 8, 12, 16, 20, 24, 28, 32, 36, 40]

test "repeating a contract doesn't win a page from someone who has more to lose" with scenarios {
  source = `
    {"title": "T", "sheets": [{"pages": 4}], "ads": [
      {"advertiser": "A", "contracted": ["back_cover", "back_cover", "back_cover"]},
      {"advertiser": "B", "contracted": ["back_cover", "right_page", {"page": 4}]}]}
    `
  lists = printout(source).new_plan.lists
  expect lists.contains("Contracted positions unmet: 1\n  Ad 1 (A) wanted the back cover, but")
}

test "a title may be the article's own kind, or a kind that nobody asks to face" with scenarios {
  source = `
    {"title": "Spring", "sheets": [{"pages": 8}],
      "articles": [{"title": "Poetry", "kind": "poetry", "pages": 1},
        {"title": "Review", "kind": "editorial", "pages": 1, "starts": 4},
        {"title": "Three Novels", "kind": "review", "pages": 2},
        {"title": "Sea Songs", "kind": "poetry", "pages": 2}],
      "ads": [{"advertiser": "Alon Books", "contracted": [{"facing": "poetry"}]}],
      "competitors": []}
    `
  drawing = """
    ┌─────── 3 ───────┐┌─────── 2 ───────┐   ┌─────── 1 ───────┐
    │ AD 1            ││ 1/1 Poetry      │   │ COVER           │
    │ Alon Books      ││ Poetry          │   │ Spring          │
    └─────────────────┘└─────────────────┘   └─────────────────┘
    ┌─────── 7 ───────┐┌─────── 6 ───────┐   ┌─────── 5 ───────┐┌─────── 4 ───────┐
    │ 1/2 Poetry      ││ 2/2 Review      │   │ 1/2 Review      ││ 1/1 editorial   │
    │ Sea Songs       ││ Three Novels    │   │ Three Novels    ││ Review          │
    └─────────────────┘└─────────────────┘   └─────────────────┘└─────────────────┘
                                                                ┌─────── 8 ───────┐
                                                                │ 2/2 Poetry      │
                                                                │ Sea Songs       │
                                                                └─────────────────┘
    """
  expect printout(source) == both_drawn_as(8, drawing)
}

test "preferring to face a review costs no contract" with scenarios {
  printed = printout(promised_pages(samples.book_reviews(10), every_fourth_page))
  expect printed.new_plan.lists.starts_with("{nothing_unmet}\n")
  expect printed.verdict == no_plan_does_better
}

test "preferring to face a review costs no contract in a full issue" with scenarios {
  var issue = samples.book_reviews(10)
  issue.articles.push(Article { title: "R13", kind: "review", pages: 1 })
  shifts = """
    Articles shifted: 13
      R1: from 2-4 to 2-3, 5
      R2: from 5-7 to 6-7, 9
      R3: from 8-10 to 10-11, 13
      R4: from 11-13 to 14-15, 17
      R5: from 14-16 to 18-19, 21
      R6: from 17-19 to 22-23, 25
      R7: from 20-22 to 26-27, 29
      R8: from 23-25 to 30-31, 33
      R9: from 26-28 to 34-35, 37
      R10: from 29-31 to 38-39, 41
      R11: from 32-34 to 42-44
      R12: from 35-37 to 45-47
      R13: from 38 to 48
    """
  printed = printout(promised_pages(issue, every_fourth_page))
  expect printed.new_plan.lists == "{nothing_unmet}\n{shifts}"
  expect printed.verdict == no_plan_does_better
}

test "preferring to face a review costs no contract on either side of a spread" with scenarios {
  pages: List<Int> = [4, 9, 12, 16, 20, 25, 28, 33, 37, 41, 44]
  shifts = """
    Articles shifted: 12
      R1: from 2-4 to 2-3, 5
      R2: from 5-7 to 6-8
      R3: from 8-10 to 10-11, 13
      R4: from 11-13 to 14-15, 17
      R5: from 14-16 to 18-19, 21
      R6: from 17-19 to 22-24
      R7: from 20-22 to 26-27, 29
      R8: from 23-25 to 30-32
      R9: from 26-28 to 34-36
      R10: from 29-31 to 38-40
      R11: from 32-34 to 42-43, 45
      R12: from 35-37 to 46-48
    """
  printed = printout(promised_pages(samples.book_reviews(11), pages))
  expect printed.new_plan.lists == "{nothing_unmet}\n{shifts}"
  expect printed.verdict == no_plan_does_better
}
