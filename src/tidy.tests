// Closing up the articles: what it may not cost, and how tidy it leaves them.
import ./issue { Ad, Article, Issue, Position, Sheet }
import ./names { Name }
import ./old_module { old_plan }
import ./plan { Content }
import ./planner { improve, planned }
import ./samples

// Checks that the best plan's price is what it really loses, and that closing up doesn't add to it.
fn expect_no_promise_lost_to_tidying(issue: Issue, tries: Size) {
  before = old_plan(issue)
  var search = Search(before, before, tries)
  _ = search.run()
  untidied = score(Plan.checked(issue, before.is_color, search.best.pages))
  expect score(improve(before, tries).plan) <= untidied
  expect search.best.price == search.problem.prices.of(untidied)
}

// Plans eight pages for articles A, B and so on, each given as its first page and its length, and
// an advertisement for each contract. Returns pages 2 to 8, with a number for an advertisement.
fn laid_out(articles: [(Int, Int)], contracts: [Position]) -> Text {
  titles: List<Name> = ["A", "B", "C"]
  issue = Issue {
    title: "T",
    sheets: [Sheet { pages: 8 }],
    articles: List.filled_by(articles.size, at => Article {
      title: titles[at],
      starts: articles[at].0,
      pages: articles[at].1,
    }),
    ads: contracts.map(position => Ad { advertiser: "Books", contracted: [position] }),
  }

  var shown = ""
  for content in planned(issue).plan.pages[1..] {
    match content {
      :article(page) => shown.add(titles[page.article])
      :ad(ad) => shown.add_int(ad + 1)
      :cover | :filler => shown.add(".")
      :standby(_) => panic("the search places no standby advertisement")
    }
  }

  shown
}

test "untidiness is the price, then the pages inside articles, then the shifts either way" {
  problem = Problem(old_plan(Issue {
    title: "T",
    sheets: [Sheet { pages: 8 }],
    articles: [Article { title: "A", pages: 2, starts: 3 }, Article { title: "B", pages: 1 }],
  }))

  run = problem.run.map(shown => Content.article(shown))
  pages: List<Content> = [:cover, run[0], :filler, :filler, run[1], :filler, :filler, run[2]]
  expect untidiness(problem, Layout { pages, price: 7 }) == (7, 2, 1 + 1 + 3)
}

test "closing up keeps a contract to face an article that a short search met only by luck" {
  expect_no_promise_lost_to_tidying(samples.tangled(3, [4, 16], 6, 6), each(12, 20, 40))
}

test "closing up articles costs no promise, however few tries there are" {
  set_time_limit(120s)
  for seed in 0..200 {
    issue = samples.tangled(seed, [4, 8 + 8 * (seed % 2)], 3 + seed % 4, 3 + seed % 5)
    for tries in [4, 12, 20, 80] { expect_no_promise_lost_to_tidying(issue, tries) }
  }
}

test "closing up articles costs no condition, however few tries there are" {
  set_time_limit(120s)
  for seed in 0..200 {
    issue =
      samples.with_conditions(seed, samples.tangled(seed, [4, 16], 3 + seed % 4, seed % 6), 0.7)
    for tries in [4, 12, 20, 80] { expect_no_promise_lost_to_tidying(issue, tries) }
  }
}

// Closing up is a best effort, and may gain nothing in one issue, so this adds up several.
test "articles are closed up even after the search has used all of its tries" {
  set_time_limit(120s)
  var inside_before = 0, inside_after = 0
  for seed in 0..3 {
    before = old_plan(samples.crowded(seed))
    var search = Search(before, before, 300)
    expect not search.run() and search.tries_left == 0

    tidied = Layout { ..search.best, pages: improve(before, 300).plan.pages }
    inside_before += untidiness(search.problem, search.best).1
    inside_after += untidiness(search.problem, tidied).1
  }

  expect inside_after < inside_before
}

test "an article shifts whole, though interrupting it would move fewer pages" {
  plan = planned(samples.long_review(:facing("review"))).plan
  expect page_of(plan, 0) == 2 and plan.pages_of_article(0) == [3, 4, 5, 6, 7, 8]
}

test "an article is interrupted when a promise can't be kept otherwise" {
  plan = planned(samples.long_review(:page(5))).plan
  expect page_of(plan, 0) == 5 and plan.pages_of_article(0) == [2, 3, 4, 6, 7, 8]
}

// In each of these, every other plan that keeps the contracts has more pages inside an article, or
// as many and larger shifts.
test "articles shift no further than a contract needs" {
  expect laid_out([(2, 1), (3, 1), (5, 1)], [:facing("A")]) == "A1BC..."
  expect laid_out([(3, 1), (4, 4)], [:facing("B")]) == ".A1BBBB"
}

test "an article that has to be interrupted keeps as near as it can to where it was pencilled" {
  expect laid_out([(3, 5)], [:page(6)]) == ".AAA1AA"
  expect laid_out([(2, 5)], [:page(4)]) == "AA1AAA."
}

test "an article that has to be interrupted once isn't interrupted twice" {
  expect laid_out([(2, 5)], [:facing("A"), :page(5)]) == "1AA2AAA"
}

test "a review that needs an advertisement inside it isn't torn apart by filler too" {
  issue = Issue {
    title: "T",
    sheets: [Sheet { pages: 16 }],
    articles: [
      Article { title: "Essay", pages: 4, starts: 4 },
      Article { title: "Review", pages: 2, starts: 14 },
    ],
    ads: [
      Ad { advertiser: "Books", contracted: [:right_page, :facing("Review")] },
      Ad { advertiser: "Cafe", preferred: [:facing("Review"), :front_half] },
    ],
  }

  plan = planned(issue).plan
  expect score(plan) == all_met
  expect plan.pages_of_article(1) == [9, 11]
}

test "conditions shift articles no further than they need to, in the advertisements' order" {
  for seed in 0..200 {
    before =
      old_plan(samples.with_conditions(seed, samples.tangled(seed, [4, 8], 4, seed % 3), 0.8))
    (problem, plan) = (Problem(before), improve(before, 3000).plan)
    found = Layout { pages: plan.pages, price: problem.prices.of(score(plan)) }
    expect untidiness(problem, found)
      == untidiness(problem, slide.tidiest_layout(problem, plan.pages))
  }
}
