import ./issue { Ad, Article, Issue, Position, Sheet }
import ./model
import ./names { Name }
import ./old_module { old_plan }
import ./plan { Content }
import ./planner { improve }
import ./promises { Score }
import ./samples

const winter: Str = embed "../examples/winter.json"

fn planned(issue: Issue) -> Outcome { improve(old_plan(issue), 3000) }

// The editor's only gap is the back cover, which faces nothing.
fn review_issue() -> Issue {
  Issue {
    title: "T",
    sheets: [Sheet { pages: 8, color: :outer }],
    articles: [
      Article { title: "Essay", pages: 2 },
      Article { title: "Poems", kind: "review", pages: 1 },
      Article { title: "Story", pages: 3 },
    ],
    ads: [Ad { advertiser: "Books", contracted: [:facing("review")] }],
  }
}

test "articles shift so that an advertisement faces the review" {
  expect score(old_plan(review_issue())).contracted == 1
  outcome = planned(review_issue())
  expect score(outcome.plan) == all_met and outcome.is_finished
  expect page_of(outcome.plan, 0) == 5
}

test "a contract beats any number of preferences for the same page" {
  ads: List<Ad> = [
    Ad { advertiser: "Cafe", color: true, preferred: [:back_cover, :page(4), :right_page] },
    Ad { advertiser: "Bank", contracted: [:back_cover] },
  ]
  plan = planned(Issue { title: "T", sheets: [Sheet { pages: 4, color: :both }], ads }).plan
  expect page_of(plan, 1) == 4 and page_of(plan, 0) == 2
}

test "an article's preference beats any number of an advertiser's, and loses to a contract" {
  wanted: List<Position> = [:inside_front_cover, :page(2), :front_half]
  var issue = Issue {
    title: "T",
    sheets: [Sheet { pages: 4 }],
    articles: [Article { title: "A", pages: 1, starts: 3, preferred: [:page(2)] }],
    ads: [Ad { advertiser: "Cafe", preferred: wanted }],
  }

  expect planned(issue).plan.pages_of_article(0) == [2]
  issue.ads[0].contracted = [:page(2)]
  expect page_of(planned(issue).plan, 0) == 2
}

test "a search with no tries left keeps the old plan, and says that it didn't finish" {
  before = old_plan(review_issue())
  outcome = improve(before, 0)
  expect outcome.plan.pages == before.pages and not outcome.is_finished
}

test "a plan that keeps every promise is the best, even if it took the last try" {
  outcome = improve(old_plan(long_review(:inside_front_cover)), 1)
  expect score(outcome.plan) == all_met
  expect outcome.is_finished
}

// Tries every way to fill the pages that come after these, and returns the best score.
fn best_possible(like: Plan, edit pages: List<Content>, run: [Content]) -> Score? {
  free = like.pages.size - pages.size
  if free == 0 {
    return score(Plan.checked(like.issue, like.is_color, pages) catch _ { return none })
  }

  var next: List<Content> = copy run.first_items(1)
  if free > run.size {
    next.push(:filler)
    next += List
      .filled_by(like.issue.ads.size, ad => Content.ad(ad))
      .filter(it => not pages.has(it))
  }

  var scores = List<Score>()
  for content in next {
    pages.push(content)
    rest = if content is :article(_) { run[1..] } else { run }
    if best_possible(like, edit pages, rest) is some(found) { scores.push(found) }
    _ = pages.pop()
  }

  scores.min()
}

fn expect_best_possible(issue: Issue) {
  before = old_plan(issue)
  var pages: List<Content> = [:cover]
  outcome = planned(issue)
  expect outcome.is_finished
  best = best_possible(before, edit pages, before.pages.filter(it => it is :article(_)))
  expect score(outcome.plan) == best

  // This checks the model, which stands in for `best_possible` on larger issues.
  expect model.best_score(issue, before.is_color) == best
}

type Few = Int where 0 <= it <= 4

test "no plan of eight pages is better" (seed: u32, spare: Few, ad_count: Few) {
  set_time_limit(120s)
  expect_best_possible(samples.oversold(seed, [4, 4], spare, ad_count))
}

test "no plan of twelve pages is better" {
  set_time_limit(120s)
  for seed in 0..30 { expect_best_possible(samples.oversold(seed, [4, 8], 3, 4)) }
}

test "no plan is better when everyone wants to face the same articles" {
  set_time_limit(120s)
  for seed in 0..30 {
    var issue = samples.oversold(seed, [4, 8], 4, 3)
    for edit ad in issue.ads {
      ad.contracted.push(:facing("Piece 1"))
      ad.preferred.push(:facing("review"))
    }

    expect_best_possible(issue)
  }
}

test "no small plan is better when groups of competitors overlap" {
  set_time_limit(120s)
  for seed in 0..60 { expect_best_possible(samples.tangled(seed, [8], 4, 4)) }
}

// Returns whether the search finished. If it did, its plan has to be as good as the model's.
fn finishes_with_the_best(issue: Issue) -> Bool {
  outcome = planned(issue)
  best = model.best_score(issue, outcome.plan.is_color)
  expect if outcome.is_finished { score(outcome.plan) == best } else { score(outcome.plan) >= best }
  outcome.is_finished
}

type Several = Int where 0 <= it <= 7

test "no plan of up to 36 pages beats a finished search" (
  seed: u32,
  inner: Sheet,
  spare: Several,
  ad_count: Several,
) {
  set_time_limit(120s)
  _ = finishes_with_the_best(samples.tangled(seed, [4, inner.pages], spare, ad_count))
}

test "no plan of eight pages that keeps the requirements is better" (
  seed: u32,
  spare: Few,
  ad_count: Few,
) {
  set_time_limit(120s)
  expect_best_possible(
    samples.with_conditions(seed, samples.tangled(seed, [4, 4], spare, ad_count), 0.8)
  )
}

test "no plan of up to 36 pages that keeps the requirements beats a finished search" {
  set_time_limit(120s)
  issues = List.filled_by(300, seed => {
    issue = samples.tangled(seed, [4, 8 << (seed % 3)], 3 + seed % 5, seed % 7)
    samples.with_conditions(seed, issue, 0.7)
  })

  expect issues.count(finishes_with_the_best) >= 290
}

// Some of these need far more tries. Counting the rest shows that they aren't all let off that way.
test "no plan beats a finished search when there's hardly room between competitors" {
  set_time_limit(120s)
  issues = List.filled_by(100, seed => samples.tangled(seed, [4, 8], 7, 7))
  expect issues.count(finishes_with_the_best) >= 80
}

// A café can have each of the eight spreads, if the last one gives up facing the essay.
test "no advertisement is left out of sixteen pages that have a spread for each competitor" {
  cafes: List<Name> = ["A", "B", "C", "D", "E", "F", "G", "H"]
  var ads = (cafes + ["Museum"]).map(advertiser => Ad { advertiser })
  ads[7] = Ad { advertiser: "H", contracted: [:front_half], preferred: [:facing("Essay")] }
  issue = Issue {
    title: "T",
    sheets: [Sheet { pages: 16 }],
    articles: [
      Article { title: "Column", pages: 4, starts: 4 },
      Article { title: "Essay", pages: 1, starts: 10 },
      Article { title: "Story", pages: 1, starts: 14 },
    ],
    ads,
    competitors: [cafes],
  }

  expect score(improve(old_plan(issue), 5000).plan) == Score { ..all_met, ad_preferred: 1 }
}

test "a small issue full of competitors gets its best plan, whether or not the search finishes" {
  set_time_limit(120s)
  missed = List.filled_by(100, seed => seed).filter(seed => {
    before = old_plan(samples.one_trade(seed, [4, 8, 4], 9))
    score(improve(before, 5000).plan) != model.best_score(before.issue, before.is_color)
  })

  expect missed == []
}

test "no plan of 48 pages and ten advertisements beats a finished search" {
  set_time_limit(120s)
  issues = List.filled_by(5, seed => samples.tangled(seed, [4, 32, 8, 4], 10, 10))
  expect issues.count(finishes_with_the_best) >= 4
}

test "a search that runs out of tries at any stage doesn't say that it finished" {
  set_time_limit(120s)
  var cut_short = 0, finished_late = 0
  share = each(0.0, 0.7)
  for seed in 0..40 {
    before = old_plan(samples.with_conditions(seed, samples.tangled(seed, [4, 8, 4], 5, 5), share))
    best = model.best_score(before.issue, before.is_color)
    for tries in [0, 1, 2, 3, 4, 5, 8, 12, 20, 40, 80, 160] {
      var search = Search(before, before, tries)
      is_finished = search.run()
      found = score(Plan.checked(before.issue, before.is_color, search.best.pages))
      expect found == best or not is_finished
      first = search_from(before, before, tries)
      expect first.is_finished == (is_finished or score(first.plan) == all_met)

      // A second search, from a better plan, may finish where the first didn't.
      outcome = improve(before, tries)
      expect outcome.is_finished == first.is_finished or score(outcome.plan) < score(first.plan)
      expect score(outcome.plan) == best or not outcome.is_finished

      var first_stage = Search(before, before, tries)
      if is_finished and not first_stage.explore(Choices(Problem(before)), tries / 4) {
        finished_late += 1
      }

      if tries >= 4 and found != best { cut_short += 1 }
    }
  }

  // Both of the ways that the last stage can end were reached.
  expect cut_short > 0 and finished_late > 0
}

test "the old plan is kept whenever no plan is better" {
  var kept = 0
  share = each(0.0, 0.7)
  for seed in 0..300 {
    before = old_plan(samples.with_conditions(seed, samples.tangled(seed, [4, 8], 3, 2), share))
    if score(before) != model.best_score(before.issue, before.is_color) { continue }
    expect improve(before, 3000).plan.pages == before.pages
    kept += 1
  }

  expect kept >= 30
}

test "every promise is kept in a full issue where that's possible" {
  set_time_limit(120s)
  for seed in 0..100 {
    expect score(planned(samples.solvable(seed, [4, 16, 16, 8, 4], 16)).plan) == all_met
  }
}

fn ordinary_issue(seed: Int) -> Issue {
  samples.with_conditions(seed, samples.oversold(seed, [4, 16, 32, 32], 21 + seed % 3, 21), 0.5)
}

test "the search usually finishes for 84 pages with conditions on half of the articles" {
  set_time_limit(120s)
  issues = List.filled_by(30, ordinary_issue)
  expect issues.count(issue => improve(old_plan(issue), 5000).is_finished) >= 26
}

test "the search usually finishes even if half of the articles prefer more than they can have" {
  set_time_limit(120s)
  var issues = List.filled_by(20, ordinary_issue)
  for edit issue in issues {
    for at, edit article in issue.articles {
      article.required = []
      article.preferred = if at % 2 == 0 { [:color, :unbroken, :full_spread] } else { [] }
    }
  }

  expect issues.count(issue => improve(old_plan(issue), 5000).is_finished) >= 13
}

test "in crowded issues, short searches do better than backtracking alone" {
  set_time_limit(120s)
  var with_short_searches = 0, without = 0
  for seed in 0..6 {
    before = old_plan(samples.crowded(seed))
    problem = Problem(before)
    with_short_searches += problem.prices.of(score(improve(before, 600).plan))

    var plain = Search(before, before, 600)
    _ = plain.explore(Choices(problem), 600)
    without += plain.best.price
  }

  expect with_short_searches < without
}

// Checks that the best plan's price is what it really loses, and that closing up doesn't add to it.
fn expect_no_promise_lost_to_tidying(issue: Issue, tries: Size) {
  before = old_plan(issue)
  var search = Search(before, before, tries)
  _ = search.run()
  untidied = score(Plan.checked(issue, before.is_color, search.best.pages))
  expect score(improve(before, tries).plan) <= untidied
  expect search.best.price == search.problem.prices.of(untidied)
}

test "closing up keeps a contract to face an article that a short search met only by luck" {
  expect_no_promise_lost_to_tidying(samples.tangled(3, [4, 16], 6, 6), each(12, 20, 40))
}

test "closing up articles costs no promise, however few tries there are" {
  set_time_limit(120s)
  for seed in 0..200 {
    issue = samples.tangled(seed, [4, 8 + 8 * (seed % 2)], 3 + seed % 4, 3 + seed % 5)
    for tries in [4, 12, 20, 80] { expect_no_promise_lost_to_tidying(issue, tries) }
  }
}

test "closing up articles costs no condition, however few tries there are" {
  set_time_limit(120s)
  for seed in 0..200 {
    issue =
      samples.with_conditions(seed, samples.tangled(seed, [4, 16], 3 + seed % 4, seed % 6), 0.7)
    for tries in [4, 12, 20, 80] { expect_no_promise_lost_to_tidying(issue, tries) }
  }
}

// A six-page review, which leaves one page spare.
fn long_review(position: Position) -> Issue {
  Issue {
    title: "T",
    sheets: [Sheet { pages: 8 }],
    articles: [Article { title: "Novels", kind: "review", pages: 6 }],
    ads: [Ad { advertiser: "Books", contracted: [position] }],
  }
}

test "an article shifts whole, though interrupting it would move fewer pages" {
  plan = planned(long_review(:facing("review"))).plan
  expect page_of(plan, 0) == 2 and plan.pages_of_article(0) == [3, 4, 5, 6, 7, 8]
}

test "an article is interrupted when a promise can't be kept otherwise" {
  plan = planned(long_review(:page(5))).plan
  expect page_of(plan, 0) == 5 and plan.pages_of_article(0) == [2, 3, 4, 6, 7, 8]
}

// Plans eight pages for articles A, B and so on, each given as its first page and its length, and
// an advertisement for each contract. Returns pages 2 to 8, with a number for an advertisement.
fn layout(articles: [(Int, Int)], contracts: [Position]) -> Text {
  titles: List<Name> = ["A", "B", "C"]
  issue = Issue {
    title: "T",
    sheets: [Sheet { pages: 8 }],
    articles: List.filled_by(articles.size, at => Article {
      title: titles[at],
      starts: articles[at].0,
      pages: articles[at].1,
    }),
    ads: contracts.map(position => Ad { advertiser: "Books", contracted: [position] }),
  }

  var shown = ""
  for content in planned(issue).plan.pages[1..] {
    match content {
      :article(page) => shown.add(titles[page.article])
      :ad(ad) => shown.add_int(ad + 1)
      :cover | :filler => shown.add(".")
      :standby(_) => panic("the search places no standby advertisement")
    }
  }

  shown
}

// In each of these, every other plan that keeps the contracts has more pages inside an article, or
// as many and larger shifts.
test "articles shift no further than a contract needs" {
  expect layout([(2, 1), (3, 1), (5, 1)], [:facing("A")]) == "A1BC..."
  expect layout([(3, 1), (4, 4)], [:facing("B")]) == ".A1BBBB"
}

test "an article that has to be interrupted keeps as near as it can to where it was pencilled" {
  expect layout([(3, 5)], [:page(6)]) == ".AAA1AA"
  expect layout([(2, 5)], [:page(4)]) == "AA1AAA."
}

test "an article that has to be interrupted once isn't interrupted twice" {
  expect layout([(2, 5)], [:facing("A"), :page(5)]) == "1AA2AAA"
}

test "a review that needs an advertisement inside it isn't torn apart by filler too" {
  issue = Issue {
    title: "T",
    sheets: [Sheet { pages: 16 }],
    articles: [
      Article { title: "Essay", pages: 4, starts: 4 },
      Article { title: "Review", pages: 2, starts: 14 },
    ],
    ads: [
      Ad { advertiser: "Books", contracted: [:right_page, :facing("Review")] },
      Ad { advertiser: "Cafe", preferred: [:facing("Review"), :front_half] },
    ],
  }

  plan = planned(issue).plan
  expect score(plan) == all_met
  expect plan.pages_of_article(1) == [9, 11]
}

// Returns a plan's score, and then how many other pages lie inside its articles.
fn standing(plan: Plan) -> (Score, Int) {
  var inside = 0
  for article, _ in plan.issue.articles {
    pages = plan.pages_of_article(article)
    inside += pages[pages.size - 1] - pages[0] + 1 - pages.size
  }

  (score(plan), inside)
}

// Tries every way to deal the rest of the pages from the tops of these piles.
fn best_deal(
  like: Plan,
  edit pages: List<Content>,
  edit piles: List<List<Content>>,
) -> (Score, Int)? {
  if pages.size == like.pages.size {
    return standing(Plan.checked(like.issue, like.is_color, pages) catch _ { return none })
  }

  var standings = List<(Score, Int)>()
  for pile in 0..piles.size {
    top = piles[pile].pop() else continue
    pages.push(top)
    if best_deal(like, edit pages, edit piles) is some(found) { standings.push(found) }
    _ = pages.pop()
    piles[pile].push(top)
  }

  standings.min()
}

test "no plan with the advertisements in the same order has fewer pages inside articles" {
  set_time_limit(120s)
  share = each(0.0, 0.7)
  for seed in 0..200 {
    issue = samples.tangled(seed, [4, 8], 6 + seed % 3, 2 + seed % 3)
    plan = planned(samples.with_conditions(seed, issue, share)).plan
    backward = plan.pages.reversed()
    var pages: List<Content> = [:cover]
    var piles: List<List<Content>> = [
      backward.filter(it => it is :article(_)),
      backward.filter(it => it is :ad(_)),
      backward.filter(it => it is :filler),
    ]

    expect standing(plan) == best_deal(plan, edit pages, edit piles)
  }
}

test "conditions shift articles no further than they need to, in the advertisements' order" {
  for seed in 0..200 {
    before =
      old_plan(samples.with_conditions(seed, samples.tangled(seed, [4, 8], 4, seed % 3), 0.8))
    (problem, plan) = (Problem(before), improve(before, 3000).plan)
    found = Layout { pages: plan.pages, price: problem.prices.of(score(plan)) }
    expect untidiness(problem, found)
      == untidiness(problem, slide.tidiest_layout(problem, plan.pages))
  }
}

test "untidiness is the price, then the pages inside articles, then the shifts either way" {
  problem = Problem(old_plan(Issue {
    title: "T",
    sheets: [Sheet { pages: 8 }],
    articles: [Article { title: "A", pages: 2, starts: 3 }, Article { title: "B", pages: 1 }],
  }))

  run = problem.run.map(shown => Content.article(shown))
  pages: List<Content> = [:cover, run[0], :filler, :filler, run[1], :filler, :filler, run[2]]
  expect untidiness(problem, Layout { pages, price: 7 }) == (7, 2, 1 + 1 + 3)
}

// Closing up is a best effort, and may gain nothing in one issue, so this adds up several.
test "articles are closed up even after the search has used all of its tries" {
  set_time_limit(120s)
  var inside_before = 0, inside_after = 0
  for seed in 0..3 {
    before = old_plan(samples.crowded(seed))
    var search = Search(before, before, 300)
    expect not search.run() and search.tries_left == 0

    tidied = Layout { ..search.best, pages: improve(before, 300).plan.pages }
    inside_before += untidiness(search.problem, search.best).1
    inside_after += untidiness(search.problem, tidied).1
  }

  expect inside_after < inside_before
}

test "no article moves if the old plan keeps every promise" {
  before = old_plan(long_review(:back_cover))
  expect improve(before, 3000).plan.pages == before.pages
}

test "the example's promises are kept with every article in one piece" {
  plan = planned(Issue.read(winter)).plan
  expect score(plan) == Score { ..all_met, ad_preferred: 1 }
  for article, _ in plan.issue.articles {
    pages = plan.pages_of_article(article)
    expect pages[pages.size - 1] - pages[0] == pages.size - 1
  }
}

test "ten or eleven color advertisements all run, though each is promised to face a review" {
  var issue = samples.book_reviews(each(10, 11))
  is_contract = each(false, true)
  for edit ad in issue.ads {
    edit promised = if is_contract { ad.contracted } else { ad.preferred }
    promised.push(:facing("review"))
  }

  expect score(improve(old_plan(issue), 5000).plan).left_out == 0
}

test "writing preferences into an issue costs no page or contract, whatever the tries" {
  set_time_limit(120s)
  (has_ad_preferences, share) = each((true, 0.0), (true, 0.7), (false, 0.7))
  for seed in 0..60 {
    sample = if seed % 2 == 0 {
      samples.colorful(seed, [16, 16], 8 + seed % 3, 9)
    } else {
      samples.one_trade(seed, [4, 16], 10)
    }

    var issue = samples.with_conditions(seed, sample, share), plain = copy issue
    for edit article in plain.articles { article.preferred = [] }
    for edit ad in plain.ads { ad.preferred = [] }
    if not has_ad_preferences { issue.ads = plain.ads }

    (before, plain_before) = (old_plan(issue), old_plan(plain))
    for tries in [0, 1, 2, 4, 12, 40, 160, 500] {
      (now, was) = (score(improve(before, tries).plan), score(improve(plain_before, tries).plan))
      expect (now.left_out, now.contracted) <= (was.left_out, was.contracted)
    }
  }
}

test "writing promises into an issue costs no advertisement its page, whatever the tries" {
  set_time_limit(120s)
  for seed in 0..60 {
    issue = samples.colorful(seed, [16, 16], 8 + seed % 3, 9)
    ads = issue.ads.map(ad => Ad { advertiser: ad.advertiser, color: ad.color })
    (before, plain_before) = (old_plan(issue), old_plan(Issue { ..issue, ads }))
    for tries in [0, 1, 2, 4, 12, 40, 160, 500] {
      expect score(improve(before, tries).plan).left_out
        <= score(improve(plain_before, tries).plan).left_out
    }
  }
}
