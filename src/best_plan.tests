// Compares the new plan with the best one: with every possible plan for a small issue, and with the
// model for a larger one.
import ./issue { Ad, Article, Issue, Sheet }
import ./model
import ./names { Name }
import ./old_module { old_plan }
import ./plan { Content, Plan }
import ./planner { improve, planned }
import ./promises { Score, all_met, score }
import ./samples

type Few = Int where 0 <= it <= 4
type Several = Int where 0 <= it <= 7

// Tries every way to fill the pages that come after these, and returns the best score.
fn best_possible(like: Plan, edit pages: List<Content>, run: [Content]) -> Score? {
  free = like.pages.size - pages.size
  if free == 0 {
    return score(Plan.checked(like.issue, like.is_color, pages) catch _ { return none })
  }

  var next: List<Content> = copy run.first_items(1)
  if free > run.size {
    next.push(:filler)
    next += List
      .filled_by(like.issue.ads.size, ad => Content.ad(ad))
      .filter(it => not pages.has(it))
  }

  var scores = List<Score>()
  for content in next {
    pages.push(content)
    rest = if content is :article(_) { run[1..] } else { run }
    if best_possible(like, edit pages, rest) is some(found) { scores.push(found) }
    _ = pages.pop()
  }

  scores.min()
}

fn expect_best_possible(issue: Issue) {
  before = old_plan(issue)
  var pages: List<Content> = [:cover]
  outcome = planned(issue)
  expect outcome.is_finished
  best = best_possible(before, edit pages, before.pages.filter(it => it is :article(_)))
  expect score(outcome.plan) == best

  // This checks the model, which stands in for `best_possible` on larger issues.
  expect model.best_score(issue, before.is_color) == best
}

// Returns whether the search finished. If it did, its plan has to be as good as the model's.
fn finishes_with_the_best(issue: Issue) -> Bool {
  outcome = planned(issue)
  best = model.best_score(issue, outcome.plan.is_color)
  expect if outcome.is_finished { score(outcome.plan) == best } else { score(outcome.plan) >= best }
  outcome.is_finished
}

test "no plan of eight pages is better" (seed: u32, spare: Few, ad_count: Few) {
  set_time_limit(120s)
  expect_best_possible(samples.oversold(seed, [4, 4], spare, ad_count))
}

test "no plan of twelve pages is better" {
  set_time_limit(120s)
  for seed in 0..30 { expect_best_possible(samples.oversold(seed, [4, 8], 3, 4)) }
}

test "no plan is better when everyone wants to face the same articles" {
  set_time_limit(120s)
  for seed in 0..30 {
    var issue = samples.oversold(seed, [4, 8], 4, 3)
    for edit ad in issue.ads {
      ad.contracted.push(:facing("Piece 1"))
      ad.preferred.push(:facing("review"))
    }

    expect_best_possible(issue)
  }
}

test "no small plan is better when groups of competitors overlap" {
  set_time_limit(120s)
  for seed in 0..60 { expect_best_possible(samples.tangled(seed, [8], 4, 4)) }
}

test "no plan of eight pages that keeps the requirements is better" (
  seed: u32,
  spare: Few,
  ad_count: Few,
) {
  set_time_limit(120s)
  expect_best_possible(
    samples.with_conditions(seed, samples.tangled(seed, [4, 4], spare, ad_count), 0.8)
  )
}

test "no plan of up to 36 pages beats a finished search" (
  seed: u32,
  inner: Sheet,
  spare: Several,
  ad_count: Several,
) {
  set_time_limit(120s)
  _ = finishes_with_the_best(samples.tangled(seed, [4, inner.pages], spare, ad_count))
}

test "no plan of up to 36 pages that keeps the requirements beats a finished search" {
  set_time_limit(120s)
  issues = List.filled_by(300, seed => {
    issue = samples.tangled(seed, [4, 8 << (seed % 3)], 3 + seed % 5, seed % 7)
    samples.with_conditions(seed, issue, 0.7)
  })

  expect issues.count(finishes_with_the_best) >= 290
}

// Some of these need far more tries. Counting the rest shows that they aren't all let off that way.
test "no plan beats a finished search when there's hardly room between competitors" {
  set_time_limit(120s)
  issues = List.filled_by(100, seed => samples.tangled(seed, [4, 8], 7, 7))
  expect issues.count(finishes_with_the_best) >= 80
}

test "no plan of 48 pages and ten advertisements beats a finished search" {
  set_time_limit(120s)
  issues = List.filled_by(5, seed => samples.tangled(seed, [4, 32, 8, 4], 10, 10))
  expect issues.count(finishes_with_the_best) >= 4
}

// A café can have each of the eight spreads, if the last one gives up facing the essay.
test "no advertisement is left out of sixteen pages that have a spread for each competitor" {
  cafes: List<Name> = ["A", "B", "C", "D", "E", "F", "G", "H"]
  var ads = (cafes + ["Museum"]).map(advertiser => Ad { advertiser })
  ads[7] = Ad { advertiser: "H", contracted: [:front_half], preferred: [:facing("Essay")] }
  issue = Issue {
    title: "T",
    sheets: [Sheet { pages: 16 }],
    articles: [
      Article { title: "Column", pages: 4, starts: 4 },
      Article { title: "Essay", pages: 1, starts: 10 },
      Article { title: "Story", pages: 1, starts: 14 },
    ],
    ads,
    competitors: [cafes],
  }

  expect score(improve(old_plan(issue), 5000).plan) == Score { ..all_met, ad_preferred: 1 }
}

test "a small issue full of competitors gets its best plan, whether or not the search finishes" {
  set_time_limit(120s)
  missed = List.filled_by(100, seed => seed).filter(seed => {
    before = old_plan(samples.one_trade(seed, [4, 8, 4], 9))
    score(improve(before, 5000).plan) != model.best_score(before.issue, before.is_color)
  })

  expect missed == []
}

test "every promise is kept in a full issue where that's possible" {
  set_time_limit(120s)
  for seed in 0..100 {
    expect score(planned(samples.solvable(seed, [4, 16, 16, 8, 4], 16)).plan) == all_met
  }
}

test "the old plan is kept whenever no plan is better" {
  var kept = 0
  share = each(0.0, 0.7)
  for seed in 0..300 {
    before = old_plan(samples.with_conditions(seed, samples.tangled(seed, [4, 8], 3, 2), share))
    if score(before) != model.best_score(before.issue, before.is_color) { continue }
    expect improve(before, 3000).plan.pages == before.pages
    kept += 1
  }

  expect kept >= 30
}
