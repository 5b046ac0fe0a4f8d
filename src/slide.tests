import ./old_module { old_plan }
import ./plan { Plan }
import ./planner { planned }
import ./promises { Score, score }
import ./samples

// Returns a plan's score, and then how many other pages lie inside its articles.
fn standing(plan: Plan) -> (Score, Int) {
  var inside = 0
  for article, _ in plan.issue.articles {
    pages = plan.pages_of_article(article)
    inside += pages[pages.size - 1] - pages[0] + 1 - pages.size
  }

  (score(plan), inside)
}

// Tries every way to deal the rest of the pages from the tops of these piles.
fn best_deal(
  like: Plan,
  edit pages: List<Content>,
  edit piles: List<List<Content>>,
) -> (Score, Int)? {
  if pages.size == like.pages.size {
    return standing(Plan.checked(like.issue, like.is_color, pages) catch _ { return none })
  }

  var standings = List<(Score, Int)>()
  for pile in 0..piles.size {
    top = piles[pile].pop() else continue
    pages.push(top)
    if best_deal(like, edit pages, edit piles) is some(found) { standings.push(found) }
    _ = pages.pop()
    piles[pile].push(top)
  }

  standings.min()
}

test "a slid layout is sound, is priced by what it loses, and loses no more" (seed: u32) {
  issue = samples.tangled(seed, [4, 16], 6, 7)
  before = old_plan(samples.with_conditions(seed, issue, each(0.0, 0.7)))
  problem = Problem(before)
  price = problem.prices.of(score(before))
  slid = tidiest_layout(problem, before.pages)

  after = Plan.checked(before.issue, before.is_color, slid.pages)
  expect slid.price == problem.prices.of(score(after)) and slid.price <= price
}

test "no plan with the advertisements in the same order has fewer pages inside articles" {
  set_time_limit(120s)
  share = each(0.0, 0.7)
  for seed in 0..200 {
    issue = samples.tangled(seed, [4, 8], 6 + seed % 3, 2 + seed % 3)
    plan = planned(samples.with_conditions(seed, issue, share)).plan
    backward = plan.pages.reversed()
    var pages: List<Content> = [:cover]
    var piles: List<List<Content>> = [
      backward.filter(it => it is :article(_)),
      backward.filter(it => it is :ad(_)),
      backward.filter(it => it is :filler),
    ]

    expect standing(plan) == best_deal(plan, edit pages, edit piles)
  }
}
