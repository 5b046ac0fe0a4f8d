import ./issue { Ad, Issue, Sheet }
import ./old_module { old_plan }
import ./planner
import ./samples

// Writes each advertisement that's left out over each gap, and expects that to break a rule.
fn expect_no_page_wasted(plan: Plan) {
  for ad, _ in plan.issue.ads {
    if plan.pages.has(:ad(ad)) { continue }
    for at, content in plan.pages {
      if content is not :filler | :standby(_) { continue }
      var pages = copy plan.pages
      pages[at] = :ad(ad)
      expect Plan.checked(plan.issue, plan.is_color, pages) fails :no_color | :competitors
    }
  }
}

test "neither plan has a gap for an advertisement that it leaves out, whatever the tries" {
  set_time_limit(120s)
  for seed in 0..200 {
    var issue = samples.colorful(seed, [16, 16], 8 + seed % 4, 9)
    issue = samples.with_conditions(seed, issue, if seed % 3 == 0 { 0.5 } else { 0.0 })
    issue.standby = ["Tavor"]
    before = old_plan(issue)
    for plan in [before] + [0, 4, 40, 100, 400].map(tries => planner.improve(before, tries).plan) {
      expect_no_page_wasted(plan)
      expect_no_page_wasted(standby.place_in(plan))
    }
  }
}

test "an advertisement that was left out takes the gap that keeps most of its promises" {
  ads: List<Ad> = [
    Ad { advertiser: "Cafe", contracted: [:page(3)] },
    Ad { advertiser: "Bank", contracted: [:back_cover] },
  ]
  before = old_plan(Issue { title: "T", sheets: [Sheet { pages: 4 }], ads })
  plan = Plan.checked(before.issue, before.is_color, [:cover, :filler, :ad(0), :filler])
  expect fill_gaps(Problem(before), plan).pages == [:cover, :filler, :ad(0), :ad(1)]
}
