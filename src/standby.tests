import random
import ./conditions
import ./issue { Ad, Sheet }
import ./names { Name }
import ./old_module { old_plan }
import ./planner
import ./promises
import ./samples

// Takes and returns pages 2 to 4. Tavor is booked, and competes with Carmel, as Carmel does with
// Gilboa.
fn placed(standby: [Name], pages: [Content]) -> List<Content> {
  issue = Issue {
    title: "T",
    sheets: [Sheet { pages: 4 }],
    ads: [Ad { advertiser: "Tavor" }],
    standby,
    competitors: [["Tavor", "Carmel"], ["Carmel", "Gilboa"]],
  }

  plan = place_in(Plan.checked(issue, List.filled(4, false), [Content.cover] + pages))
  plan.pages[1..]
}

test "an entry passes over the page opposite a competitor, and a later one may take it" {
  expect placed(["Carmel", each("Offer", "Tavor", "Gilboa")], [:ad(0), :filler, :filler])
    == [:ad(0), :standby(1), :standby(0)]
}

test "an entry is unused if the only filler is opposite a competitor" {
  expect placed(["Offer", "Carmel"], [:filler, :ad(0), :filler])
    == [:standby(0), :ad(0), :standby(1)]
  expect placed(["Carmel", "Carmel"], [:filler, :ad(0), :filler]) == [:filler, :ad(0), :standby(0)]
}

test "two entries who compete don't face each other" {
  expect placed(["Gilboa", "Carmel", "Gilboa"], [:filler, :filler, :filler])
    == [:standby(0), :standby(2), :standby(1)]
}

// Writes the names in as the desk would, with no help from the program's rules.
fn by_hand(plan: Plan) -> (List<Content>, List<Size>) {
  var on_spread = List.filled(plan.pages.size / 2 + 1, List<Name>())
  for at, content in plan.pages {
    if content is :ad(ad) { on_spread[(at + 1) / 2].push(plan.issue.ads[ad].advertiser) }
  }

  var pages = copy plan.pages, left_over = List<Size>()
  for entry, name in plan.issue.standby {
    rivals = plan.issue.competitors
      .filter(group => group.has(name))
      .flat_map(group => group.filter(other => other != name))
    open = List
      .filled_by(pages.size, at => at + 1)
      .filter(
        page => pages[page - 1] is :filler and not on_spread[page / 2].any(it => rivals.has(it))
      )
    if open.min() is some(page) {
      pages[page - 1] = :standby(entry)
      on_spread[page / 2].push(name)
    } else {
      left_over.push(entry)
    }
  }

  (pages, left_over)
}

test "both plans are filled as by hand, and what's unmet stays the same" (seed: u32) {
  var rng = random.new(seed)
  bare = samples.with_conditions(seed, samples.tangled(seed, [4, 16], rng.below(16), 6), 0.5)
  names: List<Name> = bare.ads.map(ad => ad.advertiser) + ["Offer"]
  standby = List.filled_by(rng.below(12), _ => names[rng.below(names.size)])

  (without, first_gaps) = (old_plan(bare), old_plan(Issue { ..bare, standby }))
  searched = (planner.improve(without, 20).plan, planner.improve(first_gaps, 20).plan)
  for (plain, plan) in [(without, first_gaps), searched] {
    expect plan.pages == plain.pages

    filled = place_in(plan)
    expect (filled.pages, unused(filled)) == by_hand(plan)
    expect promises.unmet(filled) == promises.unmet(plain)
    expect conditions.unmet_preferences(filled) == conditions.unmet_preferences(plain)
  }
}
