// How far a search gets with its tries, and what it says when they run out.
import ./issue { Issue }
import ./model
import ./old_module { old_plan }
import ./planner { improve }
import ./samples

fn ordinary_issue(seed: Int) -> Issue {
  samples.with_conditions(seed, samples.oversold(seed, [4, 16, 32, 32], 21 + seed % 3, 21), 0.5)
}

test "a search that runs out of tries at any stage doesn't say that it finished" {
  set_time_limit(120s)
  var cut_short = 0, finished_late = 0
  share = each(0.0, 0.7)
  for seed in 0..40 {
    before = old_plan(samples.with_conditions(seed, samples.tangled(seed, [4, 8, 4], 5, 5), share))
    best = model.best_score(before.issue, before.is_color)
    for tries in [0, 1, 2, 3, 4, 5, 8, 12, 20, 40, 80, 160] {
      var search = Search(before, before, tries)
      is_finished = search.run()
      found = score(Plan.checked(before.issue, before.is_color, search.best.pages))
      expect found == best or not is_finished
      first = search_from(before, before, tries)
      expect first.is_finished == (is_finished or score(first.plan) == all_met)

      // A second search, from a better plan, may finish where the first didn't.
      outcome = improve(before, tries)
      expect outcome.is_finished == first.is_finished or score(outcome.plan) < score(first.plan)
      expect score(outcome.plan) == best or not outcome.is_finished

      var first_stage = Search(before, before, tries)
      if is_finished and not first_stage.explore(Choices(Problem(before)), tries / 4) {
        finished_late += 1
      }

      if tries >= 4 and found != best { cut_short += 1 }
    }
  }

  // Both of the ways that the last stage can end were reached.
  expect cut_short > 0 and finished_late > 0
}

test "the search usually finishes for 84 pages with conditions on half of the articles" {
  set_time_limit(120s)
  issues = List.filled_by(30, ordinary_issue)
  expect issues.count(issue => improve(old_plan(issue), 5000).is_finished) >= 26
}

test "the search usually finishes even if half of the articles prefer more than they can have" {
  set_time_limit(120s)
  var issues = List.filled_by(20, ordinary_issue)
  for edit issue in issues {
    for at, edit article in issue.articles {
      article.required = []
      article.preferred = if at % 2 == 0 { [:color, :unbroken, :full_spread] } else { [] }
    }
  }

  expect issues.count(issue => improve(old_plan(issue), 5000).is_finished) >= 13
}

test "in crowded issues, short searches do better than backtracking alone" {
  set_time_limit(120s)
  var with_short_searches = 0, without = 0
  for seed in 0..6 {
    before = old_plan(samples.crowded(seed))
    problem = Problem(before)
    with_short_searches += problem.prices.of(score(improve(before, 600).plan))

    var plain = Search(before, before, 600)
    _ = plain.explore(Choices(problem), 600)
    without += plain.best.price
  }

  expect with_short_searches < without
}
