// One search for a better plan than a given one, by backtracking.
//
// Each try makes a Draft from the choices that are still open. If the place of an advertisement or
// an article in the draft won't do, the search takes a decision about it and redrafts the rest
// around that. When that leads to nothing better than the best plan so far, it comes back, rules
// the decision out, and goes on. src/branching.stet picks the decisions.
//
// The best layout then has its articles closed up, in src/tidy.stet, and its gaps filled, in
// src/gaps.stet.
part tidy

import random
import ./branching { DeadEnds, Subject, next_decision }
import ./choices { Choices, Decision }
import ./draft { Draft }
import ./gaps { fill_gaps, wastes_no_page }
import ./layout { Layout, run_pages }
import ./matching { Matching }
import ./plan { Plan }
import ./problem { Anchor, Placement, Problem }
import ./promises { all_met, loses_nothing, page_of, score }
import ./slide

pub data Outcome {
  plan: Plan,
  is_finished: Bool,  // False if the tries ran out while a better plan was still possible.
}

// How to search. An issue has one method throughout, and any column may change the plan it gets.
// - `narrows`: A draft knows nothing of conditions, so each try first closes the choices that can't
//   go with them.
// - `recalls_dead_ends`: What led to a dead end is decided first from then on, which settles a
//   clash between conditions early. Advertisements alone are ordered well enough without that.
// - `undoes_shifts`: A decision about a condition may shift articles further than an equally good
//   layout would, so closing up slides them back even if none is interrupted.
table Method      | narrows: Bool | recalls_dead_ends: Bool | undoes_shifts: Bool {
  promises_only   | false         | false                   | false
  with_conditions | true          | true                    | true
}

// The seed is fixed, so that an issue always gets the same plan.
type Search {
  problem: Problem,
  method: Method,
  choices: Choices,    // before any decision
  matching: Matching,  // solved for those choices, as a head start for each search
  best: Layout,
  keepable: List<Decision>,  // the best layout's placements, of which a short search keeps some
  tries_left: Size,
  rng: random.Rng = random.new(0),
  dead_ends: DeadEnds = DeadEnds {},
}

// What one round of backtracking looks for, and the last that it has found.
data Goal { aim: Aim, found: Found? = none }

type Aim =
  | cheapest_below(price: Int)  // Each layout that's found has to beat the one before.
  | as_good_as(price: Int)      // The first layout of this price or less will do.

data Found { layout: Layout, placements: List<Placement?> }

fn Goal.wants(self, price: Int) -> Bool {
  match @aim {
    :cheapest_below(limit) => price < (@found?.layout.price else limit)
    :as_good_as(limit) => @found is none and price <= limit
  }
}

// Looks for a better plan than `start`. Shifts are measured from the old plan.
pub fn search_from(old_plan: Plan, start: Plan, tries: Size) -> Outcome {
  claim if succeeds {
    result.plan.issue == old_plan.issue and result.plan.is_color == old_plan.is_color
  }

  claim if succeeds { score(result.plan) <= score(start) }
  claim if succeeds { wastes_no_page(result.plan) }
  claim if succeeds {
    last Search.run returned is_covered
      and result.is_finished == (is_covered or loses_nothing(result.plan))
  }

  var search = Search(old_plan, start, tries)
  is_covered = search.run()

  search.tries_left = tries
  search.close_up_articles()

  tidied = Plan.checked(old_plan.issue, old_plan.is_color, search.best.pages)
  plan = fill_gaps(search.problem, tidied)
  if score(plan) > score(start) { panic("the search only accepts a plan with a lower price") }
  Outcome { plan, is_finished: is_covered or score(plan) == all_met }
}

fn Search.new(old_plan: Plan, start: Plan, tries: Size) -> Search {
  problem = Problem(old_plan)
  best = Layout { pages: start.pages, price: problem.prices.of(score(start)) }

  // The old plan ignores every promise, so none of its placements is worth keeping.
  keepable: List<Decision> = if start.pages == old_plan.pages {
    []
  } else {
    decisions_to_place(List.filled_by(start.issue.ads.size, ad => {
      page_of(start, ad).map(page => problem.placement_among(start.pages, ad, page))
    }))
  }

  choices = Choices(problem)
  var matching = Matching(draft.table_size(problem))
  _ = Draft.cheapest(problem, choices, edit matching)
  method: Method = if problem.issue.has_conditions() { :with_conditions } else { :promises_only }
  Search { problem, method, choices, matching, best, keepable, tries_left: tries }
}

// Takes each advertisement's placement, which is none if it's left out.
fn decisions_to_place(placements: [Placement?]) -> List<Decision> {
  var found = List<Decision>()
  for ad, placed in placements {
    if placed is some(placement) { found.push(:place(ad, placement)) }
  }

  found
}

// Returns true if it has shown that there's no better plan.
fn Search.run(edit self) -> Bool {
  // Only a search of all the choices can show that, and not one of the short ones.
  claim last Search.explore(_, searched, _) returned _ and searched == old @choices
  claim last Search.explore returned is_covered and result == is_covered

  quarter = @tries_left / 4
  if @explore(copy @choices, quarter) { return true }

  // Backtracking seldom gets back to its first decisions in a crowded issue. So make short searches
  // that each keep only some of the best plan, and then try the whole again with less to beat.
  while @tries_left > quarter {
    var kept = copy @choices
    share_kept = @rng.float()
    for decision in @keepable {
      if @rng.chance(share_kept) { kept.decide(@problem, decision) }
    }

    _ = @explore(kept, @short_search_tries())
  }

  @explore(copy @choices, @tries_left)
}

// This is enough to decide about every advertisement and condition, and to undo some of that.
fn Search.short_search_tries(self) -> Size {
  condition_count = @problem.issue.articles.sum(it => it.required.size + it.preferred.size)
  2 * (@problem.issue.ads.size + condition_count) + 1
}

// Replaces the best layout if it finds a cheaper one among these choices. Returns true if it has
// covered them all.
fn Search.explore(edit self, take choices: Choices, max_tries: Size) -> Bool {
  var goal = Goal { aim: :cheapest_below(@best.price) }
  is_covered = @pursue(edit goal, choices, max_tries)
  if goal.found is some(found) {
    @best = found.layout
    @keepable = decisions_to_place(found.placements)
  }

  is_covered
}

// Backtracks with only some of the tries that are left.
fn Search.pursue(edit self, edit goal: Goal, take choices: Choices, max_tries: Size) -> Bool {
  saved = max(@tries_left - max_tries, 0)
  @tries_left -= saved
  is_covered = @backtrack(edit goal, choices, copy @matching, none)
  @tries_left += saved
  is_covered
}

// Returns false if the tries ran out while these choices might still hold what the goal wants.
fn Search.backtrack(
  edit self,
  edit goal: Goal,
  take choices: Choices,
  take matching: Matching,
  take last_decided: Subject?,
) -> Bool {
  while @tries_left > 0 {
    @tries_left -= 1
    if @method.narrows { choices.narrow(@problem) }
    hoped = @promising_draft(goal, choices, edit matching) else {
      if @method.recalls_dead_ends and last_decided is some(subject) { @dead_ends.note(subject) }
      return true
    }

    (subject, decision) = next_decision(@problem, choices, hoped, @dead_ends, edit @rng) else {
      goal.found = Found { layout: hoped.layout(@problem), placements: hoped.placements }
      return true
    }

    var narrowed = copy choices
    narrowed.decide(@problem, decision)
    is_covered = @backtrack(edit goal, narrowed, copy matching, subject)
    if not goal.wants(hoped.price) { return true }
    if not is_covered { return false }
    choices.rule_out(decision)
    last_decided = subject
  }

  false
}

// Returns none if nothing among these choices is cheap enough for the goal.
fn Search.promising_draft(self, goal: Goal, choices: Choices, edit matching: Matching) -> Draft? {
  hoped = try Draft.cheapest(@problem, choices, edit matching)
  if goal.wants(hoped.price) { hoped } else { none }
}
