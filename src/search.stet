// Finds a plan that keeps more promises than the old module's, by backtracking.
//
// Each try makes a Draft from the choices that are still open. If the place of an advertisement or
// an article in the draft won't do, the search takes a decision about it and redrafts the rest
// around that. When that leads to nothing better than the best plan so far, it comes back, rules
// the decision out, and goes on.
part tidy

import random
import ./choices { Anchor, Ban, Choices, Decision, Placement, Problem, separation, ties }
import ./draft { Draft }
import ./gaps { fill_gaps, wastes_no_page }
import ./issue { Condition }
import ./layout { Layout }
import ./matching { Matching }
import ./plan { Content, Plan }
import ./promises { all_met, loses_nothing, page_of, score }
import ./slide
import ./spreads { page_facing }

pub data Outcome {
  plan: Plan,
  is_finished: Bool,  // False if the tries ran out while a better plan was still possible.
}

// What a decision is about.
type Subject = ad(Size) | article(Size)

// The seed is fixed, so that an issue always gets the same plan.
type Search {
  problem: Problem,
  choices: Choices,    // before any decision
  matching: Matching,  // solved for those choices, as a head start for each search
  best: Layout,
  keepable: List<Decision>,  // the best layout's placements, of which a short search keeps some
  tries_left: Size,
  rng: random.Rng = random.new(0),
  dead_ends: List<Subject> = [],  // what was decided just before each, with the latest last
}

// What one round of backtracking looks for, and the last that it has found.
data Goal { aim: Aim, found: Found? = none }

type Aim =
  | cheapest_below(price: Int)  // Each layout that's found has to beat the one before.
  | as_good_as(price: Int)      // The first layout of this price or less will do.

data Found { layout: Layout, placements: List<Placement?> }

fn Goal.wants(self, price: Int) -> Bool {
  match @aim {
    :cheapest_below(limit) => price < (@found?.layout.price else limit)
    :as_good_as(limit) => @found is none and price <= limit
  }
}

// Looks for a better plan than `start`. Shifts are measured from the old plan.
pub fn search_from(old_plan: Plan, start: Plan, tries: Size) -> Outcome {
  claim if succeeds {
    result.plan.issue == old_plan.issue and result.plan.is_color == old_plan.is_color
  }

  claim if succeeds { score(result.plan) <= score(start) }
  claim if succeeds { wastes_no_page(result.plan) }
  claim if succeeds {
    last Search.run returned is_covered
      and result.is_finished == (is_covered or loses_nothing(result.plan))
  }

  var search = Search(old_plan, start, tries)
  is_covered = search.run()

  search.tries_left = tries
  search.close_up_articles()

  tidied = Plan.checked(old_plan.issue, old_plan.is_color, search.best.pages)
  plan = fill_gaps(search.problem, tidied)
  if score(plan) > score(start) { panic("the search only accepts a plan with a lower price") }
  Outcome { plan, is_finished: is_covered or score(plan) == all_met }
}

fn Search.new(old_plan: Plan, start: Plan, tries: Size) -> Search {
  problem = Problem(old_plan)
  best = Layout { pages: start.pages, price: problem.prices.of(score(start)) }

  // The old plan ignores every promise, so none of its placements is worth keeping.
  keepable: List<Decision> = if start.pages == old_plan.pages {
    []
  } else {
    decisions_to_place(List.filled_by(start.issue.ads.size, ad => {
      page_of(start, ad).map(page => problem.placement_among(start.pages, ad, page))
    }))
  }

  choices = Choices(problem)
  var matching = Matching(draft.table_size(problem))
  _ = Draft.cheapest(problem, choices, edit matching)
  Search { problem, choices, matching, best, keepable, tries_left: tries }
}

// Takes each advertisement's placement, which is none if it's left out.
fn decisions_to_place(placements: [Placement?]) -> List<Decision> {
  var found = List<Decision>()
  for ad, placed in placements {
    if placed is some(placement) { found.push(:place(ad, placement)) }
  }

  found
}

// Returns true if it has shown that there's no better plan.
fn Search.run(edit self) -> Bool {
  // Only a search of all the choices can show that, and not one of the short ones.
  claim last Search.explore(_, searched, _) returned _ and searched == old @choices
  claim last Search.explore returned is_covered and result == is_covered

  quarter = @tries_left / 4
  if @explore(copy @choices, quarter) { return true }

  // Backtracking seldom gets back to its first decisions in a crowded issue. So make short searches
  // that each keep only some of the best plan, and then try the whole again with less to beat.
  while @tries_left > quarter {
    var kept = copy @choices
    share_kept = @rng.float()
    for decision in @keepable {
      if @rng.chance(share_kept) { kept.decide(@problem, decision) }
    }

    _ = @explore(kept, @short_search_tries())
  }

  @explore(copy @choices, @tries_left)
}

// This is enough to decide about every advertisement and condition, and to undo some of that.
fn Search.short_search_tries(self) -> Size {
  condition_count = @problem.issue.articles.sum(it => it.required.size + it.preferred.size)
  2 * (@problem.issue.ads.size + condition_count) + 1
}

// Replaces the best layout if it finds a cheaper one among these choices. Returns true if it has
// covered them all.
fn Search.explore(edit self, take choices: Choices, max_tries: Size) -> Bool {
  var goal = Goal { aim: :cheapest_below(@best.price) }
  is_covered = @pursue(edit goal, choices, max_tries)
  if goal.found is some(found) {
    @best = found.layout
    @keepable = decisions_to_place(found.placements)
  }

  is_covered
}

// Backtracks with only some of the tries that are left.
fn Search.pursue(edit self, edit goal: Goal, take choices: Choices, max_tries: Size) -> Bool {
  saved = max(@tries_left - max_tries, 0)
  @tries_left -= saved
  is_covered = @backtrack(edit goal, choices, copy @matching, none)
  @tries_left += saved
  is_covered
}

// Returns false if the tries ran out while these choices might still hold what the goal wants.
fn Search.backtrack(
  edit self,
  edit goal: Goal,
  take choices: Choices,
  take matching: Matching,
  take last_decided: Subject?,
) -> Bool {
  while @tries_left > 0 {
    @tries_left -= 1
    if @problem.issue.has_conditions() { choices.narrow(@problem) }
    hoped = @promising_draft(goal, choices, edit matching) else {
      if last_decided is some(subject) { @note_dead_end(subject) }
      return true
    }

    (subject, decision) = @next_decision(choices, hoped) else {
      goal.found = Found { layout: hoped.layout(@problem), placements: hoped.placements }
      return true
    }

    var narrowed = copy choices
    narrowed.decide(@problem, decision)
    is_covered = @backtrack(edit goal, narrowed, copy matching, subject)
    if not goal.wants(hoped.price) { return true }
    if not is_covered { return false }
    choices.rule_out(decision)
    last_decided = subject
  }

  false
}

// Returns none if nothing among these choices is cheap enough for the goal.
fn Search.promising_draft(self, goal: Goal, choices: Choices, edit matching: Matching) -> Draft? {
  hoped = try Draft.cheapest(@problem, choices, edit matching)
  if goal.wants(hoped.price) { hoped } else { none }
}

// An issue with no conditions does well enough without this, which would change the plan it gets.
fn Search.note_dead_end(edit self, subject: Subject) {
  if not @problem.issue.has_conditions() { return }
  @dead_ends.retain(it => it != subject)
  @dead_ends.push(subject)
}

// What led to a dead end most lately is decided first, and so ranks lowest. Otherwise one clash
// would be found again under every choice about the things that have nothing to do with it.
fn rank(dead_ends: [Subject], subject: Subject) -> Int {
  at = dead_ends.find(subject) else return dead_ends.size
  dead_ends.size - 1 - at
}

// Returns none if the draft is a real plan.
fn Search.next_decision(edit self, choices: Choices, hoped: Draft) -> (Subject, Decision)? {
  var found = article_decisions(@problem, choices, hoped)
  if ad_decision(@problem, choices, hoped, @dead_ends, edit @rng) is some(it) {
    found.insert(0, it)
  }

  found.min_by(((subject, _)) => rank(@dead_ends, subject))
}

// Returns a decision for each place where the draft misses a condition that it hasn't given up.
fn article_decisions(
  problem: Problem,
  choices: Choices,
  hoped: Draft,
) -> List<(Subject, Decision)> {
  pages = run_pages(hoped.pages)
  var found = List<(Subject, Decision)>()
  for index, shown in problem.run {
    for wish in choices.undecided {
      if wish.article == shown.article and misses(problem, pages, index, wish.condition) {
        found.push((:article(shown.article), :meet(wish)))
      }
    }

    if choices.insisted[shown.article].any(it => misses(problem, pages, index, it)) {
      found.push((:article(shown.article), split(problem, Anchor { index, page: pages[index] })))
    }
  }

  found
}

// True if this page of the run is in the wrong place, or is parted from a next one that's tied to
// it.
fn misses(problem: Problem, pages: [Int], index: Size, condition: Condition) -> Bool {
  if not problem.suits(condition, problem.run[index], pages[index]) { return true }
  problem.run.get(index + 1) is some(next)
    and ties(condition, next)
    and pages[index + 1] > pages[index] + 1
}

// Cuts a window in two where a draft has gone wrong, and takes the side that was pencilled. Both
// sides have a page, since either end of a narrowed window keeps the conditions.
fn split(problem: Problem, wrong: Anchor) -> Decision {
  if problem.pencilled[wrong.index] <= wrong.page { return :at_latest(wrong) }
  :at_earliest(Anchor { ..wrong, page: wrong.page + 1 })
}

// Picks an advertisement whose place in the draft won't do.
fn ad_decision(
  problem: Problem,
  choices: Choices,
  hoped: Draft,
  dead_ends: [Subject],
  edit rng: random.Rng,
) -> (Subject, Decision)? {
  var doubtful = List<(Size, Placement)>()
  for ad, placed in hoped.placements {
    placement = placed else continue
    if not holds_up(problem, hoped, ad, placement) { doubtful.push((ad, placement)) }
  }

  // A dead end shows soonest where there are few other placements as good. The noise keeps the
  // short searches from all making the same mistake.
  var leeway = List.filled_by(problem.issue.ads.size, _ => rng.between(1, 4))
  for (ad, placement) in doubtful {
    leeway[ad] *= choices.count_as_good(problem, ad, placement.price)
  }

  doubtful.sort_by(((ad, _)) => (rank(dead_ends, :ad(ad)), leeway[ad]))

  // If several count on facing the same page, decide who gets it before deciding where it goes.
  // Otherwise that contest would be fought again on every page that the article could shift to.
  for (ad, placement) in doubtful {
    anchor = placement.faces else continue
    if hoped.placements.count(it => it?.faces?.index == anchor.index) > 1 {
      return (:ad(ad), :face(ad, anchor.index))
    }
  }

  (ad, placement) = try doubtful.first()
  if placement.faces is not none { return (:ad(ad), :place(ad, placement)) }

  // It counts on no article, so it's only in doubt because it faces a competitor.
  across = page_facing(placement.page, problem.page_count()) else panic("it faces a page")
  :ad(rival) = hoped.pages[across - 1] else panic("it faces an advertisement")
  ban = Ban { page: across, ads: [rival] }
  (:ad(ad), separation(problem, ban, Ban { page: placement.page, ads: [ad] }))
}

fn holds_up(problem: Problem, hoped: Draft, ad: Size, placement: Placement) -> Bool {
  across = page_facing(placement.page, problem.page_count()) else return true
  match hoped.pages[across - 1] {
    :ad(other) => placement.faces is none and not problem.rivals[ad][other]
    :article(shown) => not (placement.faces is some(anchor) and problem.run[anchor.index] != shown)
    :cover | :standby(_) | :filler => placement.faces is none
  }
}
