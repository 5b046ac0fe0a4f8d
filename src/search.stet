// Finds a plan that keeps more promises than the old module's, by backtracking.
//
// Each try makes a Draft from the choices that are still open. If an advertisement's place in the
// draft won't do, the search settles it there and redrafts the rest around it. When that leads to
// nothing better than the best plan so far, it comes back, rules that placement out, and goes on.
import ./choices { Choices, Decision, Placement, Problem }
import ./draft { Draft }
import ./matching { Matching }
import ./plan { Content, Plan }
import ./promises { score }
import ./spreads { page_facing }

pub data Outcome {
  plan: Plan,
  is_finished: Bool,  // False if the tries ran out while a better plan was still possible.
}

type Search {
  problem: Problem,
  best_pages: List<Content>,
  best_price: Int,
  tries_left: Size,
  is_finished: Bool = true,
}

pub fn improve(old_plan: Plan, tries: Size) -> Outcome {
  claim if succeeds {
    result.plan.issue == old_plan.issue and result.plan.is_color == old_plan.is_color
  }

  problem = Problem(old_plan)
  var search = Search {
    problem,
    best_pages: old_plan.pages,
    best_price: problem.prices.of(score(old_plan)),
    tries_left: tries,
  }

  search.explore(Choices(problem), Matching(draft.table_size(problem)))
  plan = Plan.checked(old_plan.issue, old_plan.is_color, search.best_pages)
  Outcome { plan, is_finished: search.is_finished }
}

fn Search.explore(edit self, take choices: Choices, take matching: Matching) {
  loop {
    if @tries_left == 0 {
      @is_finished = false
      return
    }

    @tries_left -= 1
    hoped = Draft.cheapest(@problem, choices, edit matching) else return
    if hoped.price >= @best_price { return }

    decision = next_decision(@problem, choices, hoped) else {
      @best_pages = hoped.pages
      @best_price = hoped.price
      return
    }

    var narrowed = copy choices
    narrowed.decide(@problem, decision)
    @explore(narrowed, copy matching)

    if hoped.price >= @best_price { return }
    choices.rule_out(decision)
  }
}

// Picks an advertisement whose place in the draft won't do. Returns none if the draft is a real
// plan.
fn next_decision(problem: Problem, choices: Choices, hoped: Draft) -> Decision? {
  var doubtful = List<(Size, Placement)>()
  for ad, placed in hoped.placements {
    placement = placed else continue
    if not holds_up(problem, hoped, ad, placement) { doubtful.push((ad, placement)) }
  }

  // A dead end shows soonest where there are few other placements as good.
  doubtful.sort_by(((ad, placement)) => choices.open[ad].count(it => it.price <= placement.price))

  // If several count on facing the same page, decide who gets it before deciding where it goes.
  // Otherwise that contest would be fought again on every page that the article could shift to.
  for (ad, placement) in doubtful {
    anchor = placement.faces else continue
    if hoped.placements.count(it => it?.faces?.index == anchor.index) > 1 {
      return :face(ad, anchor.index)
    }
  }

  doubtful.first().map(((ad, placement)) => Decision.place(ad, placement))
}

fn holds_up(problem: Problem, hoped: Draft, ad: Size, placement: Placement) -> Bool {
  across = page_facing(placement.page, problem.page_count()) else return true
  match hoped.pages[across - 1] {
    :ad(other) => placement.faces is none and not problem.issue.are_competitors(ad, other)
    :article(shown) =>
      not (placement.faces is some(anchor) and problem.run[anchor.index].article != shown.article)
    :cover | :filler => placement.faces is none
  }
}
