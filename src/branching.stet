// Picks the decision that the search takes next, from the faults of a draft.
import random
import ./choices { Ban, Choices, Decision, separation }
import ./draft { Draft }
import ./issue { Condition }
import ./layout { run_pages }
import ./problem { Anchor, Placement, Problem, ties }
import ./spreads { page_facing }

// What a decision is about.
pub type Subject = ad(Size) | article(Size)

// What was decided just before each dead end, with the latest last.
pub data DeadEnds { subjects: List<Subject> = [] }

pub fn DeadEnds.note(edit self, subject: Subject) {
  @subjects.retain(it => it != subject)
  @subjects.push(subject)
}

// What led to a dead end most lately is decided first, and so ranks lowest. Otherwise one clash
// would be found again under every choice about the things that have nothing to do with it.
fn DeadEnds.rank(self, subject: Subject) -> Int {
  at = @subjects.find(subject) else return @subjects.size
  @subjects.size - 1 - at
}

// Returns none if the draft has no fault.
pub fn next_decision(
  problem: Problem,
  choices: Choices,
  hoped: Draft,
  dead_ends: DeadEnds,
  edit rng: random.Rng,
) -> (Subject, Decision)? {
  var found = article_decisions(problem, choices, hoped)
  if ad_decision(problem, choices, hoped, dead_ends, edit rng) is some(it) { found.insert(0, it) }
  found.min_by(((subject, _)) => dead_ends.rank(subject))
}

// Returns a decision for each place where the draft misses a condition that it hasn't given up.
fn article_decisions(
  problem: Problem,
  choices: Choices,
  hoped: Draft,
) -> List<(Subject, Decision)> {
  pages = run_pages(hoped.pages)
  var found = List<(Subject, Decision)>()
  for index, shown in problem.run {
    for preference in choices.undecided {
      if preference.article == shown.article
          and misses(problem, pages, index, preference.condition) {
        found.push((:article(shown.article), :meet(preference)))
      }
    }

    if choices.insisted[shown.article].any(it => misses(problem, pages, index, it)) {
      found.push((:article(shown.article), split(problem, Anchor { index, page: pages[index] })))
    }
  }

  found
}

// True if this page of the run is in the wrong place, or is parted from a next one that's tied to
// it.
fn misses(problem: Problem, pages: [Int], index: Size, condition: Condition) -> Bool {
  if not problem.allows(condition, problem.run[index], pages[index]) { return true }
  problem.run.get(index + 1) is some(next)
    and ties(condition, next)
    and pages[index + 1] > pages[index] + 1
}

// Cuts a window in two where a draft has gone wrong, and takes the side that was pencilled. Both
// sides have a page, since either end of a narrowed window keeps the conditions.
fn split(problem: Problem, wrong: Anchor) -> Decision {
  if problem.pencilled[wrong.index] <= wrong.page { return :at_latest(wrong) }
  :at_earliest(Anchor { ..wrong, page: wrong.page + 1 })
}

// Picks an advertisement whose place in the draft won't do.
fn ad_decision(
  problem: Problem,
  choices: Choices,
  hoped: Draft,
  dead_ends: DeadEnds,
  edit rng: random.Rng,
) -> (Subject, Decision)? {
  var doubtful = List<(Size, Placement)>()
  for ad, placed in hoped.placements {
    placement = placed else continue
    if not holds_up(problem, hoped, ad, placement) { doubtful.push((ad, placement)) }
  }

  // A dead end shows soonest where there are few other placements as good. The noise keeps the
  // short searches from all making the same mistake.
  var leeway = List.filled_by(problem.issue.ads.size, _ => rng.between(1, 4))
  for (ad, placement) in doubtful {
    leeway[ad] *= choices.count_as_good(problem, ad, placement.price)
  }

  doubtful.sort_by(((ad, _)) => (dead_ends.rank(:ad(ad)), leeway[ad]))

  // If several count on facing the same page, decide who gets it before deciding where it goes.
  // Otherwise that contest would be fought again on every page that the article could shift to.
  for (ad, placement) in doubtful {
    anchor = placement.faces else continue
    if hoped.placements.count(it => it?.faces?.index == anchor.index) > 1 {
      return (:ad(ad), :face(ad, anchor.index))
    }
  }

  (ad, placement) = try doubtful.first()
  if placement.faces is not none { return (:ad(ad), :place(ad, placement)) }

  // It counts on no article, so it's only in doubt because it faces a competitor.
  across = page_facing(placement.page, problem.page_count()) else panic("it faces a page")
  :ad(rival) = hoped.pages[across - 1] else panic("it faces an advertisement")
  ban = Ban { page: across, ads: [rival] }
  (:ad(ad), separation(problem, ban, Ban { page: placement.page, ads: [ad] }))
}

fn holds_up(problem: Problem, hoped: Draft, ad: Size, placement: Placement) -> Bool {
  across = page_facing(placement.page, problem.page_count()) else return true
  match hoped.pages[across - 1] {
    :ad(other) => placement.faces is none and not problem.rivals[ad][other]
    :article(shown) => not (placement.faces is some(anchor) and problem.run[anchor.index] != shown)
    :cover | :standby(_) | :filler => placement.faces is none
  }
}
