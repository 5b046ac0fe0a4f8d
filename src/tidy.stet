// Drafts pay no heed to whether an article's pages are next to each other. This closes up the
// articles that the best layout interrupts, as far as that costs no promise or condition.
part of search

// The pages of the run from `first` to `last`, which are all of one article.
data Stretch { first: Size, last: Size }

// Takes each interrupted stretch once. If there's an equally good layout that has it in one piece,
// it's held there from then on.
fn Search.close_up_articles(edit self) {
  claim @best.price <= old @best.price

  var held = copy @choices
  var tidiest = copy @best, untried = stretches(@problem)
  while untried.find_where(it => interruptions(run_pages(@best.pages), it) > 0) is some(at) {
    (choices, found) = @join(untried.remove(at), held) else continue
    held = choices
    @best = found

    // Closing up one article may interrupt others, so the last layout isn't always the tidiest.
    if untidiness(@problem, @best) < untidiness(@problem, tidiest) { tidiest = copy @best }
  }

  @best = tidiest

  // A gap that can't be closed may still be narrowed.
  (price, inside, shifted) = untidiness(@problem, @best)
  if inside > 0 or (shifted > 0 and @method.undoes_shifts) {
    slid = slide.tidiest_layout(@problem, @best.pages)
    if untidiness(@problem, slid) < (price, inside, shifted) { @best = slid }
  }
}

// Returns each whole article, and then each pair of pages for the articles that can't be whole.
fn stretches(problem: Problem) -> List<Stretch> {
  var whole = List<Stretch>(), pairs = List<Stretch>()
  for last, shown in problem.run {
    length = problem.issue.articles[shown.article].pages
    if shown.part == length - 1 { whole.push(Stretch { first: last - shown.part, last }) }
    if shown.part > 0 and length > 2 { pairs.push(Stretch { first: last - 1, last }) }
  }

  whole + pairs
}

// Tries the stretch in one piece at each page near where it is, and returns the tidiest layout
// that's as good as the best, with the choices that hold the stretch there.
fn Search.join(edit self, stretch: Stretch, held: Choices) -> (Choices, Layout)? {
  pages = run_pages(@best.pages)
  span = stretch.last - stretch.first
  var found = List<(Choices, Layout)>()
  for start in pages[stretch.first] - 1..=pages[stretch.last] - span + 1 {
    if @tries_left == 0 { break }
    var choices = copy held
    choices.hold(Anchor { index: stretch.first, page: start })
    choices.hold(Anchor { index: stretch.last, page: start + span })
    if @find_as_good(copy choices) is some(layout) { found.push((choices, layout)) }
  }

  found.min_by(((_, layout)) => untidiness(@problem, layout))
}

// Returns the first layout that a short search finds at no more than the best one's price.
fn Search.find_as_good(edit self, take choices: Choices) -> Layout? {
  var goal = Goal { aim: :as_good_as(@best.price) }
  _ = @pursue(edit goal, choices, @short_search_tries())
  goal.found?.layout
}

// Counts the other pages that lie inside a stretch.
fn interruptions(pages: [Int], stretch: Stretch) -> Int {
  (pages[stretch.last] - pages[stretch.first]) - (stretch.last - stretch.first)
}

// What the layout loses matters most, then the pages inside articles, and then the shifts.
fn untidiness(problem: Problem, layout: Layout) -> (Int, Int, Int) {
  pages = run_pages(layout.pages)
  var inside = 0, shifted = 0
  for index, shown in problem.run {
    if shown.part > 0 {
      inside += interruptions(pages, Stretch { first: index - 1, last: index })
    }

    shifted += (pages[index] - problem.pencilled[index]).abs()
  }

  (layout.price, inside, shifted)
}
