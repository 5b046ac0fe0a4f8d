// What's still open in a search: the placements of each advertisement, and the pages that each page
// of an article can be shifted to. Taking a decision or ruling it out closes some of them.
part narrowing

import ./conditions { ArticlePreference }
import ./issue { Condition }
import ./problem { Anchor, Placement, Problem, ties }
import ./spreads { is_right_page, page_facing }

// The pages that one page of the run can still be shifted to.
pub data Window {
  first: Int,
  last: Int,
  has_page: List<Bool>,  // Page n is at index n - 1.
}

pub fn Window.has(self, page: Int) -> Bool { @first <= page <= @last and @has_page[page - 1] }

// An advertisement may have any of these pages, and may count on facing any of these pages of the
// run from there. A thick issue has millions of such placements, and the search keeps a copy of its
// choices for every decision, so only those that were ruled out are stored.
data Open {
  has_page: List<Bool>,  // Page n is at index n - 1.
  faces: List<Size>,
  ruled_out: List<Placement> = [],
}

pub type Choices {
  open: List<Open>,  // for each advertisement
  pub readonly is_placed: List<Bool>,  // One that isn't placed yet may also be left out.
  pub readonly windows: List<Window>,  // for each page of the run
  faceable: List<Window>,  // the part of each window where an advertisement may count on facing it
  pub readonly undecided: List<ArticlePreference>,
  given_up: Size,  // how many of the articles' preferences are counted as lost
  pub readonly insisted: List<List<Condition>>,  // for each article
  is_tied: List<Bool>,  // whether each page of the run has to come right after the one before
}

pub fn Choices.new(problem: Problem) -> Choices {
  spare_pages = problem.page_count() - 1 - problem.run.size
  has_page = List.filled(problem.page_count(), true)
  windows = List.filled_by(problem.run.size, at => Window {
    first: at + 2,
    last: at + 2 + spare_pages,
    has_page,
  })

  var choices = Choices {
    open: List.filled_by(problem.issue.ads.size, ad => Open(problem, ad)),
    is_placed: List.filled(problem.issue.ads.size, false),
    windows,
    faceable: windows,
    undecided: [],
    given_up: 0,
    insisted: List.filled(problem.issue.articles.size, []),
    is_tied: List.filled(problem.run.size, false),
  }

  for article, asked in problem.issue.articles {
    for condition in asked.required { choices.insist(problem, article, condition) }
    for condition in asked.preferred {
      choices.undecided.push(ArticlePreference { article, condition })
    }
  }

  choices
}

fn Open.new(problem: Problem, ad: Size) -> Open {
  var faces = List<Size>()
  for index, saving in problem.savings[ad] {
    if saving > 0 { faces.push(index) }
  }

  has_page =
    List.filled_by(problem.page_count(), at => at > 0 and problem.has_color_for(ad, at + 1))
  Open { has_page, faces }
}

// Visits the placements that are open to an advertisement, with those that count on nothing first.
pub fn Choices.each_placement(self, problem: Problem, ad: Size, visit: fn(Placement)) {
  open = @open[ad]
  for at, is_open in open.has_page {
    if not is_open { continue }
    placement = problem.placement(ad, at + 1, none)
    if not open.ruled_out.has(placement) { visit(placement) }
  }

  for index in open.faces {
    window = @faceable[index]
    for across in window.first..=window.last {
      page = page_facing(across, problem.page_count()) else continue
      if not (open.has_page[page - 1] and window.has(across)) { continue }
      placement = problem.placement(ad, page, Anchor { index, page: across })
      if not open.ruled_out.has(placement) { visit(placement) }
    }
  }
}

// Counts the placements that are open to an advertisement at no more than this price.
pub fn Choices.count_as_good(self, problem: Problem, ad: Size, price: Int) -> Int {
  var count = 0
  @each_placement(problem, ad, placement => {
    if placement.price <= price { count += 1 }
  })

  count
}

// Keeps some advertisements off a page.
pub data Ban { page: Int, ads: List<Size> }

// Something that the search can decide for an advertisement or an article, or against it.
pub type Decision =
  | place(ad: Size, placement: Placement)
  | face(ad: Size, index: Size)         // Only it may count on facing this page of the run.
  | separate(ban: Ban, otherwise: Ban)  // Every plan keeps at least one of these bans.
  | at_latest(Anchor)                   // This page of the run is on that page or an earlier one.
  | at_earliest(Anchor)
  | meet(ArticlePreference)

// Parts two competitors who are on the two pages of a spread, along with the rest of their trade.
// Parting only those two would let each of the others take the same page in turn.
pub fn separation(problem: Problem, take ban: Ban, take otherwise: Ban) -> Decision {
  for ad, _ in problem.issue.ads {
    if otherwise.ads.all(other => excludes(problem, ad, other)) { ban.ads.push_unique(ad) }
    if ban.ads.all(other => excludes(problem, ad, other)) { otherwise.ads.push_unique(ad) }
  }

  :separate(ban, otherwise)
}

// An advertisement can't face itself, so it may be in both bans. That's only done for an
// advertiser's sole advertisement, since it would keep any others of theirs out of both.
fn excludes(problem: Problem, ad: Size, other: Size) -> Bool {
  if ad != other { return problem.rivals[ad][other] }
  ads = problem.issue.ads
  ads.count(it => it.advertiser == ads[ad].advertiser) == 1
}

// Takes the decision, and closes the placements that can't go with it.
pub fn Choices.decide(edit self, problem: Problem, decision: Decision) {
  match decision {
    :place(ad, placement) => @place(problem, ad, placement)
    :face(ad, index) => for other, edit open in @open {
      if other != ad { open.faces.retain(it => it != index) }
    }
    :separate(ban, _) => @impose(ban)
    :at_latest(limit) => @windows[limit.index].retain(page => page <= limit.page)
    :at_earliest(limit) => @windows[limit.index].retain(page => page >= limit.page)
    :meet(preference) => {
      @settle(preference)
      @insist(problem, preference.article, preference.condition)
    }
  }
}

pub fn Choices.rule_out(edit self, decision: Decision) {
  match decision {
    :place(ad, placement) => @open[ad].ruled_out.push(placement)
    :face(ad, index) => @open[ad].faces.retain(it => it != index)
    :separate(_, otherwise) => @impose(otherwise)
    :at_latest(limit) => @windows[limit.index].retain(page => page > limit.page)
    :at_earliest(limit) => @windows[limit.index].retain(page => page < limit.page)
    :meet(preference) => {
      @settle(preference)
      @given_up += 1
    }
  }
}

fn Choices.settle(edit self, preference: ArticlePreference) {
  _ = @undecided.remove(@undecided.find(preference) else panic("it's only decided once"))
}

fn Choices.impose(edit self, ban: Ban) {
  for ad in ban.ads { @open[ad].has_page[ban.page - 1] = false }
}

fn Choices.place(edit self, problem: Problem, ad: Size, placement: Placement) {
  if placement.faces is some(anchor) { @hold(anchor) }

  across = page_facing(placement.page, problem.page_count())
  for other, edit open in @open {
    open.has_page[placement.page - 1] = false
    if problem.rivals[ad][other] and across is some(page) { open.has_page[page - 1] = false }
  }

  has_page = List.filled_by(problem.page_count(), at => at + 1 == placement.page)
  @open[ad] = Open { has_page, faces: [] }
  if placement.faces is some(anchor) {
    @open[ad].faces.push(anchor.index)
    @open[ad].ruled_out.push(problem.placement(ad, placement.page, none))
  }

  @is_placed[ad] = true
}

// Fixes one page of the run. If it can't go there, its window ends up empty.
pub fn Choices.hold(edit self, anchor: Anchor) {
  for index, edit window in @windows {
    // The rest of the run needs room before and after the anchor.
    tightest = anchor.page + index - anchor.index
    if index >= anchor.index { window.first = max(window.first, tightest) }
    if index <= anchor.index { window.last = min(window.last, tightest) }
  }

  for index, edit window in @faceable {
    window.first = max(window.first, @windows[index].first)
    window.last = min(window.last, @windows[index].last)
  }
}
