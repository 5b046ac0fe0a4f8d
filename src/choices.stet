// The placements that are still open to each advertisement, and what each would cost in promises.
part narrowing

import ./conditions { Preference }
import ./issue { Ad, Condition, Issue }
import ./plan { ArticlePage, Plan }
import ./promises { Score, Spot }
import ./spreads { is_right_page, page_facing }

// Turns a Score into one number that sorts the same way. An advertiser's preference costs 1.
pub data Prices { article_preferred: Int, contracted: Int, left_out: Int }

pub fn Prices.new(issue: Issue) -> Prices {
  article_preferred = issue.ads.sum(ad => ad.preferred.size) + 1
  contracted = article_preferred * (issue.articles.sum(article => article.preferred.size) + 1)
  Prices {
    article_preferred,
    contracted,
    left_out: contracted * (issue.ads.sum(ad => ad.contracted.size) + 1),
  }
}

pub fn Prices.of(self, score: Score) -> Int {
  score.left_out * @left_out
    + score.contracted * @contracted
    + score.article_preferred * @article_preferred
    + score.preferred
}

// What stays the same throughout a search.
pub data Problem {
  issue: Issue,
  is_color: List<Bool>,
  prices: Prices,
  run: List<ArticlePage>,    // the pages of all the articles, in reading order
  pencilled: List<Int>,      // where the editor put each page of the run
  rivals: List<List<Bool>>,  // whether each pair of advertisements competes
}

pub fn Problem.new(plan: Plan) -> Problem {
  var run = List<ArticlePage>(), pencilled = List<Int>()
  for at, content in plan.pages {
    :article(shown) = content else continue
    run.push(shown)
    pencilled.push(at + 1)
  }

  ad_count = plan.issue.ads.size
  rivals = List.filled_by(ad_count, ad => {
    List.filled_by(ad_count, other => plan.issue.are_competitors(ad, other))
  })

  Problem {
    issue: plan.issue,
    is_color: plan.is_color,
    prices: Prices.new(plan.issue),
    run,
    pencilled,
    rivals,
  }
}

pub fn Problem.page_count(self) -> Int { @is_color.size }

pub fn Problem.has_color_for(self, ad: Size, page: Int) -> Bool {
  @is_color[page - 1] or not @issue.ads[ad].color
}

// Returns the price of the promises that an advertisement loses at a spot, or by being left out.
pub fn Problem.price(self, ad: Size, spot: Spot?) -> Int {
  booked = @issue.ads[ad]
  at = spot else return @prices.of(Score {
    left_out: 1,
    contracted: booked.contracted.size,
    article_preferred: 0,
    preferred: booked.preferred.size,
  })

  @prices.of(Score {
    left_out: 0,
    contracted: booked.contracted.count(position => not at.meets(position, @issue, @page_count())),
    article_preferred: 0,
    preferred: booked.preferred.count(position => not at.meets(position, @issue, @page_count())),
  })
}

// Says that the page of the run at this index has to be printed on `page`.
pub data Anchor { index: Size, page: Int }

// A page for an advertisement. If the price counts on facing an article, `faces` holds it there.
pub data Placement { page: Int, faces: Anchor?, price: Int }

// The pages that one page of the run can still be shifted to. Page n is at index n - 1 of `suits`.
pub data Window { first: Int, last: Int, suits: List<Bool> }

pub fn Window.has(self, page: Int) -> Bool { @first <= page <= @last and @suits[page - 1] }

pub type Choices {
  pub readonly open: List<List<Placement>>,  // for each advertisement
  pub readonly is_placed: List<Bool>,        // One that isn't placed yet may also be left out.
  pub readonly windows: List<Window>,        // for each page of the run
  pub readonly undecided: List<Preference>,
  given_up: Size,  // how many of the articles' preferences are counted as lost
  pub readonly insisted: List<List<Condition>>,  // for each article
  is_tied: List<Bool>,  // whether each page of the run has to come right after the one before
}

pub fn Choices.new(problem: Problem) -> Choices {
  spare_pages = problem.page_count() - 1 - problem.run.size
  suits = List.filled(problem.page_count(), true)
  windows = List.filled_by(problem.run.size, at => Window {
    first: at + 2,
    last: at + 2 + spare_pages,
    suits,
  })

  var choices = Choices {
    open: List.filled_by(problem.issue.ads.size, ad => placements(problem, windows, ad)),
    is_placed: List.filled(problem.issue.ads.size, false),
    windows,
    undecided: [],
    given_up: 0,
    insisted: List.filled(problem.issue.articles.size, []),
    is_tied: List.filled(problem.run.size, false),
  }

  for article, asked in problem.issue.articles {
    for condition in asked.required { choices.insist(problem, article, condition) }
    for condition in asked.preferred { choices.undecided.push(Preference { article, condition }) }
  }

  choices
}

fn placements(problem: Problem, windows: [Window], ad: Size) -> List<Placement> {
  var found = List<Placement>()
  for page in 2..=problem.page_count() {
    if not problem.has_color_for(ad, page) { continue }
    plain = Placement { page, faces: none, price: problem.price(ad, Spot { page, facing: none }) }
    found.push(plain)

    across = page_facing(page, problem.page_count()) else continue
    for index, shown in problem.run {
      if not windows[index].has(across) { continue }
      price = problem.price(ad, Spot { page, facing: shown.article })
      if price < plain.price {
        found.push(Placement { page, faces: Anchor { index, page: across }, price })
      }
    }
  }

  found
}

// Keeps some advertisements off a page.
pub data Ban { page: Int, ads: List<Size> }

// Something that the search can decide for an advertisement or an article, or against it.
pub type Decision =
  | place(ad: Size, placement: Placement)
  | face(ad: Size, index: Size)         // Only it may count on facing this page of the run.
  | separate(ban: Ban, otherwise: Ban)  // Every plan keeps at least one of these bans.
  | at_latest(Anchor)                   // This page of the run is on that page or an earlier one.
  | at_earliest(Anchor)
  | meet(Preference)

// Parts two competitors who are on the two pages of a spread, along with the rest of their trade.
// Parting only those two would let each of the others take the same page in turn.
pub fn separation(problem: Problem, take ban: Ban, take otherwise: Ban) -> Decision {
  for ad, _ in problem.issue.ads {
    if otherwise.ads.all(other => excludes(problem, ad, other)) { ban.ads.push_unique(ad) }
    if ban.ads.all(other => excludes(problem, ad, other)) { otherwise.ads.push_unique(ad) }
  }

  :separate(ban, otherwise)
}

// An advertisement can't face itself, so it may be in both bans. That's only done for an
// advertiser's sole advertisement, since it would keep any others of theirs out of both.
fn excludes(problem: Problem, ad: Size, other: Size) -> Bool {
  if ad != other { return problem.rivals[ad][other] }
  ads = problem.issue.ads
  ads.count(it => it.advertiser == ads[ad].advertiser) == 1
}

// Takes the decision, and closes the placements that can't go with it.
pub fn Choices.decide(edit self, problem: Problem, decision: Decision) {
  match decision {
    :place(ad, placement) => @place(problem, ad, placement)
    :face(ad, index) => for other, edit open in @open {
      if other != ad { open.retain(it => it.faces?.index != index) }
    }
    :separate(ban, _) => @impose(ban)
    :at_latest(limit) => @windows[limit.index].retain(page => page <= limit.page)
    :at_earliest(limit) => @windows[limit.index].retain(page => page >= limit.page)
    :meet(preference) => {
      @settle(preference)
      @insist(problem, preference.article, preference.condition)
    }
  }
}

pub fn Choices.rule_out(edit self, decision: Decision) {
  match decision {
    :place(ad, placement) => @open[ad].retain(it => it != placement)
    :face(ad, index) => @open[ad].retain(it => it.faces?.index != index)
    :separate(_, otherwise) => @impose(otherwise)
    :at_latest(limit) => @windows[limit.index].retain(page => page > limit.page)
    :at_earliest(limit) => @windows[limit.index].retain(page => page < limit.page)
    :meet(preference) => {
      @settle(preference)
      @given_up += 1
    }
  }
}

fn Choices.settle(edit self, preference: Preference) {
  _ = @undecided.remove(@undecided.find(preference) else panic("it's only decided once"))
}

fn Choices.impose(edit self, ban: Ban) {
  for ad in ban.ads { @open[ad].retain(it => it.page != ban.page) }
}

fn Choices.place(edit self, problem: Problem, ad: Size, placement: Placement) {
  if placement.faces is some(anchor) { @hold(anchor) }

  across = page_facing(placement.page, problem.page_count())
  for other, edit open in @open {
    is_competitor = problem.rivals[ad][other]
    open.retain(it => it.page != placement.page and not (is_competitor and it.page == across))
  }

  @open[ad] = [placement]
  @is_placed[ad] = true
}

// Fixes one page of the run. If it can't go there, its window ends up empty.
pub fn Choices.hold(edit self, anchor: Anchor) {
  for index, edit window in @windows {
    // The rest of the run needs room before and after the anchor.
    tightest = anchor.page + index - anchor.index
    if index >= anchor.index { window.first = max(window.first, tightest) }
    if index <= anchor.index { window.last = min(window.last, tightest) }
  }

  for edit open in @open {
    open.retain(it => not (it.faces is some(faced) and not @windows[faced.index].has(faced.page)))
  }
}
