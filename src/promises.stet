// Judges a plan by what the advertisers were promised, and by what its articles prefer.
import ./conditions
import ./issue { Ad, Issue, Position, has_no_repeats, only_lacks_preferences }
import ./names { Name }
import ./plan { Content, Plan, article_across }
import ./spreads { is_right_page, spread_of }
import ./standby { only_fills }

// `ad` is an index into the issue's advertisements.
pub data Promise { ad: Size, position: Position }

pub data Unmet { left_out: List<Size>, contracted: List<Promise>, ad_preferred: List<Promise> }

// A lower score is better, and an earlier field outweighs all of the later ones.
pub data Score { left_out: Size, contracted: Size, article_preferred: Size, ad_preferred: Size }

pub Score is Ordered

pub const all_met = Score { left_out: 0, contracted: 0, article_preferred: 0, ad_preferred: 0 }

spec fn is_honored(plan: Plan, ad: Int, position: Position) -> Bool {
  any at in 0..plan.pages.size {
    plan.pages[at] is :ad(placed) and placed == ad and stands_at(plan, at + 1, position)
  }
}

spec fn stands_at(plan: Plan, page: Int, position: Position) -> Bool {
  last = plan.pages.size
  match position {
    :back_cover => page == last
    :inside_front_cover => page == 2
    :inside_back_cover => page + 1 == last
    :center_spread => last / 2 <= page <= last / 2 + 1
    :front_half => 2 * page <= last
    :left_page => page % 2 == 1
    :right_page => page % 2 == 0
    :page(number) => page == number
    :facing(subject) => any other in 0..last {
      spread_of(other + 1) == spread_of(page)
        and plan.pages[other] is :article(shown)
        and plan.issue.articles.get(shown.article) is some(article)
        and (article.title == subject or article.kind == subject)
    }
  }
}

spec fn count_broken(plan: Plan, ad: Int, positions: [Position]) -> Int {
  positions.count(position => not is_honored(plan, ad, position))
}

spec data Losses { left_out: Int, contracted: Int, ad_preferred: Int }

// Counts what the first `ad_count` advertisements lose, from the pages and the bookings alone.
spec fn losses(plan: Plan, ad_count: Int) -> Losses {
  require 0 <= ad_count <= plan.issue.ads.size

  ads = range_list(0, ad_count)
  Losses {
    left_out: ads.count(ad => not plan.pages.any(it => it is :ad(placed) and placed == ad)),
    contracted: ads.sum(ad => count_broken(plan, ad, plan.issue.ads[ad].contracted)),
    ad_preferred: ads.sum(ad => count_broken(plan, ad, plan.issue.ads[ad].preferred)),
  }
}

spec fn article_losses(plan: Plan) -> Int { conditions.count_unmet(plan, plan.issue.articles.size) }

// A plan may only lose more of one thing if it loses less of something that matters more.
pub spec fn is_no_worse(plan: Plan, than: Plan) -> Bool {
  (now, was) = (losses(plan, plan.issue.ads.size), losses(than, than.issue.ads.size))
  if now.left_out != was.left_out { return now.left_out < was.left_out }
  if now.contracted != was.contracted { return now.contracted < was.contracted }
  if article_losses(plan) != article_losses(than) {
    return article_losses(plan) < article_losses(than)
  }

  now.ad_preferred <= was.ad_preferred
}

pub spec fn loses_nothing(plan: Plan) -> Bool {
  losses(plan, plan.issue.ads.size) == Losses { left_out: 0, contracted: 0, ad_preferred: 0 }
    and article_losses(plan) == 0
}

spec fn Unmet.sizes(self) -> Losses {
  Losses {
    left_out: @left_out.size,
    contracted: @contracted.size,
    ad_preferred: @ad_preferred.size,
  }
}

// Where an advertisement is. `facing` is the index of the article across the spread, if any.
pub data Spot { page: Int, facing: Size? }

pub fn Spot.among(pages: [Content], page: Int) -> Spot {
  Spot { page, facing: article_across(pages, page).map(((_, shown)) => shown.article) }
}

pub fn Spot.meets(self, position: Position, issue: Issue, page_count: Int) -> Bool {
  match position {
    :back_cover => @page == page_count
    :inside_front_cover => @page == 2
    :inside_back_cover => @page == page_count - 1
    :center_spread => @page == page_count / 2 or @page == page_count / 2 + 1
    :front_half => @page <= page_count / 2
    :left_page => not is_right_page(@page)
    :right_page => is_right_page(@page)
    :page(number) => @page == number
    :facing(subject) => @facing is some(article) and issue.articles[article].is_called(subject)
  }
}

// Returns the advertisement's page, or none if it was left out.
pub fn page_of(plan: Plan, ad: Size) -> Int? { plan.pages.find(:ad(ad)).map(at => at + 1) }

fn honors(plan: Plan, promise: Promise) -> Bool {
  claim result == is_honored(plan, promise.ad, promise.position)

  page = page_of(plan, promise.ad) else return false
  Spot.among(plan.pages, page).meets(promise.position, plan.issue, plan.pages.size)
}

pub fn unmet(plan: Plan) -> Unmet {
  // Each promise is either honored or listed, and never both.
  claim every ad, booked in plan.issue.ads {
    every position in booked.contracted {
      result.contracted.has(Promise { ad, position }) != is_honored(plan, ad, position)
    }
  }

  claim every ad, booked in plan.issue.ads {
    every position in booked.preferred {
      result.ad_preferred.has(Promise { ad, position }) != is_honored(plan, ad, position)
    }
  }

  // No advertisement is dropped in silence.
  claim every ad, _ in plan.issue.ads { result.left_out.has(ad) != plan.pages.has(:ad(ad)) }

  // Nothing else is listed.
  claim every ad in result.left_out { ad < plan.issue.ads.size }
  claim every promise in result.contracted {
    plan.issue.ads.get(promise.ad) is some(booked) and booked.contracted.has(promise.position)
  }

  claim every promise in result.ad_preferred {
    plan.issue.ads.get(promise.ad) is some(booked) and booked.preferred.has(promise.position)
  }

  // Nothing is listed twice, if it wasn't booked twice. `Issue.read` sees to that.
  claim has_no_repeats(result.left_out)
  claim if every ad in plan.issue.ads { has_no_repeats(ad.contracted) } {
    has_no_repeats(result.contracted)
  }

  claim if every ad in plan.issue.ads { has_no_repeats(ad.preferred) } {
    has_no_repeats(result.ad_preferred)
  }

  // Each list is as long as the count of what's lost.
  claim result.sizes() == losses(plan, plan.issue.ads.size)

  var found = Unmet { left_out: [], contracted: [], ad_preferred: [] }
  for ad, booked in plan.issue.ads {
    invariant every promise in found.contracted {
      not is_honored(plan, promise.ad, promise.position)
    }

    invariant every promise in found.ad_preferred {
      not is_honored(plan, promise.ad, promise.position)
    }

    invariant every earlier in found.left_out { earlier < ad }
    invariant every promise in found.contracted { promise.ad < ad }
    invariant every promise in found.ad_preferred { promise.ad < ad }

    invariant found.sizes() == losses(plan, ad)

    if page_of(plan, ad) is none { found.left_out.push(ad) }
    found.contracted += broken(plan, ad, booked.contracted)
    found.ad_preferred += broken(plan, ad, booked.preferred)
  }

  found
}

// What's unmet is listed before the standby advertisements are placed, and is still true after.
pub proof fn standby_changes_no_promise(filled: Plan, plan: Plan, ad: Size, position: Position) {
  require only_fills(filled, plan)

  claim filled.pages.has(:ad(ad)) == plan.pages.has(:ad(ad))
  claim is_honored(filled, ad, position) == is_honored(plan, ad, position)
}

// The plans are the same, except that the preferences were deleted from the issue of `plain`.
pub spec fn is_plain_copy(plain: Plan, plan: Plan) -> Bool {
  plain.pages == plan.pages
    and plain.is_color == plan.is_color
    and only_lacks_preferences(plain.issue, plan.issue)
}

pub spec fn pages_and_contracts_lost(plan: Plan) -> (Int, Int) {
  lost = losses(plan, plan.issue.ads.size)
  (lost.left_out, lost.contracted)
}

pub proof fn preferences_change_no_contract(plain: Plan, plan: Plan) {
  claim if is_plain_copy(plain, plan) {
    pages_and_contracts_lost(plain) == pages_and_contracts_lost(plan)
  }

  if not is_plain_copy(plain, plan) { return }

  prove every ad in 0..plan.issue.ads.size {
    count_broken(plain, ad, plain.issue.ads[ad].contracted)
      == count_broken(plan, ad, plan.issue.ads[ad].contracted)
  }
}

// A promise to face a kind that the issue has is only called honored opposite that kind.
pub proof fn no_title_passes_for_a_kind(plan: Plan, promise: Promise, kind: Name) {
  require plan.issue.has_clear_promises()  // `Issue.read` sees to that.
  require promise.ad < plan.issue.ads.size and promise.position == :facing(kind)
  require plan.issue.articles.any(article => article.kind == kind)

  claim if plan.issue.ads[promise.ad].contracted.has(promise.position) {
    unmet(plan).contracted.has(promise) or faces_kind(plan, promise.ad, kind)
  }

  claim if plan.issue.ads[promise.ad].preferred.has(promise.position) {
    unmet(plan).ad_preferred.has(promise) or faces_kind(plan, promise.ad, kind)
  }
}

spec fn faces_kind(plan: Plan, ad: Int, kind: Name) -> Bool {
  any at in 0..plan.pages.size {
    plan.pages[at] is :ad(placed) and placed == ad and any other in 0..plan.pages.size {
      spread_of(other + 1) == spread_of(at + 1)
        and plan.pages[other] is :article(shown)
        and plan.issue.articles.get(shown.article) is some(article)
        and article.kind == kind
    }
  }
}

fn broken(plan: Plan, ad: Size, positions: [Position]) -> List<Promise> {
  claim every promise in result { not is_honored(plan, promise.ad, promise.position) }
  claim every position in positions {
    is_honored(plan, ad, position) or result.has(Promise { ad, position })
  }

  claim every promise in result { promise.ad == ad and positions.has(promise.position) }
  claim if has_no_repeats(positions) { has_no_repeats(result) }
  claim result.size == count_broken(plan, ad, positions)

  positions.map(position => Promise { ad, position }).filter(promise => not honors(plan, promise))
}

pub fn score(plan: Plan) -> Score {
  spec lost = losses(plan, plan.issue.ads.size)
  claim result.left_out == lost.left_out
  claim result.contracted == lost.contracted and result.ad_preferred == lost.ad_preferred
  claim result.article_preferred == article_losses(plan)

  found = unmet(plan)
  Score {
    left_out: found.left_out.size,
    contracted: found.contracted.size,
    article_preferred: conditions.unmet_preferences(plan).size,
    ad_preferred: found.ad_preferred.size,
  }
}
