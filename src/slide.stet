// Slides a plan's advertisements, articles and filler past each other, to their tidiest layout.
//
// The advertisements keep their order, as the articles do. So all that matters about the spreads so
// far is how many of each they hold and what an unfinished article has lost, and only the cheapest
// way to each such state is kept.
import ./issue { Condition }
import ./layout { Layout }
import ./plan { Content }
import ./problem { Problem, ties }
import ./promises { Spot }

// How many of the advertisements, and of the pages of the run, have been laid. A preference
// counts once, so `lost` has those that the unfinished article has already been charged for.
data Laid { ads: Size, run: Size, lost: Lost = Lost {} }

// These are the conditions that more than one page can miss.
data Lost { color: Bool = false, unbroken: Bool = false, full_spread: Bool = false }

// Returns false if it was lost already.
fn Lost.add(edit self, condition: Condition) -> Bool {
  match condition {
    :color => not replace(edit @color, true)
    :unbroken => not replace(edit @unbroken, true)
    :full_spread => not replace(edit @full_spread, true)
    :left_page | :right_page | :page(_) => true
  }
}

// An earlier field outweighs all of the later ones.
data Cost { price: Int = 0, inside: Int = 0, shifted: Int = 0 }

Cost is Ordered

// The last spread of a layout. `cost` includes the spreads before it.
data Step { right: Content, left: Content, before: Laid, cost: Cost }

data Slider {
  problem: read Problem,
  ads: List<Size>,  // those that have a page, in the order of their pages
}

pub fn tidiest_layout(problem: Problem, plan_pages: [Content]) -> Layout {
  ads = plan_pages.filter_map(it => if it is :ad(ad) { ad } else { none })
  slider = Slider { problem, ads }
  var left_out = 0
  for ad, _ in problem.issue.ads {
    if not ads.has(ad) { left_out += problem.price(ad, none) }
  }

  start = Laid { ads: 0, run: 0 }
  cover = Step { right: :filler, left: :cover, before: start, cost: Cost { price: left_out } }
  var spreads: List<Map<Laid, Step>> = [Map.of_pairs([(start, cover)])]
  for right in 2..=problem.page_count() by 2 {
    spreads.push(slider.next_spread(spreads[spreads.size - 1], right))
  }

  var laid = Laid { ads: ads.size, run: problem.run.size }, backward = List<Step>()
  for steps in reverse spreads {
    step = steps.get(laid) else panic("the plan itself is one of the layouts")
    backward.push(step)
    laid = step.before
  }

  // The magazine has no page before the front cover, or after the back one.
  pages = backward.reversed().flat_map(step => [step.right, step.left])
  Layout { pages: pages[1..pages.size - 1], price: backward[0].cost.price }
}

// Fills page `page` and the one to its left, in every way that can follow one of these steps.
fn Slider.next_spread(self, steps: Map<Laid, Step>, page: Int) -> Map<Laid, Step> {
  var next = Map<Laid, Step>()
  for before, step in steps {
    for (right, halfway, right_price) in @next_pages(before, page) {
      for (left, after, left_price) in @next_pages(halfway, page + 1) {
        if right is :ad(a) and left is :ad(b) and @problem.rivals[a][b] { continue }

        var cost = step.cost
        cost.price += right_price + left_price
        @charge(edit cost, before, page, right, across: left)
        @charge(edit cost, halfway, page + 1, left, across: right)
        if not (next.get(after) is some(known) and known.cost <= cost) {
          next[after] = Step { right, left, before, cost }
        }
      }
    }
  }

  next
}

// Returns what a page may hold, how much has then been laid, and the price of the article
// preferences that it loses.
fn Slider.next_pages(self, laid: Laid, page: Int) -> List<(Content, Laid, Int)> {
  @fillings(laid, page).map(((content, after)) => {
    shown = @problem.run.get(laid.run) else return (content, after, 0)
    var lost = laid.lost, price = 0
    for condition in @problem.issue.articles[shown.article].preferred {
      is_missed = if content is :article(_) {
        not @problem.allows(condition, shown, page)
      } else {
        ties(condition, shown)
      }

      if is_missed and lost.add(condition) { price += @problem.prices.article_preferred }
    }

    if @problem.run.get(after.run)?.article != shown.article { lost = Lost {} }
    (content, Laid { ..after, lost }, price)
  })
}

fn Slider.fillings(self, laid: Laid, page: Int) -> List<(Content, Laid)> {
  if page > @problem.page_count() { return [(:filler, laid)] }

  var found = List<(Content, Laid)>()
  if @problem.run.get(laid.run) is some(shown) {
    required = @problem.issue.articles[shown.article].required
    if required.all(it => @problem.allows(it, shown, page)) {
      found.push((:article(shown), Laid { ..laid, run: laid.run + 1 }))
    }

    if required.any(it => ties(it, shown)) { return found }
  }

  if @ads.get(laid.ads) is some(ad) and @problem.has_color_for(ad, page) {
    found.push((:ad(ad), Laid { ..laid, ads: laid.ads + 1 }))
  }

  still_to_lay = (@ads.size - laid.ads) + (@problem.run.size - laid.run)
  if still_to_lay <= @problem.page_count() - page { found.push((:filler, laid)) }
  found
}

// Adds what it costs to have this content on the page that follows what's been laid.
fn Slider.charge(self, edit cost: Cost, laid: Laid, page: Int, content: Content, across: Content) {
  if content is :article(_) {
    cost.shifted += (page - @problem.pencilled[laid.run]).abs()
  } else if @problem.run.get(laid.run) is some(upcoming) and upcoming.part > 0 {
    cost.inside += 1
  }

  if content is :ad(ad) {
    facing: Size? = if across is :article(shown) { shown.article } else { none }
    cost.price += @problem.price(ad, Spot { page, facing })
  }
}
