// A hopeful guess at a plan, which gives everything the cheapest page that's open to it.
//
// It overlooks three things: competitors may meet in it, an advertisement may count on facing an
// article that isn't across from it, and an article may miss a condition. So no real plan with the
// same choices is cheaper than a draft, and a draft that has no such fault is the best of them.
import ./choices { Choices }
import ./conditions { is_met }
import ./layout { Layout }
import ./matching { Costs, Matching }
import ./plan { Content }
import ./problem { Placement, Problem }
import ./promises { Spot }

pub data Draft {
  pages: List<Content>,
  placements: List<Placement?>,  // for each advertisement, and none if it's left out
  price: Int,
}

// Returns none if the articles and the placed advertisements can't all be given pages.
//
// The table's columns are pages 2 and up, and then a way out of the issue for each advertisement.
// Its rows are the advertisements, then the run, and then filler, which takes whatever is left.
pub fn Draft.cheapest(problem: Problem, choices: Choices, edit matching: Matching) -> Draft? {
  (ad_count, open_pages) = (problem.issue.ads.size, problem.page_count() - 1)
  size = table_size(problem)

  // Shifting articles only breaks ties, so the least promise costs more than all shifts together.
  scale = size * problem.page_count()

  var costs: Costs = List.filled(size, List.filled(size, none))
  var cheapest: List<List<Placement?>> = List.filled(ad_count, List.filled(open_pages, none))
  for ad in 0..ad_count {
    choices.each_placement(problem, ad, placement => {
      cost = placement.price * scale + shift(problem, placement)
      column = placement.page - 2
      if not (costs[ad][column] is some(known) and known <= cost) {
        costs[ad][column] = cost
        cheapest[ad][column] = placement
      }
    })

    if not choices.is_placed[ad] { costs[ad][open_pages + ad] = problem.price(ad, none) * scale }
  }

  for index, window in choices.windows {
    for page in window.first..=window.last {
      if not window.has(page) { continue }
      costs[ad_count + index][page - 2] = (page - problem.pencilled[index]).abs()
    }
  }

  for row in ad_count + problem.run.size..size { costs[row] = List.filled(size, 0) }

  total = try matching.solve(costs)
  var draft = Draft {
    pages: [:cover],
    placements: List.filled(ad_count, none),
    price: total / scale + choices.preferences_lost(problem) * problem.prices.article_preferred,
  }

  var next_in_run = 0
  for column in 0..open_pages {
    row = matching.row_in_column[column] else panic("a solved matching has no free column")
    if row < ad_count {
      draft.pages.push(:ad(row))
      draft.placements[row] = cheapest[row][column]
    } else if row < ad_count + problem.run.size {
      // The matching may cross two pages of the run. Each window starts and ends later than the one
      // before it, so they're still within those ends when they're put in order.
      draft.pages.push(:article(problem.run[next_in_run]))
      next_in_run += 1
    } else {
      draft.pages.push(:filler)
    }
  }

  draft
}

// This is only for a draft that has no fault. The layout's price can be less than the draft's,
// since an advertisement may face the article that it wanted without having counted on it, and a
// preference that was given up may be met after all.
pub fn Draft.layout(self, problem: Problem) -> Layout {
  var total = 0
  for ad, placed in @placements {
    total += problem.price(ad, placed.map(it => Spot.among(@pages, it.page)))
  }

  for article, asked in problem.issue.articles {
    missed = asked.preferred.count(it => not is_met(problem.is_color, @pages, article, it))
    total += missed * problem.prices.article_preferred
  }

  Layout { pages: @pages, price: total }
}

pub fn table_size(problem: Problem) -> Size { problem.issue.ads.size + problem.page_count() - 1 }

// Returns how far a placement moves the article that it faces.
fn shift(problem: Problem, placement: Placement) -> Int {
  anchor = placement.faces else return 0
  (anchor.page - problem.pencilled[anchor.index]).abs()
}
