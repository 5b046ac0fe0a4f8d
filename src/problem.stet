// An issue as the search sees it: its articles as one run of pages, which pages their conditions
// allow, and the price in promises of each place that an advertisement could have.
import ./issue { Condition, Issue }
import ./layout { run_pages }
import ./plan { ArticlePage, Content, Plan, article_across }
import ./promises { Score, Spot }
import ./spreads { is_right_page }

// Turns a Score into one number that sorts the same way. An advertiser's preference costs 1.
pub data Prices { article_preferred: Int, contracted: Int, left_out: Int }

pub fn Prices.new(issue: Issue) -> Prices {
  article_preferred = issue.ads.sum(ad => ad.preferred.size) + 1
  contracted = article_preferred * (issue.articles.sum(article => article.preferred.size) + 1)
  Prices {
    article_preferred,
    contracted,
    left_out: contracted * (issue.ads.sum(ad => ad.contracted.size) + 1),
  }
}

pub fn Prices.of(self, score: Score) -> Int {
  score.left_out * @left_out
    + score.contracted * @contracted
    + score.article_preferred * @article_preferred
    + score.ad_preferred
}

// What stays the same throughout a search.
pub data Problem {
  issue: Issue,
  is_color: List<Bool>,
  prices: Prices,
  run: List<ArticlePage>,    // the pages of all the articles, in reading order
  pencilled: List<Int>,      // where the editor put each page of the run
  rivals: List<List<Bool>>,  // whether each pair of advertisements competes

  page_prices: List<List<Int>> = [],  // for each advertisement on each page, if it faces nothing
  savings: List<List<Int>> = [],      // what comes off that for facing each page of the run
}

pub fn Problem.new(plan: Plan) -> Problem {
  ad_count = plan.issue.ads.size
  rivals = List.filled_by(ad_count, ad => {
    List.filled_by(ad_count, other => plan.issue.are_competitors(ad, other))
  })

  var problem = Problem {
    issue: plan.issue,
    is_color: plan.is_color,
    prices: Prices.new(plan.issue),
    run: plan.pages.filter_map(it => if it is :article(shown) { shown } else { none }),
    pencilled: run_pages(plan.pages),
    rivals,
  }

  for ad in 0..ad_count {
    page_prices = List.filled_by(plan.pages.size, at => {
      problem.price(ad, Spot { page: at + 1, facing: none })
    })

    // A promise is about either the page or what it faces, so any page gives the same savings.
    savings = problem.run.map(shown => {
      page_prices[1] - problem.price(ad, Spot { page: 2, facing: shown.article })
    })

    problem.page_prices.push(page_prices)
    problem.savings.push(savings)
  }

  problem
}

pub fn Problem.page_count(self) -> Int { @is_color.size }

pub fn Problem.has_color_for(self, ad: Size, page: Int) -> Bool {
  @is_color[page - 1] or not @issue.ads[ad].color
}

// Returns the price of the promises that an advertisement loses at a spot, or by being left out.
pub fn Problem.price(self, ad: Size, spot: Spot?) -> Int {
  booked = @issue.ads[ad]
  at = spot else return @prices.of(Score {
    left_out: 1,
    contracted: booked.contracted.size,
    article_preferred: 0,
    ad_preferred: booked.preferred.size,
  })

  @prices.of(Score {
    left_out: 0,
    contracted: booked.contracted.count(position => not at.meets(position, @issue, @page_count())),
    article_preferred: 0,
    ad_preferred: booked.preferred.count(position => not at.meets(position, @issue, @page_count())),
  })
}

// Says that the page of the run at this index has to be printed on `page`.
pub data Anchor { index: Size, page: Int }

// A page for an advertisement. If the price counts on facing an article, `faces` holds it there.
pub data Placement { page: Int, faces: Anchor?, price: Int }

pub fn Problem.placement(self, ad: Size, page: Int, faces: Anchor?) -> Placement {
  saving = if faces is some(anchor) { @savings[ad][anchor.index] } else { 0 }
  Placement { page, faces, price: @page_prices[ad][page - 1] - saving }
}

// Returns the placement that an advertisement has on one page of a plan.
pub fn Problem.placement_among(self, pages: [Content], ad: Size, page: Int) -> Placement {
  if article_across(pages, page) is some((across, shown))
      and @run.find(shown) is some(index)
      and @savings[ad][index] > 0 {
    return @placement(ad, page, Anchor { index, page: across })
  }

  @placement(ad, page, none)
}

// The search takes a condition a page at a time. It's met if each of the article's pages is on a
// page that it allows, and each one that it ties comes right after the one before.
pub fn Problem.allows(self, condition: Condition, shown: ArticlePage, page: Int) -> Bool {
  match condition {
    :color => @is_color[page - 1]
    :unbroken => true
    :full_spread =>
      shown.part > 0 or (is_right_page(page) and @issue.articles[shown.article].pages > 1)
    :left_page => shown.part > 0 or not is_right_page(page)
    :right_page => shown.part > 0 or is_right_page(page)
    :page(number) => shown.part > 0 or page == number
  }
}

pub fn ties(condition: Condition, shown: ArticlePage) -> Bool {
  match condition {
    :unbroken => shown.part > 0
    :full_spread => shown.part == 1
    :color | :left_page | :right_page | :page(_) => false
  }
}
