// What goes on each page. Neither the old module nor the search is trusted: each one proposes
// pages, and only `Plan.checked` can make them into a Plan.
import ./conditions { is_met, meets }
import ./issue { Issue }
import ./spreads { page_facing, spread_of }
import ./names { Name }

// One page of an article. Both numbers count from 0.
pub data ArticlePage { article: Size, part: Size }

pub type Content = cover | article(ArticlePage) | ad(Size) | standby(Size) | filler

// Page n is at index n - 1 of both lists.
pub type Plan {
  pub readonly issue: Issue,
  pub readonly is_color: List<Bool>,
  pub readonly pages: List<Content>,
}
  claim @pages.size == @issue.page_count() and @is_color.size == @pages.size
  claim is_accounted_for(@issue, @pages)
  claim is_in_reading_order(@pages)
  claim has_color_where_needed(@issue, @is_color, @pages)
  claim keeps_competitors_apart(@issue, @pages)
  claim keeps_requirements(@issue, @is_color, @pages)

// The cover comes first, every page of every article is there once, no advertisement is there
// twice, and there's nothing else but filler.
spec fn is_accounted_for(issue: Issue, pages: [Content]) -> Bool {
  (every at, content in pages { belongs(issue, at, content) })
    and (every later in 0..pages.size {
      every earlier in 0..later { pages[later] is :filler or pages[earlier] != pages[later] }
    })
    and every article in 0..issue.articles.size {
      every part in 0..issue.articles[article].pages {
        pages.any(content => content is :article(it) and it.article == article and it.part == part)
      }
    }
}

spec fn belongs(issue: Issue, at: Int, content: Content) -> Bool {
  match content {
    :cover => at == 0
    :article(page) => at > 0
      and page.article < issue.articles.size
      and page.part < issue.articles[page.article].pages
    :ad(ad) => at > 0 and ad < issue.ads.size
    :standby(entry) => at > 0 and entry < issue.standby.size
    :filler => at > 0
  }
}

spec fn is_in_reading_order(pages: [Content]) -> Bool {
  every later in 0..pages.size {
    every earlier in 0..later {
      if pages[earlier] is :article(a) and pages[later] is :article(b) {
        a.article < b.article or (a.article == b.article and a.part < b.part)
      }
    }
  }
}

spec fn has_color_where_needed(issue: Issue, is_color: [Bool], pages: [Content]) -> Bool {
  every at, content in pages {
    if content is :ad(ad) and issue.ads.get(ad) is some(booked) and booked.color {
      is_color.get(at) == true
    }
  }
}

spec fn keeps_competitors_apart(issue: Issue, pages: [Content]) -> Bool {
  every i in 0..pages.size {
    every j in 0..pages.size {
      if spread_of(i + 1) == spread_of(j + 1) { not are_rivals(issue, pages[i], pages[j]) }
    }
  }
}

pub spec fn are_rivals(issue: Issue, content: Content, other: Content) -> Bool {
  advertiser_of(issue, content) is some(first)
    and advertiser_of(issue, other) is some(second)
    and first != second
    and any group in issue.competitors { group.has(first) and group.has(second) }
}

spec fn advertiser_of(issue: Issue, content: Content) -> Name? {
  match content {
    :ad(ad) if ad < issue.ads.size => issue.ads[ad].advertiser
    :standby(entry) if entry < issue.standby.size => issue.standby[entry]
    else => none
  }
}

spec fn keeps_requirements(issue: Issue, is_color: [Bool], pages: [Content]) -> Bool {
  every article, asked in issue.articles {
    every condition in asked.required { meets(is_color, pages, article, condition) }
  }
}

pub table BrokenRule | message: LogLine {
  unaccounted        | "a page is missing, repeated or unknown"
  out_of_order       | "the articles' pages are out of order"
  no_color           | "a color advertisement is on a black-and-white page"
  competitors        | "two competitors share a spread"
  requirement        | "an article's required condition is unmet"
}

pub BrokenRule is Shown {
  fn text(self) -> LogLine { @message }
}

pub fn Plan.checked(issue: Issue, is_color: [Bool], pages: [Content]) -> Plan {
  claim if succeeds {
    result.issue == issue and result.is_color == is_color and result.pages == pages
  }

  // It refuses no plan that keeps the rules.
  claim succeeds
    == (pages.size == issue.page_count()
      and is_color.size == pages.size
      and is_accounted_for(issue, pages)
      and is_in_reading_order(pages)
      and has_color_where_needed(issue, is_color, pages)
      and keeps_competitors_apart(issue, pages)
      and keeps_requirements(issue, is_color, pages))

  if pages.size != issue.page_count() or is_color.size != pages.size { fail BrokenRule.unaccounted }
  check_accounted_for(issue, pages)
  check_reading_order(pages)
  check_ads(issue, is_color, pages)
  check_requirements(issue, is_color, pages)
  Plan { issue, is_color, pages }
}

fn check_accounted_for(issue: Issue, pages: [Content]) {
  claim succeeds == is_accounted_for(issue, pages)

  for at, content in pages {
    is_known = match content {
      :article(page) =>
        issue.articles.get(page.article) is some(article) and page.part < article.pages
      :ad(ad) => ad < issue.ads.size
      :standby(entry) => entry < issue.standby.size
      :cover | :filler => true
    }

    is_repeated = content is not :filler and pages[..at].has(content)
    if not is_known or is_repeated or (content is :cover) != (at == 0) {
      fail BrokenRule.unaccounted
    }
  }

  for index, article in issue.articles {
    for part in 0..article.pages {
      if not pages.any(
        content => content is :article(it) and it.article == index and it.part == part
      ) {
        fail BrokenRule.unaccounted
      }
    }
  }
}

fn check_reading_order(pages: [Content]) {
  claim succeeds == is_in_reading_order(pages)

  for later, content in pages {
    :article(b) = content else continue
    for earlier in 0..later {
      if pages[earlier] is :article(a) and (a.article, a.part) >= (b.article, b.part) {
        fail BrokenRule.out_of_order
      }
    }
  }
}

fn check_ads(issue: Issue, is_color: [Bool], pages: [Content]) {
  require is_color.size == pages.size
  require every content in pages {
    if content is :ad(ad) { ad < issue.ads.size }
  }

  require every content in pages {
    if content is :standby(entry) { entry < issue.standby.size }
  }

  claim succeeds
    == (has_color_where_needed(issue, is_color, pages) and keeps_competitors_apart(issue, pages))

  for at, content in pages {
    if content is :ad(ad) and issue.ads[ad].color and not is_color[at] { fail BrokenRule.no_color }
    if faces_competitor(issue, pages, at + 1, content) { fail BrokenRule.competitors }
  }
}

// True if `content`, on this page, would be an advertisement that's opposite a competitor's.
pub fn faces_competitor(issue: Issue, pages: [Content], page: Int, content: Content) -> Bool {
  advertiser = content.advertiser(issue) else return false
  across = page_facing(page, pages.size) else return false
  other = pages[across - 1].advertiser(issue) else return false
  issue.advertisers_compete(advertiser, other)
}

fn Content.advertiser(self, issue: Issue) -> read Name? {
  match self {
    :ad(ad) => issue.ads[ad].advertiser
    :standby(entry) => issue.standby[entry]
    :cover | :article(_) | :filler => none
  }
}

fn check_requirements(issue: Issue, is_color: [Bool], pages: [Content]) {
  claim succeeds == keeps_requirements(issue, is_color, pages)

  for article, asked in issue.articles {
    for condition in asked.required {
      if not is_met(is_color, pages, article, condition) { fail BrokenRule.requirement }
    }
  }
}

// Returns the other page of this one's spread and what it shows, if that's an article.
pub fn article_across(pages: [Content], page: Int) -> (Int, ArticlePage)? {
  across = try page_facing(page, pages.size)
  if pages[across - 1] is :article(shown) { (across, shown) } else { none }
}

// Returns the numbers of the pages that an article is on.
pub fn Plan.pages_of_article(self, article: Size) -> List<Int> {
  claim result == range_list(1, @pages.size + 1).filter(page => @is_on_page(article, page))

  var found = List<Int>()
  for at, content in @pages {
    if content is :article(shown) and shown.article == article { found.push(at + 1) }
  }

  found
}

pub spec fn Plan.is_on_page(self, article: Int, page: Int) -> Bool {
  @pages.get(page - 1) is some(:article(shown)) and shown.article == article
}
