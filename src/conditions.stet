// Judges where an article is by what the editor asked for it.
import ./issue { Condition, Issue, Mistake, has_no_repeats }
import ./plan { ArticlePage, Content, Plan }
import ./spreads { is_right_page, page_name, ranges, spread_of }
import ./standby { only_fills }

// Page n is at index n - 1 of both lists.
pub spec fn meets(is_color: [Bool], pages: [Content], article: Int, condition: Condition) -> Bool {
  match condition {
    :color => every at in 0..pages.size {
      if pages[at] is :article(it) and it.article == article { is_color.get(at) == true }
    }
    :unbroken => every later in 0..pages.size {
      every earlier in 0..later {
        if pages[earlier] is :article(a)
            and pages[later] is :article(b)
            and a.article == article
            and b.article == article {
          every between in earlier..later { pages[between] is not :ad(_) | :standby(_) | :filler }
        }
      }
    }
    :full_spread => any first in 0..pages.size {
      is_part(pages[first], article, 0) and any second in first + 1..pages.size {
        is_part(pages[second], article, 1) and spread_of(first + 1) == spread_of(second + 1)
      }
    }
    :left_page => any at in 0..pages.size { is_part(pages[at], article, 0) and (at + 1) % 2 == 1 }
    :right_page => any at in 0..pages.size { is_part(pages[at], article, 0) and (at + 1) % 2 == 0 }
    :page(number) => number <= pages.size and is_part(pages[number - 1], article, 0)
  }
}

spec fn is_part(content: Content, article: Int, part: Int) -> Bool {
  content is :article(it) and it.article == article and it.part == part
}

pub fn is_met(is_color: [Bool], pages: [Content], article: Size, condition: Condition) -> Bool {
  claim result == meets(is_color, pages, article, condition)

  second_page = Content.article(ArticlePage { article, part: 1 })
  match condition {
    :color => is_in_color(is_color, pages, article)
    :unbroken => is_unbroken(pages, article)
    :full_spread =>
      opens_on(pages, article, page => is_right_page(page) and pages.get(page) == second_page)
    :left_page => opens_on(pages, article, page => not is_right_page(page))
    :right_page => opens_on(pages, article, page => is_right_page(page))
    :page(number) => opens_on(pages, article, page => page == number)
  }
}

fn is_in_color(is_color: [Bool], pages: [Content], article: Size) -> Bool {
  for at, content in pages {
    if is_of(content, article) and is_color.get(at) != true { return false }
  }

  true
}

fn is_unbroken(pages: [Content], article: Size) -> Bool {
  first = pages.find_where(it => is_of(it, article)) else return true
  last = pages.find_last_where(it => is_of(it, article)) else return true
  not pages[first..last].any(it => it is :ad(_) | :standby(_) | :filler)
}

fn opens_on(pages: [Content], article: Size, is_wanted: fn(Int) -> Bool) -> Bool {
  for at, content in pages {
    if content == :article(ArticlePage { article, part: 0 }) and is_wanted(at + 1) { return true }
  }

  false
}

fn is_of(content: Content, article: Size) -> Bool {
  content is :article(it) and it.article == article
}

// `article` is an index into the issue's articles.
pub data ArticlePreference { article: Size, condition: Condition }

// Counts the preferences that the first `article_count` articles lose.
pub spec fn count_unmet(plan: Plan, article_count: Int) -> Int {
  require 0 <= article_count <= plan.issue.articles.size

  range_list(0, article_count).sum(article => count_missed(plan, article))
}

spec fn count_missed(plan: Plan, article: Int) -> Int {
  require 0 <= article < plan.issue.articles.size

  preferred = plan.issue.articles[article].preferred
  preferred.count(condition => not meets(plan.is_color, plan.pages, article, condition))
}

pub fn unmet_preferences(plan: Plan) -> List<ArticlePreference> {
  // Each preference is either met or listed, and never both.
  claim every article, asked in plan.issue.articles {
    every condition in asked.preferred {
      result.has(ArticlePreference { article, condition })
        != meets(plan.is_color, plan.pages, article, condition)
    }
  }

  // Nothing else is listed, and nothing twice if it wasn't asked twice. `Issue.read` sees to that.
  claim every it in result {
    plan.issue.articles.get(it.article) is some(asked) and asked.preferred.has(it.condition)
  }

  claim if every asked in plan.issue.articles { has_no_repeats(asked.preferred) } {
    has_no_repeats(result)
  }

  claim result.size == count_unmet(plan, plan.issue.articles.size)

  var found = List<ArticlePreference>()
  for article, asked in plan.issue.articles {
    invariant found.size == count_unmet(plan, article)

    found += asked.preferred
      .map(condition => ArticlePreference { article, condition })
      .filter(it => not is_met(plan.is_color, plan.pages, article, it.condition))
  }

  found
}

// What's unmet is listed before the standby advertisements are placed, and is still true after.
pub proof fn standby_changes_no_condition(
  filled: Plan,
  plan: Plan,
  article: Size,
  condition: Condition,
) {
  require only_fills(filled, plan)

  claim meets(filled.is_color, filled.pages, article, condition)
    == meets(plan.is_color, plan.pages, article, condition)
}

// The old plan moves no article, so the pencilled pages have to meet every requirement.
pub fn check_pencilled(issue: Issue, is_color: [Bool]) {
  for article, start in issue.pencilled_starts() {
    asked = issue.articles[article]
    pages = List.filled(start - 1, Content.filler)
      + List.filled_by(asked.pages, part => Content.article(ArticlePage { article, part }))
    if asked.required.first_where(it => not is_met(is_color, pages, article, it)) is some(unmet) {
      pencilled = ranges(List.filled_by(asked.pages, part => start + part))
      fail Mistake.unmet_requirement(asked.title, wording(issue, unmet), pencilled)
    }
  }
}

pub fn wording(issue: Issue, condition: Condition) -> Text {
  match condition {
    :color => "to be in color"
    :unbroken => "to be unbroken"
    :full_spread => "to open on a full spread"
    :left_page => "to open on a left page"
    :right_page => "to open on a right page"
    :page(number) => "to open on {page_name(number, issue.page_count())}"
  }
}
