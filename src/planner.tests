// How the new plan ranks what it can't keep, and that promises cost nothing that matters more.
import ./issue { Ad, Article, Position, Sheet }
import ./old_module { old_plan }
import ./promises { Score, all_met, page_of }
import ./samples

const winter: Str = embed "../examples/winter.json"

pub fn planned(issue: Issue) -> Outcome { improve(old_plan(issue), 3000) }

// The editor's only gap is the back cover, which faces nothing.
fn review_issue() -> Issue {
  Issue {
    title: "T",
    sheets: [Sheet { pages: 8, color: :outer }],
    articles: [
      Article { title: "Essay", pages: 2 },
      Article { title: "Poems", kind: "review", pages: 1 },
      Article { title: "Story", pages: 3 },
    ],
    ads: [Ad { advertiser: "Books", contracted: [:facing("review")] }],
  }
}

test "articles shift so that an advertisement faces the review" {
  expect score(old_plan(review_issue())).contracted == 1
  outcome = planned(review_issue())
  expect score(outcome.plan) == all_met and outcome.is_finished
  expect page_of(outcome.plan, 0) == 5
}

test "no article moves if the old plan keeps every promise" {
  before = old_plan(samples.long_review(:back_cover))
  expect improve(before, 3000).plan.pages == before.pages
}

test "the example's promises are kept with every article in one piece" {
  plan = planned(Issue.read(winter)).plan
  expect score(plan) == Score { ..all_met, ad_preferred: 1 }
  for article, _ in plan.issue.articles {
    pages = plan.pages_of_article(article)
    expect pages[pages.size - 1] - pages[0] == pages.size - 1
  }
}

test "a contract beats any number of preferences for the same page" {
  ads: List<Ad> = [
    Ad { advertiser: "Cafe", color: true, preferred: [:back_cover, :page(4), :right_page] },
    Ad { advertiser: "Bank", contracted: [:back_cover] },
  ]
  plan = planned(Issue { title: "T", sheets: [Sheet { pages: 4, color: :both }], ads }).plan
  expect page_of(plan, 1) == 4 and page_of(plan, 0) == 2
}

test "an article's preference beats any number of an advertiser's, and loses to a contract" {
  wanted: List<Position> = [:inside_front_cover, :page(2), :front_half]
  var issue = Issue {
    title: "T",
    sheets: [Sheet { pages: 4 }],
    articles: [Article { title: "A", pages: 1, starts: 3, preferred: [:page(2)] }],
    ads: [Ad { advertiser: "Cafe", preferred: wanted }],
  }

  expect planned(issue).plan.pages_of_article(0) == [2]
  issue.ads[0].contracted = [:page(2)]
  expect page_of(planned(issue).plan, 0) == 2
}

test "a search with no tries left keeps the old plan, and says that it didn't finish" {
  before = old_plan(review_issue())
  outcome = improve(before, 0)
  expect outcome.plan.pages == before.pages and not outcome.is_finished
}

test "a plan that keeps every promise is the best, even if it took the last try" {
  outcome = improve(old_plan(samples.long_review(:inside_front_cover)), 1)
  expect score(outcome.plan) == all_met
  expect outcome.is_finished
}

test "ten or eleven color advertisements all run, though each is promised to face a review" {
  var issue = samples.book_reviews(each(10, 11))
  is_contract = each(false, true)
  for edit ad in issue.ads {
    edit promised = if is_contract { ad.contracted } else { ad.preferred }
    promised.push(:facing("review"))
  }

  expect score(improve(old_plan(issue), 5000).plan).left_out == 0
}

test "writing preferences into an issue costs no page or contract, whatever the tries" {
  set_time_limit(120s)
  (has_ad_preferences, share) = each((true, 0.0), (true, 0.7), (false, 0.7))
  for seed in 0..60 {
    sample = if seed % 2 == 0 {
      samples.colorful(seed, [16, 16], 8 + seed % 3, 9)
    } else {
      samples.one_trade(seed, [4, 16], 10)
    }

    var issue = samples.with_conditions(seed, sample, share), plain = copy issue
    for edit article in plain.articles { article.preferred = [] }
    for edit ad in plain.ads { ad.preferred = [] }
    if not has_ad_preferences { issue.ads = plain.ads }

    (before, plain_before) = (old_plan(issue), old_plan(plain))
    for tries in [0, 1, 2, 4, 12, 40, 160, 500] {
      (now, was) = (score(improve(before, tries).plan), score(improve(plain_before, tries).plan))
      expect (now.left_out, now.contracted) <= (was.left_out, was.contracted)
    }
  }
}

test "writing promises into an issue costs no advertisement its page, whatever the tries" {
  set_time_limit(120s)
  for seed in 0..60 {
    issue = samples.colorful(seed, [16, 16], 8 + seed % 3, 9)
    ads = issue.ads.map(ad => Ad { advertiser: ad.advertiser, color: ad.color })
    (before, plain_before) = (old_plan(issue), old_plan(Issue { ..issue, ads }))
    for tries in [0, 1, 2, 4, 12, 40, 160, 500] {
      expect score(improve(before, tries).plan).left_out
        <= score(improve(plain_before, tries).plan).left_out
    }
  }
}
