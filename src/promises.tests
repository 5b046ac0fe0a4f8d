import ./issue { Article, Sheet }
import ./plan { ArticlePage, Content }

// Returns a plan of twelve pages, with a review on page 4 and an essay on page 9. `page` is where
// its one advertisement is.
fn plan_with(ad: Ad, page: Int?) -> Plan {
  issue = Issue {
    title: "T",
    sheets: [Sheet { pages: 4 }, Sheet { pages: 8 }],
    articles: [
      Article { title: "New Poems", kind: "review", pages: 1 },
      Article { title: "Haifa", pages: 1 },
    ],
    ads: [ad],
  }

  var pages = [Content.cover] + List.filled(11, Content.filler)
  pages[3] = :article(ArticlePage { article: 0, part: 0 })
  pages[8] = :article(ArticlePage { article: 1, part: 0 })
  if page is some(number) { pages[number - 1] = :ad(0) }
  Plan.checked(issue, List.filled(12, false), pages)
}

fn pages_that_meet(position: Position) -> List<Int> {
  ad = Ad { advertiser: "A", contracted: [position] }
  [2, 3, 5, 6, 7, 8, 10, 11, 12].filter(page => unmet(plan_with(ad, page)).contracted.is_empty())
}

test "each position is met on its own pages" {
  expect pages_that_meet(:back_cover) == [12]
  expect pages_that_meet(:inside_front_cover) == [2]
  expect pages_that_meet(:inside_back_cover) == [11]
  expect pages_that_meet(:center_spread) == [6, 7]
  expect pages_that_meet(:front_half) == [2, 3, 5, 6]
  expect pages_that_meet(:left_page) == [3, 5, 7, 11]
  expect pages_that_meet(:right_page) == [2, 6, 8, 10, 12]
  expect pages_that_meet(:page(7)) == [7]
}

test "facing means across the spread from an article of that kind or title" {
  expect pages_that_meet(:facing(each("review", "New Poems"))) == [5]
  expect pages_that_meet(:facing("Haifa")) == [8]
}

test "a position that the issue doesn't have is never met" {
  expect pages_that_meet(each(:page(1), :page(13), :facing("interview"))).is_empty()
}

test "an advertisement that's left out has all of its promises unmet" {
  ad = Ad { advertiser: "A", contracted: [:front_half], preferred: [:left_page] }
  expect unmet(plan_with(ad, none)) == Unmet {
    left_out: [0],
    contracted: [Promise { ad: 0, position: :front_half }],
    ad_preferred: [Promise { ad: 0, position: :left_page }],
  }
}

test "a contract outweighs any preferences, and a page outweighs any contracts" {
  one_contract = Score { left_out: 0, contracted: 1, article_preferred: 0, ad_preferred: 0 }
  expect Score { left_out: 0, contracted: 0, article_preferred: 0, ad_preferred: 9 } < one_contract
  expect Score { ..one_contract, contracted: 9 }
    < Score { left_out: 1, contracted: 0, article_preferred: 0, ad_preferred: 0 }
}

test "each advertisement's losses are listed once, in the file's order, and counted" {
  issue = Issue {
    title: "T",
    sheets: [Sheet { pages: 4 }],
    ads: [
      Ad { advertiser: "A", contracted: [:back_cover, :page(4)], preferred: [:back_cover] },
      Ad { advertiser: "B", contracted: [:back_cover] },
      Ad { advertiser: "A", contracted: [:back_cover], preferred: [:left_page] },
    ],
  }

  plan = Plan.checked(issue, List.filled(4, false), [:cover, :filler, :ad(2), :filler])
  found = unmet(plan)
  expect found.left_out == [0, 1]
  expect found.contracted.map(it => (it.ad, it.position))
    == [(0, :back_cover), (0, :page(4)), (1, :back_cover), (2, :back_cover)]
  expect found.ad_preferred == [Promise { ad: 0, position: :back_cover }]
  expect score(plan) == Score { left_out: 2, contracted: 4, article_preferred: 0, ad_preferred: 1 }
}
