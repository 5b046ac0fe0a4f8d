import ./issue { Ad, Article, Sheet }
import ./model
import ./plan { ArticlePage, BrokenRule }
import ./samples

// Folds one sheet by hand. Each fold puts the pages so far behind themselves, back to front.
fn folded(sheet: Sheet) -> List<Bool> {
  var pages: List<Bool> = [sheet.color.has_outer, sheet.color.has_inner]
  while pages.size < sheet.pages { pages += pages.reversed() }
  pages
}

test "the color map is what folding and nesting the sheets gives" (
  cover: Sheet,
  inside: List<Sheet>,
) {
  sheets = [cover] + inside
  var expected = List<Bool>()
  for sheet in sheets {
    middle = expected.size / 2
    expected = expected[..middle] + folded(sheet) + expected[middle..]
  }

  expect old_plan(Issue { title: "T", sheets }).is_color == expected
}

fn small_issue() -> Issue {
  Issue {
    title: "T",
    sheets: [Sheet { pages: 8, color: :outer }],
    articles: [Article { title: "A", pages: 1, starts: 6 }],
    ads: [
      Ad { advertiser: "תבור", contracted: [:back_cover] },
      Ad { advertiser: "Museum", color: true },
      Ad { advertiser: "כרמל" },
    ],
    competitors: [["תבור", "כרמל"]],
  }
}

test "each advertisement takes the first gap that suits its color and its competitors" {
  article: Content = :article(ArticlePage { article: 0, part: 0 })
  expect old_plan(small_issue()).pages
    == [:cover, :ad(0), :filler, :ad(1), :ad(2), article, :filler, :filler]
}

// Lays the articles where they're pencilled, and then each advertisement in the first gap it may
// have.
fn by_hand(issue: Issue, is_color: [Bool]) -> List<Content> {
  var pages = [Content.cover] + List.filled(is_color.size - 1, Content.filler)
  for article, pencilled in issue.articles {
    start = pencilled.starts else panic("the samples pencil every article")
    for part in 0..pencilled.pages {
      pages[start - 1 + part] = :article(ArticlePage { article, part })
    }
  }

  for ad, booked in issue.ads {
    for page in 2..=pages.size {
      if pages[page - 1] is not :filler or (booked.color and not is_color[page - 1]) { continue }
      if pages.get((page ^ 1) - 1) is some(:ad(other)) and model.are_rivals(issue, ad, other) {
        continue
      }

      pages[page - 1] = :ad(ad)
      break
    }
  }

  pages
}

type UpToTen = Int where 0 <= it <= 10

test "the old plan is what filling the gaps by hand gives" (
  seed: u32,
  spare: UpToTen,
  ad_count: UpToTen,
) {
  issue = samples.tangled(seed, [4, 8], spare, ad_count)
  plan = old_plan(issue)
  expect plan.pages == by_hand(issue, plan.is_color)
}

test "a color page that doesn't exist is refused" {
  OldModule.color_pages.answer_next([each(0, 9)])
  expect old_plan(small_issue()) fails NoSuchColorPage { .. }
}

test "a plan that loses the article is refused" {
  OldModule.first_gaps.answer_next([Content.cover] + List.filled(7, Content.filler))
  expect old_plan(small_issue()) fails BrokenRule.unaccounted
}
