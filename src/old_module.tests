import ./issue { Ad, Article, Sheet }
import ./plan { ArticlePage, BrokenRule }

// Folds one sheet by hand. Each fold puts the pages so far behind themselves, back to front.
fn folded(sheet: Sheet) -> List<Bool> {
  var pages: List<Bool> = [sheet.color.has_outer, sheet.color.has_inner]
  while pages.size < sheet.pages { pages += pages.reversed() }
  pages
}

test "the color map is what folding and nesting the sheets gives" (
  cover: Sheet,
  inside: List<Sheet>,
) {
  sheets = [cover] + inside
  var expected = List<Bool>()
  for sheet in sheets {
    middle = expected.size / 2
    expected = expected[..middle] + folded(sheet) + expected[middle..]
  }

  expect old_plan(Issue { title: "T", sheets }).is_color == expected
}

fn small_issue() -> Issue {
  Issue {
    title: "T",
    sheets: [Sheet { pages: 8, color: :outer }],
    articles: [Article { title: "A", pages: 1, starts: 6 }],
    ads: [
      Ad { advertiser: "תבור", contracted: [:back_cover] },
      Ad { advertiser: "Museum", color: true },
      Ad { advertiser: "כרמל" },
    ],
    competitors: [["תבור", "כרמל"]],
  }
}

test "each advertisement takes the first gap that suits its color and its competitors" {
  article: Content = :article(ArticlePage { article: 0, part: 0 })
  expect old_plan(small_issue()).pages
    == [:cover, :ad(0), :filler, :ad(1), :ad(2), article, :filler, :filler]
}

test "a color page that doesn't exist is refused" {
  OldModule.color_pages.answer_next([each(0, 9)])
  expect old_plan(small_issue()) fails NoSuchColorPage { .. }
}

test "a plan that loses the article is refused" {
  OldModule.first_gaps.answer_next([Content.cover] + List.filled(7, Content.filler))
  expect old_plan(small_issue()) fails BrokenRule.unaccounted
}
