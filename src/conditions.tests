import ./issue { Article, Sheet }

const is_color: List<Bool> = [true, false, false, true, true, false, false, true]

const every_condition: List<Condition> = [
  :color,
  :unbroken,
  :full_spread,
  :left_page,
  :right_page,
  :page(4),
]

// Returns what an article on these pages meets, when the others hold `other`.
fn met_on(numbers: [Int], other: Content) -> List<Condition> {
  var pages = [Content.cover] + List.filled(7, other)
  for part, number in numbers {
    pages[number - 1] = :article(ArticlePage { article: 0, part })
  }

  every_condition.filter(condition => is_met(is_color, pages, 0, condition))
}

test "each condition asks for just what it says" {
  other: Content = each(:filler, :ad(0), :standby(0))
  expect met_on([4, 5], other) == [:color, :unbroken, :full_spread, :right_page, :page(4)]
  expect met_on([4, 5, 8], other) == [:color, :full_spread, :right_page, :page(4)]
  expect met_on([4, 5, 6], other) == [:unbroken, :full_spread, :right_page, :page(4)]
  expect met_on([3, 4, 5], other) == [:unbroken, :left_page]
  expect met_on([5, 8], other) == [:color, :left_page]
  expect met_on([2, 4, 5], other) == [:right_page]
}

test "one page is unbroken, and is never a full spread" {
  next: Content = :article(ArticlePage { article: 1, part: each(0, 1) })
  expect met_on([2], next) == [:unbroken, :right_page]
  expect met_on([8], :filler) == [:color, :unbroken, :right_page]
}

fn eight_pages(articles: [Article]) -> Issue {
  Issue { title: "T", sheets: [Sheet { pages: 8, color: :outer }], articles }
}

test "a pencilled article has to meet its requirements, but not its preferences" {
  (starts, condition) = (each(2..8), each(every_condition))
  article = Article { title: "A", pages: 2, starts, preferred: every_condition }
  issue = eight_pages([Article { ..article, required: [condition] }])
  if met_on([starts, starts + 1], :filler).has(condition) {
    check_pencilled(issue, is_color)
  } else {
    expect check_pencilled(issue, is_color) fails Mistake.unmet_requirement("A", _, _)
  }
}

test "each condition has its own words" {
  expect (every_condition + [:page(8), :page(9)]).map(it => wording(eight_pages([]), it)) == [
    "to be in color",
    "to be unbroken",
    "to open on a full spread",
    "to open on a left page",
    "to open on a right page",
    "to open on page 4",
    "to open on page 8",
    "to open on page 9 (there's no such page)",
  ]
}
