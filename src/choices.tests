import ./issue { Article, Sheet }
import ./old_module { old_plan }

// Pages 1, 4, 5 and 8 are in color, and three pages are spare.
fn problem_of(ads: [Ad]) -> Problem {
  Problem.new(old_plan(Issue {
    title: "T",
    sheets: [Sheet { pages: 8, color: :outer }],
    articles: [
      Article { title: "A", pages: 2 },
      Article { title: "B", kind: "review", pages: 1 },
      Article { title: "C", pages: 1 },
    ],
    ads,
    competitors: [["Tavor", "Carmel"]],
  }))
}

test "a color advertisement is offered color pages, and a better price to face its review" {
  problem = problem_of([Ad { advertiser: "M", color: true, preferred: [:facing("review")] }])
  expect Choices(problem).open[0] == [
    Placement { page: 4, faces: none, price: 1 },
    Placement { page: 4, faces: Anchor { index: 2, page: 5 }, price: 0 },
    Placement { page: 5, faces: none, price: 1 },
    Placement { page: 5, faces: Anchor { index: 2, page: 4 }, price: 0 },
    Placement { page: 8, faces: none, price: 1 },
  ]
}

test "placing an advertisement closes the page to everyone, and the spread to competitors" {
  problem = problem_of(["Tavor", "Carmel", "Cafe"].map(advertiser => Ad { advertiser }))
  var choices = Choices(problem)
  choices.decide(problem, :place(0, Placement { page: 4, faces: none, price: 0 }))
  expect choices.open.map(open => open.map(it => it.page))
    == [[4], [2, 3, 6, 7, 8], [2, 3, 5, 6, 7, 8]]
}

test "holding the review in place narrows where the other articles can go" {
  problem = problem_of([Ad { advertiser: "M", preferred: [:facing("review")] }])
  var choices = Choices(problem)
  choices.decide(problem, :place(0, Placement {
    page: 4,
    faces: Anchor { index: 2, page: 5 },
    price: 0,
  }))

  expect choices.windows.map(it => (it.first, it.last)) == [(2, 3), (3, 4), (5, 5), (6, 8)]
}

test "only one advertisement can face a page" {
  problem = problem_of(List.filled(2, Ad { advertiser: "M", preferred: [:facing("review")] }))
  var choices = Choices(problem)
  choices.decide(problem, :face(0, 2))
  expect choices.open[0] == Choices(problem).open[0]
  expect choices.open[1].size == 7 and choices.open[1].all(it => it.faces is none)
}

test "prices sort as scores do" {
  ad = Ad {
    advertiser: "M",
    contracted: [:left_page, :front_half],
    preferred: [:page(3), :page(5)],
  }

  prices = problem_of([ad]).prices
  first = Score { left_out: each(0..2), contracted: each(0..3), preferred: each(0..3) }
  second = Score { left_out: each(0..2), contracted: each(0..3), preferred: each(0..3) }
  expect (prices.of(first) < prices.of(second)) == (first < second)
}
