import ./issue { Ad, Article, Issue, Sheet }
import ./model
import ./old_module { old_plan }
import ./promises { Spot }
import ./samples

// Pages 1, 4, 5 and 8 are in color, and three pages are spare.
fn problem_of(ads: [Ad]) -> Problem {
  Problem.new(old_plan(Issue {
    title: "T",
    sheets: [Sheet { pages: 8, color: :outer }],
    articles: [
      Article { title: "A", pages: 2 },
      Article { title: "B", kind: "review", pages: 1 },
      Article { title: "C", pages: 1 },
    ],
    ads,
    competitors: [["Tavor", "Carmel"]],
  }))
}

// Returns the placements that are open to each advertisement, by page.
fn placements(problem: Problem, choices: Choices) -> List<List<Placement>> {
  List.filled_by(problem.issue.ads.size, ad => {
    var found = List<Placement>()
    choices.each_placement(problem, ad, placement => found.push(placement))
    found.sorted_by(it => it.page)
  })
}

test "a color advertisement is offered color pages, and a better price to face its review" {
  problem = problem_of([Ad { advertiser: "M", color: true, preferred: [:facing("review")] }])
  expect placements(problem, Choices(problem))[0] == [
    Placement { page: 4, faces: none, price: 1 },
    Placement { page: 4, faces: Anchor { index: 2, page: 5 }, price: 0 },
    Placement { page: 5, faces: none, price: 1 },
    Placement { page: 5, faces: Anchor { index: 2, page: 4 }, price: 0 },
    Placement { page: 8, faces: none, price: 1 },
  ]
}

test "placing an advertisement closes the page to everyone, and the spread to competitors" {
  problem = problem_of(["Tavor", "Carmel", "Cafe"].map(advertiser => Ad { advertiser }))
  var choices = Choices(problem)
  choices.decide(problem, :place(0, Placement { page: 4, faces: none, price: 0 }))
  expect placements(problem, choices).map(open => open.map(it => it.page))
    == [[4], [2, 3, 6, 7, 8], [2, 3, 5, 6, 7, 8]]
}

test "a placement is the only one left once it's taken, and the only one gone once it's ruled out" {
  problem = problem_of([Ad { advertiser: "M", preferred: [:facing("A"), :facing("review")] }])
  all = placements(problem, Choices(problem))[0]
  for placement in all {
    var taken = Choices(problem), ruled_out = Choices(problem)
    taken.decide(problem, :place(0, placement))
    ruled_out.rule_out(:place(0, placement))
    expect placements(problem, taken)[0] == [placement]
    expect placements(problem, ruled_out)[0] == all.filter(it => it != placement)
  }
}

test "each placement's price is that of the promises that it loses" (seed: u32) {
  problem = Problem(old_plan(samples.tangled(seed, [4, 8], 5, 5)))
  for ad, open in placements(problem, Choices(problem)) {
    for placement in open {
      facing = placement.faces.map(anchor => problem.run[anchor.index].article)
      expect placement.price == problem.price(ad, Spot { page: placement.page, facing })
    }
  }
}

test "holding the review in place narrows where the other articles can go" {
  problem = problem_of([Ad { advertiser: "M", preferred: [:facing("review")] }])
  var choices = Choices(problem)
  choices.decide(problem, :place(0, Placement {
    page: 4,
    faces: Anchor { index: 2, page: 5 },
    price: 0,
  }))

  expect choices.windows.map(it => (it.first, it.last)) == [(2, 3), (3, 4), (5, 5), (6, 8)]
}

test "requirements close pages to the other articles and to advertisements" {
  problem = Problem(old_plan(Issue {
    title: "T",
    sheets: [Sheet { pages: 8, color: :outer }],
    articles: [
      Article { title: "A", pages: 2, starts: 4, required: [:color, :unbroken] },
      Article { title: "B", pages: 1, required: [:right_page] },
    ],
    ads: [Ad { advertiser: "M", preferred: [:facing("A"), :facing("B")] }],
  }))

  var choices = Choices(problem)
  choices.narrow(problem)
  pages = List.filled_by(8, at => at + 1)
  expect choices.windows.map(window => pages.filter(page => window.has(page))) == [[4], [5], [6, 8]]
  expect placements(problem, choices)[0].filter(it => it.faces is none).map(it => it.page)
    == [2, 3, 6, 7, 8]
  expect placements(problem, choices)[0].filter_map(it => it.faces)
    == [Anchor { index: 2, page: 6 }]
}

fn preferences_lost(preferred: [Condition]) -> Int {
  var issue = problem_of([]).issue
  issue.articles[0].preferred = preferred
  problem = Problem(old_plan(issue))
  var choices = Choices(problem)
  choices.narrow(problem)
  choices.preferences_lost(problem)
}

test "preferences that are impossible, alone or together, are counted before any decision" {
  expect preferences_lost([:color, :unbroken, :full_spread, :right_page, :page(4)]) == 0
  expect preferences_lost([:page(6), :page(9), :color]) == 2
  expect preferences_lost([:left_page, :color, :full_spread]) == 1
  expect preferences_lost([:page(2), :page(3), :page(4), :page(9)]) == 3
}

test "only one advertisement can face a page" {
  problem = problem_of(List.filled(2, Ad { advertiser: "M", preferred: [:facing("review")] }))
  var choices = Choices(problem)
  choices.decide(problem, :face(0, 2))
  expect placements(problem, choices)[0] == placements(problem, Choices(problem))[0]
  expect placements(problem, choices)[1].size == 7
    and placements(problem, choices)[1].all(it => it.faces is none)
}

test "a trade is kept off one page of a spread, or else off the other" {
  problem = problem_of(["Tavor", "Carmel", "Cafe"].map(advertiser => Ad { advertiser }))
  decision = separation(problem, Ban { page: 4, ads: [0] }, Ban { page: 5, ads: [1] })
  var taken = Choices(problem), ruled_out = Choices(problem)
  taken.decide(problem, decision)
  ruled_out.rule_out(decision)

  (not_4, not_5, all) = ([2, 3, 5, 6, 7, 8], [2, 3, 4, 6, 7, 8], [2, 3, 4, 5, 6, 7, 8])
  expect placements(problem, taken).map(open => open.map(it => it.page)) == [not_4, not_4, all]
  expect placements(problem, ruled_out).map(open => open.map(it => it.page)) == [not_5, not_5, all]
}

test "parting competitors rules out no pair that may share the spread" (seed: u32) {
  issue = samples.tangled(seed, [4, 8], 7, 7)
  problem = Problem(old_plan(issue))
  for ad, _ in issue.ads {
    for rival, _ in issue.ads {
      if not model.are_rivals(issue, ad, rival) { continue }
      decision = separation(problem, Ban { page: 4, ads: [ad] }, Ban { page: 5, ads: [rival] })
      :separate(right, left) = decision else panic("it's a separation")
      expect right.ads.has(ad) and left.ads.has(rival)
      expect right.ads.all(a => left.ads.all(b => a == b or model.are_rivals(issue, a, b)))
    }
  }
}
