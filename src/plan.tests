import ./issue { Ad, Article, Condition, Sheet }

const is_color: List<Bool> = [true, false, false, true, true, false, false, true]

// Advertisements 0 and 2 are the same bank's, and 1 is its competitor's. Only 3 is in color.
fn check(pages: [Content]) -> Plan {
  issue = Issue {
    title: "T",
    sheets: [Sheet { pages: 8, color: :outer }],
    articles: [Article { title: "Long", pages: 2 }, Article { title: "Short", pages: 1 }],
    ads: [
      Ad { advertiser: "Tavor" },
      Ad { advertiser: "Carmel" },
      Ad { advertiser: "Tavor" },
      Ad { advertiser: "Museum", color: true },
    ],
    standby: ["Tavor", "Carmel"],
    competitors: [["Tavor", "Carmel"]],
  }

  Plan.checked(issue, is_color, pages)
}

const long_1: Content = :article(ArticlePage { article: 0, part: 0 })
const long_2: Content = :article(ArticlePage { article: 0, part: 1 })
const short: Content = :article(ArticlePage { article: 1, part: 0 })
const sound: List<Content> = [:cover, long_1, :ad(0), :ad(1), long_2, short, :filler, :ad(3)]

fn with_page(page: Int, content: Content) -> List<Content> {
  var pages = copy sound
  pages[page - 1] = content
  pages
}

fn with_swap(page: Int, other: Int) -> List<Content> {
  var pages = copy sound
  pages.swap(page - 1, other - 1)
  pages
}

test "an article may be interrupted, and competitors may be on the two sides of one leaf" {
  expect check(sound).pages == sound
}

test "a page that's missing, repeated or unknown is refused" {
  expect check(sound[..7]) fails BrokenRule.unaccounted
  expect check(with_page(each(1, 2, 5, 6), :filler)) fails BrokenRule.unaccounted

  third_part: Content = :article(ArticlePage { article: 0, part: 2 })
  extra: Content = each(:cover, short, third_part, :ad(0), :ad(4))
  expect check(with_page(7, extra)) fails BrokenRule.unaccounted
}

test "pages or articles that change places are refused" {
  expect check(with_swap(5, each(2, 6))) fails BrokenRule.out_of_order
}

test "a color advertisement on a black-and-white page is refused" {
  expect check(with_swap(7, 8)) fails BrokenRule.no_color
}

test "an advertiser may face itself, but not its competitor" {
  _ = check([:cover, :ad(0), :ad(2), long_1, long_2, short, :filler, :filler])
  expect check(with_swap(2, 4)) fails BrokenRule.competitors
}

test "a standby advertisement that's repeated, unknown or on the front cover is refused" {
  var pages = with_page(7, :standby(0))
  _ = check(pages)
  pages[7] = :standby(each(0, 2))
  expect check(pages) fails BrokenRule.unaccounted
  expect check(with_page(1, :standby(0))) fails BrokenRule.unaccounted
}

test "a standby advertisement may face its own advertiser, but no competitor of either sort" {
  rest: List<Content> = [long_1, long_2, short, :filler, :filler]
  _ = check([Content.cover, :ad(0), :standby(0)] + rest)

  tavor: Content = each(:ad(0), :standby(0))
  expect check([Content.cover, tavor, :standby(1)] + rest) fails BrokenRule.competitors
  expect check([Content.cover, :standby(1), tavor] + rest) fails BrokenRule.competitors
}

test "being in two groups doesn't make the rest of those groups competitors" {
  issue = Issue {
    title: "T",
    sheets: [Sheet { pages: 4 }],
    ads: ["Bank", "Bank and Insurer", "Insurer"].map(advertiser => Ad { advertiser }),
    competitors: [["Bank", "Bank and Insurer"], ["Bank and Insurer", "Insurer"]],
  }

  black = List.filled(4, false)
  _ = Plan.checked(issue, black, [:cover, :ad(0), :ad(2), :ad(1)])
  expect Plan.checked(issue, black, [
    :cover,
    :ad(1),
    :ad(each(0, 2)),
    :filler,
  ]) fails BrokenRule.competitors
}

test "a plan may miss an article's preference, but not its requirement" {
  condition: Condition = each(:color, :unbroken, :full_spread, :right_page, :page(4))
  article = Article { title: "Long", pages: 2, preferred: [condition] }
  var issue = Issue { title: "T", sheets: [Sheet { pages: 8, color: :outer }], articles: [article] }
  met: List<Content> = [:cover, :filler, :filler, long_1, long_2, :filler, :filler, :filler]
  missed: List<Content> = [:cover, :filler, long_1, :filler, long_2, :filler, :filler, :filler]
  _ = Plan.checked(issue, is_color, missed)

  issue.articles[0].required = [condition]
  _ = Plan.checked(issue, is_color, met)
  expect Plan.checked(issue, is_color, missed) fails BrokenRule.requirement
}
