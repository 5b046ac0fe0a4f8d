// Makes up issues and names for the tests.
import random { Rng }
import unicode
import ./issue { Ad, Article, ColorSides, Condition, Issue, Position, Sheet }
import ./names { Name }
import ./old_module { old_plan }

pub fn one_of<T: Copy>(edit rng: Rng, items: [T]) -> T { items[rng.below(items.size)] }

const advertisers: List<Name> = ["Tavor", "Carmel", "Gilboa", "Cafe", "Bistro", "Museum", "Books"]
const competitors: List<List<Name>> = [["Tavor", "Carmel", "Gilboa"], ["Cafe", "Bistro"]]
const kinds: List<Name> = ["review", "essay", "poem"]

// Returns an issue with no advertisements, whose articles leave `spare` pages in scattered gaps.
fn with_articles(edit rng: Rng, sheet_sizes: [Int], spare: Int) -> Issue {
  sheets = sheet_sizes.map(pages => Sheet { pages, color: one_of(edit rng, ColorSides.all) })
  var articles = List<Article>(), page = 2, gaps = spare, left = sheet_sizes.sum() - 1 - spare
  while left > 0 {
    while gaps > 0 and rng.below(gaps + left / 2 + 1) < gaps {
      gaps -= 1
      page += 1
    }

    pages = rng.between(1, min(left, 4))
    kind = one_of(edit rng, kinds)
    articles.push(Article { title: "Piece {articles.size}", kind, pages, starts: page })
    page += pages
    left -= pages
  }

  Issue { title: "Sample", sheets, articles, competitors }
}

fn any_position(edit rng: Rng, issue: Issue) -> Position {
  fixed: List<Position> = [:back_cover, :inside_front_cover, :inside_back_cover, :center_spread]
  match rng.below(10) {
    0 | 1 => one_of(edit rng, fixed)
    2 | 3 => :front_half
    4 => :left_page
    5 => :right_page
    6 => :page(rng.between(1, issue.page_count()))
    7 => :facing("Piece {rng.below(issue.articles.size + 1)}")
    else => :facing(one_of(edit rng, kinds))
  }
}

// Returns an issue whose promises were made with no thought for whether they could be kept.
pub fn oversold(seed: Int, sheet_sizes: [Int], spare: Int, ad_count: Int) -> Issue {
  var rng = random.new(seed)
  var issue = with_articles(edit rng, sheet_sizes, spare)
  for _ in 0..ad_count {
    var ad = Ad { advertiser: one_of(edit rng, advertisers), color: rng.chance(0.4) }
    while rng.chance(0.35) { ad.contracted.push(any_position(edit rng, issue)) }
    while rng.chance(0.45) { ad.preferred.push(any_position(edit rng, issue)) }
    issue.ads.push(ad)
  }

  issue
}

// Returns an oversold issue with its own groups of competitors, which often overlap. In some, many
// advertisers also want to face the same few articles, or to be on the same spread.
pub fn tangled(seed: Int, sheet_sizes: [Int], spare: Int, ad_count: Int) -> Issue {
  var issue = oversold(seed, sheet_sizes, spare, ad_count), rng = random.new(seed + 1)
  var booked = List<Name>()
  for ad in issue.ads { booked.push_unique(ad.advertiser) }
  issue.competitors = List.filled_by(rng.below(6), _ => booked.filter(_ => rng.chance(0.5)))

  in_demand: List<Position> = [
    :facing(one_of(edit rng, kinds)),
    :facing("Piece {rng.below(issue.articles.size + 1)}"),
    :center_spread,
  ]
  demand = rng.float() / 2.0
  for edit ad in issue.ads {
    for position in in_demand {
      if rng.chance(demand) { ad.contracted.push_unique(position) }
      if rng.chance(demand) { ad.preferred.push_unique(position) }
    }
  }

  issue
}

// Returns a fully booked, oversold issue like a guide to restaurants, in which most advertisers
// compete with each other. A few of them have a second page.
pub fn one_trade(seed: Int, sheet_sizes: [Int], ad_count: Int) -> Issue {
  var issue = oversold(seed, sheet_sizes, ad_count, ad_count), rng = random.new(seed + 1)
  var trade = List<Name>()
  for index, edit ad in issue.ads {
    ad.advertiser = "Firm {if rng.chance(0.1) { rng.below(ad_count) } else { index }}"
    if rng.chance(0.8) { trade.push_unique(ad.advertiser) }
  }

  issue.competitors = [trade]
  issue
}

// Returns a fully booked issue whose promises can all be kept, since they're read off a hidden
// plan.
pub fn solvable(seed: Int, sheet_sizes: [Int], ad_count: Int) -> Issue {
  var rng = random.new(seed)
  var issue = with_articles(edit rng, sheet_sizes, ad_count)
  is_color = old_plan(issue).is_color
  last = is_color.size

  // The hidden plan has these articles from page 2 on, and an advertisement wherever there's none.
  var hidden: List<Article?> = []
  for article in issue.articles { hidden.grow_by(article.pages, article) }
  for _ in 0..ad_count { hidden.insert(rng.between(0, hidden.size), none) }

  for at, article in hidden {
    if article is not none { continue }
    page = at + 2
    var met: List<Position> = [if page % 2 == 0 { :right_page } else { :left_page }]
    if page <= last / 2 { met.push(:front_half) }
    if page == last or rng.chance(0.1) { met.push(:page(page)) }

    // Of two advertisements on a spread, the second is for someone who has no competitors.
    var advertiser = one_of(edit rng, advertisers)
    if page < last {
      match hidden[if page % 2 == 0 { at + 1 } else { at - 1 }] {
        some(faced) =>
          met.push(:facing(one_of(edit rng, [faced.title, faced.kind else faced.title])))
        none => if page % 2 == 1 { advertiser = "Museum" }
      }
    }

    var ad = Ad { advertiser, color: is_color[page - 1] and rng.chance(0.7) }
    for position in met {
      match rng.below(4) {
        0 => ad.contracted.push(position)
        1 => ad.preferred.push(position)
        else => {}
      }
    }

    issue.ads.push(ad)
  }

  rng.shuffle(edit issue.ads)
  issue
}

// Returns an oversold issue of 64 pages, in which every advertiser also wants to face a review.
pub fn crowded(seed: Int) -> Issue {
  var issue = oversold(seed, [16, 16, 32], 21, 20)
  for edit ad in issue.ads { ad.preferred.push(:facing("review")) }
  issue
}

// Returns a tangled issue in which most advertisements need color and are to face a review. Half
// of the pages are in color, so the search often pins the articles to the ones that are needed.
pub fn colorful(seed: Int, sheet_sizes: [Int], spare: Int, ad_count: Int) -> Issue {
  var issue = tangled(seed, sheet_sizes, spare, ad_count), rng = random.new(seed + 3)
  for edit sheet in issue.sheets { sheet.color = :outer }
  for edit article in issue.articles {
    if rng.chance(0.7) { article.kind = "review" }
  }

  for edit ad in issue.ads {
    ad.color = rng.chance(0.9)
    edit promised = if rng.chance(0.3) { ad.contracted } else { ad.preferred }
    promised.push_unique(:facing("review"))
  }

  issue
}

// Returns 48 pages with twelve three-page reviews, and color advertisements with no promises.
pub fn book_reviews(ad_count: Size) -> Issue {
  Issue {
    title: "Books",
    sheets: [Sheet { pages: 32, color: :outer }, Sheet { pages: 16, color: :outer }],
    articles: List.filled_by(12, at => Article { title: "R{at + 1}", kind: "review", pages: 3 }),
    ads: List.filled_by(ad_count, at => Ad { advertiser: "P{at + 1}", color: true }),
  }
}

// Returns eight pages with a six-page review, and one advertisement with this contract.
pub fn long_review(position: Position) -> Issue {
  Issue {
    title: "T",
    sheets: [Sheet { pages: 8 }],
    articles: [Article { title: "Novels", kind: "review", pages: 6 }],
    ads: [Ad { advertiser: "Books", contracted: [position] }],
  }
}

// Gives conditions to about this share of the articles. The requirements are met as pencilled, and
// the preferences are made with no thought for whether they could be kept.
pub fn with_conditions(seed: Int, take issue: Issue, share: F64) -> Issue {
  is_color = old_plan(issue).is_color
  var rng = random.new(seed + 2)
  for index, start in issue.pencilled_starts() {
    if not rng.chance(share) { continue }
    edit article = issue.articles[index]
    var met: List<Condition> = [:unbroken, if start % 2 == 0 { :right_page } else { :left_page }]
    if start % 2 == 0 and article.pages > 1 { met.push(:full_spread) }
    if is_color[start - 1..start - 1 + article.pages].all(it => it) { met.push(:color) }
    if rng.chance(0.3) { met.push(:page(start)) }

    near = Condition.page(max(start + rng.between(-4, 4), 1))
    preferences: List<Condition> = [:color, :unbroken, :full_spread, :left_page, :right_page, near]
    for _ in 0..rng.between(1, 3) {
      if rng.chance(0.4) {
        article.required.push_unique(one_of(edit rng, met))
      } else {
        article.preferred.push_unique(one_of(edit rng, preferences))
      }
    }
  }

  issue
}

// Returns every character of one of Unicode's scripts or categories.
pub fn characters(property: Str) -> List<Char> {
  bounds = unicode.property_ranges(property) else panic("Unicode has {property}")
  var found = List<Char>()
  for range in bounds.chunks(2) {
    for code in range[0]..=range[1] {
      if Char.of(u32(code)) is some(char) { found.push(char) }
    }
  }

  found
}

// Returns the points and the cantillation marks, by Unicode's tables and not the program's.
pub fn hebrew_points() -> List<Char> {
  characters("Hebrew").filter(char => unicode.category(char) is :nonspacing_mark)
}

// Returns the text with any points after its Hebrew letters, so that a name is seldom alike twice.
pub fn pointed(seed: Int, text: Str) -> Text {
  points = hebrew_points()
  var rng = random.new(seed), typed = ""
  for char in text.chars {
    typed.push_char(char)
    while char is 'א'..='ת' and rng.chance(0.3) { typed.push_char(one_of(edit rng, points)) }
  }

  typed
}

// Returns Unicode's quotation marks, and the other characters that are typed for one.
pub fn quotes() -> List<Char> {
  apostrophes = "\u{2bb}\u{2bc}\u{2bd}\u{2ee}\u{55a}\u{5f3}\u{5f4}"
  accents = "`\u{b4}\u{ff40}"
  primes = "\u{2b9}\u{2ba}\u{2032}\u{2033}\u{2034}\u{2035}\u{2036}\u{2037}\u{2057}"
  ornaments = "\u{275b}\u{275c}\u{275d}\u{275e}\u{275f}\u{2760}\u{276e}\u{276f}"
    + "\u{1f676}\u{1f677}\u{1f678}"
  characters("Quotation_Mark") + "{apostrophes}{accents}{primes}{ornaments}".char_list()
}

// Returns from `fewest` to three of these pieces, joined.
pub fn run_of(edit rng: Rng, pieces: [Text], fewest: Int) -> Text {
  var run = ""
  for _ in 0..rng.between(fewest, 3) { run.add(one_of(edit rng, pieces)) }
  run
}
