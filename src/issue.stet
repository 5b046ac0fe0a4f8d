// One issue of the magazine, as its file describes it: the sheets, the articles and the bookings.
import json { Json }
import system
import ./names { Name, Spellings }

pub type Page = Int where it >= 1, "pages are numbered from 1"
type Length = Int where it >= 1, "an article has at least one page"
type SheetSize = Int where it is 4 | 8 | 16 | 32, "a folded sheet has 4, 8, 16 or 32 pages"

// Which sides of a sheet go through the color press.
pub table ColorSides | has_outer: Bool | has_inner: Bool {
  neither            | false           | false
  outer              | true            | false
  inner              | false           | true
  both               | true            | true
}

pub data Sheet { pages: SheetSize, color: ColorSides = :neither }

// Something that the editor can ask for an article. All but the first two are about where it opens.
pub type Condition = color | unbroken | full_spread | left_page | right_page | page(Page)

pub data Article {
  title: Name,
  kind: Name? = none,  // such as "review"
  pages: Length,
  starts: Page? = none,  // where the editor pencilled it, if not right after the one before
  required: List<Condition> = [],
  preferred: List<Condition> = [],
}

// A position that the sales desk can promise.
pub type Position =
  | back_cover
  | inside_front_cover
  | inside_back_cover
  | center_spread
  | front_half
  | left_page
  | right_page
  | page(Page)
  | facing(Name)  // any page of an article that has this title or is of this kind

pub data Ad {
  advertiser: Name,
  color: Bool = false,
  contracted: List<Position> = [],
  preferred: List<Position> = [],
}

pub data Issue {
  title: Name,
  sheets: List<Sheet>,           // outermost first
  articles: List<Article> = [],  // in running order
  ads: List<Ad> = [],
  standby: List<Name> = [],            // the advertiser of each page that may replace filler
  competitors: List<List<Name>> = [],  // groups of advertisers who compete with each other
}

pub Issue is Json

pub type Mistake =
  | no_sheets
  | starts_too_early(title: Text, first_free: Int)
  | runs_past_the_end(title: Text, last_page: Int)
  | unknown_competitor(Text)
  | group_too_small(number: Int)
  | unclear_subject(Text)
  | unmet_requirement(title: Text, wanted: Text, pencilled: Text)

pub Mistake is Shown {
  fn text(self) -> LogLine {
    match self {
      :no_sheets => "an issue needs at least one sheet"
      :starts_too_early(title, first_free) =>
        "the article {quoted(title)} can't start before page {first_free}"
      :runs_past_the_end(title, last_page) =>
        "the article {quoted(title)} runs past the last page, which is {last_page}"
      :unknown_competitor(name) => "the competitor {quoted(name)} has no advertisement"
      :group_too_small(number) =>
        "competitor group {number} needs at least two different advertisers"
      :unclear_subject(name) => "{quoted(name)} is one article's title and another's kind"
      :unmet_requirement(title, wanted, pencilled) => system.unquoted_line(
        "the article \"{title}\" is required {wanted}, but is pencilled on {pencilled}"
      )
    }
  }
}

// A log's own quoting would escape the quote that Hebrew has inside its abbreviations.
fn quoted(name: Str) -> LogLine { system.unquoted_line("\"{name}\"") }

pub fn Issue.read(source: [u8]) -> Issue {
  // No advertisement gains weight by having a promise written twice.
  claim if succeeds {
    every ad in result.ads {
      has_no_repeats(ad.contracted) and has_no_repeats(ad.preferred)
    }
  }

  claim if succeeds {
    every article in result.articles {
      has_no_repeats(article.required) and has_no_repeats(article.preferred)
    }
  }

  claim if succeeds {
    every group in result.competitors { has_two_advertisers(group, result) }
  }

  claim if succeeds { result.has_clear_promises() }

  var issue = json.decode_strict<Issue>(source)
  issue.respell_names()
  for edit ad in issue.ads {
    ad.contracted = without_repeats(ad.contracted)
    ad.preferred = without_repeats(ad.preferred)
  }

  for edit article in issue.articles {
    article.required = without_repeats(article.required)
    article.preferred = without_repeats(article.preferred)
  }

  if issue.sheets.is_empty() { fail Mistake.no_sheets }
  _ = issue.pencilled_starts()
  issue.check_competitors()
  issue.check_promises()
  issue
}

spec fn has_two_advertisers(group: [Name], issue: Issue) -> Bool {
  (every name in group {
    issue.ads.any(ad => ad.advertiser == name) or issue.standby.has(name)
  }) and any name in group { name != group[0] }
}

fn Issue.check_competitors(self) {
  claim succeeds == every group in @competitors { has_two_advertisers(group, self) }

  // A misspelled competitor would otherwise be free to share a spread with its rivals.
  for group in @competitors {
    if group.first_where(name => not @has_advertiser(name)) is some(unknown) {
      fail Mistake.unknown_competitor(unknown)
    }
  }

  for at, group in @competitors {
    if group.all(name => name == group[0]) { fail Mistake.group_too_small(at + 1) }
  }
}

fn Issue.has_advertiser(self, name: Name) -> Bool {
  @ads.any(ad => ad.advertiser == name) or @standby.has(name)
}

// Where an advertisement asks to face a kind that the issue has, no other article has that title.
pub spec fn Issue.has_clear_promises(self) -> Bool {
  every ad in @ads {
    every position in ad.contracted + ad.preferred {
      if position is :facing(kind) and @articles.any(article => article.kind == kind) {
        every article in @articles { article.kind == kind or article.title != kind }
      }
    }
  }
}

fn Issue.check_promises(self) {
  claim succeeds == @has_clear_promises()

  for ad in @ads {
    for position in ad.contracted + ad.preferred {
      if position is :facing(subject)
          and @articles.any(article => article.kind == subject)
          and @articles.any(article => article.title == subject and article.kind != subject) {
        fail Mistake.unclear_subject(subject)
      }
    }
  }
}

// Gives each name one spelling throughout, so that the rest of the program can compare with `==`.
fn Issue.respell_names(edit self) {
  @title = names.cleaned(@title)

  var subjects = Spellings {}, advertisers = Spellings {}
  for edit article in @articles {
    article.title = subjects.usual(article.title)
    if article.kind is some(kind) { article.kind = subjects.usual(kind) }
  }

  for edit ad in @ads {
    ad.advertiser = advertisers.usual(ad.advertiser)
    for edit position in ad.contracted { position.respell(edit subjects) }
    for edit position in ad.preferred { position.respell(edit subjects) }
  }

  for edit name in @standby { name = advertisers.usual(name) }

  for edit group in @competitors {
    for edit name in group { name = advertisers.usual(name) }
  }
}

fn Position.respell(edit self, edit subjects: Spellings) {
  if self is :facing(subject) { self = :facing(subjects.usual(subject)) }
}

pub spec fn has_no_repeats<T: Exact>(items: [T]) -> Bool {
  every later in 0..items.size {
    every earlier in 0..later { items[earlier] != items[later] }
  }
}

fn without_repeats<T: Equal + Copy>(items: [T]) -> List<T> {
  claim has_no_repeats(result)
  claim every item in items { result.has(item) }
  claim every item in result { items.has(item) }

  var kept = List<T>()
  for item in items { kept.push_unique(item) }
  kept
}

pub fn Issue.page_count(self) -> Int { @sheets.sum(sheet => sheet.pages) }

pub fn Issue.has_conditions(self) -> Bool {
  @articles.any(article => not (article.required.is_empty() and article.preferred.is_empty()))
}

pub fn Issue.has_preferences(self) -> Bool {
  claim result != only_lacks_preferences(self, self)

  @articles.any(it => not it.preferred.is_empty()) or @ads.any(it => not it.preferred.is_empty())
}

pub spec fn only_lacks_preferences(plain: Issue, issue: Issue) -> Bool {
  plain == Issue { ..issue, articles: plain.articles, ads: plain.ads }
    and plain.articles.size == issue.articles.size
    and plain.ads.size == issue.ads.size
    and (every at, it in issue.articles { plain.articles[at] == Article { ..it, preferred: [] } })
    and every at, it in issue.ads { plain.ads[at] == Ad { ..it, preferred: [] } }
}

pub fn Issue.without_preferences(self) -> Issue {
  claim only_lacks_preferences(result, self)

  Issue {
    ..self,
    articles: @articles.map(article => Article { ..article, preferred: [] }),
    ads: @ads.map(ad => Ad { ..ad, preferred: [] }),
  }
}

pub fn Issue.without_contracts(self) -> Issue {
  Issue { ..self, ads: @ads.map(ad => Ad { ..ad, contracted: [] }) }
}

// Returns the page where the editor has each article starting, or fails if they don't fit.
pub fn Issue.pencilled_starts(self) -> List<Int> {
  last_page = @page_count()
  var starts = List<Int>(), first_free = 2
  for article in @articles {
    start = article.starts else first_free
    if start < first_free { fail Mistake.starts_too_early(article.title, first_free) }
    if article.pages - 1 > last_page - start {
      fail Mistake.runs_past_the_end(article.title, last_page)
    }

    starts.push(start)
    first_free = start + article.pages
  }

  starts
}

// Takes the indexes of two booked advertisements.
pub fn Issue.are_competitors(self, ad: Size, other: Size) -> Bool {
  @advertisers_compete(@ads[ad].advertiser, @ads[other].advertiser)
}

// An advertiser doesn't compete with itself.
pub fn Issue.advertisers_compete(self, first: Name, second: Name) -> Bool {
  first != second and @competitors.any(group => group.has(first) and group.has(second))
}

pub fn Article.is_called(self, subject: Str) -> Bool { @title == subject or @kind == subject }
