import random { Rng }
import ./samples { run_of }

const winter: Str = embed "../examples/winter.json"

// Reads an issue of eight pages that has these fields too.
fn eight_pages(fields: Str) -> Issue {
  Issue.read(`{"title": "T", "sheets": [{"pages": 8}], ` + fields + "}")
}

fn complaint(fields: Str) -> Text {
  _ = eight_pages(fields) catch e { return "{e}" }
  "accepted"
}

test "an article starts where it's pencilled, or else after the one before" {
  issue = eight_pages(`
    "articles": [
      {"title": "A", "pages": 2}, {"title": "B", "pages": 1, "starts": 6}, {"title": "C", "pages": 2}
    ]
    `)
  expect issue.page_count() == 8 and issue.pencilled_starts() == [2, 6, 7]
}

test "articles that overlap, take the cover or don't fit are refused" {
  expect complaint(`"articles": [{"title": "A", "pages": 1, "starts": 1}]`)
    == `the article "A" can't start before page 2`
  expect complaint(
    `"articles": [{"title": "A", "pages": 2}, {"title": "B", "pages": 1, "starts": 3}]`
  ) == `the article "B" can't start before page 4`

  too_long = each(8, Int.max_value())
  expect complaint(`"articles": [{"title": "A", "pages": ` + "{too_long}}]")
    == `the article "A" runs past the last page, which is 8`
}

test "a name has one spelling however it's typed" {
  issue = eight_pages(`
    "articles": [{"title": "A", "kind": "Review", "pages": 1}],
    "ads": [{"advertiser": "Bank  One", "contracted": [{"facing": "review"}]},
      {"advertiser": "\u200fbank one", "preferred": [{"facing": "a "}]}, {"advertiser": "Rival"}],
    "competitors": [["BANK ONE", "rival"]]
    `)
  expect issue.ads.map(ad => ad.advertiser) == ["Bank One", "Bank One", "Rival"]
  expect issue.competitors == [["Bank One", "Rival"]]
  expect issue.ads[0].contracted == [:facing("Review")] and issue.ads[1].preferred == [:facing("A")]
}

test "a standby name may repeat, and is spelled as it's booked, or else as it first stands by" {
  issue = eight_pages(`
    "competitors": [["OFFER", "bank one"]],
    "standby": ["BANK  one", " Offer\u0007", "offer", "\u200fBank one"],
    "ads": [{"advertiser": "Bank One"}]
    `)
  expect issue.standby == ["Bank One", "Offer", "Offer", "Bank One"]
  expect issue.competitors == [["Offer", "Bank One"]]
}

test "a blank standby name is refused" {
  fields = `"standby": ["Offer", "NAME"]`.replace("NAME", each("", "  ", `\u05b8`))
  expect complaint(fields) == `"standby[1]": can't be blank`
}

test "competitors may be only on standby, and a group still needs two who have advertisements" {
  fields = `"standby": ["A", "a", "B"], "competitors": [["A", "NAME"]]`
  expect complaint(fields.replace("NAME", "B")) == "accepted"
  expect complaint(fields.replace("NAME", "C")) == `the competitor "C" has no advertisement`
  expect complaint(fields.replace("NAME", "a"))
    == "competitor group 1 needs at least two different advertisers"
}

// Each row has the ways that keyboards and word processors write one mark, as JSON has them.
const marks: List<List<Text>> = [
  [`'`, `\u05f3`, `\u2018`, `\u2019`, `\u02bc`, `\u2032`, `\u00b4`, `\u0060`]
    + [`\"`, `\u05f4`, `\u201c`, `\u201d`, `\u201e`, `\u2033`, `''`, `\u05f3\u05f3`],
  [`-`, `\u05be`, `\u2010`, `\u2011`, `\u2013`, `\u2014`, `\u2212`]
    + [` `, `  `, `\u00a0`, `\t`, ` \u200f`],
  ["", `\u200e`, `\u00ad`],
  [`.`],
]

test "two names are one exactly when they have the same marks, however those are typed" {
  (mark, other_mark) = (each(0..marks.size), each(0..marks.size))
  for typed in marks[mark] {
    for other_typed in marks[other_mark] {
      fields = `
        "articles": [{"title": "ONE", "pages": 1}],
        "ads": [{"advertiser": "Rival", "contracted": [{"facing": "OTHER"}]},
          {"advertiser": "ONE"}, {"advertiser": "OTHER"}],
        "competitors": [["Rival", "ONE"]]
        `
      issue = eight_pages(fields.replace("ONE", "אב{typed}ג").replace("OTHER", "אב{other_typed}ג"))
      expect issue.are_competitors(0, 2) == (mark == other_mark)
      expect issue.ads[0].contracted.has(:facing(issue.articles[0].title)) == (mark == other_mark)
    }
  }
}

// What a name has before, between or after its words.
type Mark = no_mark | quote | space | period

// Returns any of the ways to type the mark, where `blanks` are what counts as a space.
fn any_typing(edit rng: Rng, mark: Mark, blanks: [Char]) -> Text {
  match mark {
    :no_mark => ""
    :quote => {
      beside = blanks + ['\'', '»']
      run_of(edit rng, beside, 0)
        + run_of(edit rng, samples.quotes(), 1)
        + run_of(edit rng, beside, 0)
    }
    :space => run_of(edit rng, blanks, 1)
    :period => "."
  }
}

fn any_spelling(edit rng: Rng, around_words: [Mark]) -> Name {
  spaces = " \u{a0}\u{202f}\t".char_list()
  dashes = run_of(edit rng, samples.characters("Dash"), 3).char_list()
  before = any_typing(edit rng, around_words[0], spaces)
  between = any_typing(edit rng, around_words[1], spaces + dashes)
  after = any_typing(edit rng, around_words[2], spaces)
  "{before}Cafe{between}דקל{after}"
}

test "names with the same marks match wherever they're used, and no others do" (seed: u32) {
  var rng = random.new(seed)
  ends: List<Mark> = [:no_mark, :quote, :period]
  meant: List<Mark> = [ends[rng.below(3)], each(Mark.all), ends[rng.below(3)]]
  var other_meant = copy meant
  changed = rng.below(3)
  other_meant[changed] = if changed == 1 { Mark.all[rng.below(4)] } else { ends[rng.below(3)] }

  (first, other) = (any_spelling(edit rng, meant), any_spelling(edit rng, other_meant))
  issue = Issue.read(json.encode(Issue {
    title: "T",
    sheets: [Sheet { pages: 8 }],
    articles: [Article { title: first, kind: other, pages: 1 }],
    ads: [
      Ad { advertiser: "Rival", contracted: [:facing(other)], preferred: [:facing(other)] },
      Ad { advertiser: first },
      Ad { advertiser: other },
    ],
    standby: [other],
    competitors: [["Rival", any_spelling(edit rng, meant)]],
  }))

  (shown, is_same) = (names.cleaned(first), meant == other_meant)
  expect issue.ads[1].advertiser == shown and issue.articles[0].title == shown
  expect issue.are_competitors(0, 1) and issue.are_competitors(0, 2) == is_same
  expect issue.advertisers_compete("Rival", issue.standby[0]) == is_same
  expect (issue.articles[0].kind == shown) == is_same
  expect issue.ads[0].contracted.has(:facing(shown)) == is_same
  expect issue.ads[0].preferred.has(:facing(shown)) == is_same
}

test "pointing changes neither who competes nor which article is to be faced" (seed: u32) {
  fields = `
    "articles": [{"title": "שירי־ים", "kind": "שירה", "pages": 1},
      {"title": "גלים", "kind": "שירה", "pages": 1}],
    "ads": [{"advertiser": "תבור בע\u05f4מ", "contracted": [{"facing": "שירי-ים"}]},
      {"advertiser": "Bank כרמל", "preferred": [{"facing": "שירה"}]},
      {"advertiser": "תבור  בע\"מ"}, {"advertiser": "טבור בע\u05f4מ"}],
    "competitors": [["\u200fתבור בע''מ", "BANK כרמל"]]
    `
  issue = eight_pages(samples.pointed(seed, fields))
  rivals = List.filled_by(4, ad => [0, 1, 2, 3].filter(other => issue.are_competitors(ad, other)))
  expect rivals == [[1], [0, 2], [1], []]
  expect issue.ads[0].contracted == [:facing(issue.articles[0].title)]
  expect issue.ads[1].preferred is [:facing(kind)] and issue.articles.all(it => it.kind == kind)
}

test "a position that's written twice in a list is one promise, however it's spelled" {
  issue = eight_pages(`
    "ads": [{"advertiser": "A",
      "contracted": ["back_cover", {"page": 8}, "back_cover"],
      "preferred": [{"facing": "Review"}, "back_cover", {"facing": " review"}]}]
    `)
  expect issue.ads[0].contracted == [:back_cover, :page(8)]
  expect issue.ads[0].preferred == [:facing("Review"), :back_cover]
}

test "a condition that's repeated in a list counts once, where it's first written" {
  issue = eight_pages(`
    "articles": [{"title": "A", "pages": 2,
      "required": ["unbroken", {"page": 2}, "right_page", "unbroken", {"page": 2}],
      "preferred": ["color", {"page": 9}, "unbroken", "full_spread", "color", "left_page"]}]
    `)
  expect issue.articles[0].required == [:unbroken, :page(2), :right_page]
  expect issue.articles[0].preferred == [:color, :page(9), :unbroken, :full_spread, :left_page]
}

test "an unknown condition or a page below 1 is refused" {
  list = each("required", "preferred")
  fields = `"articles": [{"title": "A", "pages": 1, "LIST": [ITEM]}]`.replace("LIST", list)
  unknown = each(`"colour"`, `"back_cover"`, `{"facing": "A"}`)
  expect complaint(fields.replace("ITEM", unknown)).contains("articles[0].{list}[0]")
  expect complaint(fields.replace("ITEM", `{"page": 0}`)).ends_with("pages are numbered from 1")
}

// The proofs begin with the issue as it was read, so they can't see a promise that's lost here.
test "reading keeps every article, advertisement, promise, condition and competitor" (seed: u32) {
  var written = samples.with_conditions(seed, samples.tangled(seed, [4, 16], 8, 10), 0.5)
  while written.competitors.find_where(group => group.size < 2) is some(at) {
    expect Issue.read(json.encode(written)) fails Mistake.group_too_small(_)
    _ = written.competitors.remove(at)
  }

  var expected = copy written
  for edit ad in expected.ads {
    ad.contracted = Set.of(ad.contracted).keys()
    ad.preferred = Set.of(ad.preferred).keys()
  }

  expect Issue.read(json.encode(written)) == expected
}

test "a misspelled competitor, field or position is refused" {
  expect complaint(`"ads": [{"advertiser": "Tavor"}], "competitors": [["Tavor", "Karmel"]]`)
    == `the competitor "Karmel" has no advertisement`
  expect complaint(`"ads": [{"advertiser": "A", "colour": true}]`).contains("colour")
  expect complaint(`"ads": [{"advertiser": "A", "contracted": ["back"]}]`).contains("contracted")
  expect complaint(`"ads": [{"advertiser": " \u200f"}]`).contains("can't be blank")
}

// Each group comes with how many different advertisers it has.
const groups: List<(Text, Int)> = [
  (`[]`, 0),
  (`["B"]`, 1),
  (`["A", "A"]`, 1),
  (`["A", " a", "A\u05b8"]`, 1),
  (`["A", "B"]`, 2),
  (`["A", "a", "B"]`, 2),
  (`["C", "B", "C"]`, 2),
  (`["A", "B", "C"]`, 3),
]

test "a file is refused exactly when a group lacks two advertisers, and for the first such group" {
  chosen = [each(0..groups.size), each(0..groups.size), each(0..groups.size)].map(at => groups[at])
  expected: Text = match chosen.find_where(((_, advertisers)) => advertisers < 2) {
    some(at) => "competitor group {at + 1} needs at least two different advertisers"
    none => "accepted"
  }

  fields = `
    "ads": [{"advertiser": "A"}, {"advertiser": "B"}, {"advertiser": "C"}], "competitors": [GROUPS]
    `
  expect complaint(fields.replace("GROUPS", chosen.map(it => it.0).join(", "))) == expected
}

test "a group that's too small is reported after the other mistakes" {
  expect complaint(`"ads": [{"advertiser": "A"}], "competitors": [[], ["A"], ["B"]]`)
    == `the competitor "B" has no advertisement`
  expect complaint(`"competitors": [[]], "articles": [{"title": "A", "pages": 8}]`)
    == `the article "A" runs past the last page, which is 8`
  expect Issue.read(`{"title": "T", "competitors": [[]], "sheets": []}`) fails Mistake.no_sheets
}

test "a name to face is refused exactly when it fits an article of that kind and one that isn't" {
  // Each article comes with whether it's a review, and whether it only sounds like one.
  articles: List<(Text, Bool, Bool)> = [
    (`"title": "REVIEW", "kind": "review"`, true, false),
    (`"title": "Novels", "kind": "REVIEW"`, true, false),
    (`"title": "REVIEW", "kind": "essay"`, false, true),
    (`"title": "REVIEW"`, false, true),
    (`"title": "Novels", "kind": "essay"`, false, false),
  ]
  chosen = [each(0..5), each(0..5), each(0..5)].map(at => articles[at])
  listed = chosen.map(it => `{"pages": 1, ` + it.0 + "}").join(", ")
  fields =
    `"articles": [` + listed + `], "ads": [{"advertiser": "A", "LIST": [{"facing": "NAME"}]}]`
  expected = if chosen.any(it => it.1) and chosen.any(it => it.2) {
    `"REVIEW" is one article's title and another's kind`
  } else {
    "accepted"
  }

  asking = fields.replace("LIST", each("contracted", "preferred"))
  expect complaint(asking.replace("NAME", "Review")) == expected
  expect complaint(asking.replace("NAME", "essay")) == "accepted"
  expect complaint(asking.replace("NAME", "novels")) == "accepted"
}

test "unclear names are reported last, by advertisement, with contracts before preferences" {
  articles = `
    "articles": [{"title": "Essay", "kind": "Review", "pages": 1},
      {"title": "review", "kind": "essay", "pages": 1}],
    `
  one_ad = `
    "ads": [{"advertiser": "A", "preferred": [{"facing": "essay"}],
      "contracted": ["back_cover", {"facing": "REVIEW"}, {"facing": "essay"}]}]
    `
  two_ads = `
    "ads": [{"advertiser": "A", "preferred": [{"facing": "REVIEW"}]},
      {"advertiser": "B", "contracted": [{"facing": "essay"}]}]
    `
  fields = articles + each(one_ad, two_ads)
  expect complaint(fields) == `"Review" is one article's title and another's kind`
  expect complaint(fields + `, "competitors": [["A"]]`)
    == "competitor group 1 needs at least two different advertisers"
  expect complaint(fields + `, "competitors": [["A", "C"]]`)
    == `the competitor "C" has no advertisement`
}

test "an issue needs sheets that can be folded" {
  expect Issue.read(`{"title": "T", "sheets": []}`) fails Mistake.no_sheets
  expect Issue.read(`{"title": "T", "sheets": [{"pages": 6}]}`) fails json.Error { .. }
}

test "a damaged file is read or refused, and never panics" (position: u16, new_byte: u8?) {
  var source = copy winter.bytes
  at = Int(position) % source.size
  if new_byte is some(byte) { source[at] = byte } else { source.truncate(at) }
  issue = Issue.read(source) catch _ { return }
  expect issue.pencilled_starts().size == issue.articles.size
}
