import ./samples

const winter: Str = embed "../examples/winter.json"

// Reads an issue of eight pages that has these fields too.
pub fn eight_pages(fields: Str) -> Issue {
  Issue.read(`{"title": "T", "sheets": [{"pages": 8}], ` + fields + "}")
}

fn complaint(fields: Str) -> Text {
  _ = eight_pages(fields) catch e { return "{e}" }
  "accepted"
}

// Each group comes with how many different advertisers it has.
const groups: List<(Text, Int)> = [
  (`[]`, 0),
  (`["B"]`, 1),
  (`["A", "A"]`, 1),
  (`["A", " a", "A\u05b8"]`, 1),
  (`["A", "B"]`, 2),
  (`["A", "a", "B"]`, 2),
  (`["C", "B", "C"]`, 2),
  (`["A", "B", "C"]`, 3),
]

test "an article starts where it's pencilled, or else after the one before" {
  issue = eight_pages(`
    "articles": [
      {"title": "A", "pages": 2}, {"title": "B", "pages": 1, "starts": 6}, {"title": "C", "pages": 2}
    ]
    `)
  expect issue.page_count() == 8 and issue.pencilled_starts() == [2, 6, 7]
}

test "articles that overlap, take the cover or don't fit are refused" {
  expect complaint(`"articles": [{"title": "A", "pages": 1, "starts": 1}]`)
    == `the article "A" can't start before page 2`
  expect complaint(
    `"articles": [{"title": "A", "pages": 2}, {"title": "B", "pages": 1, "starts": 3}]`
  ) == `the article "B" can't start before page 4`

  too_long = each(8, Int.max_value())
  expect complaint(`"articles": [{"title": "A", "pages": ` + "{too_long}}]")
    == `the article "A" runs past the last page, which is 8`
}

test "a blank standby name is refused" {
  fields = `"standby": ["Offer", "NAME"]`.replace("NAME", each("", "  ", `\u05b8`))
  expect complaint(fields) == `"standby[1]": can't be blank`
}

test "competitors may be only on standby, and a group still needs two who have advertisements" {
  fields = `"standby": ["A", "a", "B"], "competitors": [["A", "NAME"]]`
  expect complaint(fields.replace("NAME", "B")) == "accepted"
  expect complaint(fields.replace("NAME", "C")) == `the competitor "C" has no advertisement`
  expect complaint(fields.replace("NAME", "a"))
    == "competitor group 1 needs at least two different advertisers"
}

test "a position that's written twice in a list is one promise, however it's spelled" {
  issue = eight_pages(`
    "ads": [{"advertiser": "A",
      "contracted": ["back_cover", {"page": 8}, "back_cover"],
      "preferred": [{"facing": "Review"}, "back_cover", {"facing": " review"}]}]
    `)
  expect issue.ads[0].contracted == [:back_cover, :page(8)]
  expect issue.ads[0].preferred == [:facing("Review"), :back_cover]
}

test "a condition that's repeated in a list counts once, where it's first written" {
  issue = eight_pages(`
    "articles": [{"title": "A", "pages": 2,
      "required": ["unbroken", {"page": 2}, "right_page", "unbroken", {"page": 2}],
      "preferred": ["color", {"page": 9}, "unbroken", "full_spread", "color", "left_page"]}]
    `)
  expect issue.articles[0].required == [:unbroken, :page(2), :right_page]
  expect issue.articles[0].preferred == [:color, :page(9), :unbroken, :full_spread, :left_page]
}

test "an unknown condition or a page below 1 is refused" {
  list = each("required", "preferred")
  fields = `"articles": [{"title": "A", "pages": 1, "LIST": [ITEM]}]`.replace("LIST", list)
  unknown = each(`"colour"`, `"back_cover"`, `{"facing": "A"}`)
  expect complaint(fields.replace("ITEM", unknown)).contains("articles[0].{list}[0]")
  expect complaint(fields.replace("ITEM", `{"page": 0}`)).ends_with("pages are numbered from 1")
}

// The proofs begin with the issue as it was read, so they can't see a promise that's lost here.
test "reading keeps every article, advertisement, promise, condition and competitor" (seed: u32) {
  var written = samples.with_conditions(seed, samples.tangled(seed, [4, 16], 8, 10), 0.5)
  while written.competitors.find_where(group => group.size < 2) is some(at) {
    expect Issue.read(json.encode(written)) fails Mistake.group_too_small(_)
    _ = written.competitors.remove(at)
  }

  var expected = copy written
  for edit ad in expected.ads {
    ad.contracted = Set.of(ad.contracted).keys()
    ad.preferred = Set.of(ad.preferred).keys()
  }

  expect Issue.read(json.encode(written)) == expected
}

test "a misspelled competitor, field or position is refused" {
  expect complaint(`"ads": [{"advertiser": "Tavor"}], "competitors": [["Tavor", "Karmel"]]`)
    == `the competitor "Karmel" has no advertisement`
  expect complaint(`"ads": [{"advertiser": "A", "colour": true}]`).contains("colour")
  expect complaint(`"ads": [{"advertiser": "A", "contracted": ["back"]}]`).contains("contracted")
  expect complaint(`"ads": [{"advertiser": " \u200f"}]`).contains("can't be blank")
}

test "a file is refused exactly when a group lacks two advertisers, and for the first such group" {
  chosen = [each(0..groups.size), each(0..groups.size), each(0..groups.size)].map(at => groups[at])
  expected: Text = match chosen.find_where(((_, advertisers)) => advertisers < 2) {
    some(at) => "competitor group {at + 1} needs at least two different advertisers"
    none => "accepted"
  }

  fields = `
    "ads": [{"advertiser": "A"}, {"advertiser": "B"}, {"advertiser": "C"}], "competitors": [GROUPS]
    `
  expect complaint(fields.replace("GROUPS", chosen.map(it => it.0).join(", "))) == expected
}

test "a group that's too small is reported after the other mistakes" {
  expect complaint(`"ads": [{"advertiser": "A"}], "competitors": [[], ["A"], ["B"]]`)
    == `the competitor "B" has no advertisement`
  expect complaint(`"competitors": [[]], "articles": [{"title": "A", "pages": 8}]`)
    == `the article "A" runs past the last page, which is 8`
  expect Issue.read(`{"title": "T", "competitors": [[]], "sheets": []}`) fails Mistake.no_sheets
}

test "a name to face is refused exactly when it fits an article of that kind and one that isn't" {
  // Each article comes with whether it's a review, and whether it only sounds like one.
  articles: List<(Text, Bool, Bool)> = [
    (`"title": "REVIEW", "kind": "review"`, true, false),
    (`"title": "Novels", "kind": "REVIEW"`, true, false),
    (`"title": "REVIEW", "kind": "essay"`, false, true),
    (`"title": "REVIEW"`, false, true),
    (`"title": "Novels", "kind": "essay"`, false, false),
  ]
  chosen = [each(0..5), each(0..5), each(0..5)].map(at => articles[at])
  listed = chosen.map(it => `{"pages": 1, ` + it.0 + "}").join(", ")
  fields =
    `"articles": [` + listed + `], "ads": [{"advertiser": "A", "LIST": [{"facing": "NAME"}]}]`
  expected = if chosen.any(it => it.1) and chosen.any(it => it.2) {
    `"REVIEW" is one article's title and another's kind`
  } else {
    "accepted"
  }

  asking = fields.replace("LIST", each("contracted", "preferred"))
  expect complaint(asking.replace("NAME", "Review")) == expected
  expect complaint(asking.replace("NAME", "essay")) == "accepted"
  expect complaint(asking.replace("NAME", "novels")) == "accepted"
}

test "unclear names are reported last, by advertisement, with contracts before preferences" {
  articles = `
    "articles": [{"title": "Essay", "kind": "Review", "pages": 1},
      {"title": "review", "kind": "essay", "pages": 1}],
    `
  one_ad = `
    "ads": [{"advertiser": "A", "preferred": [{"facing": "essay"}],
      "contracted": ["back_cover", {"facing": "REVIEW"}, {"facing": "essay"}]}]
    `
  two_ads = `
    "ads": [{"advertiser": "A", "preferred": [{"facing": "REVIEW"}]},
      {"advertiser": "B", "contracted": [{"facing": "essay"}]}]
    `
  fields = articles + each(one_ad, two_ads)
  expect complaint(fields) == `"Review" is one article's title and another's kind`
  expect complaint(fields + `, "competitors": [["A"]]`)
    == "competitor group 1 needs at least two different advertisers"
  expect complaint(fields + `, "competitors": [["A", "C"]]`)
    == `the competitor "C" has no advertisement`
}

test "an issue needs sheets that can be folded" {
  expect Issue.read(`{"title": "T", "sheets": []}`) fails Mistake.no_sheets
  expect Issue.read(`{"title": "T", "sheets": [{"pages": 6}]}`) fails json.Error { .. }
}

test "a damaged file is read or refused, and never panics" (position: u16, new_byte: u8?) {
  var source = copy winter.bytes
  at = Int(position) % source.size
  if new_byte is some(byte) { source[at] = byte } else { source.truncate(at) }
  issue = Issue.read(source) catch _ { return }
  expect issue.pencilled_starts().size == issue.articles.size
}
