// Reading a file makes one name of its spellings, wherever they're used. src/names.tests has the
// tests of single characters.
import json
import random { Rng }
import ./issue { Ad, Article, Issue, Sheet, eight_pages }
import ./names { Name }
import ./samples { one_of, run_of }

// What a name has before, between or after its words.
type Mark = no_mark | quote | space | period

// These count as a space anywhere in a name, and a dash does too between its words.
const spaces: List<Text> = [" ", "  ", "\u{a0}", "\u{202f}", "\t", " \u{200f}"]

fn dashes() -> List<Text> { samples.characters("Dash").map(char => "{char}") }

// Returns the ways to type the mark once, where `blanks` are what counts as a space.
fn Mark.typings(self, blanks: [Text]) -> List<Text> {
  match self {
    :no_mark => ["", "\u{200e}", "\u{ad}"]
    :quote => samples.quotes().map(char => "{char}") + ["''", "\u{5f3}\u{5f3}"]
    :space => blanks
    :period => ["."]
  }
}

// Draws one of the typings, or a run of them where that counts as one mark.
fn Mark.any_typing(self, edit rng: Rng, blanks: [Text]) -> Text {
  typings = @typings(blanks)
  match self {
    :no_mark | :period => one_of(edit rng, typings)
    :space => run_of(edit rng, typings, 1)
    :quote => {
      beside = blanks + ["'", "»"]
      run_of(edit rng, beside, 0) + run_of(edit rng, typings, 1) + run_of(edit rng, beside, 0)
    }
  }
}

fn any_spelling(edit rng: Rng, around_words: [Mark]) -> Name {
  all_dashes = dashes()
  blanks = spaces + List.filled_by(3, _ => one_of(edit rng, all_dashes))
  before = around_words[0].any_typing(edit rng, spaces)
  between = around_words[1].any_typing(edit rng, blanks)
  after = around_words[2].any_typing(edit rng, spaces)
  "{before}Cafe{between}דקל{after}"
}

// Uses `other` in every place that takes a name, and expects it to match `first` in all of them or
// in none. `alike` is a spelling that's meant to match `first`.
fn expect_match(first: Name, alike: Name, other: Name, is_same: Bool) {
  issue = Issue.read(json.encode(Issue {
    title: "T",
    sheets: [Sheet { pages: 8 }],
    articles: [Article { title: first, kind: other, pages: 1 }],
    ads: [
      Ad { advertiser: "Rival", contracted: [:facing(other)], preferred: [:facing(other)] },
      Ad { advertiser: first },
      Ad { advertiser: other },
    ],
    standby: [other],
    competitors: [["Rival", alike]],
  }))

  shown = names.cleaned(first)
  expect issue.ads[1].advertiser == shown and issue.articles[0].title == shown
  expect issue.are_competitors(0, 1) and issue.are_competitors(0, 2) == is_same
  expect issue.advertisers_compete("Rival", issue.standby[0]) == is_same
  expect (issue.articles[0].kind == shown) == is_same
  expect issue.ads[0].contracted.has(:facing(shown)) == is_same
  expect issue.ads[0].preferred.has(:facing(shown)) == is_same
}

test "a name has one spelling however it's typed" {
  issue = eight_pages(`
    "articles": [{"title": "A", "kind": "Review", "pages": 1}],
    "ads": [{"advertiser": "Bank  One", "contracted": [{"facing": "review"}]},
      {"advertiser": "\u200fbank one", "preferred": [{"facing": "a "}]}, {"advertiser": "Rival"}],
    "competitors": [["BANK ONE", "rival"]]
    `)
  expect issue.ads.map(ad => ad.advertiser) == ["Bank One", "Bank One", "Rival"]
  expect issue.competitors == [["Bank One", "Rival"]]
  expect issue.ads[0].contracted == [:facing("Review")] and issue.ads[1].preferred == [:facing("A")]
}

test "a standby name may repeat, and is spelled as it's booked, or else as it first stands by" {
  issue = eight_pages(`
    "competitors": [["OFFER", "bank one"]],
    "standby": ["BANK  one", " Offer\u0007", "offer", "\u200fBank one"],
    "ads": [{"advertiser": "Bank One"}]
    `)
  expect issue.standby == ["Bank One", "Offer", "Offer", "Bank One"]
  expect issue.competitors == [["Offer", "Bank One"]]
}

test "two names are one exactly when they have the same marks, however those are typed" {
  (mark, other_mark, blanks) = (each(Mark.all), each(Mark.all), spaces + dashes())
  for typed in mark.typings(blanks) {
    for other_typed in other_mark.typings(blanks) {
      expect_match("אב{typed}ג", "אב{typed}ג", "אב{other_typed}ג", mark == other_mark)
    }
  }
}

test "names with the same marks match wherever they're used, and no others do" (seed: u32) {
  var rng = random.new(seed)
  ends: List<Mark> = [:no_mark, :quote, :period]
  meant: List<Mark> = [ends[rng.below(3)], each(Mark.all), ends[rng.below(3)]]
  var other_meant = copy meant
  changed = rng.below(3)
  other_meant[changed] = if changed == 1 { Mark.all[rng.below(4)] } else { ends[rng.below(3)] }

  (first, other) = (any_spelling(edit rng, meant), any_spelling(edit rng, other_meant))
  expect_match(first, any_spelling(edit rng, meant), other, meant == other_meant)
}

test "pointing changes neither who competes nor which article is to be faced" (seed: u32) {
  fields = `
    "articles": [{"title": "שירי־ים", "kind": "שירה", "pages": 1},
      {"title": "גלים", "kind": "שירה", "pages": 1}],
    "ads": [{"advertiser": "תבור בע\u05f4מ", "contracted": [{"facing": "שירי-ים"}]},
      {"advertiser": "Bank כרמל", "preferred": [{"facing": "שירה"}]},
      {"advertiser": "תבור  בע\"מ"}, {"advertiser": "טבור בע\u05f4מ"}],
    "competitors": [["\u200fתבור בע''מ", "BANK כרמל"]]
    `
  issue = eight_pages(samples.pointed(seed, fields))
  rivals = List.filled_by(4, ad => [0, 1, 2, 3].filter(other => issue.are_competitors(ad, other)))
  expect rivals == [[1], [0, 2], [1], []]
  expect issue.ads[0].contracted == [:facing(issue.articles[0].title)]
  expect issue.ads[1].preferred is [:facing(kind)] and issue.articles.all(it => it.kind == kind)
}
