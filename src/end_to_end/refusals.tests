// The mistakes that a file is refused for, and the words for each.
import server/scenarios
import ../main { expect_refusal }

test "articles that overlap as pencilled are refused" with scenarios {
  source = `
    {"title": "Spring", "sheets": [{"pages": 8}],
      "articles": [
        {"title": "White City", "pages": 3},
        {"title": "Letters", "pages": 1, "starts": 4}]}
    `
  expect_refusal(source, `the article "Letters" can't start before page 5`)
}

test "a competitor whose booking is misspelled is refused" with scenarios {
  source = `
    {"title": "Spring", "sheets": [{"pages": 4}],
      "ads": [{"advertiser": "Tavor"}, {"advertiser": "Karmel"}],
      "competitors": [["Tavor", "Carmel"]]}
    `
  expect_refusal(source, `the competitor "Carmel" has no advertisement`)
}

test "two competitors who were each put in a group of their own are refused" with scenarios {
  source = `
    {"title": "Spring", "sheets": [{"pages": 4}],
      "ads": [{"advertiser": "A"}, {"advertiser": "B"}], "competitors": [["A"], ["B"]]}
    `
  expect_refusal(source, "competitor group 1 needs at least two different advertisers")
}

test "a group may repeat a name, but two spellings of one aren't a group" with scenarios {
  source = `
    {"title": "Spring", "sheets": [{"pages": 4}],
      "ads": [{"advertiser": "תבור"}, {"advertiser": "כרמל"}],
      "competitors": [["תבור", "כרמל", "תבור"], ["תבור", "תָּבוֹר"], []]}
    `
  expect_refusal(source, "competitor group 2 needs at least two different advertisers")
}

test "an editorial that's titled Review can't pass for a review" with scenarios {
  source = `
    {"title": "Spring", "sheets": [{"pages": 4}],
      "articles": [{"title": "Review", "kind": "editorial", "pages": 1},
        {"title": "Three Novels", "kind": "review", "pages": 1, "starts": 4}],
      "ads": [{"advertiser": "Alon Books", "contracted": [{"facing": "review"}]}]}
    `
  expect_refusal(source, `"Review" is one article's title and another's kind`)
}

test "a blank standby name is refused" with scenarios {
  source = `
    {"title": "Spring", "sheets": [{"pages": 4}],
      "articles": [{"title": "White City", "pages": 2}],
      "ads": [], "standby": ["Subscribe Now", "  "]}
    `
  expect_refusal(source, `"standby[1]": can't be blank`)
}

test "a file is refused for the first requirement that's unmet as pencilled" with scenarios {
  source = `
    {"title": "Spring", "sheets": [{"pages": 4, "color": "both"}, {"pages": 4}],
      "articles": [{"title": "Contents", "pages": 1, "required": ["color"]},
        {"title": "Desert Light", "pages": 3, "starts": 6,
          "required": ["unbroken", "color", "left_page"]}],
      "ads": [{"advertiser": "Alon Books"}]}
    `
  expect_refusal(
    source,
    `the article "Desert Light" is required to be in color, but is pencilled on 6-8`,
  )
}

test "any other mistake comes before an unmet requirement" with scenarios {
  source = `
    {"title": "Spring", "sheets": [{"pages": 8}],
      "articles": [{"title": "Contents", "pages": 1, "required": [{"page": 3}]}],
      "ads": [{"advertiser": "Bank Tavor"}], "competitors": [["Bank Tavor"]]}
    `
  expect_refusal(source, "competitor group 1 needs at least two different advertisers")
}

test "a complaint shows a name as it was typed, even with a quote in it" with scenarios {
  (fields, complaint) = each(
    (`"competitors": [["NAME"]]`, "the competitor \"NAME\" has no advertisement"),
    (
      `"articles": [{"title": "NAME", "pages": 1, "starts": 1}]`,
      "the article \"NAME\" can't start before page 2",
    ),
    (
      `"articles": [{"title": "NAME", "pages": 4}]`,
      "the article \"NAME\" runs past the last page, which is 4",
    ),
    (
      `"articles": [{"title": "NAME", "pages": 1}, {"title": "A", "kind": "NAME\u05b0", "pages": 1}], `
        + `"ads": [{"advertiser": "A", "preferred": [{"facing": "NAME\u05b8"}]}]`,
      "\"NAME\" is one article's title and another's kind",
    ),
    (
      `"articles": [{"title": "NAME", "pages": 1, "required": [{"page": 5}]}, `
        + `{"title": "A", "pages": 1, "required": ["color"]}]`,
      "the article \"NAME\" is required to open on page 5 (there's no such page), "
        + "but is pencilled on 2",
    ),
  )

  source = `{"title": "T", "sheets": [{"pages": 4}], ` + fields.replace("NAME", `תנ\"ך`) + "}"
  expect_refusal(source, complaint.replace("NAME", `תנ"ך`))
}
