// What the articles require and prefer, and what that costs the advertisers.
import server/scenarios
import ../main { printout }

test "requirements are kept even though that breaks contracts" with scenarios {
  source = `
    {"title": "Spring", "sheets": [{"pages": 8}],
      "articles": [
        {"title": "Contents", "pages": 1, "starts": 3, "required": [{"page": 3}]},
        {"title": "White City", "pages": 3, "required": ["unbroken"]},
        {"title": "Letters", "pages": 1}],
      "ads": [
        {"advertiser": "Bank Tavor", "contracted": [{"page": 3}],
          "preferred": ["inside_front_cover"]},
        {"advertiser": "Alon Books", "contracted": [{"page": 6}],
          "preferred": ["inside_back_cover"]}]}
    `
  brief = """
    THE OLD PLAN: first gaps
    AD 1 | 1/1 article | 1/3 article | 2/3 article | 3/3 article | 1/1 article | AD 2
    Bank Tavor, Contents, White City, White City, White City, Letters, Alon Books
    Advertisements left out: none
    Contracted positions unmet: 2
      Ad 1 (Bank Tavor) wanted page 3, but is on page 2
      Ad 2 (Alon Books) wanted page 6, but is on page 8
    Article preferences unmet: none
    Preferences unmet: 1
      Ad 2 (Alon Books) wanted the inside back cover, but is on page 8
    THE NEW PLAN: promised positions
    AD 1 | 1/1 article | 1/3 article | 2/3 article | 3/3 article | AD 2 | 1/1 article
    Bank Tavor, Contents, White City, White City, White City, Alon Books, Letters
    Advertisements left out: none
    Contracted positions unmet: 2
      Ad 1 (Bank Tavor) wanted page 3, but is on page 2
      Ad 2 (Alon Books) wanted page 6, but is on page 7
    Article preferences unmet: none
    Preferences unmet: none
    Articles shifted: 1
      Letters: from 7 to 8
    No plan with this running order and these requirements does better.
    """
  expect printout(source).in_brief() == brief
}

test "an article is interrupted to keep it in color, even with an advertisement left out"
    with scenarios {
  source = `
    {"title": "Spring", "sheets": [{"pages": 4}, {"pages": 4, "color": "both"}],
      "articles": [
        {"title": "Desert Light", "pages": 3, "starts": 3, "required": ["color"]},
        {"title": "Letters", "pages": 1, "starts": 7}],
      "ads": [
        {"advertiser": "Design Museum", "color": true},
        {"advertiser": "Bank Tavor", "color": true, "contracted": ["center_spread"],
          "preferred": ["front_half"]},
        {"advertiser": "Alon Books", "contracted": ["back_cover"]}]}
    `
  brief = """
    THE OLD PLAN: first gaps
    AD 3 | 1/3 article | 2/3 article | 3/3 article | AD 1, color | 1/1 article | (filler)
    Alon Books, Desert Light, Desert Light, Desert Light, Design Museum, Letters
    Advertisements left out: 1
      Ad 2 (Bank Tavor)
    Contracted positions unmet: 2
      Ad 2 (Bank Tavor) wanted the center spread, but has no page
      Ad 3 (Alon Books) wanted the back cover, but is on page 2
    Article preferences unmet: none
    Preferences unmet: 1
      Ad 2 (Bank Tavor) wanted the front half, but has no page
    THE NEW PLAN: promised positions
    (filler) | 1/3 article | AD 2, color | 2/3 article | 3/3 article | 1/1 article | AD 3
    Desert Light, Bank Tavor, Desert Light, Desert Light, Letters, Alon Books
    Advertisements left out: 1
      Ad 1 (Design Museum)
    Contracted positions unmet: none
    Article preferences unmet: none
    Preferences unmet: none
    Articles shifted: 1
      Desert Light: from 3-5 to 3, 5-6
    No plan with this running order and these requirements does better.
    """
  expect printout(source).in_brief() == brief
}

test "an article shifts to get the color that it prefers, at an advertiser's cost" with scenarios {
  source = `
    {"title": "Spring", "sheets": [{"pages": 4}, {"pages": 4, "color": "both"}],
      "articles": [
        {"title": "Contents", "pages": 1},
        {"title": "Desert Light", "pages": 4, "starts": 5, "preferred": ["color"]}],
      "ads": [
        {"advertiser": "Cafe Dekel",
          "preferred": ["center_spread", "front_half"], "contracted": []},
        {"advertiser": "Bank Tavor", "contracted": ["back_cover"]}]}
    `
  brief = """
    THE OLD PLAN: first gaps
    1/1 article | AD 1 | AD 2 | 1/4 article | 2/4 article | 3/4 article | 4/4 article
    Contents, Cafe Dekel, Bank Tavor, Desert Light, Desert Light, Desert Light, Desert Light
    Advertisements left out: none
    Contracted positions unmet: 1
      Ad 2 (Bank Tavor) wanted the back cover, but is on page 4
    Article preferences unmet: 1
      Desert Light wanted to be in color, but is on 5-8
    Preferences unmet: 1
      Ad 1 (Cafe Dekel) wanted the center spread, but is on page 3
    THE NEW PLAN: promised positions
    1/1 article | 1/4 article | 2/4 article | 3/4 article | 4/4 article | AD 1 | AD 2
    Contents, Desert Light, Desert Light, Desert Light, Desert Light, Cafe Dekel, Bank Tavor
    Advertisements left out: none
    Contracted positions unmet: none
    Article preferences unmet: none
    Preferences unmet: 2
      Ad 1 (Cafe Dekel) wanted the center spread, but is on page 7
      Ad 1 (Cafe Dekel) wanted the front half, but is on page 7
    Articles shifted: 1
      Desert Light: from 5-8 to 3-6
    No plan with this running order and these requirements does better.
    """
  expect printout(source).in_brief() == brief
}

test "a contract outweighs an article's preferences, and a repeated one counts once"
    with scenarios {
  source = `
    {"title": "Spring", "sheets": [{"pages": 4, "color": "both"}, {"pages": 4}],
      "articles": [
        {"title": "שירים חדשים", "pages": 2,
          "preferred": ["unbroken", "full_spread", "unbroken"]},
        {"title": "White City", "pages": 4}],
      "ads": [
        {"advertiser": "Bank Tavor", "contracted": [{"page": 3}]}]}
    `
  brief = """
    THE OLD PLAN: first gaps
    1/2 article | 2/2 article | 1/4 article | 2/4 article | 3/4 article | 4/4 article | AD 1
    <שירים חדשים>, <שירים חדשים>, White City, White City, White City, White City, Bank Tavor
    Advertisements left out: none
    Contracted positions unmet: 1
      Ad 1 (Bank Tavor) wanted page 3, but is on page 8
    Article preferences unmet: none
    Preferences unmet: none
    THE NEW PLAN: promised positions
    1/2 article | AD 1 | 2/2 article | 1/4 article | 2/4 article | 3/4 article | 4/4 article
    <שירים חדשים>, Bank Tavor, <שירים חדשים>, White City, White City, White City, White City
    Advertisements left out: none
    Contracted positions unmet: none
    Article preferences unmet: 2
      <שירים חדשים> wanted to be unbroken, but is on 2, 4
      <שירים חדשים> wanted to open on a full spread, but is on 2, 4
    Preferences unmet: none
    Articles shifted: 2
      <שירים חדשים>: from 2-3 to 2, 4
      White City: from 4-7 to 5-8
    No plan with this running order and these requirements does better.
    """
  expect printout(source).in_brief() == brief
}

test "articles shift as far as it takes to open on the same side" with scenarios {
  source = `
    {"title": "Spring", "sheets": [{"pages": 8}],
      "articles": [
        {"title": "Contents", "pages": 1, "starts": 3, "required": ["left_page"],
          "preferred": [{"page": 3}]},
        {"title": "White City", "pages": 2, "required": ["full_spread"]},
        {"title": "Letters", "pages": 1, "preferred": ["right_page"]}],
      "ads": [
        {"advertiser": "Bank Tavor", "contracted": [{"page": 4}]},
        {"advertiser": "Bank Carmel", "preferred": [{"page": 5}]},
        {"advertiser": "Alon Books", "preferred": ["left_page"]}],
      "competitors": [["Bank Tavor", "Bank Carmel"]]}
    `
  brief = """
    THE OLD PLAN: first gaps
    AD 1 | 1/1 article | 1/2 article | 2/2 article | 1/1 article | AD 2 | AD 3
    Bank Tavor, Contents, White City, White City, Letters, Bank Carmel, Alon Books
    Advertisements left out: none
    Contracted positions unmet: 1
      Ad 1 (Bank Tavor) wanted page 4, but is on page 2
    Article preferences unmet: none
    Preferences unmet: 2
      Ad 2 (Bank Carmel) wanted page 5, but is on page 7
      Ad 3 (Alon Books) wanted a left page, but is on page 8
    THE NEW PLAN: promised positions
    AD 2 | 1/1 article | AD 1 | AD 3 | 1/2 article | 2/2 article | 1/1 article
    Bank Carmel, Contents, Bank Tavor, Alon Books, White City, White City, Letters
    Advertisements left out: none
    Contracted positions unmet: none
    Article preferences unmet: none
    Preferences unmet: 1
      Ad 2 (Bank Carmel) wanted page 5, but is on page 2
    Articles shifted: 2
      White City: from 4-5 to 6-7
      Letters: from 6 to 8
    No plan with this running order and these requirements does better.
    """
  expect printout(source).in_brief() == brief
}

test "a preference that's impossible is just unmet" with scenarios {
  source = `
    {"title": "Spring", "sheets": [{"pages": 8}],
      "articles": [
        {"title": "Contents", "pages": 1, "preferred": ["full_spread", {"page": 9}, "color"]},
        {"title": "White City", "pages": 2, "starts": 5, "required": ["left_page"],
          "preferred": ["left_page", "right_page"]}],
      "ads": [
        {"advertiser": "Alon Books"}]}
    `
  brief = """
    THE OLD PLAN: first gaps
    1/1 article | AD 1 | (filler) | 1/2 article | 2/2 article | (filler) | (filler)
    Contents, Alon Books, White City, White City
    Advertisements left out: none
    Contracted positions unmet: none
    Article preferences unmet: 4
      Contents wanted to open on a full spread, but is on 2
      Contents wanted to open on page 9 (there's no such page), but is on 2
      Contents wanted to be in color, but is on 2
      White City wanted to open on a right page, but is on 5-6
    Preferences unmet: none
    THE NEW PLAN: promised positions
    1/1 article | AD 1 | (filler) | 1/2 article | 2/2 article | (filler) | (filler)
    Contents, Alon Books, White City, White City
    Advertisements left out: none
    Contracted positions unmet: none
    Article preferences unmet: 4
      Contents wanted to open on a full spread, but is on 2
      Contents wanted to open on page 9 (there's no such page), but is on 2
      Contents wanted to be in color, but is on 2
      White City wanted to open on a right page, but is on 5-6
    Preferences unmet: none
    Articles shifted: none
    No plan with this running order and these requirements does better.
    """
  expect printout(source).in_brief() == brief
}
