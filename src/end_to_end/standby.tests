// Which filler pages the standby advertisements take.
import server/scenarios
import ../main { both_drawn_as, printout }

test "standby advertisements take the lowest filler pages, in order" with scenarios {
  source = `
    {"title": "Spring", "sheets": [{"pages": 8}],
      "articles": [{"title": "White City", "pages": 3, "starts": 3}],
      "ads": [{"advertiser": "Cafe Dekel"}], "standby": ["Subscribe Now", "Alon Books"]}
    `
  brief = """
    THE OLD PLAN: first gaps
    AD 1 | 1/3 article | 2/3 article | 3/3 article | STANDBY 1 | STANDBY 2 | (filler)
    Cafe Dekel, White City, White City, White City, Subscribe Now, Alon Books
    Advertisements left out: none
    Standby advertisements unused: none
    Contracted positions unmet: none
    Preferences unmet: none
    THE NEW PLAN: promised positions
    AD 1 | 1/3 article | 2/3 article | 3/3 article | STANDBY 1 | STANDBY 2 | (filler)
    Cafe Dekel, White City, White City, White City, Subscribe Now, Alon Books
    Advertisements left out: none
    Standby advertisements unused: none
    Contracted positions unmet: none
    Preferences unmet: none
    Articles shifted: none
    No plan with this running order does better by the advertisers.
    """
  expect printout(source).in_brief() == brief
}

test "standby may take a color cover, and one that's unused is listed" with scenarios {
  source = `
    {"title": "Spring", "sheets": [{"pages": 4, "color": "both"}],
      "articles": [{"title": "Contents", "pages": 1, "starts": 3, "required": [{"page": 3}]}],
      "ads": [{"advertiser": "Bank Tavor", "color": true, "contracted": ["back_cover"]}],
      "standby": ["Subscribe Now", "Alon Books"]}
    `
  brief = """
    THE OLD PLAN: first gaps
    AD 1, color | 1/1 article | STANDBY 1
    Bank Tavor, Contents, Subscribe Now
    Advertisements left out: none
    Standby advertisements unused: 1
      Standby 2 (Alon Books)
    Contracted positions unmet: 1
      Ad 1 (Bank Tavor) wanted the back cover, but is on page 2
    Article preferences unmet: none
    Preferences unmet: none
    THE NEW PLAN: promised positions
    STANDBY 1 | 1/1 article | AD 1, color
    Subscribe Now, Contents, Bank Tavor
    Advertisements left out: none
    Standby advertisements unused: 1
      Standby 2 (Alon Books)
    Contracted positions unmet: none
    Article preferences unmet: none
    Preferences unmet: none
    Articles shifted: none
    No plan with this running order and these requirements does better.
    """
  expect printout(source).in_brief() == brief
}

test "a standby advertisement doesn't stand in for a booked one" with scenarios {
  source = `
    {"title": "Spring", "sheets": [{"pages": 4}],
      "articles": [{"title": "White City", "pages": 2}],
      "ads": [{"advertiser": "Design Museum", "color": true, "contracted": ["back_cover"]}],
      "standby": ["Design Museum"]}
    `
  brief = """
    THE OLD PLAN: first gaps
    1/2 article | 2/2 article | STANDBY 1
    White City, White City, Design Museum
    Advertisements left out: 1
      Ad 1 (Design Museum)
    Standby advertisements unused: none
    Contracted positions unmet: 1
      Ad 1 (Design Museum) wanted the back cover, but has no page
    Preferences unmet: none
    THE NEW PLAN: promised positions
    1/2 article | 2/2 article | STANDBY 1
    White City, White City, Design Museum
    Advertisements left out: 1
      Ad 1 (Design Museum)
    Standby advertisements unused: none
    Contracted positions unmet: 1
      Ad 1 (Design Museum) wanted the back cover, but has no page
    Preferences unmet: none
    Articles shifted: none
    No plan with this running order does better by the advertisers.
    """
  expect printout(source).in_brief() == brief
}

test "a standby advertisement may take filler inside an article" with scenarios {
  source = `
    {"title": "Spring", "sheets": [{"pages": 8, "color": "inner"}],
      "articles": [{"title": "Desert Light", "pages": 4, "preferred": ["color"]}],
      "ads": [{"advertiser": "Cafe Dekel", "contracted": ["back_cover"]}],
      "standby": ["Subscribe Now"]}
    `
  brief = """
    THE OLD PLAN: first gaps
    1/4 article | 2/4 article | 3/4 article | 4/4 article | AD 1 | STANDBY 1 | (filler)
    Desert Light, Desert Light, Desert Light, Desert Light, Cafe Dekel, Subscribe Now
    Advertisements left out: none
    Standby advertisements unused: none
    Contracted positions unmet: 1
      Ad 1 (Cafe Dekel) wanted the back cover, but is on page 6
    Article preferences unmet: 1
      Desert Light wanted to be in color, but is on 2-5
    Preferences unmet: none
    THE NEW PLAN: promised positions
    1/4 article | 2/4 article | STANDBY 1 | (filler) | 3/4 article | 4/4 article | AD 1
    Desert Light, Desert Light, Subscribe Now, Desert Light, Desert Light, Cafe Dekel
    Advertisements left out: none
    Standby advertisements unused: none
    Contracted positions unmet: none
    Article preferences unmet: none
    Preferences unmet: none
    Articles shifted: 1
      Desert Light: from 2-5 to 2-3, 6-7
    No plan with this running order and these requirements does better.
    """
  expect printout(source).in_brief() == brief
}

test "an empty standby list adds nothing to the output" with scenarios {
  source = `
    {"title": "Spring", "sheets": [{"pages": 4}],
      "articles": [{"title": "White City", "pages": 2}], "ads": [], "standby": []}
    `
  drawing = """
    ┌─────── 3 ───────┐┌─────── 2 ───────┐   ┌─────── 1 ───────┐
    │ 2/2 article     ││ 1/2 article     │   │ COVER           │
    │ White City      ││ White City      │   │ Spring          │
    └─────────────────┘└─────────────────┘   └─────────────────┘
                                                                ┌─────── 4 ───────┐
                                                                │ (filler)        │
                                                                │                 │
                                                                └─────────────────┘
    """
  expect printout(source) == both_drawn_as(4, drawing)
}

test "a standby entry keeps a misspelled booking from being refused" with scenarios {
  source = `
    {"title": "Spring", "sheets": [{"pages": 4}],
      "ads": [{"advertiser": "Tavor"}, {"advertiser": "Karmel"}],
      "standby": ["Carmel"], "competitors": [["Tavor", "Carmel"]]}
    `
  expect printout(source).new_plan.drawing.contains("│ Karmel          ││ Tavor           │")
}
