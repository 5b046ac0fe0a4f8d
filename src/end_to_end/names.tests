// Which spellings are one name, by points, then quotes, then dashes, and which of them is shown.
import server/scenarios
import ../main { both_drawn_as, expect_refusal, printout }

test "a bank doesn't face its competitor because its name has vowel points" with scenarios {
  source = `
    {"title": "Spring", "sheets": [{"pages": 4}],
      "ads": [{"advertiser": "בַּנְק תָּבוֹר"}, {"advertiser": "בנק כרמל"}, {"advertiser": "בנק תבור"}],
      "competitors": [["בנק תבור", "בנק כרמל"]]}
    `
  drawing = """
    ┌─────── 3 ───────┐┌─────── 2 ───────┐   ┌─────── 1 ───────┐
    │ AD 3            ││ AD 1            │   │ COVER           │
    │ <בַּנְק תָּבוֹר>        ││ <בַּנְק תָּבוֹר>        │   │ Spring          │
    └─────────────────┘└─────────────────┘   └─────────────────┘
                                                                ┌─────── 4 ───────┐
                                                                │ AD 2            │
                                                                │ <בנק כרמל>        │
                                                                └─────────────────┘
    """
  expect printout(source) == both_drawn_as(4, drawing)
}

test "a bank that's spelled with another letter is another advertiser" with scenarios {
  source = `
    {"title": "Spring", "sheets": [{"pages": 4}],
      "ads": [{"advertiser": "בנק טבור"}, {"advertiser": "בנק כרמל"}, {"advertiser": "בנק תבור"}],
      "competitors": [["בנק תבור", "בנק כרמל", "בַּנְק תָּבוֹר"]]}
    `
  drawing = """
    ┌─────── 3 ───────┐┌─────── 2 ───────┐   ┌─────── 1 ───────┐
    │ AD 2            ││ AD 1            │   │ COVER           │
    │ <בנק כרמל>        ││ <בנק טבור>        │   │ Spring          │
    └─────────────────┘└─────────────────┘   └─────────────────┘
                                                                ┌─────── 4 ───────┐
                                                                │ AD 3            │
                                                                │ <בנק תבור>        │
                                                                └─────────────────┘
    """
  expect printout(source) == both_drawn_as(4, drawing)
}

test "a title or a kind is faced however it's pointed" with scenarios {
  source = `
    {"title": "Spring", "sheets": [{"pages": 4}],
      "articles": [{"title": "שִׁירֵי־יָם", "kind": "שירה", "pages": 1}],
      "ads": [{"advertiser": "Alon Books",
        "contracted": [{"facing": "שירי-ים"}], "preferred": [{"facing": "שִׁירָ֑ה"}]}]}
    `
  drawing = """
    ┌─────── 3 ───────┐┌─────── 2 ───────┐   ┌─────── 1 ───────┐
    │ AD 1            ││ <1/1 שירה>        │   │ COVER           │
    │ Alon Books      ││ <שִׁירֵי־יָם>         │   │ Spring          │
    └─────────────────┘└─────────────────┘   └─────────────────┘
                                                                ┌─────── 4 ───────┐
                                                                │ (filler)        │
                                                                │                 │
                                                                └─────────────────┘
    """
  expect printout(source) == both_drawn_as(4, drawing)
}

test "a bank on standby doesn't face its competitor, however it's pointed" with scenarios {
  source = `
    {"title": "Spring", "sheets": [{"pages": 4}],
      "ads": [{"advertiser": "Carmel", "contracted": ["back_cover"]}],
      "standby": ["תבור", "תָּבוֹר"], "competitors": [["Carmel", "תָבור"]]}
    `
  brief = """
    THE OLD PLAN: first gaps
    AD 1 | (filler) | STANDBY 1
    Carmel, <תבור>
    Advertisements left out: none
    Standby advertisements unused: 1
      Standby 2 (<תבור>)
    Contracted positions unmet: 1
      Ad 1 (Carmel) wanted the back cover, but is on page 2
    Preferences unmet: none
    THE NEW PLAN: promised positions
    STANDBY 1 | STANDBY 2 | AD 1
    <תבור>, <תבור>, Carmel
    Advertisements left out: none
    Standby advertisements unused: none
    Contracted positions unmet: none
    Preferences unmet: none
    Articles shifted: none
    No plan with this running order does better by the advertisers.
    """
  expect printout(source).in_brief() == brief
}

test "a name with nothing but points is blank" with scenarios {
  expect_refusal(
    `{"title": "Spring", "sheets": [{"pages": 4}], "ads": [{"advertiser": "\u05b8\u05bc"}]}`,
    `"ads[0].advertiser": can't be blank`,
  )
}

test "a bank doesn't face its competitor because its Ltd. was typed with gershayim" with scenarios {
  source = `
    {"title": "T", "sheets": [{"pages": 4}],
      "ads": [{"advertiser": "Carmel"}, {"advertiser": "תבור בע\u05f4מ"}, {"advertiser": "תבור בע\"מ"}],
      "competitors": [["Carmel", "תבור בע\"מ"]]}
    `
  printed = printout(source)
  for plan in [printed.old_plan, printed.new_plan] {
    expect not plan.drawing.contains("│ AD 2            ││ AD 1            │")
    expect not plan.drawing.contains("│ AD 1            ││ AD 2            │")
  }
}

test "a cafe doesn't face its competitor because of the style of its quotes" with scenarios {
  source = `
    {"title": "Spring", "sheets": [{"pages": 4}],
      "ads": [{"advertiser": "Rimon"}, {"advertiser": "Cafe «Dekel»", "preferred": ["left_page"]},
        {"advertiser": "Cafe “Dekel”"}],
      "competitors": [["Rimon", "Cafe “Dekel”"]]}
    `
  brief = """
    THE OLD PLAN: first gaps
    AD 1 | (filler) | AD 2
    Rimon, Cafe «Dekel»
    Advertisements left out: 1
      Ad 3 (Cafe «Dekel»)
    Contracted positions unmet: none
    Preferences unmet: 1
      Ad 2 (Cafe «Dekel») wanted a left page, but is on page 4
    THE NEW PLAN: promised positions
    AD 3 | AD 2 | AD 1
    Cafe «Dekel», Cafe «Dekel», Rimon
    Advertisements left out: none
    Contracted positions unmet: none
    Preferences unmet: none
    Articles shifted: none
    No plan with this running order does better by the advertisers.
    """
  expect printout(source).in_brief() == brief
}

test "a title is faced whatever the style of its quotes" with scenarios {
  source = `
    {"title": "Spring", "sheets": [{"pages": 4}],
      "articles": [{"title": "On « Ulysses »", "kind": "essay", "pages": 1}],
      "ads": [{"advertiser": "Alon Books", "contracted": [{"facing": "On “Ulysses”"}],
        "preferred": [{"facing": "On ‘Ulysses’"}, {"facing": "On ‹Ulysses›"}]}]}
    `
  brief = """
    THE OLD PLAN: first gaps
    1/1 essay | AD 1 | (filler)
    On « Ulysses », Alon Books
    Advertisements left out: none
    Contracted positions unmet: none
    Preferences unmet: none
    THE NEW PLAN: promised positions
    1/1 essay | AD 1 | (filler)
    On « Ulysses », Alon Books
    Advertisements left out: none
    Contracted positions unmet: none
    Preferences unmet: none
    Articles shifted: none
    No plan with this running order does better by the advertisers.
    """
  expect printout(source).in_brief() == brief
}

test "a shop doesn't face its competitor because of the spaces around its dash" with scenarios {
  source = `
    {"title": "Spring", "sheets": [{"pages": 4}],
      "ads": [{"advertiser": "Rimon"}, {"advertiser": "Dekel—Haifa", "preferred": ["left_page"]},
        {"advertiser": "Dekel – Haifa"}],
      "competitors": [["Rimon", "Dekel – Haifa"]]}
    `
  brief = """
    THE OLD PLAN: first gaps
    AD 1 | (filler) | AD 2
    Rimon, Dekel—Haifa
    Advertisements left out: 1
      Ad 3 (Dekel—Haifa)
    Contracted positions unmet: none
    Preferences unmet: 1
      Ad 2 (Dekel—Haifa) wanted a left page, but is on page 4
    THE NEW PLAN: promised positions
    AD 3 | AD 2 | AD 1
    Dekel—Haifa, Dekel—Haifa, Rimon
    Advertisements left out: none
    Contracted positions unmet: none
    Preferences unmet: none
    Articles shifted: none
    No plan with this running order does better by the advertisers.
    """
  expect printout(source).in_brief() == brief
}

test "a cafe on standby doesn't face its competitor for having a space and no dash" with scenarios {
  source = `
    {"title": "Spring", "sheets": [{"pages": 4}],
      "ads": [{"advertiser": "Rimon"}, {"advertiser": "קפה תל־אביב"}],
      "standby": ["קפה תל אביב", "Alon Books"], "competitors": [["Rimon", "קפה תל־אביב"]]}
    `
  brief = """
    THE OLD PLAN: first gaps
    AD 1 | STANDBY 2 | AD 2
    Rimon, Alon Books, <קפה תל־אביב>
    Advertisements left out: none
    Standby advertisements unused: 1
      Standby 1 (<קפה תל־אביב>)
    Contracted positions unmet: none
    Preferences unmet: none
    THE NEW PLAN: promised positions
    AD 1 | STANDBY 2 | AD 2
    Rimon, Alon Books, <קפה תל־אביב>
    Advertisements left out: none
    Standby advertisements unused: 1
      Standby 1 (<קפה תל־אביב>)
    Contracted positions unmet: none
    Preferences unmet: none
    Articles shifted: none
    No plan with this running order does better by the advertisers.
    """
  expect printout(source).in_brief() == brief
}

test "a dash beside a quote counts no more than a space would" with scenarios {
  source = `
    {"title": "Spring", "sheets": [{"pages": 4}],
      "ads": [{"advertiser": "«Dekel» - Haifa"}, {"advertiser": "'Dekel' Haifa"}],
      "competitors": [["«Dekel» - Haifa", "'Dekel' Haifa"]]}
    `
  expect_refusal(source, "competitor group 1 needs at least two different advertisers")
}

test "a name without its dash or geresh is another name, and a dash is a title" with scenarios {
  source = `
    {"title": "Spring", "sheets": [{"pages": 8}],
      "articles": [{"title": "—", "kind": "poem", "pages": 1, "starts": 6}],
      "ads": [{"advertiser": "TelAviv"}, {"advertiser": "Tel-Aviv"},
        {"advertiser": "גל"}, {"advertiser": "ג׳ל"}],
      "competitors": [["TelAviv", "Tel-Aviv"], ["גל", "ג׳ל"]]}
    `
  brief = """
    THE OLD PLAN: first gaps
    AD 1 | AD 3 | AD 2 | AD 4 | 1/1 poem | (filler) | (filler)
    TelAviv, <גל>, Tel-Aviv, <ג׳ל>, —
    Advertisements left out: none
    Contracted positions unmet: none
    Preferences unmet: none
    THE NEW PLAN: promised positions
    AD 1 | AD 3 | AD 2 | AD 4 | 1/1 poem | (filler) | (filler)
    TelAviv, <גל>, Tel-Aviv, <ג׳ל>, —
    Advertisements left out: none
    Contracted positions unmet: none
    Preferences unmet: none
    Articles shifted: none
    No plan with this running order does better by the advertisers.
    """
  expect printout(source).in_brief() == brief
}

test "a dash before a name is part of it, and so is a space after that dash" with scenarios {
  source = `
    {"title": "Spring", "sheets": [{"pages": 8}],
      "ads": [
        {"advertiser": "—Dekel"},
        {"advertiser": "– Dekel"},
        {"advertiser": "Dekel"},
        {"advertiser": "-Dekel"}],
      "competitors": [["-Dekel", "- Dekel", "Dekel"]]}
    `
  brief = """
    THE OLD PLAN: first gaps
    AD 1 | AD 4 | AD 2 | (filler) | AD 3 | (filler) | (filler)
    —Dekel, —Dekel, – Dekel, Dekel
    Advertisements left out: none
    Contracted positions unmet: none
    Preferences unmet: none
    THE NEW PLAN: promised positions
    AD 1 | AD 4 | AD 2 | (filler) | AD 3 | (filler) | (filler)
    —Dekel, —Dekel, – Dekel, Dekel
    Advertisements left out: none
    Contracted positions unmet: none
    Preferences unmet: none
    Articles shifted: none
    No plan with this running order does better by the advertisers.
    """
  printed = printout(source)
  expect printed.header == "Spring: 8 pages\nColor pages (in a double border): none"
  expect printed.in_brief() == brief
}

test "a standby name is shown like any advertiser's" with scenarios {
  source = `
    {"title": "Spring", "sheets": [{"pages": 8}],
      "articles": [{"title": "White City", "pages": 3, "starts": 3}],
      "ads": [{"advertiser": "Alon Books"}],
      "standby": ["ALON  books", "קרן הספר", "קֶרֶן הספר", "קרן הספר", "alon books"]}
    `
  brief = """
    THE OLD PLAN: first gaps
    AD 1 | 1/3 article | 2/3 article | 3/3 article | STANDBY 1 | STANDBY 2 | STANDBY 3
    Alon Books, White City, White City, White City, Alon Books, <קרן הספר>, <קרן הספר>
    Advertisements left out: none
    Standby advertisements unused: 2
      Standby 4 (<קרן הספר>)
      Standby 5 (Alon Books)
    Contracted positions unmet: none
    Preferences unmet: none
    THE NEW PLAN: promised positions
    AD 1 | 1/3 article | 2/3 article | 3/3 article | STANDBY 1 | STANDBY 2 | STANDBY 3
    Alon Books, White City, White City, White City, Alon Books, <קרן הספר>, <קרן הספר>
    Advertisements left out: none
    Standby advertisements unused: 2
      Standby 4 (<קרן הספר>)
      Standby 5 (Alon Books)
    Contracted positions unmet: none
    Preferences unmet: none
    Articles shifted: none
    No plan with this running order does better by the advertisers.
    """
  expect printout(source).in_brief() == brief
}
