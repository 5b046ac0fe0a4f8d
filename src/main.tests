// These tests run the real main on a simulated machine.
import json
import server/scenarios { CommandResult, run_command }
import ./issue { Article }
import ./old_module { OldModule }
import ./samples

// Runs the command with these arguments, where the file issue.json holds `source`.
pub fn run_with(source: Str, arguments: Str = "issue.json") -> CommandResult {
  var result: CommandResult? = none
  scenarios.run(main, autostart: false, files: [("issue.json", source)], () => {
    result = run_command(arguments)
  })

  result else panic("the command was run")
}

pub fn expect_refusal(source: Str, complaint: Str) {
  expect run_with(source)
    == CommandResult { exit_code: 2, stderr: "flatplan: issue.json: {complaint}\n" }
}

// All that a successful run prints, with < and > for the isolate marks.
pub data Printout { header: Text, old_plan: PrintedPlan, new_plan: PrintedPlan, verdict: Text }
pub data PrintedPlan { drawing: Text, lists: Text }

// Expects the run to succeed, and cuts up what it prints.
pub fn printout(source: Str, arguments: Str = "issue.json") -> Printout {
  result = run_with(source, arguments)
  expect result.exit_code == 0 and result.stderr == ""
  expect result.stdout.ends_with("\n") and not (result.stdout.has('<') or result.stdout.has('>'))

  text = result.stdout.trim_suffix("\n").replace("\u{2068}", "<").replace("\u{2069}", ">")
  parts = text.split_text("\n\n").list()
  expect parts.size == 8
  expect parts[1] == "THE OLD PLAN: first gaps" and parts[4] == "THE NEW PLAN: promised positions"
  Printout {
    header: parts[0],
    old_plan: PrintedPlan { drawing: parts[2], lists: parts[3] },
    new_plan: PrintedPlan { drawing: parts[5], lists: parts[6] },
    verdict: parts[7],
  }
}

// Leaves out the header, and has two lines in place of each drawing.
pub fn Printout.in_brief(self) -> Text {
  "THE OLD PLAN: first gaps\n{@old_plan.in_brief()}\n"
    + "THE NEW PLAN: promised positions\n{@new_plan.in_brief()}\n{@verdict}"
}

// Returns the headings of the pages from 2 on, then the names on them, and then the lists.
fn PrintedPlan.in_brief(self) -> Text {
  var headings = List<Text>(), names = List<Text>()
  for row, line in @drawing.replace("║", "│").lines().filter(it => it.contains("│")) {
    cells = line.split_text("│").map(cell => copy cell.trim())
    edit labels = if row % 2 == 0 { headings } else { names }
    labels += cells.filter(cell => not cell.is_empty()).reversed()
  }

  [headings[1..].join(" | "), names[1..].join(", "), @lists].join("\n")
}

pub const nothing_unmet =
  "Advertisements left out: none\nContracted positions unmet: none\nPreferences unmet: none"

pub const no_plan_does_better = "No plan with this running order does better by the advertisers."

// What's printed for Spring, with no color, if both plans are this drawing and nothing is unmet.
pub fn both_drawn_as(page_count: Int, drawing: Str) -> Printout {
  Printout {
    header: "Spring: {page_count} pages\nColor pages (in a double border): none",
    old_plan: PrintedPlan { drawing, lists: nothing_unmet },
    new_plan: PrintedPlan { drawing, lists: "{nothing_unmet}\nArticles shifted: none" },
    verdict: no_plan_does_better,
  }
}

const winter: Str = embed "../examples/winter.json"

test "both plans are printed, each with what it leaves unmet" with scenarios {
  printed = printout(winter)
  (old_lists, new_lists) = (printed.old_plan.lists, printed.new_plan.lists)
  expect printed.header.lines()[1]
    == "Color pages (in a double border): 1-3, 6-7, 10, 15, 18-19, 22-24"
  expect old_lists.contains("Contracted positions unmet: 4\n")
  expect old_lists.contains("  Ad 2 (Bank Tavor) wanted the back cover, but is on page 15\n")
  expect new_lists.contains("Contracted positions unmet: none\nPreferences unmet: 1\n")
  expect new_lists.contains("  Ad 3 (Bank Carmel) wanted the back cover, but is on page 2\n")
  expect new_lists.contains("\n  Three Novels: from 16-17 to ")
  expect printed.verdict == no_plan_does_better
}

test "a search that's cut short says so" with scenarios {
  printed = printout(winter, "--tries 0 issue.json")
  expect printed.old_plan.lists.contains("Contracted positions unmet: 4\n")
  expect printed.new_plan.lists == "{printed.old_plan.lists}\nArticles shifted: none"
  expect printed.verdict.starts_with("The search ran out of tries")
  expect run_with(winter, "--tries -1 issue.json").exit_code == 2
}

test "repeating a contract doesn't win a page from someone who has more to lose" with scenarios {
  source = `
    {"title": "T", "sheets": [{"pages": 4}], "ads": [
      {"advertiser": "A", "contracted": ["back_cover", "back_cover", "back_cover"]},
      {"advertiser": "B", "contracted": ["back_cover", "right_page", {"page": 4}]}]}
    `
  lists = printout(source).new_plan.lists
  expect lists.contains("Contracted positions unmet: 1\n  Ad 1 (A) wanted the back cover, but")
}

test "a bank doesn't face its competitor because its Ltd. was typed with gershayim" with scenarios {
  source = `
    {"title": "T", "sheets": [{"pages": 4}],
      "ads": [{"advertiser": "Carmel"}, {"advertiser": "תבור בע\u05f4מ"}, {"advertiser": "תבור בע\"מ"}],
      "competitors": [["Carmel", "תבור בע\"מ"]]}
    `
  printed = printout(source)
  for plan in [printed.old_plan, printed.new_plan] {
    expect not plan.drawing.contains("│ AD 2            ││ AD 1            │")
    expect not plan.drawing.contains("│ AD 1            ││ AD 2            │")
  }
}

test "a bank doesn't face its competitor because its name has vowel points" with scenarios {
  source = `
    {"title": "Spring", "sheets": [{"pages": 4}],
      "ads": [{"advertiser": "בַּנְק תָּבוֹר"}, {"advertiser": "בנק כרמל"}, {"advertiser": "בנק תבור"}],
      "competitors": [["בנק תבור", "בנק כרמל"]]}
    `
  drawing = """
    ┌─────── 3 ───────┐┌─────── 2 ───────┐   ┌─────── 1 ───────┐
    │ AD 3            ││ AD 1            │   │ COVER           │
    │ <בַּנְק תָּבוֹר>        ││ <בַּנְק תָּבוֹר>        │   │ Spring          │
    └─────────────────┘└─────────────────┘   └─────────────────┘
                                                                ┌─────── 4 ───────┐
                                                                │ AD 2            │
                                                                │ <בנק כרמל>        │
                                                                └─────────────────┘
    """
  expect printout(source) == both_drawn_as(4, drawing)
}

test "a bank that's spelled with another letter is another advertiser" with scenarios {
  source = `
    {"title": "Spring", "sheets": [{"pages": 4}],
      "ads": [{"advertiser": "בנק טבור"}, {"advertiser": "בנק כרמל"}, {"advertiser": "בנק תבור"}],
      "competitors": [["בנק תבור", "בנק כרמל", "בַּנְק תָּבוֹר"]]}
    `
  drawing = """
    ┌─────── 3 ───────┐┌─────── 2 ───────┐   ┌─────── 1 ───────┐
    │ AD 2            ││ AD 1            │   │ COVER           │
    │ <בנק כרמל>        ││ <בנק טבור>        │   │ Spring          │
    └─────────────────┘└─────────────────┘   └─────────────────┘
                                                                ┌─────── 4 ───────┐
                                                                │ AD 3            │
                                                                │ <בנק תבור>        │
                                                                └─────────────────┘
    """
  expect printout(source) == both_drawn_as(4, drawing)
}

test "a title or a kind is faced however it's pointed" with scenarios {
  source = `
    {"title": "Spring", "sheets": [{"pages": 4}],
      "articles": [{"title": "שִׁירֵי־יָם", "kind": "שירה", "pages": 1}],
      "ads": [{"advertiser": "Alon Books",
        "contracted": [{"facing": "שירי-ים"}], "preferred": [{"facing": "שִׁירָ֑ה"}]}]}
    `
  drawing = """
    ┌─────── 3 ───────┐┌─────── 2 ───────┐   ┌─────── 1 ───────┐
    │ AD 1            ││ <1/1 שירה>        │   │ COVER           │
    │ Alon Books      ││ <שִׁירֵי־יָם>         │   │ Spring          │
    └─────────────────┘└─────────────────┘   └─────────────────┘
                                                                ┌─────── 4 ───────┐
                                                                │ (filler)        │
                                                                │                 │
                                                                └─────────────────┘
    """
  expect printout(source) == both_drawn_as(4, drawing)
}

test "a name with nothing but points is blank" with scenarios {
  expect_refusal(
    `{"title": "Spring", "sheets": [{"pages": 4}], "ads": [{"advertiser": "\u05b8\u05bc"}]}`,
    `"ads[0].advertiser": can't be blank`,
  )
}

test "two competitors who were each put in a group of their own are refused" with scenarios {
  source = `
    {"title": "Spring", "sheets": [{"pages": 4}],
      "ads": [{"advertiser": "A"}, {"advertiser": "B"}], "competitors": [["A"], ["B"]]}
    `
  expect_refusal(source, "competitor group 1 needs at least two different advertisers")
}

test "a group may repeat a name, but two spellings of one aren't a group" with scenarios {
  source = `
    {"title": "Spring", "sheets": [{"pages": 4}],
      "ads": [{"advertiser": "תבור"}, {"advertiser": "כרמל"}],
      "competitors": [["תבור", "כרמל", "תבור"], ["תבור", "תָּבוֹר"], []]}
    `
  expect_refusal(source, "competitor group 2 needs at least two different advertisers")
}

test "an editorial that's titled Review can't pass for a review" with scenarios {
  source = `
    {"title": "Spring", "sheets": [{"pages": 4}],
      "articles": [{"title": "Review", "kind": "editorial", "pages": 1},
        {"title": "Three Novels", "kind": "review", "pages": 1, "starts": 4}],
      "ads": [{"advertiser": "Alon Books", "contracted": [{"facing": "review"}]}]}
    `
  expect_refusal(source, `"Review" is one article's title and another's kind`)
}

test "a title may be the article's own kind, or a kind that nobody asks to face" with scenarios {
  source = `
    {"title": "Spring", "sheets": [{"pages": 8}],
      "articles": [{"title": "Poetry", "kind": "poetry", "pages": 1},
        {"title": "Review", "kind": "editorial", "pages": 1, "starts": 4},
        {"title": "Three Novels", "kind": "review", "pages": 2},
        {"title": "Sea Songs", "kind": "poetry", "pages": 2}],
      "ads": [{"advertiser": "Alon Books", "contracted": [{"facing": "poetry"}]}],
      "competitors": []}
    `
  drawing = """
    ┌─────── 3 ───────┐┌─────── 2 ───────┐   ┌─────── 1 ───────┐
    │ AD 1            ││ 1/1 Poetry      │   │ COVER           │
    │ Alon Books      ││ Poetry          │   │ Spring          │
    └─────────────────┘└─────────────────┘   └─────────────────┘
    ┌─────── 7 ───────┐┌─────── 6 ───────┐   ┌─────── 5 ───────┐┌─────── 4 ───────┐
    │ 1/2 Poetry      ││ 2/2 Review      │   │ 1/2 Review      ││ 1/1 editorial   │
    │ Sea Songs       ││ Three Novels    │   │ Three Novels    ││ Review          │
    └─────────────────┘└─────────────────┘   └─────────────────┘└─────────────────┘
                                                                ┌─────── 8 ───────┐
                                                                │ 2/2 Poetry      │
                                                                │ Sea Songs       │
                                                                └─────────────────┘
    """
  expect printout(source) == both_drawn_as(8, drawing)
}

test "requirements are kept even though that breaks contracts" with scenarios {
  source = `
    {"title": "Spring", "sheets": [{"pages": 8}],
      "articles": [
        {"title": "Contents", "pages": 1, "starts": 3, "required": [{"page": 3}]},
        {"title": "White City", "pages": 3, "required": ["unbroken"]},
        {"title": "Letters", "pages": 1}],
      "ads": [
        {"advertiser": "Bank Tavor", "contracted": [{"page": 3}],
          "preferred": ["inside_front_cover"]},
        {"advertiser": "Alon Books", "contracted": [{"page": 6}],
          "preferred": ["inside_back_cover"]}]}
    `
  brief = """
    THE OLD PLAN: first gaps
    AD 1 | 1/1 article | 1/3 article | 2/3 article | 3/3 article | 1/1 article | AD 2
    Bank Tavor, Contents, White City, White City, White City, Letters, Alon Books
    Advertisements left out: none
    Contracted positions unmet: 2
      Ad 1 (Bank Tavor) wanted page 3, but is on page 2
      Ad 2 (Alon Books) wanted page 6, but is on page 8
    Article preferences unmet: none
    Preferences unmet: 1
      Ad 2 (Alon Books) wanted the inside back cover, but is on page 8
    THE NEW PLAN: promised positions
    AD 1 | 1/1 article | 1/3 article | 2/3 article | 3/3 article | AD 2 | 1/1 article
    Bank Tavor, Contents, White City, White City, White City, Alon Books, Letters
    Advertisements left out: none
    Contracted positions unmet: 2
      Ad 1 (Bank Tavor) wanted page 3, but is on page 2
      Ad 2 (Alon Books) wanted page 6, but is on page 7
    Article preferences unmet: none
    Preferences unmet: none
    Articles shifted: 1
      Letters: from 7 to 8
    No plan with this running order and these requirements does better.
    """
  expect printout(source).in_brief() == brief
}

test "an article is interrupted to keep it in color, even with an advertisement left out"
    with scenarios {
  source = `
    {"title": "Spring", "sheets": [{"pages": 4}, {"pages": 4, "color": "both"}],
      "articles": [
        {"title": "Desert Light", "pages": 3, "starts": 3, "required": ["color"]},
        {"title": "Letters", "pages": 1, "starts": 7}],
      "ads": [
        {"advertiser": "Design Museum", "color": true},
        {"advertiser": "Bank Tavor", "color": true, "contracted": ["center_spread"],
          "preferred": ["front_half"]},
        {"advertiser": "Alon Books", "contracted": ["back_cover"]}]}
    `
  brief = """
    THE OLD PLAN: first gaps
    AD 3 | 1/3 article | 2/3 article | 3/3 article | AD 1, color | 1/1 article | (filler)
    Alon Books, Desert Light, Desert Light, Desert Light, Design Museum, Letters
    Advertisements left out: 1
      Ad 2 (Bank Tavor)
    Contracted positions unmet: 2
      Ad 2 (Bank Tavor) wanted the center spread, but has no page
      Ad 3 (Alon Books) wanted the back cover, but is on page 2
    Article preferences unmet: none
    Preferences unmet: 1
      Ad 2 (Bank Tavor) wanted the front half, but has no page
    THE NEW PLAN: promised positions
    (filler) | 1/3 article | AD 2, color | 2/3 article | 3/3 article | 1/1 article | AD 3
    Desert Light, Bank Tavor, Desert Light, Desert Light, Letters, Alon Books
    Advertisements left out: 1
      Ad 1 (Design Museum)
    Contracted positions unmet: none
    Article preferences unmet: none
    Preferences unmet: none
    Articles shifted: 1
      Desert Light: from 3-5 to 3, 5-6
    No plan with this running order and these requirements does better.
    """
  expect printout(source).in_brief() == brief
}

test "an article shifts to get the color that it prefers, at an advertiser's cost" with scenarios {
  source = `
    {"title": "Spring", "sheets": [{"pages": 4}, {"pages": 4, "color": "both"}],
      "articles": [
        {"title": "Contents", "pages": 1},
        {"title": "Desert Light", "pages": 4, "starts": 5, "preferred": ["color"]}],
      "ads": [
        {"advertiser": "Cafe Dekel",
          "preferred": ["center_spread", "front_half"], "contracted": []},
        {"advertiser": "Bank Tavor", "contracted": ["back_cover"]}]}
    `
  brief = """
    THE OLD PLAN: first gaps
    1/1 article | AD 1 | AD 2 | 1/4 article | 2/4 article | 3/4 article | 4/4 article
    Contents, Cafe Dekel, Bank Tavor, Desert Light, Desert Light, Desert Light, Desert Light
    Advertisements left out: none
    Contracted positions unmet: 1
      Ad 2 (Bank Tavor) wanted the back cover, but is on page 4
    Article preferences unmet: 1
      Desert Light wanted to be in color, but is on 5-8
    Preferences unmet: 1
      Ad 1 (Cafe Dekel) wanted the center spread, but is on page 3
    THE NEW PLAN: promised positions
    1/1 article | 1/4 article | 2/4 article | 3/4 article | 4/4 article | AD 1 | AD 2
    Contents, Desert Light, Desert Light, Desert Light, Desert Light, Cafe Dekel, Bank Tavor
    Advertisements left out: none
    Contracted positions unmet: none
    Article preferences unmet: none
    Preferences unmet: 2
      Ad 1 (Cafe Dekel) wanted the center spread, but is on page 7
      Ad 1 (Cafe Dekel) wanted the front half, but is on page 7
    Articles shifted: 1
      Desert Light: from 5-8 to 3-6
    No plan with this running order and these requirements does better.
    """
  expect printout(source).in_brief() == brief
}

test "a contract outweighs an article's preferences, and a repeated one counts once"
    with scenarios {
  source = `
    {"title": "Spring", "sheets": [{"pages": 4, "color": "both"}, {"pages": 4}],
      "articles": [
        {"title": "שירים חדשים", "pages": 2,
          "preferred": ["unbroken", "full_spread", "unbroken"]},
        {"title": "White City", "pages": 4}],
      "ads": [
        {"advertiser": "Bank Tavor", "contracted": [{"page": 3}]}]}
    `
  brief = """
    THE OLD PLAN: first gaps
    1/2 article | 2/2 article | 1/4 article | 2/4 article | 3/4 article | 4/4 article | AD 1
    <שירים חדשים>, <שירים חדשים>, White City, White City, White City, White City, Bank Tavor
    Advertisements left out: none
    Contracted positions unmet: 1
      Ad 1 (Bank Tavor) wanted page 3, but is on page 8
    Article preferences unmet: none
    Preferences unmet: none
    THE NEW PLAN: promised positions
    1/2 article | AD 1 | 2/2 article | 1/4 article | 2/4 article | 3/4 article | 4/4 article
    <שירים חדשים>, Bank Tavor, <שירים חדשים>, White City, White City, White City, White City
    Advertisements left out: none
    Contracted positions unmet: none
    Article preferences unmet: 2
      <שירים חדשים> wanted to be unbroken, but is on 2, 4
      <שירים חדשים> wanted to open on a full spread, but is on 2, 4
    Preferences unmet: none
    Articles shifted: 2
      <שירים חדשים>: from 2-3 to 2, 4
      White City: from 4-7 to 5-8
    No plan with this running order and these requirements does better.
    """
  expect printout(source).in_brief() == brief
}

test "articles shift as far as it takes to open on the same side" with scenarios {
  source = `
    {"title": "Spring", "sheets": [{"pages": 8}],
      "articles": [
        {"title": "Contents", "pages": 1, "starts": 3, "required": ["left_page"],
          "preferred": [{"page": 3}]},
        {"title": "White City", "pages": 2, "required": ["full_spread"]},
        {"title": "Letters", "pages": 1, "preferred": ["right_page"]}],
      "ads": [
        {"advertiser": "Bank Tavor", "contracted": [{"page": 4}]},
        {"advertiser": "Bank Carmel", "preferred": [{"page": 5}]},
        {"advertiser": "Alon Books", "preferred": ["left_page"]}],
      "competitors": [["Bank Tavor", "Bank Carmel"]]}
    `
  brief = """
    THE OLD PLAN: first gaps
    AD 1 | 1/1 article | 1/2 article | 2/2 article | 1/1 article | AD 2 | AD 3
    Bank Tavor, Contents, White City, White City, Letters, Bank Carmel, Alon Books
    Advertisements left out: none
    Contracted positions unmet: 1
      Ad 1 (Bank Tavor) wanted page 4, but is on page 2
    Article preferences unmet: none
    Preferences unmet: 2
      Ad 2 (Bank Carmel) wanted page 5, but is on page 7
      Ad 3 (Alon Books) wanted a left page, but is on page 8
    THE NEW PLAN: promised positions
    AD 2 | 1/1 article | AD 1 | AD 3 | 1/2 article | 2/2 article | 1/1 article
    Bank Carmel, Contents, Bank Tavor, Alon Books, White City, White City, Letters
    Advertisements left out: none
    Contracted positions unmet: none
    Article preferences unmet: none
    Preferences unmet: 1
      Ad 2 (Bank Carmel) wanted page 5, but is on page 2
    Articles shifted: 2
      White City: from 4-5 to 6-7
      Letters: from 6 to 8
    No plan with this running order and these requirements does better.
    """
  expect printout(source).in_brief() == brief
}

test "a preference that's impossible is just unmet" with scenarios {
  source = `
    {"title": "Spring", "sheets": [{"pages": 8}],
      "articles": [
        {"title": "Contents", "pages": 1, "preferred": ["full_spread", {"page": 9}, "color"]},
        {"title": "White City", "pages": 2, "starts": 5, "required": ["left_page"],
          "preferred": ["left_page", "right_page"]}],
      "ads": [
        {"advertiser": "Alon Books"}]}
    `
  brief = """
    THE OLD PLAN: first gaps
    1/1 article | AD 1 | (filler) | 1/2 article | 2/2 article | (filler) | (filler)
    Contents, Alon Books, White City, White City
    Advertisements left out: none
    Contracted positions unmet: none
    Article preferences unmet: 4
      Contents wanted to open on a full spread, but is on 2
      Contents wanted to open on page 9 (there's no such page), but is on 2
      Contents wanted to be in color, but is on 2
      White City wanted to open on a right page, but is on 5-6
    Preferences unmet: none
    THE NEW PLAN: promised positions
    1/1 article | AD 1 | (filler) | 1/2 article | 2/2 article | (filler) | (filler)
    Contents, Alon Books, White City, White City
    Advertisements left out: none
    Contracted positions unmet: none
    Article preferences unmet: 4
      Contents wanted to open on a full spread, but is on 2
      Contents wanted to open on page 9 (there's no such page), but is on 2
      Contents wanted to be in color, but is on 2
      White City wanted to open on a right page, but is on 5-6
    Preferences unmet: none
    Articles shifted: none
    No plan with this running order and these requirements does better.
    """
  expect printout(source).in_brief() == brief
}

test "a file is refused for the first requirement that's unmet as pencilled" with scenarios {
  source = `
    {"title": "Spring", "sheets": [{"pages": 4, "color": "both"}, {"pages": 4}],
      "articles": [{"title": "Contents", "pages": 1, "required": ["color"]},
        {"title": "Desert Light", "pages": 3, "starts": 6,
          "required": ["unbroken", "color", "left_page"]}],
      "ads": [{"advertiser": "Alon Books"}]}
    `
  expect_refusal(
    source,
    `the article "Desert Light" is required to be in color, but is pencilled on 6-8`,
  )
}

test "any other mistake comes before an unmet requirement" with scenarios {
  source = `
    {"title": "Spring", "sheets": [{"pages": 8}],
      "articles": [{"title": "Contents", "pages": 1, "required": [{"page": 3}]}],
      "ads": [{"advertiser": "Bank Tavor"}], "competitors": [["Bank Tavor"]]}
    `
  expect_refusal(source, "competitor group 1 needs at least two different advertisers")
}

test "standby advertisements take the lowest filler pages, in order" with scenarios {
  source = `
    {"title": "Spring", "sheets": [{"pages": 8}],
      "articles": [{"title": "White City", "pages": 3, "starts": 3}],
      "ads": [{"advertiser": "Cafe Dekel"}], "standby": ["Subscribe Now", "Alon Books"]}
    `
  brief = """
    THE OLD PLAN: first gaps
    AD 1 | 1/3 article | 2/3 article | 3/3 article | STANDBY 1 | STANDBY 2 | (filler)
    Cafe Dekel, White City, White City, White City, Subscribe Now, Alon Books
    Advertisements left out: none
    Standby advertisements unused: none
    Contracted positions unmet: none
    Preferences unmet: none
    THE NEW PLAN: promised positions
    AD 1 | 1/3 article | 2/3 article | 3/3 article | STANDBY 1 | STANDBY 2 | (filler)
    Cafe Dekel, White City, White City, White City, Subscribe Now, Alon Books
    Advertisements left out: none
    Standby advertisements unused: none
    Contracted positions unmet: none
    Preferences unmet: none
    Articles shifted: none
    No plan with this running order does better by the advertisers.
    """
  expect printout(source).in_brief() == brief
}

test "standby may take a color cover, and one that's unused is listed" with scenarios {
  source = `
    {"title": "Spring", "sheets": [{"pages": 4, "color": "both"}],
      "articles": [{"title": "Contents", "pages": 1, "starts": 3, "required": [{"page": 3}]}],
      "ads": [{"advertiser": "Bank Tavor", "color": true, "contracted": ["back_cover"]}],
      "standby": ["Subscribe Now", "Alon Books"]}
    `
  brief = """
    THE OLD PLAN: first gaps
    AD 1, color | 1/1 article | STANDBY 1
    Bank Tavor, Contents, Subscribe Now
    Advertisements left out: none
    Standby advertisements unused: 1
      Standby 2 (Alon Books)
    Contracted positions unmet: 1
      Ad 1 (Bank Tavor) wanted the back cover, but is on page 2
    Article preferences unmet: none
    Preferences unmet: none
    THE NEW PLAN: promised positions
    STANDBY 1 | 1/1 article | AD 1, color
    Subscribe Now, Contents, Bank Tavor
    Advertisements left out: none
    Standby advertisements unused: 1
      Standby 2 (Alon Books)
    Contracted positions unmet: none
    Article preferences unmet: none
    Preferences unmet: none
    Articles shifted: none
    No plan with this running order and these requirements does better.
    """
  expect printout(source).in_brief() == brief
}

test "a standby advertisement doesn't stand in for a booked one" with scenarios {
  source = `
    {"title": "Spring", "sheets": [{"pages": 4}],
      "articles": [{"title": "White City", "pages": 2}],
      "ads": [{"advertiser": "Design Museum", "color": true, "contracted": ["back_cover"]}],
      "standby": ["Design Museum"]}
    `
  brief = """
    THE OLD PLAN: first gaps
    1/2 article | 2/2 article | STANDBY 1
    White City, White City, Design Museum
    Advertisements left out: 1
      Ad 1 (Design Museum)
    Standby advertisements unused: none
    Contracted positions unmet: 1
      Ad 1 (Design Museum) wanted the back cover, but has no page
    Preferences unmet: none
    THE NEW PLAN: promised positions
    1/2 article | 2/2 article | STANDBY 1
    White City, White City, Design Museum
    Advertisements left out: 1
      Ad 1 (Design Museum)
    Standby advertisements unused: none
    Contracted positions unmet: 1
      Ad 1 (Design Museum) wanted the back cover, but has no page
    Preferences unmet: none
    Articles shifted: none
    No plan with this running order does better by the advertisers.
    """
  expect printout(source).in_brief() == brief
}

test "a standby name is shown like any advertiser's" with scenarios {
  source = `
    {"title": "Spring", "sheets": [{"pages": 8}],
      "articles": [{"title": "White City", "pages": 3, "starts": 3}],
      "ads": [{"advertiser": "Alon Books"}],
      "standby": ["ALON  books", "קרן הספר", "קֶרֶן הספר", "קרן הספר", "alon books"]}
    `
  brief = """
    THE OLD PLAN: first gaps
    AD 1 | 1/3 article | 2/3 article | 3/3 article | STANDBY 1 | STANDBY 2 | STANDBY 3
    Alon Books, White City, White City, White City, Alon Books, <קרן הספר>, <קרן הספר>
    Advertisements left out: none
    Standby advertisements unused: 2
      Standby 4 (<קרן הספר>)
      Standby 5 (Alon Books)
    Contracted positions unmet: none
    Preferences unmet: none
    THE NEW PLAN: promised positions
    AD 1 | 1/3 article | 2/3 article | 3/3 article | STANDBY 1 | STANDBY 2 | STANDBY 3
    Alon Books, White City, White City, White City, Alon Books, <קרן הספר>, <קרן הספר>
    Advertisements left out: none
    Standby advertisements unused: 2
      Standby 4 (<קרן הספר>)
      Standby 5 (Alon Books)
    Contracted positions unmet: none
    Preferences unmet: none
    Articles shifted: none
    No plan with this running order does better by the advertisers.
    """
  expect printout(source).in_brief() == brief
}

test "a standby advertisement may take filler inside an article" with scenarios {
  source = `
    {"title": "Spring", "sheets": [{"pages": 8, "color": "inner"}],
      "articles": [{"title": "Desert Light", "pages": 4, "preferred": ["color"]}],
      "ads": [{"advertiser": "Cafe Dekel", "contracted": ["back_cover"]}],
      "standby": ["Subscribe Now"]}
    `
  brief = """
    THE OLD PLAN: first gaps
    1/4 article | 2/4 article | 3/4 article | 4/4 article | AD 1 | STANDBY 1 | (filler)
    Desert Light, Desert Light, Desert Light, Desert Light, Cafe Dekel, Subscribe Now
    Advertisements left out: none
    Standby advertisements unused: none
    Contracted positions unmet: 1
      Ad 1 (Cafe Dekel) wanted the back cover, but is on page 6
    Article preferences unmet: 1
      Desert Light wanted to be in color, but is on 2-5
    Preferences unmet: none
    THE NEW PLAN: promised positions
    1/4 article | 2/4 article | STANDBY 1 | (filler) | 3/4 article | 4/4 article | AD 1
    Desert Light, Desert Light, Subscribe Now, Desert Light, Desert Light, Cafe Dekel
    Advertisements left out: none
    Standby advertisements unused: none
    Contracted positions unmet: none
    Article preferences unmet: none
    Preferences unmet: none
    Articles shifted: 1
      Desert Light: from 2-5 to 2-3, 6-7
    No plan with this running order and these requirements does better.
    """
  expect printout(source).in_brief() == brief
}

test "a bank on standby doesn't face its competitor, however it's pointed" with scenarios {
  source = `
    {"title": "Spring", "sheets": [{"pages": 4}],
      "ads": [{"advertiser": "Carmel", "contracted": ["back_cover"]}],
      "standby": ["תבור", "תָּבוֹר"], "competitors": [["Carmel", "תָבור"]]}
    `
  brief = """
    THE OLD PLAN: first gaps
    AD 1 | (filler) | STANDBY 1
    Carmel, <תבור>
    Advertisements left out: none
    Standby advertisements unused: 1
      Standby 2 (<תבור>)
    Contracted positions unmet: 1
      Ad 1 (Carmel) wanted the back cover, but is on page 2
    Preferences unmet: none
    THE NEW PLAN: promised positions
    STANDBY 1 | STANDBY 2 | AD 1
    <תבור>, <תבור>, Carmel
    Advertisements left out: none
    Standby advertisements unused: none
    Contracted positions unmet: none
    Preferences unmet: none
    Articles shifted: none
    No plan with this running order does better by the advertisers.
    """
  expect printout(source).in_brief() == brief
}

test "an empty standby list adds nothing to the output" with scenarios {
  source = `
    {"title": "Spring", "sheets": [{"pages": 4}],
      "articles": [{"title": "White City", "pages": 2}], "ads": [], "standby": []}
    `
  drawing = """
    ┌─────── 3 ───────┐┌─────── 2 ───────┐   ┌─────── 1 ───────┐
    │ 2/2 article     ││ 1/2 article     │   │ COVER           │
    │ White City      ││ White City      │   │ Spring          │
    └─────────────────┘└─────────────────┘   └─────────────────┘
                                                                ┌─────── 4 ───────┐
                                                                │ (filler)        │
                                                                │                 │
                                                                └─────────────────┘
    """
  expect printout(source) == both_drawn_as(4, drawing)
}

test "a blank standby name is refused" with scenarios {
  source = `
    {"title": "Spring", "sheets": [{"pages": 4}],
      "articles": [{"title": "White City", "pages": 2}],
      "ads": [], "standby": ["Subscribe Now", "  "]}
    `
  expect_refusal(source, `"standby[1]": can't be blank`)
}

test "a cafe doesn't face its competitor because of the style of its quotes" with scenarios {
  source = `
    {"title": "Spring", "sheets": [{"pages": 4}],
      "ads": [{"advertiser": "Rimon"}, {"advertiser": "Cafe «Dekel»", "preferred": ["left_page"]},
        {"advertiser": "Cafe “Dekel”"}],
      "competitors": [["Rimon", "Cafe “Dekel”"]]}
    `
  brief = """
    THE OLD PLAN: first gaps
    AD 1 | (filler) | AD 2
    Rimon, Cafe «Dekel»
    Advertisements left out: 1
      Ad 3 (Cafe «Dekel»)
    Contracted positions unmet: none
    Preferences unmet: 1
      Ad 2 (Cafe «Dekel») wanted a left page, but is on page 4
    THE NEW PLAN: promised positions
    AD 3 | AD 2 | AD 1
    Cafe «Dekel», Cafe «Dekel», Rimon
    Advertisements left out: none
    Contracted positions unmet: none
    Preferences unmet: none
    Articles shifted: none
    No plan with this running order does better by the advertisers.
    """
  expect printout(source).in_brief() == brief
}

test "a title is faced whatever the style of its quotes" with scenarios {
  source = `
    {"title": "Spring", "sheets": [{"pages": 4}],
      "articles": [{"title": "On « Ulysses »", "kind": "essay", "pages": 1}],
      "ads": [{"advertiser": "Alon Books", "contracted": [{"facing": "On “Ulysses”"}],
        "preferred": [{"facing": "On ‘Ulysses’"}, {"facing": "On ‹Ulysses›"}]}]}
    `
  brief = """
    THE OLD PLAN: first gaps
    1/1 essay | AD 1 | (filler)
    On « Ulysses », Alon Books
    Advertisements left out: none
    Contracted positions unmet: none
    Preferences unmet: none
    THE NEW PLAN: promised positions
    1/1 essay | AD 1 | (filler)
    On « Ulysses », Alon Books
    Advertisements left out: none
    Contracted positions unmet: none
    Preferences unmet: none
    Articles shifted: none
    No plan with this running order does better by the advertisers.
    """
  expect printout(source).in_brief() == brief
}

test "a shop doesn't face its competitor because of the spaces around its dash" with scenarios {
  source = `
    {"title": "Spring", "sheets": [{"pages": 4}],
      "ads": [{"advertiser": "Rimon"}, {"advertiser": "Dekel—Haifa", "preferred": ["left_page"]},
        {"advertiser": "Dekel – Haifa"}],
      "competitors": [["Rimon", "Dekel – Haifa"]]}
    `
  brief = """
    THE OLD PLAN: first gaps
    AD 1 | (filler) | AD 2
    Rimon, Dekel—Haifa
    Advertisements left out: 1
      Ad 3 (Dekel—Haifa)
    Contracted positions unmet: none
    Preferences unmet: 1
      Ad 2 (Dekel—Haifa) wanted a left page, but is on page 4
    THE NEW PLAN: promised positions
    AD 3 | AD 2 | AD 1
    Dekel—Haifa, Dekel—Haifa, Rimon
    Advertisements left out: none
    Contracted positions unmet: none
    Preferences unmet: none
    Articles shifted: none
    No plan with this running order does better by the advertisers.
    """
  expect printout(source).in_brief() == brief
}

test "a cafe on standby doesn't face its competitor for having a space and no dash" with scenarios {
  source = `
    {"title": "Spring", "sheets": [{"pages": 4}],
      "ads": [{"advertiser": "Rimon"}, {"advertiser": "קפה תל־אביב"}],
      "standby": ["קפה תל אביב", "Alon Books"], "competitors": [["Rimon", "קפה תל־אביב"]]}
    `
  brief = """
    THE OLD PLAN: first gaps
    AD 1 | STANDBY 2 | AD 2
    Rimon, Alon Books, <קפה תל־אביב>
    Advertisements left out: none
    Standby advertisements unused: 1
      Standby 1 (<קפה תל־אביב>)
    Contracted positions unmet: none
    Preferences unmet: none
    THE NEW PLAN: promised positions
    AD 1 | STANDBY 2 | AD 2
    Rimon, Alon Books, <קפה תל־אביב>
    Advertisements left out: none
    Standby advertisements unused: 1
      Standby 1 (<קפה תל־אביב>)
    Contracted positions unmet: none
    Preferences unmet: none
    Articles shifted: none
    No plan with this running order does better by the advertisers.
    """
  expect printout(source).in_brief() == brief
}

test "a dash beside a quote counts no more than a space would" with scenarios {
  source = `
    {"title": "Spring", "sheets": [{"pages": 4}],
      "ads": [{"advertiser": "«Dekel» - Haifa"}, {"advertiser": "'Dekel' Haifa"}],
      "competitors": [["«Dekel» - Haifa", "'Dekel' Haifa"]]}
    `
  expect_refusal(source, "competitor group 1 needs at least two different advertisers")
}

test "a name without its dash or geresh is another name, and a dash is a title" with scenarios {
  source = `
    {"title": "Spring", "sheets": [{"pages": 8}],
      "articles": [{"title": "—", "kind": "poem", "pages": 1, "starts": 6}],
      "ads": [{"advertiser": "TelAviv"}, {"advertiser": "Tel-Aviv"},
        {"advertiser": "גל"}, {"advertiser": "ג׳ל"}],
      "competitors": [["TelAviv", "Tel-Aviv"], ["גל", "ג׳ל"]]}
    `
  brief = """
    THE OLD PLAN: first gaps
    AD 1 | AD 3 | AD 2 | AD 4 | 1/1 poem | (filler) | (filler)
    TelAviv, <גל>, Tel-Aviv, <ג׳ל>, —
    Advertisements left out: none
    Contracted positions unmet: none
    Preferences unmet: none
    THE NEW PLAN: promised positions
    AD 1 | AD 3 | AD 2 | AD 4 | 1/1 poem | (filler) | (filler)
    TelAviv, <גל>, Tel-Aviv, <ג׳ל>, —
    Advertisements left out: none
    Contracted positions unmet: none
    Preferences unmet: none
    Articles shifted: none
    No plan with this running order does better by the advertisers.
    """
  expect printout(source).in_brief() == brief
}

// Contracts the advertisements for these pages, and has each prefer to face a review.
fn promised_pages(take issue: Issue, pages: [Int]) -> Text {
  for at, edit ad in issue.ads {
    ad.contracted = [:page(pages[at])]
    ad.preferred = [:facing("review")]
  }

  json.encode(issue)
}

const every_fourth_page: List<Int> = [4, 8, 12, 16, 20, 24, 28, 32, 36, 40]

test "preferring to face a review costs no contract" with scenarios {
  printed = printout(promised_pages(samples.book_reviews(10), every_fourth_page))
  expect printed.new_plan.lists.starts_with("{nothing_unmet}\n")
  expect printed.verdict == no_plan_does_better
}

test "preferring to face a review costs no contract in a full issue" with scenarios {
  var issue = samples.book_reviews(10)
  issue.articles.push(Article { title: "R13", kind: "review", pages: 1 })
  shifts = """
    Articles shifted: 13
      R1: from 2-4 to 2-3, 5
      R2: from 5-7 to 6-7, 9
      R3: from 8-10 to 10-11, 13
      R4: from 11-13 to 14-15, 17
      R5: from 14-16 to 18-19, 21
      R6: from 17-19 to 22-23, 25
      R7: from 20-22 to 26-27, 29
      R8: from 23-25 to 30-31, 33
      R9: from 26-28 to 34-35, 37
      R10: from 29-31 to 38-39, 41
      R11: from 32-34 to 42-44
      R12: from 35-37 to 45-47
      R13: from 38 to 48
    """
  printed = printout(promised_pages(issue, every_fourth_page))
  expect printed.new_plan.lists == "{nothing_unmet}\n{shifts}"
  expect printed.verdict == no_plan_does_better
}

test "preferring to face a review costs no contract on either side of a spread" with scenarios {
  pages: List<Int> = [4, 9, 12, 16, 20, 25, 28, 33, 37, 41, 44]
  shifts = """
    Articles shifted: 12
      R1: from 2-4 to 2-3, 5
      R2: from 5-7 to 6-8
      R3: from 8-10 to 10-11, 13
      R4: from 11-13 to 14-15, 17
      R5: from 14-16 to 18-19, 21
      R6: from 17-19 to 22-24
      R7: from 20-22 to 26-27, 29
      R8: from 23-25 to 30-32
      R9: from 26-28 to 34-36
      R10: from 29-31 to 38-40
      R11: from 32-34 to 42-43, 45
      R12: from 35-37 to 46-48
    """
  printed = printout(promised_pages(samples.book_reviews(11), pages))
  expect printed.new_plan.lists == "{nothing_unmet}\n{shifts}"
  expect printed.verdict == no_plan_does_better
}

test "a missing or mistaken file is refused" with scenarios {
  source = `{"title": "Winter", "sheets": [{"pages": 6}]}`
  expect run_with(source, "x")
    == CommandResult { exit_code: 2, stderr: "flatplan: \"x\": no such file or folder\n" }
  expect_refusal(source, `"sheets[0].pages": a folded sheet has 4, 8, 16 or 32 pages`)
}

test "a complaint shows a name as it was typed, even with a quote in it" with scenarios {
  (fields, complaint) = each(
    (`"competitors": [["NAME"]]`, "the competitor \"NAME\" has no advertisement"),
    (
      `"articles": [{"title": "NAME", "pages": 1, "starts": 1}]`,
      "the article \"NAME\" can't start before page 2",
    ),
    (
      `"articles": [{"title": "NAME", "pages": 4}]`,
      "the article \"NAME\" runs past the last page, which is 4",
    ),
    (
      `"articles": [{"title": "NAME", "pages": 1}, {"title": "A", "kind": "NAME\u05b0", "pages": 1}], `
        + `"ads": [{"advertiser": "A", "preferred": [{"facing": "NAME\u05b8"}]}]`,
      "\"NAME\" is one article's title and another's kind",
    ),
    (
      `"articles": [{"title": "NAME", "pages": 1, "required": [{"page": 5}]}, `
        + `{"title": "A", "pages": 1, "required": ["color"]}]`,
      "the article \"NAME\" is required to open on page 5 (there's no such page), "
        + "but is pencilled on 2",
    ),
  )

  source = `{"title": "T", "sheets": [{"pages": 4}], ` + fields.replace("NAME", `תנ\"ך`) + "}"
  expect_refusal(source, complaint.replace("NAME", `תנ"ך`))
}

test "if the old module breaks a rule, no plan is printed and it exits with 1" with scenarios {
  source = `{"title": "T", "sheets": [{"pages": 4}], "ads": [{"advertiser": "A", "color": true}]}`
  OldModule.first_gaps.answer_next([:cover, :ad(0), :filler, :filler])
  expect run_with(source) == CommandResult {
    exit_code: 1,
    stderr: "flatplan: the old module failed: a color advertisement is on a black-and-white page\n",
  }
}

// Returns the names that a line has between isolate marks. It expects that the marks are paired,
// that there's no Hebrew or Arabic outside them, and that nothing else could steer a terminal.
fn isolated_names(line: Str) -> List<Text> {
  var found = List<Text>(), is_inside = false
  for char in line.chars {
    if char is '\u{2068}' | '\u{2069}' {
      expect is_inside == (char == '\u{2069}')
      is_inside = not is_inside
      if is_inside { found.push("") }
    } else {
      expect not char.is_unsafe_to_print()
      expect is_inside or char is not '\u{590}'..='\u{6ff}'
      if is_inside { found[found.size - 1].push_char(char) }
    }
  }

  expect not is_inside
  found
}

// It has a name in every place that one is printed. Some are too long for the drawing, some mix
// directions, and some have an escape, a line break or direction marks of their own.
const hebrew: Str = `
  {"title": "מרפסת\u001b\u202e", "sheets": [{"pages": 8}],
    "articles": [
      {"title": "שירים\nחדשים מן העיר הלבנה", "kind": "שי\u0007רה", "pages": 6}
    ],
    "ads": [
      {"advertiser": "Cafe\u2069 דקל", "contracted": [{"facing": "שירה"}],
        "preferred": [{"facing": "ראיון\u2066"}]},
      {"advertiser": "مقهى", "color": true, "contracted": ["back_cover"]}
    ]}
  `

test "every right-to-left name is isolated, wherever it's printed" with scenarios {
  var in_lists = List<Text>(), in_drawings = Set<Text>()
  for line in run_with(hebrew).stdout.lines() {
    found = isolated_names(line)
    if line.contains("│") {
      in_drawings.extend(found)
    } else if not found.is_empty() {
      in_lists.push(found.join(" / "))
    }
  }

  expect in_drawings.has_all(Set.of(["מרפסת", "1/6 שירה", "שירים חדשים מן…", "Cafe דקל"]))
  expect in_lists == [
    "מרפסת",
    "مقهى",
    "Cafe דקל / שירה",
    "مقهى",
    "Cafe דקל / ראיון",
    "مقهى",
    "مقهى",
    "Cafe דקל / ראיון",
    "שירים חדשים מן העיר הלבנה",
  ]
}
