# flatplan

flatplan arranges articles and advertisements across the spreads of a magazine that reads from right to
left, and prints only some of its folded sheets in color. You describe one issue in a JSON file. The
program makes two plans for it, draws both, and lists what each leaves unmet.

- **The old plan** comes from a Python module, legacy/pageplan.py. It works out the color pages, and
  drops each advertisement into the first gap that suits its color and its competitors. It ignores the
  positions that were promised, and moves no article.
- **The new plan** keeps that color map. It searches for a way to keep the promises, and shifts articles
  to make them possible, and to give the articles what the editor asked for.

## What makes a plan better
Both plans keep the articles in order, put color advertisements on color pages, keep competitors off each
other's spreads, and meet every condition that an article requires. Of two such plans, the better one has:

1. fewer advertisements left out, or if that's a tie,
2. fewer contracted positions unmet, then
3. fewer of the articles' preferences unmet, and then
4. fewer of the advertisers' preferences unmet.

So the new plan may break contracts, even many of them, to get one more advertisement a page. If no plan
is better than the old one, the new plan is the same.

## Running it
Building needs Stet, Python 3.11 or later and a C compiler. It writes the program, tmp/main, and a folder,
tmp/main.foreign, that has to stay beside it.

    stet build
    tmp/main examples/spring.json

That prints the following. The pages run from right to left, and a color page has a double border.

    Spring: 8 pages
    Color pages (in a double border): 1-2, 7-8

    THE OLD PLAN: first gaps

    ┌─────── 3 ───────┐╔═══════ 2 ═══════╗   ╔═══════ 1 ═══════╗
    │ 2/2 article     │║ 1/2 article     ║   ║ COVER           ║
    │ White City      │║ White City      ║   ║ Spring          ║
    └─────────────────┘╚═════════════════╝   ╚═════════════════╝
    ╔═══════ 7 ═══════╗┌─────── 6 ───────┐   ┌─────── 5 ───────┐┌─────── 4 ───────┐
    ║ AD 1, color     ║│ STANDBY 1       │   │ 2/2 review      ││ 1/2 review      │
    ║ Bank Tavor      ║│ Subscribe Now   │   │ Three Novels    ││ Three Novels    │
    ╚═════════════════╝└─────────────────┘   └─────────────────┘└─────────────────┘
                                                                ╔═══════ 8 ═══════╗
                                                                ║ AD 2            ║
                                                                ║ Bank Carmel     ║
                                                                ╚═════════════════╝

    Advertisements left out: none
    Standby advertisements unused: 1
      Standby 2 (Alon Books)
    Contracted positions unmet: 1
      Ad 1 (Bank Tavor) wanted the back cover, but is on page 7
    Article preferences unmet: 1
      White City wanted to be in color, but is on 2-3
    Preferences unmet: 1
      Ad 2 (Bank Carmel) wanted to face "review", but is on page 8

    THE NEW PLAN: promised positions

    ┌─────── 3 ───────┐╔═══════ 2 ═══════╗   ╔═══════ 1 ═══════╗
    │ 2/2 article     │║ 1/2 article     ║   ║ COVER           ║
    │ White City      │║ White City      ║   ║ Spring          ║
    └─────────────────┘╚═════════════════╝   ╚═════════════════╝
    ╔═══════ 7 ═══════╗┌─────── 6 ───────┐   ┌─────── 5 ───────┐┌─────── 4 ───────┐
    ║ STANDBY 1       ║│ 2/2 review      │   │ 1/2 review      ││ AD 2            │
    ║ Subscribe Now   ║│ Three Novels    │   │ Three Novels    ││ Bank Carmel     │
    ╚═════════════════╝└─────────────────┘   └─────────────────┘└─────────────────┘
                                                                ╔═══════ 8 ═══════╗
                                                                ║ AD 1, color     ║
                                                                ║ Bank Tavor      ║
                                                                ╚═════════════════╝

    Advertisements left out: none
    Standby advertisements unused: 1
      Standby 2 (Alon Books)
    Contracted positions unmet: none
    Article preferences unmet: 1
      White City wanted to be in color, but is on 2-3
    Preferences unmet: none
    Articles shifted: 1
      Three Novels: from 4-5 to 5-6

    No plan with this running order and these requirements does better.

Here the new plan gives Bank Tavor its back cover, and shifts the review so that Bank Carmel faces it. The
last line says whether the search finished. examples/winter.json is a larger issue, with Hebrew names.

The program exits with 0 when the plans are printed, even if something is unmet, and with 1 if planning or
printing fails. It exits with 2 for a mistake in the command or the file, and also if main.foreign is
missing. If you rename the program, rename that folder to match.

## The issue's file
This is examples/spring.json.

    {
      "title": "Spring",
      "sheets": [{"pages": 4, "color": "both"}, {"pages": 4}],
      "articles": [
        {"title": "White City", "pages": 2, "required": ["unbroken"], "preferred": ["color"]},
        {"title": "Three Novels", "kind": "review", "pages": 2, "starts": 4}
      ],
      "ads": [
        {"advertiser": "Bank Tavor", "color": true, "contracted": ["back_cover"]},
        {"advertiser": "Bank Carmel", "preferred": [{"facing": "review"}]}
      ],
      "standby": ["Subscribe Now", "Alon Books"],
      "competitors": [["Bank Tavor", "Bank Carmel"]]
    }

- **Sheets** are nested and stapled, outermost first, and fold into 4, 8, 16 or 32 pages. `color` names
  the sides that are printed in color: `neither` (the default), `outer`, `inner` or `both`.
- **Articles** are in running order. `starts` is the page where the editor pencilled one, if it isn't
  right after the one before. Page 1 is the front cover. An article's `required` and `preferred`
  conditions are any of `color` (on all of its pages), `unbroken` (no advertisement or filler between
  its pages), `full_spread` (its first two pages face each other), and `left_page`, `right_page` and
  `{"page": 7}`, which are about its first page. A requirement holds in both plans, whatever it costs
  the advertisers, so the file is refused unless it's met as pencilled. Each plan lists the preferences
  that it leaves unmet.
- **Ads** take a page each, and are numbered in the file's order. Their `contracted` and `preferred`
  positions are any of `back_cover`, `inside_front_cover`, `inside_back_cover`, `center_spread`,
  `front_half`, `left_page`, `right_page`, `{"page": 7}`, and `{"facing": "review"}`, which takes an
  article's kind or its title. It's refused if it's one article's kind and also the title of another
  that isn't of that kind, as with an editorial titled "Review" in an issue that has reviews. An
  article with no kind is drawn as `article`, but can't be faced by that word, so use its title.
- **Standby** names the advertiser of each black-and-white page that may replace filler. Once a plan is
  otherwise finished, each entry in turn takes the lowest filler page that doesn't face a competitor.
  Each plan lists those that got no page as unused, which makes it no worse.
- **Competitors** are groups of advertisers, booked or on standby, who must not share a spread. A group
  is refused unless it has two different advertisers, once spellings are matched. It may repeat a name.

A file is also refused for an unknown field, for articles that overlap or don't fit as pencilled, and for
a competitor who has no advertisement, since that's probably a misspelling. A standby entry counts as an
advertisement there, so it can keep a misspelled booking from being refused. If `Tavor` and `Karmel` are
booked, the competitors `["Tavor", "Carmel"]` are refused. With `Carmel` on standby they're accepted, and
the two booked banks may face each other.

### How names are matched
Advertisers, booked or on standby, titles and kinds match whatever their case, extra spaces, invisible
marks, or Hebrew points and cantillation marks. Each is shown as it was first spelled.
- **Quotes.** All quotation marks and apostrophes match one another, single or double, with `« »`, `‹ ›`,
  geresh and gershayim among them. Several in a row count as one, and spaces beside one don't count. So
  `Cafe « Dekel »` is `Cafe ‘Dekel’`, but not `Cafe Dekel`.
- **Dashes.** Between two other characters, any run of dashes and spaces counts as one space, and a maqaf
  is a dash. So `Tel-Aviv` is `Tel – Aviv` and `Tel Aviv`, but not `TelAviv`. A dash at either end is part
  of the name, whatever its style, and so is a space between it and the rest. So `—Dekel` is `-Dekel`, but
  `—Dekel`, `– Dekel` and `Dekel` are three names. A poem may be titled `—`.

Any other punctuation makes another name, and so do different letters. That includes a vav or a yod
that's only written when the name has no points. The program doesn't guess at misspellings, so an
advertiser who's spelled another way may face a competitor with no warning.

## When the search runs out of tries
The search has 5,000 tries by default. It may run out of them in a heavily oversold issue, or even in a
small one that's full of competitors or of promises to face an article. It then prints the best plan that
it found, and the last line warns of that. `--tries 50000` looks ten times as long. More tries can give a
worse plan if the search still doesn't finish, so keep the better of two runs.

If the tries run out with an advertisement left out or a contract unmet, the issue is also planned with
its preferences deleted. If an advertisement is still left out, it's planned without its contracts too.
The search starts again from such a plan if it's better. So a run makes up to five searches, each with
all of the tries.

### Time and memory
By default, oversold trial issues of 84 pages took under a second, those of 196 pages up to 8 seconds, and
those of 388 up to 45. With 144 two-page reviews and 96 advertisements that each prefer to face one, 388
pages took 28 seconds and 83 MB of memory. With 97 reviews and 193 advertisements that are contracted to
face one, they took 110 seconds and 119 MB. The most that any trial took was 504 MB, for 388 pages with
conditions on every article and filler on a third of the pages.

With conditions on half of the articles, 84 pages and 21 advertisements take about a second at most.
The search finished in about nine in ten such trial issues, and in two in three of those where a third
of the advertisers also wanted to face a review. At 388 pages it usually runs out of tries.

## What's proved, checked and tested
The checks and proofs below begin after the file is read, and end before anything is printed. So they
all rely on three things that are only tested:
- Reading loses nothing from the file, such as a promise, a competitor or an advertisement's color.
- Two spellings of one name are matched. If that goes wrong, competitors can share a spread with no
  warning.
- The drawings, the lists and the last line show what was worked out, each for the right plan.

**Checked on every run.** Both plans go through a check before they're printed. It's proved that no
plan can skip the check, and that a plan passes exactly when it keeps these rules:
- Every page holds the cover, a page of an article, a booked or standby advertisement, or filler. Each
  page of each article is there exactly once, and no advertisement is there twice.
- The articles' pages are in reading order.
- A color advertisement is on a page that the old module named as a color page.
- Competitors, booked or on standby, don't share a spread.
- Every article's required conditions are met.

Each run also checks that the new plan is no worse than the old one. It's proved that this check
compares the true numbers of what each plan loses, in the order that's given at the top.

**Proved.**
- A contract, an advertiser's preference or an article's preference is listed as unmet exactly when the
  plan doesn't meet it. A booked advertisement is listed as left out exactly when it has no page. None
  of those lists has anything else, or anything twice.
- The new plan leaves no booked advertisement out while a page that suits it holds filler or a standby
  advertisement. A page suits it if it has color where that's needed, and faces no competitor.
- When the tries run out, the new plan is no worse, by advertisements left out and then contracts unmet,
  than the one that the same tries make from the same old plan with every preference deleted. For a
  finished search that follows from its having the best plan, which is only tested.
- Placing the standby advertisements changes no page but filler. It doesn't change which booked
  advertisements have a page, or which promises and conditions are met.
- No standby entry passes over a filler page, unless a competitor was already opposite it. Each is
  listed as unused, once and in order, exactly when it has no page.
- The list of shifted articles has an article exactly when any of its pages has moved.
- The last line says that no plan does better in just two cases: nothing is left out or unmet, or the
  search reports that it has ruled out every better plan. That the search is right about that is only
  tested.
- In an accepted file, every group of competitors has two different advertisers, and each of its names
  has an advertisement, booked or standby.
- A promise to face a kind of article, such as a review, is listed as unmet unless the advertisement is
  opposite one. The exception is an issue with no article of that kind, where one titled "Review" counts.

The compiler also checks that the search reads no clock, file or fresh random number.

**Only tested.** Tests, and no proof, show the following.
- The color map agrees with a model that folds and nests the sheets, and the old plan agrees with filling
  the gaps by hand.
- The old module, the search and placing the standby advertisements give plans that pass the check.
- The old module and the search make the same plans with a standby list as without one.
- The old plan leaves no advertisement out while a page that suits it is spare.
- A file has no more advertisements left out than it would with all of its promises deleted.
- The issue above with 144 reviews is planned within 2 GB, and three others of 388 pages are planned
  within 300 MB, with fewer tries.
- A finished search has the best plan. It's compared with every possible plan for issues of 8 and
  12 pages, and with an exact model for up to 48 pages and ten advertisements. Those issues have
  overlapping groups of competitors, and some of the searches are cut short at each of their stages.
  Issues with conditions are compared with every possible plan for 8 pages, and with the model for up
  to 36.
- The search usually finishes for 84 pages with conditions on half of the articles.
- A requirement gets a file refused just when the pencilled pages miss it.
- A hundred 16-page issues full of competitors get their best plan, finished or not. A rare one like them
  doesn't.
- The old plan is kept if none is better.
- Closing up articles makes no plan worse, and no plan with the advertisements in the same order has fewer
  pages inside articles. Beyond that, keeping them in one piece and shifting them little are best efforts.
- A sound file is accepted, and a faulty one is refused for the right mistake.
- Right-to-left names are printed between isolate marks, and the exit codes are as given above.

## Working on it
`stet prove --thorough` proves the claims, and `stet test --thorough --scripts` runs all of the tests.
NOTES.md has the rules that a change has to keep.

src/main.stet is the command. It reads the file with src/issue.stet, gets the old plan from
src/old_module.stet and the new one from src/planner.stet, and prints them with src/report.stet. The check
that every plan goes through is in src/plan.stet, and src/search.stet says how the search works.

A module's tests are beside it, in a .tests file of the same name. Those in src/end_to_end run the whole
command, and the scripts in test/ run the built program and the Python module.
