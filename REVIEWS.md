# Reviews

## 2027-01-07, at 21ce458
One bug, in matching names. None was found in the search, the conditions or the standby list.

### Bug: angle quotation marks put competitors on one spread, with no warning
    {"title": "T", "sheets": [{"pages": 4}],
     "ads": [{"advertiser": "Rimon"}, {"advertiser": "Cafe «Dekel»"}, {"advertiser": "Cafe “Dekel”"}],
     "competitors": [["Rimon", "Cafe “Dekel”"]]}

**The right answer.** README.md and NOTES.md say that names that differ only in the style of their
quotes are the same name, and « » is the usual style in Russian, Arabic and French. So ads 2 and 3 are
one advertiser's, and neither may face Rimon. The new plan should have them on pages 2 and 3, and Rimon
on 4, as it does when ad 2 is written `Cafe „Dekel“`.

**What it did.** Both plans put Rimon on page 2 and `Cafe «Dekel»` opposite on page 3. It listed nothing
as unmet, said that no plan does better, and exited with 0. `‹Dekel›` and `‘Dekel’` do the same.

Titles are hit too. An advertisement that's contracted to face `On “Ulysses”`, and is opposite the
article `On «Ulysses»`, is listed as unmet with "there's no such article".

### For the owner to decide
These look deliberate, but each could hurt a user. All were tried.
- **Another spelling may face a competitor, with no warning.** That holds for a vav or a yod that comes
  and goes with the points, and for a typing slip on standby: with Tavor and Carmel booked as
  competitors, standby `Karmel` goes opposite Tavor. It also holds for single against double quotes,
  as with `Cafe ‘Dekel’` for ad 2 above, though a reader may take that for a style of quotes.
- **A standby entry can hide a misspelled booking.** Book `Tavor` and `Karmel`, with the competitors
  `["Tavor", "Carmel"]`, and the file is refused. Add `"standby": ["Carmel"]` and it's accepted, with
  the two booked banks facing each other. This bears on the second question in NOTES.md.
- **A standby entry can be unused while filler remains, and no reason is given.** In 4 pages, with
  Tavor and Carmel booked as competitors, standby `Carmel` is unused and page 3 stays filler. This is
  the first question in NOTES.md.
- **A title passes for a kind that the issue lacks.** In an issue with no reviews, a contract to face
  `review` counts as honored opposite an editorial that's titled "Review".
- **Raising `--tries`, as the last line advises, can give a worse plan.** Of 48 crowded 84-page issues
  whose search didn't finish, 10 did worse with 6,000 tries than with 5,000. One of those broke another
  contract. README.md warns of that, but the output doesn't.

### What was tried, and held
- 6,000 random issues of 4 to 32 pages, with up to 7 advertisements, conditions, overlapping groups of
  competitors, standby lists, and from 0 to 5,000 tries. A separate checker read the drawings back, and
  agreed on color, order, competitors, requirements, standby and the counts of what's unmet. A separate
  exact solver agreed with every "No plan does better".
- 600 issues of 16 pages with eight competitors. The 56 unfinished searches still had the best plan.
- 600 issues of 32 to 84 pages, with and without their preferences. No preference cost a contract or an
  advertisement's page.
- 24 issues of 84 to 388 pages, whose plans were all sound. With 100 advertisements, 388 pages took 8 to
  94 seconds, four at a time. The slowest had nine in ten of its promises about facing an article.
- 60,000 names with control characters, marks and odd scripts, a name of 100,000 letters, and about 25
  pairs of spellings.
- Files that were empty, cut short, doubled, in other encodings or behind a link, repeated fields, huge
  numbers, a full disk, and another pageplan.py in the working folder.
- The owner's 23 cases, which all gave the expected output and exit code.

## 2027-01-08, at 523d637
Three bugs. This review looked where the last one didn't: at issues where many advertisers want to face
the same kind of article, at memory, at ties and closing up, and at how the command is started. The bug
with angle quotes is still open.

### Bug 1: preferences to face a review cost pages and contracts, in an issue with room for everything
This writes 48 pages with 36 of reviews and ten advertisements, and no competitors or conditions.

    python3 -c 'import json; print(json.dumps({"title": "T",
      "sheets": [{"pages": 32, "color": "outer"}, {"pages": 16, "color": "outer"}],
      "articles": [{"title": f"R{n}", "kind": "review", "pages": 3} for n in range(1, 13)],
      "ads": [{"advertiser": f"P{n}", "color": True, "contracted": [],
               "preferred": [{"facing": "review"}]} for n in range(1, 11)]}))'

For a second case, give each advertisement its own page, by `"contracted": [{"page": 4 * n}]`.

**The right answer.** In both cases, the advertisements on pages 4, 8, 12 and so on to 40 leave nothing
unmet. The program prints that plan at once for the second case if the preferences are deleted. NOTES.md
ranks a page and a contract above any preference, so adding preferences should cost neither.

**What it did.** In the first case, the new plan left Ad 3 out of the issue, while page 48, a color page
that faces nothing, was filler. In the second, it broke two contracts for pages that nothing else wanted:

    Ad 1 (P1) wanted page 4, but is on page 17
    Ad 2 (P2) wanted page 8, but is on page 44

Both runs did warn that the tries had run out, and the owner has accepted unfinished searches. But
README.md expects those in an issue that's heavily oversold or full of competitors, and no desk would
drop a booked advertisement while a page that suits it is empty.

**How far it goes.** `--tries 50000` mends the first case. With just its first sheet and seven reviews,
two advertisements are left out by default, and one with 50,000 tries, though all ten fit. It also shows
in mixed issues, with most advertisements in color and three in five promises about facing an article.
Deleting the advertisers' preferences saved a contract or a page in 120 of 400 such issues of 84 pages
(a page in 31 of them), and in 7 of 400 of 48 pages.

### Bug 2: the spaces around a dash put competitors on one spread, with no warning
    {"title": "T", "sheets": [{"pages": 4}],
     "ads": [{"advertiser": "Rimon"}, {"advertiser": "Dekel—Haifa"}, {"advertiser": "Dekel – Haifa"}],
     "competitors": [["Rimon", "Dekel – Haifa"]]}

**The right answer.** README.md and NOTES.md say that extra spaces and the style of dashes don't make
another name, and these are the two usual ways to set one dash. So ads 2 and 3 are one advertiser's, and
neither may face Rimon.

**What it did.** Both plans put Rimon on page 2 and `Dekel—Haifa` on page 3, with nothing listed as unmet.
`Tel-Aviv` and `Tel - Aviv` do the same.

### Bug 3: a thick issue takes more than 9 GB of memory
    python3 -c 'import json; print(json.dumps({"title": "T",
      "sheets": [{"pages": 4}] + [{"pages": 16}] * 24,
      "articles": [{"title": f"R{n}", "kind": "review", "pages": 2} for n in range(144)],
      "ads": [{"advertiser": f"P{n}", "preferred": [{"facing": "review"}]} for n in range(96)]}))'

**The right answer.** A plan, on an ordinary computer. README.md gives about 45 seconds for 388 pages,
and names no need for memory. Everything fits, and without the preferences it takes 0.1 seconds.

**What it did.** It had 9 GB resident after 16 seconds, and had printed nothing, so it was stopped there.
The same shape takes 2 GB for 260 pages, and 1 GB for 196. That shape is extreme, but 388 pages still take
1 GB when only a third of the articles are reviews and half of the advertisers want to face one.

### For the owner to decide
- **A tie can shift an article, and break a contract that the old plan kept.** Pencil a one-page review
  on page 3 of 20. Book A and then B, both contracted to face it, with B also preferring a left page. The
  new plan moves the review to page 4, opposite B, and breaks A's contract. Just moving B to page 5 ranks
  the same. Two of 4,000 random issues shifted articles where none had to move.
- **More tries can be slower even when the search finishes.** The first case of bug 1 has nothing unmet
  after 1 second with 50,000 tries, and only after 83 seconds with 5,000,000.
- **A maqaf doesn't match a space.** So `תל־אביב` may face a competitor of `תל אביב`, with no warning.
- **An article with no kind is drawn as `1/3 article`, but can't be faced by that word.** A contract to
  face `article` is unmet, with "there's no such article".
- **A missing main.foreign exits with 2,** which README.md keeps for a mistake in the command or the file.
  Renaming the program to flatplan does the same, since it then looks for flatplan.foreign.

### What was tried, and held
- 4,000 random issues of 8 to 24 pages, half of them with conditions, against a separate exact model. No
  layout with the advertisements in the same order ranked better, or tied with fewer pages inside
  articles. The old plan was kept in every tie. The color pages, the list of shifts and the pages named
  in the unmet lists were right.
- 1,800 mixed issues of 48 to 132 pages, each built from a plan that meets everything, with its articles
  then pencilled elsewhere. All came out with nothing unmet.
- 3,200 issues of 32 to 84 pages, with two in five advertisements in color. No promise or preference cost
  an advertisement its page.
- About 60 odd shapes of JSON, such as two positions in one object, `{"back_cover": false}`, nulls and
  fractions. Each was refused or read rightly.
- The edges of `--tries`, input from a pipe, the program piped into itself, closed streams, Hebrew and
  non-UTF-8 file names, starting it through a link or from another folder, an empty environment, and
  misleading PYTHONPATH and PYTHONHOME.
