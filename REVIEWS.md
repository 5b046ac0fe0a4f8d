# Reviews

## 2027-01-07, at 21ce458
One bug, in matching names. None was found in the search, the conditions or the standby list.

### Bug: angle quotation marks put competitors on one spread, with no warning
    {"title": "T", "sheets": [{"pages": 4}],
     "ads": [{"advertiser": "Rimon"}, {"advertiser": "Cafe «Dekel»"}, {"advertiser": "Cafe “Dekel”"}],
     "competitors": [["Rimon", "Cafe “Dekel”"]]}

**The right answer.** README.md and NOTES.md say that names that differ only in the style of their
quotes are the same name, and « » is the usual style in Russian, Arabic and French. So ads 2 and 3 are
one advertiser's, and neither may face Rimon. The new plan should have them on pages 2 and 3, and Rimon
on 4, as it does when ad 2 is written `Cafe „Dekel“`.

**What it did.** Both plans put Rimon on page 2 and `Cafe «Dekel»` opposite on page 3. It listed nothing
as unmet, said that no plan does better, and exited with 0. `‹Dekel›` and `‘Dekel’` do the same.

Titles are hit too. An advertisement that's contracted to face `On “Ulysses”`, and is opposite the
article `On «Ulysses»`, is listed as unmet with "there's no such article".

### For the owner to decide
These look deliberate, but each could hurt a user. All were tried.
- **Another spelling may face a competitor, with no warning.** That holds for a vav or a yod that comes
  and goes with the points, and for a typing slip on standby: with Tavor and Carmel booked as
  competitors, standby `Karmel` goes opposite Tavor. It also holds for single against double quotes,
  as with `Cafe ‘Dekel’` for ad 2 above, though a reader may take that for a style of quotes.
- **A standby entry can hide a misspelled booking.** Book `Tavor` and `Karmel`, with the competitors
  `["Tavor", "Carmel"]`, and the file is refused. Add `"standby": ["Carmel"]` and it's accepted, with
  the two booked banks facing each other. This bears on the second question in NOTES.md.
- **A standby entry can be unused while filler remains, and no reason is given.** In 4 pages, with
  Tavor and Carmel booked as competitors, standby `Carmel` is unused and page 3 stays filler. This is
  the first question in NOTES.md.
- **A title passes for a kind that the issue lacks.** In an issue with no reviews, a contract to face
  `review` counts as honored opposite an editorial that's titled "Review".
- **Raising `--tries`, as the last line advises, can give a worse plan.** Of 48 crowded 84-page issues
  whose search didn't finish, 10 did worse with 6,000 tries than with 5,000. One of those broke another
  contract. README.md warns of that, but the output doesn't.

### What was tried, and held
- 6,000 random issues of 4 to 32 pages, with up to 7 advertisements, conditions, overlapping groups of
  competitors, standby lists, and from 0 to 5,000 tries. A separate checker read the drawings back, and
  agreed on color, order, competitors, requirements, standby and the counts of what's unmet. A separate
  exact solver agreed with every "No plan does better".
- 600 issues of 16 pages with eight competitors. The 56 unfinished searches still had the best plan.
- 600 issues of 32 to 84 pages, with and without their preferences. No preference cost a contract or an
  advertisement's page.
- 24 issues of 84 to 388 pages, whose plans were all sound. With 100 advertisements, 388 pages took 8 to
  94 seconds, four at a time. The slowest had nine in ten of its promises about facing an article.
- 60,000 names with control characters, marks and odd scripts, a name of 100,000 letters, and about 25
  pairs of spellings.
- Files that were empty, cut short, doubled, in other encodings or behind a link, repeated fields, huge
  numbers, a full disk, and another pageplan.py in the working folder.
- The owner's 23 cases, which all gave the expected output and exit code.
