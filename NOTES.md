# Notes

## Rules that must always hold
These bind both plans, so that either could go to the printer.

1. Every page is accounted for: it holds the front cover, one page of an article, one advertisement
   (booked or standby), or filler. No page of an article is lost or printed twice, and no advertisement
   runs twice.
2. Each article's pages stay in reading order, and the articles stay in the editor's order.
3. A color advertisement only ever lands on a page that's printed in color.
4. Competing advertisers never share a spread, booked or standby, however their names are pointed, and
   whichever quotes, dashes and spaces they're typed with. In an accepted file, every group of
   competitors has two advertisers to keep apart.
5. No printed plan breaks an article's required condition, even when the tries run out.
6. A contracted position, an advertiser's preference or an article's preference is listed as unmet
   exactly when the plan doesn't meet it. An advertisement is listed exactly when it has no page: as
   left out if it's booked, and as unused if it's on standby.
7. A promise to face a kind of article that the issue has is only called honored opposite an article
   of that kind.
8. No plan leaves a booked advertisement out while a page that suits it holds filler or a standby
   advertisement. A page suits it if it has color where that's needed, and faces no competitor.
9. Standby advertisements never move an article or a booked advertisement, or change what's listed as
   unmet.
10. The new plan is never worse than the old module's. When the last line says that no plan does
    better, none that keeps the requirements does.
11. With the same tries, a file's plan is never worse, by advertisements left out and then contracts
    unmet, than it would be with all of the preferences deleted. Nor does it leave more advertisements
    out than it would with all of the contracts deleted too.

## Other rules
These are the ones that neither SPEC.md nor README.md gives.

### Positions and conditions
- A position or a condition that's repeated within a list counts once, where it's first written. A
  position that's in both of an advertisement's lists counts as a contract and as a preference.
- A condition counts as one, however many pages miss it. It asks no more than it says, so an article may
  be interrupted to keep it in color.
- A promise or a preference that's impossible, such as one of a page or an article that the issue lacks,
  isn't an error. It's listed as unmet, as are all the positions of an advertisement that's left out.
- Facing an article means facing any one of its pages. Either page of the center spread meets that
  position, and the inside front cover is in the front half.

### Laying out the pages
- Articles may be on the inside covers and the back cover. A page that nothing needs is filler.
- An advertiser may face its own advertisement.
- An advertisement or filler may interrupt an article that isn't required to be unbroken. Among equally
  good plans, the search leans toward fewer pages inside articles, and then smaller shifts. To that end
  it may trade one article preference for another, so long as the plan ranks no worse.
- A standby advertisement inside an article breaks it, just as the filler did. It never stands in for
  its advertiser's booked advertisement, or meets a position that was promised to that one.
- The same file and the same number of tries always give the same plan.

### Names
- A prime, a backtick and a lone acute accent count as quotes, and a minus sign as a dash. Control
  characters are dropped. Accents in scripts other than Hebrew make different names.
- Every Hebrew mark that sits on a letter is ignored, with dagesh, the shin and sin dots and the
  Masoretic dots among them. A single character for a pointed letter, such as U+FB2A, matches the bare
  letter. A name with nothing but such marks is blank, and is refused.
- An advertiser's first spelling is looked for among the booked advertisements, and then the standby.

### What's printed
- The list of article preferences unmet goes by article, and then as written. It's only printed if some
  article has a condition of either sort, and then the last line speaks of the requirements.
- Names in any right-to-left script are printed between Unicode isolate marks in the drawings and
  lists, so that a terminal doesn't swap two pages. An error message has just one name, and puts it in
  quotes.
- Only one mistake in a file is reported. The last to be looked for are a group with too few
  advertisers, then an unclear name to face, and then a requirement that's unmet as pencilled. Groups
  go in order, names by advertisement with contracts before preferences, and requirements by article
  and then as written.
