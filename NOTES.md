# Notes

## Open questions
- A dash only counts as a space between two other characters. At either end of a name it's kept, and so
  is a space after or before it, so `—Dekel`, `– Dekel` and `Dekel` are three advertisers. Should the first
  two be one?

## Rules that must always hold
1. Every page is accounted for: it holds the front cover, one page of an article, one advertisement
   (booked or standby), or filler. No page of an article is lost or printed twice, and no advertisement
   runs twice.
2. Each article's pages stay in reading order, and the articles stay in the editor's order.
3. A color advertisement only ever lands on a page that's printed in color.
4. Competing advertisers never share a spread, booked or standby, however their names are pointed, and
   whichever quotes, dashes and spaces they're typed with.
5. A contracted position is honored or reported as unmet, and so is a preference. An advertisement
   that gets no page is reported too.
6. The new plan is never worse than the old module's.
7. In an accepted file, every group of competitors has two advertisers to keep apart.
8. A promise to face a kind of article that the issue has is only called honored opposite an article
   of that kind.
9. No printed plan breaks an article's required condition, even when the tries run out.
10. An article's preference is listed as unmet exactly when the plan doesn't meet it.
11. When the last line says that no plan does better, none that keeps the requirements does.
12. Standby advertisements never move an article or a booked advertisement, or change what's listed as
    unmet.
13. In each plan, every standby advertisement is either on exactly one page or listed as unused.
14. No plan leaves a booked advertisement out while a page that suits it holds filler or a standby
    advertisement. A page suits it if it has color where that's needed, and faces no competitor.
15. Writing preferences into a file that has none never gives a plan that's worse by advertisements left
    out and then contracts unmet, whatever the tries.

## Other rules
- Every advertisement takes one whole page.
- An advertisement may interrupt an article that isn't required to be unbroken. The search looks for a
  way around that, unless it would cost a promise or a condition.
- The running order is fixed. Articles shift forward and back, and never change places.
- An article's required condition is kept even if that breaks a contract or leaves an advertisement out.
- A contract is broken before an advertisement is left out. The search wants the fewest advertisements
  left out, then the fewest contracted positions unmet, then the fewest article preferences unmet, and
  then the fewest advertisers' preferences unmet.
- A position that's written twice counts as one promise. One that's in both of an advertisement's
  lists counts as a contract and as a preference.
- A condition counts as one, however many pages miss it. A repeat within a list counts once, where it's
  first written. A condition asks no more than it says, so an article may be interrupted to keep it in
  color.
- A file whose pencilled pages don't meet a required condition is refused, since the old plan moves no
  article. A preferred condition that's impossible is just unmet.
- The list of article preferences unmet goes by article, and then as written. It's only printed if some
  article has a condition of either sort, and then the last line speaks of the requirements.
- The rules bind the old module too, so both plans could go to the printer. It knows about color and
  competitors, and it ignores positions.
- The folded sheets are nested and stapled, and not stacked and glued.
- A file never has more advertisements left out than it would with the same tries and with all of its
  contracts and preferences deleted.
- A search that doesn't finish prints the best plan it found, and the last line warns of it.
- There's no list of advertisers, and no guessing at misspellings.
- In a name, a prime, a backtick and a lone acute accent count as quotes, and a minus sign as a dash.
  Control characters are dropped. Different letters, and accents in other scripts, make different names.
- Every Hebrew mark that sits on a letter is ignored, with dagesh, the shin and sin dots and the
  Masoretic dots among them. A single character for a pointed letter, such as U+FB2A, matches the bare
  letter. A name with nothing but such marks is blank, and is refused.
- A competitor with no advertisement in the issue, booked or standby, is refused, since it's probably
  misspelled. So is an unknown field, and so are articles that overlap or don't fit as pencilled.
- An advertiser's first spelling is looked for among the booked advertisements, and then the standby.
- A filler page that one standby advertisement passes over, since it faces a competitor, is still open
  to later ones. An earlier one is never moved to make room.
- A standby advertisement inside an article breaks it, just as the filler did. It never stands in for
  its advertiser's booked advertisement, or meets a position that was promised to that one.
- Only one mistake in a file is reported. The last to be looked for are a group with too few
  advertisers, then an unclear name to face, and then a requirement that's unmet as pencilled. Groups
  go in order, names by advertisement with contracts before preferences, and requirements by article
  and then as written.
- An advertiser may face its own advertisement.
- A promise of a page or an article that the issue lacks isn't an error. It's reported as unmet.
- An advertisement that's left out has all of its positions reported as unmet.
- Facing an article means facing any one of its pages. Either page of the center spread meets that
  position, and the inside front cover is in the front half.
- Articles may be on the inside covers and the back cover. A page that nothing needs is filler.
- If the old plan is as good as any, the new plan is the same, and no article shifts.
- Among equally good plans, the search leans toward fewer pages inside articles, and then smaller
  shifts. No such plan that has the advertisements in the same order has fewer pages inside articles,
  but one with another order may. Filler is left inside an article if promises or conditions hold its
  pages apart.
- Closing up articles may trade one article preference for another, so long as the plan ranks no worse.
- The same file and the same number of tries always give the same plan. More tries take the search
  down other paths, so if it still doesn't finish, its plan may be worse than with fewer.
- Names in any right-to-left script are printed between Unicode isolate marks in the drawings and
  lists, so that a terminal doesn't swap two pages. An error message has just one name, and puts it in
  quotes.
