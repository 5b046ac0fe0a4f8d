// Works out the best score that any plan of an issue can have, for the search to be tested against.
//
// It's written from the rules in README.md and NOTES.md, and calls none of the program's code. It
// covers every plan, a spread at a time. Two beginnings that have used the same advertisements and
// as many of the articles' pages, and have begun any unfinished article alike, can go on in the
// same ways, so it keeps only the better one.
import ./issue { Article, Condition, Issue, Position }
import ./promises { Score }

const nothing_lost = Score { left_out: 0, contracted: 0, article_preferred: 0, ad_preferred: 0 }

// An article's last page carries the count of the preferences that it misses.
type Filling = ad(Size) | article(index: Size, missed: Size) | filler

// The pages that an article has had so far.
data Begun { first: Int, count: Int = 0, is_all_color: Bool = true, has_full_spread: Bool = false }

// What the pages so far have used. `ads` has a bit for each advertisement.
data Used { ads: Int, article_pages: Size, begun: Begun? = none }

data Model {
  issue: Issue,
  is_color: List<Bool>,
  run: List<Size>,  // the article that each of the articles' pages belongs to
}

pub fn best_score(issue: Issue, is_color: [Bool]) -> Score {
  var model = Model { issue, is_color, run: [] }
  for index, article in issue.articles { model.run.grow_by(article.pages, index) }

  var best = Map.of_pairs([(Used { ads: 0, article_pages: 0 }, nothing_lost)])
  for right in 2..=is_color.size by 2 { best = model.add_spread(best, right) }

  var totals = List<Score>()
  for used, lost in best {
    var total = lost
    for index, ad in issue.ads {
      if (used.ads & (1 << index)) != 0 { continue }
      total = plus(total, Score {
        left_out: 1,
        contracted: ad.contracted.size,
        article_preferred: 0,
        ad_preferred: ad.preferred.size,
      })
    }

    totals.push(total)
  }

  totals.min() else panic("the articles always fit by themselves")
}

// Fills page `right` and the one after it in every way that the rules allow.
fn Model.add_spread(self, before: Map<Used, Score>, right: Int) -> Map<Used, Score> {
  var after = Map<Used, Score>()
  for used, lost in before {
    for (on_right, half_used) in @fillings(used, right) {
      for (on_left, all_used) in @fillings(half_used, right + 1) {
        if on_right is :ad(a) and on_left is :ad(b) and are_rivals(@issue, a, b) { continue }
        total =
          plus(lost, plus(@loss(on_right, right, on_left), @loss(on_left, right + 1, on_right)))
        if not (after.get(all_used) is some(known) and known <= total) { after[all_used] = total }
      }
    }
  }

  after
}

// Returns what a page could hold, while leaving room for the rest of the articles.
fn Model.fillings(self, used: Used, page: Int) -> List<(Filling, Used)> {
  if page > @is_color.size { return [(:filler, used)] }  // The back cover faces nothing.

  var found = List<(Filling, Used)>()
  if @next_article_page(used, page) is some(next) { found.push(next) }

  if @run.size - used.article_pages > @is_color.size - page { return found }
  found.push((:filler, used))
  for index, ad in @issue.ads {
    if (used.ads & (1 << index)) == 0 and (@is_color[page - 1] or not ad.color) {
      found.push((:ad(index), Used { ..used, ads: used.ads | (1 << index) }))
    }
  }

  found
}

// An article is judged on its last page, which it can't have unless its requirements are met.
fn Model.next_article_page(self, used: Used, page: Int) -> (Filling, Used)? {
  index = try @run.get(used.article_pages)
  article = @issue.articles[index]
  after = Used { ads: used.ads, article_pages: used.article_pages + 1 }
  if article.required.is_empty() and article.preferred.is_empty() {
    return (:article(index, 0), after)
  }

  var begun = used.begun else Begun { first: page }
  begun.count += 1
  if not @is_color[page - 1] { begun.is_all_color = false }
  if begun.count == 2 { begun.has_full_spread = begun.first / 2 == page / 2 }
  if begun.count < article.pages { return (:article(index, 0), Used { ..after, begun }) }

  if not article.required.all(it => begun.meets(it, page)) { return none }
  (:article(index, article.preferred.count(it => not begun.meets(it, page))), after)
}

fn Begun.meets(self, condition: Condition, last: Int) -> Bool {
  match condition {
    :color => @is_all_color
    :unbroken => last - @first + 1 == @count
    :full_spread => @has_full_spread
    :left_page => @first % 2 == 1
    :right_page => @first % 2 == 0
    :page(number) => @first == number
  }
}

fn Model.loss(self, filling: Filling, page: Int, across: Filling) -> Score {
  if filling is :article(_, missed) { return Score { ..nothing_lost, article_preferred: missed } }
  :ad(index) = filling else return nothing_lost
  ad = @issue.ads[index]
  Score {
    left_out: 0,
    contracted: ad.contracted.count(position => not @is_met(position, page, across)),
    article_preferred: 0,
    ad_preferred: ad.preferred.count(position => not @is_met(position, page, across)),
  }
}

fn Model.is_met(self, position: Position, page: Int, across: Filling) -> Bool {
  pages_after = @is_color.size - page
  match position {
    :back_cover => pages_after == 0
    :inside_back_cover => pages_after == 1
    :inside_front_cover => page == 2
    :center_spread => (pages_after - (page - 1)).abs() == 1
    :front_half => page <= pages_after
    :left_page => page % 2 == 1
    :right_page => page % 2 == 0
    :page(number) => page == number
    :facing(subject) => across is :article(faced, _)
      and (@issue.articles[faced].title == subject or @issue.articles[faced].kind == subject)
  }
}

pub fn are_rivals(issue: Issue, ad: Size, other: Size) -> Bool {
  both = [issue.ads[ad].advertiser[..], issue.ads[other].advertiser[..]]
  both[0] != both[1] and issue.competitors.any(group => both.all(name => group.has(name)))
}

fn plus(a: Score, b: Score) -> Score {
  Score {
    left_out: a.left_out + b.left_out,
    contracted: a.contracted + b.contracted,
    article_preferred: a.article_preferred + b.article_preferred,
    ad_preferred: a.ad_preferred + b.ad_preferred,
  }
}
