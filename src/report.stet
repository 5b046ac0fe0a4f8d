// Puts the two plans into words for the production desk.
import ./conditions { ArticlePreference }
import ./drawing
import ./issue { Issue, Position }
import ./names { isolated }
import ./plan { Plan }
import ./promises { Promise }
import ./search { Outcome }
import ./spreads { page_name, ranges }
import ./standby

pub fn comparison(old_plan: Plan, outcome: Outcome) -> Text {
  verdict = if outcome.is_finished and old_plan.issue.has_conditions() {
    "No plan with this running order and these requirements does better."
  } else if outcome.is_finished {
    "No plan with this running order does better by the advertisers."
  } else {
    "The search ran out of tries, so there may be a better plan. Raise --tries to look further."
  }

  header(old_plan)
    + section("THE OLD PLAN: first gaps", old_plan)
    + section("THE NEW PLAN: promised positions", outcome.plan)
    + titled_list("Articles shifted", shifts(old_plan, outcome.plan))
    + "\n{verdict}\n"
}

fn header(plan: Plan) -> Text {
  var color_pages = List<Int>()
  for at, is_color in plan.is_color {
    if is_color { color_pages.push(at + 1) }
  }

  listed: Text = if color_pages.is_empty() { "none" } else { ranges(color_pages) }
  "{isolated(plan.issue.title)}: {plan.pages.size} pages\nColor pages (in a double border): {listed}\n"
}

// Draws the plan with its standby advertisements, and lists all that it leaves unmet without them.
fn section(heading: Str, plan: Plan) -> Text {
  unmet = promises.unmet(plan)
  article_preferences: Text = if plan.issue.has_conditions() {
    lines = conditions.unmet_preferences(plan).map(it => preference_line(plan, it))
    titled_list("Article preferences unmet", lines)
  } else {
    ""
  }

  filled = standby.place_in(plan)
  unused_standby: Text = if plan.issue.standby.is_empty() {
    ""
  } else {
    lines = standby.unused(filled).map(entry => standby_name(plan.issue, entry))
    titled_list("Standby advertisements unused", lines)
  }

  "\n{heading}\n\n{drawing.spreads(filled)}\n"
    + titled_list("Advertisements left out", unmet.left_out.map(ad => ad_name(plan.issue, ad)))
    + unused_standby
    + titled_list("Contracted positions unmet", unmet.contracted.map(it => unmet_line(plan, it)))
    + article_preferences
    + titled_list("Preferences unmet", unmet.ad_preferred.map(it => unmet_line(plan, it)))
}

fn shifts(old_plan: Plan, new_plan: Plan) -> List<Text> {
  shifted_articles(old_plan, new_plan).map(index => {
    (from, to) = (old_plan.pages_of_article(index), new_plan.pages_of_article(index))
    "{isolated(old_plan.issue.articles[index].title)}: from {ranges(from)} to {ranges(to)}"
  })
}

// True if the article has left a page or come to one, whichever of its pages that is.
spec fn has_moved(old_plan: Plan, new_plan: Plan, article: Int) -> Bool {
  any page in 1..=old_plan.pages.size {
    old_plan.is_on_page(article, page) != new_plan.is_on_page(article, page)
  }
}

fn shifted_articles(old_plan: Plan, new_plan: Plan) -> List<Size> {
  require old_plan.pages.size == new_plan.pages.size
  claim result == range_list(0, old_plan.issue.articles.size)
    .filter(article => has_moved(old_plan, new_plan, article))

  var found = List<Size>()
  for article, _ in old_plan.issue.articles {
    invariant found == range_list(0, article).filter(it => has_moved(old_plan, new_plan, it))

    (from, to) = (old_plan.pages_of_article(article), new_plan.pages_of_article(article))
    prove every page in 1..=old_plan.pages.size {
      from.has(page) == old_plan.is_on_page(article, page)
    }

    prove every page in 1..=old_plan.pages.size {
      to.has(page) == new_plan.is_on_page(article, page)
    }

    prove if not has_moved(old_plan, new_plan, article) { from == to } by {
      filter_same(
        range_list(1, old_plan.pages.size + 1),
        page => old_plan.is_on_page(article, page),
        page => new_plan.is_on_page(article, page),
      )
    }

    if from != to { found.push(article) }
  }

  found
}

fn titled_list(title: Str, items: [Text]) -> Text {
  if items.is_empty() { return "{title}: none\n" }
  "{title}: {items.size}\n" + items.map(item => "  {item}\n").join("")
}

fn ad_name(issue: Issue, ad: Size) -> Text { "Ad {ad + 1} ({isolated(issue.ads[ad].advertiser)})" }

fn standby_name(issue: Issue, entry: Size) -> Text {
  "Standby {entry + 1} ({isolated(issue.standby[entry])})"
}

fn unmet_line(plan: Plan, promise: Promise) -> Text {
  outcome: Text = match promises.page_of(plan, promise.ad) {
    some(page) => "is on page {page}"
    none => "has no page"
  }

  "{ad_name(plan.issue, promise.ad)} wanted {wording(plan.issue, promise.position)}, but {outcome}"
}

fn preference_line(plan: Plan, preference: ArticlePreference) -> Text {
  title = isolated(plan.issue.articles[preference.article].title)
  wanted = conditions.wording(plan.issue, preference.condition)
  "{title} wanted {wanted}, but is on {ranges(plan.pages_of_article(preference.article))}"
}

fn wording(issue: Issue, position: Position) -> Text {
  match position {
    :back_cover => "the back cover"
    :inside_front_cover => "the inside front cover"
    :inside_back_cover => "the inside back cover"
    :center_spread => "the center spread"
    :front_half => "the front half"
    :left_page => "a left page"
    :right_page => "a right page"
    :page(number) => page_name(number, issue.page_count())
    :facing(subject) if issue.articles.any(article => article.is_called(subject)) =>
      "to face \"{isolated(subject)}\""
    :facing(subject) => "to face \"{isolated(subject)}\" (there's no such article)"
  }
}
