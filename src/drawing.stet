// Draws a plan as its open spreads, which run from right to left as the magazine does.
import unicode
import ./names
import ./plan { Plan }

const spreads_per_row = 2
const label_width = 15
const page_width = label_width + 4
const page_height = 4

// A color page has a double border.
table Border | top: (Str, Str) | bottom: (Str, Str) | across: Char | side: Str {
  single     | ("┌", "┐")      | ("└", "┘")         | '─'          | "│"
  double     | ("╔", "╗")      | ("╚", "╝")         | '═'          | "║"
}

pub fn spreads(plan: Plan) -> Text {
  // Spread n has page 2n on the right and 2n + 1 on the left. The covers each lack one of them.
  spread_count = plan.pages.size / 2 + 1
  var drawing = ""
  for first in 0..spread_count by spreads_per_row {
    var lines: List<Text> = List.filled(page_height, "")
    for spread in reverse first..first + spreads_per_row {
      (left, right) = (page_box(plan, 2 * spread + 1), page_box(plan, 2 * spread))
      for at, edit line in lines { line.add("{left[at]}{right[at]}   ") }
    }

    for line in lines { drawing.add("{line.trim_end()}\n") }
  }

  drawing
}

// Returns the lines of one page, which are blank if the magazine has no such page.
fn page_box(plan: Plan, page: Int) -> List<Text> {
  if not (1 <= page <= plan.pages.size) { return List.filled(page_height, " ".repeat(page_width)) }

  (heading, detail) = labels(plan, page)
  border: Border = if plan.is_color[page - 1] { :double } else { :single }
  [
    "{border.top.0}{unicode.center(" {page} ", page_width - 2, border.across)}{border.top.1}",
    "{border.side} {fitted(heading)} {border.side}",
    "{border.side} {fitted(detail)} {border.side}",
    "{border.bottom.0}{unicode.pad_end("", page_width - 2, border.across)}{border.bottom.1}",
  ]
}

fn labels(plan: Plan, page: Int) -> (Text, Text) {
  match plan.pages[page - 1] {
    :cover => ("COVER", plan.issue.title)
    :filler => ("(filler)", "")
    :ad(index) => {
      ad = plan.issue.ads[index]
      ("AD {index + 1}{if ad.color { ", color" } else { "" }}", ad.advertiser)
    }
    :standby(entry) => ("STANDBY {entry + 1}", plan.issue.standby[entry])
    :article(shown) => {
      article = plan.issue.articles[shown.article]
      kind: Text = article.kind else "article"
      ("{shown.part + 1}/{article.pages} {kind}", article.title)
    }
  }
}

fn fitted(label: Str) -> Text {
  unicode.pad_end(names.isolated(unicode.truncate(label, label_width)), label_width)
}
