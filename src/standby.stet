// Puts the standby advertisements on the filler pages of a plan that's otherwise finished.
import ./issue { Issue }
import ./plan { Content, Plan, faces_competitor }

pub fn place_in(plan: Plan) -> Plan {
  require not plan.pages.any(content => content is :standby(_))

  var pages = copy plan.pages
  for entry, _ in plan.issue.standby {
    if first_open_page(plan.issue, pages, entry) is some(page) { pages[page - 1] = :standby(entry) }
  }

  Plan.checked(plan.issue, plan.is_color, pages) catch _ {
    panic("replacing filler that faces no competitor breaks no rule")
  }
}

// Competitors never share a spread, even if that leaves an entry unused and a page of filler.
fn first_open_page(issue: Issue, pages: [Content], entry: Size) -> Int? {
  for at, content in pages {
    if content is :filler and not faces_competitor(issue, pages, at + 1, :standby(entry)) {
      return at + 1
    }
  }

  none
}

// Returns the indexes of the entries that have no page.
pub fn unused(plan: Plan) -> List<Size> {
  var found = List<Size>()
  for entry, _ in plan.issue.standby {
    if not plan.pages.has(:standby(entry)) { found.push(entry) }
  }

  found
}
