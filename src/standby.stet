// Puts the standby advertisements on the filler pages of a plan that's otherwise finished.
import ./issue { Issue }
import ./plan { Content, Plan, are_rivals, faces_competitor }
import ./spreads { spread_of }

// The plans are the same, except that some filler has become standby advertisements.
pub spec fn only_fills(filled: Plan, plan: Plan) -> Bool {
  filled.issue == plan.issue
    and filled.is_color == plan.is_color
    and filled.pages.size == plan.pages.size
    and every at, content in plan.pages {
      filled.pages[at] == content or (content is :filler and filled.pages[at] is :standby(_))
    }
}

// True if this page was still filler when the entry's turn came.
spec fn was_filler(content: Content, entry: Int) -> Bool {
  content is :filler or (content is :standby(placed) and placed >= entry)
}

// True if the entry is on this page or a lower one, unless the page was taken or faced a
// competitor.
spec fn had_its_turn(issue: Issue, pages: [Content], entry: Size, at: Int) -> Bool {
  require 0 <= at < pages.size

  not was_filler(pages[at], entry)
    or (any lower in 0..=at { pages[lower] == :standby(entry) })
    or any other in 0..pages.size {
      spread_of(other + 1) == spread_of(at + 1)
        and not was_filler(pages[other], entry)
        and are_rivals(issue, :standby(entry), pages[other])
    }
}

pub fn place_in(plan: Plan) -> Plan {
  require not plan.pages.any(content => content is :standby(_))
  claim only_fills(result, plan)
  claim every entry, _ in plan.issue.standby {
    every at in 0..result.pages.size { had_its_turn(plan.issue, result.pages, entry, at) }
  }

  var pages = copy plan.pages
  for entry, _ in plan.issue.standby {
    invariant pages.size == plan.pages.size
    invariant every at, content in plan.pages {
      pages[at] == content
        or (content is :filler and pages[at] is :standby(placed) and placed < entry)
    }

    invariant every earlier in 0..entry {
      every at in 0..pages.size { had_its_turn(plan.issue, pages, earlier, at) }
    }

    if first_open_page(plan.issue, pages, entry) is some(page) { pages[page - 1] = :standby(entry) }
  }

  Plan.checked(plan.issue, plan.is_color, pages) catch _ {
    panic("replacing filler that faces no competitor breaks no rule")
  }
}

// Competitors never share a spread, even if that leaves an entry unused and a page of filler.
fn first_open_page(issue: Issue, pages: [Content], entry: Size) -> Int? {
  for at, content in pages {
    if content is :filler and not faces_competitor(issue, pages, at + 1, :standby(entry)) {
      return at + 1
    }
  }

  none
}

// Returns the indexes of the entries that have no page.
pub fn unused(plan: Plan) -> List<Size> {
  // A Plan has no entry on two pages, so each is on exactly one, or else is listed once.
  claim result == range_list(0, plan.issue.standby.size)
    .filter(entry => not plan.pages.any(it => it is :standby(placed) and placed == entry))

  var found = List<Size>()
  for entry, _ in plan.issue.standby {
    if not plan.pages.has(:standby(entry)) { found.push(entry) }
  }

  found
}
