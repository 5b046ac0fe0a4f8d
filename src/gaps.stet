// Finds the gaps that a plan has for the advertisements that it leaves out, and fills them.
import ./plan { Plan, are_rivals, faces_competitor }
import ./problem { Problem }
import ./slide
import ./spreads { spread_of }
import ./standby { only_fills }

// No booked advertisement is left out while a page that suits it has filler or a standby one.
pub spec fn wastes_no_page(plan: Plan) -> Bool {
  every ad, _ in plan.issue.ads {
    plan.pages.has(:ad(ad)) or every at, content in plan.pages {
      if content is :filler | :standby(_) { not suits(plan, ad, at) }
    }
  }
}

// The page has color if that's needed, and faces no competitor.
spec fn suits(plan: Plan, ad: Size, at: Int) -> Bool {
  require ad < plan.issue.ads.size

  (plan.is_color.get(at) == true or not plan.issue.ads[ad].color)
    and every other, content in plan.pages {
      if other != at and spread_of(other + 1) == spread_of(at + 1) {
        not are_rivals(plan.issue, :ad(ad), content)
      }
    }
}

// Returns each advertisement that's left out, with each page that could be given to it.
fn wasted(plan: Plan) -> List<(Size, Int)> {
  claim result.is_empty() == wastes_no_page(plan)

  var found = List<(Size, Int)>()
  for ad, booked in plan.issue.ads {
    if plan.pages.has(:ad(ad)) { continue }
    for at, content in plan.pages {
      if content is :filler | :standby(_)
          and (plan.is_color[at] or not booked.color)
          and not faces_competitor(plan.issue, plan.pages, at + 1, :ad(ad)) {
        found.push((ad, at + 1))
      }
    }
  }

  found
}

// An unfinished search may leave an advertisement out and a page that suits it spare. This gives it
// the page, and slides the pages together again, which may free one for another.
pub fn fill_gaps(problem: Problem, take plan: Plan) -> Plan {
  claim if succeeds {
    result.issue == old plan.issue and result.is_color == old plan.is_color
  }

  claim if succeeds { wastes_no_page(result) }

  loop {
    (ad, page) = wasted(plan).min_by(((left_out, gap)) => {
      problem.placement_among(plan.pages, left_out, gap).price - problem.price(left_out, none)
    }) else return plan

    var pages = copy plan.pages
    pages[page - 1] = :ad(ad)
    plan = Plan.checked(plan.issue, plan.is_color, slide.tidiest_layout(problem, pages).pages)
  }
}

pub proof fn standby_wastes_no_page(filled: Plan, plan: Plan) {
  require only_fills(filled, plan) and wastes_no_page(plan)

  claim wastes_no_page(filled)
}
