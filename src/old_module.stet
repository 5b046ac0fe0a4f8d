// Calls the old Python module, legacy/pageplan.py. old_module.py answers the port.
import glue
import ./conditions
import ./issue { Issue }
import ./names { Name }
import ./plan { Content, Plan }

pub data PressSheet { pages: Int, is_outer_color: Bool, is_inner_color: Bool }
pub data PencilledArticle { first_page: Int, pages: Int }
pub data Booking { advertiser: Text, is_color: Bool }

pub port OldModule {
  color_pages(sheets: [PressSheet]) readonly -> List<Int> fails glue.LibraryError

  first_gaps(
    page_count: Int,
    color_pages: [Int],
    articles: [PencilledArticle],
    ads: [Booking],
    competitors: [List<Name>],
  ) readonly -> List<Content> fails glue.LibraryError
}

pub data NoSuchColorPage { page: Int }

pub NoSuchColorPage is Shown {
  fn text(self) -> LogLine {
    "page {@page} is said to be in color, but there's no such page"
  }
}

// Returns the old module's plan, which carries its color map. A requirement can only be judged once
// that map is known, so this may also fail with a mistake in the file.
pub fn old_plan(issue: Issue) -> Plan {
  claim if succeeds { result.issue == issue }

  // The plan is the one that the module made, and has just the color pages that the module named.
  claim if succeeds {
    last OldModule.first_gaps returned pages and result.pages == pages
  }

  claim if succeeds {
    last OldModule.color_pages returned named
      and every at, is_color in result.is_color { is_color == named.has(at + 1) }
  }

  page_count = issue.page_count()
  color_pages = OldModule.color_pages(issue.sheets.map(sheet => PressSheet {
    pages: sheet.pages,
    is_outer_color: sheet.color.has_outer,
    is_inner_color: sheet.color.has_inner,
  }))

  var is_color = List.filled(page_count, false)
  for done, page in color_pages {
    invariant every at, is_named in is_color { is_named == color_pages[..done].has(at + 1) }

    if not (1 <= page <= page_count) { fail NoSuchColorPage { page } }
    is_color[page - 1] = true
  }

  conditions.check_pencilled(issue, is_color)

  starts = issue.pencilled_starts()
  articles = List.filled_by(starts.size, at => PencilledArticle {
    first_page: starts[at],
    pages: issue.articles[at].pages,
  })

  ads = issue.ads.map(ad => Booking { advertiser: ad.advertiser, is_color: ad.color })
  pages = OldModule.first_gaps(page_count, color_pages, articles, ads, issue.competitors)
  Plan.checked(issue, is_color, pages)
}
