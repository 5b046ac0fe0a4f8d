// The pages of a plan as the search handles them, before `Plan.checked` has seen them.
import ./plan { Content }

// Unlike a Draft, it keeps every rule, and its price is that of what these pages really lose.
pub data Layout { pages: List<Content>, price: Int }

// Returns the page that each of the articles' pages is on, in reading order.
pub fn run_pages(pages: [Content]) -> List<Int> {
  var found = List<Int>()
  for at, content in pages {
    if content is :article(_) { found.push(at + 1) }
  }

  found
}
