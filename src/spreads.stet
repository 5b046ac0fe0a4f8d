// Where pages fall in a magazine that reads from right to left.
//
// Page 1 is the front cover, and lies alone to the left of the spine. Opening it shows page 2 on
// the right and page 3 on the left, and so on until the back cover lies alone on the right.

// Pages that are seen together have the same spread number.
pub spec fn spread_of(page: Int) -> Int { page / 2 }

pub fn is_right_page(page: Int) -> Bool { page % 2 == 0 }

// Returns the other page of the spread. The front and back covers have none.
pub fn page_facing(page: Int, page_count: Int) -> Int? {
  require 1 <= page <= page_count
  claim if result is some(other) {
    1 <= other <= page_count and other != page and spread_of(other) == spread_of(page)
  }

  claim every other in 1..=page_count {
    if other != page and spread_of(other) == spread_of(page) { result == other }
  }

  if is_right_page(page) {
    if page < page_count { page + 1 } else { none }
  } else {
    if page > 1 { page - 1 } else { none }
  }
}

pub fn page_name(page: Int, page_count: Int) -> Text {
  if page > page_count { "page {page} (there's no such page)" } else { "page {page}" }
}

// Writes rising page numbers as in "2, 4-6".
pub fn ranges(pages: [Int]) -> Text {
  var runs = List<(Int, Int)>()
  for page in pages {
    if edit runs.last() is some(run) and run.1 + 1 == page {
      run.1 = page
    } else {
      runs.push((page, page))
    }
  }

  runs.map(((first, last)) => if first == last { "{first}" } else { "{first}-{last}" }).join(", ")
}

expect is_right_page(2) and not is_right_page(3)
expect page_facing(2, 8) == 3 and page_facing(7, 8) == 6
expect page_facing(1, 8) is none and page_facing(8, 8) is none
expect ranges([2, 4, 5, 6, 9, 10]) == "2, 4-6, 9-10"
