// Gives each row of a square table its own column at the least total cost, by the Hungarian method.
//
// The graph library does this too, but from scratch and only for costs that fit in 32 bits. The
// search solves thousands of tables that differ in a few cells, so a Matching keeps its last answer
// and redoes only the rows that a change has unsettled.

// A cell is none if its row may not take its column.
pub type Costs = List<List<Int?>>

// No cell costs less than its row's value plus its column's, and a matched cell costs exactly that.
// So once every row is matched, no other matching is cheaper.
pub type Matching {
  row_values: List<Int>,
  column_values: List<Int>,
  pub readonly row_in_column: List<Size?>,
}

pub fn Matching.new(size: Size) -> Matching {
  Matching {
    row_values: List.filled(size, 0),
    column_values: List.filled(size, 0),
    row_in_column: List.filled(size, none),
  }
}

// Returns the least total cost, or none if the rows can't all be given a column.
pub fn Matching.solve(edit self, costs: Costs) -> Int? {
  for row, cells in costs {
    var least: Int? = none
    for column, cell in cells {
      margin = (cell else continue) - @column_values[column]
      least = min(least else margin, margin)
    }

    @row_values[row] = try least
  }

  var is_matched = List.filled(costs.size, false)
  for column in 0..costs.size {
    row = @row_in_column[column] else continue
    is_matched[row] = costs[row][column] == @row_values[row] + @column_values[column]
    if not is_matched[row] { @row_in_column[column] = none }
  }

  for row in 0..costs.size {
    if not is_matched[row] and not @match_row(costs, row) { return none }
  }

  @row_values.sum() + @column_values.sum()
}

// `from` is the column that a row gives up to take this one. The row being matched gives up none.
data Route { distance: Int, from: Size? }

// Finds the cheapest chain of rows that each move to the next one's column, and that ends in a free
// column. This is Dijkstra's algorithm, over the columns.
fn Matching.match_row(edit self, costs: Costs, start: Size) -> Bool {
  var routes: List<Route?> = List.filled(costs.size, none)
  var is_settled = List.filled(costs.size, false)
  var row = start, reached = Route { distance: 0, from: none }
  loop {
    var nearest: (Int, Bool, Size)? = none
    for column, cell in costs[row] {
      if is_settled[column] { continue }
      if cell is some(cost) {
        distance = reached.distance + cost - @row_values[row] - @column_values[column]
        if not (routes[column] is some(known) and known.distance <= distance) {
          routes[column] = Route { distance, from: reached.from }
        }
      }

      // In a tie, a free column ends the chain sooner.
      route = routes[column] else continue
      candidate = (route.distance, @row_in_column[column] is not none, column)
      if not (nearest is some(leader) and leader < candidate) { nearest = candidate }
    }

    (distance, _, column) = nearest else return false
    row = @row_in_column[column] else {
      @follow_chain(routes, start, column, distance)
      return true
    }

    is_settled[column] = true
    reached = Route { distance, from: column }
  }
}

fn Matching.follow_chain(edit self, routes: [Route?], start: Size, end: Size, length: Int) {
  @row_values[start] += length
  for column, route in routes {
    if route is some(known) and known.distance < length and @row_in_column[column] is some(row) {
      @row_values[row] += length - known.distance
      @column_values[column] -= length - known.distance
    }
  }

  var column = end
  while routes[column]?.from is some(from) {
    @row_in_column[column] = @row_in_column[from]
    column = from
  }

  @row_in_column[column] = start
}
