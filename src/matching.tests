import graph
import random

const forbidden_cost: u32 = 1_000_000

// Asks the graph library, with a cost for forbidden cells that outweighs all of the others.
fn reference_total(costs: Costs) -> Int? {
  flat = costs.flat_map(cells => cells.map(cell => u32(cell else forbidden_cost)))
  var total = 0
  for row, column in graph.min_cost_assignment(u32(costs.size), u32(costs.size), flat) {
    total += try costs[row][column else panic("a square table has a column for each row")]
  }

  total
}

fn any_cell(edit rng: random.Rng) -> Int? {
  if rng.chance(0.4) { none } else { rng.below(20) }
}

test "a row gives up its cheapest column when another needs it more" {
  var matching = Matching.new(2)
  expect matching.solve([[1, 2], [1, 9]]) == 3 and matching.row_in_column == [1, 0]
  expect matching.solve([[1, none], [1, none]]) is none
}

test "it stays the cheapest as the table changes" (seed: u32) {
  var rng = random.new(seed)
  size = rng.between(1, 8)
  var costs: Costs = List.filled_by(size, _ => List.filled_by(size, _ => any_cell(edit rng)))
  var matching = Matching.new(size)
  for _ in 0..10 {
    total = matching.solve(costs)
    expect total == reference_total(costs)
    if total is some(expected) {
      rows = matching.row_in_column.filter_map(row => row)
      expect Set.of(rows).size == size
      expect List.filled_by(size, column => costs[rows[column]][column]).filter_map(it => it).sum()
        == expected
    }

    for _ in 0..size { costs[rng.below(size)][rng.below(size)] = any_cell(edit rng) }
  }
}
