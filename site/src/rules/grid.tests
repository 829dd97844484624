expect row_lengths.sum() == cell_count
expect cell_at(Spot { column: 0, row: 0 }) == 61
expect cell_at(Spot { column: 16, row: 0 }) is none

test "the middle cell has six neighbors, and a corner has three" {
  expect neighbors[61] == [46, 47, 60, 62, 75, 76]
  expect neighbors[54] == [40, 55, 69]
  expect neighbors[0] == [1, 7, 8]
}

test "the pond looks the same after half a turn" (cell: Cell) {
  expect spots[opposite(cell)] == Spot { column: -spots[cell].column, row: -spots[cell].row }
}
