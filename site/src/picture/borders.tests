fn shares_of(cells: [Cell]) -> List<F64> {
  grid.cells.map(cell => if cells.has(cell) { 1.0 } else { 0.0 })
}

expect outline(shares_of([])) == Outline {}

test "a lone cell's border runs just inside its edges" (cell: Cell) {
  border = outline(shares_of([cell])).border
  expect border.size == 12
  for cut in border {
    expect cut.all(point => 0.45 < point.distance_to(center_of(cell)) < 0.55)
  }
}

test "there's no border between two cells of one territory" {
  expect outline(shares_of([61, 62])).border
    .all(cut => cut.all(point => point.distance_to(Point { x: 0.5 }) > 0.25))
}
