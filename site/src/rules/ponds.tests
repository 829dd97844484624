import ./territory { Survey }

test "a pond starts level, and is the same for both teams" (number: Number) {
  made = numbered(number)
  expect grid.cells.all(cell => made.bed[cell] == made.bed[opposite(cell)])
  expect made.cells_of(:gold).map(opposite) == made.cells_of(:violet)
  expect Survey(made).lead(:gold) == 0
}

test "the first twenty ponds are all different, and all have banks" {
  beds = List.filled_by(20, index => numbered(index + 1).bed)
  expect Set.of(beds).size == 20
  expect beds.all(bed => bed.has(mud.bank))
}
