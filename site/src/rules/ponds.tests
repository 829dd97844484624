import ./territory { Survey }

test "a pond starts level, and is the same for both teams" (number: Number) {
  made = numbered(number)
  expect grid.cells.all(cell => made.bed[cell] == made.bed[opposite(cell)])
  expect made.cells_of(:gold).map(opposite) == made.cells_of(:violet)
  expect Survey(made).lead(:gold) == 0
}

test "the first twenty ponds are all different, and all have banks" {
  beds = List.filled_by(20, index => numbered(index + 1).bed)
  expect Set.of(beds).size == 20
  expect beds.all(bed => bed.has(mud.bank))
}

// A save holds only a pond's number and the moves. If that number ever gave another pond, the game
// would come back wrong or be lost, so a failure here means that old saves need the old ponds.
test "all 9,999 ponds can be made, are fair, and are what they've always been" {
  var fingerprint = 0
  for number in 1..=last_number {
    made = numbered(number)
    expect grid.cells.all(cell => made.bed[cell] == made.bed[opposite(cell)])
    expect made.cells_of(:gold).map(opposite) == made.cells_of(:violet)
    for scoops in made.bed { fingerprint = (31 * fingerprint + scoops) % 1_000_000_007 }
    for cell in made.beetles { fingerprint = (131 * fingerprint + cell) % 1_000_000_007 }
  }

  expect fingerprint == 141_884_553
}
