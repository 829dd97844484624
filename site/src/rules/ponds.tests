import ./pond { Team }
import ./territory { Survey }

test "a pond starts level, and is the same for both teams" (number: Number) {
  made = numbered(number)
  expect grid.cells.all(cell => made.bed[cell] == made.bed[opposite(cell)])
  expect made.cells_of(:gold).map(opposite) == made.cells_of(:violet)
  expect Survey(made).lead(:gold) == 0
}

test "the first twenty ponds are all different, and all have banks" {
  beds = List.filled_by(20, index => numbered(index + 1).bed)
  expect Set.of(beds).size == 20
  expect beds.all(bed => bed.has(mud.bank))
}

// A save holds only a pond's number and the moves. If that number ever gave another pond, the game
// would come back wrong or be lost, so a failure here means that old saves need the old ponds.
test "all 9,999 ponds can be made, are fair, and are what they've always been" {
  var fingerprint = 0
  for number in 1..=last_number {
    made = numbered(number)
    expect grid.cells.all(cell => made.bed[cell] == made.bed[opposite(cell)])
    expect made.cells_of(:gold).map(opposite) == made.cells_of(:violet)
    for scoops in made.bed { fingerprint = (31 * fingerprint + scoops) % 1_000_000_007 }
    for cell in made.beetles { fingerprint = (131 * fingerprint + cell) % 1_000_000_007 }
  }

  expect fingerprint == 141_884_553
}

test "in all 9,999 ponds, a head start changes just the doorsteps, and never puts its team behind" {
  set_time_limit(120s)
  team = each(Team.all)
  var ponds_by_channels = [0; 4], level_starts = 0
  for number in 1..=last_number {
    made = numbered(number)
    forward = if team == :gold { 1 } else { -1 }
    doorsteps = made.cells_of(team).map(cell => cell + forward)
    var bed = copy made.bed
    for cell in doorsteps.filter(cell => made.bed[cell] != mud.channel) {
      bed[cell] -= 1
      bed[opposite(cell)] += 1
    }

    begun = made.with_head_start(team)
    lead = Survey(begun).lead(team)
    expect (number, begun.bed, begun.beetles) == (number, bed, made.beetles)
    expect (number, lead >= 0) == (number, true)
    ponds_by_channels[doorsteps.count(cell => made.bed[cell] == mud.channel)] += 1
    if lead == 0 { level_starts += 1 }
  }

  // README.md gives these figures.
  expect ponds_by_channels == [6015, 3325, 615, 44] and level_starts == 627
}
