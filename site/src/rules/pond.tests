// Gold is down the left of the middle three rows, and Violet down the right.
pub fn flat_pond() -> Pond { Pond([43, 57, 72, 79, 65, 50]) }

pub fn scoop(from: Cell, to: Cell) -> Move { Move { kind: :scoop, from, to } }

pub fn swim(from: Cell, to: Cell) -> Move { Move { kind: :swim, from, to } }

test "a scoop leaves a channel beside a bank" {
  dug = flat_pond().after(scoop(58, 59))
  expect dug.bed[57..61] == [1, 0, 2, 1]
}

test "mud only goes next door, and never to or from a beetle" {
  expect not flat_pond()
    .allows(each(scoop(58, 60), scoop(58, 58), scoop(58, 57), scoop(64, 65), scoop(57, 58)))
}

test "a channel has no mud to lift, and a high bank takes no more" {
  dug = flat_pond().after(scoop(58, 59)).after(scoop(60, 59))
  expect dug.bed[59] == mud.high_bank
  expect not dug.allows(scoop(60, 61)) and not dug.allows(scoop(45, 59))
  expect dug.allows(scoop(59, 60))
}

test "a beetle swims one cell of open water, or three of channel" {
  expect flat_pond().allows(swim(57, 58)) and not flat_pond().allows(swim(57, 59))

  var dug = flat_pond()
  for cell in 58..=61 { dug = dug.after(scoop(cell, cell - 14)) }
  expect dug.after(swim(57, 60)).beetles == [43, 60, 72, 79, 65, 50]
  expect not dug.allows(swim(57, 61))
}

test "a beetle climbs a bank only when it's walled in" {
  var dug = flat_pond().after(scoop(59, 58)).after(scoop(44, 58))
  for wall in [scoop(41, 42), scoop(55, 56), scoop(70, 71)] {
    expect not dug.allows(swim(57, 58))
    dug = dug.after(wall)
  }

  expect dug.allows(swim(57, 58))
}

test "a swim starts at a beetle, and ends at a free cell" {
  expect not flat_pond().allows(each(swim(57, 43), swim(57, 57), swim(60, 61)))
}

test "a head start gives one team channels to set out by, and the other banks" {
  for (team, channels, banks) in [
    (Team.gold, [44, 58, 73], [49, 64, 78]),
    (Team.violet, [49, 64, 78], [44, 58, 73]),
  ] {
    begun = flat_pond().with_head_start(team)
    expect grid.cells.filter(cell => begun.bed[cell] == mud.channel) == channels
    expect grid.cells.filter(cell => begun.bed[cell] == mud.bank) == banks
  }
}

test "a doorstep that's a channel has no scoop to give, so its twin gets none" {
  begun = flat_pond().after(scoop(58, 59)).with_head_start(:gold)
  expect [44, 58, 73].map(cell => begun.bed[cell]) == [0, 0, 0]
  expect [78, 64, 49].map(cell => begun.bed[cell]) == [2, 1, 2]
}
