import ./pond { flat_pond, scoop, swim }

// Each team swims out and back, so every four turns leave the pond as it was.
pub fn paddling(turns: Size) -> List<Move> {
  List.filled_by(turns, turn => [swim(65, 66), swim(57, 56), swim(66, 65), swim(56, 57)][turn % 4])
}

pub fn played(moves: [Move]) -> Game { replay(flat_pond(), moves) else panic("a move is illegal") }

test "a team swims only its own beetles, and digs only its own water" {
  game = played([])
  expect game.allows(each(swim(65, 64), scoop(62, 61)))
  expect not game.allows(each(swim(57, 58), scoop(60, 61), scoop(61, 62)))
}

test "a scoop settles for one turn" {
  game = played([scoop(62, 61), scoop(59, 60), scoop(48, 47)])
  expect not played([scoop(62, 61)]).allows(scoop(60, 61))
  expect game.allows(scoop(46, 61))
  expect not game.allows(scoop(46, 47))
}

test "a swim stirs up no mud, so the cell that a beetle has left can be dug or piled on at once" {
  // Violet's beetle leaves 62 by a channel, and that leaves the cell to Gold's beetle in 61.
  pond =
    Pond([43, 61, 72, 79, 62, 50]).after(scoop(63, 48)).after(scoop(64, 49)).after(scoop(78, 77))
  game = Game(pond.after(scoop(65, 66))).after(swim(62, 65))
  expect game.allows(each(scoop(62, 47), scoop(47, 62)))
}

test "the pond freezes after 24 turns, and the greater territory wins" {
  expect played(paddling(23)).outcome() == :playing
  expect played(paddling(24)).outcome() == :drawn
  expect played(paddling(23) + [swim(43, 44)]).outcome() == :won(:gold)
  expect played(paddling(22) + [swim(50, 49), swim(56, 57)]).outcome() == :won(:violet)
  expect played(paddling(24)).legal_moves() == []
  expect replay(flat_pond(), paddling(25)) is none
}
