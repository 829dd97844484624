import json
import ./rules/grid
import ./rules/pond { scoop, swim }

test "a saved game comes back as it was at every turn" (
  number: ponds.Number,
  head_start: Team?,
  picks: [u16; 24],
) {
  numbered = ponds.numbered(number)
  var position = Game(head_start.map(team => numbered.with_head_start(team)) else numbered)
  for pick in picks {
    moves = position.legal_moves()
    position = position.after(moves[Int(pick) % moves.size])
    text =
      json.encode(Saved { settings: Setup { pond: number, head_start }, moves: position.moves })
    expect read_save(text)?.resume() == position
  }
}

test "one illegal move spoils a whole save, wherever it comes" {
  var moves: List<Move> = [swim(65, 64), scoop(87, 73), swim(64, 63)]
  expect read_save(json.encode(Saved { moves }))?.resume().moves == moves

  moves.insert(each(0..=3), scoop(0, 122))
  expect read_save(json.encode(Saved { moves })) is none
}

test "a game with no head start is saved just as it was before there were any" {
  text = `{"settings":{"pond":1,"rival":"friend"},"moves":[{"kind":"scoop","from":35,"to":22}]}`
  saved = Saved { settings: Setup { rival: :friend, head_start: none }, moves: [scoop(35, 22)] }
  expect json.encode(saved) == text and read_save(text) == saved
}

test "a save's moves have to be legal with its own head start" {
  for head_start in [none, some(Team.gold), some(Team.violet)] {
    saved = Saved { settings: Setup { pond: 2, head_start }, moves: [swim(105, 91)] }
    expect (read_save(json.encode(saved)) == saved) == (head_start == :violet)
  }

  expect read_save(`{"settings":{"pond":2,"rival":"friend","head_start":"green"}}`) is none
}

// Each cell that a head start changes, with its scoops before and after.
fn changes(pond: ponds.Number, team: Team) -> List<(Int, Int, Int)> {
  (before, after) = (ponds.numbered(pond), Setup { pond, head_start: team }.starting_pond())
  expect after.beetles == before.beetles
  grid.cells
    .filter(cell => after.bed[cell] != before.bed[cell])
    .map(cell => (cell, before.bed[cell], after.bed[cell]))
}

test "a head start changes six cells in ponds 1 and 2, and none in pond 91, where all are channels" {
  expect changes(2, :violet)
    == [(18, 1, 2), (37, 1, 0), (58, 1, 2), (64, 1, 0), (85, 1, 2), (104, 1, 0)]
  expect changes(1, :gold)
    == [(30, 2, 1), (35, 2, 3), (58, 1, 0), (64, 1, 2), (87, 2, 1), (92, 2, 3)]
  expect changes(91, each(Team.all)) == []
}
