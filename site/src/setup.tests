import json
import ./rules/pond { scoop, swim }

test "a saved game comes back as it was at every turn" (number: ponds.Number, picks: [u16; 24]) {
  var position = Game(ponds.numbered(number))
  for pick in picks {
    moves = position.legal_moves()
    position = position.after(moves[Int(pick) % moves.size])
    text = json.encode(Saved { settings: Setup { pond: number }, moves: position.moves })
    expect read_save(text)?.resume() == position
  }
}

test "one illegal move spoils a whole save, wherever it comes" {
  var moves: List<Move> = [swim(65, 64), scoop(87, 73), swim(64, 63)]
  expect read_save(json.encode(Saved { moves }))?.resume().moves == moves

  moves.insert(each(0..=3), scoop(0, 122))
  expect read_save(json.encode(Saved { moves })) is none
}
