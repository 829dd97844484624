// What each turn did, for the page to tell.
import ./game { Game, reached }
import ./grid { Cell }
import ./pond { Move, Pond, Team }
import ./territory { Survey }

pub data Turn { key number: Int, team: Team, move: Move, before: Survey, after: Survey }

spec fn tells(turn: Turn, game: Game, move: Move) -> Bool {
  turn.number == game.moves.size + 1
    and turn.team == game.team_to_move()
    and turn.move == move
    and game.allows(move)
    and identical(turn.before, game.survey)
    and identical(turn.after, game.after(move).survey)
}

pub fn Turn.new(game: Game, move: Move) -> Turn {
  require game.allows(move)
  claim tells(result, game, move)

  Turn {
    number: game.turn_number(),
    team: game.team_to_move(),
    move,
    before: game.survey,
    after: game.survey.after(move),
  }
}

pub fn Turn.changes(self) -> List<Cell> {
  claim every cell: Cell {
    result.has(cell) == (@before.owner(cell) != @after.owner(cell))
  }

  claim result.size == grid.cells.count(cell => @before.owner(cell) != @after.owner(cell))

  @before.changes(@after)
}

pub fn Turn.gain(self) -> Int {
  claim result == @after.lead(@team) - @before.lead(@team)

  @before.gain(@after, @team)
}

// `moves` has to be a legal game in this pond.
pub fn turns(take pond: Pond, moves: [Move]) -> List<Turn> {
  claim result.size == moves.size
  claim every at, turn in result {
    reached(pond, moves[..at]) is some(before) and tells(turn, before, moves[at])
  }

  var game = Game(pond), told = List<Turn>()
  for done, move in moves {
    invariant told.size == done and identical(some(game), reached(pond, moves[..done]))

    told.push(Turn(game, move))
    game = game.after(move)
  }

  told
}

// The scoop that gained the most, if any gained at all.
pub fn best_scoop(told: [Turn]) -> Turn? {
  claim if result is some(best) {
    (any turn in told { identical(best, turn) }) and best.move.kind == :scoop and best.gain() > 0
  }

  claim every turn in told {
    if turn.move.kind == :scoop and turn.gain() > 0 {
      result is some(best) and turn.gain() <= best.gain()
    }
  }

  var best: Turn? = none, most = 0
  for at, turn in told {
    invariant most == if best is some(found) { found.gain() } else { 0 }
    invariant every seen in told[..at] { seen.move.kind == :swim or seen.gain() <= most }

    if turn.move.kind == :scoop and turn.gain() > most {
      best = turn
      most = turn.gain()
    }
  }

  best
}
