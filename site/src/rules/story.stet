// What each turn did, for the page to tell.
import ./game { Game }
import ./grid { Cell }
import ./pond { Move, Pond, Team }
import ./territory { Survey }

pub data Turn { team: Team, move: Move, before: Survey, after: Survey }

pub fn Turn.new(game: Game, move: Move) -> Turn {
  require game.allows(move)

  Turn { team: game.team_to_move(), move, before: game.survey, after: game.survey.after(move) }
}

pub fn Turn.changes(self) -> List<Cell> { @before.changes(@after) }

pub fn Turn.swing(self) -> Int { @before.swing(@after, @team) }

// `moves` has to be a legal game in this pond.
pub fn turns(take pond: Pond, moves: [Move]) -> List<Turn> {
  var game = Game(pond), told = List<Turn>()
  for move in moves {
    told.push(Turn(game, move))
    game = game.after(move)
  }

  told
}

// The scoop that gained the most, if any gained at all, with its turn's number, counted from 1.
pub fn best_scoop(told: [Turn]) -> (Int, Turn)? {
  var best: (Int, Turn)? = none, most = 0
  for index, turn in told {
    if turn.move.kind == :scoop and turn.swing() > most {
      best = (index + 1, turn)
      most = turn.swing()
    }
  }

  best
}
