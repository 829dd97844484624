// Looks for good moves, by making each one and surveying the whole pond again. Nothing is guessed
// from how high a bank is, or how near.
import ./game { Game }
import ./pond { Move }

// `swing` is how much the move adds to the lead of the team that makes it.
pub data Rated { move: Move, swing: Int }

pub spec fn true_swing(game: Game, move: Move) -> Int {
  require game.allows(move)

  team = game.team_to_move()
  game.after(move).survey.lead(team) - game.survey.lead(team)
}

pub fn rate(game: Game, move: Move) -> Rated {
  require game.allows(move)
  claim result.move == move and result.swing == true_swing(game, move)

  Rated { move, swing: game.survey.swing(game.survey.after(move), game.team_to_move()) }
}

// Every legal move, with the best first.
pub fn ranked_moves(game: Game) -> List<Rated> {
  claim every rated in result {
    game.allows(rated.move) and rated.swing == true_swing(game, rated.move)
  }

  claim every move: Move {
    if game.allows(move) {
      result.size > 0 and true_swing(game, move) <= result[0].swing
    }
  }

  game.legal_moves().map(move => rate(game, move)).sorted_by(rated => -rated.swing)
}

// The scoops that gain the most. No two share a cell, so that each is a different idea.
pub fn best_earthworks(game: Game, most: Size) -> List<Rated> {
  claim every rated in result {
    rated.move.kind == :scoop and game.allows(rated.move) and true_swing(game, rated.move) > 0
  }

  var chosen = List<Rated>()
  for rated in ranked_moves(game) {
    if chosen.size == most or rated.swing <= 0 { break }
    if rated.move.kind == :scoop and not chosen.any(other => share_a_cell(other.move, rated.move)) {
      chosen.push(rated)
    }
  }

  chosen
}

fn share_a_cell(a: Move, b: Move) -> Bool {
  [a.from, a.to].any(cell => cell == b.from or cell == b.to)
}

// The most that any swim gains, or none if there's no swim to make.
pub fn best_swim(game: Game) -> Int? {
  beetles = game.survey.pond.cells_of(game.team_to_move())
  beetles.flat_map(cell => game.moves_from(cell)).map(move => rate(game, move).swing).max()
}
