// How the computer chooses its move.
import random
import ./game { Game, always_has_a_swim }
import ./pond { Move }
import ./search { Rated, true_swing }

pub type Skill = dabbler | digger | schemer

// The Dabbler and the Schemer both choose among this many of the best moves.
const shortlist_size = 12

// This is none only once the pond has frozen. The same seed always gives the same choice.
pub fn choose(game: Game, skill: Skill, seed: Int) -> Move? {
  claim (result is none) == game.is_frozen()
  claim if result is some(chosen) {
    game.allows(chosen)
  } else {
    every move: Move { not game.allows(move) }
  }

  claim if skill == :digger and result is some(chosen) {
    every move: Move {
      if game.allows(move) { true_swing(game, move) <= true_swing(game, chosen) }
    }
  }

  proof if not game.is_frozen() { always_has_a_swim(game) }
  var shortlist = search.ranked_moves(game)
  shortlist.truncate(shortlist_size)
  if shortlist.is_empty() { return none }
  match skill {
    :dabbler => {
      var rng = random.stream(seed, game.moves.size)
      shortlist[rng.below(shortlist.size)].move
    }
    :digger => shortlist[0].move
    :schemer => shortlist.max_by(rated => swing_after_reply(game, rated))?.move
  }
}

// What's left of a move's gain once the other team has made its best reply.
fn swing_after_reply(game: Game, rated: Rated) -> Int {
  reply = search.ranked_moves(game.after(rated.move)).first() else return rated.swing
  rated.swing - reply.swing
}
