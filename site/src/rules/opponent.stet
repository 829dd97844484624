// How the computer chooses its move.
import random
import ./game { Game, always_has_a_swim }
import ./judgment
import ./pond { Move }
import ./search { Rated, true_gain }

pub type Skill = dabbler | digger | schemer

// The Dabbler and the Schemer both choose among this many of the best moves.
const shortlist_size = 12

// A rival's choices, as a player is told them. There may be fewer than twelve moves in all.
spec fn dozen_best(game: Game) -> [Rated] {
  ranked = search.ranked_moves(game)
  ranked[..min(12, ranked.size)]
}

// Whether the move adds this much to the team's lead, whatever the other team does next.
spec fn is_sure_of(game: Game, move: Move, gain: Int) -> Bool {
  require game.allows(move)

  (team, next) = (game.team_to_move(), game.after(move))
  goal = game.survey.lead(team) + gain
  if next.is_frozen() { return next.survey.lead(team) >= goal }
  every reply: Move {
    if next.allows(reply) { next.after(reply).survey.lead(team) >= goal }
  }
}

// This is none only once the pond has frozen. The same seed always gives the same choice.
pub fn choose(game: Game, skill: Skill, seed: Int) -> Move? {
  claim (result is none) == game.is_frozen()
  claim never panics
  claim terminates
  claim if result is some(chosen) {
    game.allows(chosen)
  } else {
    every move: Move { not game.allows(move) }
  }

  claim if skill == :digger and result is some(chosen) {
    every move: Move {
      if game.allows(move) { true_gain(game, move) <= true_gain(game, chosen) }
    }
  }

  claim if result is some(chosen) {
    any rated in dozen_best(game) { rated.move == chosen }
  }

  // No other of the dozen is sure of more than the Schemer's choice is.
  claim if skill == :schemer and result is some(chosen) {
    every rated in dozen_best(game) {
      every gain: Int {
        if is_sure_of(game, rated.move, gain) { is_sure_of(game, chosen, gain) }
      }
    }
  }

  var shortlist = search.ranked_moves(game)
  shortlist.truncate(shortlist_size)
  if shortlist.is_empty() { return none }
  match skill {
    :dabbler => {
      var rng = random.stream(seed, game.moves.size)
      shortlist[rng.below(shortlist.size)].move
    }
    :digger => shortlist[0].move
    :schemer => shortlist.max_by(rated => net_of(game, rated))?.move
  }
}

// A move's net is the most that it's sure of.
fn net_of(game: Game, rated: Rated) -> Int {
  proved require game.allows(rated.move) and rated.gain == true_gain(game, rated.move)
  claim every gain: Int { is_sure_of(game, rated.move, gain) == (gain <= result) }

  proof if not game.after(rated.move).is_frozen() { always_has_a_swim(game.after(rated.move)) }
  judgment.weigh_rated(game, rated).net()
}
