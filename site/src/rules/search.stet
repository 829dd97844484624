// Looks for good moves, by making each one and surveying the whole pond again. Nothing is guessed
// from how high a bank is, or how near.
import ./game { Game }
import ./pond { Move }

// `gain` is how much the move adds to the lead of the team that makes it.
pub data Rated { move: Move, gain: Int }

pub spec fn true_gain(game: Game, move: Move) -> Int {
  require game.allows(move)

  team = game.team_to_move()
  game.after(move).survey.lead(team) - game.survey.lead(team)
}

pub fn rate(game: Game, move: Move) -> Rated {
  require game.allows(move)
  claim result.move == move and result.gain == true_gain(game, move)

  Rated { move, gain: game.survey.gain(game.survey.after(move), game.team_to_move()) }
}

// Every legal move, with the best first.
pub fn ranked_moves(game: Game) -> List<Rated> {
  claim every rated in result {
    game.allows(rated.move) and rated.gain == true_gain(game, rated.move)
  }

  claim every move: Move {
    if game.allows(move) { result.size > 0 and true_gain(game, move) <= result[0].gain }
  }

  claim every move: Move {
    if game.allows(move) {
      any rated in result { rated.move == move }
    }
  }

  claim result.all_distinct(rated => rated.move)
  claim every later in 0..result.size {
    every earlier in 0..later { result[earlier].gain >= result[later].gain }
  }

  game.legal_moves().map(move => rate(game, move)).sorted_by(rated => -rated.gain)
}

spec fn overlap(a: Move, b: Move) -> Bool {
  a.from == b.from or a.from == b.to or a.to == b.from or a.to == b.to
}

spec fn are_in_order_and_apart(list: [Rated]) -> Bool {
  every later in 0..list.size {
    every earlier in 0..later {
      list[earlier].gain >= list[later].gain and not overlap(list[earlier].move, list[later].move)
    }
  }
}

// The scoops that gain the most. No two share a cell, so that each is a different idea.
pub fn suggested_scoops(game: Game, most: Size) -> List<Rated> {
  claim every rated in result {
    rated.move.kind == :scoop and game.allows(rated.move) and true_gain(game, rated.move) > 0
  }

  claim result.size <= most
  claim every rated in result { rated.gain == true_gain(game, rated.move) }
  claim are_in_order_and_apart(result)
  claim terminates
  claim never panics

  // A scoop that gains something is left out only if it overlaps one that's as good, or if the list
  // is full of ones that are.
  claim every move: Move {
    if move.kind == :scoop and game.allows(move) and true_gain(game, move) > 0 {
      gain = true_gain(game, move)
      (any rated in result { rated.gain >= gain and overlap(rated.move, move) })
        or (result.size == most and every rated in result { rated.gain >= gain })
    }
  }

  // So nobody who takes the first one misses a better scoop, and an empty list means there's none.
  claim every move: Move {
    if most > 0 and move.kind == :scoop and game.allows(move) and true_gain(game, move) > 0 {
      result.size > 0 and true_gain(game, move) <= result[0].gain
    }
  }

  var chosen = List<Rated>()
  ranked = ranked_moves(game)
  for at, rated in ranked {
    // What's chosen is as good as all that's to come, and stands in for each scoop that was passed.
    invariant chosen.size <= most and are_in_order_and_apart(chosen)
    invariant every kept in chosen {
      every rest in at..ranked.size { kept.gain >= ranked[rest].gain }
    }

    invariant every seen in ranked[..at] {
      seen.move.kind == :swim
        or any kept in chosen { kept.gain >= seen.gain and overlap(kept.move, seen.move) }
    }

    if chosen.size == most or rated.gain <= 0 { break }
    if rated.move.kind == :scoop and not chosen.any(other => share_a_cell(other.move, rated.move)) {
      chosen.push(rated)
    }
  }

  chosen
}

fn share_a_cell(a: Move, b: Move) -> Bool {
  [a.from, a.to].any(cell => cell == b.from or cell == b.to)
}

// The swim that gains the most, or none if there's no swim to make.
pub fn best_swim(game: Game) -> Rated? {
  claim terminates
  claim never panics
  claim every move: Move {
    if move.kind == :swim and game.allows(move) {
      result is some(best) and true_gain(game, move) <= best.gain
    }
  }

  claim if result is some(best) {
    best.move.kind == :swim and game.allows(best.move) and true_gain(game, best.move) == best.gain
  }

  beetles = game.survey.pond.cells_of(game.team_to_move())
  swims = beetles.flat_map(cell => game.moves_from(cell))
  prove every move: Move {
    swims.has(move) == (move.kind == :swim and game.allows(move))
  }

  swims.map(move => rate(game, move)).max_by(rated => rated.gain)
}

// The best scoops, and then the best swim if it gains more. Someone who only ever digs is soon
// boxed in. With no scoop to beat, the swim only has to gain something.
pub fn suggestions(game: Game, most_scoops: Size) -> List<Rated> {
  spec scoops = suggested_scoops(game, most_scoops)
  spec is_swim_better = best_swim(game) is some(best)
    and best.gain > 0
    and every rated in scoops { best.gain > rated.gain }
  claim result.size == scoops.size + if is_swim_better { 1 } else { 0 }
  claim result[..scoops.size] == scoops
  claim if is_swim_better { result.last() == best_swim(game) }

  // Nobody is steered to a move that gains nothing, or left without one that gains the most.
  claim every rated in result { game.allows(rated.move) and true_gain(game, rated.move) > 0 }
  claim every move: Move {
    if most_scoops > 0 and game.allows(move) and true_gain(game, move) > 0 {
      any rated in result { true_gain(game, move) <= true_gain(game, rated.move) }
    }
  }

  var found = suggested_scoops(game, most_scoops)
  to_beat = found.first()?.gain else 0
  if best_swim(game) is some(swim) and swim.gain > to_beat { found.push(swim) }
  found
}
