import ./pond { Pond, scoop, swim }
import ./ponds

fn play_out(number: ponds.Number, gold: Skill, violet: Skill) -> Game {
  var game = Game(ponds.numbered(number))
  while choose(game, if game.team_to_move() == :gold { gold } else { violet }, number)
      is some(move) {
    game = game.after(move)
  }

  game
}

// The last word is worth a lot, so each plays both sides of each pond.
test "each skill outscores the one below it over a match" {
  set_time_limit(120s)
  (weaker, stronger) = each((Skill.dabbler, Skill.digger), (Skill.digger, Skill.schemer))
  var lead = 0
  for number in 1..=2 {
    lead += play_out(number, stronger, weaker).survey.lead(:gold)
    lead += play_out(number, weaker, stronger).survey.lead(:violet)
  }

  expect lead > 0
}

test "over many seeds, the Dabbler picks every one of its dozen best moves" {
  game = Game(ponds.numbered(1))
  picks = List.filled_by(60, seed => choose(game, :dabbler, seed))
  expect search.ranked_moves(game)[..12].all(rated => picks.has(rated.move))
}

test "good play has both swims and scoops in it" {
  moves = play_out(each(1..=3), :digger, :digger).moves
  expect 4 <= moves.count(move => move.kind == :scoop) <= 20
}

test "a team that's cornered behind beetles and banks still has a move, and every rival finds one" {
  // Violet is at the pond's left end. Gold's beetles and two banks fill every way out.
  game = Game(Pond([41, 56, 27, 40, 54, 55]).after(scoop(71, 70)).after(scoop(83, 69)))
  swims = game.legal_moves().filter(move => move.kind == :swim)
  expect swims == [swim(54, 69), swim(55, 69), swim(55, 70)]
  expect choose(game, each(Skill.all), 1) is some(move) and game.allows(move)
}
