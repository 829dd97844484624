import ../rules/game { paddling, played }
import ../rules/pond { scoop, swim }
import ../rules/ponds

fn run(edit motion: Motion, game: Game, frames: Int) {
  for _ in 0..frames { motion.advance(game, true, 0.02) }
}

test "a bank rises, and a border moves, only once the mud has landed" {
  var motion = Motion(played([]))
  run(edit motion, played([]), 150)
  dug = played([scoop(62, 47)])
  run(edit motion, dug, 15)
  expect motion.flying_mud() is not none
  expect (motion.depths[62], motion.depths[47], motion.tides[61]) == (0.0, 1.0, 0.0)
  run(edit motion, dug, 50)
  expect motion.flying_mud() is none
  expect (motion.depths[62], motion.depths[47], motion.tides[61]) == (0.0, 2.0, -1.0)
}

test "wherever it's interrupted, the picture ends up as the game is" {
  var motion = Motion(played([]))
  run(edit motion, played([scoop(62, 47)]), each(1, 15, 25, 40))
  other = Game(ponds.numbered(2))
  run(edit motion, other, 150)
  for cell in grid.cells {
    expect motion.depths[cell] == F64(other.survey.pond.bed[cell])
    for team in Team.all {
      expect motion.shares(team)[cell] == if other.survey.owner(cell) == team { 1.0 } else { 0.0 }
    }
  }

  for index, cell in other.survey.pond.beetles {
    expect motion.swimmers[index].at.distance_to(center_of(cell)) <= 0.001
  }
}

test "a jump leaves the picture as a minute would, with or without ice" {
  var jumped = Motion(played([]))
  run(edit jumped, played([scoop(62, 47)]), each(1, 25, 150))
  game = each(
    played([]),
    played([scoop(62, 47), swim(57, 58)]),
    played(paddling(24)),
    Game(ponds.numbered(2)),
  )
  has_ice = each(true, false)
  var waited = copy jumped
  jumped.jump_to(game, has_ice)
  waited.advance(game, has_ice, 60.0)
  expect jumped.has_same_ground(waited) and jumped.flying_mud() is none
  expect (jumped.frost > 0.0) == (has_ice and not game.moves.is_empty())
  for index, swimmer in jumped.swimmers {
    expect swimmer.at.distance_to(waited.swimmers[index].at) < 0.000001
    expect Swimmer { ..swimmer, at: waited.swimmers[index].at } == waited.swimmers[index]
  }
}
