import ../rules/game { played }
import ../rules/pond { scoop }
import ../rules/ponds

fn run(edit motion: Motion, game: Game, frames: Int) {
  for _ in 0..frames { motion.advance(game, 0.02) }
}

test "a bank rises, and a border moves, only once the mud has landed" {
  var motion = Motion(played([]))
  run(edit motion, played([]), 150)
  dug = played([scoop(62, 47)])
  run(edit motion, dug, 15)
  expect motion.flying_mud() is not none
  expect (motion.depths[62], motion.depths[47], motion.tides[61]) == (0.0, 1.0, 0.0)
  run(edit motion, dug, 50)
  expect motion.flying_mud() is none
  expect (motion.depths[62], motion.depths[47], motion.tides[61]) == (0.0, 2.0, -1.0)
}

test "wherever it's interrupted, the picture ends up as the game is" {
  var motion = Motion(played([]))
  run(edit motion, played([scoop(62, 47)]), each(1, 15, 25, 40))
  other = Game(ponds.numbered(2))
  run(edit motion, other, 150)
  for cell in grid.cells {
    expect motion.depths[cell] == F64(other.survey.pond.bed[cell])
    for team in Team.all {
      expect motion.shares(team)[cell] == if other.survey.owner(cell) == team { 1.0 } else { 0.0 }
    }
  }

  for index, cell in other.survey.pond.beetles {
    expect motion.swimmers[index].at.distance_to(center_of(cell)) <= 0.001
  }
}
