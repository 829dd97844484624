// Where the computer does its thinking. It's a port so that a test can make the worker fail.
import worker
import ./rules/opponent { Skill }
import ./rules/pond { Move }
import ./setup { Saved }

pub port Thinker {
  // Thinking takes a fraction of a second, so nearly all of this is for loading the script.
  choose(game: Saved, skill: Skill) within 3s -> chosen(Move) | not_loaded
}

pub data InWorker {}

pub InWorker is Thinker {
  fn choose(self, game: Saved, skill: Skill) -> Thinker.choose {
    :chosen(await worker.run(() => think(game, skill)) else return :not_loaded)
  }
}

// If the worker's script can't be loaded in time, the page does the thinking itself.
pub fn reply_to(game: Saved, skill: Skill) -> Move {
  if await Thinker.choose(game, skill) is :chosen(move) { move } else { think(game, skill) }
}

fn think(game: Saved, skill: Skill) -> Move {
  opponent.choose(game.resume(), skill, game.settings.pond)
    else panic("a team always has a move until the freeze")
}
