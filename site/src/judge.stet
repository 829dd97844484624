// Where moves are weighed against their replies, without holding up the page. It's a port so that a
// test can make the worker fail.
import worker
import ./rules/judgment { Judgment, Search, Weighed }
import ./rules/pond { Move }
import ./setup { Saved }

// Each operation is about a move that could come next in the game.
pub port Judge {
  weigh(game: Saved, move: Move) within 3s -> weighed(Weighed) | not_loaded
  judge(game: Saved, move: Move) within 3s -> judged(Judgment) | not_loaded
}

pub data InWorker {}

pub InWorker is Judge {
  fn weigh(self, game: Saved, move: Move) -> Judge.weigh {
    :weighed(await worker.run(() => judgment.weigh(game.resume(), move)) else return :not_loaded)
  }

  fn judge(self, game: Saved, move: Move) -> Judge.judge {
    :judged(await worker.run(() => judgment.judge(game.resume(), move)) else return :not_loaded)
  }
}

// Once the worker has failed, the page does the work itself, a piece at a time. Asking again could
// cost three seconds for every answer.
var has_worker_failed = false

// This lets the page draw and take input between two pieces.
const breather = 1ms

pub fn weigh(game: Saved, move: Move) -> Weighed {
  if not @has_worker_failed and await Judge.weigh(game, move) is :weighed(found) { return found }
  @has_worker_failed = true
  await sleep(breather)
  judgment.weigh(game.resume(), move)
}

pub fn judge(game: Saved, move: Move) -> Judgment {
  if not @has_worker_failed and await Judge.judge(game, move) is :judged(found) { return found }
  @has_worker_failed = true
  await sleep(breather)
  var looking = Search(game.resume())
  while looking.moves_left() > 0 {
    await sleep(breather)
    looking.try_next()
  }

  looking.judgment_of(move)
}
