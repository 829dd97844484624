// The game that's being played, and the computer's turns in it.
import worker
import ./rules/game { Game }
import ./rules/opponent
import ./rules/pond { Move }
import ./rules/ponds
import ./rules/story
import ./setup { Setup }

// The computer lets the last move's ripple spread before it makes its own.
const pause_before_reply = 1500ms

pub var settings = Setup {}
pub var current = Game(ponds.numbered(1))

// This counts the changes to the game, so that what was begun before one can be dropped.
pub var version = 0

pub live turns = story.turns(ponds.numbered(@settings.pond), @current.moves)

pub live is_computers_turn =
  not @current.is_frozen() and @current.team_to_move() == :violet and @settings.rival != :friend

pub live is_persons_turn = not @current.is_frozen() and not @is_computers_turn

pub fn start(chosen: Setup) {
  @settings = chosen
  show(Game(ponds.numbered(chosen.pond)))
}

// Makes a person's move.
pub fn make(move: Move) {
  if @is_persons_turn and @current.allows(move) { show(@current.after(move)) }
}

fn show(take next: Game) {
  @current = next
  @version += 1
}

task reply {
  run while @is_computers_turn
  restart on @version

  skill = @settings.rival.skill else return
  (position, seed) = (@current, @settings.pond)
  await sleep(pause_before_reply)

  // If the worker's script can't be loaded, the page does the thinking itself.
  choice = await worker.run(() => opponent.choose(position, skill, seed))
    else opponent.choose(position, skill, seed)
  show(position.after(choice else panic("a team always has a move until the freeze")))
}
