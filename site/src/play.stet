// The game that's being played.
import ./rules/game { Game }
import ./rules/pond { Move }
import ./rules/ponds
import ./rules/story

pub var current = Game(ponds.numbered(1))

// This counts the changes to the game, so that what was begun before one can be dropped.
pub var version = 0

pub live turns = story.turns(ponds.numbered(1), @current.moves)
pub live is_persons_turn = not @current.is_frozen()

pub fn make(move: Move) {
  if not @current.allows(move) { return }
  @current = @current.after(move)
  @version += 1
}
