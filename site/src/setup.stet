// What's chosen before a game begins, and what's saved of a game.
import json { Json }
import ./rules/game { Game }
import ./rules/opponent { Skill }
import ./rules/pond { Move }
import ./rules/ponds

// Who plays Violet.
pub table Rival | title: Str    | manner: Str                                | skill: Skill? {
  dabbler       | "The Dabbler" | "Easy. Picks any of its dozen best moves." | :dabbler
  digger        | "The Digger"  | "Medium. Always takes the biggest gain."   | :digger
  schemer       | "The Schemer" | "Hard. Allows for your best reply."        | :schemer
  friend        | "A friend"    | "Take turns on this screen."               | none
}

Rival is Json

pub data Setup { pond: ponds.Number = 1, rival: Rival = :digger }
Setup is Json

// Only the moves are saved, and they're played again by the rules. So no save, however it was
// edited, can hold a pond that the rules couldn't have made.
pub data Saved { settings: Setup = Setup {}, moves: List<Move> = [] }
Saved is Json

// A save that has an illegal move starts its pond afresh.
pub fn Saved.resume(self) -> Game {
  spec numbered = ponds.numbered(@settings.pond)
  claim identical(result, game.reached(numbered, @moves) else Game(numbered))

  // Neither a reload nor Undo loses a move that it was given.
  claim result.moves == @moves

  start = ponds.numbered(@settings.pond)
  game.replay(start, @moves) else Game(start)
}
