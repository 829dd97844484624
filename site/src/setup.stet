// What's chosen before a game begins, and what's saved of a game.
import json { Json }
import ./rules/game { Game }
import ./rules/opponent { Skill }
import ./rules/pond { Move }
import ./rules/ponds

// Who plays Violet.
pub table Rival | title: Str    | manner: Str                                | skill: Skill? {
  dabbler       | "The Dabbler" | "Easy. Picks any of its dozen best moves." | :dabbler
  digger        | "The Digger"  | "Medium. Always takes the biggest gain."   | :digger
  schemer       | "The Schemer" | "Hard. Allows for your best reply."        | :schemer
  friend        | "A friend"    | "Take turns on this screen."               | none
}

Rival is Json

pub data Setup { pond: ponds.Number = 1, rival: Rival = :digger }
Setup is Json

// Only the moves are saved, and they're played again by the rules. So no save, however it was
// edited, can hold a pond that the rules couldn't have made.
pub data Saved { settings: Setup = Setup {}, moves: List<Move> = [] }
Saved is Json

// A save that has an illegal move can't be read, any more than one that's garbled.
pub fn read_save(text: Str) -> Saved? {
  spec decoded = json.try_decode<Saved>(text)
  claim result == if decoded is some(it) and reached(it) is not none { decoded } else { none }

  saved = try json.try_decode<Saved>(text)
  _ = try game.replay(ponds.numbered(saved.settings.pond), saved.moves)
  saved
}

spec fn reached(saved: Saved) -> Game? {
  game.reached(ponds.numbered(saved.settings.pond), saved.moves)
}

pub fn Saved.resume(self) -> Game {
  claim identical(some(result), reached(self))

  // Neither a reload nor Undo loses a move that it was given.
  claim result.moves == @moves

  game.replay(ponds.numbered(@settings.pond), @moves) else panic("a save is checked as it's read")
}

// Whether a game with these settings and moves is this one, or went on from it.
pub fn Saved.leads_to(self, settings: Setup, moves: [Move]) -> Bool {
  claim result == (settings == @settings and every at, move in @moves { moves.get(at) == move })

  settings == @settings and moves.size >= @moves.size and moves[..@moves.size] == @moves
}
