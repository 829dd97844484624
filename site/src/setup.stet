// What's chosen before a game begins, and what's saved of a game.
import json { Json }
import ./rules/game { Game }
import ./rules/opponent { Skill }
import ./rules/pond { Move, Pond, Team }
import ./rules/ponds

// Who plays Violet.
pub table Rival | title: Str    | manner: Str                                | skill: Skill? {
  dabbler       | "The Dabbler" | "Easy. Picks any of its dozen best moves." | :dabbler
  digger        | "The Digger"  | "Medium. Always takes the biggest gain."   | :digger
  schemer       | "The Schemer" | "Hard. Allows for your best reply."        | :schemer
  friend        | "A friend"    | "Take turns on this screen."               | none
}

Rival is Json

pub data Setup { pond: ponds.Number = 1, rival: Rival = :digger, head_start: Team? = none }
Setup is Json

// The pond as it is before the first move.
pub fn Setup.starting_pond(self) -> Pond {
  claim if @head_start is none { identical(result, ponds.numbered(@pond)) }
  claim every team: Team {
    if @head_start == team {
      identical(result, ponds.numbered(@pond).with_head_start(team))
    }
  }

  numbered = ponds.numbered(@pond)
  if @head_start is some(team) { numbered.with_head_start(team) } else { numbered }
}

// How many more cells a team has than the other, before the first move.
pub fn Setup.starting_lead(self, team: Team) -> Int {
  claim reached(Saved { settings: self }) is some(begun)
    and result == begun.survey.held_by(team) - begun.survey.held_by(team.other())

  Game(@starting_pond()).survey.lead(team)
}

// Only the setup and the moves are saved, and they're played again by the rules. So no save,
// however it was edited, can hold a pond that the rules couldn't have made.
pub data Saved { settings: Setup = Setup {}, moves: List<Move> = [] }
Saved is Json

// A save that has an illegal move can't be read, any more than one that's garbled.
pub fn read_save(text: Str) -> Saved? {
  spec decoded = json.try_decode<Saved>(text)
  claim result == if decoded is some(it) and reached(it) is not none { decoded } else { none }

  saved = try json.try_decode<Saved>(text)
  _ = try game.replay(saved.settings.starting_pond(), saved.moves)
  saved
}

spec fn reached(saved: Saved) -> Game? { game.reached(saved.settings.starting_pond(), saved.moves) }

pub fn Saved.resume(self) -> Game {
  claim identical(some(result), reached(self))

  // Neither a reload nor Undo loses a move that it was given.
  claim result.moves == @moves

  game.replay(@settings.starting_pond(), @moves) else panic("a save is checked as it's read")
}

// Whether a game with these settings and moves is this one, or went on from it.
pub fn Saved.leads_to(self, settings: Setup, moves: [Move]) -> Bool {
  claim result == (settings == @settings and every at, move in @moves { moves.get(at) == move })

  settings == @settings and moves.size >= @moves.size and moves[..@moves.size] == @moves
}
