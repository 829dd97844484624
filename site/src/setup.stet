// What's chosen before a game begins.
import ./rules/opponent { Skill }
import ./rules/ponds

// Who plays Violet.
pub table Rival | title: Str    | manner: Str                            | skill: Skill? {
  dabbler       | "The Dabbler" | "Plays any fair move that it fancies." | :dabbler
  digger        | "The Digger"  | "Always takes the biggest gain."       | :digger
  schemer       | "The Schemer" | "Allows for your best reply."          | :schemer
  friend        | "A friend"    | "Take turns on this screen."           | none
}

pub data Setup { pond: ponds.Number = 1, rival: Rival = :digger }
