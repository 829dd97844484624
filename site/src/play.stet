// The game that's being played.
import ./rules/game { Game }
import ./rules/ponds

pub var current = Game(ponds.numbered(1))
