// Whose turn it is, what they may do with it, and who has won.
import ./grid { Cell, cell_count }
import ./pond { Kind, Move, Pond, Team, is_fair_scoop, is_fair_swim }
import ./territory { Survey }

pub const turn_count = 24

pub type Game { pub readonly survey: Survey, pub readonly moves: List<Move> }
  claim @moves.size <= turn_count

pub fn Game.new(take pond: Pond) -> Game {
  claim identical(result.survey.pond, pond) and result.moves.is_empty()

  Game { survey: Survey(pond), moves: [] }
}

// Violet opens, so Gold has the last word.
pub fn Game.team_to_move(self) -> Team {
  if @moves.size % 2 == 0 { :violet } else { :gold }
}

// The turn that comes next. Turns are always counted from 1, as a player counts them.
pub fn Game.turn_number(self) -> Int { @moves.size + 1 }

pub fn Game.turns_left(self) -> Int { turn_count - @moves.size }

pub fn Game.is_frozen(self) -> Bool { @turns_left() == 0 }

// The two cells of a scoop are left alone for a turn, or the best reply would be to put it back.
pub fn Game.is_settling(self, cell: Cell) -> Bool {
  last = @moves.last() else return false
  last.kind == :scoop and (cell == last.from or cell == last.to)
}

// Who may make which move, as a player is told it. This uses none of the helpers above.
spec fn is_by_the_rules(game: Game, move: Move) -> Bool {
  (pond, turns_taken) = (game.survey.pond, game.moves.size)
  is_golds_turn = turns_taken % 2 == 1
  if turns_taken >= 24 { return false }
  if move.kind == :swim {
    own_beetles = if is_golds_turn { pond.beetles[..3] } else { pond.beetles[3..] }
    return is_fair_swim(pond, move.from, move.to) and own_beetles.has(move.from)
  }

  (gold, violet) = (game.survey.seconds(:gold, move.from), game.survey.seconds(:violet, move.from))
  is_own_cell = if is_golds_turn { gold < violet } else { violet < gold }
  is_fresh_mud = game.moves.last() is some(last)
    and last.kind == :scoop
    and any cell in [move.from, move.to] { cell == last.from or cell == last.to }
  is_fair_scoop(pond, move.from, move.to) and is_own_cell and not is_fresh_mud
}

pub fn Game.allows(self, move: Move) -> Bool {
  claim result == is_by_the_rules(self, move)

  if @is_frozen() or not @survey.pond.allows(move) { return false }
  match move.kind {
    :swim => @survey.pond.cells_of(@team_to_move()).has(move.from)
    :scoop => @survey.owner(move.from) == @team_to_move()
      and not @is_settling(move.from)
      and not @is_settling(move.to)
  }
}

pub fn Game.after(self, move: Move) -> Game {
  require @allows(move)
  claim result.moves == @moves + [move]
  claim result.survey.pond == @survey.pond.after(move)

  // Nobody moves twice in a row, and nobody can just reverse the other's move.
  claim result.team_to_move() != @team_to_move()
  claim not result.allows(Move { kind: move.kind, from: move.to, to: move.from })

  // Nobody can move the other team's beetles.
  spec waiting = @team_to_move().other()
  claim result.survey.pond.cells_of(waiting) == @survey.pond.cells_of(waiting)

  Game { survey: @survey.after(move), moves: copy @moves + [move] }
}

pub fn Game.moves_from(self, from: Cell) -> List<Move> {
  claim every move: Move { result.has(move) == (move.from == from and @allows(move)) }
  claim result.all_distinct(move => move)

  kind: Kind = if @survey.pond.beetles.has(from) { :swim } else { :scoop }
  ends = @survey.pond.within_reach(from)
  var moves = List<Move>()
  for at, to in ends {
    invariant every move: Move {
      moves.has(move) == (move.from == from and ends[..at].has(move.to) and @allows(move))
    }

    move = Move { kind, from, to }
    if @allows(move) { moves.push(move) }
  }

  moves
}

pub fn Game.legal_moves(self) -> List<Move> {
  claim every move: Move { result.has(move) == @allows(move) }
  claim result.all_distinct(move => move)
  claim result.is_empty() == @is_frozen()

  proof if not @is_frozen() { always_has_a_swim(self) }
  var moves = List<Move>()
  for from in 0..cell_count {
    invariant every move: Move { moves.has(move) == (move.from < from and @allows(move)) }

    moves.append(@moves_from(from))
  }

  moves
}

// Nobody is ever stuck before the freeze, since one of their beetles can always swim.
pub proof fn always_has_a_swim(game: Game) {
  require not game.is_frozen()
  claim any move: Move { move.kind == :swim and game.allows(move) }

  pond.team_can_swim(game.survey.pond, game.team_to_move())
}

pub type Outcome = playing | won(Team) | drawn

pub fn Game.outcome(self) -> Outcome {
  claim (result == :playing) == (@moves.size < turn_count)
  claim every team: Team {
    (result == :won(team))
      == (@is_frozen() and @survey.held_by(team) > @survey.held_by(team.other()))
  }

  if not @is_frozen() { return :playing }
  lead = @survey.lead(:gold)
  if lead > 0 { :won(:gold) } else if lead < 0 { :won(:violet) } else { :drawn }
}

// The game that players would reach by making these moves one at a time, if each is legal by then.
pub spec fn reached(start: Pond, moves: [Move]) -> Game? {
  claim if result is some(game) { game.moves == moves }

  last = moves.last() else return Game(start)
  before = try reached(start, moves[..moves.size - 1])
  if before.allows(last) { before.after(last) } else { none }
}

// Plays the moves in order, and gives none if one of them breaks the rules.
pub fn replay(take pond: Pond, moves: [Move]) -> Game? {
  claim identical(result, reached(pond, moves))
  claim terminates
  claim never panics

  var game = Game(pond)
  for at, move in moves {
    invariant identical(some(game), reached(pond, moves[..at]))

    if not game.allows(move) { return none }
    game = game.after(move)
  }

  game
}

// A game's moves always lead back to it, so they're all that a save needs.
pub proof fn moves_tell_all(start: Pond, game: Game, move: Move) {
  require identical(reached(start, game.moves), some(game)) and game.allows(move)
  claim identical(reached(start, game.after(move).moves), some(game.after(move)))
}

// Undo plays the first few moves again, and they're never refused.
pub proof fn can_go_back(start: Pond, moves: [Move], kept: Size) {
  require reached(start, moves) is not none and kept <= moves.size
  claim reached(start, moves[..kept]) is not none

  if kept < moves.size { can_go_back(start, moves[..moves.size - 1], kept) }
}
