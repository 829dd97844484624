// Going through the turns that have been played, and judging them.
import page
import ./advice
import ./hand
import ./judge
import ./play
import ./rules/game { Game }
import ./rules/grid
import ./rules/judgment { Judgment, Weighed }
import ./rules/pond { Move }
import ./rules/story { Turn }
import ./setup { Saved, Setup }

// The two moves that a judged turn compares.
pub table Candidate | letter: Str | title: Str {
  played            | "P"         | "Played"
  best              | "B"         | "Best"
}

// The number of the played turn that's being looked back at.
pub var past_turn: Int? = none

pub live is_on: Bool = @past_turn is not none

// The position that the page shows. Looking back, it's the one just before that turn's move.
pub live position: Game = if @past_turn is some(number) {
  play.saved_before(number).resume()
} else {
  play.current
}

// No turn follows the freeze, so nothing is settling then.
pub live settling =
  grid.cells.filter(cell => @position.is_settling(cell) and not @position.is_frozen())

// Each is kept under the game up to the end of its turn, so it can't be taken for another game's.
var judgments = Map<Saved, Judgment>()

// Which of the turn's two moves is being previewed.
pub var choice: Candidate? = none

pub live turn: Turn? = @past_turn.map(number => play.turns[number - 1])
pub live judged: Judgment? = judgment_of(try @past_turn)

pub live chosen: Weighed? = match try @choice {
  :played => @judged?.played
  :best => @judged?.best
}

pub live preview: Turn? = @chosen.map(weighed => Turn(@position, weighed.move))

fn judgment_of(number: Int) -> Judgment? { @judgments.get(play.saved_after(number)) }

pub fn step_to(number: Int) {
  @choice = none
  if 1 <= number <= play.current.moves.size { @past_turn = number }
}

pub fn stop() { @past_turn = none }

// The game is about to become this one. The turn stays on show only if nothing up to it changes.
pub fn stop_unless_kept(settings: Setup, moves: [Move]) {
  if @past_turn is some(number) and not play.saved_after(number).leads_to(settings, moves) {
    stop()
  }
}

pub fn visit(number: Int) {
  hand.let_go()
  advice.consider(none)
  step_to(number)

  // In a small window, whatever was pressed may be a long way from the pond.
  Window.scroll_into_view("panel")
  Window.scroll_into_view("stage")
}

pub fn toggle(candidate: Candidate) {
  @choice = if @choice == candidate { none } else { candidate }
}

// The turns that have been judged, from the first up to one that hasn't.
pub live judged_so_far: List<Judgment> = judged_in_a_row()

fn judged_in_a_row() -> List<Judgment> {
  var found = List<Judgment>()
  while found.size < play.current.moves.size and judgment_of(found.size + 1) is some(next) {
    found.push(next)
  }

  found
}

pub live first_unjudged: Int? = if @judged_so_far.size < play.current.moves.size {
  @judged_so_far.size + 1
} else {
  none
}

// The game up to the end of the turn that's to be judged now. The turn on show comes first.
live next_to_judge: Saved? = match @past_turn {
  some(number) if @judged is none => play.saved_after(number)
  _ if play.current.is_frozen() => play.saved_after(try @first_unjudged)
  else => none
}

task judge_turns {
  restart on @next_to_judge

  game = copy @next_to_judge else return
  move = game.moves.last() else panic("a played turn has a move")
  found = await judge.judge(play.saved_before(game.moves.size), move)
  @judgments.retain((known, _) => known.leads_to(play.settings, play.current.moves))
  @judgments[game] = found
}
