// The move that a person is in the middle of making. They pick up a beetle or a scoop of mud, and
// then put it down, with either two presses or one drag.
import ./advice
import ./fleeting { Fleeting }
import ./play
import ./rules/grid { Cell }
import ./rules/pond { Move }
import ./rules/search { Rated }
import ./rules/story { Turn }

// No real pointer has this id.
const keyboard = -2

data Press { pointer: Int, was_held: Cell? }

var choice: Fleeting<Cell>? = none
var press: Press? = none

pub var pointed: Cell? = none

// The cell that they last chose in this turn, whether or not there was anything to pick up.
pub live chosen: Cell? = @choice?.get()
pub live options: List<Rated> = @chosen.map(cell => options_from(cell)) else []
pub live held: Cell? = if @options.is_empty() { none } else { @chosen }
pub live inspected: Cell? = @pointed else @chosen
pub live preview: Turn? = move_to(@pointed).map(move => Turn(play.current, move))

fn options_from(cell: Cell) -> List<Rated> {
  play.current.moves_from(cell).map(move => search.rate(play.current, move))
}

fn move_to(cell: Cell?) -> Move? { @options.first_where(option => option.move.to == cell)?.move }

fn choose(cell: Cell?) {
  if play.can_move { @choice = cell.map(it => Fleeting(it)) }
}

// The mouse or the focus may have been left on a suggestion, whose preview would hide this cell's.
pub fn point_at(cell: Cell?) {
  @pointed = cell
  if cell is not none { advice.consider(none) }
}

pub fn let_go() {
  @choice = none
  @press = none
}

// A move waits for the release, so that a finger can rest on a cell and see what it would do.
pub fn press_on(cell: Cell?, pointer: Int) {
  point_at(cell)
  @press = Press { pointer, was_held: @held }
  if move_to(cell) is none { choose(cell) }
}

pub fn release_on(cell: Cell?, pointer: Int) {
  ended = @press else return
  if ended.pointer != pointer { return }
  @press = none
  if move_to(cell) is some(move) { play.make(move) } else if cell == ended.was_held { let_go() }
}

pub fn pick_pointed() {
  press_on(@pointed, keyboard)
  release_on(@pointed, keyboard)
}
