// The game that's being played, and the computer's turns in it.
import ./rules/game { Game }
import ./rules/grid
import ./rules/pond { Move, Team }
import ./rules/story
import ./setup { Saved, Setup }
import ./sharing { Author }
import ./thinker

// The computer lets the last move's ripple spread before it makes its own.
const pause_before_reply = 1500ms

pub var settings = sharing.saved.settings
pub var current = sharing.saved.resume()

pub live as_saved: Saved = saved_after(@current.moves.size)

// This counts the changes to the game, so that what was begun before one can be dropped.
pub var version = 0

// The played turn that's being looked back at, counted from 1.
pub var past_turn: Int? = none

// The position that the page shows. Looking back, it's the one just before that turn's move.
pub live shown = if @past_turn is some(turn) { saved_after(turn - 1).resume() } else { @current }

// No turn follows the freeze, so nothing is settling then.
pub live settling = grid.cells.filter(cell => @shown.is_settling(cell) and not @shown.is_frozen())

pub live turns = story.turns(@settings.starting_pond(), @current.moves)

pub live best_scoop = if @current.is_frozen() { story.best_scoop(@turns) } else { none }

pub live is_computers_turn =
  not @current.is_frozen() and @current.team_to_move() == :violet and @settings.rival != :friend

pub live can_move = not @current.is_frozen() and not @is_computers_turn and @past_turn is none

// Undo goes back to before a person's last move, and so takes the computer's reply with it.
live persons_last_turn = @turns.find_last_where(turn => is_person(turn.team))

pub live can_undo = @persons_last_turn is not none and @past_turn is none

pub live can_play_on = @past_turn is some(turn) and is_person(@turns[turn - 1].team)

fn is_person(team: Team) -> Bool { team == :gold or @settings.rival == :friend }

// The game as it would have been saved after this many turns.
pub fn saved_after(count: Int) -> Saved {
  Saved { settings: @settings, moves: @current.moves[..count] }
}

pub fn look_at(turn: Int) {
  if 1 <= turn <= @current.moves.size { @past_turn = turn }
}

pub fn stop_looking_back() { @past_turn = none }

pub fn start(chosen: Setup) {
  sharing.save_new_game(chosen)
  load(chosen, Game(chosen.starting_pond()))
}

// Makes a person's move.
pub fn make(move: Move) {
  if @can_move and @current.allows(move) { save_and_load(@current.after(move), :person) }
}

pub fn undo() {
  if @can_undo and @persons_last_turn is some(kept) {
    save_and_load(saved_after(kept).resume(), :person)
  }
}

// Drops the turn on show, and all later ones.
pub fn play_on() {
  if @can_play_on { save_and_load(@shown, :person) }
}

// The change is dropped if this tab turns out to be behind another.
fn save_and_load(take next: Game, author: Author) {
  changed = Saved { settings: @settings, moves: next.moves }
  if sharing.try_save(changed, author) { load(@settings, next) }
}

// Makes this the tab's game, and leaves the save alone.
pub fn load(take chosen: Setup, take next: Game) {
  if @past_turn is some(turn) and not saved_after(turn).leads_to(chosen, next.moves) {
    stop_looking_back()
  }

  @settings = chosen
  @current = next
  @version += 1
}

task reply {
  run while @is_computers_turn
  restart on @version

  skill = @settings.rival.skill else panic("every rival but a friend has a skill")
  (position, game) = (@current, @as_saved)
  await sleep(pause_before_reply)
  save_and_load(position.after(await thinker.reply_to(game, skill)), :computer)
}
