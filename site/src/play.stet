// The game that's being played, and the computer's turns in it.
import storage
import widgets/toasts
import ./rules/game { Game }
import ./rules/grid
import ./rules/pond { Move, Team }
import ./rules/story
import ./setup { Saved, Setup }
import ./thinker

// The computer lets the last move's ripple spread before it makes its own.
const pause_before_reply = 1500ms

// The slot keeps a copy of a save that it can't read, as "game.unread".
live saved =
  storage.slot("game", Saved {}, from_text: setup.read_save, on.outside_change: follow_other_tab())

pub var settings = @saved.value.settings
pub var current = @saved.value.resume()

// This counts the changes to the game, so that what was begun before one can be dropped.
pub var version = 0

// The played turn that's being looked back at, counted from 1.
pub var past_turn: Int? = none

// The position that the page shows. Looking back, it's the one just before that turn's move.
pub live shown = if @past_turn is some(turn) { saved_after(turn - 1).resume() } else { @current }

// No turn follows the freeze, so nothing is settling then.
pub live settling = grid.cells.filter(cell => @shown.is_settling(cell) and not @shown.is_frozen())

pub live turns = story.turns(@settings.starting_pond(), @current.moves)

pub live best_scoop = if @current.is_frozen() { story.best_scoop(@turns) } else { none }

pub live is_computers_turn =
  not @current.is_frozen() and @current.team_to_move() == :violet and @settings.rival != :friend

pub live can_move = not @current.is_frozen() and not @is_computers_turn and @past_turn is none

// Undo goes back to before a person's last move, and so takes the computer's reply with it.
live persons_last_turn = @turns.find_last_where(turn => is_person(turn.team))

pub live can_undo = @persons_last_turn is not none and @past_turn is none

pub live can_play_on = @past_turn is some(turn) and is_person(@turns[turn - 1].team)

fn is_person(team: Team) -> Bool { team == :gold or @settings.rival == :friend }

// The game as it would have been saved after this many turns.
pub fn saved_after(count: Int) -> Saved {
  Saved { settings: @settings, moves: @current.moves[..count] }
}

pub fn look_at(turn: Int) {
  if 1 <= turn <= @current.moves.size { @past_turn = turn }
}

pub fn stop_looking_back() { @past_turn = none }

pub fn start(chosen: Setup) {
  @settings = chosen
  show(Game(chosen.starting_pond()))
}

// Makes a person's move.
pub fn make(move: Move) {
  if @can_move and @current.allows(move) { go_on_to(@current.after(move)) }
}

pub fn undo() {
  if @can_undo and @persons_last_turn is some(kept) { go_on_to(saved_after(kept).resume()) }
}

// Drops the turn on show, and all later ones.
pub fn play_on() {
  if @can_play_on { go_on_to(@shown) }
}

// A tab that was asleep may have missed another's saves. What it worked out from the older game is
// then dropped, and it catches up instead.
fn go_on_to(take next: Game) {
  known = copy @saved.value
  @saved.read_again()
  if @saved.found is none or @saved.value == known { show(next) } else { follow_other_tab() }
}

fn show(take next: Game) {
  @saved.set(Saved { settings: @settings, moves: next.moves })
  take_up(@settings, next)
}

// If the save has been erased or spoiled, this tab's game may be the only copy, so it stays.
fn follow_other_tab() {
  latest = @saved.found else return
  take_up(latest.settings, latest.resume())
}

fn take_up(take chosen: Setup, take next: Game) {
  if @past_turn is some(turn) and not saved_after(turn).leads_to(chosen, next.moves) {
    stop_looking_back()
  }

  @settings = chosen
  @current = next
  @version += 1
}

task report_unreadable_save {
  if not @saved.is_unreadable { return }
  toasts.show(
    "The saved game couldn't be read, so this is a new one.",
    kind: :warning,
    duration: 0s,
  )
}

task reply {
  run while @is_computers_turn
  restart on @version

  skill = @settings.rival.skill else panic("every rival but a friend has a skill")
  (position, game) = (@current, Saved { settings: @settings, moves: @current.moves })
  await sleep(pause_before_reply)
  go_on_to(position.after(await thinker.reply_to(game, skill)))
}
