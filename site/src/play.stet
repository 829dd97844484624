// The game that's being played, and the computer's turns in it.
import storage
import widgets/toasts
import ./alarm
import ./rules/game { Game }
import ./rules/grid
import ./rules/pond { Move, Team }
import ./rules/story
import ./setup { Saved, Setup }
import ./thinker

// The computer lets the last move's ripple spread before it makes its own.
const pause_before_reply = 1500ms

// A tab that opens on a spoiled save gives the others this long to put it right, before it says so.
const pause_before_report = 1s

// The slot keeps a copy of a save that it can't read, as "game.unread".
live saved =
  storage.slot("game", Saved {}, from_text: setup.read_save, on.outside_change: follow_other_tab())

live is_save_lost = @saved.found is none or @saved.is_unreadable

// A tab isn't always told that the save has gone, so it looks when another raises the alarm.
live alarms = storage.watch(alarm.key, on.outside_change: @saved.read_again())

pub var settings = @saved.value.settings
pub var current = @saved.value.resume()

live own_game = saved_after(@current.moves.size)

// This counts the changes to the game, so that what was begun before one can be dropped.
pub var version = 0

// The played turn that's being looked back at, counted from 1.
pub var past_turn: Int? = none

// The position that the page shows. Looking back, it's the one just before that turn's move.
pub live shown = if @past_turn is some(turn) { saved_after(turn - 1).resume() } else { @current }

// No turn follows the freeze, so nothing is settling then.
pub live settling = grid.cells.filter(cell => @shown.is_settling(cell) and not @shown.is_frozen())

pub live turns = story.turns(@settings.starting_pond(), @current.moves)

pub live best_scoop = if @current.is_frozen() { story.best_scoop(@turns) } else { none }

pub live is_computers_turn =
  not @current.is_frozen() and @current.team_to_move() == :violet and @settings.rival != :friend

pub live can_move = not @current.is_frozen() and not @is_computers_turn and @past_turn is none

// Undo goes back to before a person's last move, and so takes the computer's reply with it.
live persons_last_turn = @turns.find_last_where(turn => is_person(turn.team))

pub live can_undo = @persons_last_turn is not none and @past_turn is none

pub live can_play_on = @past_turn is some(turn) and is_person(@turns[turn - 1].team)

fn is_person(team: Team) -> Bool { team == :gold or @settings.rival == :friend }

// The game as it would have been saved after this many turns.
pub fn saved_after(count: Int) -> Saved {
  Saved { settings: @settings, moves: @current.moves[..count] }
}

pub fn look_at(turn: Int) {
  if 1 <= turn <= @current.moves.size { @past_turn = turn }
}

pub fn stop_looking_back() { @past_turn = none }

pub fn start(chosen: Setup) {
  alarm.call_off()
  @settings = chosen
  show(Game(chosen.starting_pond()))
}

// Makes a person's move.
pub fn make(move: Move) {
  if @can_move and @current.allows(move) { choose(@current.after(move)) }
}

pub fn undo() {
  if @can_undo and @persons_last_turn is some(kept) { choose(saved_after(kept).resume()) }
}

// Drops the turn on show, and all later ones.
pub fn play_on() {
  if @can_play_on { choose(@shown) }
}

// What a person chooses is every tab's game, even after an alarm.
fn choose(take next: Game) {
  alarm.call_off()
  go_on_to(next)
}

// A tab that was asleep may have missed another's saves. What it worked out from the older game is
// then dropped, and it catches up instead.
fn go_on_to(take next: Game) {
  (known, is_keeping) = (copy @saved.value, is_keeping_game())
  @saved.read_again()
  is_up_to_date = @saved.found is none or @saved.value == known
  if is_up_to_date or is_keeping { show(next) } else { follow_other_tab() }
}

fn show(take next: Game) {
  @saved.set(Saved { settings: @settings, moves: next.moves })
  take_up(@settings, next)
}

// If the save has been erased or spoiled, this tab's game may be the only copy, so it stays.
fn is_keeping_game() -> Bool { alarm.is_raised() and not @own_game.is_untouched() }

fn follow_other_tab() {
  latest = @saved.found else return
  if not is_keeping_game() {
    alarm.dismiss()
    take_up(latest.settings, latest.resume())
  } else if latest.is_untouched() {
    // A new tab began afresh before this one could answer it.
    @saved.set(@own_game)
  }
}

fn take_up(take chosen: Setup, take next: Game) {
  if @past_turn is some(turn) and not saved_after(turn).leads_to(chosen, next.moves) {
    stop_looking_back()
  }

  @settings = chosen
  @current = next
  @version += 1
}

// A tab that has a game saves it again. One that opened with none waits for another to do that.
task mend_lost_save {
  run while @is_save_lost

  alarm.raise()
  if @own_game != Saved {} {
    // The slot only replaces a spoiled save, and keeps its copy, when it's given a different value.
    if @saved.is_unreadable { @saved.set(Saved {}) }
    @saved.set(@own_game)
    return
  }

  await sleep(pause_before_report)
  if not @saved.is_unreadable { return }
  toasts.show(
    "The saved game couldn't be read, so this is a new one.",
    kind: :warning,
    duration: 0s,
  )
}

task reply {
  run while @is_computers_turn
  restart on @version

  skill = @settings.rival.skill else panic("every rival but a friend has a skill")
  (position, game) = (@current, @own_game)
  await sleep(pause_before_reply)
  go_on_to(position.after(await thinker.reply_to(game, skill)))
}
