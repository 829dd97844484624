// This tab's game, and the ways that a person can change it.
import ./lookback
import ./rules/game { Game }
import ./rules/pond { Move, Team }
import ./rules/story
import ./setup { Saved, Setup }
import ./sharing { Author }

pub var settings = sharing.saved.settings
pub var current = sharing.saved.resume()

pub live as_saved: Saved = saved_after(@current.moves.size)

// This counts the changes to the game, so that what was begun before one can be dropped.
pub var version = 0

pub live turns = story.turns(@settings.starting_pond(), @current.moves)

pub live best_scoop = if @current.is_frozen() { story.best_scoop(@turns) } else { none }

pub live can_move =
  not @current.is_frozen() and is_person(@current.team_to_move()) and not lookback.is_on

// Undo goes back to before a person's last move, and so takes the computer's reply with it.
live persons_last_turn = @turns.last_where(turn => is_person(turn.team))?.number

pub live can_undo = @persons_last_turn is not none and not lookback.is_on

pub live can_play_on = lookback.turn is some(turn) and is_person(turn.team)

pub fn is_person(team: Team) -> Bool { team == :gold or @settings.rival == :friend }

// The game as it would have been saved after the turn that has this number.
pub fn saved_after(number: Int) -> Saved {
  Saved { settings: @settings, moves: @current.moves[..number] }
}

pub fn saved_before(number: Int) -> Saved { saved_after(number - 1) }

pub fn start(chosen: Setup) {
  sharing.save_new_game(chosen)
  load(chosen, Game(chosen.starting_pond()))
}

// Makes a person's move.
pub fn make(move: Move) {
  if @can_move and @current.allows(move) { save_and_load(@current.after(move), :person) }
}

pub fn undo() {
  if @can_undo and @persons_last_turn is some(number) {
    save_and_load(saved_before(number).resume(), :person)
  }
}

// Drops the turn on show, and all later ones.
pub fn play_on() {
  if @can_play_on { save_and_load(lookback.position, :person) }
}

// The change is dropped if this tab turns out to be behind another.
pub fn save_and_load(take next: Game, author: Author) {
  changed = Saved { settings: @settings, moves: next.moves }
  if sharing.try_save(changed, author) { load(@settings, next) }
}

// Makes this the tab's game, and leaves the save alone.
pub fn load(take chosen: Setup, take next: Game) {
  lookback.stop_unless_kept(chosen, next.moves)
  @settings = chosen
  @current = next
  @version += 1
}
