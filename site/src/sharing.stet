// The save, which all of a browser's tabs share. This is whose game wins, and when:
//
// 1. A new game replaces whatever is saved.
// 2. Otherwise the save wins. A tab loads another's game as soon as it hears of it. One that was
//    asleep finds out at its next change to the game, which it drops.
// 3. If the save is lost, by being erased or spoiled, the open game wins. A tab that finds that out
//    raises the alarm, and saves its own game again.
// 4. After an alarm, whatever is saved was put there by a tab on its own, so a tab keeps any game
//    that a person has touched. It saves that over an untouched one, and leaves any other alone.
// 5. When a person next changes the game, in any tab, the alarm is over, and so that game wins.
import page
import storage
import widgets/toasts
import ./play
import ./setup { Saved, Setup }

const alarm_key = "game.lost"

// A tab that opens on a spoiled save gives the others this long to put it right, before it says so.
const pause_before_report = 1s

// Who is changing the game.
pub type Author = person | computer

// Each alarm has a text of its own. This one was raised before the tab took its game from the save,
// and so isn't about that game.
var outdated_alarm = latest_alarm()

// The slot keeps a copy of a save that it can't read, as "game.unread".
live slot =
  storage.slot("game", Saved {}, from_text: setup.read_save, on.outside_change: follow_other_tab())

live is_save_lost = @slot.found is none or @slot.is_unreadable

// A tab isn't always told that the save has gone, so it looks when another raises the alarm.
live alarms = storage.watch(alarm_key, on.outside_change: @slot.read_again())

// What this tab last knew to be saved, or else pond 1.
pub live saved: Saved = @slot.value

pub fn save_new_game(settings: Setup) {
  end_alarm_in_every_tab()
  @slot.set(Saved { settings })
}

// Returns false if the tab was behind, and has loaded the save instead.
pub fn try_save(changed: Saved, author: Author) -> Bool {
  if author == :person { end_alarm_in_every_tab() }
  (known, is_keeping) = (copy @slot.value, is_keeping_own_game())
  @slot.read_again()
  is_behind = @slot.found is not none and @slot.value != known
  if is_behind and not is_keeping {
    follow_other_tab()
    return false
  }

  @slot.set(changed)
  true
}

fn follow_other_tab() {
  latest = @slot.found else return
  if not is_keeping_own_game() {
    @outdated_alarm = latest_alarm()
    play.load(latest.settings, latest.resume())
  } else if is_untouched(latest) {
    // A new tab began afresh before this one could answer it.
    @slot.set(play.as_saved)
  }
}

task mend_lost_save {
  run while @is_save_lost

  raise_alarm()
  if not is_blank(play.as_saved) {
    // The slot only replaces a spoiled save, and keeps its copy, when it's given a different value.
    if @slot.is_unreadable { @slot.set(Saved {}) }
    @slot.set(play.as_saved)
    return
  }

  await sleep(pause_before_report)
  if not @slot.is_unreadable { return }
  toasts.show(
    "The saved game couldn't be read, so this is a new one.",
    kind: :warning,
    duration: 0s,
  )
}

fn is_keeping_own_game() -> Bool {
  is_alarm_raised = latest_alarm() is some(alarm) and alarm != @outdated_alarm
  is_alarm_raised and not is_untouched(play.as_saved)
}

// A tab that opens on a lost save has this. With nothing to put back, it waits for another tab.
fn is_blank(game: Saved) -> Bool { game == Saved {} }

// A tab can come to this by itself, since the computer opens a blank game while it waits. That one
// move is worth saving again, but mustn't win against the game of a tab that was slow to answer.
fn is_untouched(game: Saved) -> Bool { game.settings == Setup {} and game.moves.size <= 1 }

fn latest_alarm() -> Text? { Storage.get(:local, alarm_key) }

fn raise_alarm() { _ = Storage.set(:local, alarm_key, page.uuid()) }

fn end_alarm_in_every_tab() { _ = Storage.set(:local, alarm_key, none) }
