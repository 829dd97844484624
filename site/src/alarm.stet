// How a tab tells the others that the save has been lost. Until a person next changes the game,
// whatever is saved was put there by a tab on its own, and is no reason to give up an open game.
import page

pub const key = "game.lost"

// Each alarm has a text of its own. This one was raised before the tab took its game from the save,
// and so isn't about that game.
var earlier = Storage.get(:local, key)

pub fn raise() { _ = Storage.set(:local, key, page.uuid()) }

pub fn call_off() { _ = Storage.set(:local, key, none) }

pub fn dismiss() { @earlier = Storage.get(:local, key) }

pub fn is_raised() -> Bool {
  Storage.get(:local, key) is some(latest) and latest != @earlier
}
