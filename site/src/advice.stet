// The page's own search for small earthworks with large effects.
import storage
import ./play
import ./rules/search { Rated }
import ./rules/story { Turn }

pub const letters = ["A", "B", "C"]

live preference = storage.slot("suggestions", true)
pub live is_wanted = @preference.value

// The one that a person is looking at, as its place in the list and the game's version then.
var considered: (Int, Int)? = none

pub live earthworks: List<Rated> = if @is_wanted and play.is_persons_turn {
  search.best_earthworks(play.current, letters.size)
} else {
  []
}

// Someone who only ever digs is soon boxed in, so they're told when a swim would gain more.
pub live better_swim: Int? = match search.best_swim(play.current) {
  some(swing) if @earthworks.first() is some(best) and swing > best.swing => swing
  else => none
}

pub live preview: Turn? = match @considered {
  some((index, version)) if version == play.version =>
    @earthworks.get(index).map(found => Turn(play.current, found.move))
  else => none
}

pub fn set_wanted(wanted: Bool) { @preference.set(wanted) }

pub fn consider(index: Int?) { @considered = index.map(it => (it, play.version)) }
