// The suggestions that are on offer, with their best replies, and the one that's being considered.
// rules/search.stet finds them.
import storage
import ./judge
import ./play
import ./rules/judgment { Weighed }
import ./rules/pond { Move }
import ./rules/search { Rated }
import ./rules/story { Turn }

const most_scoops = 3

pub const letters = ["A", "B", "C", "D"]

live preference = storage.slot("suggestions", true)
pub live is_wanted = @preference.value

// The one that a person is looking at, as its place in the list and the game's version then.
var considered: (Int, Int)? = none

pub live suggestions: List<Rated> = if @is_wanted and play.can_move {
  search.suggestions(play.current, most_scoops)
} else {
  []
}

pub live preview: Turn? = match @considered {
  some((index, version)) if version == play.version =>
    @suggestions.get(index).map(found => Turn(play.current, found.move))
  else => none
}

// The suggestions that have been weighed so far, each with the game's version then.
var weighed: List<(Int, Weighed)> = []

pub fn weighing_of(move: Move) -> Weighed? {
  @weighed.first_where(((version, it)) => version == play.version and it.move == move)?.1
}

task weigh_suggestions {
  restart on play.version, @suggestions

  @weighed = []
  (version, game) = (play.version, play.as_saved)
  for move in @suggestions.map(found => found.move) {
    found = await judge.weigh(game, move)
    @weighed.push((version, found))
  }
}

pub fn set_wanted(wanted: Bool) { @preference.set(wanted) }

pub fn consider(index: Int?) { @considered = index.map(it => (it, play.version)) }
