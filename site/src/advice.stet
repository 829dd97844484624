// The suggestions that are on offer, with their best replies, and the one that's being considered.
// rules/search.stet finds them.
import storage
import ./fleeting { Fleeting }
import ./judge
import ./play
import ./rules/judgment { Weighed }
import ./rules/pond { Move }
import ./rules/search { Rated }
import ./rules/story { Turn }

const most_scoops = 3

pub const letters = ["A", "B", "C", "D"]

live preference = storage.slot("suggestions", true)
pub live is_wanted = @preference.value

// The one that a person is looking at, as its place in the list.
var considered: Fleeting<Int>? = none

pub live suggestions: List<Rated> = if @is_wanted and play.can_move {
  search.suggestions(play.current, most_scoops)
} else {
  []
}

pub live preview: Turn? =
  @suggestions.get(try @considered?.get()).map(found => Turn(play.current, found.move))

// The suggestions that have been weighed so far.
var weighed = Fleeting(List<Weighed>())

pub fn weighing_of(move: Move) -> Weighed? { @weighed.get()?.first_where(it => it.move == move) }

task weigh_suggestions {
  restart on play.version, @suggestions

  @weighed = Fleeting(List<Weighed>())
  game = play.as_saved
  for move in @suggestions.map(found => found.move) {
    found = await judge.weigh(game, move)
    @weighed.change(so_far => so_far.push(found))
  }
}

pub fn set_wanted(wanted: Bool) { @preference.set(wanted) }

pub fn consider(index: Int?) { @considered = index.map(it => Fleeting(it)) }
