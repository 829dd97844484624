// Going through the turns that have been played.
import page
import ./advice
import ./hand
import ./play
import ./rules/story { Turn }

pub live turn: Turn? = play.past_turn.map(number => play.turns[number - 1])

pub fn visit(number: Int) {
  hand.let_go()
  advice.consider(none)
  play.look_at(number)

  // In a small window, whatever was pressed may be a long way from the pond.
  Window.scroll_into_view("panel")
  Window.scroll_into_view("stage")
}
