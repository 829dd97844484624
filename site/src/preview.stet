// The move that's being tried out, which the pond marks and the prompt forecasts.
import ./advice
import ./hand
import ./lookback
import ./rules/story { Turn }

// A suggestion wins over the move in hand, until a cell is next pointed at.
pub live turn: Turn? = if lookback.is_on {
  lookback.preview
} else {
  advice.preview else hand.preview
}
