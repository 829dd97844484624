// The two lines under the pond: what just happened, and what to do next.
import ../advice
import ../computer
import ../hand
import ../lookback
import ../play
import ../preview
import ../words

pub view Caption() {
  <div class="caption" role="status">
    <p class="news">{news()}</p>
    <p class="prompt">{prompt()}</p>
  </div>
}

fn news() -> Text {
  if lookback.turn is some(turn) {
    return lookback.chosen.map(chosen => words.answer(chosen, turn.team))
      else words.just_before(turn)
  }

  play.turns.last().map(turn => words.news(turn)) else "Violet opens, and Gold has the last word."
}

fn prompt() -> Text {
  if preview.turn is some(turn) { return words.forecast(turn) }
  if lookback.judged is some(judged) { return words.finding(judged) }
  if lookback.is_on { return words.judging }
  if computer.is_to_move { return "{play.settings.rival.title} is sizing up the mud…" }
  if hand.options.first() is some(option) { return words.where_to(option.move.kind) }
  if hand.chosen is some(cell) { return words.refusal(play.current, cell) }
  if play.current.is_frozen() { return "The pond has frozen. {words.verdict(play.current)}." }
  words.your_turn(play.current.team_to_move())
}
