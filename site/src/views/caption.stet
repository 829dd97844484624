// The two lines under the pond: what just happened, and what to do next.
import ../computer
import ../hand
import ../lookback
import ../play
import ../preview
import ../words

pub view Caption() {
  <div class="caption" role="status">
    <p class="news">{news()}</p>
    <p class="prompt">{prompt()}</p>
  </div>
}

fn news() -> Text {
  if lookback.turn is some(turn) {
    return lookback.chosen.map(chosen => words.answer(chosen, turn.team))
      else words.just_before(turn)
  }

  play.turns.last().map(turn => words.news(turn)) else words.who_opens
}

fn prompt() -> Text {
  if preview.turn is some(turn) { return words.forecast(turn) }
  if lookback.judged is some(judged) { return words.finding(judged) }
  if lookback.is_on { return words.judging }
  if computer.is_to_move { return words.thinking(play.settings.rival) }
  if hand.options.first() is some(option) { return words.where_to(option.move.kind) }
  if hand.chosen is some(cell) { return words.refusal(play.current, cell) }
  if play.current.is_frozen() { return words.frozen(play.current) }
  words.your_turn(play.current.team_to_move())
}
