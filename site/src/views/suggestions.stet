// The best scoops, and any better swim. Pointing at one previews it, and pressing it plays it.
import ../advice
import ../play
import ../rules/story { Turn }
import ../words

pub view Suggestions() {
  <section class="suggestions">
    <header>
      <h2>"Small scoops, large effects"</h2>
      <input
        type="checkbox"
        role="switch"
        aria-label="Suggest scoops"
        checked={advice.is_wanted}
        on.change={advice.set_wanted(checked)}
      />
    </header>
    <div class="found" tabindex="-1">
      for index, found in advice.suggestions key index {
        <Suggestion index={index} turn={Turn(play.current, found.move)}/>
      }
      if advice.suggestions.is_empty() { <p>{why_none()}</p> }
    </div>
  </section>
}

view Suggestion(index: Int, turn: Turn) {
  <button
    on.pointerenter={advice.consider(index)}
    on.focus={advice.consider(index)}
    on.pointerleave={advice.consider(none)}
    on.blur={advice.consider(none)}
    // Between two people, the second half of a double click would take the other one's turn.
    on.click={if event.click_count < 2 { play.make(turn.move) }}
  >
    <b>{advice.letters[index]}</b>
    " "
    <span>
      if turn.move.kind == :swim { "Swim: " }
      "{words.changing_hands(turn)} "
      <small>
        {advice.weighing_of(turn.move).map(it => words.best_reply(it)) else words.weighing}
      </small>
    </span>
    " "
    <strong>{words.signed(turn.gain())}</strong>
  </button>
}

fn why_none() -> Text {
  if not advice.is_wanted { return words.suggestions_are_off }
  if not play.can_move { return words.suggestions_will_come }
  words.nothing_to_suggest
}
