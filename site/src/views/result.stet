// What's shown once the pond has frozen.
import ../play
import ../words

pub view Verdict(on.again) {
  <div class="verdict">
    <h2>{words.verdict(play.current)}</h2>
    <button class="primary" on.click={on.again()}>"Play again"</button>
  </div>
}

pub view BestScoop() {
  <section class="best-scoop">
    <h2>"★ The scoop of the game"</h2>
    <p>
      if play.best_scoop is some((number, turn)) {
        "On turn {number}, {words.news(turn)} That was worth {words.signed(turn.swing())}."
      } else {
        "No scoop gained anything this time."
      }
    </p>
  </section>
}
