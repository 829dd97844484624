// What's shown in place of the game's own controls while a played turn is on show.
import ../play

pub view Steps(number: Int) {
  <nav class="steps" aria-label="Looking back">
    <h2 aria-live="polite">"Looking back at turn {number}"</h2>
    <div class="row">
      <button disabled={number == 1} on.click={play.look_at(number - 1)}>"Earlier"</button>
      <button disabled={number == play.turns.size} on.click={play.look_at(number + 1)}>
        "Later"
      </button>
      <button class="primary" on.click={play.stop_looking_back()}>"Back to the game"</button>
    </div>
  </nav>
}
