// What's shown once the pond has frozen.
import ../lookback
import ../play
import ../rules/judgment
import ../rules/pond { Team }
import ../words

pub view Verdict(on.again) {
  <div class="verdict">
    <h2>{words.verdict(play.current)}</h2>
    <button class="primary" on.click={on.again()}>"Play again"</button>
  </div>
}

pub view CostliestTurns() {
  <section class="costliest">
    <h2>"The costliest turns"</h2>
    <div class="moves">
      if lookback.first_unjudged is some(number) {
        <p>"Judging turn {number} of {play.current.moves.size}…"</p>
      } else {
        for team in Team.all { <CostliestTurn team={team}/> }
      }
    </div>
  </section>
}

view CostliestTurn(team: Team) {
  if judgment.costliest(lookback.judged_so_far, team) is some(worst) {
    <button class={team.name} on.click={lookback.visit(worst.number)}>
      <span>"{words.team_name(team)}: turn {worst.number}"</span>
      " "
      <strong>"missed {worst.missed()}"</strong>
    </button>
  } else {
    <p>"{words.team_name(team)} missed nothing."</p>
  }
}

pub view BestScoop() {
  <section class="best-scoop">
    <h2>"★ The scoop of the game"</h2>
    <p>
      if play.best_scoop is some(turn) {
        <button on.click={lookback.visit(turn.number)}>
          "On turn {turn.number}, {words.news(turn)} That was worth {words.signed(turn.gain())}."
        </button>
      } else {
        "No scoop gained anything this time."
      }
    </p>
  </section>
}
