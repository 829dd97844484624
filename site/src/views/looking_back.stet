// What's shown in place of the game's own controls while a played turn is on show.
import widgets/dialog
import ../lookback { Candidate }
import ../play
import ../rules/judgment { Weighed }
import ../rules/pond { Team }
import ../words

pub view Steps(number: Int) {
  <nav class="steps" aria-label="Looking back">
    <h2 aria-live="polite">"Looking back at turn {number}"</h2>
    <div class="row">
      <button disabled={number == 1} on.click={lookback.step_to(number - 1)}>"Earlier"</button>
      <button disabled={number == play.turns.size} on.click={lookback.step_to(number + 1)}>
        "Later"
      </button>
      <button class="primary" on.click={lookback.stop()}>"Back to the game"</button>
    </div>
  </nav>
}

// The move that was played, and the best move if that was better.
pub view Comparison(number: Int) {
  <section class="comparison">
    <header><h2>"Turn {number}"</h2></header>
    <div class="moves">
      if lookback.judged is some(judged) {
        <CandidateButton candidate={:played} team={judged.team} weighed={judged.played}/>
        if judged.missed() > 0 {
          <CandidateButton candidate={:best} team={judged.team} weighed={judged.best}/>
        } else {
          <p>"Nothing was better."</p>
        }
      } else {
        <p>{words.judging}</p>
      }
    </div>
    if play.can_play_on { <PlayOn number={number}/> }
  </section>
}

view PlayOn(number: Int) {
  var is_asking = false
  live going = play.turns.count(turn => turn.number >= number)

  // The computer or another tab may move while the question is open, and then it's asked afresh.
  task ask {
    run while @is_asking
    restart on @going

    is_sure = await dialog.confirm(
      "Play on from turn {number}?",
      detail: "{@going.with_noun("turn", "turns")} will go, and Undo can't bring any back.",
      accept: "Play on",
      is_destructive: true,
    )

    @is_asking = false
    if is_sure { play.play_on() }
  }

  <button class="play-on" on.click={@is_asking = true}>"Play on from here"</button>
}

view CandidateButton(candidate: Candidate, team: Team, weighed: Weighed) {
  <button
    class="{candidate.name} {team.name}"
    aria-pressed={lookback.choice == candidate}
    on.click={lookback.toggle(candidate)}
  >
    <b>{candidate.letter}</b>
    " "
    <span>
      "{candidate.title}: {weighed.move.kind.name} "
      <small>"Gain {words.signed(weighed.gain)} · {words.best_reply(weighed)}"</small>
    </span>
    " "
    <strong>"Net {words.signed(weighed.net())}"</strong>
  </button>
}
