// How much each team holds, and how long is left.
import ../lookback
import ../rules/pond { Team }
import ../words

pub view Score() {
  live survey = lookback.position.survey

  <section class="score" aria-label="Score">
    <Tally team={:gold}/>
    <p class="countdown">
      <strong>
        if lookback.position.is_frozen() {
          "Frozen"
        } else {
          "{lookback.position.turns_left().with_noun("turn", "turns")} to the freeze"
        }
      </strong>
      <small>"{@survey.held_by(none)} neutral"</small>
    </p>
    <Tally team={:violet}/>
    <div class="shares" aria-hidden="true">
      <div class="gold" style.flex-grow={@survey.held_by(:gold)}></div>
      <div style.flex-grow={@survey.held_by(none)}></div>
      <div class="violet" style.flex-grow={@survey.held_by(:violet)}></div>
    </div>
  </section>
}

view Tally(team: Team) {
  live is_to_move = not lookback.position.is_frozen() and lookback.position.team_to_move() == team

  <p class="tally {team.name}" class.to-move={@is_to_move}>
    <strong>{lookback.position.survey.held_by(team)}</strong>
    <span>{words.team_name(team)}</span>
  </p>
}
