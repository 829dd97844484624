// The dialog that starts a game.
import widgets/dialog
import ../play
import ../rules/pond { Team }
import ../rules/ponds
import ../setup { Rival, Setup }
import ../words

pub view NewGame(on.close) {
  var rival = play.settings.rival
  var head_start = play.settings.head_start
  var pond: ponds.Number? = ponds.Number.of(1 + Random.below(ponds.last_number))
  live chosen: Setup? = Setup { pond: try @pond, rival: @rival, head_start: @head_start }
  live lead: Text? = words.head_start_lead(try @chosen)

  fn start() {
    play.start(@chosen else return)
    on.close()
  }

  <dialog.Dialog class="new-game" aria-label="Set up a game" on.close={on.close()}>
    <h2>"Set up a game"</h2>
    <form on.submit={start()}>
      <div class="choices">
        <fieldset class="rivals">
          <legend>"Who plays Violet?"</legend>
          for choice in Rival.all {
            <label>
              <input
                type="radio"
                name="rival"
                aria-label={choice.title}
                checked={@rival == choice}
                on.change={@rival = choice}
              />
              <span><strong>{choice.title}</strong>" "<small>{choice.manner}</small></span>
            </label>
          }
        </fieldset>
        <fieldset class="head-start" aria-describedby="head-start-hint">
          <legend>"Head start"</legend>
          <div class="row">
            for at, choice in [none, some(Team.gold), some(Team.violet)] key at {
              <label>
                <input
                  type="radio"
                  name="head-start"
                  checked={@head_start == choice}
                  on.change={@head_start = choice}
                />
                {choice.map(team => words.team_name(team)) else "None"}
              </label>
            }
          </div>
          <small id="head-start-hint">
            "Lifts a scoop of mud from in front of each of that team's beetles, if there's any "
            "there, and piles it in front of the other team's."
          </small>
        </fieldset>
        <label>
          "Pond number"
          <input inputmode="numeric" aria-label="Pond number" value={edit @pond}/>
          <small>
            "Choose from 1 to {ponds.last_number}. You're in pond {play.settings.pond} now."
          </small>
        </label>
      </div>
      <p class="lead" role="status">
        if @lead is some(lead) { {lead} }
      </p>
      if not play.current.moves.is_empty() and not play.current.is_frozen() {
        <p class="alert warning">"This will replace the game that's under way."</p>
      }
      <footer>
        <button type="button" on.click={on.close()}>"Cancel"</button>
        <button class="primary" disabled={@pond is none}>"Dive in"</button>
      </footer>
    </form>
  </dialog.Dialog>
}
