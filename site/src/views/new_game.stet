// The dialog that starts a game.
import widgets/dialog
import ../play
import ../rules/ponds
import ../setup { Rival, Setup }

pub view NewGame(on.close) {
  var rival = play.settings.rival
  var pond: ponds.Number? = ponds.Number.of(1 + Random.below(ponds.last_number))

  fn start() {
    number = @pond else return
    play.start(Setup { pond: number, rival: @rival })
    on.close()
  }

  <dialog.Dialog aria-label="Set up a game" on.close={on.close()}>
    <h2>"Set up a game"</h2>
    <form on.submit={start()}>
      <fieldset class="rivals">
        <legend>"Who plays Violet?"</legend>
        for choice in Rival.all {
          <label>
            <input
              type="radio"
              name="rival"
              aria-label={choice.title}
              checked={@rival == choice}
              on.change={@rival = choice}
            />
            <span><strong>{choice.title}</strong>" "<small>{choice.manner}</small></span>
          </label>
        }
      </fieldset>
      <label>
        "Pond number"
        <input inputmode="numeric" aria-label="Pond number" value={edit @pond}/>
        <small>
          "Choose from 1 to {ponds.last_number}. You're in pond {play.settings.pond} now."
        </small>
      </label>
      if not play.current.moves.is_empty() and not play.current.is_frozen() {
        <p class="alert warning">"This will replace the game that's under way."</p>
      }
      <footer>
        <button type="button" on.click={on.close()}>"Cancel"</button>
        <button class="primary" disabled={@pond is none}>"Dive in"</button>
      </footer>
    </form>
  </dialog.Dialog>
}
