import ./play
import ./views/board { Board }
import ./views/caption { Caption }
import ./views/chart { Chart }
import ./views/legend { Legend }
import ./views/new_game { NewGame }
import ./views/result { BestScoop, Verdict }
import ./views/score { Score }
import ./views/suggestions { Suggestions }

var is_setting_up = false

view Page() {
  <main class="game dark">
    <header class="masthead">
      <h1>"Beetles Raise the Banks"</h1>
      <p>
        "Every cell belongs to the team that could swim there first. Hold the most when the pond freezes."
      </p>
    </header>
    <div class="stage">
      <Score/>
      <Board/>
      if play.current.is_frozen() { <Verdict on.again={@is_setting_up = true}/> }
      <Caption/>
    </div>
    <aside class="notes">
      if play.current.is_frozen() { <BestScoop/> } else { <Suggestions/> }
      <Legend/>
      <Chart/>
      <footer class="controls">
        <p class="matchup">
          "Pond {play.settings.pond} · {play.settings.rival.title} plays Violet"
        </p>
        <div class="row">
          <button disabled={not play.can_undo} on.click={play.undo()}>"Undo"</button>
          <button on.click={@is_setting_up = true}>"New game"</button>
        </div>
      </footer>
    </aside>
    if @is_setting_up { <NewGame on.close={@is_setting_up = false}/> }
  </main>
}
