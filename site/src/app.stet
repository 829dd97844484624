import ./views/board { Board }
import ./views/caption { Caption }
import ./views/score { Score }

view Page() {
  <main class="game dark">
    <header class="masthead">
      <h1>"Beetles Raise the Banks"</h1>
      <p>
        "Every cell belongs to the team that could swim there first. Hold the most when the pond freezes."
      </p>
    </header>
    <div class="stage">
      <Score/>
      <Board/>
      <Caption/>
    </div>
  </main>
}
