// The page's frame, its buttons and its shortcuts.
import widgets/dialog
import widgets/shortcuts { Command }
import widgets/toasts
import ./hand
import ./judge { Judge }
import ./lookback
import ./play
import ./thinker { Thinker }
import ./views/board { Board }
import ./views/caption { Caption }
import ./views/chart { Chart }
import ./views/help { Help }
import ./views/legend { Legend }
import ./views/looking_back { Comparison, Steps }
import ./views/new_game { NewGame }
import ./views/result { BestScoop, CostliestTurns, Verdict }
import ./views/score { Score }
import ./views/suggestions { Suggestions }
import ./words

with Thinker = thinker.InWorker {}, Judge = judge.InWorker {}

claim before play.play_on() { dialog.confirm returned true }

type Action = let_go | undo | new_game | help

// As a constant, this would stop the prover from proving the claim above.
fn commands() -> List<Command<Action>> {
  [
    Command {
      id: Action.let_go,
      label: "Put back what you picked, or stop looking back",
      keys: "escape",
    },
    Command { id: Action.undo, label: "Undo your last move", keys: "u" },
    Command { id: Action.new_game, label: "Set up a new game", keys: "n" },
    Command { id: Action.help, label: "Show these rules", keys: "?" },
  ]
}

var listener = shortcuts.Listener()
var is_setting_up = false
var shows_help = false

fn run(chosen: Action) {
  match chosen {
    :let_go => if lookback.is_on { lookback.stop() } else { hand.let_go() }
    :undo => play.undo()
    :new_game => @is_setting_up = true
    :help => @shows_help = true
  }
}

// A key that's held counts once, since Undo can't be undone.
fn use_shortcut(event: KeyEvent) {
  if @listener.press(event, commands()) is some(chosen) and not event.repeat { run(chosen) }
}

view Page() {
  <main class="game dark" class.looking-back={lookback.is_on} on.keydown={use_shortcut(event)}>
    <header class="masthead">
      <h1>"Beetles Raise the Banks"</h1>
      <p>
        "Every cell belongs to the team that could swim there first. Hold the most when the pond freezes."
      </p>
    </header>
    <div id="stage" class="stage">
      <Score/>
      <Board/>
      if lookback.past_turn is some(number) { <Steps number={number}/> }
      if lookback.position.is_frozen() { <Verdict on.again={run(:new_game)}/> }
      <Caption/>
    </div>
    <aside class="notes">
      <div id="panel" tabindex="-1">
        if lookback.past_turn is some(number) {
          <Comparison number={number}/>
        } else if play.current.is_frozen() {
          <CostliestTurns/>
          <BestScoop/>
        } else {
          <Suggestions/>
        }
      </div>
      <Chart/>
      <Legend/>
      <Controls/>
    </aside>
    if @is_setting_up { <NewGame on.close={@is_setting_up = false}/> }
    if @shows_help {
      <Help on.close={@shows_help = false}><shortcuts.Sheet commands={commands()}/></Help>
    }
    <dialog.ConfirmDialog/>
    <toasts.ToastList/>
  </main>
}

view Controls() {
  <footer class="controls">
    <p class="matchup">{words.matchup(play.settings)}</p>
    <div class="row">
      <button disabled={not play.can_undo} on.click={run(:undo)}>"Undo"</button>
      <button on.click={run(:new_game)}>"New game"</button>
      <button on.click={run(:help)}>"Rules"</button>
    </div>
  </footer>
}
