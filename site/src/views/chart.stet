// A bar for each turn, which goes up while Gold leads and down while Violet does.
import widgets/list_keys
import ../play
import ../rules/game { turn_count }
import ../words

const turn_width = 12
const half_height = 44.0

pub view Chart() {
  live leads = play.turns.map(turn => turn.after.lead(:gold))

  // A lead of a few cells shouldn't look like a rout.
  live tallest = max(20, @leads.map(lead => lead.abs()).max() else 0)

  // The turn that the keys are reading. Undo may have taken it back since they chose it.
  var chosen: Size? = none
  live reading: Size? = if @chosen is some(turn) and turn < @leads.size { turn } else { none }

  fn step(move: list_keys.Move) {
    @chosen = list_keys.item_after(move, @reading, @leads.size, :stop, _ => true)
  }

  fn use_key(event: KeyEvent) {
    if event.alt or event.ctrl or event.meta { return }
    step(list_keys.move_for(event.key, :row) else return)
    event.prevent_default()
  }

  <section class="chart">
    <header>
      <h2>"Turn by turn"</h2>
      <small aria-live={if @reading is none { "off" } else { "polite" }}>
        if @reading is some(turn) {
          {words.standing_after(turn + 1, @leads[turn])}
        } else {
          {words.standing(play.current.survey.lead(:gold))}
        }
      </small>
    </header>
    <svg
      viewBox="0 {-half_height} {turn_count * turn_width} {2.0 * half_height}"
      role="application"
      tabindex="0"
      aria-label={words.standing(play.current.survey.lead(:gold))}
      on.focus={step(:last)}
      on.keydown={use_key(event)}
      on.blur={@chosen = none}
    >
      for turn in 0..turn_count {
        <line
          x1={turn * turn_width + 1}
          x2={(turn + 1) * turn_width - 1}
          class.reading={@reading == turn}
        />
      }
      for turn, lead in @leads key turn {
        height = half_height * F64(lead.abs()) / F64(@tallest)
        <rect
          class={if lead > 0 { "gold" } else { "violet" }}
          class.reading={@reading == turn}
          x={turn * turn_width + 1}
          y={if lead > 0 { -height } else { 0.0 }}
          width={turn_width - 2}
          height={height}
          rx="1.5"
        >
          <title>{words.standing_after(turn + 1, lead)}</title>
        </rect>
      }
    </svg>
  </section>
}
