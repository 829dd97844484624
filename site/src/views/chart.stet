// A bar for each turn, which goes up while Gold leads and down while Violet does.
import ../play
import ../rules/game { turn_count }
import ../words

const turn_width = 12
const half_height = 44.0

pub view Chart() {
  live leads = play.turns.map(turn => turn.after.lead(:gold))

  // A lead of a few cells shouldn't look like a rout.
  live tallest = max(20, @leads.map(lead => lead.abs()).max() else 0)

  <section class="chart">
    <header>
      <h2>"Turn by turn"</h2>
      <small>{words.standing(play.current.survey.lead(:gold))}</small>
    </header>
    <svg
      viewBox="0 {-half_height} {turn_count * turn_width} {2.0 * half_height}"
      role="img"
      aria-label={words.standing(play.current.survey.lead(:gold))}
    >
      for turn in 0..turn_count {
        <line x1={turn * turn_width + 1} x2={(turn + 1) * turn_width - 1}/>
      }
      for turn, lead in @leads key turn {
        height = half_height * F64(lead.abs()) / F64(@tallest)
        <rect
          class={if lead > 0 { "gold" } else { "violet" }}
          x={turn * turn_width + 1}
          y={if lead > 0 { -height } else { 0.0 }}
          width={turn_width - 2}
          height={height}
          rx="1.5"
        >
          <title>"Turn {turn + 1}: {words.standing(lead)}"</title>
        </rect>
      }
    </svg>
  </section>
}
