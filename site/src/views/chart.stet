// A bar for each turn, which goes up while Gold leads and down while Violet does.
import widgets/list_keys
import ../lookback
import ../play
import ../rules/game { turn_count }
import ../rules/pond { Team }
import ../words

const turn_width = 12
const half_height = 44.0

// The scale is to the left of the bars, and the turns' numbers are below them.
const scale_width = 24
const full_width = scale_width + turn_count * turn_width + 2
const numbered_turns = [1, 4, 8, 12, 16, 20, 24]

// A turn's number, and Gold's lead after it.
data Bar { key number: Int, lead: Int }

fn left_of(number: Int) -> Int { (number - 1) * turn_width }

pub view Chart() {
  live bars = play.turns.map(turn => Bar { number: turn.number, lead: turn.after.lead(:gold) })

  // A lead of a few cells shouldn't look like a rout, and the scale ends on a round number.
  live tallest = max(20, @bars.map(bar => bar.lead.abs()).max() else 0).ceil_div(10) * 10

  // The turn that the keys are reading. Undo may have taken it back since they chose it.
  var chosen: Int? = none
  live reading: Bar? = @bars.first_where(bar => bar.number == @chosen)

  fn step(move: list_keys.Move) {
    place = @bars.find_where(bar => bar.number == @chosen)
    next = list_keys.item_after(move, place, @bars.size, :stop, _ => true)
    @chosen = next.map(at => @bars[at].number)
  }

  fn use_key(event: KeyEvent) {
    if event.alt or event.ctrl or event.meta { return }
    if event.key is "Enter" | " " {
      if @reading is some(bar) { press(bar.number) }
    } else {
      step(list_keys.move_for(event.key, :row) else return)
    }

    event.prevent_default()
  }

  // A bar can be too short to press, so its whole column takes the press.
  fn use_click(event: PointerEvent) {
    x = event.x / event.width * F64(full_width) - F64(scale_width)
    place = (x / F64(turn_width)).floor().to_int() else return
    press(@bars.get(place)?.number else return)
  }

  fn start_reading() {
    if lookback.is_on { @chosen = lookback.past_turn } else { step(:last) }
  }

  fn press(number: Int) {
    @chosen = number
    lookback.visit(number)
  }

  <section class="chart">
    <header>
      <h2>"Turn by turn"</h2>
      <small aria-live={if @reading is none { "off" } else { "polite" }}>
        if @reading is some(bar) {
          {words.standing_after(bar.number, bar.lead)}
        } else {
          {words.standing(play.current.survey.lead(:gold))}
        }
      </small>
    </header>
    <div class="plot" role="presentation" on.click={use_click(event)}>
      <svg
        viewBox="{-scale_width} {-half_height - 6.0} {full_width} {2.0 * half_height + 20.0}"
        role="application"
        tabindex="0"
        aria-label={words.standing(play.current.survey.lead(:gold))}
        aria-describedby="chart-hint"
        on.focus={start_reading()}
        on.keydown={use_key(event)}
        on.blur={@chosen = none}
      >
        for bar in @bars {
          <path
            class="column"
            class.on-show={lookback.past_turn == bar.number}
            d="M {left_of(bar.number)} {-half_height} h {turn_width} V {half_height} h {-turn_width} z"
          />
        }
        <g class="scale">
          for (team, y) in [(Team.gold, -half_height), (Team.violet, half_height)] key team {
            <path d="M 0 {y} h {turn_count * turn_width}"/>
            <text class={team.name} x="-3" y={y}>"+{@tallest}"</text>
          }
          <text x="-3" y="0">"0"</text>
        </g>
        <g class="numbers">
          for number in numbered_turns {
            <text x={left_of(number) + turn_width / 2} y={half_height + 9.0}>"{number}"</text>
          }
        </g>
        for number in 1..=turn_count {
          <line
            x1={left_of(number) + 1}
            x2={left_of(number) + turn_width - 1}
            class.reading={@reading?.number == number}
          />
        }
        for bar in @bars {
          Bar { number, lead } = bar
          height = half_height * F64(lead.abs()) / F64(@tallest)
          <rect
            class={if lead > 0 { "gold" } else { "violet" }}
            class.reading={@reading?.number == number}
            x={left_of(number) + 1}
            y={if lead > 0 { -height } else { 0.0 }}
            width={turn_width - 2}
            height={height}
            rx="1.5"
          >
            <title>{words.standing_after(number, lead)}</title>
          </rect>
        }
      </svg>
    </div>
    <p id="chart-hint">"Press a played turn to look back at it."</p>
  </section>
}
