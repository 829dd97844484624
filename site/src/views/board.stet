// The canvas that the pond is drawn on, and played on.
import browser
import ../advice
import ../hand
import ../lookback { Candidate }
import ../picture/brush { Pen }
import ../picture/layout { Frame }
import ../picture/marks { Lettered }
import ../picture/motion { Motion }
import ../picture/scene
import ../play
import ../preview
import ../rules/grid { Cell }
import ../rules/pond { Move, Team }
import ../rules/story { Turn }

pub view Board() {
  <canvas
    id="pond"
    role="application"
    tabindex="0"
    aria-label="The pond. Move with the arrow keys, and pick with Enter."
    class.playable={play.can_move and hand.pointed is not none}
    on.mount={await animate(element)}
    on.pointerdown={if event.button == 0 { hand.press_on(cell_under(event), event.id) }}
    on.pointermove={hand.point_at(cell_under(event))}
    on.pointerup={hand.release_on(cell_under(event), event.id)}
    on.pointerleave={hand.point_at(none)}
    on.keydown={use_key(event)}
    on.blur={hand.point_at(none)}
    on.pointercancel={hand.let_go()}
  ></canvas>
}

fn pond_frame() -> Frame { scene.frame_of(document.element("canvas#pond")) }

fn cell_under(event: PointerEvent) -> Cell? { pond_frame().cell_at(event.x, event.y) }

fn use_key(event: KeyEvent) {
  if event.alt or event.ctrl or event.meta { return }
  match event.key {
    "ArrowLeft" => move_cursor(-1, 0)
    "ArrowRight" => move_cursor(1, 0)
    "ArrowUp" => move_cursor(0, -1)
    "ArrowDown" => move_cursor(0, 1)
    "Enter" | " " => if not event.repeat { hand.pick_pointed() }
    else => return
  }

  event.prevent_default()
}

fn move_cursor(right: Int, down: Int) {
  frame = pond_frame()
  hand.point_at(hand.inspected.map(cell => frame.step(cell, right, down)) else grid.middle)
}

fn animate(canvas: HTMLCanvasElement) {
  var easel = scene.easel_for(canvas) else return
  var motion = Motion(lookback.position), last_turn_shown = lookback.past_turn
  var last_frame = await Window.next_frame()
  loop {
    now = await Window.next_frame()

    // For someone who wants less motion, each change is over within one frame.
    is_still = Window.matches_media("(prefers-reduced-motion: reduce)")

    // So is a jump to another turn, or its marks would lie over a pond that the game never had.
    is_at_once = is_still or lookback.past_turn != last_turn_shown
    has_ice = not lookback.is_on
    if is_at_once {
      motion.jump_to(lookback.position, has_ice)
    } else {
      motion.advance(lookback.position, has_ice, (now - last_frame) / 1000.0)
    }

    last_frame = now
    last_turn_shown = lookback.past_turn
    seconds = if is_still { 0.0 } else { now / 1000.0 }
    easel.draw(motion, seconds)
    for cell in lookback.settling { marks.draw_settling(easel.pen, cell) }
    match lookback.turn {
      some(turn) => draw_past_marks(easel.pen, turn, seconds)
      none => draw_marks(easel.pen, seconds)
    }
  }
}

fn draw_past_marks(pen: Pen, turn: Turn, seconds: F64) {
  if preview.turn is some(tried) { marks.draw_changes(pen, tried) }
  marks.draw_lettered(pen, past_moves(turn))
  if hand.pointed is some(cell) {
    marks.draw_cursor(pen, cell)
    marks.draw_race(pen, turn.before, cell, seconds)
  }
}

// A preview has its move and the reply. Otherwise it's the move that was played, and any better
// one.
fn past_moves(turn: Turn) -> List<Lettered> {
  if lookback.choice is some(candidate) and lookback.chosen is some(chosen) {
    mark = lettered(candidate, chosen.move, turn.team)
    reply = chosen.reply else return [mark]
    return [
      mark,
      Lettered { move: reply.move, letter: "R", color: brush.team_color(turn.team.other()) },
    ]
  }

  played = lettered(:played, turn.move, turn.team)
  match lookback.judged {
    some(judged) if judged.missed() > 0 => [played, lettered(:best, judged.best.move, turn.team)]
    else => [played]
  }
}

fn lettered(candidate: Candidate, move: Move, team: Team) -> Lettered {
  color: Text = if candidate == :best { marks.mint } else { brush.team_color(team) }
  Lettered { move, letter: candidate.letter, color }
}

fn draw_marks(pen: Pen, seconds: F64) {
  if play.turns.last() is some(last) {
    marks.draw_arrow(pen, last.move, color: brush.team_color(last.team))
  }

  if play.best_scoop is some(best) { marks.draw_suggestion(pen, best.move, "★") }
  if hand.pointed is some(cell) { marks.draw_cursor(pen, cell) }
  if hand.held is some(cell) { marks.draw_held(pen, cell) }
  if preview.turn is some(turn) {
    marks.draw_changes(pen, turn)
    marks.draw_arrow(pen, turn.move)
  } else if hand.held is none {
    if hand.inspected is some(cell) { marks.draw_race(pen, play.current.survey, cell, seconds) }
    for index, found in advice.suggestions {
      marks.draw_suggestion(pen, found.move, advice.letters[index])
    }
  }

  for option in hand.options { marks.draw_option(pen, option) }
}
