// What's drawn over the pond to help with a move.
import browser
import ../rules/grid { Cell }
import ../rules/pond { Move, Team }
import ../rules/search { Rated }
import ../rules/story { Turn }
import ../rules/territory { Survey }
import ../words
import ./brush { Pen, team_color }
import ./layout { Point, center_of }

const ink = "#0b1514"
pub const mint = "#9ff0d4"
const paper = "#f6fbf4"
const silt = "#ffe2c0"

pub fn draw_cursor(pen: Pen, cell: Cell) {
  pen.begin_path()
  brush.trace_cell(pen, cell, size: 0.9)
  brush.stroke(pen, "#ffffffaa", 0.035)
}

pub fn draw_held(pen: Pen, cell: Cell) { brush.ring(pen, center_of(cell), 0.47, paper, 0.06) }

pub fn draw_settling(pen: Pen, cell: Cell) {
  pen.save()
  pen.set_line_dash([0.1, 0.145])
  pen.begin_path()
  brush.trace_cell(pen, cell, size: 0.85)
  brush.stroke(pen, ink, 0.1)
  brush.stroke(pen, silt, 0.055)
  pen.restore()
}

// A place where the move could end, with what it would add to the lead.
pub fn draw_option(pen: Pen, option: Rated) {
  color = if option.gain > 0 { paper } else if option.gain < 0 { "#ffab9c" } else { "#9db8bf" }
  draw_tag(pen, center_of(option.move.to), words.signed(option.gain), color)
}

pub fn draw_suggestion(pen: Pen, move: Move, letter: Str) {
  draw_arrow(pen, move, color: mint)
  draw_tag(pen, center_of(move.from), letter, mint)
}

pub data Lettered { move: Move, letter: Text, color: Text }

// If another move's letter is in the cell where this one starts, this one's goes where it ends.
pub fn draw_lettered(pen: Pen, moves: [Lettered]) {
  for one in moves { draw_arrow(pen, one.move, color: one.color) }
  for at, one in moves {
    is_taken = moves[..at].any(earlier => earlier.move.from == one.move.from)
    draw_tag(
      pen,
      center_of(if is_taken { one.move.to } else { one.move.from }),
      one.letter,
      one.color,
    )
  }
}

// Puts a token in each cell that would change hands, in its new owner's color.
pub fn draw_changes(pen: Pen, turn: Turn) {
  for cell in turn.changes() {
    pen.begin_path()
    brush.trace_cell(pen, cell, size: 0.62)
    brush.fill(
      pen,
      turn.after.owner(cell).map(team => team_color(team, opacity: 0.85)) else "#175468dd",
    )
    brush.stroke(pen, "#ffffffcc", 0.025)
  }
}

// Both teams' quickest routes to a cell, as trails of bubbles, and how long each takes.
pub fn draw_race(pen: Pen, survey: Survey, cell: Cell, seconds: F64) {
  for team in Team.all {
    pen.save()

    // There are four bubbles to a cell, and where the routes overlap they take turns.
    pen.set_line_dash([0.01, 0.24])
    pen.line_dash_offset = 0.125 * F64(Int(team)) - 0.5 * seconds
    brush.line(pen, survey.route(team, cell).map(center_of), ink, 0.13)
    brush.stroke(pen, team_color(team), 0.09)
    pen.restore()
  }

  upright(pen, center_of(cell), () => {
    for (team, x) in [(Team.gold, -0.42), (Team.violet, 0.42)] {
      draw_tag(pen, Point { x, y: -0.68 }, "{survey.seconds(team, cell)} s", team_color(team))
    }
  })
}

pub fn draw_arrow(pen: Pen, move: Move, color: Str = paper) {
  (from, to) = (center_of(move.from), center_of(move.to))
  angle = from.angle_to(to)
  tip = to.along(angle, -0.3)
  pen.begin_path()
  brush.trace(pen, [from.along(angle, 0.25), tip])
  brush.trace(pen, [tip.along(angle + 0.65, -0.17), tip, tip.along(angle - 0.65, -0.17)])
  brush.stroke(pen, ink, 0.11)
  brush.stroke(pen, color, 0.055)
}

fn draw_tag(pen: Pen, at: Point, text: Str, color: Str) {
  upright(pen, at, () => {
    // Browsers round very small font sizes, so this is drawn large and scaled down.
    pen.scale(0.01, 0.01)
    pen.font = "700 27px system-ui, sans-serif"
    width = max(40.0, pen.measure_text(text).width + 16.0)
    pen.begin_path()
    pen.round_rect(-width / 2.0, -20, width, 40, 20)
    brush.stroke(pen, ink, 5.0)
    brush.fill(pen, color)
    pen.text_align = :center
    pen.fill_style = ink
    pen.fill_text(text, 0, 10)
  })
}

// Text has to stay the right way up when the pond is stood on end.
fn upright(pen: Pen, at: Point, draw: fn()) {
  matrix = pen.get_transform()
  brush.placed(pen, at, -matrix.b.atan2(matrix.a), draw)
}
