// Draws a diving beetle from above. Its parts are laid out with the head toward positive x.
import browser
import math { tau }
import ../rules/pond { Team }
import ./brush { Pen, team_color }
import ./layout { Point }

table shell_colors(team: Team) -> (Str, Str) {
  :gold   => ("#ffd965", "#8a4f06")
  :violet => ("#cfa8ff", "#43208f")
}

// `stroke` runs from -1, with the oars forward, to 1, with them swept back.
pub fn draw(pen: Pen, team: Team, at: Point, heading: F64, stroke: F64) {
  brush.placed(
    pen,
    at.shifted(0.05, 0.09),
    heading,
    () => brush.oval(pen, Point {}, 0.42, 0.28, "#00000050"),
  )
  brush.placed(pen, at, heading, () => {
    for side in [-1.0, 1.0] { draw_legs(pen, team, side, stroke) }
    draw_body(pen, team)
  })
}

fn draw_legs(pen: Pen, team: Team, side: F64, stroke: F64) {
  color = team_color(team)
  draw_leg(pen, Point { x: 0.35, y: 0.04 * side }, 0.5 * side, 0.7 * side, 0.1, color, 0.016)
  draw_leg(
    pen,
    Point { x: 0.18, y: 0.14 * side },
    (1.2 + 0.1 * stroke) * side,
    -0.8 * side,
    0.1,
    color,
    0.026,
  )
  draw_leg(
    pen,
    Point { x: 0.06, y: 0.2 * side },
    (1.5 - 0.2 * stroke) * side,
    0.8 * side,
    0.12,
    color,
    0.026,
  )
  draw_leg(
    pen,
    Point { x: -0.08, y: 0.17 * side },
    (1.95 + 0.4 * stroke) * side,
    0.6 * side,
    0.2,
    color,
    0.045,
  )
}

fn draw_leg(pen: Pen, hip: Point, angle: F64, bend: F64, length: F64, color: Str, width: F64) {
  knee = hip.along(angle, length)
  joints = [hip, knee, knee.along(angle + bend, length)]
  brush.line(pen, joints, "#14100cbb", width + 0.03)
  brush.line(pen, joints, color, width)
}

fn draw_body(pen: Pen, team: Team) {
  // A diving beetle carries its air in a bubble at its tail.
  brush.disk(pen, Point { x: -0.39 }, 0.06, "#dff6ffbb")

  (light, dark) = shell_colors(team)
  shine = pen.create_radial_gradient(0.03, -0.06, 0.04, 0, 0, 0.44)
  shine.add_color_stop(0, light)
  shine.add_color_stop(1, dark)
  pen.fill_style = shine
  for (x, length, width) in [(0.28, 0.1, 0.115), (0.16, 0.13, 0.18), (-0.09, 0.29, 0.225)] {
    pen.begin_path()
    pen.ellipse(x, 0, length, width, 0, 0, tau)
    pen.fill()
    brush.stroke(pen, "#14100c", 0.026)
  }

  brush.line(pen, [Point { x: 0.19 }, Point { x: -0.37 }], "#14100c", 0.02)
  brush.oval(pen, Point { x: -0.04, y: -0.11 }, 0.12, 0.03, "#ffffff88")
  for y in [-0.07, 0.07] { brush.disk(pen, Point { x: 0.33, y }, 0.024, "#fff8e0") }
}
