// Colors each team's water, and draws its border.
import browser
import ../rules/pond { Team }
import ./borders { Outline }
import ./brush { Pen, team_color }

pub fn draw_water(pen: Pen, team: Team, outline: Outline) {
  pen.begin_path()
  for patch in outline.patches { brush.trace(pen, patch) }
  brush.fill(pen, if team == :gold { "rgb(255 200 60 / 0.2)" } else { "rgb(160 80 255 / 0.28)" })

  // The color gathers along the inside of the border.
  pen.save()
  pen.clip()
  trace_border(pen, outline)
  matrix = pen.get_transform()
  pen.shadow_blur = 0.6 * matrix.a.hypot(matrix.b)  // A blur is measured in the canvas's pixels.
  pen.shadow_color = team_color(team)
  brush.stroke(pen, team_color(team), 0.08)
  pen.restore()
}

pub fn draw_border(pen: Pen, team: Team, outline: Outline) {
  trace_border(pen, outline)
  brush.stroke(pen, team_color(team), 0.04)
}

fn trace_border(pen: Pen, outline: Outline) {
  pen.begin_path()
  for cut in outline.border { brush.trace(pen, cut) }
}
