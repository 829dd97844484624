// Colors each team's water, and draws its border.
import browser
import ../rules/pond { Team }
import ./borders { Outline }
import ./brush { Pen, team_color }

pub fn draw_water(pen: Pen, team: Team, outline: Outline) {
  pen.begin_path()
  for patch in outline.patches { brush.trace(pen, patch) }
  brush.fill(pen, if team == :gold { "rgb(255 200 60 / 0.2)" } else { "rgb(160 80 255 / 0.28)" })

  // The color gathers along the inside of the border.
  pen.save()
  pen.clip()
  trace_border(pen, outline)
  for width in [1.5, 1.2, 0.9, 0.65, 0.4, 0.2] {
    brush.stroke(pen, team_color(team, opacity: 0.045), width)
  }

  pen.restore()
}

pub fn draw_border(pen: Pen, team: Team, outline: Outline) {
  trace_border(pen, outline)
  brush.stroke(pen, team_color(team), 0.04)
}

fn trace_border(pen: Pen, outline: Outline) {
  pen.begin_path()
  for cut in outline.border { brush.trace(pen, cut) }
}
