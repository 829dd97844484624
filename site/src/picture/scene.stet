// Puts the whole picture together, from the bottom up.
import browser
import ../rules/game { Game }
import ../rules/grid
import ../rules/pond { Team }
import ./beetle
import ./borders
import ./brush { Pen }
import ./earthworks
import ./layout { Frame, Point, center_of }
import ./shore
import ./territories

// The shore takes thousands of strokes, so it's drawn on a canvas of its own and copied from there.
pub type Easel { pub readonly pen: Pen, backdrop: Pen, frame: Frame, density: F64 }

pub fn easel_for(canvas: HTMLCanvasElement) -> Easel? {
  pen = try canvas.get_context("2d")
  backdrop = try document.create_element("canvas").get_context("2d")
  Easel { pen, backdrop, frame: Frame { width: 0.0, height: 0.0 }, density: 0.0 }
}

// Follows the canvas's size on the page, and the screen's density.
pub fn Easel.fit(edit self) {
  frame = Frame { width: F64(@pen.canvas.client_width), height: F64(@pen.canvas.client_height) }
  density = window.device_pixel_ratio
  if frame == @frame and density == @density { return }
  @frame = frame
  @density = density
  brush.fit(@pen, frame, density)
  brush.fit(@backdrop, frame, density)
  shore.draw(@backdrop)
}

pub fn Easel.draw(self, game: Game) {
  @draw_backdrop()
  depths = game.survey.pond.bed.map(scoops => F64(scoops))
  outlines = Team.all.map(
    team => borders.outline(grid.cells.map(cell => if game.survey.owner(cell) == team {
      1.0
    } else {
      0.0
    }))
  )
  for team in Team.all { territories.draw_water(@pen, team, outlines[Int(team)]) }
  earthworks.draw_channels(@pen, depths, 0.0)
  earthworks.draw_banks(@pen, depths)
  for team in Team.all { territories.draw_border(@pen, team, outlines[Int(team)]) }
  for index, cell in game.survey.pond.beetles {
    at = center_of(cell)
    beetle.draw(@pen, pond.team_of(index), at, at.angle_to(Point {}), 0.0)
  }
}

fn Easel.draw_backdrop(self) {
  @pen.save()
  @pen.reset_transform()
  @pen.draw_image(@backdrop.canvas, 0, 0)
  @pen.restore()
}
