// Puts the whole picture together, from the bottom up.
import browser
import ../rules/pond { Team }
import ./beetle
import ./borders
import ./brush { Pen }
import ./earthworks
import ./ice
import ./layout { Frame }
import ./motion { Motion }
import ./shore
import ./surface
import ./territories

// How often a canvas has come back blank, as each does after the browser restarts its graphics.
var wipes = 0

// The lower layers take thousands of strokes and seldom change, so each is kept on a canvas of its
// own. `backdrop` has the shore, and `ground` adds the territories, the mud and the ice.
pub type Easel {
  pub readonly pen: Pen,
  backdrop: Pen,
  ground: Pen,
  fitted_for: (Frame, F64, Int)? = none,
  ground_shows: Motion? = none,
}

pub fn easel_for(canvas: HTMLCanvasElement) -> Easel? {
  Easel {
    pen: try pen_for(canvas),
    backdrop: try pen_for(document.create_element("canvas")),
    ground: try pen_for(document.create_element("canvas")),
  }
}

fn pen_for(canvas: HTMLCanvasElement) -> Pen? {
  canvas.on_contextrestored(_ => @wipes += 1)
  canvas.get_context("2d")
}

// Drawing and input both take the canvas's size from here. The browser's other measures keep
// fractions of a pixel, which is enough to stand a nearly square pond on end.
pub fn frame_of(canvas: HTMLCanvasElement) -> Frame {
  Frame { width: F64(canvas.client_width), height: F64(canvas.client_height) }
}

// `seconds` is the clock for the things that never stop, such as eddies and legs.
pub fn Easel.draw(edit self, motion: Motion, seconds: F64) {
  @fit()
  if not (@ground_shows is some(shown) and shown.has_same_ground(motion)) { @draw_ground(motion) }
  cover(@pen, @ground)
  surface.draw(@pen, motion, seconds)
  for index, swimmer in motion.swimmers {
    sway = (1.3 * seconds + 2.0 * F64(index)).sin()
    stroke = if swimmer.is_moving { (28.0 * seconds).sin() } else { 0.5 * sway }
    beetle.draw(@pen, pond.team_of(index), swimmer.at, swimmer.heading + 0.08 * sway, stroke)
  }
}

// Starts every layer afresh when the canvas's size or the screen's density changes, or after a
// wipe.
fn Easel.fit(edit self) {
  frame = frame_of(@pen.canvas)
  density = window.device_pixel_ratio
  if @fitted_for == (frame, density, scene.wipes) { return }
  @fitted_for = (frame, density, scene.wipes)
  for layer in [@pen, @backdrop, @ground] { brush.fit(layer, frame, density) }
  shore.draw(@backdrop)
  @ground_shows = none
}

fn Easel.draw_ground(edit self, motion: Motion) {
  outlines = Team.all.map(team => (team, borders.outline(motion.shares(team))))
  cover(@ground, @backdrop)
  for (team, outline) in outlines { territories.draw_water(@ground, team, outline) }
  earthworks.draw_channels(@ground, motion.depths)
  earthworks.draw_banks(@ground, motion.depths)
  for (team, outline) in outlines { territories.draw_border(@ground, team, outline) }
  ice.draw(@ground, motion.frost)
  @ground_shows = motion
}

fn cover(pen: Pen, layer: Pen) {
  pen.save()
  pen.reset_transform()
  pen.draw_image(layer.canvas, 0, 0)
  pen.restore()
}
