// Steps and questions that the page tests share.
import test_tabs { BrowserTab, TestColor, css, open_blank_tab, wait }
import ./rules/grid { Cell }

pub const canvas = css("#pond")

// Few frames make a test quick.
pub fn open_pond() -> BrowserTab {
  tab = open_blank_tab()
  tab.set_frame_rate(4)
  tab.visit("/")
  wait(1s)
  tab
}

// This is worked out apart from the page's own layout, so that a slip there shows.
pub fn pixel_of(tab: BrowserTab, cell: Cell) -> (F64, F64) {
  box = tab.bounding_box(canvas)
  scale = min(max(box.width, box.height) / 17.0, min(box.width, box.height) / 11.2)
  along = F64(grid.spots[cell].column) * 0.5 * scale
  across = F64(grid.spots[cell].row) * 0.866 * scale
  if box.height > box.width { return (box.width / 2.0 + across, box.height / 2.0 - along) }
  (box.width / 2.0 + along, box.height / 2.0 + across)
}

pub fn color_of(tab: BrowserTab, cell: Cell) -> TestColor {
  (x, y) = pixel_of(tab, cell)
  tab.color_at(canvas, x, y)
}

// How many scoops a cell looks to have: a channel is nearly black, and a bank is brown or tan.
pub fn mud_shown(tab: BrowserTab, cell: Cell) -> Int {
  color = color_of(tab, cell)
  if color.r > color.g > color.b {
    return if color.r > 170 { 3 } else { 2 }
  }

  if color.g < 60 { 0 } else { 1 }
}
