// Steps and questions that the page tests share.
import json
import test_tabs { BoundingBox, BrowserTab, TestColor, css, open_blank_tab, wait }
import ./rules/game { Game }
import ./rules/grid { Cell }
import ./rules/judgment { the_game }
import ./rules/opponent { Skill }
import ./rules/pond { Move }
import ./rules/ponds
import ./rules/territory { Owner, Survey }
import ./setup { Rival, Saved, Setup }

pub const canvas = css("#pond")

// This game begins with Gold 50 and Violet 72.
pub const violet_ahead = Setup { pond: 2, rival: :friend, head_start: :violet }

// The ways that a worker can fail.
pub type Fault = missing | late | broken

// Few frames make a test quick.
pub fn open_page(has_touch_screen: Bool = false) -> BrowserTab {
  tab = open_blank_tab()
  if has_touch_screen { tab.add_touch_screen() }
  tab.set_frame_rate(2)
  tab.visit("/")
  tab
}

pub fn start_game(tab: BrowserTab, rival: Str, number: Int, head_start: Str? = none) {
  tab.click("New game")
  tab.click(rival)
  if head_start is some(choice) { tab.click(choice) }
  tab.type("Pond number", "{number}")
  tab.click("Dive in")
}

// Pond 1 with two people, so that a test makes every move.
pub fn open_pond() -> BrowserTab {
  tab = open_page()
  start_game(tab, "A friend", 1)
  wait(3s)
  tab
}

// A finer screen, on which the tags can be read.
pub fn open_sharp_pond(width: Int = 1280) -> BrowserTab {
  tab = open_pond()
  tab.resize(width, 800, pixel_ratio: 2.0)
  wait(1s)
  tab
}

pub fn pixels_per_cell(tab: BrowserTab) -> F64 {
  box = tab.bounding_box(canvas)
  min(max(box.width, box.height) / 17.0, min(box.width, box.height) / 11.2)
}

// This is worked out apart from the page's own layout, so that a slip there shows.
pub fn pixel_of(tab: BrowserTab, cell: Cell) -> (F64, F64) {
  box = tab.bounding_box(canvas)
  pixel_when(tab, cell, box.height > box.width)
}

// Where a cell is if the pond stands on end, or else if it lies wide.
pub fn pixel_when(tab: BrowserTab, cell: Cell, is_on_end: Bool) -> (F64, F64) {
  box = tab.bounding_box(canvas)
  scale = pixels_per_cell(tab)
  along = F64(grid.spots[cell].column) * 0.5 * scale
  across = F64(grid.spots[cell].row) * 0.866 * scale
  if is_on_end { return (box.width / 2.0 + across, box.height / 2.0 - along) }
  (box.width / 2.0 + along, box.height / 2.0 + across)
}

pub fn color_of(tab: BrowserTab, cell: Cell) -> TestColor {
  (x, y) = pixel_of(tab, cell)
  tab.color_at(canvas, x, y)
}

// How many scoops a cell looks to have: a channel is dark, and a bank is brown or tan.
pub fn mud_shown(tab: BrowserTab, cell: Cell) -> Int {
  color = color_of(tab, cell)
  if color.r > color.g > color.b {
    return if color.r > 170 { 3 } else { 2 }
  }

  if color.g < 65 { 0 } else { 1 }
}

// Whose a cell of water looks to be, by its tint.
pub fn owner_shown(tab: BrowserTab, cell: Cell) -> Owner {
  color = color_of(tab, cell)
  least_red = if mud_shown(tab, cell) == 0 { 12 } else { 40 }
  if color.r < least_red { none } else if 2 * color.b > 3 * color.g { :violet } else { :gold }
}

// Whose beetle is in a cell, if there's one. Only a shell is this bright, beside its dark seam.
pub fn beetle_shown(tab: BrowserTab, cell: Cell) -> Owner {
  (x, y) = pixel_of(tab, cell)
  beetle_at(tab, x, y)
}

pub fn beetle_at(tab: BrowserTab, x: F64, y: F64) -> Owner {
  aside = 0.072 * pixels_per_cell(tab)
  for (right, down) in [(aside, 0.0), (0.0, aside), (-aside, 0.0), (0.0, -aside)] {
    color = tab.color_at(canvas, x + right, y + down)
    if color.r > 210 and color.b < 120 { return :gold }
    if color.b > 210 and color.g < 180 { return :violet }
  }

  none
}

// Reads back every cell of the picture, and the score. It first turns off the suggestions and moves
// the pointer away, since their marks would cover some cells.
pub fn expect_shows(tab: BrowserTab, survey: Survey) {
  if tab.is_checked("Suggest scoops") { tab.click("Suggest scoops") }
  tab.hover(css("h1"))
  wait(500ms)
  expect_shows_around(tab, survey, [])
}

// The same, but for the cells that have a mark on them.
pub fn expect_shows_around(tab: BrowserTab, survey: Survey, marked: [Cell]) {
  for cell in grid.cells.filter(cell => not marked.has(cell)) {
    if survey.pond.beetles.has(cell) {
      expect (cell, beetle_shown(tab, cell)) == (cell, survey.owner(cell))
      continue
    }

    expect (cell, mud_shown(tab, cell)) == (cell, survey.pond.bed[cell])
    if survey.pond.bed[cell] < 2 {
      expect (cell, owner_shown(tab, cell)) == (cell, survey.owner(cell))
    }
  }

  expect tab.texts(css(".tally strong")) == ["{survey.held_by(:gold)}", "{survey.held_by(:violet)}"]
  expect tab.texts(css(".countdown small")) == ["{survey.held_by(none)} neutral"]
  cell_width = tab.bounding_box(css(".shares")).width / F64(grid.cell_count)
  for team in pond.Team.all {
    width = tab.bounding_box(css(".shares .{team.name}")).width
    expect (width / cell_width).round() == F64(survey.held_by(team))
  }
}

pub fn point_at_cell(tab: BrowserTab, cell: Cell) {
  (x, y) = pixel_of(tab, cell)
  tab.point_at(canvas, x, y)
}

pub fn click_cells(tab: BrowserTab, cells: [Cell]) {
  for cell in cells { press_pixel(tab, :mouse, pixel_of(tab, cell)) }
}

pub type Device = mouse | finger | keys

pub fn press_pixel(tab: BrowserTab, device: Device, pixel: (F64, F64)) {
  match device {
    :mouse => {
      tab.point_at(canvas, pixel.0, pixel.1)
      tab.pointer_down()
      tab.pointer_up()
    }
    :finger => {
      tab.finger_down(canvas, pixel.0, pixel.1)
      tab.finger_up()
    }
    :keys => panic("the keys pick a cell, and not a pixel")
  }
}

pub fn text_of(tab: BrowserTab, selector: Str) -> Text { tab.texts(css(selector)).join(" | ") }

pub fn turns_left(tab: BrowserTab) -> Int {
  text = text_of(tab, ".countdown strong")
  if text == "Frozen" {
    0
  } else {
    text.cut(' ').0.to_int() else panic("the countdown has no number")
  }
}

// Opens pond 1 as if it had been saved after these moves.
pub fn resume_pond(tab: BrowserTab, moves: [Move], rival: Rival = :friend) {
  resume(tab, Saved { settings: Setup { pond: 1, rival }, moves })
}

// A new tab on `the_game`, after this many of its turns.
pub fn open_game(turns: Int) -> BrowserTab {
  tab = open_page()
  resume_pond(tab, the_game[..turns])
  tab
}

pub fn resume(tab: BrowserTab, saved: Saved) {
  save_unheard(tab, saved)
  tab.reload()
  wait(3s)
}

// Another tab saves this, and the tab is told.
pub fn save_heard(tab: BrowserTab, saved: Saved) { tab.store(:local, "game", json.encode(saved)) }

// Another tab saves this while the tab is asleep, so that it isn't told.
pub fn save_unheard(tab: BrowserTab, saved: Saved) {
  tab.store(:local, "game", json.encode(saved), is_heard: false)
}

// The game in pond 1 after these moves.
pub fn first_pond(moves: [Move]) -> Game {
  game.replay(ponds.numbered(1), moves) else panic("a move is illegal")
}

// The game in pond 1 once a rival has made its move.
pub fn after_reply(position: Game, skill: Skill) -> Game {
  position.after(opponent.choose(position, skill, 1) else panic("there's no move"))
}

pub fn saved_moves(tab: BrowserTab) -> List<Move> {
  json.decode<Saved>(tab.stored(:local, "game") else panic("nothing is saved")).moves
}

// Presses the top of a turn's column. It aims at the whole chart, since a bar may cover the column.
pub fn look_back_at(tab: BrowserTab, turn: Int) {
  chart = css(".chart .plot")
  whole = tab.bounding_box(chart)
  column = tab.bounding_box(css(".chart .column:nth-of-type({turn})"))
  tab.point_at(chart, column.x - whole.x + column.width / 2.0, column.y - whole.y + 1.0)
  tab.pointer_down()
  tab.pointer_up()
}

// The turn that the page says it's showing, or none if it's showing the game.
pub fn turn_on_show(tab: BrowserTab) -> Int? {
  (try text_of(tab, ".steps h2").strip_prefix("Looking back at turn ")).to_int()
}

pub fn score(tab: BrowserTab) -> Text { text_of(tab, ".tally strong") }

pub fn window_box(width: Int, height: Int) -> BoundingBox {
  BoundingBox { x: 0.0, y: 0.0, width: F64(width), height: F64(height) }
}

// Rounding may take a box half a pixel past the top, the right or the bottom.
pub fn is_inside(box: BoundingBox, outer: BoundingBox) -> Bool {
  box.x >= outer.x
    and box.y >= outer.y - 0.5
    and box.x + box.width <= outer.x + outer.width + 0.5
    and box.y + box.height <= outer.y + outer.height + 0.5
}

pub const replacing = "This will replace the game that's under way."

pub fn warns_of_replacing(tab: BrowserTab) -> Bool {
  tab.click("New game")
  is_warned = tab.is_visible(replacing)
  tab.click("Cancel")
  is_warned
}

pub fn moves_listed(tab: BrowserTab) -> List<Text> { tab.texts(css(".moves > *")) }
