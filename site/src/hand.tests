// In pond 1, Gold's beetles are in cells 29, 57 and 86, and Violet's in 36, 65 and 93.
import test_tabs { BrowserTab, css, wait }
import ./helpers {
  Device, beetle_at, canvas, click_cells, color_of, expect_shows, first_pond, open_pond, pixel_of,
  pixel_when, point_at_cell, press_pixel, saved_moves, score, text_of, turns_left,
}
import ./rules/grid
import ./rules/pond { scoop, swim }
import ./words

with test_tabs

const violet_to_move = "Your turn, Violet. Pick a beetle to swim, or one of your cells to dig."

test "two clicks make a scoop or a swim" {
  set_time_limit(120s)
  tab = open_pond()
  click_cells(tab, [62, 47, 57, 58])
  wait(3s)
  expect_shows(tab, first_pond([scoop(62, 47), swim(57, 58)]).survey)
  expect turns_left(tab) == 22 and text_of(tab, ".prompt") == violet_to_move
}

test "a drag shows the cells that would change hands, and then they do" {
  set_time_limit(120s)
  tab = open_pond()
  (before, after) = (first_pond([]).survey, first_pond([swim(65, 64)]).survey)
  point_at_cell(tab, 65)
  tab.pointer_down()
  point_at_cell(tab, 64)
  wait(1s)
  expect text_of(tab, ".prompt")
    == "With this swim: Gold 59 → {after.held_by(:gold)}, Violet 59 → {after.held_by(:violet)}."
  won = grid.cells.filter(cell => before.owner(cell) != :violet and after.owner(cell) == :violet)
  expect won.size > 0
  expect grid.cells.filter(cell => before.owner(cell) != :violet and color_of(tab, cell).b > 200)
    == won

  tab.pointer_up()
  wait(3s)
  expect_shows(tab, after)
  expect text_of(tab, ".news")
    == "Violet swam, and {before.changes(after).size} cells changed hands."
}

test "a second click puts the mud back, and so does a click on the shore" {
  tab = open_pond()
  click_cells(tab, [63])
  expect text_of(tab, ".prompt").starts_with("Pile it where?")
  click_cells(tab, [63])
  expect text_of(tab, ".prompt") == violet_to_move

  click_cells(tab, [63])
  press_pixel(tab, :mouse, (5.0, 5.0))
  expect text_of(tab, ".prompt") == violet_to_move and turns_left(tab) == 24
}

test "a cell that can't be played says why" {
  tab = open_pond()
  for (cell, reason) in [
    (57, "That beetle is Gold's."),
    (58, "That cell is Gold's. You can only dig your own."),
    (61, "That cell is neutral. You can only dig your own."),
    (104, "That's a channel, with no mud left to lift."),
  ] {
    click_cells(tab, [cell])
    expect text_of(tab, ".prompt") == reason
  }

  expect turns_left(tab) == 24
}

test "a touch that's interrupted makes no move" {
  tab = open_pond()
  (from, to) = (pixel_of(tab, 65), pixel_of(tab, 64))
  tab.finger_down(canvas, from.0, from.1)
  tab.finger_move(canvas, to.0, to.1)
  expect text_of(tab, ".prompt").starts_with("With this swim")
  tab.cancel_touch()
  expect text_of(tab, ".prompt") == violet_to_move and turns_left(tab) == 24
}

test "on a phone the pond stands on end, and two taps make a move" {
  set_time_limit(120s)
  tab = open_pond()
  tab.resize(390, 800, pixel_ratio: 2.0)
  wait(1s)
  for cell in [63, 62] { press_pixel(tab, :finger, pixel_of(tab, cell)) }
  wait(3s)
  expect_shows(tab, first_pond([scoop(63, 62)]).survey)
  expect not tab.overflows_horizontally(css("html"))
}

test "a move can be begun, dropped, made and undone from the keyboard" {
  set_time_limit(120s)
  tab = open_pond()
  tab.focus(canvas)
  for key in ["up", "right", "enter"] { tab.press(key) }
  expect text_of(tab, ".prompt").starts_with("Pile it where?")
  tab.press("escape")
  expect text_of(tab, ".prompt") == violet_to_move

  for key in ["space", "left", "enter"] { tab.press(key) }
  wait(3s)
  expect_shows(tab, first_pond([scoop(62, 61)]).survey)
  tab.press("u")
  expect turns_left(tab) == 24
}

test "the down arrow goes down, and an arrow with a modifier is left to the browser" {
  tab = open_pond()
  tab.focus(canvas)
  for key in ["up", "down", "ctrl+left", "enter"] { tab.press(key) }
  expect text_of(tab, ".race") == words.race(first_pond([]).survey, 76)
}

test "of two fingers, only the later one makes a move" {
  tab = open_pond()
  click_cells(tab, [65])
  (first, second) = (pixel_of(tab, 64), pixel_of(tab, 66))
  tab.finger_down(canvas, first.0, first.1)
  tab.finger_down(canvas, second.0, second.1, finger: 2)
  tab.finger_up()
  expect turns_left(tab) == 24
  tab.finger_up(finger: 2)
  expect turns_left(tab) == 23
}

// This goes by where the beetles are drawn, since the shape of a nearly square canvas doesn't tell.
fn is_drawn_on_end(tab: BrowserTab) -> Bool {
  ways = [false, true].filter(is_on_end => [29, 57, 86, 36, 65, 93].all(cell => {
    (x, y) = pixel_when(tab, cell, is_on_end)
    beetle_at(tab, x, y) == if cell is 29 | 57 | 86 { :gold } else { :violet }
  }))

  expect ways.size == 1
  ways[0]
}

// An arrow key first puts the cursor on the middle cell, 61. This is where the next one takes it.
fn expect_arrow_reaches(tab: BrowserTab, key: Str, cell: Cell) {
  tab.hover(css("h1"))
  for _ in 0..2 { tab.press_in(canvas, key) }
  expect (key, text_of(tab, ".race")) == (key, words.race(first_pond([]).survey, cell))
  tab.press("tab")
}

test "where the canvas is nearly square, clicks, taps and the right arrow follow the picture" {
  set_time_limit(120s)
  tab = open_pond()
  for (width, height) in [
    (1024, 819), (1024, 820), (1024, 821), (960, 756), (1200, 996), (1280, 1076),
  ] {
    tab.resize(width, height)
    wait(1s)
    is_on_end = is_drawn_on_end(tab)
    for pointer in [Device.mouse, :finger] {
      for cell in [35, 22] { press_pixel(tab, pointer, pixel_when(tab, cell, is_on_end)) }
      expect (width, height, saved_moves(tab)) == (width, height, [scoop(35, 22)])
      expect score(tab) == "51 | 68"
      tab.click("Undo")
    }

    expect_arrow_reaches(tab, "right", if is_on_end { 76 } else { 62 })
  }
}

fn expect_input_follows_picture(tab: BrowserTab, width: Int, height: Int, pixel_ratio: F64) {
  tab.resize(width, height, pixel_ratio: pixel_ratio)
  wait(500ms)
  is_on_end = is_drawn_on_end(tab)
  for (pointer, move) in [(Device.mouse, scoop(68, 67)), (Device.finger, swim(93, 105))] {
    for cell in [move.from, move.to] { press_pixel(tab, pointer, pixel_when(tab, cell, is_on_end)) }
    expect (width, height, saved_moves(tab)) == (width, height, [move])
    tab.press("u")
  }

  expect_arrow_reaches(tab, "up", if is_on_end { 62 } else { 47 })
  expect_arrow_reaches(tab, "right", if is_on_end { 76 } else { 62 })
}

test "input follows the picture at the heights where the pond turns on end" {
  set_time_limit(120s)
  tab = open_pond()
  (width, height, pixel_ratio) = each((601, 450, 3.0), (897, 700, 1.25), (1440, 900, 1.0))
  tab.resize(width, height, pixel_ratio: pixel_ratio)

  // The canvas grows with the window, so this is the height that makes it square.
  box = tab.bounding_box(canvas)
  square = height + ((box.width - box.height).round().to_int() else panic("a box is finite"))
  for near in square - 1..=square + 1 {
    expect_input_follows_picture(tab, width, near, pixel_ratio)
  }
}

test "input follows the picture from a small phone to a window that's too wide for a sharp canvas" {
  set_time_limit(120s)
  (width, height, pixel_ratio) =
    each((320, 568, 2.0), (844, 390, 3.0), (700, 1000, 1.1), (5120, 520, 2.0))
  expect_input_follows_picture(open_pond(), width, height, pixel_ratio)
}
