// These read back the marks that are drawn over the pond.
import test_tabs { BrowserTab, TestColor, css, wait }
import ../helpers {
  canvas, click_cells, first_pond, open_pond, open_sharp_pond, pixel_of, point_at_cell, text_of,
}
import ../reading { letter_on, number_on }
import ../rules/pond { scoop, swim }
import ../rules/search

with test_tabs

// The color of a tag, from just above its text.
fn tag_at(tab: BrowserTab, cell: Cell) -> Text {
  (x, y) = pixel_of(tab, cell)
  hex(tab.color_at(canvas, x, y - 8.5))
}

fn hex(color: TestColor) -> Text { "#{color.r.hex(2)}{color.g.hex(2)}{color.b.hex(2)}" }

test "each place that a beetle can swim to is tagged as a gain, a loss or neither" {
  tab = open_pond()
  click_cells(tab, [93])
  wait(1s)
  tags = ["#ffab9c", "#9db8bf", "#f6fbf4"]
  for cell in [79, 80, 94, 105, 106] {
    lead = first_pond([swim(93, cell)]).survey.lead(:violet)
    expect tag_at(tab, cell) == tags[lead.clamp(-1, 1) + 1]
  }

  // This one is a bank.
  expect not tags.has(tag_at(tab, 92))
}

test "the number on each swim is what it adds to the lead" {
  set_time_limit(120s)
  tab = open_sharp_pond()
  click_cells(tab, [93])
  wait(1s)
  ends = [79, 94, 105, 106]
  expect ends.map(cell => first_pond([swim(93, cell)]).survey.lead(:violet)) == [-10, -11, 8, 0]
  expect ends.map(cell => number_on(tab, cell)) == ["−10", "−11", "+8", "0"]
}

test "on Gold's turn, the number on a scoop is what it adds to Gold's lead" {
  set_time_limit(120s)
  tab = open_sharp_pond()
  click_cells(tab, [65, 64, 87])
  wait(1s)
  before = first_pond([swim(65, 64)]).survey.lead(:gold)
  gain = first_pond([swim(65, 64), scoop(87, 73)]).survey.lead(:gold) - before
  expect before < 0 < gain and number_on(tab, 73) == "+{gain}"
}

test "each letter on the pond marks the scoop that has that letter in the list" {
  set_time_limit(120s)
  tab = open_sharp_pond()
  found = search.best_earthworks(first_pond([]), 3)
  expect text_of(tab, ".found b") == "A | B | C"
  expect tab.texts(css(".found strong")) == found.map(rated => "+{rated.swing}")
  expect found.map(rated => letter_on(tab, rated.move.from)) == ["A", "B", "C"]
}

test "the tags over a cell give each team's time, and stay upright when the pond stands on end" {
  set_time_limit(120s)
  tab = open_sharp_pond(width: each(1280, 390))
  tab.click("Suggest scoops")
  point_at_cell(tab, 63)
  wait(1s)
  expect number_on(tab, 63, right: -0.42, down: -0.68) == "12s"
  expect number_on(tab, 63, right: 0.42, down: -0.68) == "6s"
}

test "each suggestion is marked where its mud is lifted" {
  tab = open_pond()
  for found in search.best_earthworks(first_pond([]), 3) {
    expect tag_at(tab, found.move.from) == "#9ff0d4"
  }
}

fn colors_across(tab: BrowserTab, cell: Cell) -> List<Text> {
  (x, y) = pixel_of(tab, cell)
  List.filled_by(16, step => hex(tab.color_at(canvas, x + F64(step - 8), y)))
}

test "each team's bubbles follow its own quickest route" {
  tab = open_pond()
  tab.click("Suggest scoops")
  point_at_cell(tab, 63)
  wait(1s)

  // Violet comes straight through 64. Gold takes the channel through 20, and not the water at 59.
  (gold, violet) = ("#ffcb47", "#be8cff")
  expect colors_across(tab, 64).has(violet) and not colors_across(tab, 64).has(gold)
  expect colors_across(tab, 20).has(gold) and not colors_across(tab, 59).has(gold)

  // Gold's tag says "12 s", so it's wider than Violet's, which says "6 s".
  (x, y) = pixel_of(tab, 63)
  above = List.filled_by(52, step => hex(tab.color_at(canvas, x + F64(2 * step - 52), y - 46.5)))
  expect above.count(color => color == gold) > above.count(color => color == violet) > 0
}

test "with reduced motion, a move is all there at the next frame" {
  tab = open_pond()
  tab.set_reduced_motion(true)
  click_cells(tab, [93, 105])
  helpers.expect_shows(tab, first_pond([swim(93, 105)]).survey)
}
