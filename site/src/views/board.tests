// These read back the marks that are drawn over the pond.
import test_tabs { BrowserTab, TestColor, wait }
import ../helpers { canvas, click_cells, first_pond, open_pond, pixel_of, point_at_cell }
import ../rules/pond { swim }
import ../rules/search

with test_tabs

// The color of a tag, from just above its text.
fn tag_at(tab: BrowserTab, cell: Cell) -> Text {
  (x, y) = pixel_of(tab, cell)
  hex(tab.color_at(canvas, x, y - 8.5))
}

fn hex(color: TestColor) -> Text { "#{color.r.hex(2)}{color.g.hex(2)}{color.b.hex(2)}" }

test "each place that a beetle can swim to is tagged as a gain, a loss or neither" {
  tab = open_pond()
  click_cells(tab, [93])
  wait(1s)
  tags = ["#ffab9c", "#9db8bf", "#f6fbf4"]
  for cell in [79, 80, 94, 105, 106] {
    lead = first_pond([swim(93, cell)]).survey.lead(:violet)
    expect tag_at(tab, cell) == tags[lead.clamp(-1, 1) + 1]
  }

  // This one is a bank.
  expect not tags.has(tag_at(tab, 92))
}

test "each suggestion is marked where its mud is lifted" {
  tab = open_pond()
  for found in search.best_earthworks(first_pond([]), 3) {
    expect tag_at(tab, found.move.from) == "#9ff0d4"
  }
}

fn colors_across(tab: BrowserTab, cell: Cell) -> List<Text> {
  (x, y) = pixel_of(tab, cell)
  List.filled_by(16, step => hex(tab.color_at(canvas, x + F64(step - 8), y)))
}

test "each team's bubbles follow its own quickest route" {
  tab = open_pond()
  tab.click("Suggest scoops")
  point_at_cell(tab, 63)
  wait(1s)

  // Violet comes straight through 64. Gold takes the channel through 20, and not the water at 59.
  (gold, violet) = ("#ffcb47", "#be8cff")
  expect colors_across(tab, 64).has(violet) and not colors_across(tab, 64).has(gold)
  expect colors_across(tab, 20).has(gold) and not colors_across(tab, 59).has(gold)

  // Gold's tag says "12 s", so it's wider than Violet's, which says "6 s".
  (x, y) = pixel_of(tab, 63)
  above = List.filled_by(52, step => hex(tab.color_at(canvas, x + F64(2 * step - 52), y - 46.5)))
  expect above.count(color => color == gold) > above.count(color => color == violet) > 0
}

test "with reduced motion, a move is all there at the next frame" {
  tab = open_pond()
  tab.set_reduced_motion(true)
  click_cells(tab, [93, 105])
  helpers.expect_shows(tab, first_pond([swim(93, 105)]).survey)
}
