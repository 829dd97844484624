// These read back the marks that are drawn over the pond.
import test_tabs { BrowserTab, TestColor, css, wait }
import ../helpers {
  canvas, click_cells, first_pond, look_back_at, open_pond, open_sharp_pond, pixel_of,
  pixels_per_cell, point_at_cell, resume_pond, score, text_of, turns_left,
}
import ../reading { letter_on, number_on }
import ../rules/game { paddling }
import ../rules/grid
import ../rules/judgment { the_game }
import ../rules/pond { Move, scoop, swim }
import ../rules/search

with test_tabs

// The marks' colors are written out apart from the picture's own, so that a slip there shows.
const gold = "#ffcb47"
const violet = "#be8cff"
const mint = "#9ff0d4"
const paper = "#f6fbf4"
const coral = "#ffab9c"
const slate = "#9db8bf"
const silt = "#ffe2c0"

// The color of a tag, from just above its text.
fn tag_at(tab: BrowserTab, cell: Cell) -> Text {
  (x, y) = pixel_of(tab, cell)
  hex(tab.color_at(canvas, x, y - 8.5))
}

fn hex(color: TestColor) -> Text { "#{color.r.hex(2)}{color.g.hex(2)}{color.b.hex(2)}" }

test "each place that a beetle can swim to is tagged as a gain, a loss or neither" {
  tab = open_pond()
  click_cells(tab, [93])
  wait(1s)
  tags = [coral, slate, paper]
  for cell in [79, 80, 94, 105, 106] {
    lead = first_pond([swim(93, cell)]).survey.lead(:violet)
    expect tag_at(tab, cell) == tags[lead.clamp(-1, 1) + 1]
  }

  // This one is a bank.
  expect not tags.has(tag_at(tab, 92))
}

test "the number on each swim is what it adds to the lead" {
  set_time_limit(120s)
  tab = open_sharp_pond()
  click_cells(tab, [93])
  wait(1s)
  ends = [79, 94, 105, 106]
  expect ends.map(cell => first_pond([swim(93, cell)]).survey.lead(:violet)) == [-10, -11, 8, 0]
  expect ends.map(cell => number_on(tab, cell)) == ["−10", "−11", "+8", "0"]
}

test "on Gold's turn, the number on a scoop is what it adds to Gold's lead" {
  set_time_limit(120s)
  tab = open_sharp_pond()
  click_cells(tab, [65, 64, 87])
  wait(1s)
  before = first_pond([swim(65, 64)]).survey.lead(:gold)
  gain = first_pond([swim(65, 64), scoop(87, 73)]).survey.lead(:gold) - before
  expect before < 0 < gain and number_on(tab, 73) == "+{gain}"
}

test "a beetle can climb a bank only once it's walled in, and then all six are tagged" {
  set_time_limit(120s)
  tab = open_sharp_pond()
  click_cells(tab, [13, 23, 57, 56, 14, 24, 56, 57, 38, 37, 57, 56])
  expect score(tab) == "60 | 60"
  click_cells(tab, [36, 35])
  expect score(tab) == "60 | 60" and turns_left(tab) == 18

  click_cells(tab, [51, 50, 56, 57])
  expect score(tab) == "61 | 56"
  click_cells(tab, [36])
  wait(1s)
  banks: List<Cell> = [23, 24, 35, 37, 49, 50]
  expect banks.map(cell => number_on(tab, cell)) == ["+7", "+6", "+36", "+1", "+30", "0"]
  click_cells(tab, [35])
  expect score(tab) == "44 | 75"
}

test "each letter on the pond marks the scoop that has that letter in the list" {
  set_time_limit(120s)
  tab = open_sharp_pond()
  found = search.suggested_scoops(first_pond([]), 3)
  expect text_of(tab, ".found b") == "A | B | C"
  expect tab.texts(css(".found strong")) == found.map(rated => "+{rated.gain}")
  expect found.map(rated => letter_on(tab, rated.move.from)) == ["A", "B", "C"]
}

test "the tags over a cell give each team's time, and stay upright when the pond stands on end" {
  set_time_limit(120s)
  tab = open_sharp_pond(width: each(1280, 390))
  tab.click("Suggest scoops")
  point_at_cell(tab, 63)
  wait(1s)
  expect number_on(tab, 63, right: -0.42, down: -0.68) == "12s"
  expect number_on(tab, 63, right: 0.42, down: -0.68) == "6s"
}

test "each suggestion is marked where its mud is lifted" {
  tab = open_pond()
  for found in search.suggested_scoops(first_pond([]), 3) {
    expect tag_at(tab, found.move.from) == mint
  }
}

// Whether there's an arrowhead of this color that points into `to`, coming from `from`. It looks
// for the two barbs, which are clear of the shaft.
fn has_arrowhead(tab: BrowserTab, from: Cell, to: Cell, color: Str) -> Bool {
  (start, end, scale) = (pixel_of(tab, from), pixel_of(tab, to), pixels_per_cell(tab))
  angle = (end.1 - start.1).atan2(end.0 - start.0)
  [-0.085, 0.085].all(side => {
    x = end.0 - scale * (0.41 * angle.cos() + side * angle.sin())
    y = end.1 - scale * (0.41 * angle.sin() - side * angle.cos())
    hex(tab.color_at(canvas, x, y)) == color
  })
}

fn has_arrow(tab: BrowserTab, move: Move, color: Str) -> Bool {
  has_arrowhead(tab, move.from, move.to, color)
    and not has_arrowhead(tab, move.to, move.from, color)
}

test "a suggestion's arrow points from the hole to the pile, and stands alone while it's considered" {
  set_time_limit(120s)
  tab = open_sharp_pond()
  moves = search.suggested_scoops(first_pond([]), 3).map(found => found.move)
  expect moves.map(move => has_arrow(tab, move, mint)) == [true, true, true]

  tab.hover(css(".found button:nth-of-type(3)"))
  wait(1s)
  expect moves.map(move => has_arrow(tab, move, paper)) == [false, false, true]
  expect not moves.any(move => has_arrow(tab, move, mint))
}

test "an arrow shows the move that's being weighed, and then the last one, in its team's color" {
  set_time_limit(120s)
  tab = open_sharp_pond()
  tab.click("Suggest scoops")
  (violets, golds) = (swim(65, 66), scoop(59, 44))
  for (move, color) in [(violets, violet), (golds, gold)] {
    click_cells(tab, [move.from])
    point_at_cell(tab, move.to)
    wait(1s)
    expect has_arrow(tab, move, paper)

    click_cells(tab, [move.to])
    tab.hover(css("h1"))
    wait(1s)
    expect has_arrow(tab, move, color)
  }

  expect not has_arrow(tab, violets, violet)
}

test "the star marks the scoop of the game, though it wasn't the last" {
  set_time_limit(120s)
  tab = open_sharp_pond()
  best = scoop(49, 50)
  resume_pond(tab, paddling(22) + [best, swim(56, 57)])
  expect text_of(tab, ".best-scoop p").starts_with("On turn 23, Violet moved a scoop")
  expect letter_on(tab, best.from) == "★" and has_arrow(tab, best, mint)
}

// What a preview's token says of a cell's next owner. It's read off-center, to miss any tag.
fn token_on(tab: BrowserTab, cell: Cell) -> Text {
  (x, y) = pixel_of(tab, cell)
  rim = tab.color_at(canvas, x, y + 0.355 * pixels_per_cell(tab))
  fill = tab.color_at(canvas, x, y + 0.28 * pixels_per_cell(tab))
  if min(rim.r, min(rim.g, rim.b)) < 190 { return "no token" }
  if fill.r < 100 { "neutral" } else if fill.b > fill.r { "violet" } else { "gold" }
}

test "a preview marks just the cells that would change hands, even those that would be given away" {
  set_time_limit(120s)
  tab = open_sharp_pond()
  (before, after) = (first_pond([]).survey, first_pond([swim(93, 79)]).survey)
  click_cells(tab, [93])
  point_at_cell(tab, 79)
  wait(1s)

  // The beetle and the tags around it hide their own cells.
  var seen = Set<Text>()
  for cell in grid.cells.filter(cell => grid.steps_between(cell, 93) > 1) {
    next_owner = after.owner(cell).map(team => team.name) else "neutral"
    expected = if before.owner(cell) == after.owner(cell) { "no token" } else { next_owner }
    expect (cell, token_on(tab, cell)) == (cell, expected)
    seen.add(expected)
  }

  expect seen.has("gold") and seen.has("neutral")
}

fn colors_across(tab: BrowserTab, cell: Cell) -> List<Text> {
  (x, y) = pixel_of(tab, cell)
  List.filled_by(16, step => hex(tab.color_at(canvas, x + F64(step - 8), y)))
}

test "each team's bubbles follow its own quickest route" {
  tab = open_pond()
  tab.click("Suggest scoops")
  point_at_cell(tab, 63)
  wait(1s)

  // Violet comes straight through 64. Gold takes the channel through 20, and not the water at 59.
  expect colors_across(tab, 64).has(violet) and not colors_across(tab, 64).has(gold)
  expect colors_across(tab, 20).has(gold) and not colors_across(tab, 59).has(gold)

  // Gold's tag says "12 s", so it's wider than Violet's, which says "6 s".
  (x, y) = pixel_of(tab, 63)
  above = List.filled_by(52, step => hex(tab.color_at(canvas, x + F64(2 * step - 52), y - 46.5)))
  expect above.count(color => color == gold) > above.count(color => color == violet) > 0
}

test "with reduced motion, a move is all there at the next frame" {
  set_time_limit(120s)
  tab = open_pond()
  tab.set_reduced_motion(true)
  click_cells(tab, [93, 105])
  helpers.expect_shows(tab, first_pond([swim(93, 105)]).survey)
}

test "the better swim has its letter and its arrow on the pond, unless the suggestions are off" {
  set_time_limit(120s)
  tab = open_sharp_pond()
  resume_pond(tab, [scoop(35, 22)])
  expect letter_on(tab, 29) == "D" and has_arrow(tab, swim(29, 17), mint)
  tab.click("Suggest scoops")
  wait(1s)
  expect tag_at(tab, 29) != mint and not has_arrow(tab, swim(29, 17), mint)
}

test "looking back marks the played move and the best, and a chosen one's cells and reply" {
  set_time_limit(120s)
  tab = open_sharp_pond()
  resume_pond(tab, the_game[..9])
  look_back_at(tab, 8)
  wait(1s)
  expect letter_on(tab, 58) == "P" and has_arrow(tab, scoop(58, 43), gold)
  expect letter_on(tab, 86) == "B" and has_arrow(tab, swim(86, 88), mint)
  expect not has_arrow(tab, swim(36, 35), violet)

  tab.click(css(".moves .best"))
  wait(1s)
  expect letter_on(tab, 36) == "R" and has_arrow(tab, swim(36, 35), violet)
  expect has_arrow(tab, swim(86, 88), mint) and not has_arrow(tab, scoop(58, 43), gold)

  // The marks and the beetles hide their own cells.
  position = first_pond(the_game[..7])
  (before, after) = (position.survey, position.after(swim(86, 88)).survey)
  for cell in grid.cells.filter(cell => not before.pond.beetles.has(cell)) {
    next_owner = after.owner(cell).map(team => team.name) else "neutral"
    expected = if before.owner(cell) == after.owner(cell) { "no token" } else { next_owner }
    expect (cell, token_on(tab, cell)) == (cell, expected)
  }
}

test "a turn that missed nothing has just its own move marked" {
  set_time_limit(120s)
  tab = open_sharp_pond()
  resume_pond(tab, [scoop(35, 22), swim(57, 58)])
  look_back_at(tab, 2)
  wait(1s)

  // The scoop from 87 nets as much, and gains more.
  expect letter_on(tab, 57) == "P" and grid.cells.all(cell => tag_at(tab, cell) != mint)
  expect not has_arrow(tab, scoop(35, 22), violet)
}

test "two moves from one cell each have a letter" {
  set_time_limit(120s)
  tab = open_sharp_pond()
  resume_pond(tab, [swim(93, 79)])
  look_back_at(tab, 1)
  wait(1s)
  expect (letter_on(tab, 93), letter_on(tab, 105)) == ("P", "B")
}

// The cells that have a dashed outline. It's looked for along the side that faces right.
fn settling_shown(tab: BrowserTab, among: [Cell]) -> List<Cell> {
  scale = pixels_per_cell(tab)
  among.filter(cell => {
    (x, y) = pixel_of(tab, cell)
    List
      .filled_by(6, step => y + scale * 0.05 * F64(step - 3))
      .any(down => hex(tab.color_at(canvas, x + 0.425 * scale, down)) == silt)
  })
}

test "a scoop's two cells are marked while they settle, in the game and looking back" {
  set_time_limit(120s)
  tab = open_sharp_pond()
  click_cells(tab, [35, 22])
  wait(1s)
  expect settling_shown(tab, grid.cells) == [22, 35]
  expect text_of(tab, ".race").ends_with("Its mud is settling.")

  stirred: List<Cell> = [18, 22, 31, 35, 73, 87, 93, 105]
  click_cells(tab, [87, 73, 93, 105])
  wait(1s)
  expect settling_shown(tab, stirred) == []
  look_back_at(tab, 3)
  wait(1s)
  expect settling_shown(tab, stirred) == [73, 87]
  resume_pond(tab, the_game)
  expect settling_shown(tab, stirred) == []
}

test "a neutral cell at the edge is lighter than the water outside, and a rim runs between them" {
  tab = open_sharp_pond()
  resume_pond(tab, the_game[..11])
  expect first_pond(the_game[..11]).survey.owner(0) is none

  // Cell 0 is at the left end of the top row.
  ((x, y), scale) = (pixel_of(tab, 0), pixels_per_cell(tab))
  [inside, rim, outside] = [0.3, 0.525, 0.7].map(
    left => tab.color_at(canvas, x - left * scale, y).g
  ) else panic("there are three samples")
  expect rim > inside + 50 and inside > outside + 40
}

test "a turn that's looked back at has no ice, even along the shore" {
  set_time_limit(120s)
  tab = open_pond()
  resume_pond(tab, the_game)
  expect is_shore_icy(tab)
  look_back_at(tab, each(8, 24))
  wait(500ms)
  expect not is_shore_icy(tab)
  tab.press("escape")
  wait(500ms)
  expect is_shore_icy(tab)
}

// This looks just inside the waterline, at the pond's right end.
fn is_shore_icy(tab: BrowserTab) -> Bool {
  (x, y) = pixel_of(tab, 68)
  tab.color_at(canvas, x + pixels_per_cell(tab), y).b > 100
}
