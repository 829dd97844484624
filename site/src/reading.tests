// Reads the tags on the canvas from its pixels, as a player does. The tab needs a pixel ratio of 2.
import test_tabs { BrowserTab }
import ./helpers { canvas, pixel_of, pixels_per_cell }
import ./rules/grid { Cell }

// A character is read as the one of these that it's most like, once that's stretched to fit it.
// They're rough, so as not to depend on one font, and there's a 1 with a foot and one without.
const characters = "01123456789ABC★+sDPR"

const shapes: List<Text> = [
  ".###. ####. ..### ####. ####. ..##. ##### .###. ##### .###. .###. ..#.. ####. .#### ..#.. ..#.. .#### ####. ####. ####.",
  "##.## #.##. ##### ...## ...## .###. ##... ##... ...## ##.## ##.## .###. ##.## ##... ..#.. ..#.. ##... ##.## ##.## ##.#.",
  "##.## ..##. ...## ...## ...## .#.#. ####. ####. ...#. ##.## ##.## .#.#. ##.## #.... ##### ..#.. ###.. #...# ##.## ##.#.",
  "##.## ..##. ...## ..##. .###. #..#. ...## ##.## ..##. .###. ##### .#.#. ####. #.... .###. ##### .#### #...# ####. ####.",
  "##.## ..##. ...## .##.. ...## ##### ...## ##.## ..#.. ##.## ...## .###. ##.## #.... .###. ..#.. ...## #...# ##... ##.#.",
  "##.## ..##. ...## ##... ...## ##### ...## ##.## .##.. ##.## ...## ##.## ##.## ##... .#.#. ..#.. ...## ##.## ##... ##.##",
  ".###. ##### ...## ##### ####. ...#. ####. .###. .#... .###. ####. #...# ####. .#### .#.#. ..#.. ####. ####. ##... ##.##",
]

// Samples are this far apart, in cells' widths. A capital is about 13 of them high.
const pitch = 0.015
const row_count = 17

// For each row, whether there's ink in it.
type Column = List<Bool>

// The letter or the star that's on a cell.
pub fn letter_on(tab: BrowserTab, cell: Cell) -> Text {
  characters_in(scan_tag(tab, cell, 0.0, 0.0)).map(ink => closest(ink, "ABCDPR★")).join("")
}

// The number that's on a cell, or this many cells' widths from its middle. It keeps its sign and
// its unit, but not the space before that.
pub fn number_on(tab: BrowserTab, cell: Cell, right: F64 = 0.0, down: F64 = 0.0) -> Text {
  characters_in(scan_tag(tab, cell, right, down)).map(read_figure).join("")
}

fn scan_tag(tab: BrowserTab, cell: Cell, right: F64, down: F64) -> List<Column> {
  (scale, center) = (pixels_per_cell(tab), pixel_of(tab, cell))
  (x, y, step) = (center.0 + right * scale, center.1 + down * scale, pitch * scale)

  // Just above the text, the tag's own color shows how wide it is.
  above = y - 10.0 * step
  paper = tab.color_at(canvas, x, above)
  var reach = 7
  while reach < 35 and tab.color_at(canvas, x + F64(reach + 1) * step, above) == paper {
    reach += 1
  }

  List.filled_by(2 * reach + 1, column => List.filled_by(row_count, row => {
    color =
      tab.color_at(canvas, x + F64(column - reach) * step, y + F64(row - row_count / 2) * step)
    2 * color.g < paper.g
  }))
}

// Splits a tag at its blank columns, and crops each piece to its ink.
fn characters_in(columns: [Column]) -> List<List<Column>> {
  var pieces = List<List<Column>>()
  for at, column in columns {
    if not column.has(true) { continue }
    if at == 0 or not columns[at - 1].has(true) { pieces.push([]) }
    pieces[pieces.size - 1].push(column)
  }

  pieces.map(piece => {
    rows = List.filled_by(row_count, row => row).filter(row => piece.any(column => column[row]))
    piece.map(
      column => List.filled_by(rows[rows.size - 1] - rows[0] + 1, row => column[rows[0] + row])
    )
  })
}

// It's mostly height that tells a sign or an s from a digit, and an empty middle that tells a 0.
fn read_figure(ink: [Column]) -> Text {
  height = ink[0].size
  if height < 6 { return "−" }
  if height < 12 { return closest(ink, "+s") }
  is_hollow = not ink[ink.size / 2][height / 3..height * 2 / 3].has(true)
  closest(ink, if is_hollow { "01" } else { "+123456789" })
}

fn closest(ink: [Column], among: Str) -> Text {
  var best = "", best_score = 0, index = 0
  for character in characters.chars {
    score = if among.contains("{character}") { likeness(ink, index) } else { 0 }
    if score > best_score {
      best = "{character}"
      best_score = score
    }

    index += 1
  }

  best
}

fn likeness(columns: [Column], index: Int) -> Int {
  var score = 0
  for x, column in columns {
    for y, is_ink in column {
      mark = shapes[stretch(y, column.size, 7)][6 * index + stretch(x, columns.size, 5)]
      if is_ink == (mark == '#') { score += 1 }
    }
  }

  score
}

fn stretch(at: Int, from_size: Int, to_size: Int) -> Int {
  (2 * at + 1) * to_size / (2 * from_size)
}
