// The window sizes that README.md promises. The new-game dialog's are in views/new_game.tests.
import test_tabs { BrowserTab, css, wait }
import ./helpers {
  canvas, is_inside, look_back_at, open_page, open_pond, pixel_of, pixels_per_cell, point_at_cell,
  press_pixel, replacing, resume_pond, score, text_of, turns_left, window_box,
}
import ./rules/game { paddling }
import ./rules/judgment { the_game }
import ./rules/pond { scoop }

with test_tabs

test "on a phone, the verdict leaves the end of the pond in sight" {
  tab = open_page()
  tab.resize(390, 800)
  resume_pond(tab, paddling(24))
  point_at_cell(tab, 54)
  expect text_of(tab, ".race") == "Bank. Gold gets here in 13 s, and Violet needs 31 s."
}

test "nothing lies over the pond, in any window, before or after the freeze" {
  set_time_limit(120s)
  tab = open_page()
  resume_pond(tab, paddling(each(23, 24)))
  for (width, height) in [(320, 568), (390, 800), (800, 360), (1366, 600), (1280, 800)] {
    tab.resize(width, height)
    pond = tab.bounding_box(canvas)
    others = tab.bounding_boxes(css(".stage > :not(#pond), .masthead, .notes"))
    expect (width, others.filter(box => box.overlaps(pond))) == (width, [])
  }
}

// Nothing here scrolls, so this is what a person would see.
fn expect_in_sight(
  tab: BrowserTab,
  selectors: [Str],
  width: Int,
  height: Int,
  least_cell: F64 = 22.0,
) {
  for selector in selectors {
    boxes = tab.bounding_boxes(css(selector))
    are_inside = boxes.all(box => is_inside(box, window_box(width, height)))
    expect (selector, boxes.is_empty(), are_inside) == (selector, false, true)
  }

  // The pond is big enough to play on, and lies the same way as the window.
  pond = tab.bounding_box(canvas)
  expect pixels_per_cell(tab) > least_cell and (pond.height > pond.width) == (height > width)
  expect not tab.overflows_horizontally(css("html"))
}

test "on a phone or a laptop, the score, the pond, the prompt and the steps need no scrolling" {
  set_time_limit(120s)
  (width, height) = each((844, 390), (390, 700), (1280, 800))
  tab = open_page()
  tab.resize(width, height)
  for turns in [1, 24] {
    resume_pond(tab, the_game[..turns])
    expect_in_sight(tab, [".score", "#pond", ".prompt"], width, height)
  }

  // The chart has to be scrolled to, and pressing it brings the pond back.
  tab.tap(css(".chart rect:nth-of-type(8)"))
  wait(1s)
  looking_back: List<Str> = [".score", "#pond", ".prompt", ".steps button", ".moves button"]
  expect_in_sight(tab, looking_back, width, height)
  tab.tap(css(".moves .best"))
  expect_in_sight(tab, looking_back, width, height)
  tab.tap("Back to the game")
  expect_in_sight(tab, [".score", "#pond", ".prompt"], width, height)

  tab.hover(css(".race"))
  tab.tap(css(".best-scoop button"))
  wait(1s)
  expect_in_sight(tab, looking_back, width, height)
}

test "on a small phone held sideways, a game can be seen, played and looked back at" {
  set_time_limit(120s)
  tab = open_page(has_touch_screen: each(true, false))
  for (width, height) in [(568, 320), (568, 280), (640, 280), (667, 331), (932, 430)] {
    tab.resize(width, height)
    resume_pond(tab, [])
    expect_in_sight(tab, [".score", "#pond", ".prompt"], width, height, least_cell: 16.0)
    for cell in [35, 22, 57, 58] { press_pixel(tab, :finger, pixel_of(tab, cell)) }
    expect score(tab) == "57 | 61"
    expect_in_sight(tab, [".score", "#pond", ".prompt"], width, height, least_cell: 16.0)

    tab.tap(css(".chart .column:nth-of-type(2)"))
    wait(1s)
    expect score(tab) == "51 | 68"
    looking_back: List<Str> = [".score", "#pond", ".prompt", ".steps button"]
    expect_in_sight(tab, looking_back, width, height, least_cell: 12.0)

    for button in ["Back to the game", "Undo", "New game", "Cancel"] { tab.tap(button) }
    expect turns_left(tab) == 23
  }
}

// The narrowest, the widest, the shortest, the tallest, and both sides of each step in style.css.
const sideways_widths = [568, 576, 577, 640, 760, 831, 832, 932]
const sideways_heights = [280, 336, 337, 430]

type Phase = playing | looking_back | frozen

test "on any phone held sideways, the whole stage is in sight, and the pond is big enough" {
  set_time_limit(120s)
  (tab, phase) = (open_page(has_touch_screen: each(true, false)), each(Phase.all))

  // The longest news follows a scoop, and the longest prompt is Violet's.
  resume_pond(
    tab,
    paddling(if phase == :playing { 0 } else { 22 }) + [scoop(68, 67), scoop(87, 73)],
  )
  if phase == :looking_back { look_back_at(tab, 12) }
  var parts: List<Str> = [".score *", "#pond", ".caption p"]
  if phase != :playing { parts.push(".stage button") }
  for width in sideways_widths {
    for height in sideways_heights {
      tab.resize(width, height)
      expect_in_sight(
        tab,
        parts,
        width,
        height,
        least_cell: if phase == :looking_back { 12.0 } else { 16.0 },
      )
      boxes = tab.bounding_boxes(css(".tally, .countdown, #pond, .news, .stage button, .notes"))
      pond = tab.bounding_box(canvas)
      expect (width, height, boxes.count(box => box.overlaps(pond))) == (width, height, 1)

      // No line of the countdown's is under 13 pixels tall, so three would take more than this.
      expect (width, height, tab.bounding_box(css(".countdown")).height < 39.0)
        == (width, height, true)
    }
  }
}

test "at 844 by 390, 390 by 700 and 1280 by 800, the pond keeps its size" {
  tab = open_pond()
  for (width, height, least_cell) in [(844, 390, 26.78), (390, 700, 29.39), (1280, 800, 55.52)] {
    tab.resize(width, height)
    expect (width, pixels_per_cell(tab) >= least_cell) == (width, true)
  }
}

test "in the shortest window, only the prompt gives the verdict, and Play again is beside it" {
  set_time_limit(120s)
  tab = open_page(has_touch_screen: true)
  tab.resize(568, 280)
  resume_pond(tab, paddling(24))
  expect text_of(tab, ".prompt") == "The pond has frozen. A draw, at 59 each."
  expect not tab.is_visible(css(".verdict h2"))

  (button, prompt) = (tab.bounding_box("Play again"), tab.bounding_box(css(".prompt")))
  expect is_inside(button, tab.bounding_box(css(".caption")))
  expect button.x >= prompt.x + prompt.width

  tab.tap("Play again")
  expect tab.is_visible("Set up a game") and not tab.is_visible(replacing)
  tab.tap("Cancel")
  tab.resize(568, 337)
  expect tab.is_visible(css(".verdict h2"))
}
