import test_tabs { BoundingBox, BrowserTab, css, wait }
import ./helpers {
  canvas, click_cells, color_of, expect_shows, first_pond, is_inside, look_back_at, open_page,
  open_pond, pixel_of, pixels_per_cell, point_at_cell, press_pixel, resume_pond, save_unheard,
  score, text_of, turns_left, window_box,
}
import ./rules/game { paddling }
import ./rules/judgment { the_game }
import ./rules/pond { scoop, swim }
import ./rules/ponds
import ./rules/territory { Survey }
import ./setup { Saved, Setup }

with test_tabs

test "the picture and the score show the pond as it is" {
  set_time_limit(120s)
  expect_shows(open_pond(), Survey(ponds.numbered(1)))
}

test "pointing at a cell tells how soon each team gets there" {
  tab = open_pond()
  expect text_of(tab, ".legend li") == "1 s Channel | 3 s Water | 9 s Bank | 18 s High bank"

  // Gold's top beetle crosses one cell of water and six of channel to reach 48. Violet's middle one
  // crosses two of water. Half a turn away, the teams swap places.
  for (cell, told) in [
    (48, "Channel. Violet gets here in 7 s, and Gold needs 9 s."),
    (34, "Channel. Both teams need 8 s, so it's neutral."),
    (63, "Water. Violet gets here in 6 s, and Gold needs 12 s."),
    (57, "Water. Gold has a beetle here, and Violet needs 18 s."),
  ] {
    point_at_cell(tab, cell)
    expect text_of(tab, ".race") == told
  }
}

test "the pond freezes on the last move, names the winner, and thaws on Undo" {
  set_time_limit(120s)
  tab = open_pond()

  // Violet's last scoop is in a corner, and Gold's opens the bank in front of its bottom beetle.
  moves = paddling(22) + [scoop(68, 67), scoop(87, 73)]
  click_cells(tab, moves.flat_map(move => [move.from, move.to]))
  (before, end) = (first_pond(moves[..23]).survey, first_pond(moves).survey)
  expect text_of(tab, ".verdict h2") == "Gold wins, {end.held_by(:gold)} to {end.held_by(:violet)}"
  expect text_of(tab, ".best-scoop p")
    == "On turn 24, Gold moved a scoop of mud, and {before.changes(end).size} cells changed hands."
      + " That was worth +{end.lead(:gold) - before.lead(:gold)}."

  click_cells(tab, [66, 65])
  wait(3s)
  expect text_of(tab, ".prompt").starts_with("The pond has frozen.")
  frozen = color_of(tab, 44)
  tab.click("Play again")
  tab.click("Cancel")
  tab.click("Undo")
  wait(3s)
  expect tab.count(css(".verdict")) == 0 and color_of(tab, 44).b < frozen.b - 20
}

test "the chart has a bar for each turn, on the leader's side and as long as the lead" {
  tab = open_pond()
  expect tab.count(css(".chart rect")) == 0
    and tab.name_of(css(".chart svg")) == "The teams are level"
  moves = [swim(65, 64), scoop(87, 73)]
  click_cells(tab, [65, 64, 87, 73])
  violets_lead = first_pond(moves[..1]).survey.lead(:violet)
  golds_lead = first_pond(moves).survey.lead(:gold)
  expect tab.name_of(css(".chart svg")) == "Gold leads by {golds_lead}"

  (down, up) = (tab.bounding_box(css("rect.violet")), tab.bounding_box(css("rect.gold")))
  expect down.x < up.x and (up.y + up.height - down.y).abs() < 0.1
  expect (up.height / F64(golds_lead) - down.height / F64(violets_lead)).abs() < 0.05
}

test "the rules open and close" {
  tab = open_pond()
  tab.click("Rules")
  expect tab.has_text(css(".help"), "freezes after 24 turns")
    and tab.is_visible("Undo your last move")
  tab.click("Back to the pond")
  expect tab.count(css(".help")) == 0
}

test "nothing breaks under random use" {
  set_time_limit(120s)
  open_pond().run_random_steps(40)
}

test "holding U down takes back one move" {
  tab = open_page()
  resume_pond(tab, paddling(9), rival: :digger)
  hold(tab, "u")
  expect turns_left(tab) == 17
}

fn hold(tab: BrowserTab, key: Str) {
  tab.key_down(key)
  for _ in 0..4 { tab.key_repeat(key) }
  tab.key_up(key)
}

test "wherever the focus is, a key that's held does to the game just what one press does" {
  set_time_limit(120s)
  tab = open_page()
  place = each("#pond", ".found button:first-of-type", ".controls button:first-of-type")
  for key in commands().map(command => command.keys) + ["enter", "space"] {
    var games = List<Text?>()
    for is_held in [false, true] {
      save_unheard(tab, paddled)
      tab.reload()

      // The cursor is left where Enter would make a move.
      for step in ["up", "right", "enter", "left"] { tab.press_in(canvas, step) }
      tab.focus(css(place))
      if is_held { hold(tab, key) } else { tab.press(key) }
      games.push(tab.stored(:local, "game"))
    }

    expect (key, games[1]) == (key, games[0])
  }
}

const paddled = Saved { settings: Setup { rival: :friend }, moves: paddling(8) }

test "the keyboard can read a turn's lead from the chart, as the mouse can" {
  tab = open_page()
  resume_pond(tab, [swim(65, 64), scoop(87, 73)])
  expect tab.name_of(css("rect.violet")) == "Turn 1: Violet leads by 12"
  tab.press_in(css(".chart svg"), "home")
  expect text_of(tab, ".chart small") == "Turn 1: Violet leads by 12"
}

test "whatever a tooltip tells the mouse, the keys can bring up too" {
  tab = open_page()
  resume_pond(tab, paddling(each(5, 24)))

  // A tooltip anywhere else would need a way in for the keys as well.
  bars = tab.count(css(".chart rect:has(title)"))
  expect bars == 24 - turns_left(tab) and tab.count(css("body title, body [title]")) == bars

  tab.press_in(css(".chart svg"), "home")
  for bar in 1..=bars {
    expect text_of(tab, ".chart small") == tab.name_of(css(".chart rect:nth-of-type({bar})"))
    tab.press("right")
  }
}

test "the chart goes back to the standing when its turn is undone, or the focus leaves" {
  tab = open_page()
  resume_pond(tab, [swim(65, 64), scoop(87, 73)])
  tab.focus(css(".chart svg"))
  expect text_of(tab, ".chart small").starts_with("Turn 2: ")
  tab.press("u")
  expect text_of(tab, ".chart small") == "Violet leads by 12"
  tab.press("left")
  expect text_of(tab, ".chart small") == "Turn 1: Violet leads by 12"
  tab.press("tab")
  expect text_of(tab, ".chart small") == "Violet leads by 12"
}

test "on a phone, the verdict leaves the end of the pond in sight" {
  tab = open_page()
  tab.resize(390, 800)
  resume_pond(tab, paddling(24))
  point_at_cell(tab, 54)
  expect text_of(tab, ".race") == "Bank. Gold gets here in 13 s, and Violet needs 31 s."
}

test "nothing lies over the pond, in any window, before or after the freeze" {
  set_time_limit(120s)
  tab = open_page()
  resume_pond(tab, paddling(each(23, 24)))
  for (width, height) in [(320, 568), (390, 800), (800, 360), (1366, 600), (1280, 800)] {
    tab.resize(width, height)
    pond = tab.bounding_box(canvas)
    others = tab.bounding_boxes(css(".stage > :not(#pond), .masthead, .notes"))
    expect (width, others.filter(box => box.overlaps(pond))) == (width, [])
  }
}

fn middle_of(box: BoundingBox) -> (F64, F64) { (box.x + box.width / 2.0, box.y + box.height / 2.0) }

test "the chart's numbers stand under their turns, and its scale measures the bars" {
  tab = open_page()
  resume_pond(tab, the_game[..12])
  leads = List.filled_by(12, at => first_pond(the_game[..at + 1]).survey.lead(:gold))
  expect leads.min() == -49 and text_of(tab, ".scale text") == "+50 | +50 | 0"

  bars = tab.bounding_boxes(css(".chart rect"))
  for number in [1, 4, 8, 12] {
    label = tab.bounding_box(css(".numbers text", text: "{number}"))
    expect (middle_of(label).0 - middle_of(bars[number - 1]).0).abs() < 1.0
  }

  [top, bottom, zero] = tab.bounding_boxes(css(".scale text")).map(box => middle_of(box).1)
    else panic("the scale has three labels")
  expect (top + bottom - 2.0 * zero).abs() < 1.0
  for at, bar in bars {
    end = if leads[at] > 0 { bar.y } else { bar.y + bar.height }
    expect (end - zero - (top - zero) * F64(leads[at]) / 50.0).abs() < 1.0
  }
}

// Nothing here scrolls, so this is what a person would see.
fn expect_in_sight(
  tab: BrowserTab,
  selectors: [Str],
  width: Int,
  height: Int,
  least_cell: F64 = 22.0,
) {
  for selector in selectors {
    boxes = tab.bounding_boxes(css(selector))
    are_inside = boxes.all(box => is_inside(box, window_box(width, height)))
    expect (selector, boxes.is_empty(), are_inside) == (selector, false, true)
  }

  // The pond is big enough to play on, and lies the same way as the window.
  pond = tab.bounding_box(canvas)
  expect pixels_per_cell(tab) > least_cell and (pond.height > pond.width) == (height > width)
  expect not tab.overflows_horizontally(css("html"))
}

test "on a phone or a laptop, the score, the pond, the prompt and the steps need no scrolling" {
  set_time_limit(120s)
  (width, height) = each((844, 390), (390, 700), (1280, 800))
  tab = open_page()
  tab.resize(width, height)
  for turns in [1, 24] {
    resume_pond(tab, the_game[..turns])
    expect_in_sight(tab, [".score", "#pond", ".prompt"], width, height)
  }

  // The chart has to be scrolled to, and pressing it brings the pond back.
  tab.tap(css(".chart rect:nth-of-type(8)"))
  wait(1s)
  looking_back: List<Str> = [".score", "#pond", ".prompt", ".steps button", ".moves button"]
  expect_in_sight(tab, looking_back, width, height)
  tab.tap(css(".moves .best"))
  expect_in_sight(tab, looking_back, width, height)
  tab.tap("Back to the game")
  expect_in_sight(tab, [".score", "#pond", ".prompt"], width, height)

  tab.hover(css(".race"))
  tab.tap(css(".best-scoop button"))
  wait(1s)
  expect_in_sight(tab, looking_back, width, height)
}

test "on a small phone held sideways, a game can be seen, played and looked back at" {
  set_time_limit(120s)
  tab = open_page(has_touch_screen: each(true, false))
  for (width, height) in [(568, 320), (568, 280), (640, 280), (667, 331), (932, 430)] {
    tab.resize(width, height)
    resume_pond(tab, [])
    expect_in_sight(tab, [".score", "#pond", ".prompt"], width, height, least_cell: 16.0)
    for cell in [35, 22, 57, 58] { press_pixel(tab, :finger, pixel_of(tab, cell)) }
    expect score(tab) == "57 | 61"
    expect_in_sight(tab, [".score", "#pond", ".prompt"], width, height, least_cell: 16.0)

    tab.tap(css(".chart .column:nth-of-type(2)"))
    wait(1s)
    expect score(tab) == "51 | 68"
    looking_back: List<Str> = [".score", "#pond", ".prompt", ".steps button"]
    expect_in_sight(tab, looking_back, width, height, least_cell: 12.0)

    for button in ["Back to the game", "Undo", "New game", "Cancel"] { tab.tap(button) }
    expect turns_left(tab) == 23
  }
}

// The narrowest, the widest, the shortest, the tallest, and both sides of each step in style.css.
const sideways_widths = [568, 576, 577, 640, 760, 831, 832, 932]
const sideways_heights = [280, 336, 337, 430]

type Phase = playing | looking_back | frozen

test "on any phone held sideways, the whole stage is in sight, and the pond is big enough" {
  set_time_limit(120s)
  (tab, phase) = (open_page(has_touch_screen: each(true, false)), each(Phase.all))

  // The longest news follows a scoop, and the longest prompt is Violet's.
  resume_pond(
    tab,
    paddling(if phase == :playing { 0 } else { 22 }) + [scoop(68, 67), scoop(87, 73)],
  )
  if phase == :looking_back { look_back_at(tab, 12) }
  var parts: List<Str> = [".score *", "#pond", ".caption p"]
  if phase != :playing { parts.push(".stage button") }
  for width in sideways_widths {
    for height in sideways_heights {
      tab.resize(width, height)
      expect_in_sight(
        tab,
        parts,
        width,
        height,
        least_cell: if phase == :looking_back { 12.0 } else { 16.0 },
      )
      boxes = tab.bounding_boxes(css(".tally, .countdown, #pond, .news, .stage button, .notes"))
      pond = tab.bounding_box(canvas)
      expect (width, height, boxes.count(box => box.overlaps(pond))) == (width, height, 1)

      // No line of the countdown's is under 13 pixels tall, so three would take more than this.
      expect (width, height, tab.bounding_box(css(".countdown")).height < 39.0)
        == (width, height, true)
    }
  }
}

test "at 844 by 390, 390 by 700 and 1280 by 800, the pond keeps its size" {
  tab = open_pond()
  for (width, height, least_cell) in [(844, 390, 26.78), (390, 700, 29.39), (1280, 800, 55.52)] {
    tab.resize(width, height)
    expect (width, pixels_per_cell(tab) >= least_cell) == (width, true)
  }
}
