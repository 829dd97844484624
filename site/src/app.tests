import test_tabs { BrowserTab, css, wait }
import ./helpers {
  canvas, click_cells, expect_shows, open_page, open_pond, point_at_cell, resume_pond, save_unheard,
  score, text_of, turns_left,
}
import ./reading { letter_on }
import ./rules/game { paddling }
import ./rules/ponds
import ./rules/territory { Survey }
import ./setup { Saved, Setup }

with test_tabs

test "a first visit goes as README.md's example says" {
  set_time_limit(120s)
  tab = open_page()
  tab.resize(1280, 800, pixel_ratio: 2.0)
  wait(2s)
  expect score(tab) == "51 | 68" and letter_on(tab, 87) == "A"
  tab.hover(css(".found button:first-of-type"))
  expect text_of(tab, ".prompt") == "With this scoop: Gold 51 → 59, Violet 68 → 59."
  click_cells(tab, [87, 73])
  expect score(tab) == "59 | 59"
  wait(2s)
  expect text_of(tab, ".news").starts_with("Violet swam") and score(tab) == "51 | 68"
  tab.click("Undo")
  expect turns_left(tab) == 23
}

test "the picture and the score show the pond as it is" {
  set_time_limit(120s)
  expect_shows(open_pond(), Survey(ponds.numbered(1)))
}

test "pointing at a cell tells how soon each team gets there" {
  tab = open_pond()
  expect text_of(tab, ".legend li") == "1 s Channel | 3 s Water | 9 s Bank | 18 s High bank"

  // Gold's top beetle crosses one cell of water and six of channel to reach 48. Violet's middle one
  // crosses two of water. Half a turn away, the teams swap places.
  for (cell, told) in [
    (48, "Channel. Violet gets here in 7 s, and Gold needs 9 s."),
    (34, "Channel. Both teams need 8 s, so it's neutral."),
    (63, "Water. Violet gets here in 6 s, and Gold needs 12 s."),
    (57, "Water. Gold has a beetle here, and Violet needs 18 s."),
  ] {
    point_at_cell(tab, cell)
    expect text_of(tab, ".race") == told
  }
}

test "the rules open and close" {
  tab = open_pond()
  tab.click("Rules")
  expect tab.has_text(css(".help"), "freezes after 24 turns")
    and tab.is_visible("Undo your last move")
  tab.click("Back to the pond")
  expect tab.count(css(".help")) == 0
}

test "N and ? open their dialogs, where U does nothing, and Escape closes them" {
  tab = open_pond()
  click_cells(tab, [35, 22])
  for (key, title) in [("n", "Set up a game"), ("?", "How to play")] {
    tab.press(key)
    expect text_of(tab, "dialog h2") == title
    tab.press("u")
    expect text_of(tab, "dialog h2") == title and score(tab) == "51 | 68"
    tab.press("escape")
    expect tab.count(css("dialog")) == 0 and score(tab) == "51 | 68"
  }
}

test "nothing breaks under random use" {
  set_time_limit(120s)
  open_pond().run_random_steps(40)
}

test "holding U down takes back one move" {
  tab = open_page()
  resume_pond(tab, paddling(9), rival: :digger)
  hold(tab, "u")
  expect turns_left(tab) == 17
}

fn hold(tab: BrowserTab, key: Str) {
  tab.key_down(key)
  for _ in 0..4 { tab.key_repeat(key) }
  tab.key_up(key)
}

test "wherever the focus is, a key that's held does to the game just what one press does" {
  set_time_limit(120s)
  tab = open_page()
  place = each("#pond", ".found button:first-of-type", ".controls button:first-of-type")
  for key in commands().map(command => command.keys) + ["enter", "space"] {
    var games = List<Text?>()
    for is_held in [false, true] {
      save_unheard(tab, paddled)
      tab.reload()

      // The cursor is left where Enter would make a move.
      for step in ["up", "right", "enter", "left"] { tab.press_in(canvas, step) }
      tab.focus(css(place))
      if is_held { hold(tab, key) } else { tab.press(key) }
      games.push(tab.stored(:local, "game"))
    }

    expect (key, games[1]) == (key, games[0])
  }
}

const paddled = Saved { settings: Setup { rival: :friend }, moves: paddling(8) }
