import random
import test_tabs { BrowserTab, css, wait }
import ../helpers {
  click_cells, expect_shows, is_inside, open_game, open_page, point_at_cell, resume_pond,
  saved_moves, score, start_game, text_of, turns_left, warns_of_replacing, window_box,
}
import ../rules/pond { swim }
import ../rules/territory { Survey }

with test_tabs

fn head_starts_chosen(tab: BrowserTab) -> List<Str> {
  choices: List<Str> = ["None", "Gold", "Violet"]
  choices.filter(choice => tab.is_checked(choice))
}

test "pond 2 begins level, or with Violet 22 ahead and no turn taken" {
  set_time_limit(120s)
  tab = open_page()
  start_game(tab, "A friend", 2)
  expect score(tab) == "59 | 59" and text_of(tab, ".matchup") == "Pond 2 · A friend plays Violet"

  start_game(tab, "A friend", 2, head_start: "Violet")
  wait(3s)
  expect score(tab) == "50 | 72" and text_of(tab, ".countdown small") == "1 neutral"
  expect text_of(tab, ".chart small") == "Violet leads by 22" and tab.count(css(".chart rect")) == 0
  expect text_of(tab, ".to-move span") == "Violet" and turns_left(tab) == 24
  expect tab.is_disabled("Undo")
  for cell in [18, 37, 58, 64, 85, 104] {
    point_at_cell(tab, cell)
    depth = if cell is 37 | 64 | 104 { "Channel." } else { "Bank." }
    expect text_of(tab, ".race").starts_with(depth)
      and not text_of(tab, ".race").contains("settling")
  }

  expect_shows(tab, Survey(ponds.numbered(2).with_head_start(:violet)))
}

test "with Gold's head start in pond 1, Violet's suggestions are counted from there" {
  tab = open_page()
  start_game(tab, "A friend", 1, head_start: "Gold")
  expect text_of(tab, ".matchup") == "Pond 1 · Gold's head start · A friend plays Violet"
  expect score(tab) == "72 | 49" and text_of(tab, ".found strong") == "+18 | +13 | +7 | +20"
  expect text_of(tab, ".found button:nth-of-type(4)").starts_with("D Swim: ")
  tab.click(css(".found button:nth-of-type(4)"))
  expect saved_moves(tab) == [swim(93, 105)]
}

test "the Digger opens from its head start, which a reload and the dialog both remember" {
  tab = open_page()
  start_game(tab, "The Digger", 2, head_start: "Violet")
  wait(2s)
  for is_reloaded in [false, true] {
    if is_reloaded { tab.reload() }
    expect saved_moves(tab) == [swim(105, 77)] and score(tab) == "44 | 78"
    expect text_of(tab, ".matchup") == "Pond 2 · Violet's head start · The Digger plays Violet"
  }

  tab.click("New game")
  expect head_starts_chosen(tab) == ["Violet"]
}

test "a head start that's chosen and then canceled is forgotten" {
  tab = open_page()
  start_game(tab, "A friend", 2)
  for _ in 0..2 {
    tab.click("New game")
    expect head_starts_chosen(tab) == ["None"]
    expect text_of(tab, ".head-start small").starts_with("Lifts a scoop of mud")
    tab.click("Gold")
    expect head_starts_chosen(tab) == ["Gold"] and tab.is_checked("A friend")
    tab.click("Cancel")
    expect score(tab) == "59 | 59"
  }
}

// Nothing here scrolls, so this is what a person would see.
fn expect_foot_in_sight(tab: BrowserTab, width: Int, height: Int) {
  (frame, choices) = (tab.bounding_box(css("dialog")), tab.bounding_box(css(".choices")))
  expect is_inside(frame, window_box(width, height))
  foot = tab.bounding_boxes(
    css("dialog [role=status]:not(:empty), dialog .warning, dialog footer button")
  )
  expect foot.size == (if tab.is_checked("None") { 3 } else { 4 })
  expect foot.all(box => is_inside(box, frame) and not box.overlaps(choices))
}

test "on a phone, the lead, the warning and the buttons stay in sight, and every choice can be reached" {
  set_time_limit(120s)
  tab = open_page(has_touch_screen: each(true, false))
  resume_pond(tab, [swim(65, 64)])

  // In the last three windows, the choices have to scroll.
  for (width, height) in [(844, 390), (390, 700), (568, 320), (320, 568), (568, 280)] {
    tab.resize(width, height)
    tab.click("New game")
    expect_foot_in_sight(tab, width, height)
    for choice in Rival.all.map(rival => rival.title) + ["Gold", "Violet", "None"] {
      tab.click(choice)
      expect tab.is_checked(choice)
    }

    // This pond gets the longer of the two lines about a head start.
    tab.click("Gold")
    tab.type("Pond number", "91")
    tab.click("Pond number")
    expect is_inside(tab.bounding_box("Pond number"), tab.bounding_box(css(".choices")))
    expect_foot_in_sight(tab, width, height)
    tab.click("Cancel")
  }
}

fn leads_given(tab: BrowserTab) -> List<Text> {
  tab.texts(css("dialog [role=status]")).filter(line => not line.is_empty())
}

test "the dialog says what a head start gives, as soon as it or the pond is changed" {
  tab = open_page()
  tab.click("New game")
  for choice in ["A friend", "Gold"] { tab.click(choice) }
  tab.type("Pond number", "1")
  expect leads_given(tab) == ["Gold begins 23 ahead."]
  tab.type("Pond number", "2")
  expect leads_given(tab) == ["Gold begins 22 ahead."]
  tab.click("Violet")
  expect leads_given(tab) == ["Violet begins 22 ahead."]
  tab.click("Dive in")
  expect score(tab) == "50 | 72"
}

test "the dialog says when a head start gives no lead, and that pond can still be chosen" {
  tab = open_page()
  for (number, line, start) in [
    (91, "This head start gives no lead in pond 91.", "58 | 58"),
    (77, "This head start gives no lead in pond 77.", "60 | 60"),
  ] {
    tab.click("New game")
    for choice in ["A friend", "Gold"] { tab.click(choice) }
    tab.type("Pond number", "{number}")
    expect leads_given(tab) == [line]
    tab.click("Dive in")
    expect score(tab) == start
  }
}

test "no lead is given with no head start, or with a pond that doesn't exist" {
  tab = open_page()
  tab.click("New game")
  tab.click("Gold")
  for number in ["", "0", "10000", "mud"] {
    tab.type("Pond number", "51")
    expect leads_given(tab) == ["Gold begins 1 ahead."]
    tab.type("Pond number", number)
    expect leads_given(tab) == []
  }

  tab.type("Pond number", "51")
  tab.click("None")
  expect leads_given(tab) == []
}

fn cells_held(tab: BrowserTab, team: Str) -> Int {
  text_of(tab, ".tally.{team.lower_ascii()} strong").to_int() else panic("a score is a number")
}

test "in any pond, the lead that the dialog gives is the lead that the game begins with" {
  set_time_limit(120s)
  tab = open_page()
  var rng = random.new(23)
  for round in 0..24 {
    (name, other) = if round % 2 == 0 { ("Gold", "Violet") } else { ("Violet", "Gold") }
    tab.click("New game")
    tab.click("A friend")

    // The pond is the one that the dialog proposes, one that's typed, or one that begins level.
    tab.click(other)
    if round % 3 == 1 {
      tab.type("Pond number", "{1 + rng.below(ponds.last_number)}")
    }

    if round % 12 is 2 | 5 { tab.type("Pond number", "77") }
    tab.click(name)
    (number, given) = (tab.value("Pond number"), leads_given(tab))
    tab.click("Dive in")

    lead = cells_held(tab, name) - cells_held(tab, other)
    line = if lead == 0 {
      "This head start gives no lead in pond {number}."
    } else {
      "{name} begins {lead} ahead."
    }

    expect given == [line]
  }
}

test "a pond that doesn't exist can't be started, and canceling keeps the game" {
  tab = open_page()
  wait(2s)
  tab.click("New game")
  tab.click("A friend")
  for number in ["0", "10000", "", "mud"] {
    tab.type("Pond number", number)
    expect tab.is_disabled("Dive in")
  }

  tab.click("Cancel")
  expect turns_left(tab) == 23 and text_of(tab, ".matchup") == "Pond 1 · The Digger plays Violet"
}

test "a game with no moves isn't under way, and one that is gets replaced with no more questions" {
  tab = open_game(0)
  expect not warns_of_replacing(tab)
  click_cells(tab, [35, 22])
  expect warns_of_replacing(tab)
  start_game(tab, "A friend", 12)
  expect saved_moves(tab) == [] and tab.count(css("dialog")) == 0
}
