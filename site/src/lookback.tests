import json
import test_tabs { BrowserTab, css, wait }
import ./helpers {
  canvas, click_cells, expect_shows_around, first_pond, look_back_at, moves_listed, open_game,
  open_page, point_at_cell, resume, save_heard, save_unheard, saved_moves, score, start_game,
  text_of, turn_on_show, turns_left, violet_ahead, warns_of_replacing,
}
import ./rules/game { paddling }
import ./rules/judgment { the_game }
import ./rules/pond { Team, scoop, swim }
import ./setup { Saved, Setup }
import ./words

with test_tabs

test "a played turn shows the pond, the score and the routes as they were just before its move" {
  set_time_limit(120s)
  tab = open_game(24)
  look_back_at(tab, 8)
  wait(500ms)
  before = first_pond(the_game[..7]).survey
  expect turn_on_show(tab) == 8
    and score(tab) == "43 | 71"
    and text_of(tab, ".to-move span") == "Gold"
  expect text_of(tab, ".news") == "This is the pond just before Gold's scoop."
  expect tab.count(css(".verdict")) == 0
  expect_shows_around(tab, before, [58, 86])

  point_at_cell(tab, 45)
  expect text_of(tab, ".race") == words.race(before, 45)
  expect words.race(before, 45) != words.race(first_pond(the_game).survey, 45)
}

test "stepping through a whole game, with U and clicks on the way, changes nothing" {
  set_time_limit(120s)
  tab = open_game(24)
  save = tab.stored(:local, "game")
  look_back_at(tab, 1)
  expect score(tab) == "59 | 59"
  for at, move in the_game {
    survey = first_pond(the_game[..at]).survey
    tab.press("u")
    click_cells(tab, [move.from, move.to])
    expect turn_on_show(tab) == at + 1
    expect score(tab) == "{survey.held_by(:gold)} | {survey.held_by(:violet)}"
    expect tab.is_disabled("Earlier") == (at == 0) and tab.is_disabled("Later") == (at == 23)
    if at < 23 { tab.click("Later") }
  }

  tab.click("Earlier")
  expect turn_on_show(tab) == 23
  tab.click("Later")
  tab.press("escape")
  expect turn_on_show(tab) is none and score(tab) == "41 | 76" and turns_left(tab) == 0
  expect tab.stored(:local, "game") == save
}

test "during a game there are no suggestions, moves or Undo, until the way back or a reload" {
  tab = open_game(2)
  click_cells(tab, [93])
  look_back_at(tab, 1)
  expect tab.count(css(".suggestions")) == 0 and tab.is_disabled("Undo")

  // This swim is legal both then and now, and its beetle had been picked up.
  click_cells(tab, [105, 93, 105])
  tab.press_in(canvas, "enter")
  tab.press("u")
  expect saved_moves(tab) == the_game[..2] and turn_on_show(tab) == 1

  if each(true, false) { tab.click("Back to the game") } else { tab.reload() }
  expect turn_on_show(tab) is none and text_of(tab, ".prompt").starts_with("Your turn, Violet")
  expect tab.count(css(".suggestions")) == 1 and tab.is_enabled("Undo")
}

test "the computer still makes its move, on time, and the view stays put" {
  tab = open_page()
  wait(2s)
  click_cells(tab, [57, 58])
  wait(1s)
  look_back_at(tab, 1)
  expect tab.count(css(".chart rect")) == 2
  wait(600ms)
  expect saved_moves(tab).size == 3 and tab.count(css(".chart rect")) == 3
  expect turn_on_show(tab) == 1 and score(tab) == "59 | 59"
}

test "the view returns to the game just when another tab changes it up to that turn" {
  set_time_limit(120s)
  tab = open_page()
  friends = Setup { rival: :friend }
  for (settings, moves, stays) in [
    (friends, paddling(9), true),
    (friends, paddling(4), true),
    (friends, paddling(4) + [swim(65, 64)], true),
    (friends, paddling(3), false),
    (friends, paddling(3) + [scoop(87, 73)], false),
    (friends, paddling(0) + [swim(65, 64), swim(57, 56), swim(64, 65), swim(56, 57)], false),
    (Setup { rival: :digger }, paddling(5), false),
    (Setup { rival: :friend, head_start: :gold }, paddling(6), false),
    (Setup { pond: 12, rival: :friend }, paddling(0), false),
  ] {
    save_heard(tab, Saved { settings: friends, moves: paddling(6) })
    look_back_at(tab, 4)
    save_heard(tab, Saved { settings, moves })
    expect (moves, turn_on_show(tab)) == (moves, if stays { some(4) } else { none })

    // Once it has returned, it doesn't look back again by itself.
    save_heard(tab, Saved { settings: friends, moves: paddling(7) })
    expect (turn_on_show(tab) is not none) == stays
  }
}

test "a new game ends the look back, even in the same pond" {
  tab = open_game(3)
  look_back_at(tab, 1)
  start_game(tab, "A friend", 1)
  expect turn_on_show(tab) is none and saved_moves(tab) == []
}

test "a turn is judged once the page has said so, and either move can be previewed" {
  tab = open_game(9)
  look_back_at(tab, 8)
  expect moves_listed(tab) == ["Judging this turn…"]
    and text_of(tab, ".prompt") == "Judging this turn…"
  wait(100ms)
  expect moves_listed(tab) == [
    "P Played: scoop Gain +2 · Best reply +14 Net −12",
    "B Best: swim Gain +40 · Best reply +17 Net +23",
  ]

  expect text_of(tab, ".prompt") == "Gold missed 35. Choose either move to preview it."
  tab.click(css(".moves .best"))
  expect text_of(tab, ".prompt") == "With this swim: Gold 43 → 61, Violet 71 → 49."
  expect text_of(tab, ".news") == "Violet's best reply is the swim marked R, for +17."
  tab.click(css(".moves .played"))
  expect text_of(tab, ".prompt") == "With this scoop: Gold 43 → 43, Violet 71 → 69."
  expect score(tab) == "43 | 71" and saved_moves(tab) == the_game[..9]
  tab.click(css(".moves .played"))
  expect text_of(tab, ".prompt").starts_with("Gold missed 35.")

  tab.click(css(".moves .best"))
  tab.click("Later")
  wait(100ms)
  expect score(tab) == "43 | 69" and text_of(tab, ".prompt").starts_with("Violet missed 4.")
  expect moves_listed(tab) == [
    "P Played: swim Gain +14 · Best reply +35 Net −21",
    "B Best: scoop Gain 0 · Best reply +17 Net −17",
  ]
}

test "the first turn missed 1, the second nothing, and the last has no reply" {
  set_time_limit(120s)
  tab = open_game(24)
  for (turn, finding, played, best) in [
    (
      1,
      "Violet missed 1.",
      "Gain +17 · Best reply +18 Net −1",
      "B Best: swim Gain +8 · Best reply +8 Net 0",
    ),
    (2, "Nothing was better", "Gain +17 · Best reply +17 Net 0", "Nothing was better."),
    (
      24,
      "Gold missed 30.",
      "Gain +2 · No reply Net +2",
      "B Best: swim Gain +32 · No reply Net +32",
    ),
  ] {
    look_back_at(tab, turn)
    wait(100ms)
    expect moves_listed(tab) == ["P Played: scoop {played}", best]
    expect text_of(tab, ".prompt").starts_with(finding)
  }

  tab.click(css(".moves .best"))
  expect text_of(tab, ".news") == "The pond freezes next, so there's no reply."
}

test "a turn that's taken back and played differently is judged afresh" {
  tab = open_game(1)
  look_back_at(tab, 1)
  wait(100ms)
  for key in ["escape", "u"] { tab.press(key) }
  click_cells(tab, [93, 105])
  look_back_at(tab, 1)
  wait(100ms)
  expect moves_listed(tab)
    == ["P Played: swim Gain +8 · Best reply +8 Net 0", "Nothing was better."]
}

test "playing on asks first, and then drops the turn and all later ones, in every tab" {
  set_time_limit(120s)
  (tab, other) = (open_game(24), open_page())
  look_back_at(tab, 8)
  expect not warns_of_replacing(tab)
  for is_by_key in [false, true] {
    tab.click("Play on from here")
    expect tab.has_text(css("dialog"), "17 turns will go")
    if is_by_key { tab.press("escape") } else { tab.click("Cancel") }
    expect saved_moves(tab) == the_game and turn_on_show(tab) == 8
  }

  tab.click("Play on from here")
  tab.click("Play on")
  expect saved_moves(tab) == the_game[..7] and turn_on_show(tab) is none
  for (seen, is_reloaded) in [(tab, false), (other, false), (tab, true)] {
    if is_reloaded { seen.reload() }
    expect turns_left(seen) == 17 and score(seen) == "43 | 71"
    expect text_of(seen, ".prompt").starts_with("Your turn, Gold")
  }

  expect warns_of_replacing(tab)
  click_cells(tab, [86, 88])
  look_back_at(tab, 8)
  wait(100ms)
  expect moves_listed(tab)[1] == "Nothing was better."
}

test "against the computer, only Gold can play on, and the question counts a reply that comes" {
  tab = open_page()
  wait(2s)
  opening = saved_moves(tab)
  click_cells(tab, [57, 58])
  look_back_at(tab, 1)
  expect not tab.is_visible("Play on from here")
  tab.click("Later")
  tab.click("Play on from here")
  expect tab.has_text(css("dialog"), "1 turn will go")
  wait(2s)
  expect saved_moves(tab).size == 3 and tab.has_text(css("dialog"), "2 turns will go")
  tab.click("Play on")
  wait(2s)
  expect saved_moves(tab) == opening and turns_left(tab) == 23
}

test "a tab stays on its turn through another's Undo, and returns when that plays on from before" {
  set_time_limit(120s)
  (first, second) = (open_game(24), open_page())
  look_back_at(first, 20)
  second.click("Undo")
  expect saved_moves(first).size == 23 and turn_on_show(first) == 20

  // Its own question goes with the turn that it was about.
  first.click("Play on from here")
  look_back_at(second, 8)
  second.click("Play on from here")
  second.click("Play on")
  expect turn_on_show(first) is none and turns_left(first) == 17 and first.count(css("dialog")) == 0
  look_back_at(first, 2)
  expect first.count(css("dialog")) == 0 and saved_moves(first) == the_game[..7]
}

test "a tab that's behind doesn't play on, but catches up" {
  tab = open_game(9)
  look_back_at(tab, 8)
  tab.click("Play on from here")
  later = Saved { settings: Setup { rival: :friend }, moves: the_game[..12] }
  save_unheard(tab, later)
  tab.click("Play on")
  expect saved_moves(tab) == later.moves and tab.count(css(".chart rect")) == 12
  expect turn_on_show(tab) == 8 and tab.count(css("dialog")) == 0
}

fn look_back_at_head_start() -> BrowserTab {
  tab = open_page()
  resume(tab, Saved { settings: violet_ahead, moves: [swim(105, 91)] })
  look_back_at(tab, 1)
  wait(100ms)
  tab
}

test "turn 1 is judged from the head start, and playing on from it keeps the head start" {
  tab = look_back_at_head_start()
  expect score(tab) == "50 | 72" and text_of(tab, ".prompt").starts_with("Violet missed 5.")
  expect moves_listed(tab)[0] == "P Played: swim Gain +9 · Best reply +9 Net 0"
  expect moves_listed(tab)[1].starts_with("B Best: swim")
    and text_of(tab, ".best strong") == "Net +5"
  expect judgment.judge(Saved { settings: violet_ahead }.resume(), swim(105, 91)).best.move
    == swim(105, 77)
  expect tab.name_of(css(".chart rect")) == "Turn 1: Violet leads by 31"
  tab.click(css(".moves .best"))
  expect text_of(tab, ".prompt") == "With this swim: Gold 50 → 44, Violet 72 → 78."

  tab.click("Play on from here")
  tab.click("Play on")
  expect turn_on_show(tab) is none and score(tab) == "50 | 72" and turns_left(tab) == 24
  expect tab.stored(:local, "game") == json.encode(Saved { settings: violet_ahead })
}

test "the view returns to the game when another tab starts the same pond with no head start" {
  tab = look_back_at_head_start()
  start_game(open_page(), "A friend", 2, head_start: "None")
  expect turn_on_show(tab) is none and score(tab) == "59 | 59"
  expect text_of(tab, ".matchup") == "Pond 2 · A friend plays Violet"
}

test "the same move is judged afresh when only the head start has changed" {
  tab = open_page()
  var gains = Set<Int>()
  for head_start in [some(Team.violet), none] {
    settings = Setup { ..violet_ahead, head_start }
    save_heard(tab, Saved { settings, moves: [swim(65, 64)] })
    expect turn_on_show(tab) is none
    look_back_at(tab, 1)
    wait(100ms)
    gain = Turn(Saved { settings }.resume(), swim(65, 64)).gain()
    expect moves_listed(tab)[0].starts_with("P Played: swim Gain {words.signed(gain)} ")
    gains.add(gain)
  }

  expect gains.size == 2
}
