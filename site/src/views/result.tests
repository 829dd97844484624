import test_tabs { css, wait }
import ../helpers {
  click_cells, color_of, first_pond, look_back_at, moves_listed, open_game, open_page, open_pond,
  resume_pond, score, text_of, turn_on_show,
}
import ../rules/game { paddling }
import ../rules/pond { scoop }

with test_tabs

test "the pond freezes on the last move, names the winner, and thaws on Undo" {
  set_time_limit(120s)
  tab = open_pond()

  // Violet's last scoop is in a corner, and Gold's opens the bank in front of its bottom beetle.
  moves = paddling(22) + [scoop(68, 67), scoop(87, 73)]
  click_cells(tab, moves.flat_map(move => [move.from, move.to]))
  (before, end) = (first_pond(moves[..23]).survey, first_pond(moves).survey)
  expect text_of(tab, ".verdict h2") == "Gold wins, {end.held_by(:gold)} to {end.held_by(:violet)}"
  expect text_of(tab, ".best-scoop p")
    == "On turn 24, Gold moved a scoop of mud, and {before.changes(end).size} cells changed hands."
      + " That was worth +{end.lead(:gold) - before.lead(:gold)}."

  click_cells(tab, [66, 65])
  wait(3s)
  expect text_of(tab, ".prompt").starts_with("The pond has frozen.")
  frozen = color_of(tab, 44)
  tab.click("Play again")
  tab.click("Cancel")
  tab.click("Undo")
  wait(3s)
  expect tab.count(css(".verdict")) == 0 and color_of(tab, 44).b < frozen.b - 20
}

test "the freeze names each team's costliest turn, and pressing that or the best scoop looks back" {
  set_time_limit(120s)
  tab = open_game(24)
  expect moves_listed(tab) == ["Gold: turn 8 missed 35", "Violet: turn 7 missed 22"]
  expect text_of(tab, ".best-scoop p").starts_with("On turn 1, Violet")
  for (target, turn, shown) in [
    (".costliest .gold", 8, "43 | 71"),
    (".costliest .violet", 7, "53 | 64"),
    (".best-scoop button", 1, "59 | 59"),
  ] {
    tab.click(css(target))
    expect (turn_on_show(tab), score(tab)) == (turn, shown)
    tab.click("Back to the game")
  }
}

test "at the freeze the turn on show is judged first, and no turn is named until all are judged" {
  set_time_limit(120s)
  tab = open_game(23)
  expect tab.count(css(".costliest")) == 0
  click_cells(tab, [31, 18])
  look_back_at(tab, 20)
  wait(15ms)
  expect text_of(tab, ".prompt").starts_with("Gold missed 27.")
  tab.press("escape")
  expect moves_listed(tab) == ["Judging turn 1 of 24…"]
  wait(1s)
  expect moves_listed(tab) == ["Gold: turn 8 missed 35", "Violet: turn 7 missed 22"]
}

test "a team that always made the best move is told that it missed nothing" {
  set_time_limit(120s)
  var position = first_pond([])
  while position.legal_moves().first() is some(move) {
    is_gold = position.team_to_move() == :gold
    position = position.after(if is_gold { judgment.judge(position, move).best.move } else { move })
  }

  tab = open_page()
  resume_pond(tab, position.moves)
  expect moves_listed(tab)[0] == "Gold missed nothing." and tab.count(css(".costliest button")) == 1
}

test "the last turn can be a team's costliest, and neither of its moves has a reply" {
  set_time_limit(120s)
  tab = open_game(23)
  click_cells(tab, [86, 72])
  wait(1s)
  expect text_of(tab, ".verdict h2") == "Violet wins, 79 to 32"
  expect moves_listed(tab) == ["Gold: turn 24 missed 42", "Violet: turn 7 missed 22"]

  tab.click(css(".costliest .gold"))
  expect turn_on_show(tab) == 24 and score(tab) == "40 | 77"
  expect moves_listed(tab)
    == ["P Played: swim Gain −10 · No reply Net −10", "B Best: swim Gain +32 · No reply Net +32"]
}

test "swimming to and fro is a draw with no scoop of the game, and the earliest turns cost most" {
  set_time_limit(120s)
  tab = open_pond()
  for _ in 0..6 { click_cells(tab, [65, 66, 57, 56, 66, 65, 56, 57]) }
  wait(1s)
  expect text_of(tab, ".verdict h2") == "A draw, at 59 each"
  expect text_of(tab, ".best-scoop p") == "No scoop gained anything this time."
  expect moves_listed(tab) == ["Gold: turn 2 missed 24", "Violet: turn 1 missed 23"]
}
