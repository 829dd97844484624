import test_tabs { wait }
import ./helpers {
  click_cells, expect_shows, first_pond, open_page, resume_pond, saved_moves, start_game, text_of,
  turns_left,
}
import ./rules/pond { scoop, swim }
import ./rules/ponds

with test_tabs

test "Undo takes back a person's move, whether or not the computer has replied" {
  set_time_limit(120s)
  tab = open_page()
  wait(2s)
  opening = text_of(tab, ".score")
  expect tab.is_disabled("Undo")
  for (pause, left) in [(1s, 22), (2s, 21)] {
    click_cells(tab, [57, 58])
    wait(pause)
    expect turns_left(tab) == left
    tab.click("Undo")
    wait(2s)
    expect text_of(tab, ".score") == opening and tab.is_disabled("Undo")
  }
}

test "between friends, Undo takes back one move and drops what's held" {
  tab = open_page()
  start_game(tab, "A friend", 1)
  click_cells(tab, [65, 64, 57, 58, 64])
  tab.click("Undo")
  expect turns_left(tab) == 23 and text_of(tab, ".prompt").starts_with("Your turn, Gold")
}

test "a new game leaves nothing of the one that was under way" {
  set_time_limit(120s)
  tab = open_page()
  wait(2s)
  click_cells(tab, [57])
  start_game(tab, "A friend", 9999)
  wait(3s)
  expect turns_left(tab) == 24 and tab.is_disabled("Undo")
  expect text_of(tab, ".prompt").starts_with("Your turn, Violet")
  expect_shows(tab, Game(ponds.numbered(9999)).survey)
}

test "Undo goes back one of a person's moves at a time, and a reload doesn't bring them back" {
  set_time_limit(120s)
  tab = open_page()
  moves = [swim(65, 64), scoop(87, 73), swim(64, 63), swim(57, 58), scoop(49, 50)]
  resume_pond(tab, moves, rival: :digger)
  for kept in [3, 1] {
    tab.click("Undo")
    tab.reload()
    wait(3s)
    expect saved_moves(tab) == moves[..kept]
    expect_shows(tab, first_pond(moves[..kept]).survey)
  }

  expect tab.is_disabled("Undo")
}
