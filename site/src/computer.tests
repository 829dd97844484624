import test_tabs { css, wait }
import ./helpers {
  after_reply, click_cells, expect_shows, first_pond, open_page, resume_pond, saved_moves,
  start_game, text_of, turns_left,
}
import ./rules/game { Game, paddling }
import ./rules/opponent { Skill }
import ./rules/pond { Move, swim }
import ./rules/ponds

with test_tabs

test "the Digger opens, and answers each move once" {
  set_time_limit(120s)
  tab = open_page()
  expect text_of(tab, ".prompt") == "The Digger is sizing up the mud…"
  wait(5s)
  expect turns_left(tab) == 23
  click_cells(tab, [57, 58])
  wait(6s)
  expect turns_left(tab) == 21
  expect_shows(
    tab,
    after_reply(after_reply(first_pond([]), :digger).after(swim(57, 58)), :digger).survey,
  )
}

test "a person can't move for the computer" {
  tab = open_page()
  click_cells(tab, [65, 66, 57, 58])
  expect turns_left(tab) == 24 and text_of(tab, ".prompt") == "The Digger is sizing up the mud…"
}

test "a new game that's started while the computer thinks gets its own pond and rival" {
  set_time_limit(120s)
  tab = open_page()
  wait(1s)
  start_game(tab, "The Schemer", 12)
  wait(1s)
  expect turns_left(tab) == 24 and text_of(tab, ".matchup") == "Pond 12 · The Schemer plays Violet"
  wait(4s)
  start = Game(ponds.numbered(12))
  expect after_reply(start, :schemer).moves != after_reply(start, :digger).moves
  expect_shows(tab, after_reply(start, :schemer).survey)
}

test "each rival plays as its name says" {
  set_time_limit(120s)
  tab = open_page()
  start = Game(ponds.numbered(12))
  var openings = Set<Move>()
  for (rival, skill) in [
    ("The Dabbler", Skill.dabbler),
    ("The Digger", :digger),
    ("The Schemer", :schemer),
  ] {
    start_game(tab, rival, 12)
    wait(2s)
    opening = opponent.choose(start, skill, 12) else panic("there's no move")
    expect saved_moves(tab) == [opening]
    openings.add(opening)
  }

  expect openings.size == 3
}

test "the computer takes its last turn, leaves the last word to Gold, and then stays still" {
  tab = open_page()
  resume_pond(tab, paddling(22), rival: :schemer)
  last_reply = after_reply(first_pond(paddling(22)), :schemer)
  expect saved_moves(tab) == last_reply.moves
  expect turns_left(tab) == 1 and text_of(tab, ".to-move span") == "Gold"

  click_cells(tab, [56, 57])
  wait(4s)
  expect saved_moves(tab) == last_reply.after(swim(56, 57)).moves
  expect turns_left(tab) == 0 and tab.count(css(".to-move")) == 0

  tab.click("Undo")
  wait(2s)
  expect saved_moves(tab) == last_reply.moves and turns_left(tab) == 1
}
