import test_tabs { css, wait }
import ./helpers {
  Device, canvas, click_cells, expect_shows, first_pond, open_page, open_pond, point_at_cell,
  resume, resume_pond, save_heard, saved_moves, score, text_of, turns_left,
}
import ./rules/game { paddling }
import ./rules/grid
import ./rules/pond { scoop, swim }
import ./setup { Saved, Setup }
import ./words

with test_tabs

const second_suggestion = css(".found button:nth-of-type(2)")

test "each suggestion says what it does, and does what it says" {
  set_time_limit(120s)
  tab = open_pond()
  start = first_pond([])
  games = search.suggested_scoops(start, 3).map(found => start.after(found.move))
  outcomes = games.map(game => game.survey)
  for index, after in outcomes {
    ends = games[index].legal_moves().map(reply => games[index].after(reply).survey.lead(:gold))
    answer = (ends.max() else panic("Gold has a move")) - after.lead(:gold)
    changed = grid.cells.count(cell => after.owner(cell) != start.survey.owner(cell))
    lead = after.held_by(:violet) - after.held_by(:gold)
    expect tab.texts(css(".found button"))[index]
      == "{letters[index]} {changed} cells change hands Best reply +{answer} +{lead}"
  }

  (gold, violet) = (outcomes[1].held_by(:gold), outcomes[1].held_by(:violet))
  tab.hover(second_suggestion)
  expect text_of(tab, ".prompt") == "With this scoop: Gold 59 → {gold}, Violet 59 → {violet}."
  tab.click(second_suggestion)
  tab.click("Suggest scoops")
  wait(3s)
  expect text_of(tab, ".found") == "You're finding your own."
  expect_shows(tab, outcomes[1])
}

test "a double click on a suggestion takes one turn, and drops the beetle that was held" {
  tab = open_pond()
  click_cells(tab, [65])
  tab.double_click(second_suggestion)
  expect turns_left(tab) == 23 and text_of(tab, ".prompt").starts_with("Your turn, Gold")
}

test "a swim is suggested only when it beats every scoop" {
  tab = open_pond()
  var position = first_pond([]), cases_seen = Set<Bool>()
  while cases_seen.size < 2 {
    ranked = search.ranked_moves(position)
    best = ranked[0]
    is_better = ranked.all(rated => rated.move.kind == :swim or rated.gain < best.gain)
    expect tab.texts(css(".found strong"))[3..] == if is_better { ["+{best.gain}"] } else { [] }
    cases_seen.add(is_better)
    click_cells(tab, [best.move.from, best.move.to])
    position = position.after(best.move)
  }
}

test "the suggestions wait for Gold's turn, and then begin with Gold's best scoop" {
  tab = open_page()
  expect text_of(tab, ".found") == "On your turn, the page tries every scoop and lists the best."

  moves = [swim(65, 64), scoop(87, 73), scoop(49, 50)]
  resume_pond(tab, moves, rival: :digger)
  position = first_pond(moves)
  gains = position.legal_moves()
    .filter(move => move.kind == :scoop)
    .map(move => position.after(move).survey.lead(:gold) - position.survey.lead(:gold))
  expect tab.texts(css(".found strong")).first() == gains.max().map(gain => "+{gain}")
}

test "a suggestion's preview ends when the pointer leaves, or when the scoop is made" {
  tab = open_pond()
  tab.hover(second_suggestion)
  expect text_of(tab, ".prompt").starts_with("With this scoop")
  tab.hover(css("h1"))
  expect text_of(tab, ".prompt").starts_with("Your turn, Violet")
  tab.click(second_suggestion)
  expect text_of(tab, ".prompt").starts_with("Your turn, Gold")
}

test "a mouse that rests on a suggestion doesn't hide the move that the keys are about to make" {
  tab = open_pond()
  tab.focus(canvas)
  tab.hover(second_suggestion)
  for key in ["up", "right", "right", "right", "right", "enter", "left"] { tab.press(key) }
  expect text_of(tab, ".prompt") == "With this swim: Gold 59 → 53, Violet 59 → 65."
  tab.press("enter")
  expect text_of(tab, ".tally strong") == "53 | 65"
}

test "the forecast is of the move that was last pointed at, by any mix of mouse and keys" {
  (on_list, on_pond) = (each(Device.mouse, Device.keys), each(Device.mouse, Device.keys))
  is_pond_last = each(true, false)
  (tab, start) = (open_pond(), first_pond([]))
  click_cells(tab, [65])
  tab.hover(css("h1"))
  for is_pond in [not is_pond_last, is_pond_last] {
    match (is_pond, if is_pond { on_pond } else { on_list }) {
      (true, :mouse) => point_at_cell(tab, 64)
      (true, _) => tab.press_in(canvas, "left")
      (false, :mouse) => tab.hover(second_suggestion)
      (false, _) => tab.focus(second_suggestion)
    }
  }

  move = if is_pond_last { swim(65, 64) } else { search.suggested_scoops(start, 3)[1].move }
  expect text_of(tab, ".prompt") == words.forecast(Turn(start, move))
}

const fourth_suggestion = css(".found button:nth-of-type(4)")

test "the better swim comes after the scoops, to preview and press, and the switch hides all four" {
  tab = open_page()
  resume_pond(tab, [scoop(35, 22)])
  expect text_of(tab, ".found strong") == "+17 | +12 | +6 | +18"
  expect text_of(tab, ".found small")
    == "Best reply +17 | Best reply +19 | Best reply +12 | Best reply +22"
  expect tab.texts(fourth_suggestion)[0].starts_with("D Swim: ")

  tab.click("Suggest scoops")
  expect text_of(tab, ".found") == "You're finding your own."
  tab.click("Suggest scoops")

  tab.hover(fourth_suggestion)
  expect text_of(tab, ".prompt") == words.forecast(Turn(first_pond([scoop(35, 22)]), swim(29, 17)))
  tab.click(fourth_suggestion)
  expect saved_moves(tab) == [scoop(35, 22), swim(29, 17)]
}

test "the switch turns the suggestions off and on in every tab, and leaves the game alone" {
  first = open_pond()
  click_cells(first, [35, 22])
  second = open_page()
  second.click("Suggest scoops")
  expect text_of(first, ".found") == "You're finding your own." and score(first) == "51 | 68"
  first.click("Suggest scoops")
  expect text_of(second, ".found strong") == "+17 | +12 | +6 | +18"
}

test "a suggestion never shows the reply from an earlier turn, and on the last turn there's none" {
  tab = open_page()
  resume_pond(tab, paddling(22))
  expect tab.texts(css(".found small")).all(text => text.starts_with("Best reply +"))
  click_cells(tab, [66, 65])
  expect tab.texts(css(".found small")).first() == "Finding the best reply…"
  wait(1s)
  expect tab.texts(css(".found small"))[..3] == ["No reply", "No reply", "No reply"]
}

// After these moves, no scoop gains anything.
const dug_out = Saved {
  settings: Setup { pond: 112, rival: :friend },
  moves: [
    scoop(12, 4), scoop(8, 0), scoop(23, 13), scoop(9, 1), swim(36, 11), swim(30, 9),
    scoop(113, 102), swim(86, 87), scoop(114, 103), swim(87, 100),
  ],
}

test "when no scoop gains anything, the best swim is suggested as A, unless the switch is off" {
  tab = open_page()
  resume(tab, dug_out)
  expect score(tab) == "63 | 58" and text_of(tab, ".found > *").starts_with("A Swim: ")
  expect text_of(tab, ".found strong") == "+7" and text_of(tab, ".found small") == "Best reply +5"

  tab.click("Suggest scoops")
  expect text_of(tab, ".found") == "You're finding your own."
  tab.click("Suggest scoops")

  tab.click(css(".found button"))
  expect saved_moves(tab) == dug_out.moves + [swim(92, 113)] and score(tab) == "59 | 61"
}

test "the computer's swim isn't suggested to the person who's waiting for it" {
  tab = open_page()
  save_heard(tab, Saved { ..dug_out, settings: Setup { pond: 112 } })
  expect score(tab) == "63 | 58"
  expect text_of(tab, ".found") == "On your turn, the page tries every scoop and lists the best."
}

test "when no swim gains anything either, nothing is suggested" {
  stalled = Saved {
    settings: Setup { pond: 20, rival: :friend },
    moves: [
      swim(36, 62), swim(86, 85), swim(62, 61), swim(29, 28), swim(61, 73), swim(28, 27),
      swim(73, 86), swim(85, 84), scoop(30, 17), swim(84, 83), scoop(17, 16), swim(83, 69),
      scoop(85, 71), scoop(96, 83),
    ],
  }

  expect search.best_swim(stalled.resume())?.gain == 0
  tab = open_page()
  resume(tab, stalled)
  expect text_of(tab, ".found") == "No scoop gains anything just now. Try a swim."
}
