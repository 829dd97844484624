import json
import test_tabs { BrowserTab, css, wait }
import ./helpers {
  after_reply, click_cells, expect_shows, first_pond, open_page, resume, resume_pond, save_unheard,
  saved_moves, score, start_game, text_of, turns_left, violet_ahead,
}
import ./rules/game { Game, paddling }
import ./rules/pond { scoop, swim }
import ./rules/ponds
import ./setup { Saved, Setup }
import ./words

with test_tabs

test "a reload keeps the game and the choice about suggestions" {
  tab = open_page()
  start_game(tab, "The Dabbler", 12)
  wait(2s)
  tab.click("Suggest scoops")
  before = tab.screen()
  tab.reload()
  expect turns_left(tab) == 23 and tab.screen() == before
}

test "two tabs share one game, and the computer answers only once" {
  set_time_limit(120s)
  (first, second) = (open_page(), open_page())
  wait(2s)
  click_cells(second, [57, 58])
  wait(4s)
  expect turns_left(first) == 21 and text_of(first, ".score") == text_of(second, ".score")
}

test "a save that's unreadable, or that buries a beetle, starts afresh" {
  tab = open_page()
  for (to, left) in [("63", 23), ("65", 24), ("63", 23), ("500", 24)] {
    moves = `[{"kind": "scoop", "from": 64, "to": ` + to + "}]"
    tab.store(
      :local,
      "game",
      `{"settings": {"pond": 1, "rival": "friend"}, "moves": ` + moves + "}",
      is_heard: false,
    )
    tab.reload()
    expect turns_left(tab) == left
  }
}

test "the game goes on when nothing more can be saved" {
  tab = open_page()
  tab.set_storage_full(true)
  wait(2s)
  click_cells(tab, [57, 58])
  wait(2s)
  expect turns_left(tab) == 21
}

test "a tab follows another's Undo and new game, and drops what it had begun" {
  set_time_limit(120s)
  (first, second) = (open_page(), open_page())
  wait(2s)
  opening = saved_moves(first)

  // Both tabs are about to answer this move when it's taken back.
  click_cells(first, [57, 58])
  wait(1s)
  second.click("Undo")
  wait(4s)
  expect saved_moves(first) == opening and turns_left(first) == 23 and turns_left(second) == 23

  click_cells(first, [57])
  start_game(second, "A friend", 12)
  wait(4s)
  expect text_of(first, ".matchup") == "Pond 12 · A friend plays Violet"
  expect text_of(first, ".prompt").starts_with("Your turn, Violet")
  expect_shows(first, Game(ponds.numbered(12)).survey)
}

test "a tab that slept while the computer thought doesn't save its reply over a later game" {
  tab = open_page()
  save_unheard(tab, Saved { moves: paddling(9) })
  wait(3s)
  expect saved_moves(tab) == paddling(9) and turns_left(tab) == 15
}

// Everything that changes the game that's under way.
type Change = computers_reply | move_on_the_pond | suggestion | undo

test "a tab that's behind never changes the saved game, but catches up and plays on from it" {
  set_time_limit(120s)
  (tab, change) = (open_page(), each(Change.all))
  began = Saved { moves: paddling(if change == :computers_reply { 4 } else { 5 }) }

  // The other tab has played on, gone back, played something else, or changed the rival or pond.
  for later in [
    Saved { moves: paddling(9) },
    Saved { moves: paddling(1) },
    Saved { moves: paddling(4) + [swim(65, 64)] },
    Saved { settings: Setup { rival: :friend }, moves: began.moves },
    Saved { settings: Setup { pond: 12, rival: :friend } },
  ] {
    save_unheard(tab, began)
    tab.reload()
    save_unheard(tab, later)
    match change {
      :computers_reply => wait(2s)
      :move_on_the_pond => click_cells(tab, [57, 56])
      :suggestion => tab.click(css(".found button:first-of-type"))
      :undo => tab.click("Undo")
    }

    expect tab.stored(:local, "game") == json.encode(later)
    expect turns_left(tab) == 24 - later.moves.size
    expect text_of(tab, ".matchup")
      == "Pond {later.settings.pond} · {later.settings.rival.title} plays Violet"

    next = later.resume().legal_moves()[0]
    click_cells(tab, [next.from, next.to])
    expect saved_moves(tab) == later.moves + [next]
  }
}

test "moves that couldn't be saved aren't dropped for the older save, and are saved once there's room" {
  tab = open_page()
  resume_pond(tab, paddling(1))
  tab.set_storage_full(true)
  click_cells(tab, [57, 56, 66, 65, 56, 57])
  expect saved_moves(tab) == paddling(1) and turns_left(tab) == 20

  tab.set_storage_full(false)
  click_cells(tab, [65, 66])
  expect saved_moves(tab) == paddling(5)
}

test "a save that can't be played is set aside, and the person is told" {
  tab = open_page()
  spoiled = Saved { moves: paddling(9) + [scoop(0, 122)] }
  save_unheard(tab, spoiled)
  tab.reload()
  wait(3s)
  expect turns_left(tab) == 23 and tab.stored(:local, "game.unread") == json.encode(spoiled)
  expect tab.is_visible("The saved game couldn't be read, so this is a new one.")
}

test "an open game outlasts a save that's erased or spoiled, and its next move saves it again" {
  set_time_limit(120s)
  (tab, is_heard) = (open_page(), each(false, true))
  for text in [none, some("mud"), some(json.encode(Saved { moves: [scoop(0, 122)] }))] {
    resume_pond(tab, paddling(5))
    tab.store(:local, "game", text, is_heard: is_heard)
    click_cells(tab, [57, 56])
    expect saved_moves(tab) == paddling(6) and turns_left(tab) == 18
    expect text_of(tab, ".matchup") == "Pond 1 · A friend plays Violet"
    expect tab.count(css(".toast")) == 0
  }
}

test "a head start lasts through a move, a second tab, Undo and a reload" {
  set_time_limit(120s)
  first = open_page()
  resume(first, Saved { settings: violet_ahead })
  click_cells(first, [105, 91])
  second = open_page()
  for tab in [first, second] {
    expect score(tab) == "44 | 75" and turns_left(tab) == 23
    expect text_of(tab, ".matchup") == "Pond 2 · Violet's head start · A friend plays Violet"
  }

  second.click("Undo")
  for (tab, is_reloaded) in [(first, false), (second, false), (first, true)] {
    if is_reloaded { tab.reload() }
    tab.press("u")
    expect score(tab) == "50 | 72" and turns_left(tab) == 24 and tab.is_disabled("Undo")
    expect text_of(tab, ".matchup") == "Pond 2 · Violet's head start · A friend plays Violet"
  }
}

test "a tab that missed a change of head start takes that up, and doesn't save over it" {
  tab = open_page()
  resume(tab, Saved { settings: Setup { ..violet_ahead, head_start: none } })
  save_unheard(tab, Saved { settings: violet_ahead })
  click_cells(tab, [65, 64])
  expect tab.stored(:local, "game") == json.encode(Saved { settings: violet_ahead })
  expect score(tab) == "50 | 72" and turns_left(tab) == 24
}

test "a save from before there were head starts opens with none, and no warning" {
  tab = open_page()
  text = `{"settings":{"pond":1,"rival":"friend"},"moves":[{"kind":"scoop","from":35,"to":22}]}`
  tab.store(:local, "game", text, is_heard: false)
  tab.reload()
  expect score(tab) == "51 | 68" and text_of(tab, ".matchup") == "Pond 1 · A friend plays Violet"
  expect tab.count(css(".toast")) == 0 and tab.stored(:local, "game") == text
}

test "a second tab opens on the game that's under way, though its save was erased or spoiled" {
  set_time_limit(120s)
  (first, text, is_heard) = (open_page(), each(none, some("mud")), each(false, true))
  start_game(first, "A friend", 2, head_start: "Violet")
  click_cells(first, [105, 91])
  first.store(:local, "game", text, is_heard: is_heard)
  first.hide()
  second = open_page()
  wait(6s)
  first.show()
  for tab in [first, second] {
    expect text_of(tab, ".matchup") == "Pond 2 · Violet's head start · A friend plays Violet"
    expect score(tab) == "44 | 75" and turns_left(tab) == 23 and tab.count(css(".toast")) == 0
  }

  click_cells(second, [18, 7])
  expect score(first) == "48 | 70" and score(second) == "48 | 70"
}

test "with no other tab open, a spoiled save is still reported, set aside and replaced by pond 1" {
  closed = open_page()
  start_game(closed, "A friend", 2)
  closed.store(:local, "game", "mud", is_heard: false)
  closed.close()
  tab = open_page()
  wait(3s)
  expect tab.is_visible("The saved game couldn't be read, so this is a new one.")
  expect tab.stored(:local, "game.unread") == "mud"
  expect text_of(tab, ".matchup") == "Pond 1 · The Digger plays Violet" and turns_left(tab) == 23
}

type Deed = move | undo | new_game | new_default_game
type Mishap = erased | spoiled | erased_unheard | spoiled_unheard

// What the game is after a person's deed, once the computer has had its turn.
fn perform(tab: BrowserTab, deed: Deed, before: Saved) -> Saved {
  var after = copy before
  match deed {
    :move => {
      move = before.resume().legal_moves()[0]
      click_cells(tab, [move.from, move.to])
      after.moves.push(move)
    }
    :undo => {
      tab.press("u")
      taken_back = if before.settings.rival == :friend { 1 } else { 2 }
      if before.moves.size >= taken_back { after.moves.truncate(before.moves.size - taken_back) }
    }
    :new_game => {
      start_game(tab, "A friend", 2, head_start: "Violet")
      after = Saved { settings: violet_ahead }
    }
    :new_default_game => {
      start_game(tab, "The Digger", 1, head_start: "None")
      after = Saved {}
    }
  }

  if after.settings.rival == :digger and after.moves.size % 2 == 0 {
    after.moves = after_reply(after.resume(), :digger).moves
  }

  after
}

fn expect_playing(tab: BrowserTab, game: Saved) {
  survey = game.resume().survey
  expect text_of(tab, ".matchup") == words.matchup(game.settings)
  expect turns_left(tab) == 24 - game.moves.size
  expect score(tab) == "{survey.held_by(:gold)} | {survey.held_by(:violet)}"
}

fn suffer(tab: BrowserTab, mishap: Mishap) {
  text: Text? = if mishap is :erased | :erased_unheard { none } else { "mud" }
  tab.store(:local, "game", text, is_heard: mishap is :erased | :spoiled)
}

test "whatever befalls the save, opening a tab changes no game, and a person changes every tab's" {
  set_time_limit(120s)
  mishap = each(Mishap.all)
  var game = Saved { moves: paddling(5) }, older = open_page()
  resume(older, game)

  // Each tab opens on a lost save, and later has the only copy of the game.
  for deed in [Deed.move, :new_default_game, :move, :undo, :new_game] {
    suffer(older, mishap)
    newer = open_page()
    wait(3s)
    for tab in [older, newer] { expect_playing(tab, game) }

    game = perform(newer, deed, game)
    wait(2s)
    for tab in [older, newer] { expect_playing(tab, game) }
    expect newer.count(css(".toast")) == 0
    older.close()
    older = newer
  }
}

test "opening tabs leaves each open tab its own game, even if one of those had fallen behind" {
  set_time_limit(120s)
  mishap = each(Mishap.all)
  (behind, ahead) = (open_page(), open_page())
  games = [3, 8].map(count => Saved { settings: Setup { rival: :friend }, moves: paddling(count) })
  resume(behind, games[0])
  save_unheard(behind, games[1])
  ahead.reload()
  expect turns_left(behind) == 21 and turns_left(ahead) == 16
  suffer(ahead, mishap)
  (third, fourth) = (open_page(), open_page())
  wait(3s)
  expect_playing(behind, games[0])
  expect_playing(ahead, games[1])

  // Nothing says which of the two is the later, until a person moves in one.
  expect [third, fourth].all(tab => turns_left(tab) is 21 | 16)
  game = perform(ahead, :move, games[1])
  for tab in [behind, ahead, third, fourth] { expect_playing(tab, game) }
}

test "opening a tab doesn't replace moves that couldn't be saved, though its computer can save" {
  first = open_page()
  resume(first, Saved { moves: paddling(5) })
  click_cells(first, [57, 56])
  first.set_storage_full(true)
  game = perform(first, :new_game, Saved {})
  first.set_storage_full(false)
  _ = open_page()
  wait(3s)
  expect saved_moves(first).size == 7
  expect_playing(first, game)
}

test "a tab that hears of the loss saves its game at once, in case it's asleep when another opens" {
  tab = open_page()
  resume_pond(tab, paddling(5))
  suffer(tab, each(Mishap.erased, Mishap.spoiled))
  expect tab.stored(:local, "game") is not none and saved_moves(tab) == paddling(5)
}

test "a tab that has only the computer's opening saves that again too, and gives no warning" {
  tab = open_page()
  wait(2s)
  opened = tab.stored(:local, "game")
  suffer(tab, each(Mishap.erased, Mishap.spoiled))
  expect tab.stored(:local, "game") == opened
  wait(2s)
  expect turns_left(tab) == 23 and tab.count(css(".toast")) == 0
}

test "after the save was lost, the computer still replies if another tab's has just got there first" {
  tab = open_page()
  resume(tab, Saved { moves: paddling(5) })
  click_cells(tab, [57, 56])
  suffer(tab, :erased)
  replied = Saved { moves: after_reply(first_pond(paddling(6)), :digger).moves }
  save_unheard(tab, replied)
  wait(3s)
  expect_playing(tab, replied)
}
