import test_tabs { css, wait }
import ./helpers { Fault, look_back_at, open_page, resume_pond, saved_moves, text_of, turn_on_show }
import ./rules/judgment { the_game }
import ./rules/pond { scoop }

data Faulty { fault: Fault }

Faulty is Judge {
  fn weigh(self, _game: Saved, _move: Move) -> Judge.weigh {
    if @fault == :late { _ = Timer.sleep(1h) }
    if @fault == :broken { :malformed } else { :not_loaded }
  }

  fn judge(self, _game: Saved, _move: Move) -> Judge.judge {
    if @fault == :late { _ = Timer.sleep(1h) }
    if @fault == :broken { :malformed } else { :not_loaded }
  }
}

test "however the worker fails, the suggestions soon have their replies"
    with test_tabs, Judge = Faulty { fault: each(Fault.all) } {
  tab = open_page()
  began = Clock.monotonic()
  resume_pond(tab, [scoop(35, 22)])
  wait(1s)
  expect Clock.monotonic() - began < 8s
  expect text_of(tab, ".found small")
    == "Best reply +17 | Best reply +19 | Best reply +12 | Best reply +22"
}

test "however the worker fails, a turn is judged the same, in pieces that leave the page free"
    with test_tabs, Judge = Faulty { fault: each(Fault.all) } {
  set_time_limit(120s)
  tab = open_page()
  tab.click("Suggest scoops")
  resume_pond(tab, the_game[..9])
  look_back_at(tab, 9)
  wait(50ms)
  expect text_of(tab, ".prompt") == "Judging this turn…"
  tab.click("Earlier")
  wait(2s)
  expect tab.texts(css(".moves strong")) == ["Net −12", "Net +23"]
}

test "the computer moves while the page is in the middle of judging"
    with test_tabs, Judge = Faulty { fault: :missing } {
  tab = open_page()
  resume_pond(tab, the_game[..7], rival: :digger)
  helpers.click_cells(tab, [58, 43])
  wait(1450ms)
  look_back_at(tab, 7)
  wait(100ms)
  expect saved_moves(tab).size == 9 and text_of(tab, ".prompt") == "Judging this turn…"
  wait(2s)
  expect turn_on_show(tab) == 7 and text_of(tab, ".prompt").starts_with("Violet missed 22.")
}
