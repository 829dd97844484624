import test_tabs { wait }
import ./helpers { Fault, first_pond, open_page, resume_pond, saved_moves, turns_left }
import ./rules/game { paddling }
import ./setup { Rival }

data Faulty { fault: Fault }

Faulty is Thinker {
  fn choose(self, _game: Saved, _skill: Skill) -> Thinker.choose {
    if @fault == :late { _ = Timer.sleep(1h) }
    if @fault == :broken { :malformed } else { :not_loaded }
  }
}

// The time that the page spends on the worker shows on the test's clock.
test "the computer soon moves, though its worker's script doesn't arrive"
    with test_tabs, Thinker = Faulty { fault: :late } {
  began = Clock.monotonic()
  tab = open_page()
  wait(2s)
  expect turns_left(tab) == 23 and Clock.monotonic() - began < 6s
}

test "however the worker fails, each rival soon makes the move that it would have made"
    with test_tabs, Thinker = Faulty { fault: each(Fault.all) } {
  set_time_limit(120s)
  tab = open_page()
  for rival in [Rival.dabbler, :digger, :schemer] {
    began = Clock.monotonic()
    resume_pond(tab, paddling(4), rival: rival)
    expect Clock.monotonic() - began < 7s

    skill = rival.skill else panic("a computer has a skill")
    expect saved_moves(tab).last() == opponent.choose(first_pond(paddling(4)), skill, 1)
    expect turns_left(tab) == 19
  }
}
