import test_tabs { wait }
import ./helpers { open_page, turns_left }

data Stalled {}

Stalled is Thinker {
  fn choose(self, _game: Saved, _skill: Skill) -> Thinker.choose {
    _ = Timer.sleep(1h)
    :not_loaded
  }
}

// The time that the page spends on the worker shows on the test's clock.
test "the computer soon moves, though its worker's script doesn't arrive"
    with test_tabs, Thinker = Stalled {} {
  began = Clock.monotonic()
  tab = open_page()
  wait(2s)
  expect turns_left(tab) == 23 and Clock.monotonic() - began < 6s
}
