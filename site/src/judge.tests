import test_tabs { wait }
import ./helpers { open_page, resume_pond, text_of }
import ./rules/pond { scoop }

type Fault = missing | late | broken

data Faulty { fault: Fault }

Faulty is Judge {
  fn weigh(self, _game: Saved, _move: Move) -> Judge.weigh {
    if @fault == :late { _ = Timer.sleep(1h) }
    if @fault == :broken { :malformed } else { :not_loaded }
  }
}

test "however the worker fails, the suggestions soon have their replies"
    with test_tabs, Judge = Faulty { fault: each(Fault.all) } {
  tab = open_page()
  began = Clock.monotonic()
  resume_pond(tab, [scoop(35, 22)])
  wait(1s)
  expect Clock.monotonic() - began < 8s
  expect text_of(tab, ".found small")
    == "Best reply +17 | Best reply +19 | Best reply +12 | Best reply +22"
}
