import test_tabs
import ./helpers { expect_shows, open_pond, point_at_cell, text_of }
import ./rules/ponds
import ./rules/territory { Survey }

with test_tabs

test "the picture and the score show the pond as it is" {
  expect_shows(open_pond(), Survey(ponds.numbered(1)))
}

test "pointing at a cell tells how soon each team gets there" {
  tab = open_pond()
  expect text_of(tab, ".legend li") == "1 s Channel | 3 s Water | 9 s Bank | 18 s High bank"

  // Gold's top beetle crosses one cell of water and six of channel to reach 48. Violet's middle one
  // crosses two of water. Half a turn away, the teams swap places.
  for (cell, told) in [
    (48, "Channel. Violet gets here in 7 s, and Gold needs 9 s."),
    (34, "Channel. Both teams need 8 s, so it's neutral."),
    (63, "Water. Violet gets here in 6 s, and Gold needs 12 s."),
    (57, "Water. Gold has a beetle here, and Violet needs 18 s."),
  ] {
    point_at_cell(tab, cell)
    expect text_of(tab, ".race") == told
  }
}
