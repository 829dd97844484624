import test_tabs
import ./helpers { expect_shows, open_pond }
import ./rules/ponds
import ./rules/territory { Survey }

with test_tabs

test "the picture and the score show the pond as it is" {
  expect_shows(open_pond(), Survey(ponds.numbered(1)))
}
