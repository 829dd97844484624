import test_tabs
import ./helpers { mud_shown, open_pond }
import ./rules/grid
import ./rules/ponds

with test_tabs

test "each channel and bank is drawn where it is" {
  tab = open_pond()
  pond = ponds.numbered(1)
  for cell in grid.cells {
    if not pond.beetles.has(cell) { expect mud_shown(tab, cell) == pond.bed[cell] }
  }
}
