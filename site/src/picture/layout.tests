// Both frames have 100 pixels to a cell.
const wide = Frame { width: 1700.0, height: 1200.0 }
const tall = Frame { width: 1200.0, height: 1700.0 }

test "a pixel belongs to the cell that's drawn there, right up to its edge" {
  expect wide.cell_at(899.0, 600.0) == 61 and wide.cell_at(901.0, 600.0) == 62
  expect wide.cell_at(851.0, 545.0) == 61 and wide.cell_at(851.0, 540.0) == 47
  expect wide.cell_at(101.0, 600.0) == 54 and wide.cell_at(99.0, 600.0) is none
}

test "a tall frame has the pond's left end at the bottom" {
  expect tall.cell_at(600.0, 1550.0) == 54
  expect tall.cell_at(513.0, 800.0) == 47
}

expect Frame { width: 0.0, height: 0.0 }.cell_at(0.0, 0.0) is none
