// Both frames have 100 pixels to a cell.
const wide = Frame { width: 1700.0, height: 1200.0 }
const tall = Frame { width: 1200.0, height: 1700.0 }

test "a pixel belongs to the cell that's drawn there, right up to its edge" {
  expect wide.cell_at(899.0, 600.0) == 61 and wide.cell_at(901.0, 600.0) == 62
  expect wide.cell_at(851.0, 545.0) == 61 and wide.cell_at(851.0, 540.0) == 47
  expect wide.cell_at(101.0, 600.0) == 54 and wide.cell_at(99.0, 600.0) is none
}

test "a tall frame has the pond's left end at the bottom" {
  expect tall.cell_at(600.0, 1550.0) == 54
  expect tall.cell_at(513.0, 800.0) == 47
}

expect Frame { width: 0.0, height: 0.0 }.cell_at(0.0, 0.0) is none

test "the arrow keys go the way that they point, and stop at the shore" {
  expect wide.step(61, 1, 0) == 62 and tall.step(61, 0, -1) == 62
  expect wide.step(wide.step(61, 0, -1), 0, -1) == 33
    and tall.step(tall.step(61, -1, 0), -1, 0) == 33
  expect wide.step(54, -1, 0) == 54 and wide.step(68, 0, 1) == 82
}
