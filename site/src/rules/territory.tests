import ./pond { flat_pond, scoop }

test "facing teams share a flat pond, and the cells halfway between them are neutral" {
  survey = Survey(flat_pond())
  for cell in grid.cells {
    column = grid.spots[cell].column
    expected: Owner = if column < 0 { :gold } else if column > 0 { :violet } else { none }
    expect survey.owner(cell) == expected
  }

  expect (survey.held_by(:gold), survey.held_by(none), survey.held_by(:violet)) == (59, 5, 59)
}

test "a channel toward the border breaks the tie just beyond it" {
  before = Survey(flat_pond())
  later = before.after(scoop(60, 74))
  expect later.seconds(:gold, 61) == 3 + 3 + 1 + 3
  expect before.changes(later) == [61]
  expect before.gain(later, :gold) == 1 and before.gain(later, :violet) == -1
}

test "a bank that's in nobody's way is worth nothing" {
  before = Survey(flat_pond())
  later = before.after(scoop(54, 55))
  expect before.changes(later) == [] and before.gain(later, :gold) == 0
}

test "a cell that's taken from the other team counts twice" {
  before = Survey(flat_pond())
  later = Survey(Pond([43, 60, 72, 79, 65, 50]))
  taken = [21, 47, 62, 76, 102]
  won_from_nobody = [10, 33, 61, 89, 112]
  made_neutral = [3, 11, 34, 90, 113, 120]
  expect before.changes(later) == (taken[..] + won_from_nobody + made_neutral).sorted()
  expect before.gain(later, :gold) == 2 * 5 + 5 + 6
}
