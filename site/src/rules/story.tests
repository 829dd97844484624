import ./pond { flat_pond, scoop, swim }

test "the best scoop is neither a swim that gained more, nor a later scoop that gained less" {
  told = turns(flat_pond(), [scoop(68, 67), scoop(60, 74), swim(50, 49), scoop(54, 55)])
  expect told[2].gain() > told[1].gain()
  expect best_scoop(told) == told[1] and told[1].number == 2
  expect best_scoop(told[..1]) is none
}
