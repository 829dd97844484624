import ./rules/game { paddling, played }
import ./rules/pond { Pond, scoop, swim }

expect [signed(7), signed(0), signed(-3)] == ["+7", "0", "−3"]
expect [cells(0), cells(1), cells(2)] == ["no cells", "1 cell", "2 cells"]
expect standing(-4) == "Violet leads by 4"
expect verdict(played(paddling(24))) == "A draw, at 59 each"
expect verdict(played(paddling(22) + [scoop(62, 48), swim(56, 57)])) == "Violet wins, 60 to 59"

test "mud that the other team has just piled in your cell has to settle" {
  expect refusal(played([scoop(47, 46)]), 46)
    == "That mud was just moved, and needs a turn to settle."
}

test "a beetle or a cell that's hemmed in by beetles says so" {
  // The three neighbors of the pond's left end are 40, 55 and 69.
  expect refusal(Game(Pond([40, 55, 69, 54, 65, 50])), 54)
    == "That beetle has no free cell to swim to."
  expect refusal(Game(Pond([79, 65, 50, 40, 55, 69])), 54)
    == "There's nowhere next door to pile that mud."
}
