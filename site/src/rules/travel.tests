import ./grid { middle }
import ./mud { flat_bed }

test "open water takes three seconds a cell" (start: Cell, end: Cell) {
  expect times_from(flat_bed, [start])[end] == 3 * grid.steps_between(start, end)
}

test "a long channel beats a short way over open water" {
  var bed = flat_bed
  for cell in [47, 48, 49] { bed[cell] = mud.channel }
  times = times_from(bed, [middle])
  expect times[64] == 1 + 1 + 1 + 3
  expect quickest_route(times, 64) == [middle, 47, 48, 49, 64]
}

test "a beetle goes round a bank, and climbs a ring of them" {
  var bed = flat_bed
  bed[62] = mud.bank
  expect times_from(bed, [middle])[62] == 9
  expect times_from(bed, [middle])[63] == 3 + 3 + 3

  for cell in neighbors[middle] { bed[cell] = mud.high_bank }
  expect times_from(bed, [middle])[63] == 18 + 3
}

test "the route that's shown takes the time that's shown" (bed: Bed, starts: [Cell; 3], end: Cell) {
  times = times_from(bed, starts)
  route = quickest_route(times, end)
  expect starts.has(route[0]) and route.last() == end
  for i in 1..route.size { expect grid.steps_between(route[i - 1], route[i]) == 1 }
  expect route[1..].sum(cell => seconds_to_enter(bed[cell])) == times[end]
}
