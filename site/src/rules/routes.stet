// What "the true cheapest travel time" means, and why times that agree with their neighbors are
// just that. Nothing here runs. The search in travel.stet is proved against it.
import ./grid { Cell, cell_count, middle, neighbors, steps_from_middle }
import ./mud { Bed, seconds_to_enter }

const slowest_step = seconds_to_enter(mud.high_bank)
const longest_time = 2 * grid.radius * slowest_step

// A number of seconds for each cell.
pub type Times = [Int; cell_count]

// A route begins at one of the starts, and goes from neighbor to neighbor until it's at `end`.
pub spec fn is_route(route: [Cell], starts: [Cell], end: Cell) -> Bool {
  route.size > 0
    and starts.has(route[0])
    and route[route.size - 1] == end
    and every i in 1..route.size { neighbors[route[i]].has(route[i - 1]) }
}

// A beetle pays for each cell that it enters, and so not for the one that it starts in.
pub spec fn duration(bed: Bed, route: [Cell]) -> Int {
  if route.size < 2 { return 0 }
  duration(bed, route[..route.size - 1]) + seconds_to_enter(bed[route[route.size - 1]])
}

// Some route to `end` takes this long, and none is quicker.
pub spec fn is_cheapest(bed: Bed, starts: [Cell], end: Cell, seconds: Int) -> Bool {
  opaque

  (any route: [Cell] {
    is_route(route, starts, end) and duration(bed, route) == seconds
  })
    and (every route: [Cell] {
      if is_route(route, starts, end) { duration(bed, route) >= seconds }
    })
}

// No neighbor offers a quicker way into this cell.
pub spec fn is_settled(bed: Bed, times: Times, cell: Cell) -> Bool {
  every next in neighbors[cell] { times[cell] <= times[next] + seconds_to_enter(bed[cell]) }
}

pub spec fn has_no_shortcut(bed: Bed, times: Times) -> Bool {
  every cell: Cell { is_settled(bed, times, cell) }
}

// The cell is a start, or some neighbor can get a beetle into it on time.
pub spec fn is_earned(bed: Bed, starts: [Cell], times: Times, cell: Cell) -> Bool {
  starts.has(cell)
    or any next in neighbors[cell] { times[next] + seconds_to_enter(bed[cell]) <= times[cell] }
}

pub spec fn is_solution(bed: Bed, starts: [Cell], times: Times) -> Bool {
  has_no_shortcut(bed, times)
    and (every start in starts { times[start] == 0 })
    and (every cell: Cell {
      0 <= times[cell] <= longest_time and is_earned(bed, starts, times, cell)
    })
}

pub proof fn finds_cheapest(bed: Bed, starts: [Cell], times: Times, end: Cell) {
  require is_solution(bed, starts, times)
  claim is_cheapest(bed, starts, end, times[end])

  quickest = route_to(bed, starts, times, end)
  prove is_route(quickest, starts, end) and duration(bed, quickest) == times[end]
  prove every route: [Cell] {
    if is_route(route, starts, end) { duration(bed, route) >= times[end] }
  } by {
    if is_route(route, starts, end) { is_no_quicker(bed, starts, times, route, end) }
  }
}

// By induction on the route, each of whose steps is no shortcut.
proof fn is_no_quicker(bed: Bed, starts: [Cell], times: Times, route: [Cell], end: Cell) {
  require is_solution(bed, starts, times) and is_route(route, starts, end)
  claim duration(bed, route) >= times[end]

  if route.size > 1 {
    is_no_quicker(bed, starts, times, route[..route.size - 1], route[route.size - 2])
  }
}

// By induction on the time: take a route to the neighbor that earned it, and add a step.
spec fn route_to(bed: Bed, starts: [Cell], times: Times, end: Cell) -> [Cell] {
  require is_solution(bed, starts, times)
  claim is_route(result, starts, end) and duration(bed, result) == times[end]
  claim result.size <= times[end] + 1
  decreases times[end]

  before = neighbors[end].first_where(
    next => times[next] + seconds_to_enter(bed[end]) <= times[end]
  ) else return [end]
  route_to(bed, starts, times, before) + [end]
}

// Read from its end, the route always goes back to the neighbor that's reached soonest.
pub spec fn retraces(route: [Cell], times: Times) -> Bool {
  route.size > 0
    and times[route[0]] <= 0
    and every i in 1..route.size { came_from(times, route[i], route[i - 1]) }
}

pub spec fn came_from(times: Times, cell: Cell, before: Cell) -> Bool {
  times[cell] > 0
    and neighbors[cell].has(before)
    and every next in neighbors[cell] { times[before] <= times[next] }
}

// By induction on the route, each of whose steps takes just the time between its two cells.
pub proof fn retracing_is_quickest(bed: Bed, starts: [Cell], times: Times, route: [Cell]) {
  require is_solution(bed, starts, times) and retraces(route, times)

  spec end = route[route.size - 1]
  claim is_route(route, starts, end) and duration(bed, route) == times[end]

  if route.size > 1 {
    retracing_is_quickest(bed, starts, times, route[..route.size - 1])
  }
}

// No bank is a wall, so any cell can be reached from any other, by way of the middle.
pub proof fn is_never_far(bed: Bed, times: Times, from: Cell, to: Cell) {
  require has_no_shortcut(bed, times)
  claim times[to] <= times[from] + longest_time

  is_near_middle(bed, times, from)
  is_near_middle(bed, times, to)
}

proof fn is_near_middle(bed: Bed, times: Times, cell: Cell) {
  require has_no_shortcut(bed, times)
  claim (times[cell] - times[middle]).abs() <= slowest_step * steps_from_middle[cell]
  decreases steps_from_middle[cell]

  grid.has_way_in(cell)
  if cell != middle { is_near_middle(bed, times, grid.inward[cell]) }
}

pub proof fn has_route_next_door(bed: Bed, from: Cell, to: Cell) {
  require neighbors[from].has(to)
  claim is_route([from, to], [from], to) and duration(bed, [from, to]) == seconds_to_enter(bed[to])

  grid.neighbors_are_mutual(from, to)
}

// A route pays for the cell that it ends in, and at least a second for each one on the way.
pub proof fn distance_takes_time(bed: Bed, route: [Cell], from: Cell, to: Cell) {
  require is_route(route, [from], to)
  claim duration(bed, route) >= grid.distance(from, to)
  claim from == to
    or duration(bed, route) >= grid.distance(from, to) - 1 + seconds_to_enter(bed[to])

  if route.size > 1 {
    distance_takes_time(bed, route[..route.size - 1], from, route[route.size - 2])
    grid.steps_add_up(from, route[route.size - 2], to)
  }
}
