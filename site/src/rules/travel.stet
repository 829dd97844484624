// How soon beetles can get to each cell.
import ./grid { Cell, cell_count, neighbors }
import ./mud { Bed, seconds_to_enter }
import ./routes { Times }

const not_reached = 1000

// The seconds that it takes to reach each cell, from whichever of the starts is best for it.
pub fn times_from(bed: Bed, starts: [Cell]) -> Times {
  require starts.size > 0
  claim every cell: Cell { routes.is_cheapest(bed, starts, cell, result[cell]) }
  claim routes.is_solution(bed, starts, result)
  claim terminates
  claim never panics

  var times = [not_reached; cell_count]
  for start in starts { times[start] = 0 }

  // A sweep carries news quickly in its own direction only, so they go down and up by turns.
  var is_upward = false
  loop {
    // A time may still be too long, but it's never one that no route could achieve.
    invariant is_on_track(bed, starts, times)
    decreases times.sum()

    if not sweep(bed, starts, edit times, is_upward) { break }
    is_upward = not is_upward
  }

  prove every cell: Cell { times[cell] < not_reached } by {
    routes.is_never_far(bed, times, starts[0], cell)
  }

  prove every cell: Cell { routes.is_cheapest(bed, starts, cell, times[cell]) } by {
    routes.finds_cheapest(bed, starts, times, cell)
  }

  times
}

spec fn is_on_track(bed: Bed, starts: [Cell], times: Times) -> Bool {
  (every start in starts { times[start] == 0 })
    and (every cell: Cell { 0 <= times[cell] <= not_reached })
    and (every cell: Cell {
      times[cell] == not_reached or routes.is_earned(bed, starts, times, cell)
    })
}

// Lowers each time that a neighbor can better, and returns whether there were any.
fn sweep(bed: Bed, starts: [Cell], edit times: Times, is_upward: Bool) -> Bool {
  proved require is_on_track(bed, starts, times)
  claim is_on_track(bed, starts, times)
  claim if result { times.sum() < (old times).sum() } else { routes.has_no_shortcut(bed, times) }

  var has_changed = false
  for step in 0..cell_count {
    invariant times.sum() + (if has_changed { 1 } else { 0 }) <= (old times).sum()
    invariant has_changed or every done: Cell {
      if (if is_upward { grid.opposite(done) } else { done }) < step {
        routes.is_settled(bed, times, done)
      }
    }

    cell = if is_upward { grid.opposite(step) } else { step }
    arrival = soonest_neighbor(times, cell) + seconds_to_enter(bed[cell])
    if arrival < times[cell] {
      times[cell] = arrival
      has_changed = true
    }
  }

  has_changed
}

fn soonest_neighbor(times: Times, cell: Cell) -> Int {
  claim every next in neighbors[cell] { result <= times[next] }
  claim result == not_reached or any next in neighbors[cell] { result == times[next] }

  var soonest = not_reached
  for next in neighbors[cell] { soonest = min(soonest, times[next]) }
  soonest
}

// One of the quickest routes to `end`, from its start.
pub fn quickest_route(times: Times, end: Cell) -> List<Cell> {
  // Each cell but a start has a neighbor that's reached sooner, as it does after `times_from`.
  proved require every cell: Cell {
    times[cell] <= 0 or any next in neighbors[cell] { times[next] < times[cell] }
  }

  claim routes.retraces(result, times) and result.last() == end

  var route: List<Cell> = [end], cell = end
  while times[cell] > 0 {
    invariant route.first() == end and route.last() == cell
    invariant every i in 1..route.size { routes.came_from(times, route[i - 1], route[i]) }
    decreases times[cell]

    cell = neighbors[cell].min_by(next => times[next]) else panic("every cell has a neighbor")
    route.push(cell)
  }

  route.reversed()
}
