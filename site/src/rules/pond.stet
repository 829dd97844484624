// The pond's mud and beetles, and the two moves that change them.
import json { Json }
import ./crowding
import ./grid { Cell, cell_count, neighbors, spots }
import ./mud { Bed }
import ./routes { duration, is_route }
import ./travel

pub const team_size = 3
pub const beetle_count = 2 * team_size

// A beetle can swim for this long in a turn, which is too short for a bank.
pub const swim_seconds = 3

pub type Team = gold | violet
Team is Json

pub fn Team.other(self) -> Team {
  if self == :gold { :violet } else { :gold }
}

// Gold's beetles come first.
pub type Beetle = Int where 0 <= it < beetle_count

pub fn team_of(beetle: Beetle) -> Team {
  if beetle < team_size { :gold } else { :violet }
}

pub type Kind = swim | scoop
Kind is Json

pub data Move { kind: Kind, from: Cell, to: Cell }
Move is Json

pub type Pond { pub readonly bed: Bed, pub readonly beetles: [Cell; beetle_count] }
  // There's always just enough mud to cover the bottom one scoop deep.
  claim @bed.sum() == cell_count
  claim are_apart(@beetles)

fn are_apart(beetles: [Cell; beetle_count]) -> Bool {
  claim result == every later in 0..beetle_count {
    every earlier in 0..later { beetles[earlier] != beetles[later] }
  }

  for later, cell in beetles {
    if beetles[..later].has(cell) { return false }
  }

  true
}

// A pond with a flat bottom. Every other pond is made from one of these, by moves and head starts.
pub fn Pond.new(beetles: [Cell; beetle_count]) -> Pond {
  require are_apart(beetles)

  Pond { bed: mud.flat_bed, beetles }
}

pub fn Pond.cells_of(self, team: Team) -> [Cell] {
  // Each beetle counts for the team whose color it's drawn in, and for no other.
  claim every beetle: Beetle { result.has(@beetles[beetle]) == (team_of(beetle) == team) }

  if team == :gold { @beetles[..team_size] } else { @beetles[team_size..] }
}

pub fn Pond.can_lift(self, cell: Cell) -> Bool {
  @bed[cell] > mud.channel and not @beetles.has(cell)
}

pub fn Pond.can_pile(self, cell: Cell) -> Bool {
  @bed[cell] < mud.high_bank and not @beetles.has(cell)
}

fn Pond.is_open(self, cell: Cell) -> Bool { @bed[cell] < mud.bank and not @beetles.has(cell) }

// A beetle that's walled in may climb any bank next door, or the banks would as good as bury it.
fn Pond.is_walled_in(self, cell: Cell) -> Bool { not neighbors[cell].any(next => @is_open(next)) }

// The next two are the rules as a player is told them. They use none of the code's helpers or
// limits, so that a slip in one of those can't change the rule too.
pub spec fn is_fair_scoop(pond: Pond, from: Cell, to: Cell) -> Bool {
  neighbors[from].has(to)
    and pond.bed[from] >= 1
    and pond.bed[to] <= 2
    and every cell in pond.beetles { cell != from and cell != to }
}

pub spec fn is_fair_swim(pond: Pond, from: Cell, to: Cell) -> Bool {
  is_in_time = any route: [Cell] {
    is_route(route, [from], to) and duration(pond.bed, route) <= 3
  }

  has_no_way_out = every next in neighbors[from] { pond.bed[next] >= 2 or pond.beetles.has(next) }
  pond.beetles.has(from)
    and not pond.beetles.has(to)
    and (is_in_time or (has_no_way_out and neighbors[from].has(to)))
}

// Whether the mud and the beetles leave room for a move. Who may make it is up to the game.
pub fn Pond.allows(self, move: Move) -> Bool {
  claim if move.kind == :scoop { result == is_fair_scoop(self, move.from, move.to) }
  claim if move.kind == :swim { result == is_fair_swim(self, move.from, move.to) }

  is_next_door = neighbors[move.from].has(move.to)
  proof if is_next_door { routes.has_route_next_door(@bed, move.from, move.to) }
  match move.kind {
    :scoop => is_next_door and @can_lift(move.from) and @can_pile(move.to)
    :swim => @beetles.has(move.from)
      and not @beetles.has(move.to)
      and ((is_next_door and (@is_open(move.to) or @is_walled_in(move.from)))
        or travel.times_from(@bed, [move.from])[move.to] <= swim_seconds)
  }
}

// Nothing leaps across the pond. Only a swim goes past the next cell, and then it goes at most
// three and ends in a channel.
pub proof fn moves_stay_close(pond: Pond, move: Move) {
  require pond.allows(move)

  spec steps = grid.distance(move.from, move.to)
  claim steps <= 1 or (steps <= 3 and move.kind == :swim and pond.bed[move.to] == mud.channel)

  grid.neighbors_touch(move.from, move.to)
  prove every route: [Cell] {
    if is_route(route, [move.from], move.to) and move.from != move.to {
      duration(pond.bed, route) >= steps - 1 + mud.seconds_to_enter(pond.bed[move.to])
    }
  } by {
    routes.distance_takes_time(pond.bed, route, move.from, move.to)
  }
}

// However the mud lies, a beetle can move, unless other beetles fill every cell around it.
pub proof fn mud_never_traps(pond: Pond, from: Cell) {
  claim if pond.beetles.has(from) and neighbors[from].any(next => not pond.beetles.has(next)) {
    any to in neighbors[from] { pond.allows(Move { kind: :swim, from, to }) }
  }
}

// Beetles can close in one of a team's, but never all three.
pub proof fn team_can_swim(pond: Pond, team: Team) {
  claim any from in pond.cells_of(team) {
    any to in neighbors[from] { pond.allows(Move { kind: :swim, from, to }) }
  }

  spec (own, others) = (pond.cells_of(team), pond.cells_of(team.other()))
  crowding.leaves_a_way_out([own[0], own[1], own[2], others[0], others[1], others[2]])
  mud_never_traps(pond, own[0])
  mud_never_traps(pond, own[1])
  mud_never_traps(pond, own[2])
}

// The only cells where a move from this one could end, which spares a search from trying them all.
pub fn Pond.within_reach(self, from: Cell) -> List<Cell> {
  claim every move: Move {
    if move.from == from and @allows(move) { result.has(move.to) }
  }

  claim result.all_distinct(to => to)

  if not @beetles.has(from) { return neighbors[from] }
  times = travel.times_from(@bed, [from])
  var ends = List<Cell>()
  for to in 0..cell_count {
    invariant ends.all_distinct(end => end) and every end in ends { end < to }
    invariant every cell in 0..to {
      if neighbors[from].has(cell) or times[cell] <= swim_seconds { ends.has(cell) }
    }

    if neighbors[from].has(to) or times[to] <= swim_seconds { ends.push(to) }
  }

  ends
}

pub fn Pond.after(self, move: Move) -> Pond {
  require @allows(move)

  // A scoop takes one scoop of mud next door, and a swim takes one beetle. Nothing else changes.
  claim if move.kind == :scoop {
    result.beetles == @beetles and every cell: Cell {
      result.bed[cell] - @bed[cell]
        == if cell == move.to { 1 } else if cell == move.from { -1 } else { 0 }
    }
  }

  claim if move.kind == :swim {
    result.bed == @bed and every beetle, cell in @beetles {
      result.beetles[beetle] == if cell == move.from { move.to } else { cell }
    }
  }

  // No beetle is buried, either where it was or where it is now.
  claim every cell: Cell {
    if @beetles.has(cell) or result.beetles.has(cell) { result.bed[cell] == @bed[cell] }
  }

  var bed = @bed, beetles = @beetles
  match move.kind {
    :scoop => {
      bed[move.from] -= 1
      bed[move.to] += 1
    }
    :swim => {
      swimmer = beetles.find(move.from) else panic("a swim starts at a beetle")
      beetles[swimmer] = move.to
    }
  }

  Pond { bed, beetles }
}

// A beetle's doorstep is the next cell in its row, toward the other team's end.
spec fn is_doorstep(step: Cell, cell: Cell, team: Team) -> Bool {
  spots[step].row == spots[cell].row
    and spots[step].column - spots[cell].column == if team == :gold { 2 } else { -2 }
}

// This is none for a beetle that faces the shore, as none does in a numbered pond.
fn doorstep(cell: Cell, team: Team) -> Cell? {
  claim every step: Cell { (result == step) == is_doorstep(step, cell, team) }

  next = try Cell.of(if team == :gold { cell + 1 } else { cell - 1 })
  if spots[next].row == spots[cell].row { next } else { none }
}

// What a head start adds to a cell on account of one beetle and its twin in the other team.
spec fn shift(pond: Pond, team: Team, place: Int, cell: Cell) -> Int {
  require 0 <= place < 3

  from = doorstep(pond.cells_of(team)[place], team) else return 0
  to = doorstep(pond.cells_of(team.other())[place], team.other()) else return 0
  if pond.bed[from] == 0 or pond.bed[to] == 3 { return 0 }
  if pond.beetles.has(from) or pond.beetles.has(to) { return 0 }
  (if cell == to { 1 } else { 0 }) - (if cell == from { 1 } else { 0 })
}

// Lowers this team's doorsteps by a scoop, and raises the other team's. Mud is never created, so if
// a doorstep has none to lift, its twin gets none.
pub fn Pond.with_head_start(self, team: Team) -> Pond {
  claim every cell: Cell {
    result.bed[cell] - @bed[cell] == range_list(0, 3).sum(place => shift(self, team, place, cell))
  }

  // No beetle is moved or buried.
  claim result.beetles == @beetles and every cell in @beetles { result.bed[cell] == @bed[cell] }
  claim never panics

  var bed = @bed
  for place in 0..team_size {
    invariant every cell: Cell {
      bed[cell] - @bed[cell] == range_list(0, place).sum(done => shift(self, team, done, cell))
    }

    from = doorstep(@cells_of(team)[place], team) else continue
    to = doorstep(@cells_of(team.other())[place], team.other()) else continue
    if @can_lift(from) and @can_pile(to) {
      // No two beetles of a team share a doorstep, so neither cell has given or taken a scoop yet.
      prove every done in 0..place {
        shift(self, team, done, from) >= 0 and shift(self, team, done, to) <= 0
      }

      bed[from] -= 1
      bed[to] += 1
    }
  }

  Pond { bed, beetles: @beetles }
}
