// The pond as it's shown, which is always on its way to the pond as it is. Since it only chases the
// game, a move that's interrupted or undone needs no special care.
import math { pi, tau }
import ../rules/game { Game, turn_count }
import ../rules/grid { Cell, cell_count }
import ../rules/pond { Move, Team }
import ../rules/territory { Survey }
import ./layout { Point, center_of }

// A move takes this long to land, and then a ripple carries its effects across the pond.
const landing_seconds = 0.4
const ripple_cells_a_second = 7.0

// A beetle has arrived once it's this close, in cells.
const near_enough = 0.001

pub data Swimmer { at: Point, heading: F64, is_moving: Bool = false }

pub type Motion {
  pub readonly depths: List<F64>,
  pub readonly swimmers: List<Swimmer>,
  pub readonly frost: F64 = 0.0,
  // For each cell this runs from -1, which is Violet's, to 1, which is Gold's.
  tides: List<F64>,
  moves_seen: Int,
  splash: Move? = none,
  age: F64 = landing_seconds,
}

// The water starts out neutral, so that the territories flood in.
pub fn Motion.new(game: Game) -> Motion {
  Motion {
    depths: game.survey.pond.bed.map(scoops => F64(scoops)),
    swimmers: game.survey.pond.beetles.map(cell => Swimmer {
      at: center_of(cell),
      heading: center_of(cell).angle_to(Point {}),
    }),
    tides: List.filled(cell_count, 0.0),
    moves_seen: game.moves.size,
  }
}

pub fn Motion.advance(edit self, game: Game, has_ice: Bool, seconds: F64) {
  if game.moves.size != @moves_seen {
    @splash = if game.moves.size > @moves_seen { game.moves.last() } else { none }
    @age = if @splash is none { landing_seconds } else { 0.0 }
    @moves_seen = game.moves.size
  }

  @age += seconds
  frost_speed = if game.is_frozen() { 0.45 } else { 1.0 }
  @frost = approach(@frost, frost_of(game, has_ice), frost_speed * seconds)
  for cell in grid.cells { @advance_cell(game.survey, cell, seconds) }
  for index, cell in game.survey.pond.beetles { @swimmers[index].swim_to(center_of(cell), seconds) }
}

// Shows the game at once, as if its last move were long past.
pub fn Motion.jump_to(edit self, game: Game, has_ice: Bool) {
  @moves_seen = game.moves.size
  @age = F64.infinity()
  @frost = frost_of(game, has_ice)
  for cell in grid.cells {
    @depths[cell] = F64(game.survey.pond.bed[cell])
    @tides[cell] = tide_of(game.survey, cell)
  }

  for index, cell in game.survey.pond.beetles { @swimmers[index].jump_to(center_of(cell)) }
}

fn Motion.advance_cell(edit self, survey: Survey, cell: Cell, seconds: F64) {
  is_awaiting_mud = @splash?.to == cell and @age < landing_seconds
  if not is_awaiting_mud {
    @depths[cell] = approach(@depths[cell], F64(survey.pond.bed[cell]), 5.0 * seconds)
  }

  if center_of(cell).distance_to(@ripple_center()) <= @ripple_radius() {
    @tides[cell] = approach(@tides[cell], tide_of(survey, cell), 3.5 * seconds)
  }
}

fn Swimmer.swim_to(edit self, goal: Point, seconds: F64) {
  distance = @at.distance_to(goal)
  @is_moving = distance > near_enough
  if not @is_moving { return }

  @heading = approach(@heading, @heading_for(goal), 14.0 * seconds)
  speed = 0.8 + 4.0 * distance
  @at = @at.toward(goal, min(1.0, speed * seconds / distance))
}

fn Swimmer.jump_to(edit self, goal: Point) {
  @is_moving = @at.distance_to(goal) > near_enough
  if not @is_moving { return }

  @heading = @heading_for(goal)
  @at = goal
}

// Of the headings that face the goal, this takes the least turning.
fn Swimmer.heading_for(self, goal: Point) -> F64 {
  turn = (@at.angle_to(goal) - @heading + pi).floor_mod(tau) - pi
  @heading + turn
}

fn tide_of(survey: Survey, cell: Cell) -> F64 { F64(territory.worth(survey.owner(cell), :gold)) }

// Until the last move, the ice keeps to the margin, where it hides nothing.
fn frost_of(game: Game, has_ice: Bool) -> F64 {
  if not has_ice { return 0.0 }
  if game.is_frozen() { 1.0 } else { 0.07 * F64(game.moves.size) / F64(turn_count) }
}

fn approach(value: F64, goal: F64, most: F64) -> F64 { goal.clamp(value - most, value + most) }

pub fn Motion.shares(self, team: Team) -> List<F64> {
  @tides.map(tide => max(0.0, if team == :gold { tide } else { -tide }))
}

pub fn Motion.has_same_ground(self, other: Motion) -> Bool {
  @depths == other.depths and @tides == other.tides and @frost == other.frost
}

pub fn Motion.ripple_center(self) -> Point { center_of(@splash?.to else grid.middle) }

// This is negative until the move has landed.
pub fn Motion.ripple_radius(self) -> F64 { (@age - landing_seconds) * ripple_cells_a_second }

// Where a scoop is while it's in the air, and how high, from 0 to 1.
pub fn Motion.flying_mud(self) -> (Point, F64)? {
  move = try @splash
  share = @age / landing_seconds
  if move.kind != :scoop or share >= 1.0 { return none }
  (center_of(move.from).toward(center_of(move.to), share), (share * pi).sin())
}
