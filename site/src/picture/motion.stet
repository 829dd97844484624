// The pond as it's shown, which is always on its way to the pond as it is. Since it only chases the
// game, a move that's interrupted or undone needs no special care.
import math { pi, tau }
import ../rules/game { Game, turn_count }
import ../rules/grid { Cell, cell_count }
import ../rules/pond { Move, Team }
import ../rules/territory { Survey }
import ./layout { Point, center_of }

// A move takes this long to land, and then a ripple carries its effects across the pond.
const landing_seconds = 0.4
const ripple_cells_a_second = 7.0

pub data Swimmer { at: Point, heading: F64, is_moving: Bool = false }

pub type Motion {
  pub readonly depths: List<F64>,
  pub readonly swimmers: List<Swimmer>,
  pub readonly frost: F64 = 0.0,
  // For each cell this runs from -1, which is Violet's, to 1, which is Gold's.
  tides: List<F64>,
  moves_seen: Int,
  splash: Move? = none,
  age: F64 = landing_seconds,
}

// The water starts out neutral, so that the territories flood in.
pub fn Motion.new(game: Game) -> Motion {
  Motion {
    depths: game.survey.pond.bed.map(scoops => F64(scoops)),
    swimmers: game.survey.pond.beetles.map(cell => Swimmer {
      at: center_of(cell),
      heading: center_of(cell).angle_to(Point {}),
    }),
    tides: List.filled(cell_count, 0.0),
    moves_seen: game.moves.size,
  }
}

pub fn Motion.advance(edit self, game: Game, seconds: F64) {
  if game.moves.size != @moves_seen {
    @splash = if game.moves.size > @moves_seen { game.moves.last() } else { none }
    @age = if @splash is none { landing_seconds } else { 0.0 }
    @moves_seen = game.moves.size
  }

  @age += seconds
  @frost = approach(@frost, frost_of(game), if game.is_frozen() { 0.45 * seconds } else { seconds })
  for cell in grid.cells { @advance_cell(game.survey, cell, seconds) }
  for index, cell in game.survey.pond.beetles { @swimmers[index].swim_to(center_of(cell), seconds) }
}

pub fn Motion.clear_ice(edit self) { @frost = 0.0 }

fn Motion.advance_cell(edit self, survey: Survey, cell: Cell, seconds: F64) {
  is_awaiting_mud = @splash?.to == cell and @age < landing_seconds
  if not is_awaiting_mud {
    @depths[cell] = approach(@depths[cell], F64(survey.pond.bed[cell]), 5.0 * seconds)
  }

  if center_of(cell).distance_to(@ripple_center()) <= @ripple_radius() {
    @tides[cell] =
      approach(@tides[cell], F64(territory.worth(survey.owner(cell), :gold)), 3.5 * seconds)
  }
}

fn Swimmer.swim_to(edit self, goal: Point, seconds: F64) {
  distance = @at.distance_to(goal)
  @is_moving = distance > 0.001
  if not @is_moving { return }

  turn = (@at.angle_to(goal) - @heading + pi).floor_mod(tau) - pi
  @heading = approach(@heading, @heading + turn, 14.0 * seconds)
  speed = 0.8 + 4.0 * distance
  @at = @at.toward(goal, min(1.0, speed * seconds / distance))
}

// Until the last move, the ice keeps to the margin, where it hides nothing.
fn frost_of(game: Game) -> F64 {
  if game.is_frozen() { 1.0 } else { 0.07 * F64(game.moves.size) / F64(turn_count) }
}

fn approach(value: F64, goal: F64, most: F64) -> F64 { goal.clamp(value - most, value + most) }

pub fn Motion.shares(self, team: Team) -> List<F64> {
  @tides.map(tide => max(0.0, if team == :gold { tide } else { -tide }))
}

pub fn Motion.has_same_ground(self, other: Motion) -> Bool {
  @depths == other.depths and @tides == other.tides and @frost == other.frost
}

pub fn Motion.ripple_center(self) -> Point { center_of(@splash?.to else grid.middle) }

// This is negative until the move has landed.
pub fn Motion.ripple_radius(self) -> F64 { (@age - landing_seconds) * ripple_cells_a_second }

// Where a scoop is while it's in the air, and how high, from 0 to 1.
pub fn Motion.flying_mud(self) -> (Point, F64)? {
  move = try @splash
  share = @age / landing_seconds
  if move.kind != :scoop or share >= 1.0 { return none }
  (center_of(move.from).toward(center_of(move.to), share), (share * pi).sin())
}
