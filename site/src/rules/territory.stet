// Who owns each cell, and what a move is worth.
import ./grid { Cell }
import ./pond { Move, Pond, Team }
import ./routes { Times, duration, is_cheapest, is_route, is_solution }
import ./travel

// A cell that belongs to none is neutral.
pub type Owner = Team?

// A pond, together with what follows from it. The claims keep the parts from ever disagreeing.
pub type Survey { pub readonly pond: Pond, gold_times: Times, violet_times: Times }
  claim every cell: Cell {
    is_cheapest(@pond.bed, @pond.cells_of(:gold), cell, @gold_times[cell])
  }
  claim every cell: Cell {
    is_cheapest(@pond.bed, @pond.cells_of(:violet), cell, @violet_times[cell])
  }
  claim is_solution(@pond.bed, @pond.cells_of(:gold), @gold_times)
  claim is_solution(@pond.bed, @pond.cells_of(:violet), @violet_times)

pub fn Survey.new(take pond: Pond) -> Survey {
  claim identical(result.pond, pond)

  gold_times = travel.times_from(pond.bed, pond.cells_of(:gold))
  violet_times = travel.times_from(pond.bed, pond.cells_of(:violet))
  Survey { pond, gold_times, violet_times }
}

pub fn Survey.after(self, move: Move) -> Survey {
  require @pond.allows(move)
  claim identical(result.pond, @pond.after(move))

  Survey(@pond.after(move))
}

pub fn Survey.seconds(self, team: Team, cell: Cell) -> Int {
  claim is_cheapest(@pond.bed, @pond.cells_of(team), cell, result)

  if team == :gold { @gold_times[cell] } else { @violet_times[cell] }
}

pub fn Survey.route(self, team: Team, cell: Cell) -> List<Cell> {
  claim is_route(result, @pond.cells_of(team), cell)
  claim duration(@pond.bed, result) == @seconds(team, cell)
  claim terminates
  claim never panics

  times = if team == :gold { @gold_times } else { @violet_times }
  route = travel.quickest_route(times, cell)
  proof routes.retracing_is_quickest(@pond.bed, @pond.cells_of(team), times, route)
  route
}

pub fn Survey.owner(self, cell: Cell) -> Owner {
  claim every team: Team {
    (result == team) == (@seconds(team, cell) < @seconds(team.other(), cell))
  }

  claim (result is none) == (@seconds(:gold, cell) == @seconds(:violet, cell))

  if @gold_times[cell] < @violet_times[cell] { return :gold }
  if @violet_times[cell] < @gold_times[cell] { return :violet }
  none
}

pub fn Survey.held_by(self, owner: Owner) -> Int { grid.cells.count(cell => @owner(cell) == owner) }

pub fn Survey.lead(self, team: Team) -> Int { @held_by(team) - @held_by(team.other()) }

// The score counts each cell just once, and a lead for one team is as large a loss for the other.
pub proof fn score_adds_up(survey: Survey) {
  spec (gold, violet) = (survey.held_by(:gold), survey.held_by(:violet))
  claim gold
    == grid.cells.count(cell => survey.seconds(:gold, cell) < survey.seconds(:violet, cell))
  claim violet
    == grid.cells.count(cell => survey.seconds(:violet, cell) < survey.seconds(:gold, cell))
  claim gold + violet + survey.held_by(none) == 123
  claim survey.lead(:gold) == gold - violet and survey.lead(:violet) == violet - gold

  grid.lists_each_cell_once()
}

// The cells that have another owner in the later survey.
pub fn Survey.changes(self, later: Survey) -> List<Cell> {
  claim every cell: Cell { result.has(cell) == (@owner(cell) != later.owner(cell)) }

  proof grid.lists_each_cell_once()
  grid.cells.filter(cell => @owner(cell) != later.owner(cell))
}

// What the cells that change hands are worth to a team. One that's taken from the other team counts
// twice, since it's both a loss and a gain, and one that was or becomes neutral counts once.
pub fn Survey.gain(self, later: Survey, team: Team) -> Int {
  claim result == later.lead(team) - @lead(team)

  var gain = 0
  for cell in grid.cells {
    gain += worth(later.owner(cell), team) - worth(@owner(cell), team)
  }

  gain
}

pub fn worth(owner: Owner, team: Team) -> Int {
  if owner is none { 0 } else if owner == team { 1 } else { -1 }
}
