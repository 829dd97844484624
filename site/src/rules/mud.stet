// The mud on the bottom of the pond, and how much it slows a beetle down.
import ./grid { cell_count }

// How many whole scoops of mud a cell holds.
pub type Scoops = Int where channel <= it <= high_bank

pub const channel = 0
pub const open_water = 1
pub const bank = 2
pub const high_bank = 3

pub type Bed = [Scoops; cell_count]

pub const flat_bed: Bed = [open_water; cell_count]

pub table seconds_to_enter(scoops: Scoops) -> Int {
  0 => 1
  1 => 3
  2 => 9
  3 => 18
}

// More mud is always slower, so lifting a scoop never slows a cell and piling one never speeds it.
pub proof fn mud_only_slows(less: Scoops, more: Scoops) {
  claim if less < more { 0 < seconds_to_enter(less) < seconds_to_enter(more) }
}
