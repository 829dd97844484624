// A value that's good only until the game changes.
import ./play

pub type Fleeting<T> { value: T, version: Int }

pub fn Fleeting.new(take value: T) -> Fleeting<T> { Fleeting { value, version: play.version } }

// This is none if the game has changed since it was made.
pub fn Fleeting.get(self) -> read T? {
  if @version == play.version { @value } else { none }
}

// A change doesn't make it last any longer.
pub fn Fleeting.change(edit self, make_change: fn(edit T)) { make_change(edit @value) }
