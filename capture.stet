// A bounded record of an endless stream. It keeps the beginning and the end under their original
// positions, and counts what it leaves out.

pub module

import ./limits
import ./pieces
import ./store { Store }

pub type Limits = limits.Limits
pub type BadLimits = limits.BadLimits
pub type Weight = pieces.Weight
pub type Item<T: Owned> = pieces.Item<T>
pub type Marker = pieces.Marker
pub type Piece<T: Owned> = pieces.Piece<T>

pub type Capture<T: Owned> { store: Store<T> }

pub fn Capture.new(wanted: Limits) -> Capture<T> fails BadLimits {
  if wanted.problem() is some(problem) { fail problem }
  Capture { store: Store.new(wanted) }
}

// Adds the stream's next item.
pub fn Capture.append(edit self, take value: T, weight: Weight) {
  @store.add(Item { position: @store.appended, value, weight })
}

// Returns a copy of what's kept, in order, with a marker for each gap. Appending can go on after
// it.
pub fn Capture.pieces<T: Owned + Copy>(self) -> List<Piece<T>> {
  pieces.split(@store.items(), @store.appended)
}

// The number of items that were ever appended, which is also the next one's position.
pub fn Capture.appended(self) -> Size { @store.appended }

pub fn Capture.kept_weight(self) -> Int { @store.weight() }
