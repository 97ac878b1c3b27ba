// A bounded record of an endless stream. It keeps the beginning, the end and the surroundings of
// flagged items under their original positions, and counts what it leaves out.

pub module

import ./limits
import ./pieces
import ./store { Store }
import ./windows { Windows }

pub type Limits = limits.Limits
pub type BadLimits = limits.BadLimits
pub type Weight = pieces.Weight
pub type Item<T: Owned> = pieces.Item<T>
pub type Flag = windows.Flag
pub type Marker = pieces.Marker
pub type Piece<T: Owned> = pieces.Piece<T>

pub type Capture<T: Owned> { store: Store<T>, windows: Windows }

pub fn Capture.new(wanted: Limits) -> Capture<T> fails BadLimits {
  if wanted.problem() is some(problem) { fail problem }
  Capture { store: Store.new(wanted), windows: Windows.new(wanted.before, wanted.after) }
}

// Adds the stream's next item. Giving it a priority flags it, and a higher one is held longer.
pub fn Capture.append(edit self, take value: T, weight: Weight, priority: Int? = none) {
  position = @store.appended

  // The window opens first, so that it catches the items that this one pushes out of the tail.
  if priority is some(level) { @windows.open(Flag { position, priority: level }) }
  @store.add(Item { position, value, weight, priority }, @windows)
  make_room(edit @store, edit @windows)
}

fn make_room<T: Owned>(edit stored: Store<T>, edit held: Windows) {
  budget = stored.limits.budget

  // A window whose items were all too heavy weighs nothing, so windows are counted as well.
  while held.count() > 1 and (stored.weight() > budget or held.count() > budget) {
    stored.release(held.give_up_lowest() else panic("there are several windows"))
  }

  // The last window is the most important of the whole stream, so part of it is better than none.
  if stored.weight() > budget { stored.trim_around(held.flags()[0].position) }
}

// Returns a copy of what's kept, in order, with a marker for each gap. Appending can go on after
// it.
pub fn Capture.pieces<T: Owned + Copy>(self) -> List<Piece<T>> {
  pieces.split(@store.items(), @store.appended)
}

// Returns the flags whose windows haven't been given up, in order of position.
pub fn Capture.held_flags(self) -> List<Flag> { @windows.flags().sorted_by(flag => flag.position) }

// The number of items that were ever appended, which is also the next one's position.
pub fn Capture.appended(self) -> Size { @store.appended }

pub fn Capture.kept_weight(self) -> Int { @store.weight() }
