// Holds the kept items. Each is in just one part, so it's stored and charged once.
import ./limits { Limits }
import ./middle { Middle }
import ./pieces { Item }
import ./run { Run }
import ./windows { Span, Windows }

pub type Store<T: Owned> {
  pub readonly limits: Limits,
  pub readonly appended: Size = 0,
  head: Run<T>,
  middle: Middle<T>,
  tail: Run<T>,
  is_head_closed: Bool = false,
}

pub fn Store.new(limits: Limits) -> Store<T> {
  Store { limits, head: Run.new(), middle: Middle.new(), tail: Run.new() }
}

pub fn Store.weight(self) -> Int { @head.weight + @middle.weight + @tail.weight }

// Returns copies of the items, in order of position.
pub fn Store.items<T: Owned + Copy>(self) -> List<Item<T>> {
  var items = List<Item<T>>()
  for item in @head.items { items.push(item) }
  for entry in @middle.items.iter() { items.push(entry.value) }
  for item in @tail.items { items.push(item) }

  // The parts can interleave, since each passes over the items that are too heavy for it.
  items.sort_by_int(item => item.position)
  items
}

// Puts the stream's next item in the first part that can take it, if any can. The items that
// it pushes out of the tail move to the middle if a window covers them, which may exceed the
// budget.
pub fn Store.add(edit self, take item: Item<T>, windows: Windows) {
  require item.position == @appended

  @appended += 1
  if not @is_head_closed and item.weight <= @limits.head {
    if item.weight <= @limits.head - @head.weight { return @head.push(item) }
    @is_head_closed = true
  }

  if item.weight > @limits.tail { return @keep_if_covered(item, windows) }
  while item.weight > @limits.tail - @tail.weight {
    oldest = @tail.pop_oldest() else panic("a tail that has weight has items")
    @keep_if_covered(oldest, windows)
  }

  @tail.push(item)
}

// An item that outweighs the windows' share could push out every window, and still not fit.
fn Store.keep_if_covered(edit self, take item: Item<T>, windows: Windows) {
  if item.weight <= @limits.window_share() and windows.covers(item.position) { @middle.add(item) }
}

// Drops the items of a window that was given up, apart from those in the head or the tail.
pub fn Store.release(edit self, span: Span) { @middle.remove_span(span) }

// Drops the edges of the only window, until what's left fits the budget.
pub fn Store.trim_around(edit self, flag_position: Size) {
  while @weight() > @limits.budget { @middle.remove_farthest_from(flag_position) }
}
