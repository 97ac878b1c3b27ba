// Holds the kept items. Each is in just one part, so it's stored and charged once.
import ./limits { Limits }
import ./pieces { Item }
import ./run { Run }

pub type Store<T: Owned> {
  pub readonly limits: Limits,
  pub readonly appended: Size = 0,
  head: Run<T>,
  tail: Run<T>,
  is_head_closed: Bool = false,
}

pub fn Store.new(limits: Limits) -> Store<T> { Store { limits, head: Run.new(), tail: Run.new() } }

pub fn Store.weight(self) -> Int { @head.weight + @tail.weight }

// Returns copies of the items, in order of position.
pub fn Store.items<T: Owned + Copy>(self) -> List<Item<T>> {
  var items = List<Item<T>>()
  for item in @head.items { items.push(item) }
  for item in @tail.items { items.push(item) }

  // The parts can interleave, since each passes over the items that are too heavy for it.
  items.sort_by_int(item => item.position)
  items
}

// Puts the stream's next item in the first part that can take it, if any can.
pub fn Store.add(edit self, take item: Item<T>) {
  require item.position == @appended

  @appended += 1
  if not @is_head_closed and item.weight <= @limits.head {
    if item.weight <= @limits.head - @head.weight { return @head.push(item) }
    @is_head_closed = true
  }

  if item.weight > @limits.tail { return }
  while item.weight > @limits.tail - @tail.weight {
    _ = @tail.pop_oldest() else panic("a tail that has weight has items")
  }

  @tail.push(item)
}
