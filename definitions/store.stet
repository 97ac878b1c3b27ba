// The terms that the claims about a store are written in.
part of store

pub spec fn Store.head_items(self) -> List<Item<T>> { @head.items() }
pub spec fn Store.inner_items(self) -> List<Item<T>> { @middle.items() + @leftovers.items() }
pub spec fn Store.tail_items(self) -> List<Item<T>> { @tail.items() }
pub spec fn Store.has_closed_head(self) -> Bool { @is_head_closed }
pub spec fn Store.kept(self) -> List<Item<T>> { @head.items() + @inner_items() + @tail.items() }
pub spec fn Store.ends_weight(self) -> Int { weight_of(@head.items()) + weight_of(@tail.items()) }

pub spec fn Store.has_at_an_end(self, item: Item<T>) -> Bool {
  includes(@head.items(), item) or includes(@tail.items(), item)
}

pub spec fn Store.holds(self, item: Item<T>) -> Bool {
  @has_at_an_end(item) or includes(@inner_items(), item)
}

pub spec fn Store.belongs_in_window(self, item: Item<T>, windows: Windows) -> Bool {
  is_in_any_window(item, windows.held(), @limits)
}

// Whether a window would hold the item, if the next one were flagged.
spec fn Store.is_wanted(self, item: Item<T>, windows: Windows) -> Bool {
  @belongs_in_window(item, windows) or is_in_window(item, @appended, @limits)
}

// Each item is either kept or in a gap.
pub spec fn Store.accounts_for_all(self) -> Bool { @gaps.complement(@kept(), @appended) }

// Nothing is spare.
pub spec fn Store.has_only(self, windows: Windows) -> Bool {
  every item in @inner_items() { @belongs_in_window(item, windows) }
}

// The windows are this stream's, with flags below `end`, and each item is in the right part.
pub spec fn Store.is_arranged_for(self, windows: Windows, end: Int) -> Bool {
  windows.before == @limits.before
    and windows.after == @limits.after
    and (every window in windows.held() { window.position < end })
    and (every item in @middle.items() { @is_wanted(item, windows) })
    and every item in @leftovers.items() { not @is_wanted(item, windows) }
}

// What holds between any two steps of making room.
pub spec fn Store.agrees_with(self, windows: Windows) -> Bool {
  @is_arranged_for(windows, @appended) and @accounts_for_all()
}

// The items are the same, and any that became leftovers are in the span and out of a flag's reach.
pub spec fn Store.has_released(self, span: Span, earlier: Store<T>) -> Bool {
  (every item in earlier.inner_items() { includes(@inner_items(), item) })
    and (every item in @middle.items() { earlier.middle.holds(item) })
    and every item in @leftovers.items() {
      earlier.leftovers.holds(item)
        or (earlier.middle.holds(item)
          and span.has(item.position)
          and item.position < @appended - @limits.before)
    }
}

// The same items are kept, though some may be in another part. The head is as it was.
spec fn Store.has_only_moved_items(self, earlier: Store<T>) -> Bool {
  identical(@head, earlier.head)
    and @is_head_closed == earlier.is_head_closed
    and @limits == earlier.limits
    and @weight() == earlier.weight()
    and (every item in @kept() { earlier.holds(item) })
    and every item in earlier.kept() { @holds(item) }
}

// One item between the head and the tail has gone, and the others are as they were.
pub spec fn Store.has_lost_just(self, lost: Item<T>, earlier: Store<T>) -> Bool {
  @has_same_ends(earlier)
    and includes(earlier.inner_items(), lost)
    and (every item in @kept() { item.position != lost.position })
    and (every item in @inner_items() { includes(earlier.inner_items(), item) })
    and every item in earlier.inner_items() {
      identical(item, lost) or includes(@inner_items(), item)
    }
}

// Only the items between the head and the tail differ.
pub spec fn Store.has_same_ends(self, other: Store<T>) -> Bool {
  identical(@head, other.head)
    and identical(@tail, other.tail)
    and @is_head_closed == other.is_head_closed
    and @limits == other.limits
    and @appended == other.appended
    and @gaps.priorities == other.gaps.priorities
}

// What one more item does to the head and the tail. It doesn't mention flags, which have no say.
pub spec fn Store.ends_follow(self, earlier: Store<T>, item: Item<T>) -> Bool {
  overflows_head = earlier.head.weight + item.weight > @limits.head
  if @is_head_closed
      != (earlier.is_head_closed or (overflows_head and item.weight <= @limits.head)) {
    return false
  }

  if not @is_head_closed and not overflows_head {
    return identical(@head.items(), earlier.head.items() + [item])
      and identical(@tail, earlier.tail)
  }

  if not identical(@head, earlier.head) { return false }
  if item.weight > @limits.tail { return identical(@tail, earlier.tail) }

  // The tail gains the item, and loses no more of its oldest than it has to.
  offered = earlier.tail.items() + [item]
  dropped = offered.size - @tail.items().size
  0 <= dropped < offered.size
    and identical(@tail.items(), offered[dropped..])
    and (dropped == 0 or @tail.weight + offered[dropped - 1].weight > @limits.tail)
}

spec fn are_below<T: Owned>(items: [Item<T>], end: Int) -> Bool {
  every item in items { item.position < end }
}

spec fn are_apart<T: Owned>(left: [Item<T>], right: [Item<T>]) -> Bool {
  every a in left {
    every b in right { a.position != b.position }
  }
}
