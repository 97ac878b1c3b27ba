// Holds the kept items. Each is in just one part, so it's stored and charged once.
import ./limits { Limits }
import ./middle { Middle }
import ./pieces { Item, includes, is_ascending, part_weighs_no_more, weight_of }
import ./run { Run }
import ./windows { Flag, Span, Windows, is_nearer }

pub type Store<T: Owned> {
  pub readonly limits: Limits,
  pub readonly appended: Size = 0,
  head: Run<T>,
  middle: Middle<T>,
  tail: Run<T>,
  is_head_closed: Bool = false,
}
  claim @head.weight <= @limits.head and @tail.weight <= @limits.tail
  claim every item in @middle.items() { item.weight <= @limits.window_share() }

  // Every position has been appended, and none is in two parts.
  claim are_below(@head.items(), @appended) and are_below(@middle.items(), @appended)
  claim are_below(@tail.items(), @appended)
  claim are_apart(@head.items(), @middle.items()) and are_apart(@head.items(), @tail.items())
  claim are_apart(@middle.items(), @tail.items())

pub fn Store.new(limits: Limits) -> Store<T> {
  Store { limits, head: Run.new(), middle: Middle.new(), tail: Run.new() }
}

pub fn Store.weight(self) -> Int { @head.weight + @middle.weight + @tail.weight }

// The lead-up is the items that would be in the next item's window, if that were flagged.
pub fn Store.lead_up_start(self) -> Int { @appended - @limits.before }

// Returns copies of the items, in order of position.
pub fn Store.items<T: Owned + Copy>(self) -> List<Item<T>> {
  claim is_permutation(result, @kept())
  claim is_ascending(result) and every item in result { item.position < @appended }
  claim result.sum(item => item.weight) == @weight()

  var items = @head.copies() + @middle.copies() + @tail.copies()

  // The parts can interleave, since each passes over the items that are too heavy for it.
  items.sort_by_int(item => item.position)
  items
}

// Puts the stream's next item in the first part that can take it, if any can. The items that it
// pushes out of the tail move to the middle if they're in a window or the lead-up. That may exceed
// the budget, so the caller has to make room afterward.
pub fn Store.add(edit self, take item: Item<T>, windows: Windows) {
  proved require item.position == @appended and @weight() <= @limits.budget
  claim @appended == old @appended + 1 and @weight() <= (old self).weight() + old item.weight
  claim @ends_follow(old self, old item)
  claim every kept in @kept() { identical(kept, old item) or (old self).holds(kept) }
  claim every kept in @middle_items() {
    includes((old self).middle_items(), kept) or @is_wanted(kept, windows)
  }

  claim if @is_wanted(old item, windows) { @holds(old item) }
  claim every earlier in (old self).kept() {
    if @is_wanted(earlier, windows) { @holds(earlier) }
  }

  @appended = count_one_more(@appended)
  if not @is_head_closed and item.weight <= @limits.head {
    if item.weight <= @limits.head - @head.weight { return @head.push(item) }
    @is_head_closed = true
  }

  if item.weight > @limits.tail { return @keep_if_wanted(item, windows) }
  while item.weight > @limits.tail - @tail.weight {
    invariant @appended == old @appended + 1 and @weight() <= (old self).weight()
    invariant identical(@head, old @head) and @limits == old @limits
    invariant are_below(@middle.items(), item.position) and are_below(@tail.items(), item.position)
    invariant @tail.items().size <= old @tail.items().size
    invariant identical(
      @tail.items(),
      (old @tail.items())[old @tail.items().size - @tail.items().size..],
    )
    invariant @tail.items().size == old @tail.items().size
      or @tail.weight
          + (old @tail.items())[old @tail.items().size - @tail.items().size - 1].weight
          + item.weight
        > @limits.tail
    invariant every kept in @middle.items() { (old self).holds(kept) }
    invariant every kept in @middle.items() {
      includes((old self).middle_items(), kept) or @is_wanted(kept, windows)
    }

    invariant every earlier in (old self).kept() {
      if @is_wanted(earlier, windows) { @holds(earlier) }
    }

    decreases @tail.weight

    oldest = @tail.pop_oldest()
    @keep_if_wanted(oldest, windows)
  }

  @tail.push(item)
}

// This is the package's only panic. It has a function to itself so that claims can name it.
pub fn count_one_more(appended: Size) -> Size {
  Size.of(appended + 1) else panic("a stream can't have more than 2^56 items")
}

// An item that outweighs the windows' share could push out every window, and still not fit.
fn Store.keep_if_wanted(edit self, take item: Item<T>, windows: Windows) {
  proved require item.position < @appended and @middle.weight <= @limits.budget
  proved require every other in @kept() { other.position != item.position }

  if item.weight > @limits.window_share() { return }
  if item.position >= @lead_up_start() or windows.covers(item.position) { @middle.add(item) }
}

// Drops the middle's items that come after every window, oldest first, until the rest are in the
// lead-up and fit the budget. They're only there in case a flag comes, so they cost no window.
pub fn Store.shed(edit self, windows: Windows) {
  proved require @follows(windows)
  spec unshed = (old self).middle_items()
  claim @has_same_ends(old self) and @weight() <= (old self).weight()
  claim every kept in @middle_items() { includes(unshed, kept) and @is_wanted(kept, windows) }
  claim @weight() <= @limits.budget or @has_only(windows)
  claim every earlier in unshed {
    if windows.is_covered(earlier.position) { includes(@middle_items(), earlier) }
  }

  claim every earlier in unshed {
    if @lacks_in_lead_up(earlier) { was_crowded_out(earlier, windows.flags(), unshed, old self) }
  }

  while @middle.first_position_from(windows.end()) is some(position)
      and (position < @lead_up_start() or @weight() > @limits.budget) {
    invariant every kept in @middle_items() { includes(unshed, kept) }
    invariant every earlier in unshed {
      if @lacks_in_lead_up(earlier) { was_crowded_out(earlier, windows.flags(), unshed, old self) }
    }

    decreases @middle.weight

    spec crowded = self
    oldest = @middle.remove(position)
    proof crowds_out(oldest, crowded, windows.flags(), unshed, old self)
  }
}

// Drops the items of a window that was given up, apart from those in the head, the tail or the
// lead-up.
pub fn Store.release(edit self, span: Span) {
  claim @has_same_ends(old self) and @weight() <= (old self).weight()
  claim every kept in @middle_items() {
    includes((old self).middle_items(), kept)
      and (kept.position >= @lead_up_start() or not span.has(kept.position))
  }

  claim every earlier in (old self).middle_items() {
    includes(@middle_items(), earlier)
      or (earlier.position < @lead_up_start() and span.has(earlier.position))
  }

  @middle.remove_span(Span { ..span, end: min(span.end, @lead_up_start()) })
}

// Drops the edges of the only window, until what's left fits the budget.
pub fn Store.trim(edit self, windows: Windows) {
  proved require @limits.problem() is none and @weight() > @limits.budget and windows.count() == 1
  proved require @has_only(windows)
  spec untrimmed = (old self).middle_items()
  claim @has_same_ends(old self) and @weight() <= @limits.budget
  claim every kept in @middle_items() { includes(untrimmed, kept) }
  claim any edge in untrimmed { @was_cut_at(edge, untrimmed, windows) }
  claim every earlier in untrimmed {
    earlier.position != windows.flags()[0].position or includes(@middle_items(), earlier)
  }

  center = windows.only_flag().position
  loop {
    invariant @weight() > @limits.budget
    invariant every kept in @middle_items() { includes(untrimmed, kept) }
    invariant every earlier in untrimmed {
      includes(@middle_items(), earlier)
        or every kept in @middle_items() { is_nearer(kept.position, earlier.position, center) }
    }

    decreases @middle.weight

    edge = @middle.remove_farthest_from(center)
    if @weight() <= @limits.budget {
      prove @lacks(edge, windows)
      prove @was_cut_at(edge, untrimmed, windows)
      return
    }
  }
}

// The claims above are written in terms of these definitions.

pub spec fn Store.head_items(self) -> List<Item<T>> { @head.items() }
pub spec fn Store.middle_items(self) -> List<Item<T>> { @middle.items() }
pub spec fn Store.tail_items(self) -> List<Item<T>> { @tail.items() }
pub spec fn Store.has_closed_head(self) -> Bool { @is_head_closed }
pub spec fn Store.kept(self) -> List<Item<T>> { @head.items() + @middle.items() + @tail.items() }
pub spec fn Store.ends_weight(self) -> Int { weight_of(@head.items()) + weight_of(@tail.items()) }

pub spec fn Store.holds(self, item: Item<T>) -> Bool {
  includes(@head.items(), item) or includes(@middle.items(), item) or includes(@tail.items(), item)
}

pub spec fn Store.belongs_in_window(self, item: Item<T>, windows: Windows) -> Bool {
  item.weight <= @limits.budget - @limits.head - @limits.tail and windows.is_covered(item.position)
}

pub spec fn Store.is_wanted(self, item: Item<T>, windows: Windows) -> Bool {
  item.weight <= @limits.budget - @limits.head - @limits.tail
    and (windows.is_covered(item.position) or item.position >= @appended - @limits.before)
}

pub spec fn Store.lacks(self, item: Item<T>, windows: Windows) -> Bool {
  @belongs_in_window(item, windows) and not @holds(item)
}

pub spec fn Store.lacks_in_lead_up(self, item: Item<T>) -> Bool {
  item.weight <= @limits.budget - @limits.head - @limits.tail
    and item.position >= @appended - @limits.before
    and not @holds(item)
}

// The middle has nothing but these windows' items.
pub spec fn Store.has_only(self, windows: Windows) -> Bool {
  every item in @middle_items() { windows.is_covered(item.position) }
}

// The windows are this stream's, and the middle's other items were in the lead-up one item ago.
pub spec fn Store.follows(self, windows: Windows) -> Bool {
  windows.before == @limits.before
    and windows.after == @limits.after
    and (every flag in windows.flags() { flag.position < @appended })
    and every item in @middle_items() {
      windows.is_covered(item.position) or item.position >= @appended - 1 - @limits.before
    }
}

// The item doesn't fit beside the head, the tail, the offered windows and the items after it.
pub spec fn was_crowded_out<T: Owned>(
  item: Item<T>,
  offered: [Flag],
  candidates: [Item<T>],
  stored: Store<T>,
) -> Bool {
  stored.ends_weight() + weight_of(crowd(item, offered, candidates, stored)) > stored.limits.budget
}

// The candidates that the middle would need, to hold the offered windows and all from `oldest` on.
pub spec fn crowd<T: Owned>(
  oldest: Item<T>,
  offered: [Flag],
  candidates: [Item<T>],
  stored: Store<T>,
) -> List<Item<T>> {
  candidates.filter(item => is_in_crowd(oldest, offered, item, stored))
}

pub spec fn is_in_crowd<T: Owned>(
  oldest: Item<T>,
  offered: [Flag],
  item: Item<T>,
  stored: Store<T>,
) -> Bool {
  limits = stored.limits
  not includes(stored.head_items(), item)
    and not includes(stored.tail_items(), item)
    and item.weight <= limits.budget - limits.head - limits.tail
    and (item.position >= oldest.position or any flag in offered {
      -limits.before <= item.position - flag.position <= limits.after
    })
}

// An item is crowded out if a store that has nothing but its crowd is over budget.
pub proof fn crowds_out<T: Owned>(
  item: Item<T>,
  crowded: Store<T>,
  offered: [Flag],
  candidates: [Item<T>],
  stored: Store<T>,
) {
  require crowded.has_same_ends(stored)
  require every each in crowded.middle_items() {
    includes(candidates, each) and is_in_crowd(item, offered, each, stored)
  }

  claim if crowded.weight() > stored.limits.budget {
    was_crowded_out(item, offered, candidates, stored)
  }

  part_weighs_no_more(crowded.middle_items(), crowd(item, offered, candidates, stored))
}

// There's one window, and the edge is the nearest of the candidates that it lacks. The edge doesn't
// fit, and nothing that's farther from the flag was kept in its place.
pub spec fn Store.was_cut_at(self, edge: Item<T>, candidates: [Item<T>], windows: Windows) -> Bool {
  if windows.flags().size != 1 { return false }
  center = windows.flags()[0].position
  @lacks(edge, windows)
    and @weight() + edge.weight > @limits.budget
    and @has_only(windows)
    and (every kept in @middle_items() { is_nearer(kept.position, edge.position, center) })
    and every item in candidates {
      if @lacks(item, windows) { not is_nearer(item.position, edge.position, center) }
    }
}

// Nothing but the middle differs.
pub spec fn Store.has_same_ends(self, other: Store<T>) -> Bool {
  identical(@head, other.head)
    and identical(@tail, other.tail)
    and @is_head_closed == other.is_head_closed
    and @limits == other.limits
    and @appended == other.appended
}

// What one more item does to the head and the tail. It doesn't mention flags, which have no say.
pub spec fn Store.ends_follow(self, earlier: Store<T>, item: Item<T>) -> Bool {
  overflows_head = earlier.head.weight + item.weight > @limits.head
  if @is_head_closed
      != (earlier.is_head_closed or (overflows_head and item.weight <= @limits.head)) {
    return false
  }

  if not @is_head_closed and not overflows_head {
    return identical(@head.items(), earlier.head.items() + [item])
      and identical(@tail, earlier.tail)
  }

  if not identical(@head, earlier.head) { return false }
  if item.weight > @limits.tail { return identical(@tail, earlier.tail) }

  // The tail gains the item, and loses no more of its oldest than it has to.
  offered = earlier.tail.items() + [item]
  dropped = offered.size - @tail.items().size
  0 <= dropped < offered.size
    and identical(@tail.items(), offered[dropped..])
    and (dropped == 0 or @tail.weight + offered[dropped - 1].weight > @limits.tail)
}

spec fn are_below<T: Owned>(items: [Item<T>], end: Int) -> Bool {
  every item in items { item.position < end }
}

spec fn are_apart<T: Owned>(left: [Item<T>], right: [Item<T>]) -> Bool {
  every a in left {
    every b in right { a.position != b.position }
  }
}

pub proof fn Store.middle_adds_up(self) {
  claim @weight() == @ends_weight() + weight_of(@middle_items())
  claim @middle_items().all_distinct(item => item.position)
}
