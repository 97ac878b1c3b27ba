// Holds the kept items. Each is in just one part, so it's stored and charged once.
import ./gaps { Gaps }
import ./leftovers { Leftovers, goes_before }
import ./limits { Limits }
import ./middle { Middle }
import ./pieces { Item, includes, is_ascending, weight_of }
import ./run { Run }
import ./windows { Flag, Span, Windows, is_nearer }

pub type Store<T: Owned> {
  pub readonly limits: Limits,
  pub readonly appended: Size = 0,
  head: Run<T>,
  middle: Middle<T>,
  leftovers: Leftovers<T>,
  tail: Run<T>,
  is_head_closed: Bool = false,
  pub readonly gaps: Gaps,
}
  claim @head.weight <= @limits.head and @tail.weight <= @limits.tail
  claim @weight() <= 2 * @limits.budget and @leftovers.window_share == @limits.window_share()
  claim every item in @middle.items() { item.weight <= @limits.window_share() }

  // Every position has been appended, and none is in two parts.
  claim are_below(@head.items(), @appended) and are_below(@middle.items(), @appended)
  claim are_below(@tail.items(), @appended) and are_below(@leftovers.items(), @appended)
  claim are_apart(@head.items(), @middle.items()) and are_apart(@head.items(), @tail.items())
  claim are_apart(@middle.items(), @tail.items()) and are_apart(@head.items(), @leftovers.items())
  claim are_apart(@middle.items(), @leftovers.items())
  claim are_apart(@tail.items(), @leftovers.items())

pub fn Store.new(limits: Limits) -> Store<T> {
  leftovers = Leftovers<T>.new(limits.window_share())
  Store {
    limits,
    head: Run.new(),
    middle: Middle.new(),
    leftovers,
    tail: Run.new(),
    gaps: Gaps.new(),
  }
}

pub fn Store.weight(self) -> Int {
  @head.weight + @middle.weight + @leftovers.weight + @tail.weight
}

// The earliest position that a flag that's still to come could reach.
fn Store.reach_start(self) -> Int { @appended - @limits.before }

// Returns copies of the items from `start` up to `end`, in order of position.
pub fn Store.items_in<T: Owned + Copy>(self, start: Size, end: Size) -> List<Item<T>> {
  claim is_permutation(result, @kept().filter(item => start <= item.position < end))
  claim is_ascending(result)

  var items = @head.copies_in(start, end)
    + @middle.copies_in(start, end)
    + @leftovers.copies_in(start, end)
    + @tail.copies_in(start, end)

  // The parts can interleave, since each passes over the items that are too heavy for it.
  items.sort_by_int(item => item.position)
  items
}

// Adds the stream's next item, unless it outweighs the whole budget, and keeps all of the others.
// That may exceed the budget, so the caller has to make room afterward.
pub fn Store.add(edit self, take item: Item<T>, windows: Windows) {
  proved require item.position == @appended and @weight() <= @limits.budget
  proved require @limits.problem() is none and @follows(windows, @appended + 1)
  proved require @accounts_for_all()
  spec is_kept = old item.weight <= old @limits.budget
  claim @appended == old @appended + 1 and @follows(windows, @appended)
  claim @weight() == (old self).weight() + if is_kept { old item.weight } else { 0 }
  claim @ends_follow(old self, old item)
  claim every kept in @kept() { identical(kept, old item) or (old self).holds(kept) }
  claim if is_kept { @holds(old item) }
  claim every earlier in (old self).kept() { @holds(earlier) }
  claim @gaps.priorities == old @gaps.priorities + [old item.priority]
  claim @accounts_for_all() by { @accounts_for_next(old item, is_kept, old self) }

  @appended = count_one_more(@appended)
  @gaps.note_next(proof_only(item.priority))

  // Each append puts one more position out of the next flag's reach.
  @release(Span { start: windows.end(), end: @appended })

  // Such an item would be the first to go, and could overflow the total until it did.
  if item.weight > @limits.budget { return @gaps.add(item.position, item.priority) }

  if not @is_head_closed and item.weight <= @limits.head {
    if item.weight <= @limits.head - @head.weight { return @head.push(item) }
    @is_head_closed = true
  }

  if item.weight > @limits.tail { return @keep_between_ends(item, windows) }
  while item.weight > @limits.tail - @tail.weight {
    invariant @appended == old @appended + 1 and @weight() == (old self).weight()
    invariant identical(@head, old @head) and @limits == old @limits
    invariant are_below(@middle.items(), item.position) and are_below(@tail.items(), item.position)
    invariant are_below(@leftovers.items(), item.position)
    invariant @tail.items().size <= old @tail.items().size
    invariant identical(
      @tail.items(),
      (old @tail.items())[old @tail.items().size - @tail.items().size..],
    )
    invariant @tail.items().size == old @tail.items().size
      or @tail.weight
          + (old @tail.items())[old @tail.items().size - @tail.items().size - 1].weight
          + item.weight
        > @limits.tail
    invariant @follows(windows, @appended)
    invariant every kept in @inner_items() { (old self).holds(kept) }
    invariant every earlier in (old self).kept() { @holds(earlier) }
    decreases @tail.weight

    oldest = @tail.pop_oldest()
    @keep_between_ends(oldest, windows)
  }

  @tail.push(item)
}

// This is the package's only panic. It has a function to itself so that claims can name it.
pub fn count_one_more(appended: Size) -> Size {
  Size.of(appended + 1) else panic("a stream can't have more than 2^56 items")
}

// No window holds an item that outweighs their share, which could push them all out and not fit.
fn Store.keep_between_ends(edit self, take item: Item<T>, windows: Windows) {
  proved require item.position < @appended and @weight() + item.weight <= 2 * @limits.budget
  proved require every other in @kept() { other.position != item.position }

  if item.weight <= @limits.window_share()
      and (item.position >= @reach_start() or windows.covers(item.position)) {
    @middle.add(item)
  } else {
    @leftovers.add(item)
  }
}

// Leaves out the spare item that's first to go, and returns it.
pub fn Store.drop_first_spare(edit self, windows: Windows) -> Item<T>? {
  proved require @follows(windows, @appended) and @accounts_for_all()
  claim @follows(windows, @appended) and @accounts_for_all()
  claim if result is none { identical(self, old self) and @has_only(windows) }
  claim if result is some(first) {
    @has_lost_just(first, old self)
      and not @belongs_in_window(first, windows)
      and every kept in @inner_items() {
        @belongs_in_window(kept, windows) or goes_before(first, kept, @limits.window_share())
      }
  }

  // The middle's spare items are light, and newer than any light leftover, so they go last.
  first = if @leftovers.weight > 0 {
    @leftovers.remove_first_to_go()
  } else {
    @middle.remove(try @middle.first_position_from(windows.end()))
  }

  @gaps.add(first.position, first.priority)
  proof @accounts_for_loss(first, old self)
  first
}

// When nothing is spare, leaves out the item that's farthest from a flag, and returns it.
pub fn Store.drop_farthest_from(edit self, center: Size, windows: Windows) -> Item<T> {
  proved require @limits.problem() is none and @weight() > @limits.budget and @has_only(windows)
  proved require @follows(windows, @appended) and @accounts_for_all()
  claim @follows(windows, @appended) and @accounts_for_all()
  claim @has_lost_just(result, old self) and result.position != center
  claim every kept in @inner_items() { is_nearer(kept.position, result.position, center) }

  farthest = @middle.remove_farthest_from(center)
  @gaps.add(farthest.position, farthest.priority)
  proof @accounts_for_loss(farthest, old self)
  farthest
}

// Given positions that no window covers, makes leftovers of the items there that no flag can reach.
pub fn Store.release(edit self, span: Span) {
  claim @has_same_ends(old self) and @weight() == (old self).weight()
  claim @has_released(span, old self)
  claim every kept in @middle.items() {
    kept.position >= @reach_start() or not span.has(kept.position)
  }

  end = min(span.end, @reach_start())
  while @middle.first_position_from(span.start) is some(position) and position < end {
    invariant @has_same_ends(old self) and @weight() == (old self).weight()
    invariant @has_released(span, old self)
    decreases @middle.weight

    @leftovers.add(@middle.remove(position))
  }
}

// The claims above are written in terms of these definitions.

pub spec fn Store.head_items(self) -> List<Item<T>> { @head.items() }
pub spec fn Store.inner_items(self) -> List<Item<T>> { @middle.items() + @leftovers.items() }
pub spec fn Store.tail_items(self) -> List<Item<T>> { @tail.items() }
pub spec fn Store.has_closed_head(self) -> Bool { @is_head_closed }
pub spec fn Store.kept(self) -> List<Item<T>> { @head.items() + @inner_items() + @tail.items() }
pub spec fn Store.ends_weight(self) -> Int { weight_of(@head.items()) + weight_of(@tail.items()) }

pub spec fn Store.holds(self, item: Item<T>) -> Bool {
  includes(@head.items(), item) or includes(@inner_items(), item) or includes(@tail.items(), item)
}

pub spec fn Store.belongs_in_window(self, item: Item<T>, windows: Windows) -> Bool {
  item.weight <= @limits.budget - @limits.head - @limits.tail and windows.is_covered(item.position)
}

// Whether a window would hold the item, if the next one were flagged.
spec fn Store.is_wanted(self, item: Item<T>, windows: Windows) -> Bool {
  item.weight <= @limits.budget - @limits.head - @limits.tail
    and (windows.is_covered(item.position) or item.position >= @appended - @limits.before)
}

// Each item is either kept or in a gap.
pub spec fn Store.accounts_for_all(self) -> Bool { @gaps.complement(@kept(), @appended) }

// Nothing is spare.
pub spec fn Store.has_only(self, windows: Windows) -> Bool {
  every item in @inner_items() { @belongs_in_window(item, windows) }
}

// The windows are this stream's, with flags below `end`, and each item is in the right part.
pub spec fn Store.follows(self, windows: Windows, end: Int) -> Bool {
  windows.before == @limits.before
    and windows.after == @limits.after
    and (every flag in windows.flags() { flag.position < end })
    and (every item in @middle.items() { @is_wanted(item, windows) })
    and every item in @leftovers.items() { not @is_wanted(item, windows) }
}

// The items are the same, and any that became leftovers are in the span and out of a flag's reach.
pub spec fn Store.has_released(self, span: Span, earlier: Store<T>) -> Bool {
  (every item in earlier.inner_items() { includes(@inner_items(), item) })
    and (every item in @middle.items() { earlier.middle.holds(item) })
    and every item in @leftovers.items() {
      earlier.leftovers.holds(item)
        or (earlier.middle.holds(item)
          and span.has(item.position)
          and item.position < @appended - @limits.before)
    }
}

// One item between the head and the tail has gone, and the others are as they were.
pub spec fn Store.has_lost_just(self, lost: Item<T>, earlier: Store<T>) -> Bool {
  @has_same_ends(earlier)
    and @weight() == earlier.weight() - lost.weight
    and includes(earlier.inner_items(), lost)
    and (every item in @kept() { item.position != lost.position })
    and (every item in @inner_items() { includes(earlier.inner_items(), item) })
    and every item in earlier.inner_items() {
      identical(item, lost) or includes(@inner_items(), item)
    }
}

pub spec fn is_in_window<T: Owned>(item: Item<T>, flag: Flag, limits: Limits) -> Bool {
  item.weight <= limits.budget - limits.head - limits.tail
    and -limits.before <= item.position - flag.position <= limits.after
}

// Only the items between the head and the tail differ.
pub spec fn Store.has_same_ends(self, other: Store<T>) -> Bool {
  identical(@head, other.head)
    and identical(@tail, other.tail)
    and @is_head_closed == other.is_head_closed
    and @limits == other.limits
    and @appended == other.appended
    and @gaps.priorities == other.gaps.priorities
}

// What one more item does to the head and the tail. It doesn't mention flags, which have no say.
pub spec fn Store.ends_follow(self, earlier: Store<T>, item: Item<T>) -> Bool {
  overflows_head = earlier.head.weight + item.weight > @limits.head
  if @is_head_closed
      != (earlier.is_head_closed or (overflows_head and item.weight <= @limits.head)) {
    return false
  }

  if not @is_head_closed and not overflows_head {
    return identical(@head.items(), earlier.head.items() + [item])
      and identical(@tail, earlier.tail)
  }

  if not identical(@head, earlier.head) { return false }
  if item.weight > @limits.tail { return identical(@tail, earlier.tail) }

  // The tail gains the item, and loses no more of its oldest than it has to.
  offered = earlier.tail.items() + [item]
  dropped = offered.size - @tail.items().size
  0 <= dropped < offered.size
    and identical(@tail.items(), offered[dropped..])
    and (dropped == 0 or @tail.weight + offered[dropped - 1].weight > @limits.tail)
}

spec fn are_below<T: Owned>(items: [Item<T>], end: Int) -> Bool {
  every item in items { item.position < end }
}

spec fn are_apart<T: Owned>(left: [Item<T>], right: [Item<T>]) -> Bool {
  every a in left {
    every b in right { a.position != b.position }
  }
}

pub proof fn Store.inner_adds_up(self) {
  claim @weight() == @ends_weight() + weight_of(@inner_items())
  claim @inner_items().all_distinct(item => item.position)
}

pub proof fn Store.keeps_each_once(self) {
  claim @kept().all_distinct(item => item.position)
  claim every item in @kept() { item.position < @appended }
}

// Everything is still accounted for if nothing has gone, and the next item is kept or in a gap.
proof fn Store.accounts_for_next(self, next: Item<T>, is_kept: Bool, earlier: Store<T>) {
  require earlier.accounts_for_all() and next.position == earlier.appended == @appended - 1
  require @gaps.priorities == earlier.gaps.priorities + [next.priority]
  require every item in @kept() { (is_kept and identical(item, next)) or earlier.holds(item) }
  require (not is_kept or @holds(next)) and every item in earlier.kept() { @holds(item) }
  require every position: Int {
    @gaps.has(position)
      == ((position == next.position and not is_kept) or earlier.gaps.has(position))
  }

  claim @accounts_for_all()

  prove every item in earlier.kept() { includes(@kept(), item) }
  prove every item in @kept() { identical(item, next) or includes(earlier.kept(), item) }
}

// It also is if just one item has gone, and that's now in a gap.
proof fn Store.accounts_for_loss(self, lost: Item<T>, earlier: Store<T>) {
  require earlier.accounts_for_all() and @has_lost_just(lost, earlier)
  require every position: Int {
    @gaps.has(position) == (position == lost.position or earlier.gaps.has(position))
  }

  claim @accounts_for_all()

  prove every item in earlier.kept() { identical(item, lost) or includes(@kept(), item) }
}
