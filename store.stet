// Holds the kept items. Each is in just one part, so it's stored and charged once.
import ./gaps { Gaps }
import ./leftovers { Leftovers, goes_before }
import ./limits { Limits }
import ./middle { Middle }
import ./pieces { Item, includes, is_ascending, part_weighs_no_more, weight_of }
import ./run { Run }
import ./windows { Flag, Span, Windows, is_nearer }

pub type Store<T: Owned> {
  pub readonly limits: Limits,
  pub readonly appended: Size = 0,
  head: Run<T>,
  middle: Middle<T>,
  leftovers: Leftovers<T>,
  tail: Run<T>,
  is_head_closed: Bool = false,
  pub readonly gaps: Gaps,
}
  claim @head.weight <= @limits.head and @tail.weight <= @limits.tail
  claim @weight() <= 2 * @limits.budget and @leftovers.window_share == @limits.window_share()
  claim every item in @middle.items() { item.weight <= @limits.window_share() }

  // Every position has been appended, and none is in two parts.
  claim are_below(@head.items(), @appended) and are_below(@middle.items(), @appended)
  claim are_below(@tail.items(), @appended) and are_below(@leftovers.items(), @appended)
  claim are_apart(@head.items(), @middle.items()) and are_apart(@head.items(), @tail.items())
  claim are_apart(@middle.items(), @tail.items()) and are_apart(@head.items(), @leftovers.items())
  claim are_apart(@middle.items(), @leftovers.items())
  claim are_apart(@tail.items(), @leftovers.items())

pub fn Store.new(limits: Limits) -> Store<T> {
  leftovers = Leftovers<T>.new(limits.window_share())
  Store {
    limits,
    head: Run.new(),
    middle: Middle.new(),
    leftovers,
    tail: Run.new(),
    gaps: Gaps.new(),
  }
}

pub fn Store.weight(self) -> Int {
  @head.weight + @middle.weight + @leftovers.weight + @tail.weight
}

// The earliest position that a flag that's still to come could reach.
fn Store.reach_start(self) -> Int { @appended - @limits.before }

// Returns copies of the items from `start` up to `end`, in order of position.
pub fn Store.items_in<T: Owned + Copy>(self, start: Size, end: Size) -> List<Item<T>> {
  claim is_permutation(result, @kept().filter(item => start <= item.position < end))
  claim is_ascending(result)

  var items = @head.copies_in(start, end)
    + @middle.copies_in(start, end)
    + @leftovers.copies_in(start, end)
    + @tail.copies_in(start, end)

  // The parts can interleave, since each passes over the items that are too heavy for it.
  items.sort_by_int(item => item.position)
  items
}

// Adds the stream's next item, unless it outweighs the whole budget, and keeps all of the others.
// That may exceed the budget, so the caller has to make room afterward.
pub fn Store.add(edit self, take item: Item<T>, windows: Windows) {
  proved require item.position == @appended and @weight() <= @limits.budget
  proved require @limits.problem() is none and @follows(windows, @appended + 1)
  proved require @accounts_for_all()
  spec is_kept = old item.weight <= old @limits.budget
  claim @appended == old @appended + 1 and @follows(windows, @appended)
  claim @weight() == (old self).weight() + if is_kept { old item.weight } else { 0 }
  claim @ends_follow(old self, old item)
  claim every kept in @kept() { identical(kept, old item) or (old self).holds(kept) }
  claim if is_kept { @holds(old item) }
  claim every earlier in (old self).kept() { @holds(earlier) }
  claim @gaps.priorities == old @gaps.priorities + [old item.priority]
  claim @accounts_for_all() by { @accounts_for_next(old item, is_kept, old self) }

  @appended = count_one_more(@appended)
  @gaps.note_next(proof_only(item.priority))

  // Each append puts one more position out of the next flag's reach.
  @release(Span { start: windows.end(), end: @appended })

  // Such an item would be the first to go, and could overflow the total until it did.
  if item.weight > @limits.budget { return @gaps.add(item.position, item.priority) }

  if not @is_head_closed and item.weight <= @limits.head {
    if item.weight <= @limits.head - @head.weight { return @head.push(item) }
    @is_head_closed = true
  }

  if item.weight > @limits.tail { return @keep_between_ends(item, windows) }
  while item.weight > @limits.tail - @tail.weight {
    invariant @appended == old @appended + 1 and @weight() == (old self).weight()
    invariant identical(@head, old @head) and @limits == old @limits
    invariant are_below(@middle.items(), item.position) and are_below(@tail.items(), item.position)
    invariant are_below(@leftovers.items(), item.position)
    invariant @tail.items().size <= old @tail.items().size
    invariant identical(
      @tail.items(),
      (old @tail.items())[old @tail.items().size - @tail.items().size..],
    )
    invariant @tail.items().size == old @tail.items().size
      or @tail.weight
          + (old @tail.items())[old @tail.items().size - @tail.items().size - 1].weight
          + item.weight
        > @limits.tail
    invariant @follows(windows, @appended)
    invariant every kept in @inner_items() { (old self).holds(kept) }
    invariant every earlier in (old self).kept() { @holds(earlier) }
    decreases @tail.weight

    oldest = @tail.pop_oldest()
    @keep_between_ends(oldest, windows)
  }

  @tail.push(item)
}

// This is the package's only panic. It has a function to itself so that claims can name it.
pub fn count_one_more(appended: Size) -> Size {
  Size.of(appended + 1) else panic("a stream can't have more than 2^56 items")
}

// No window holds an item that outweighs their share, which could push them all out and not fit.
fn Store.keep_between_ends(edit self, take item: Item<T>, windows: Windows) {
  proved require item.position < @appended and @weight() + item.weight <= 2 * @limits.budget
  proved require every other in @kept() { other.position != item.position }

  if item.weight <= @limits.window_share()
      and (item.position >= @reach_start() or windows.covers(item.position)) {
    @middle.add(item)
  } else {
    @leftovers.add(item)
  }
}

// Drops spare items in their order, until the rest fits the budget or none is left.
pub fn Store.shed(edit self, windows: Windows) {
  proved require @follows(windows, @appended) and @accounts_for_all()
  spec unshed = (old self).inner_items()
  claim @has_same_ends(old self) and @follows(windows, @appended)
  claim @weight() <= @limits.budget or @has_only(windows)
  claim if (old self).weight() <= @limits.budget { identical(self, old self) }
  claim every kept in @inner_items() { includes(unshed, kept) }
  claim every earlier in unshed {
    includes(@inner_items(), earlier)
      or (not @belongs_in_window(earlier, windows)
        and was_crowded_out(earlier, windows.flags(), unshed, old self))
  }

  claim @lost_in_order(windows.flags(), unshed)
  claim identical(self, old self) or @has_no_room_for_one_of(unshed)
  claim @accounts_for_all()

  while @weight() > @limits.budget {
    invariant @lost_in_order(windows.flags(), unshed) and @accounts_for_all()
    invariant every kept in @inner_items() { includes(unshed, kept) }
    decreases @middle.weight + @leftovers.weight

    spec crowded = self
    dropped = @remove_first_spare(windows) else return
    @gaps.add(dropped.position, dropped.priority)
    proof @accounts_for_loss(dropped, crowded)
    proof crowds_out(dropped, crowded, windows.flags(), unshed, old self)
  }
}

fn Store.remove_first_spare(edit self, windows: Windows) -> Item<T>? {
  proved require @follows(windows, @appended)
  claim @has_same_ends(old self) and @follows(windows, @appended)
  claim if result is none { identical(self, old self) and @has_only(windows) }
  claim every kept in @inner_items() { includes((old self).inner_items(), kept) }
  claim if result is some(first) { @weight() == (old self).weight() - first.weight }
  claim if result is some(first) {
    includes((old self).inner_items(), first)
      and not @belongs_in_window(first, windows)
      and (every earlier in (old self).inner_items() {
        identical(earlier, first) or includes(@inner_items(), earlier)
      })
      and every kept in @inner_items() {
        @belongs_in_window(kept, windows) or goes_before(first, kept, @limits.window_share())
      }
  }

  if @leftovers.weight > 0 { return @leftovers.remove_first_to_go() }

  // The middle's spare items are light, and newer than any light leftover, so they go last.
  @middle.remove(try @middle.first_position_from(windows.end()))
}

// Given positions that no window covers, makes leftovers of the items there that no flag can reach.
pub fn Store.release(edit self, span: Span) {
  claim @has_same_ends(old self) and @weight() == (old self).weight()
  claim @has_released(span, old self)
  claim every kept in @middle.items() {
    kept.position >= @reach_start() or not span.has(kept.position)
  }

  end = min(span.end, @reach_start())
  while @middle.first_position_from(span.start) is some(position) and position < end {
    invariant @has_same_ends(old self) and @weight() == (old self).weight()
    invariant @has_released(span, old self)
    decreases @middle.weight

    @leftovers.add(@middle.remove(position))
  }
}

// Drops the edges of the only window, until what's left fits the budget.
pub fn Store.trim(edit self, windows: Windows) {
  proved require @limits.problem() is none and @weight() > @limits.budget and windows.count() == 1
  proved require @has_only(windows) and @follows(windows, @appended)
  proved require @accounts_for_all()
  spec untrimmed = (old self).inner_items()
  claim @has_same_ends(old self) and @weight() <= @limits.budget and @follows(windows, @appended)
  claim every kept in @inner_items() { includes(untrimmed, kept) }
  claim @accounts_for_all()
  claim any edge in untrimmed { @was_cut_at(edge, untrimmed, windows) }
  claim every earlier in untrimmed {
    earlier.position != windows.flags()[0].position or includes(@inner_items(), earlier)
  }

  center = windows.only_flag().position
  loop {
    invariant @weight() > @limits.budget and @accounts_for_all()
    invariant every kept in @inner_items() { includes(untrimmed, kept) }
    invariant every earlier in untrimmed {
      includes(@inner_items(), earlier)
        or every kept in @inner_items() { is_nearer(kept.position, earlier.position, center) }
    }

    decreases @middle.weight

    spec crowded = self
    edge = @middle.remove_farthest_from(center)
    @gaps.add(edge.position, edge.priority)
    proof @accounts_for_loss(edge, crowded)
    if @weight() <= @limits.budget {
      prove @lacks(edge, windows)
      prove @was_cut_at(edge, untrimmed, windows)
      return
    }
  }
}

// The claims above are written in terms of these definitions.

pub spec fn Store.head_items(self) -> List<Item<T>> { @head.items() }
pub spec fn Store.inner_items(self) -> List<Item<T>> { @middle.items() + @leftovers.items() }
pub spec fn Store.tail_items(self) -> List<Item<T>> { @tail.items() }
pub spec fn Store.has_closed_head(self) -> Bool { @is_head_closed }
pub spec fn Store.kept(self) -> List<Item<T>> { @head.items() + @inner_items() + @tail.items() }
pub spec fn Store.ends_weight(self) -> Int { weight_of(@head.items()) + weight_of(@tail.items()) }

pub spec fn Store.holds(self, item: Item<T>) -> Bool {
  includes(@head.items(), item) or includes(@inner_items(), item) or includes(@tail.items(), item)
}

pub spec fn Store.belongs_in_window(self, item: Item<T>, windows: Windows) -> Bool {
  item.weight <= @limits.budget - @limits.head - @limits.tail and windows.is_covered(item.position)
}

// Whether a window would hold the item, if the next one were flagged.
spec fn Store.is_wanted(self, item: Item<T>, windows: Windows) -> Bool {
  item.weight <= @limits.budget - @limits.head - @limits.tail
    and (windows.is_covered(item.position) or item.position >= @appended - @limits.before)
}

pub spec fn Store.lacks(self, item: Item<T>, windows: Windows) -> Bool {
  @belongs_in_window(item, windows) and not @holds(item)
}

// Each item is either kept or in a gap.
pub spec fn Store.accounts_for_all(self) -> Bool { @gaps.complement(@kept(), @appended) }

// Nothing is spare.
pub spec fn Store.has_only(self, windows: Windows) -> Bool {
  every item in @inner_items() { @belongs_in_window(item, windows) }
}

// The windows are this stream's, with flags below `end`, and each item is in the right part.
pub spec fn Store.follows(self, windows: Windows, end: Int) -> Bool {
  windows.before == @limits.before
    and windows.after == @limits.after
    and (every flag in windows.flags() { flag.position < end })
    and (every item in @middle.items() { @is_wanted(item, windows) })
    and every item in @leftovers.items() { not @is_wanted(item, windows) }
}

// The items are the same, and any that became leftovers are in the span and out of a flag's reach.
pub spec fn Store.has_released(self, span: Span, earlier: Store<T>) -> Bool {
  (every item in earlier.inner_items() { includes(@inner_items(), item) })
    and (every item in @middle.items() { earlier.middle.holds(item) })
    and every item in @leftovers.items() {
      earlier.leftovers.holds(item)
        or (earlier.middle.holds(item)
          and span.has(item.position)
          and item.position < @appended - @limits.before)
    }
}

// The item doesn't fit beside the head, the tail, the offered windows and the spare items that go
// after it.
pub spec fn was_crowded_out<T: Owned>(
  item: Item<T>,
  offered: [Flag],
  candidates: [Item<T>],
  stored: Store<T>,
) -> Bool {
  opaque
  stored.ends_weight() + weight_of(crowd(item, offered, candidates, stored)) > stored.limits.budget
}

// The candidates between the ends that are in the offered windows, or don't go before `first`.
pub spec fn crowd<T: Owned>(
  first: Item<T>,
  offered: [Flag],
  candidates: [Item<T>],
  stored: Store<T>,
) -> List<Item<T>> {
  candidates.filter(item => is_in_crowd(first, offered, item, stored))
}

pub spec fn is_in_crowd<T: Owned>(
  first: Item<T>,
  offered: [Flag],
  item: Item<T>,
  stored: Store<T>,
) -> Bool {
  not includes(stored.head_items(), item)
    and not includes(stored.tail_items(), item)
    and (not goes_before(
      item,
      first,
      stored.limits.budget - stored.limits.head - stored.limits.tail,
    ) or any flag in offered { is_in_window(item, flag, stored.limits) })
}

pub spec fn is_in_window<T: Owned>(item: Item<T>, flag: Flag, limits: Limits) -> Bool {
  item.weight <= limits.budget - limits.head - limits.tail
    and -limits.before <= item.position - flag.position <= limits.after
}

// A candidate is only lost while another stays if it's the earlier of the two to go, or if the
// other is in an offered window that it isn't in.
pub spec fn Store.lost_in_order(self, offered: [Flag], candidates: [Item<T>]) -> Bool {
  every lost in candidates {
    @holds(lost) or every kept in @inner_items() { may_outlast(kept, lost, offered, @limits) }
  }
}

spec fn may_outlast<T: Owned>(
  kept: Item<T>,
  lost: Item<T>,
  offered: [Flag],
  limits: Limits,
) -> Bool {
  opaque
  goes_before(lost, kept, limits.budget - limits.head - limits.tail) or any flag in offered {
    is_in_window(kept, flag, limits) and not is_in_window(lost, flag, limits)
  }
}

// One of the candidates is lost, and wouldn't fit in the room that's left.
pub spec fn Store.has_no_room_for_one_of(self, candidates: [Item<T>]) -> Bool {
  any lost in candidates {
    not @holds(lost) and @weight() + lost.weight > @limits.budget
  }
}

// Nothing is left that was already spare when these windows were offered.
pub spec fn Store.has_only_items_of(self, offered: [Flag]) -> Bool {
  every kept in @inner_items() {
    any flag in offered { is_in_window(kept, flag, @limits) }
  }
}

// An item is crowded out if a store that has nothing but its crowd is over budget.
pub proof fn crowds_out<T: Owned>(
  item: Item<T>,
  crowded: Store<T>,
  offered: [Flag],
  candidates: [Item<T>],
  stored: Store<T>,
) {
  require crowded.has_same_ends(stored)
  require every each in crowded.inner_items() {
    includes(candidates, each) and is_in_crowd(item, offered, each, stored)
  }

  claim if crowded.weight() > stored.limits.budget {
    was_crowded_out(item, offered, candidates, stored)
  }

  part_weighs_no_more(crowded.inner_items(), crowd(item, offered, candidates, stored))
}

// There's one window, and the edge is the nearest of the candidates that it lacks. The edge doesn't
// fit, and nothing that's farther from the flag was kept in its place.
pub spec fn Store.was_cut_at(self, edge: Item<T>, candidates: [Item<T>], windows: Windows) -> Bool {
  if windows.flags().size != 1 { return false }
  center = windows.flags()[0].position
  @lacks(edge, windows)
    and @weight() + edge.weight > @limits.budget
    and @has_only(windows)
    and (every kept in @inner_items() { is_nearer(kept.position, edge.position, center) })
    and every item in candidates {
      if @lacks(item, windows) { not is_nearer(item.position, edge.position, center) }
    }
}

// Only the items between the head and the tail differ.
pub spec fn Store.has_same_ends(self, other: Store<T>) -> Bool {
  identical(@head, other.head)
    and identical(@tail, other.tail)
    and @is_head_closed == other.is_head_closed
    and @limits == other.limits
    and @appended == other.appended
    and @gaps.priorities == other.gaps.priorities
}

// What one more item does to the head and the tail. It doesn't mention flags, which have no say.
pub spec fn Store.ends_follow(self, earlier: Store<T>, item: Item<T>) -> Bool {
  overflows_head = earlier.head.weight + item.weight > @limits.head
  if @is_head_closed
      != (earlier.is_head_closed or (overflows_head and item.weight <= @limits.head)) {
    return false
  }

  if not @is_head_closed and not overflows_head {
    return identical(@head.items(), earlier.head.items() + [item])
      and identical(@tail, earlier.tail)
  }

  if not identical(@head, earlier.head) { return false }
  if item.weight > @limits.tail { return identical(@tail, earlier.tail) }

  // The tail gains the item, and loses no more of its oldest than it has to.
  offered = earlier.tail.items() + [item]
  dropped = offered.size - @tail.items().size
  0 <= dropped < offered.size
    and identical(@tail.items(), offered[dropped..])
    and (dropped == 0 or @tail.weight + offered[dropped - 1].weight > @limits.tail)
}

spec fn are_below<T: Owned>(items: [Item<T>], end: Int) -> Bool {
  every item in items { item.position < end }
}

spec fn are_apart<T: Owned>(left: [Item<T>], right: [Item<T>]) -> Bool {
  every a in left {
    every b in right { a.position != b.position }
  }
}

pub proof fn Store.inner_adds_up(self) {
  claim @weight() == @ends_weight() + weight_of(@inner_items())
  claim @inner_items().all_distinct(item => item.position)
}

pub proof fn Store.keeps_each_once(self) {
  claim @kept().all_distinct(item => item.position)
  claim every item in @kept() { item.position < @appended }
}

// Everything is still accounted for if nothing has gone, and the next item is kept or in a gap.
proof fn Store.accounts_for_next(self, next: Item<T>, is_kept: Bool, earlier: Store<T>) {
  require earlier.accounts_for_all() and next.position == earlier.appended == @appended - 1
  require @gaps.priorities == earlier.gaps.priorities + [next.priority]
  require every item in @kept() { (is_kept and identical(item, next)) or earlier.holds(item) }
  require (not is_kept or @holds(next)) and every item in earlier.kept() { @holds(item) }
  require every position: Int {
    @gaps.has(position)
      == ((position == next.position and not is_kept) or earlier.gaps.has(position))
  }

  claim @accounts_for_all()

  prove every item in earlier.kept() { includes(@kept(), item) }
  prove every item in @kept() { identical(item, next) or includes(earlier.kept(), item) }
}

// It also is if just one item has gone, and that's now in a gap.
proof fn Store.accounts_for_loss(self, lost: Item<T>, earlier: Store<T>) {
  require earlier.accounts_for_all() and @has_same_ends(earlier)
  require every item in @inner_items() { includes(earlier.inner_items(), item) }
  require every item in earlier.inner_items() {
    identical(item, lost) or includes(@inner_items(), item)
  }

  require every item in @kept() { item.position != lost.position }
  require every position: Int {
    @gaps.has(position) == (position == lost.position or earlier.gaps.has(position))
  }

  claim @accounts_for_all()

  prove every item in earlier.kept() { identical(item, lost) or includes(@kept(), item) }
}
