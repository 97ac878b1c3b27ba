// Holds the kept items. Each is in just one part, so it's stored and charged once.
part definitions/store, proofs/store

import ./definitions/common { is_in_any_window, is_in_window, window_share }
import ./gaps { Gaps }
import ./leftovers { Leftovers, is_shed_before }
import ./limits { Limits }
import ./middle { Middle }
import ./pieces { Item, Weight, includes, is_ascending, weight_of, within }
import ./run { Run }
import ./windows { Window, Span, Windows, is_nearer }

pub type Store<T: Owned> {
  pub readonly limits: Limits,
  pub readonly appended: Size = 0,
  head: Run<T>,
  middle: Middle<T>,
  leftovers: Leftovers<T>,
  tail: Run<T>,
  is_head_closed: Bool = false,
  pub readonly gaps: Gaps,
}
  claim @head.weight <= @limits.head and @tail.weight <= @limits.tail
  claim @weight() <= 2 * @limits.budget and @leftovers.window_share == @limits.window_share()
  claim every item in @middle.items() { item.weight <= @limits.window_share() }

  // Every position has been appended, and none is in two parts.
  claim are_below(@head.items(), @appended) and are_below(@middle.items(), @appended)
  claim are_below(@tail.items(), @appended) and are_below(@leftovers.items(), @appended)
  claim are_apart(@head.items(), @middle.items()) and are_apart(@head.items(), @tail.items())
  claim are_apart(@middle.items(), @tail.items()) and are_apart(@head.items(), @leftovers.items())
  claim are_apart(@middle.items(), @leftovers.items())
  claim are_apart(@tail.items(), @leftovers.items())

pub fn Store.new(limits: Limits) -> Store<T> {
  leftovers = Leftovers<T>.new(limits.window_share())
  Store {
    limits,
    head: Run.new(),
    middle: Middle.new(),
    leftovers,
    tail: Run.new(),
    gaps: Gaps.new(),
  }
}

pub fn Store.weight(self) -> Int {
  @head.weight + @middle.weight + @leftovers.weight + @tail.weight
}

// The earliest position that a flag that's still to come could reach.
fn Store.reach_start(self) -> Int { @appended - @limits.before }

// Returns copies of the items from `start` up to `end`, in order of position.
pub fn Store.items_in<T: Owned + Copy>(self, start: Size, end: Size) -> List<Item<T>> {
  claim is_permutation(result, within(@kept(), start, end))
  claim is_ascending(result)

  var items = @head.copies_in(start, end)
    + @middle.copies_in(start, end)
    + @leftovers.copies_in(start, end)
    + @tail.copies_in(start, end)

  // Without this step, the claim about the order takes a long search.
  prove items.all_distinct(item => item.position) by {
    @keeps_each_once()
    permutation_distinct(items, within(@kept(), start, end), item => item.position)
  }

  // The parts can interleave, since each passes over the items that are too heavy for it.
  items.sort_by_int(item => item.position)
  items
}

// Adds the stream's next item, unless it outweighs the whole budget, and keeps all of the others.
// That may exceed the budget, so the caller has to make room afterward.
pub fn Store.add(edit self, take item: Item<T>, windows: Windows) {
  proved require item.position == @appended and @weight() <= @limits.budget
  proved require @limits.problem() is none and @is_arranged_for(windows, @appended + 1)
  proved require @accounts_for_all()
  spec is_kept = old item.weight <= old @limits.budget
  claim @appended == old @appended + 1 and @is_arranged_for(windows, @appended)
  claim @weight() == (old self).weight() + if is_kept { old item.weight } else { 0 }
  claim @ends_follow(old self, old item)
  claim every kept in @kept() { identical(kept, old item) or (old self).holds(kept) }
  claim if is_kept { @holds(old item) }
  claim every earlier in (old self).kept() { @holds(earlier) }
  claim @gaps.priorities == old @gaps.priorities + [old item.priority]
  claim @accounts_for_all() by { @accounts_for_next(old item, is_kept, old self) }

  @advance(proof_only(item.priority), windows)

  if item.weight > @limits.budget {
    // Such an item would be the first to go, and could overflow the total until it did.
    @gaps.add(item.position, item.priority)
  } else if @head_accepts(item.weight) {
    @head.push(item)
  } else if item.weight <= @limits.tail {
    @shrink_tail_to(@limits.tail - item.weight, windows)
    prove are_below(@kept(), item.position)
    @tail.push(item)
  } else {
    @keep_between_ends(item, windows)
  }
}

// Counts the stream's next item, which puts one more position out of the next flag's reach.
fn Store.advance(edit self, priority: ProofOnly<Int?>, windows: Windows) {
  proved require @gaps.priorities.size == @appended and @is_arranged_for(windows, @appended + 1)
  claim @appended == old @appended + 1 and @is_arranged_for(windows, @appended)
  claim @has_only_moved_items(old self) and identical(@tail, old @tail)
  claim @gaps.priorities == old @gaps.priorities + [priority]
  claim every position: Int { @gaps.has(position) == (old @gaps).has(position) }

  @appended = count_one_more(@appended)
  @gaps.note_next(priority)
  @release(Span { start: windows.end(), end: @appended })
}

// The head closes for good at the first item that it could hold, but has no room left for.
fn Store.head_accepts(edit self, weight: Weight) -> Bool {
  if @is_head_closed or weight > @limits.head { return false }
  if weight > @limits.head - @head.weight { @is_head_closed = true }
  not @is_head_closed
}

// Moves the tail's oldest items out of it, until it weighs no more than `most`.
fn Store.shrink_tail_to(edit self, most: Size, windows: Windows) {
  proved require @is_arranged_for(windows, @appended)
  claim @tail.weight <= most and @tail.is_rest_of(old @tail, most)
  claim @has_only_moved_items(old self) and @is_arranged_for(windows, @appended)
  claim @appended == old @appended and identical(@gaps, old @gaps)

  while @tail.weight > most {
    invariant @tail.is_rest_of(old @tail, most)
    invariant @has_only_moved_items(old self) and @is_arranged_for(windows, @appended)
    decreases @tail.weight

    oldest = @tail.pop_oldest()
    @keep_between_ends(oldest, windows)
  }
}

// This is the package's only panic. It has a function to itself so that claims can name it.
pub fn count_one_more(appended: Size) -> Size {
  Size.of(appended + 1) else panic("a stream can't have more than 2^56 items")
}

// No window holds an item that outweighs their share, which could push them all out and not fit.
fn Store.keep_between_ends(edit self, take item: Item<T>, windows: Windows) {
  proved require item.position < @appended and @weight() + item.weight <= 2 * @limits.budget
  proved require every other in @kept() { other.position != item.position }
  proved require @is_arranged_for(windows, @appended)
  claim @is_arranged_for(windows, @appended)
    and @has_same_ends(old self)
    and identical(@gaps, old @gaps)
  claim @weight() == (old self).weight() + old item.weight and includes(@inner_items(), old item)
  claim every earlier in (old self).inner_items() { includes(@inner_items(), earlier) }
  claim every kept in @inner_items() {
    identical(kept, old item) or includes((old self).inner_items(), kept)
  }

  if item.weight <= @limits.window_share()
      and (item.position >= @reach_start() or windows.covers(item.position)) {
    @middle.add(item)
  } else {
    @leftovers.add(item)
  }
}

// Leaves out the spare item that's first to go, and returns it.
pub fn Store.drop_first_spare(edit self, windows: Windows) -> Item<T>? {
  proved require @agrees_with(windows)

  // This has a line to itself, so that an importer can see that shedding ends.
  claim if result is some(first) { @weight() == (old self).weight() - first.weight }

  claim @agrees_with(windows)
  claim if result is none { identical(self, old self) and @has_only(windows) }
  claim if result is some(first) {
    @has_lost_just(first, old self)
      and not @belongs_in_window(first, windows)
      and every kept in @inner_items() {
        @belongs_in_window(kept, windows) or is_shed_before(first, kept, window_share(@limits))
      }
  }

  // The middle's spare items are light, and newer than any light leftover, so they go last.
  first = if @leftovers.weight > 0 {
    @leftovers.remove_first_to_go()
  } else {
    @middle.remove(try @middle.first_position_from(windows.end()))
  }

  @gaps.add(first.position, first.priority)
  proof @accounts_for_loss(first, old self)
  first
}

// When nothing is spare, leaves out the item that's farthest from a flag, and returns it.
pub fn Store.drop_farthest_from(edit self, center: Size, windows: Windows) -> Item<T> {
  proved require @limits.problem() is none and @weight() > @limits.budget and @has_only(windows)
  proved require @agrees_with(windows)

  // This has a line to itself, so that an importer can see that trimming ends.
  claim @weight() == (old self).weight() - result.weight

  claim @agrees_with(windows)
  claim @has_lost_just(result, old self) and result.position != center
  claim every kept in @inner_items() { is_nearer(kept.position, result.position, center) }

  farthest = @middle.remove_farthest_from(center)
  @gaps.add(farthest.position, farthest.priority)
  proof @accounts_for_loss(farthest, old self)
  farthest
}

// Given positions that no window covers, makes leftovers of the items there that no flag can reach.
pub fn Store.release(edit self, span: Span) {
  claim @has_same_ends(old self) and @weight() == (old self).weight()
  claim @has_released(span, old self)
  claim every kept in @middle.items() {
    kept.position >= @reach_start() or not span.has(kept.position)
  }

  end = min(span.end, @reach_start())
  while @middle.first_position_from(span.start) is some(position) and position < end {
    invariant @has_same_ends(old self) and @weight() == (old self).weight()
    invariant @has_released(span, old self)
    decreases @middle.weight

    @leftovers.add(@middle.remove(position))
  }
}
