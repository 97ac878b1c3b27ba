// A bounded record of an endless stream. It keeps the beginning, the end and the surroundings of
// flagged items under their original positions, and counts what it leaves out.

pub module

must only panic explicitly

import sorted
import ./groups { Group }
import ./limits
import ./pieces { has_exact_markers, includes, kept_items, length, tiles, tiles_range, within }
import ./room {
  gave_up_lowest, had_to_go, has_no_room_for_one_of, has_only_items_of, is_protected, lost_in_order,
  make_room, was_crowded_out, was_trimmed_least,
}
import ./store { Store }
import ./windows { Window, Windows }

// The budget, the head and the tail are weights. `before` and `after` are numbers of items.
pub type Limits = limits.Limits
pub type BadLimits = limits.BadLimits

// An item weighs at least 1.
pub type Weight = pieces.Weight
pub type Item<T: Owned> = pieces.Item<T>
pub type Flag = groups.HeldFlag
pub type Marker = pieces.Marker

// Either `:kept(items)`, a stretch with no holes, or `:elided(marker)`, which counts a gap.
pub type Piece<T: Owned> = pieces.Piece<T>

pub type Capture<T: Owned> { store: Store<T>, windows: Windows }
  claim @store.weight() <= @store.limits.budget and @windows.count() <= @store.limits.budget
  claim @store.limits.problem() is none
  claim @store.is_arranged_for(@windows, @store.appended) and @store.accounts_for_all()
  claim @windows.has_counts_below(@store.appended)

pub fn Capture.new(wanted: Limits) -> Capture<T> fails BadLimits {
  claim terminates
  claim never panics
  claim succeeds
    == (wanted.budget >= 1
      and wanted.head + wanted.tail <= wanted.budget
      and wanted.before <= wanted.tail)
  claim if succeeds { result.store.limits == wanted and result.appended() == 0 }

  if wanted.problem() is some(problem) { fail problem }
  Capture { store: Store.new(wanted), windows: Windows.new(wanted.before, wanted.after) }
}

// Adds the stream's next item. Giving it a priority flags it, and a higher one is held longer.
// A flag is a repeat if a held one has the same kind and at least its priority. A repeat opens no
// window, and is counted on the held flag of its kind with the highest priority. Flags whose items
// outweigh the windows' share are judged apart from the others, as if their kinds were different.
pub fn Capture.append(
  edit self,
  take value: T,
  weight: Weight,
  priority: Int? = none,
  kind: Int? = none,
) {
  // definitions/room.stet says what the candidates and the offered windows are.
  spec item = Item { position: old @store.appended, value: old value, weight, priority }
  spec candidates = (old @store).kept() + [item]
  spec group = group_of(kind, weight, old @store.limits)
  spec offered = (old @windows).offered(old @store.appended, priority, group)

  // It always returns, unless the stream already has 2^56 items, or 2^48 are in memory at once.
  claim terminates
  claim never panics except [store.count_one_more, sorted.SortedMap.count_one_more]

  // Nothing that's kept is made up or altered, and flags have no effect on the head or the tail.
  claim @appended() == (old self).appended() + 1 and @store.limits == old @store.limits
  claim every kept in @store.kept() { identical(kept, item) or (old @store).holds(kept) }
  claim @store.ends_follow(old @store, item)
  claim @priorities() == (old self).priorities() + [priority]

  // A repeat is counted on one held flag. It isn't among the offered ones, so the claims below say
  // the same of it as of an item with no flag.
  claim @windows.counts_follow(old @windows, old @store.appended, priority, group)

  // Nothing is left out if the new item fits in the budget beside what's kept.
  claim if (old self).kept_weight() + weight <= @store.limits.budget {
    @kept_weight() == (old self).kept_weight() + weight
      and every each in candidates { @store.holds(each) }
  }

  // Windows are given up from the lowest, and none that would have fitted beside the better ones.
  claim gave_up_lowest(offered, @windows.held())
  claim every window in offered {
    @windows.held().has(window) or had_to_go(window, offered, candidates, @store)
  }

  // No window is given up while there's room for the new item.
  claim if (old self).kept_weight() + weight <= @store.limits.budget
      and offered.size <= @store.limits.budget {
    @windows.count() == offered.size
  }

  // A new window starts with every item in its reach that was kept until now. A window that's held
  // keeps its items, including any that it shared with one that went.
  claim if is_protected(item, @store, @windows) { @store.holds(item) }
  claim every earlier in (old @store).kept() {
    if is_protected(earlier, @store, @windows) { @store.holds(earlier) }
  }

  // A window that's held by itself loses only what it has to, starting far from its flag.
  claim was_trimmed_least(candidates, @store, @windows)

  // No item is left out that would have fitted beside all that has a better right to the room.
  claim every each in candidates {
    if not @store.holds(each) { was_crowded_out(each, offered, candidates, @store) }
  }

  // Spare items go in their order, only until the rest fits, and before any window goes for weight.
  claim @store.has_only(@windows) or lost_in_order(offered, candidates, @store)
  claim (old self).kept_weight() + weight <= @store.limits.budget
    or has_no_room_for_one_of(candidates, @store)
  claim @windows.count() == offered.size
    or offered.size > @store.limits.budget
    or has_only_items_of(offered, @store)

  position = @store.appended

  // The window opens first, so that it catches the items that this one pushes out of the tail.
  if priority is some(level) {
    @windows.offer(Window { position, priority: level }, group_of(kind, weight, @store.limits))
  }

  @store.add(Item { position, value, weight, priority }, @windows)
  spec crowded = @store
  spec opened = @windows.held()
  prove is_permutation(opened, offered)
  prove every each in crowded.inner_items() { includes(candidates, each) }
  prove lost_in_order(offered, candidates, crowded)
  prove weight <= crowded.limits.budget or not crowded.holds(item)
  make_room(edit @store, edit @windows)
  prove gave_up_lowest(offered, @windows.held())
  proof room.losses_add_up(offered, candidates, crowded, opened, crowded.inner_items(), @store)
  proof room.trimmed_least_of_more(crowded.inner_items(), candidates, @store, @windows)
  prove every window in offered {
    if not @windows.held().has(window) { had_to_go(window, offered, candidates, @store) }
  } by {
    room.had_to_go_of_more(window, opened, crowded, offered, candidates, @store)
  }

  prove every each in candidates {
    if not @store.holds(each) { was_crowded_out(each, offered, candidates, @store) }
  } by {
    if includes(crowded.inner_items(), each) {
      room.crowded_out_of_more(each, opened, crowded, offered, candidates, @store)
    } else {
      room.too_heavy_is_crowded_out(each, offered, candidates, @store)
    }
  }
}

fn group_of(kind: Int?, weight: Weight, given: Limits) -> Group? {
  Group { kind: try kind, is_heavy: weight > given.window_share() }
}

// Returns a copy of what's kept, in order, with a marker for each gap.
pub fn Capture.pieces<T: Owned + Copy>(self) -> List<Piece<T>> {
  claim terminates
  claim never panics
  claim result.sum(piece => length(piece)) == @appended() and tiles(result, 0, @appended())
  claim is_permutation(kept_items(result), @store.kept())
  claim kept_items(result).sum(item => item.weight) == @kept_weight() <= @store.limits.budget
  claim has_exact_markers(result, @priorities())
  claim identical(result, @pieces_in(0, @appended()))

  all = @pieces_in(0, @appended())
  proof pieces.whole_stream_is_tiled(all, @priorities())

  // Without these steps, the claim about the weight takes a long search.
  prove kept_items(all).sum(item => item.weight) == @kept_weight() by {
    @store.keeps_each_once()
    @store.inner_adds_up()
    filter_all(@store.kept(), item => 0 <= item.position < @appended())
    permutation_sum(kept_items(all), @store.kept(), item => item.weight)
  }

  all
}

// Returns the pieces from `start` up to but not including `end`, cut at those edges. A marker that
// hides flagged items is never cut, so it can reach outside the range.
pub fn Capture.pieces_in<T: Owned + Copy>(self, start: Size, end: Size) -> List<Piece<T>> {
  claim terminates
  claim never panics
  claim tiles_range(result, start, min(end, @appended()))
  claim is_permutation(kept_items(result), within(@store.kept(), start, end))
  claim has_exact_markers(result, @priorities())

  pieces.split(@store.items_in(start, end), @store.gaps, start, min(end, @appended()))
}

// Returns the flags whose windows haven't been given up, in order of position.
pub fn Capture.held_flags(self) -> List<Flag> {
  claim terminates
  claim never panics
  claim is_permutation(result, @flags())
  claim every i in 1..result.size { result[i - 1].position < result[i].position }

  @windows.held().sorted_by(window => window.position).map(window => @windows.flag_of(window))
}

// The number of items that were ever appended, which is also the next one's position.
pub fn Capture.appended(self) -> Size { @store.appended }

pub fn Capture.kept_weight(self) -> Int { @store.weight() }

// The claims above, and those in proved.stet, are written in terms of these definitions.

pub spec fn Capture.kept(self) -> List<Item<T>> { @store.kept() }

pub spec fn Capture.flags(self) -> List<Flag> {
  @windows.held().map(window => @windows.flag_of(window))
}

pub spec fn Capture.limits(self) -> Limits { @store.limits }
pub spec fn Capture.priorities(self) -> List<Int?> { @store.gaps.priorities }
internal spec fn Capture.store(self) -> Store<T> { @store }
internal spec fn Capture.windows(self) -> Windows { @windows }
