// The spare items that no window can take in: they're too heavy, or too old for a flag to reach.
import sorted { Entry, SortedMap }
import ./pieces { Item, Load, includes, within }
import ./sorted_maps { values_in }

pub type Leftovers<T: Owned> {
  pub readonly window_share: Int,
  by_turn: SortedMap<Int, Item<T>>,
  pub readonly weight: Load = 0,
}
  claim @by_turn.is_valid()
  claim every entry in @by_turn.entries() { entry.key == turn_of(entry.value, @window_share) }
  claim @weight == @by_turn.entries().sum(entry => entry.value.weight)
  claim @items().all_distinct(item => item.position)

pub fn Leftovers.new(window_share: Int) -> Leftovers<T> {
  Leftovers { window_share, by_turn: SortedMap.new() }
}

// An item's turn is its place in the order of going, and the lowest goes first. A light item's turn
// is its position. Heavy items go before those, the newest first, so theirs count down from -1.
fn turn_of<T: Owned>(item: Item<T>, window_share: Int) -> Int {
  if item.weight > window_share { -1 - item.position } else { item.position }
}

// Returns the items in the order that they'd go, so the heavy ones come first.
pub fn Leftovers.copies_in<T: Owned + Copy>(self, start: Size, end: Size) -> List<Item<T>> {
  claim is_permutation(result, within(@items(), start, end))

  proof turns_select_positions(@by_turn.entries(), @window_share, start, end)

  // The heavy items' turns are from that of `end - 1`, which is `-end`, to that of `start`.
  heavy = values_in(@by_turn, -end, -start)
  light = values_in(@by_turn, start, end)
  heavy + light
}

pub fn Leftovers.add(edit self, take item: Item<T>) {
  proved require every other in @items() { other.position != item.position }
  proved require @weight + item.weight <= 1 << 57
  claim @weight == old @weight + old item.weight and @window_share == old @window_share
  claim @holds(old item) and every earlier in (old self).items() { @holds(earlier) }
  claim every kept in @items() { identical(kept, old item) or (old self).holds(kept) }

  @weight += item.weight
  _ = @by_turn.put(turn_of(item, @window_share), item)
}

pub fn Leftovers.remove_first_to_go(edit self) -> Item<T> {
  proved require @weight > 0
  claim @weight == old @weight - result.weight and @window_share == old @window_share
  claim (old self).holds(result)
  claim every earlier in (old self).items() { identical(earlier, result) or @holds(earlier) }
  claim every kept in @items() {
    (old self).holds(kept) and is_shed_before(result, kept, @window_share)
  }

  first = @by_turn.pop_first() else never
  @weight -= first.value.weight
  take first.value
}

pub spec fn Leftovers.items(self) -> List<Item<T>> { @by_turn.entries().map(entry => entry.value) }
pub spec fn Leftovers.holds(self, item: Item<T>) -> Bool { includes(@items(), item) }

// The order in which spare items go: those that are heavier than the windows' share, the newest
// first, and then the others, the oldest first.
pub spec fn is_shed_before<T: Owned>(a: Item<T>, b: Item<T>, window_share: Int) -> Bool {
  if a.weight > window_share {
    b.weight <= window_share or a.position > b.position
  } else {
    b.weight <= window_share and a.position < b.position
  }
}

proof fn turns_select_positions<T: Owned>(
  entries: [Entry<Int, Item<T>>],
  window_share: Int,
  start: Size,
  end: Size,
) {
  require every entry in entries { entry.key == turn_of(entry.value, window_share) }

  spec heavy = entries.filter(entry => -end <= entry.key < -start).map(entry => entry.value)
  spec light = entries.filter(entry => start <= entry.key < end).map(entry => entry.value)
  claim is_permutation(heavy + light, within(entries.map(entry => entry.value), start, end))

  decreases entries.size

  if entries.size > 0 {
    turns_select_positions(entries[..entries.size - 1], window_share, start, end)
  }
}
