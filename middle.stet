// The items outside the head and the tail that a window covers, or that the next flag's would. The
// latter are spare, and wait here so that opening a window moves nothing, however far it reaches.
import sorted { Entry, SortedMap }
import ./pieces { Item, Load, includes, is_ascending, within }
import ./sorted_maps { values_in }
import ./windows { is_nearer }

pub type Middle<T: Owned> { by_position: SortedMap<Int, Item<T>>, pub readonly weight: Load }
  claim @by_position.is_valid()
  claim every entry in @by_position.entries() { entry.key == entry.value.position }
  claim @weight == @by_position.entries().sum(entry => entry.value.weight)

pub fn Middle.new() -> Middle<T> { Middle { by_position: SortedMap.new(), weight: 0 } }

pub fn Middle.copies_in<T: Owned + Copy>(self, start: Size, end: Size) -> List<Item<T>> {
  claim identical(result, within(@items(), start, end)) and is_ascending(@items())

  proof @by_position.is_ascending_when_valid()
  proof keys_select_positions(@by_position.entries(), start, end)
  values_in(@by_position, start, end)
}

pub fn Middle.add(edit self, take item: Item<T>) {
  proved require every other in @items() { other.position != item.position }
  proved require @weight + item.weight <= 1 << 57
  claim @weight == old @weight + old item.weight
  claim @holds(old item) and every earlier in (old self).items() { @holds(earlier) }
  claim every kept in @items() { identical(kept, old item) or (old self).holds(kept) }

  @weight += item.weight
  _ = @by_position.put(item.position, item)
}

// Removes the item that's farthest from a position, or the later one if two are as far.
pub fn Middle.remove_farthest_from(edit self, center: Size) -> Item<T> {
  proved require @weight > 0

  // This has a line to itself, so that an importer can see that trimming ends without the others.
  claim @weight == old @weight - result.weight

  claim (old self).holds(result)
  claim every earlier in (old self).items() { identical(earlier, result) or @holds(earlier) }
  claim every kept in @items() {
    (old self).holds(kept) and is_nearer(kept.position, result.position, center)
  }

  // The item at the center is the last to go.
  claim every earlier in (old self).items() {
    earlier.position != center or @holds(earlier) or old @weight == earlier.weight
  }

  first = @by_position.first()?.key else never
  last = @by_position.last()?.key else never
  @remove(if center - first > last - center { first } else { last })
}

pub fn Middle.remove(edit self, position: Int) -> Item<T> {
  proved require @has_position(position)
  claim @weight == old @weight - result.weight
  claim (old self).holds(result) and result.position == position
  claim every kept in @items() { (old self).holds(kept) and kept.position != position }
  claim every earlier in (old self).items() { identical(earlier, result) or @holds(earlier) }

  item = @by_position.remove(position) else never
  @weight -= item.weight
  item
}

pub fn Middle.first_position_from(self, position: Int) -> Int? {
  claim if result is some(found) { found >= position and @has_position(found) }
  claim every item in @items() {
    item.position < position or (result is some(found) and found <= item.position)
  }

  // Most of a stream is past the newest item, which takes no search to see.
  if position > (try @by_position.last()).key { return none }

  var rest = @by_position.iter().at_least(position)
  rest.next()?.key
}

pub spec fn Middle.items(self) -> List<Item<T>> { @by_position.entries().map(entry => entry.value) }

pub spec fn Middle.has_position(self, position: Int) -> Bool {
  any item in @items() { item.position == position }
}

pub spec fn Middle.holds(self, item: Item<T>) -> Bool { includes(@items(), item) }

proof fn keys_select_positions<T: Owned>(entries: [Entry<Int, Item<T>>], start: Int, end: Int) {
  require every entry in entries { entry.key == entry.value.position }
  claim identical(
    entries.filter(entry => start <= entry.key < end).map(entry => entry.value),
    within(entries.map(entry => entry.value), start, end),
  )
  decreases entries.size

  if entries.size > 0 {
    keys_select_positions(entries[..entries.size - 1], start, end)
  }
}
