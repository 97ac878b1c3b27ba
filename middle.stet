// The items that are kept only because a window covers them.
import sorted { SortedMap }
import ./pieces { Item }
import ./windows { Span }

pub type Middle<T: Owned> {
  pub readonly items: SortedMap<Int, Item<T>>,  // The key is the item's position.
  pub readonly weight: Int,
}

pub fn Middle.new() -> Middle<T> { Middle { items: SortedMap.new(), weight: 0 } }

pub fn Middle.add(edit self, take item: Item<T>) {
  @weight += item.weight
  _ = @items.put(item.position, item)
}

// This doesn't use the map's remove_range, which visits all of the map's blocks.
pub fn Middle.remove_span(edit self, span: Span) {
  while @first_position_from(span.start) is some(position) and position < span.end {
    @remove(position)
  }
}

// Removes the item that's farthest from a position, or the later one if two are as far.
pub fn Middle.remove_farthest_from(edit self, center: Size) {
  first = @items.first()?.key else panic("only a middle that has weight is trimmed")
  last = @items.last()?.key else panic("only a middle that has weight is trimmed")
  @remove(if center - first > last - center { first } else { last })
}

fn Middle.remove(edit self, position: Int) {
  item = @items.remove(position) else panic("only a position that was found is removed")
  @weight -= item.weight
}

fn Middle.first_position_from(self, position: Int) -> Int? {
  var rest = @items.iter().at_least(position)
  rest.next()?.key
}
