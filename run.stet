// A queue of items in the order that they were appended. The head is one, and so is the tail.
import ./pieces { Item }

pub type Run<T: Owned> { pub readonly items: Deque<Item<T>>, pub readonly weight: Int }

pub fn Run.new() -> Run<T> { Run { items: Deque(), weight: 0 } }

pub fn Run.push(edit self, take item: Item<T>) {
  @weight += item.weight
  @items.push_back(item)
}

pub fn Run.pop_oldest(edit self) -> Item<T>? {
  item = try @items.pop_front()
  @weight -= item.weight
  item
}
