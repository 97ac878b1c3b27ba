// A queue of items in the order that they were appended. The head is one, and so is the tail.
import ./pieces { Item, is_ascending }

pub type Run<T: Owned> { queue: Deque<Item<T>>, pub readonly weight: Size }
  claim @weight == @items().sum(item => item.weight)
  claim is_ascending(@items())

pub fn Run.new() -> Run<T> { Run { queue: Deque(), weight: 0 } }

pub fn Run.push(edit self, take item: Item<T>) {
  proved require every earlier in @items() { earlier.position < item.position }
  proved require @weight + item.weight <= 1 << 56
  claim identical(@items(), (old self).items() + [old item])

  @weight += item.weight
  @queue.push_back(item)
}

pub fn Run.pop_oldest(edit self) -> Item<T> {
  proved require @weight > 0
  claim @weight < old @weight
  claim identical((old self).items(), [result] + @items())

  item = @queue.pop_front() else never
  @weight -= item.weight
  item
}

pub fn Run.copies<T: Owned + Copy>(self) -> List<Item<T>> {
  claim identical(result, @items())

  (copy @queue).into_list()
}

pub spec fn Run.items(self) -> List<Item<T>> { @queue.items() }
