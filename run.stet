// A queue of items in the order that they were appended. The head is one, and so is the tail.
import ./pieces { Item, is_ascending, within }
import ./proofs/lists { filter_is_slice }

pub type Run<T: Owned> { queue: Deque<Item<T>>, pub readonly weight: Size }
  claim @weight == @items().sum(item => item.weight)
  claim is_ascending(@items())

pub fn Run.new() -> Run<T> { Run { queue: Deque(), weight: 0 } }

pub fn Run.push(edit self, take item: Item<T>) {
  proved require every earlier in @items() { earlier.position < item.position }
  proved require @weight + item.weight <= 1 << 56
  claim identical(@items(), (old self).items() + [old item])

  @weight += item.weight
  @queue.push_back(item)
}

pub fn Run.pop_oldest(edit self) -> Item<T> {
  proved require @weight > 0
  claim @weight < old @weight
  claim identical((old self).items(), [result] + @items())

  item = @queue.pop_front() else never
  @weight -= item.weight
  item
}

pub fn Run.copies_in<T: Owned + Copy>(self, start: Size, end: Size) -> List<Item<T>> {
  claim identical(result, within(@items(), start, end))

  first = @count_below(start)
  past = @count_below(end)
  if past <= first { return [] }

  proof filter_is_slice(@items(), item => start <= item.position < end, first, past)
  List.filled_by(past - first, at => @queue[first + at])
}

// This is a binary search, which a Deque doesn't have.
fn Run.count_below(self, position: Size) -> Size {
  claim result <= @queue.size
  claim every at, item in @items() { (at < result) == (item.position < position) }

  var low: Size = 0, high = @queue.size
  while low < high {
    // A program that adds the package needs this, though the proof here passes without it.
    invariant low <= high <= @queue.size
    invariant every at, item in @items() {
      if item.position < position { at < high } else { at >= low }
    }

    decreases high - low

    halfway = (low + high) / 2
    if @queue[halfway].position < position { low = halfway + 1 } else { high = halfway }
  }

  low
}

pub spec fn Run.items(self) -> List<Item<T>> { @queue.items() }

// This is the earlier run without its oldest items. None went while it weighed `most` or less.
pub spec fn Run.is_rest_of(self, earlier: Run<T>, most: Int) -> Bool {
  dropped = earlier.items().size - @items().size
  dropped >= 0
    and identical(@items(), earlier.items()[dropped..])
    and (dropped == 0 or @weight + earlier.items()[dropped - 1].weight > most)
}
