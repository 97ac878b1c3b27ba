// The marker for each gap, brought up to date as items are left out. Gaps that touch are joined, so
// there's at most one more of them than there are kept items.
import sorted { SortedMap }
import ./pieces { Marker }

pub type Gaps { by_position: SortedMap<Int, Marker> }

pub fn Gaps.new() -> Gaps { Gaps { by_position: SortedMap.new() } }

// Records that the item at a position was left out.
pub fn Gaps.add(edit self, position: Size, priority: Int?) {
  flagged = if priority is none { 0 } else { 1 }
  var gap = Marker { position, count: 1, flagged, highest_priority: priority }
  if @by_position.remove(position + 1) is some(next) { gap = joined(gap, next) }
  if @ending_at(position) is some(previous) { gap = joined(previous, gap) }
  _ = @by_position.put(gap.position, gap)
}

pub fn Gaps.starting_at(self, position: Int) -> Marker { @by_position.get(position) else never }

fn Gaps.ending_at(self, end: Int) -> Marker? {
  var earlier = @by_position.iter().less_than(end).descending()
  nearest = (try earlier.next()).value
  if nearest.position + nearest.count == end { nearest } else { none }
}

fn joined(first: Marker, second: Marker) -> Marker {
  Marker {
    position: first.position,
    count: first.count + second.count,
    flagged: first.flagged + second.flagged,
    highest_priority: higher(first.highest_priority, second.highest_priority),
  }
}

fn higher(a: Int?, b: Int?) -> Int? {
  if a is some(first) and b is some(second) { max(first, second) } else { a else b }
}
