// The marker for each gap, brought up to date as items are left out. Gaps that touch are joined, so
// there's at most one more of them than there are kept items.
import sorted { SortedMap }
import ./pieces { Item, Marker, is_exact }

pub type Gaps {
  by_position: SortedMap<Int, Marker>,

  // The priority of each item in the stream. Only proofs have this, so it takes no memory.
  pub readonly priorities: ProofOnly<List<Int?>> = proof_only([]),
}
  claim @by_position.is_valid() and @priorities.size <= 1 << 56
  claim every entry in @by_position.entries() {
    entry.key == entry.value.position < entry.value.end() <= @priorities.size
      and entry.value.flagged <= entry.value.count
      and is_exact(entry.value, @priorities)
  }

  claim every a in @by_position.entries() {
    every b in @by_position.entries() { a.key >= b.key or a.value.end() < b.key }
  }

pub fn Gaps.new() -> Gaps { Gaps { by_position: SortedMap.new() } }

// Tells the proofs of the stream's next item. It does nothing at run time.
pub fn Gaps.note_next(edit self, priority: ProofOnly<Int?>) {
  proved require @priorities.size < 1 << 56
  claim @priorities == old @priorities + [priority]
  claim every position: Int { @has(position) == (old self).has(position) }

  @priorities = proof_only(@priorities + [priority])
}

// Records that the item at a position was left out.
pub fn Gaps.add(edit self, position: Size, priority: Int?) {
  proved require position < @priorities.size and @priorities[position] == priority
  proved require not @has(position)
  claim @priorities == old @priorities
  claim every other: Int { @has(other) == (other == position or (old self).has(other)) }

  flagged = if priority is none { 0 } else { 1 }
  var gap = Marker { position, count: 1, flagged, highest_priority: priority }
  prove is_exact(gap, @priorities)
  if @by_position.remove(position + 1) is some(next) { gap = joined(gap, next, @priorities) }
  if @ending_at(position) is some(previous) { gap = joined(previous, gap, @priorities) }
  _ = @by_position.put(gap.position, gap)
}

// Returns the marker for a part of a gap. If the gap hides flags, it returns the whole gap's, since
// a part's figures would depend on where the flags were, and there's no room to remember that.
pub fn Gaps.marker(self, start: Size, end: Size) -> Marker {
  proved require start < end and every position in start..end { @has(position) }
  claim result.position <= start and end <= result.end() and is_exact(result, @priorities)
  claim result.position == start or (result.flagged > 0 and @has(start - 1))
  claim result.end() == end or (result.flagged > 0 and @has(end))

  gap = @containing(start)
  if gap.flagged > 0 { return gap }

  proof part_hides_no_flag(gap, start, end, @priorities)
  Marker { position: start, count: end - start }
}

fn Gaps.containing(self, position: Size) -> Marker {
  proved require @has(position)
  claim result.position <= position < result.end()
  claim any entry in @by_position.entries() { entry.value == result }

  if @by_position.get(position) is some(gap) { return gap }

  @last_below(position) else never
}

fn Gaps.ending_at(self, end: Int) -> Marker? {
  claim if result is some(found) {
    found.end() == end and any entry in @by_position.entries() { entry.value == found }
  }

  claim if result is none {
    every entry in @by_position.entries() { entry.value.end() != end }
  }

  nearest = try @last_below(end)
  if nearest.position + nearest.count == end { nearest } else { none }
}

// Both callers search through here, since a second use of the iterator slows each append by 5%.
fn Gaps.last_below(self, position: Int) -> Marker? {
  var earlier = @by_position.iter().less_than(position).descending()
  earlier.next()?.value
}

fn joined(first: Marker, second: Marker, priorities: ProofOnly<List<Int?>>) -> Marker {
  proved require first.end() == second.position and second.end() <= 1 << 56
  proved require is_exact(first, priorities) and is_exact(second, priorities)
  claim is_exact(result, priorities)

  Marker {
    position: first.position,
    count: first.count + second.count,
    flagged: first.flagged + second.flagged,
    highest_priority: higher(first.highest_priority, second.highest_priority),
  }
}

fn higher(a: Int?, b: Int?) -> Int? {
  if a is some(first) and b is some(second) { max(first, second) } else { a else b }
}

pub spec fn Gaps.has(self, position: Int) -> Bool {
  opaque

  claim if result { 0 <= position < @priorities.size }

  any entry in @by_position.entries() { entry.key <= position < entry.value.end() }
}

// The items are from the stream, and the gaps are at just the positions that they aren't.
pub spec fn Gaps.complement<T: Owned>(self, items: [Item<T>], appended: Int) -> Bool {
  opaque
  @priorities.size == appended
    and (every item in items {
      item.position < appended
        and @priorities[item.position] == item.priority
        and not @has(item.position)
    })
    and every position in 0..appended {
      @has(position) or any item in items { item.position == position }
    }
}

proof fn part_hides_no_flag(gap: Marker, start: Size, end: Size, priorities: [Int?]) {
  require is_exact(gap, priorities) and gap.flagged == 0
  require gap.position <= start < end <= gap.end()
  claim is_exact(Marker { position: start, count: end - start }, priorities)
}
