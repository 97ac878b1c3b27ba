// What a reader gets back: stretches of kept items, and markers for what was left out between them.
import ./gaps { Gaps }

// Nothing is free, or a budget couldn't limit how many items are kept.
pub type Weight = Int where it >= 1

// Until room is made, what's kept can exceed the largest budget by one item that fits in it.
pub type Load = Int where 0 <= it <= 1 << 57

// Positions count from 0. Only an item that was flagged has a priority.
pub data Item<T: Owned> { position: Size, value: T, weight: Weight, priority: Int? = none }

// Stands for `count` items that were left out, the first of which was at `position`.
pub data Marker {
  position: Size,
  count: Size,
  flagged: Size = 0,  // How many of them had a priority.
  highest_priority: Int? = none,
}

pub type Piece<T: Owned> = kept(List<Item<T>>) | elided(Marker)

// Groups the items that were kept from a range of positions into stretches, and marks each gap.
pub fn split<T: Owned>(
  take items: List<Item<T>>,
  gaps: Gaps,
  start: Size,
  end: Size,
) -> List<Piece<T>> {
  proved require is_ascending(items)
  proved require every item in items {
    start <= item.position < end and not gaps.has(item.position)
  }

  proved require every position in start..end {
    gaps.has(position) or any item in items { item.position == position }
  }

  claim identical(kept_items(result), old items)
  claim tiles_range(result, start, end) and has_exact_markers(result, gaps.priorities)

  var pieces = List<Piece<T>>(), stretch = List<Item<T>>(), next: Int = start
  for at, item in take items {
    invariant identical(kept_items(pieces) + stretch, (old items)[..at])
    invariant next == if at == 0 { start } else { (old items)[at - 1].position + 1 }
    invariant (at == 0) == stretch.is_empty()
    invariant leads_to(pieces, start, next - stretch.size)
    invariant has_exact_markers(pieces, gaps.priorities)
    invariant pieces.size == 0 or (at > 0 and pieces[pieces.size - 1] is :elided(_))
    invariant every i in 0..stretch.size { stretch[i].position == next - stretch.size + i }

    if item.position > next {
      end_stretch(edit pieces, replace(edit stretch, []))
      pieces.push(:elided(gaps.marker(next, item.position)))
    }

    next = item.position + 1
    stretch.push(item)
  }

  end_stretch(edit pieces, stretch)
  if end > next { pieces.push(:elided(gaps.marker(next, end))) }

  pieces
}

fn end_stretch<T: Owned>(edit pieces: List<Piece<T>>, take stretch: List<Item<T>>) {
  if not stretch.is_empty() { pieces.push(:kept(stretch)) }
}

pub spec fn is_ascending<T: Owned>(items: [Item<T>]) -> Bool {
  every j in 0..items.size {
    every i in 0..j { items[i].position < items[j].position }
  }
}

pub spec fn includes<T: Owned>(items: [Item<T>], item: Item<T>) -> Bool {
  any each in items { identical(each, item) }
}

pub spec fn within<T: Owned>(items: [Item<T>], start: Int, end: Int) -> List<Item<T>> {
  items.filter(item => start <= item.position < end)
}

pub spec fn weight_of<T: Owned>(items: [Item<T>]) -> Int { items.sum(item => item.weight) }

pub proof fn part_weighs_no_more<T: Owned>(part: [Item<T>], whole: [Item<T>]) {
  require part.all_distinct(item => item.position)
  require every item in part { includes(whole, item) }
  claim weight_of(part) <= weight_of(whole)
  decreases part.size

  if part.size > 0 {
    last = part[part.size - 1]
    if whole.find_where(item => identical(item, last)) is some(at) {
      part_weighs_no_more(part[..part.size - 1], whole.without(at))
    }
  }
}

// How many of the stream's items a piece accounts for.
pub spec fn length<T: Owned>(piece: Piece<T>) -> Int {
  match piece {
    :kept(items) => items.size
    :elided(marker) => marker.count
  }
}

pub spec fn kept_items<T: Owned>(pieces: [Piece<T>]) -> List<Item<T>> {
  pieces.flat_map(piece => match piece {
    :kept(items) => items
    :elided(_) => []
  })
}

// The pieces tile the range. They only reach past an edge where it falls inside a marker that hides
// flags.
pub spec fn tiles_range<T: Owned>(pieces: [Piece<T>], start: Int, end: Int) -> Bool {
  if start >= end { return pieces.size == 0 }
  if pieces.last() is some(:elided(last)) and last.overhangs(end) {
    leads_to(pieces, start, last.end())
  } else {
    leads_to(pieces, start, end)
  }
}

// As `tiles_range`, but they stop exactly at `end`.
spec fn leads_to<T: Owned>(pieces: [Piece<T>], start: Int, end: Int) -> Bool {
  if pieces.first() is some(:elided(first)) and first.overhangs(start) {
    tiles(pieces, first.position, end)
  } else {
    tiles(pieces, start, end)
  }
}

spec fn Marker.overhangs(self, edge: Int) -> Bool { @flagged > 0 and @position < edge < @end() }

// The pieces run from `start` to `end`, each starting where the one before it stops. None is
// empty, no stretch has a hole, and stretches and markers take turns.
pub spec fn tiles<T: Owned>(pieces: [Piece<T>], start: Int, end: Int) -> Bool {
  claim if result { pieces.sum(piece => length(piece)) == end - start }

  if pieces.size == 0 { return end == start }
  last = pieces[pieces.size - 1]
  earlier = pieces[..pieces.size - 1]
  last_start = end - length(last)
  starts_at(last, last_start)
    and tiles(earlier, start, last_start)
    and (earlier.size == 0 or (earlier[earlier.size - 1] is :kept(_)) != (last is :kept(_)))
}

pub spec fn starts_at<T: Owned>(piece: Piece<T>, start: Int) -> Bool {
  length(piece) > 0 and match piece {
    :kept(items) => every i in 0..items.size { items[i].position == start + i }
    :elided(marker) => marker.position == start
  }
}

pub spec fn Marker.end(self) -> Int { @position + @count }

// The marker's figures are those of the items that it stands for, in a stream with these
// priorities.
pub spec fn is_exact(marker: Marker, priorities: [Int?]) -> Bool {
  opaque
  if marker.end() > priorities.size { return false }
  hidden = priorities[marker.position..marker.end()]
  marker.flagged == hidden.count(priority => priority is not none)
    and match marker.highest_priority {
      some(highest) => hidden.has(highest) and every priority in hidden {
        if priority is some(level) { level <= highest }
      }
      none => every priority in hidden { priority is none }
    }
}

pub spec fn has_exact_markers<T: Owned>(pieces: [Piece<T>], priorities: [Int?]) -> Bool {
  every piece in pieces {
    if piece is :elided(marker) { is_exact(marker, priorities) }
  }
}

// No marker can overhang an edge of the stream itself.
pub proof fn whole_stream_is_tiled<T: Owned>(pieces: [Piece<T>], priorities: [Int?]) {
  require tiles_range(pieces, 0, priorities.size) and has_exact_markers(pieces, priorities)
  claim tiles(pieces, 0, priorities.size)
}
