// What a reader gets back: stretches of kept items, and markers for what was left out between them.

// Nothing is free, or a budget couldn't limit how many items are kept.
pub type Weight = Int where it >= 1

// Positions count from 0. Only an item that was flagged has a priority.
pub data Item<T: Owned> { position: Size, value: T, weight: Weight, priority: Int? = none }

// Stands for `count` items that were left out, the first of which was at `position`.
pub data Marker { position: Size, count: Size }

pub type Piece<T: Owned> = kept(List<Item<T>>) | elided(Marker)

// Groups the items that were kept from a stream into stretches, and marks each gap.
pub fn split<T: Owned>(take items: List<Item<T>>, appended: Size) -> List<Piece<T>> {
  var pieces = List<Piece<T>>(), stretch = List<Item<T>>(), next: Size = 0
  for item in take items {
    if item.position > next {
      end_stretch(edit pieces, replace(edit stretch, []))
      pieces.push(:elided(Marker { position: next, count: item.position - next }))
    }

    next = item.position + 1
    stretch.push(item)
  }

  end_stretch(edit pieces, stretch)
  if appended > next {
    pieces.push(:elided(Marker { position: next, count: appended - next }))
  }

  pieces
}

fn end_stretch<T: Owned>(edit pieces: List<Piece<T>>, take stretch: List<Item<T>>) {
  if not stretch.is_empty() { pieces.push(:kept(stretch)) }
}
