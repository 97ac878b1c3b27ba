// What model.tests and rules.tests share.
import capture { Capture, Item, Limits, Piece }

pub type Small = Int where 0 <= it <= 6
pub type SmallWeight = Int where 1 <= it <= 8

// Few priorities and kinds, so that they're often the same.
pub type Few = Int where -1 <= it <= 2

// `share` is the windows' share.
pub fn limits_with(head: Size, tail: Size, share: Size, before: Size, after: Size) -> Limits {
  Limits { budget: max(head + tail + share, 1), head, tail, before: min(before, tail), after }
}

pub fn weight_of(items: [Item<Int>]) -> Int { items.sum(item => item.weight) }

pub fn items_of(pieces: [Piece<Int>]) -> List<Item<Int>> {
  pieces.flat_map(piece => if piece is :kept(items) { copy items } else { [] })
}

pub fn kept_by(real: Capture<Int>) -> List<Item<Int>> { items_of(real.pieces()) }
