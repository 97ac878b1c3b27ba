fn items_at(positions: [Size]) -> List<Item<Int>> {
  positions.map(position => Item { position, value: position * 10, weight: 1 })
}

fn pieces_of(kept: [Size], appended: Size) -> List<Piece<Int>> {
  var left_out = Gaps.new()
  for position in 0..appended {
    if not kept.has(position) { left_out.add(position, none) }
  }

  split(items_at(kept), left_out, 0, appended)
}

fn elided(first: Size, last: Size) -> Piece<Int> {
  :elided(Marker { position: first, count: last - first + 1 })
}

test "an empty stream has no pieces" { expect pieces_of([], 0).is_empty() }

test "a stream of which nothing was kept is one marker" {
  expect pieces_of([], 7) == [elided(0, 6)]
}

test "neighbors form one stretch" {
  expect pieces_of([0, 1, 2], 3) == [:kept(items_at([0, 1, 2]))]
}

test "gaps are marked at the start, in the middle and at the end" {
  expect pieces_of([2, 3, 5], 9)
    == [elided(0, 1), :kept(items_at([2, 3])), elided(4, 4), :kept(items_at([5])), elided(6, 8)]
}
