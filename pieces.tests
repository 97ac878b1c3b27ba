fn items_at(positions: [Size]) -> List<Item<Int>> {
  positions.map(position => Item { position, value: position * 10, weight: 1 })
}

fn pieces_of(kept: [Size], appended: Size) -> List<Piece<Int>> {
  var left_out = Gaps.new()
  for position in 0..appended {
    if not kept.has(position) { left_out.add(position, none) }
  }

  split(items_at(kept), left_out, 0, appended)
}

fn marker(position: Size, count: Size) -> Piece<Int> { :elided(Marker { position, count }) }

test "an empty stream has no pieces" { expect pieces_of([], 0).is_empty() }

test "a stream of which nothing was kept is one marker" {
  expect pieces_of([], 7) == [marker(0, 7)]
}

test "neighbors form one stretch" {
  expect pieces_of([0, 1, 2], 3) == [:kept(items_at([0, 1, 2]))]
}

test "gaps are marked at the start, in the middle and at the end" {
  expect pieces_of([2, 3, 5], 9)
    == [marker(0, 2), :kept(items_at([2, 3])), marker(4, 1), :kept(items_at([5])), marker(6, 3)]
}
