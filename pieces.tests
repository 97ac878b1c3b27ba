fn items_at(positions: [Size]) -> List<Item<Int>> {
  positions.map(position => Item { position, value: position * 10, weight: 1 })
}

fn marker(position: Size, count: Size) -> Piece<Int> { :elided(Marker { position, count }) }

test "an empty stream has no pieces" { expect split(items_at([]), 0).is_empty() }

test "a stream of which nothing was kept is one marker" {
  expect split(items_at([]), 7) == [marker(0, 7)]
}

test "neighbors form one stretch" {
  expect split(items_at([0, 1, 2]), 3) == [:kept(items_at([0, 1, 2]))]
}

test "gaps are marked at the start, in the middle and at the end" {
  expect split(items_at([2, 3, 5]), 9)
    == [marker(0, 2), :kept(items_at([2, 3])), marker(4, 1), :kept(items_at([5])), marker(6, 3)]
}
