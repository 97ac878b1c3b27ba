// Each window reaches 2 items back and 1 forward. A flag is its position and its priority.
fn windows_at(flags: [(Size, Int)]) -> Windows {
  var windows = Windows.new(2, 1)
  for (position, priority) in flags { windows.offer(Window { position, priority }, none) }
  windows
}

fn Windows.covered(self) -> List<Size> {
  List<Size>.filled_by(40, position => position).filter(position => @covers(position))
}

test "a window covers its window and the items around it" {
  expect windows_at([]).covered().is_empty()
  expect windows_at([(1, 0), (10, 0)]).covered() == [0, 1, 2, 8, 9, 10, 11]
}

test "the lowest priority is given up first, and the newest on a tie" {
  var windows = windows_at([(5, 1), (10, Int.min_value()), (15, 1), (20, Int.max_value())])
  for position in [10, 15, 5, 20] {
    expect windows.give_up_lowest() == Span { start: position - 2, end: position + 2 }
  }

  expect windows.give_up_lowest() is none and windows.count() == 0
}

test "giving up a window frees only what its neighbors don't cover" {
  var windows = windows_at([(7, 2), (10, 1), (13, 2)])
  expect windows.give_up_lowest() == Span { start: 9, end: 11 }
  expect windows.covered() == [5, 6, 7, 8, 11, 12, 13, 14]
}

test "a window that its neighbors cover entirely frees nothing" {
  var windows = windows_at([(9, 2), (10, 1), (11, 2)])
  expect windows.give_up_lowest() is some(freed) and freed.start >= freed.end
}
