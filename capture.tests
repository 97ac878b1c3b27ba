// Draws a capture with its stretches in brackets and its markers as counts, as in "[0 1] 5 [7]".
fn Capture.sketch<T: Owned + Copy>(self) -> Text {
  @pieces()
    .map(piece => match piece {
      :kept(items) => "[{items.map(item => "{item.position}").join(" ")}]"
      :elided(marker) => "{marker.count}"
    })
    .join(" ")
}

fn with_weights(wanted: Limits, weights: [Weight]) -> Capture<Int> {
  var capture = Capture<Int>.new(wanted)
  for position, weight in weights { capture.append(position, weight) }
  capture
}

const ends_only = Limits { budget: 10, head: 4, tail: 6 }

test "a new capture is empty" {
  capture = Capture<Text>.new(ends_only)
  expect capture.pieces().is_empty() and capture.appended() == 0 and capture.kept_weight() == 0
}

test "limits that can't be kept are refused" {
  expect Capture<Int>.new(Limits { ..ends_only, budget: 9 }) fails :shares_exceed_budget
  expect Capture<Int>.new(Limits { ..ends_only, budget: 0 }) fails :no_budget
}

test "a short stream is kept whole" {
  expect with_weights(ends_only, [2, 2, 2, 2, 2]).sketch() == "[0 1 2 3 4]"
}

test "a long stream keeps its head and its tail" {
  capture = with_weights(ends_only, List.filled(100, 2))
  expect capture.sketch() == "[0 1] 95 [97 98 99]"
  expect capture.appended() == 100 and capture.kept_weight() == 10
}

test "items come back with their values, positions and weights" {
  var capture = Capture<Text>.new(ends_only)
  for word in ["one", "two", "three"] { capture.append(word, word.size) }
  expect capture.pieces() == [
    :kept([Item { position: 0, value: "one", weight: 3 }]),
    :elided(Marker { position: 1, count: 1 }),
    :kept([Item { position: 2, value: "three", weight: 5 }]),
  ]
}

test "the head ends at the first item that it has no room left for" {
  expect with_weights(ends_only, [3, 2, 1, 6]).sketch() == "[0] 2 [3]"
}

test "an enormous item neither ends the head nor empties the tail" {
  huge = Int.max_value()
  expect with_weights(ends_only, [huge, 4, 3, huge, 3, huge]).sketch() == "1 [1 2] 1 [4] 1"
}

test "an item that's too heavy for the head can be in the tail, and is read in its place" {
  expect with_weights(ends_only, [1, 5, 1]).sketch() == "[0 1 2]"
}
