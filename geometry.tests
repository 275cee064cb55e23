fn rect(x: Int, y: Int, width: Size = 10, height: Size = 10) -> Rect {
  Rect { x, y, width, height }
}

fn directions(from: Rect, to: Rect) -> List<Direction> {
  Direction.all.filter(direction => is_ahead(from, to, direction))
}

test "a rectangle lies in the directions that it's wholly past" {
  expect directions(rect(0, 0), rect(10, 0)) == [:right]
  expect directions(rect(0, 0), rect(0, -10)) == [:up]
  expect directions(rect(0, 0), rect(-10, 10)) == [:left, :down]
  expect directions(rect(0, 0), rect(2, 10)) == [:down]
}

test "an overlapping rectangle needs both of its edges to be further on" {
  expect directions(rect(0, 0), rect(2, 0)) == [:right]
  expect directions(rect(0, 0), rect(0, 0, width: 20)).is_empty()
  expect directions(rect(0, 0), rect(2, 2, 4, 4)).is_empty()
  expect directions(rect(0, 0, 0, 0), rect(0, 0, 0, 0)).is_empty()
}

test "being in line beats being near, and being near beats being centered" {
  best_first = [
    rect(5, 0),
    rect(10, 1),
    rect(10, -5),
    rect(11, 0),
    rect(900, 9),
    rect(10, 10),
    rect(25, 10),
    rect(10, 20),
  ]
  expect best_first.reversed().sorted_by(to => score(rect(0, 0), to, :right)) == best_first
}

test "the ends of Int's range can be scored" {
  near = rect(Int.min_value(), Int.min_value())
  far = rect(Int.max_value(), Int.max_value(), 1 << 56, 1 << 56)
  expect directions(near, far) == [:right, :down]
  expect score(far, rect(0, 0), :left) < score(far, near, :left)
}
