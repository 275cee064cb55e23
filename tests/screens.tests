// A television screen for tests to steer around.

import focus { Direction, FocusManager, Rect }

pub fn tile(column: Int, row: Int) -> Rect {
  Rect { x: column * 200, y: row * 120, width: 180, height: 100 }
}

// The group menu is beside the group page, which holds the groups a, b and c:
//   m1   a1 a2 a3 a4
//   m2
//   m3   b1 b2
//
//        c1 c2 c3 c4
pub fn television() -> FocusManager<Text> {
  var screen = FocusManager<Text>.new()
  screen.add_group("menu")
  for row in 0..3 {
    screen.add("m{row + 1}", parent: "menu", rect: Rect {
      x: 0,
      y: row * 60,
      width: 150,
      height: 50,
    })
  }

  screen.add_group("page")
  for row, (shelf, count) in [("a", 4), ("b", 2), ("c", 4)] {
    screen.add_group(shelf, parent: "page")
    for column in 1..=count {
      screen.add("{shelf}{column}", parent: shelf, rect: tile(column, row))
    }
  }

  screen
}

pub fn expect_move(edit screen: FocusManager<Text>, direction: Direction, to: Text) {
  expect screen.steer(direction) and screen.focused() == to
}

pub fn expect_no_move(edit screen: FocusManager<Text>, direction: Direction) {
  before = screen.focused()
  expect not screen.steer(direction) and screen.focused() == before
}
