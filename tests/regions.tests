import focus { FocusManager, Rect }
import random
import ./helpers { expect_move, tile }

// The groups page, short and long all have the full width.
//            search
//   s1 s2
//   l1 l2 l3 l4
fn rows_in_a_page() -> FocusManager<Text> {
  var screen = FocusManager<Text>.new()
  screen.add("search", rect: tile(3, 0))
  screen.add_group("page", rect: Rect { x: 0, y: 120, width: 780, height: 220 })
  for at, (row, letter, count) in [("short", "s", 2), ("long", "l", 4)] {
    screen.add_group(row, parent: "page", rect: Rect { ..tile(0, at + 1), width: 780 })
    for n in 1..=count {
      screen.add("{letter}{n}", parent: row, rect: tile(n - 1, at + 1))
    }
  }

  screen
}

test "a short row with the full width isn't skipped in a page that has a rectangle" {
  var screen = rows_in_a_page()
  expect_move(edit screen, :down, "s2")
}

test "a row with nothing eligible doesn't compete" {
  var screen = rows_in_a_page()
  for id in ["s1", "s2"] { screen.set_enabled(id, false) }
  expect_move(edit screen, :down, "l4")
}

test "a Wrap doesn't skip a short row either" {
  var screen = rows_in_a_page()
  screen.add_group("all")
  screen.set_edge("all", :down, :wrap)
  for id in ["page", "search"] { screen.relocate(id, parent: "all") }
  screen.set_rect("search", tile(3, 3))
  expect_move(edit screen, :down, "s2")
}

// The rows are in sections, which nest. Most of those have a rectangle, which just covers their
// rows.
test "Down never skips a row with the full width, whatever is around it" (seed: u64) {
  var screen = FocusManager<Text>.new(), rng = random.new(seed)
  rows = 2 + rng.below(5)
  screen.add("search", rect: tile(rng.below(4), 0))

  // Each section is listed with its last row.
  var sections = List<(Text, Int)>()
  for row in 1..=rows {
    sections.retain(((_, last)) => last >= row)
    for level in 0..rng.below(4) {
      (parent, limit) = (sections.last()?.0, sections.last()?.1 else rows)
      last = row + rng.below(limit - row + 1)
      rect = Rect { ..tile(0, row), width: 780, height: (last - row) * 120 + 100 }
      id = "section {row} {level}"
      screen.add_group(id, parent, rect: if rng.chance(0.8) { rect } else { none })
      sections.push((id, last))
    }

    screen.add_group("row {row}", sections.last()?.0, rect: Rect { ..tile(0, row), width: 780 })
    for column in 0..=rng.below(4) {
      screen.add("{row} {column}", parent: "row {row}", rect: tile(column, row))
    }
  }

  for row in 1..=rows {
    expect screen.steer(:down) and screen.has_focus_within("row {row}")
  }
}

test "an item that ties with a group meets what's in that group" {
  (inner, expected) = each((tile(1, 0), "inner"), (tile(2, 0), "bare"), (tile(3, 0), "bare"))
  var screen = FocusManager<Text>.new()
  screen.add("from", rect: tile(0, 0))
  screen.add("bare", rect: tile(2, 0))
  screen.add_group("group", rect: tile(2, 0))
  screen.add("inner", parent: "group", rect: inner)
  expect_move(edit screen, :right, expected)
}
