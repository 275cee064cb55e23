// Where an arrow goes when there are no edges or starts.

import focus { Direction, Entry, FocusManager, Rect }
import random
import ./screens { expect_move, expect_no_move, tile }

// The groups a, b and c are rows of tiles:
//   a0 a1 a2
//   b0
//   c0 c1 c2
fn shelves(entry: Entry) -> FocusManager<Text> {
  var menu = FocusManager<Text>.new()
  for row, (name, count) in [("a", 3), ("b", 1), ("c", 3)] {
    menu.add_group(name, entry: entry)
    for column in 0..count {
      menu.add("{name}{column}", parent: name, rect: tile(column, row))
    }
  }

  menu
}

test "steering goes to the neighbor on screen, and stops at the edge" {
  var menu = shelves(:nearest)
  expect not menu.steer(:left) and not menu.steer(:up)
  expect menu.steer(:down) and menu.focused() == "b0"
  expect menu.steer(:down) and menu.focused() == "c0"
  expect menu.steer(:right) and menu.focused() == "c1"
  expect menu.steer(:up) and menu.focused() == "a1"
  expect menu.steer(:left) and menu.focused() == "a0"
}

test "steering passes over what's disabled or has no rectangle" {
  var menu = shelves(:nearest)
  if each(true, false) { menu.set_enabled("a1", false) } else { menu.set_rect("a1", none) }
  expect menu.steer(:right) and menu.focused() == "a2"
  menu.set_rect("a2", none)
  expect not menu.steer(each(Direction.all))
}

test "steering doesn't leave a trap" {
  var menu = shelves(:remembered)
  menu.open_trap("a")
  expect not menu.steer(:down) and menu.steer(:right)
}

test "a short row isn't skipped if its group has the full width" {
  var menu = shelves(:nearest)
  menu.set_rect("b", Rect { ..tile(0, 1), width: 580 })
  menu.focus("a2")
  expect menu.steer(:down) and menu.focused() == "b0"
}

test "steering into a group resumes it, unless it asks for the nearest item" {
  (entry, expected) = each((Entry.remembered, "c2"), (Entry.nearest, "c0"))
  var menu = shelves(entry)
  menu.focus("c2")
  menu.focus("b0")
  expect menu.steer(:down) and menu.focused() == expected
}

test "a remembered item that lies the wrong way is passed over" {
  var menu = shelves(:remembered)
  menu.focus("b0")
  menu.set_enabled("c", false)
  expect menu.remembered("a") == "a0"
  expect menu.steer(:right) and menu.focused() == "a1"
}

// The group "page" holds the group "row" and the item "aside". The item "start" is outside it.
//   start near far aside
fn nested_page(entry: Entry = :remembered) -> FocusManager<Text> {
  var menu = FocusManager<Text>.new()
  menu.add("start", rect: tile(0, 0))
  menu.add_group("page", entry: entry)
  menu.add_group("row", parent: "page")
  menu.add("near", parent: "row", rect: tile(1, 0))
  menu.add("far", parent: "row", rect: tile(2, 0))
  menu.add("aside", parent: "page", rect: tile(3, 0))
  menu
}

test "steering into nested groups resumes the outermost one that asks for it" {
  (entry, expected) = each((Entry.remembered, "aside"), (Entry.nearest, "far"))
  var menu = nested_page(entry)
  for id in ["far", "aside", "start"] { menu.focus(id) }
  expect menu.steer(:right) and menu.focused() == expected
}

test "every way into a group whose own item is lost resumes the group inside it" {
  var menu = nested_page()
  for id in ["far", "aside", "start"] { menu.focus(id) }
  menu.remove("aside")
  match each(0..4) {
    0 => menu.remove("start")
    1 => expect menu.steer(:right)
    2 => expect menu.focus("page")
    else => menu.open_trap("page")
  }

  expect menu.focused() == "far" and menu.remembered("row") == "far"
}

test "nested groups compete first by the outermost rectangle that the focus isn't in" {
  var menu = nested_page()
  menu.add("rival", rect: tile(5, 0))
  menu.set_rect("page", tile(6, 0))
  menu.set_rect("row", tile(1, 0))
  expect menu.steer(:right) and menu.focused() == "rival"
  menu.focus("near")
  expect menu.steer(:right) and menu.focused() == "far"
}

test "an item's rectangle doesn't stand for its children" {
  var outline = FocusManager<Text>.new()
  outline.add("far", rect: tile(1, 0))
  outline.add("heading", rect: tile(0, 1))
  outline.add("near", parent: "heading", rect: tile(1, 2))
  outline.add("start", rect: tile(1, 3))
  outline.focus("start")
  expect outline.steer(:up) and outline.focused() == "near"
}

// The groups page, short and long all have the full width.
//            search
//   s1 s2
//   l1 l2 l3 l4
fn rows_in_a_page() -> FocusManager<Text> {
  var screen = FocusManager<Text>.new()
  screen.add("search", rect: tile(3, 0))
  screen.add_group("page", rect: Rect { x: 0, y: 120, width: 780, height: 220 })
  for at, (row, letter, count) in [("short", "s", 2), ("long", "l", 4)] {
    screen.add_group(row, parent: "page", rect: Rect { ..tile(0, at + 1), width: 780 })
    for n in 1..=count {
      screen.add("{letter}{n}", parent: row, rect: tile(n - 1, at + 1))
    }
  }

  screen
}

test "a short row with the full width isn't skipped in a page that has a rectangle" {
  var screen = rows_in_a_page()
  expect_move(edit screen, :down, "s2")
}

test "a row with nothing eligible doesn't compete" {
  var screen = rows_in_a_page()
  for id in ["s1", "s2"] { screen.set_enabled(id, false) }
  expect_move(edit screen, :down, "l4")
}

test "a Wrap doesn't skip a short row either" {
  var screen = rows_in_a_page()
  screen.add_group("all")
  screen.set_edge("all", :down, :wrap)
  for id in ["page", "search"] { screen.relocate(id, parent: "all") }
  screen.set_rect("search", tile(3, 3))
  expect_move(edit screen, :down, "s2")
}

// The rows are in sections, which nest. Most of those have a rectangle, which just covers their
// rows.
test "Down never skips a row with the full width, whatever is around it" (seed: u64) {
  var screen = FocusManager<Text>.new(), rng = random.new(seed)
  rows = 2 + rng.below(5)
  screen.add("search", rect: tile(rng.below(4), 0))

  // Each section is listed with its last row.
  var sections = List<(Text, Int)>()
  for row in 1..=rows {
    sections.retain(((_, last)) => last >= row)
    for level in 0..rng.below(4) {
      (parent, limit) = (sections.last()?.0, sections.last()?.1 else rows)
      last = row + rng.below(limit - row + 1)
      rect = Rect { ..tile(0, row), width: 780, height: (last - row) * 120 + 100 }
      id = "section {row} {level}"
      screen.add_group(id, parent, rect: if rng.chance(0.8) { rect } else { none })
      sections.push((id, last))
    }

    screen.add_group("row {row}", sections.last()?.0, rect: Rect { ..tile(0, row), width: 780 })
    for column in 0..=rng.below(4) {
      screen.add("{row} {column}", parent: "row {row}", rect: tile(column, row))
    }
  }

  for row in 1..=rows {
    expect screen.steer(:down) and screen.has_focus_within("row {row}")
  }
}

test "an item that ties with a group meets what's in that group" {
  (inner, expected) = each((tile(1, 0), "inner"), (tile(2, 0), "bare"), (tile(3, 0), "bare"))
  var screen = FocusManager<Text>.new()
  screen.add("from", rect: tile(0, 0))
  screen.add("bare", rect: tile(2, 0))
  screen.add_group("group", rect: tile(2, 0))
  screen.add("inner", parent: "group", rect: inner)
  expect_move(edit screen, :right, expected)
}

// Two rows of keys, with the lower one half a key to the right.
fn keyboard(width: Size, height: Size) -> FocusManager<Text> {
  var screen = FocusManager<Text>.new()
  for row, keys in [["Q", "W", "E", "R"], ["A", "S", "D", "F"]] {
    for column, key in keys {
      screen.add(key, rect: Rect { x: column * 4 + row * 2, y: row * 2, width, height })
    }
  }

  screen
}

test "Right zigzags between staggered rows that share a border" {
  var screen = keyboard(width: 5, height: 3)
  for key in ["A", "W", "S", "E"] { expect_move(edit screen, :right, key) }
}

test "Right keeps to one of two staggered rows that share no border" {
  var screen = keyboard(width: 4, height: 2)
  for key in ["W", "E", "R"] { expect_move(edit screen, :right, key) }
  expect_no_move(edit screen, :right)
}

test "no arrow goes from a card to a button within its rectangle, though Tab does" {
  var screen = FocusManager<Text>.new()
  screen.add("card", rect: Rect { x: 0, y: 0, width: 180, height: 100 })
  screen.add("button", parent: "card", rect: Rect { x: 140, y: 60, width: 30, height: 30 })
  expect screen.focused() == "card"
  for direction in Direction.all { expect_no_move(edit screen, direction) }
  expect screen.tab_forward() and screen.focused() == "button"

  // README.md's way round is to end the card short of the button.
  screen.set_rect("card", Rect { x: 0, y: 0, width: 180, height: 60 })
  expect_move(edit screen, :up, "card")
  expect_move(edit screen, :down, "button")
}
