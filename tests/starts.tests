import focus { FocusManager }
import ./screens { expect_move, television, tile }

test "a start can be given when a group is added, changed, cleared and read back" {
  var screen = television()
  expect screen.start(each("a", "a1", "ghost")) is none
  screen.add_group("dialog", start: "keep")
  expect screen.start("dialog") == "keep"
  screen.set_start("dialog", "delete")
  expect screen.start("dialog") == "delete"
  screen.set_start("dialog", none)
  expect screen.start("dialog") is none
}

test "naming, changing or clearing a start doesn't move the focus" {
  (group, first, second) = each(("menu", "m2", "m3"), ("page", "c2", "a3"))
  var screen = television()
  for start in [some(first), some(second), none] {
    screen.set_start(group, start)
    expect screen.focused() == "m1"
  }
}

test "setting a start on an item or an unknown id is refused" {
  var screen = television()
  start: Text? = each(some("a2"), none)
  expect screen.set_start("a1", start) fails :not_a_group
  expect screen.set_start("ghost", start) fails :unknown_item
  screen.add_group("ghost")
  expect screen.start("a1") is none and screen.start("ghost") is none
}

test "a group keeps its start when it's moved, and loses it when it's removed" {
  var screen = television()
  screen.set_start("b", "b2")
  screen.relocate("b", parent: "menu")
  expect screen.start("b") == "b2"
  screen.remove(each("b", "menu"))
  screen.add_group("b")
  expect screen.start("b") is none
}

test "a dialog opens on its start, which needn't be there when it's named" {
  var screen = television()
  screen.add_group("dialog", start: "keep")
  for id in ["delete", "keep"] { screen.add(id, parent: "dialog") }
  screen.open_trap("dialog")
  expect screen.focused() == "keep"
  screen.remove("dialog")
  expect screen.focused() == "m1"
}

// From the menu, tries each way of asking for a group by name.
fn expect_entry(screen: FocusManager<Text>, group: Text, to: Text) {
  var focusing = copy screen, trapping = copy screen, steering = copy screen
  expect focusing.focus(group) and focusing.focused() == to
  trapping.open_trap(group)
  expect trapping.focused() == to
  steering.set_edge("menu", :right, :go_to(group))
  expect_move(edit steering, :right, to)
}

test "the outermost start decides, and an inner one once that's cleared" {
  var screen = television()
  screen.set_start("a", "a3")
  screen.set_start("c", each(none, some("c4")))
  screen.set_start("page", "c2")
  expect screen.focused() == "m1"
  expect_entry(screen, "page", "c2")
  screen.set_start("page", none)
  expect screen.start("page") is none
  expect_entry(screen, "page", "a3")
}

test "asking for a group ignores the starts of those around it" {
  var screen = television()
  screen.set_start("page", each("a2", "c2"))
  expect_entry(screen, "c", "c1")
  screen.set_start("c", "c3")
  expect_entry(screen, "c", "c3")
}

test "a start that's disabled or outside its group doesn't count" {
  var screen = television()
  screen.set_start("c", "c3")
  screen.set_enabled("c3", false)
  expect screen.focus("c") and screen.focused() == "c1"
  screen.set_start("b", "a2")
  expect screen.focus("b") and screen.focused() == "b1"
}

test "a start doesn't count if it's a group, or is only within the group that was asked for" {
  (group, start) = each(("page", "page"), ("page", "c"), ("a", "c2"))
  var screen = television()
  screen.set_start(group, start)
  expect_entry(screen, "page", "a1")
}

test "a start can't reach into another group, even under an outer group with a start" {
  var screen = television()
  screen.set_start("page", "ghost")
  screen.set_start("a", "c2")
  expect_entry(screen, "page", "a1")
  expect_move(edit screen, :right, "a1")
}

test "a start counts again when its item comes back" {
  var screen = television()
  screen.set_start("page", "c2")
  match each(0..3) {
    0 => screen.remove("c2")
    1 => screen.set_enabled("c", false)
    else => screen.relocate("c", parent: none)
  }

  expect screen.start("page") == "c2"
  expect_entry(screen, "page", "a1")
  if not screen.has("c2") { screen.add("c2", parent: "c") }
  screen.set_enabled("c", true)
  screen.relocate("c", parent: "page")
  expect_entry(screen, "page", "c2")
}

test "a group's memory outranks its start, for as long as that item is eligible" {
  var screen = television()
  screen.set_start("c", "c3")
  for id in ["c2", "m1"] { screen.focus(id) }
  expect_entry(screen, "c", "c2")
  screen.set_enabled("c2", false)
  expect_entry(screen, "c", "c3")
}

test "an inner group's memory only outranks a start that's inside it" {
  (visited, expected) = each(("c4", "c4"), ("a3", "c2"))
  var screen = television()
  screen.set_start("page", "c2")
  for id in [visited, "b1", "m1"] { screen.focus(id) }
  screen.remove("b1")
  expect_entry(screen, "page", expected)
}

test "what an item remembers doesn't outrank a start among its children" {
  var screen = television()
  for id in ["a3", "a4"] { screen.relocate(id, parent: "a2") }
  screen.set_start("a", "a3")
  for id in ["a4", "a1", "m1"] { screen.focus(id) }
  screen.remove("a1")
  expect_entry(screen, "a", "a3")
}

test "Tab and a lost focus ignore starts" {
  var screen = television()
  screen.set_start("b", "b2")
  screen.set_start("c", "c3")
  screen.focus("a4")
  expect screen.tab_forward() and screen.focused() == "b1"
  if each(true, false) { screen.set_enabled("b", false) } else { screen.remove("b") }
  expect screen.focused() == "c1"
}

test "going to the first or last item ignores starts" {
  var screen = television()
  screen.relocate("menu", parent: "page", before: "b")
  screen.set_start("a", "a3")
  screen.set_start("c", "c2")
  expect screen.focus_first() and screen.focused() == "a1"
  expect screen.focus_last() and screen.focused() == "c4"
}

test "a focus that was nowhere heeds starts, and closing a trap doesn't" {
  var screen = television()
  screen.set_start("a", "a3")
  screen.set_start("c", "c3")
  screen.set_enabled("c", false)
  screen.open_trap("c")
  screen.set_enabled("c", true)
  expect screen.focused() == "c3"
  screen.relocate("c", parent: none)
  screen.remove("menu")
  screen.close_trap("c")
  expect screen.focused() == "a1"
}

test "an arrow comes in on the start, and after that on what the group remembers" {
  var screen = television()
  screen.set_start("c", "c3")
  screen.focus("b1")
  expect_move(edit screen, :down, "c3")
  expect_move(edit screen, :left, "c2")
  expect_move(edit screen, :up, "b1")
  expect_move(edit screen, :down, "c2")
}

test "an arrow passes over a start with no rectangle or the wrong way, and a Go to doesn't" {
  (rect, expected) = each((some(tile(2, 2)), "c2"), (none, "a3"), (some(tile(-1, 2)), "a3"))
  var screen = television()
  screen.set_start("a", "a3")
  screen.set_start("page", "c2")
  screen.set_rect("c2", rect)
  expect_entry(screen, "page", "c2")
  expect_move(edit screen, :right, expected)
}

test "the entry nearest turns off a group's own start, and only for an arrow" {
  var screen = television()
  screen.add_group("frame", entry: :nearest, start: "c2")
  screen.relocate("page", parent: "frame")
  inner = each(none, some("a3"))
  screen.set_start("a", inner)
  expect_entry(screen, "frame", "c2")
  expect_move(edit screen, :right, inner else "a1")
}

test "an arrow that a start sends into an inner group resumes it, if that item lies its way" {
  (rect, expected) = each((tile(4, 2), "c4"), (tile(-1, 2), "c2"))
  var screen = television()
  screen.set_start("page", "c2")
  screen.set_rect("c4", rect)
  for id in ["a3", "c4", "b1", "m1"] { screen.focus(id) }
  screen.remove("b1")
  expect_move(edit screen, :right, expected)
}

test "a remembered item that an arrow can't reach still turns off the start" {
  var screen = television()
  screen.set_start("c", "c3")
  for id in ["c4", "b1"] { screen.focus(id) }
  screen.set_rect("c4", each(none, some(tile(5, 0))))
  expect_move(edit screen, :down, "c1")
}

test "a Wrap lands on the start of a group that it comes into, and not of its owner" {
  var screen = television()
  screen.set_edge("page", :down, :wrap)
  screen.set_start("page", "b2")
  screen.set_start("a", "a3")
  screen.focus("c1")
  expect_move(edit screen, :down, "a3")
}
