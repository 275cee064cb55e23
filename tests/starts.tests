import ./helpers { television }

test "a start can be given when a group is added, changed, cleared and read back" {
  var screen = television()
  expect screen.start(each("a", "a1", "ghost")) is none
  screen.add_group("dialog", start: "keep")
  expect screen.start("dialog") == "keep"
  screen.set_start("dialog", "delete")
  expect screen.start("dialog") == "delete"
  screen.set_start("dialog", none)
  expect screen.start("dialog") is none
}

test "naming, changing or clearing a start doesn't move the focus" {
  (group, first, second) = each(("menu", "m2", "m3"), ("page", "c2", "a3"))
  var screen = television()
  for start in [some(first), some(second), none] {
    screen.set_start(group, start)
    expect screen.focused() == "m1"
  }
}

test "setting a start on an item or an unknown id is refused" {
  var screen = television()
  start: Text? = each(some("a2"), none)
  expect screen.set_start("a1", start) fails :not_a_group
  expect screen.set_start("ghost", start) fails :unknown_item
  screen.add_group("ghost")
  expect screen.start("a1") is none and screen.start("ghost") is none
}

test "a group keeps its start when it's moved, and loses it when it's removed" {
  var screen = television()
  screen.set_start("b", "b2")
  screen.relocate("b", parent: "menu")
  expect screen.start("b") == "b2"
  screen.remove(each("b", "menu"))
  screen.add_group("b")
  expect screen.start("b") is none
}
