import focus { Direction, Edge, Edges, Entry, FocusManager, Rect }
import ./screens { expect_move, expect_no_move, television, tile }

// Left, right, up and down.
fn edges_of(screen: FocusManager<Text>, id: Text) -> List<Edge<Text>> {
  Direction.all.filter_map(direction => screen.edge(id, direction))
}

test "edges can be given when a thing is added, changed later and read back" {
  var screen = television()
  expect edges_of(screen, each("a", "a1")) == [:leave, :leave, :leave, :leave]
  edges = Edges<Text> { left: :stop, right: :wrap, up: :go_to("ghost") }
  if each(true, false) {
    screen.add("d", edges: edges)
  } else {
    screen.add_group("d", edges: edges)
  }

  expect edges_of(screen, "d") == [:stop, :wrap, :go_to("ghost"), :leave]
  screen.set_edge("d", :left, :leave)
  screen.set_edge("d", :down, :go_to("c"))
  expect edges_of(screen, "d") == [:leave, :wrap, :go_to("ghost"), :go_to("c")]
  expect screen.focused() == "m1"
}

test "setting an edge on an unknown id is refused, and changes nothing" {
  var screen = television()
  expect screen.set_edge("ghost", :left, :stop) fails :unknown_item
  expect screen.edge("ghost", :left) is none and screen.focused() == "m1"
  screen.add("ghost")
  expect screen.edge("ghost", :left) == :leave
}

test "a thing keeps its edges when it's moved, and loses them when it's removed" {
  var screen = television()
  for id in ["b", "b1"] { screen.set_edge(id, :up, :wrap) }
  screen.relocate("b", parent: "menu")
  expect screen.edge("b", :up) == :wrap and screen.edge("b1", :up) == :wrap
  screen.remove("b")
  screen.add_group("b")
  screen.add("b1", parent: "b")
  expect screen.edge("b", :up) == :leave and screen.edge("b1", :up) == :leave
}

test "Stop keeps one arrow in a short shelf, and not the others or Tab" {
  var screen = television()
  screen.focus("b2")
  expect_move(edit screen, :right, "a3")
  screen.set_edge("b", :right, :stop)
  screen.focus("b2")
  expect_no_move(edit screen, :right)
  expect_move(edit screen, :down, "c2")
  screen.focus("b2")
  expect screen.tab_forward() and screen.focused() == "c1"
}

test "Stop doesn't affect an arrow that's coming in, or a lost focus" {
  var screen = television()
  for direction in Direction.all { screen.set_edge("b", direction, :stop) }
  screen.focus("a1")
  expect_move(edit screen, :down, "b1")
  screen.set_enabled("b", false)
  expect screen.focused() == "c1"
}

test "an arrow looks within an edge's owner first, even if a better item is outside" {
  var screen = television()
  screen.relocate("c4", parent: "b")
  screen.add("beside", rect: tile(3, 1))
  screen.set_edge("b", :right, each(:stop, :wrap))
  screen.focus("b2")
  expect_move(edit screen, :right, "c4")
}

test "Wrap goes round a shelf, past what's disabled" {
  var screen = television()
  for direction in [Direction.left, :right] { screen.set_edge("a", direction, :wrap) }
  screen.focus("a4")
  expect_move(edit screen, :right, "a1")
  expect_move(edit screen, :left, "a4")
  screen.set_enabled("a1", false)
  expect_move(edit screen, :right, "a2")
  for id in ["a3", "a4"] { screen.set_enabled(id, false) }
  expect_no_move(edit screen, :right)
  expect_no_move(edit screen, :left)
}

test "Wrap resumes the group that it comes into" {
  var screen = television()
  screen.set_edge("page", :down, :wrap)
  for id in ["a3", "c1"] { screen.focus(id) }
  expect_move(edit screen, :down, "a3")
  screen.set_enabled("a", false)
  screen.focus("c1")
  expect_move(edit screen, :down, "b1")
}

test "Wrap stays on an item that's alone in its column, unless a group's rectangle is in line" {
  var screen = television()
  screen.set_edge("page", :down, :wrap)
  screen.remove("a")
  screen.focus("c4")
  expect_no_move(edit screen, :down)
  screen.set_rect("b", Rect { ..tile(1, 1), width: 780 })
  expect_move(edit screen, :down, "b2")
}

test "Wrap stays on an item that has no rectangle" {
  var screen = television()
  screen.set_edge("a", :right, :wrap)
  screen.focus("a4")
  screen.set_rect("a4", none)
  expect_no_move(edit screen, :right)
}

test "Wrap reaches from one end of Int's range to the other" {
  var screen = television()
  screen.set_edge("a", :right, :wrap)
  screen.set_rect("a2", Rect { ..tile(0, 0), x: Int.min_value() })
  screen.set_rect("a3", Rect { ..tile(0, 0), x: Int.max_value() })
  screen.focus("a3")
  expect_move(edit screen, :right, "a2")
}

test "the active trap's own edges count, and those outside it don't" {
  var screen = television()
  screen.set_edge("page", :right, :wrap)
  screen.set_edge("b", :left, :go_to("menu"))
  screen.focus("b1")
  screen.open_trap("b")
  expect_no_move(edit screen, :left)
  expect_move(edit screen, :right, "b2")
  expect_no_move(edit screen, :right)
  screen.set_edge("b", :right, :wrap)
  expect_move(edit screen, :right, "b1")
}

test "Go to a group resumes it, whatever the direction or its entry" {
  var screen = television()
  screen.set_edge("menu", :right, :go_to("page"))
  screen.set_edge("menu", :down, :stop)
  for id in ["c1", "m2"] { screen.focus(id) }
  expect_move(edit screen, :down, "m3")
  expect_no_move(edit screen, :down)
  expect_move(edit screen, :right, "c1")

  screen.add_group("tools", entry: :nearest)
  for column in 5..=6 {
    screen.add("t{column}", parent: "tools", rect: tile(column, 2))
  }

  screen.set_edge("c", :left, :go_to("tools"))
  for id in ["t6", "c2"] { screen.focus(id) }
  expect_move(edit screen, :left, "c1")
  expect_move(edit screen, :left, "t6")
  expect screen.remembered("c") == "c1"
}

test "Go to a group that remembers nothing eligible resumes an inner group" {
  var screen = television()
  for id in ["a3", "c1", "m1"] { screen.focus(id) }
  screen.remove("c1")
  screen.set_edge("menu", :right, :go_to("page"))
  expect_move(edit screen, :right, "a3")
}

test "Go to needs no rectangles, and counts whenever its id is there" {
  var screen = television()
  screen.set_edge("a", :up, :go_to("search"))
  screen.focus("a2")
  expect_no_move(edit screen, :up)
  screen.add("search")
  expect_move(edit screen, :up, "search")
  screen.set_edge("search", :down, :go_to("page"))
  expect_move(edit screen, :down, "a2")
  screen.remove("search")
  screen.add("search")
  expect_move(edit screen, :up, "search")
  expect_no_move(edit screen, :down)
}

test "Go to counts as Leave if it would get out past a Stop or a Wrap" {
  var screen = television()
  screen.set_edge("b2", :right, :go_to(each("m1", "menu")))
  screen.set_edge("page", :right, each(:stop, :wrap))
  screen.focus("b2")
  expect_move(edit screen, :right, "a3")
  screen.set_edge("page", :right, :leave)
  screen.focus("b2")
  expect_move(edit screen, :right, "m1")
}

test "a Go to that can't be focused hands the arrow on to the next edge outward" {
  var screen = television()
  screen.set_edge("b", :right, :go_to("menu"))
  screen.set_edge("page", :right, :go_to("c1"))
  screen.focus("b2")
  screen.set_edge("b2", :right, :go_to("m2"))
  match each(0..4) {
    0 => screen.remove("menu")
    1 => screen.set_enabled("menu", false)
    2 => for id in ["m1", "m2", "m3"] { screen.set_enabled(id, false) }
    else => screen.open_trap("page")
  }

  expect_move(edit screen, :right, "a3")
  expect_move(edit screen, :right, "a4")
  expect_move(edit screen, :right, "c1")
}

test "only a Go to that counts has the arrow look within its owner first" {
  (to, expected) = each(("m1", "c4"), ("ghost", "beside"))
  var screen = television()
  screen.relocate("c4", parent: "b")
  screen.add("beside", rect: tile(3, 1))
  screen.set_edge("b", :right, :go_to(to))
  screen.focus("b2")
  expect_move(edit screen, :right, expected)
}

test "a Go to that counts as Leave lets the arrow out, though an item within lies that way" {
  var screen = television()
  screen.set_edge("page", :left, :go_to("ghost"))
  screen.set_enabled("b1", false)
  screen.focus("b2")
  expect_move(edit screen, :left, "m1")
}

test "Go to the focused item or a group around it stays, even if that reaches past a Stop" {
  var screen = television()
  screen.set_edge("b2", :right, :go_to(each("b2", "b", "page")))
  screen.set_edge("b", :right, each(:leave, :stop, :wrap))
  screen.focus("b2")
  expect_no_move(edit screen, :right)
}

test "Go to an item that holds the focus lands on that item, unless that's past a Wrap" {
  (edge, expected) = each((Edge<Text>.leave, "m1"), (Edge<Text>.wrap, "b1"))
  var screen = television()
  screen.relocate("b", parent: "m1")
  screen.set_edge("b2", :right, :go_to("m1"))
  screen.set_edge("b", :right, edge)
  screen.focus("b2")
  expect_move(edit screen, :right, expected)
}

test "a menu in sections that wraps resumes each one, unless their entry is nearest" {
  (entry, stops) = each<(Entry, List<Int>)>(
    (:remembered, [2, 3, 4, 5, 6, 3, 6]),
    (:nearest, [2, 3, 4, 5, 6, 1, 2]),
  )
  var screen = FocusManager<Text>.new()
  screen.add_group("menu", edges: Edges { down: :wrap })
  for section in ["top", "bottom"] { screen.add_group(section, parent: "menu", entry: entry) }
  for n in 1..=6 {
    rect = Rect { x: 0, y: (n - 1) * 60, width: 150, height: 50 }
    screen.add("m{n}", parent: if n <= 3 { "top" } else { "bottom" }, rect: rect)
  }

  for n in stops { expect_move(edit screen, :down, "m{n}") }
}
