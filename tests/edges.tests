import focus { Direction, Edge, Edges, FocusManager, Rect }

fn tile(column: Int, row: Int) -> Rect {
  Rect { x: column * 200, y: row * 120, width: 180, height: 100 }
}

// The group menu is beside the group page, which holds the groups a, b and c:
//   m1   a1 a2 a3 a4
//   m2
//   m3   b1 b2
//
//        c1 c2 c3 c4
fn television() -> FocusManager<Text> {
  var screen = FocusManager<Text>.new()
  screen.add_group("menu")
  for row in 0..3 {
    screen.add("m{row + 1}", parent: "menu", rect: Rect {
      x: 0,
      y: row * 60,
      width: 150,
      height: 50,
    })
  }

  screen.add_group("page")
  for row, (shelf, count) in [("a", 4), ("b", 2), ("c", 4)] {
    screen.add_group(shelf, parent: "page")
    for column in 1..=count {
      screen.add("{shelf}{column}", parent: shelf, rect: tile(column, row))
    }
  }

  screen
}

// Left, right, up and down.
fn edges_of(screen: FocusManager<Text>, id: Text) -> List<Edge<Text>> {
  Direction.all.filter_map(direction => screen.edge(id, direction))
}

test "edges can be given when a thing is added, changed later and read back" {
  var screen = television()
  expect edges_of(screen, each("a", "a1")) == [:leave, :leave, :leave, :leave]
  edges = Edges<Text> { left: :stop, right: :wrap, up: :go_to("ghost") }
  if each(true, false) {
    screen.add("d", edges: edges)
  } else {
    screen.add_group("d", edges: edges)
  }

  expect edges_of(screen, "d") == [:stop, :wrap, :go_to("ghost"), :leave]
  screen.set_edge("d", :left, :leave)
  screen.set_edge("d", :down, :go_to("c"))
  expect edges_of(screen, "d") == [:leave, :wrap, :go_to("ghost"), :go_to("c")]
  expect screen.focused() == "m1"
}

test "setting an edge on an unknown id is refused, and changes nothing" {
  var screen = television()
  expect screen.set_edge("ghost", :left, :stop) fails :unknown_item
  expect screen.edge("ghost", :left) is none and screen.focused() == "m1"
  screen.add("ghost")
  expect screen.edge("ghost", :left) == :leave
}

test "a thing keeps its edges when it's moved, and loses them when it's removed" {
  var screen = television()
  for id in ["b", "b1"] { screen.set_edge(id, :up, :wrap) }
  screen.relocate("b", parent: "menu")
  expect screen.edge("b", :up) == :wrap and screen.edge("b1", :up) == :wrap
  screen.remove("b")
  screen.add_group("b")
  screen.add("b1", parent: "b")
  expect screen.edge("b", :up) == :leave and screen.edge("b1", :up) == :leave
}
