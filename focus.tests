import ./tests/forms { form, open_dialog }

test "the first eligible item takes the focus" {
  var form = FocusManager<Text>.new()
  form.add_group("hidden", is_enabled: false)
  form.add("secret", parent: "hidden")
  form.add("off", is_enabled: false)
  expect form.focused() is none
  form.add("name")
  form.add("title", before: "name")
  expect form.focused() == "name"
}

test "only an eligible item can be given the focus" {
  var form = form()
  expect form.focus("list") and form.focused() == "row 1" and form.has_focus_within("list")
  expect form.focus("save") and not form.has_focus_within("list")
  form.set_enabled("list", false)
  expect not form.focus("list") and not form.focus("row 2")
  expect form.focus("typo") fails :unknown_item
  expect form.focused() == "save"
}

test "a lost focus goes to the next sibling, then the one before, and then out of the group" {
  var form = form()
  form.focus("row 2")
  is_removed = each(true, false)
  for (lost, next) in [("row 2", "row 3"), ("row 3", "row 1"), ("row 1", "save")] {
    if is_removed { form.remove(lost) } else { form.set_enabled(lost, false) }
    expect form.focused() == next
  }
}

test "a lost focus enters an unvisited group at its near end" {
  (lost, next) = each(("name", "row 1"), ("save", "row 3"))
  var form = form()
  form.focus(lost)
  form.remove(lost)
  expect form.focused() == next
}

test "a lost focus enters a visited group where it left off" {
  var form = form()
  form.focus("row 2")
  form.focus("save")
  form.remove("save")
  expect form.focused() == "row 2"
}

test "a lost focus resumes the outermost group that it enters" {
  var form = form()
  form.add_group("tools", parent: "list")
  for tool in ["cut", "paste"] { form.add(tool, parent: "tools") }
  for id in ["cut", "row 2", "save"] { form.focus(id) }
  form.remove("save")
  expect form.focused() == "row 2"
}

test "a lost focus resumes an item that has children, as it would a group" {
  var form = form()
  for id in ["first", "second"] { form.add(id, parent: "save") }
  form.add("last")
  for id in ["first", "save", "last"] { form.focus(id) }
  expect form.remembered("save") == "first"
  form.remove("last")
  expect form.focused() == "first"
}

test "an item takes over from its only child" {
  var form = form()
  form.add("detail", parent: "row 2")
  form.focus("detail")
  form.remove("detail")
  expect form.focused() == "row 2"
}

test "the focus is nowhere while nothing is eligible, and then comes back" {
  var form = form()
  form.set_enabled("row 1", false)
  form.set_enabled("list", false)
  form.remove("name")
  form.remove("save")
  expect form.focused() is none
  form.set_enabled("list", true)
  expect form.focused() == "row 2"
}

test "a new tab position reorders the items, and leaves the focus alone" {
  var form = form()
  form.set_tab_position("save", 1)
  expect form.tab_order() == ["save", "name", "row 1", "row 2", "row 3"]
  expect form.focused() == "name"
}

test "tabbing goes round every eligible item, and backward retraces it" {
  var form = form()
  form.set_enabled("row 2", false)
  for id in ["row 1", "row 3", "save", "name"] {
    expect form.tab_forward() and form.focused() == id
  }

  for id in ["save", "row 3", "row 1", "name"] {
    expect form.tab_backward() and form.focused() == id
  }
}

test "without wrapping, tabbing stops at both ends" {
  var form = form()
  form.set_wraps(false)
  expect not form.tab_backward() and form.focused() == "name"
  expect form.focus_last() and not form.tab_forward() and form.focused() == "save"
  expect form.focus_first() and form.focused() == "name"
}

test "the first and last items are those of the tab order, however deep they are" {
  var form = form()
  form.set_tab_position("list", 1)
  form.add("hint", parent: "save")
  expect form.focus_first() and form.focused() == "row 1" and not form.focus_first()
  expect form.focus_last() and form.focused() == "hint" and not form.focus_last()
  form.open_trap("list")
  expect form.focus_last() and form.focused() == "row 3"
}

test "tabbing has nowhere to go with one item or none" {
  var form = FocusManager<Text>.new(wraps: each(true, false))
  expect not form.tab_forward() and not form.tab_backward() and not form.focus_last()
  form.add("only")
  expect not form.tab_forward() and not form.tab_backward() and form.focused() == "only"
}

test "every group around an item remembers it" {
  var form = form()
  form.add_group("tools", parent: "list")
  form.add("cut", parent: "tools")
  form.add("paste", parent: "tools")
  form.focus("paste")
  form.focus("name")
  expect form.focus("list") and form.focused() == "paste"
  form.focus("row 2")
  expect form.remembered("list") == "row 2" and form.remembered("tools") == "paste"
}

test "tabbing into a group starts at its edge, whatever it remembers" {
  var form = form()
  form.focus("row 2")
  form.focus("name")
  expect form.tab_forward() and form.focused() == "row 1"
}

test "a group's memory outlasts its being disabled" {
  var form = form()
  form.focus("row 3")
  form.set_enabled("list", false)
  form.set_enabled("list", true)
  expect form.focused() == "save" and form.focus("list") and form.focused() == "row 3"
}

test "switching between two pages keeps the place in each" {
  var book = FocusManager<Text>.new()
  for page in ["a", "b"] {
    book.add_group(page)
    for line in 1..=2 { book.add("{page}{line}", parent: page) }
    book.focus("{page}2")
  }

  is_hidden_first = each(true, false)
  for (hidden, shown) in [("b", "a"), ("a", "b"), ("b", "a")] {
    if is_hidden_first { book.set_enabled(hidden, false) }
    book.set_enabled(shown, true)
    book.set_enabled(hidden, false)
    expect book.focused() == "{shown}2"
  }
}

test "a remembered id that now belongs elsewhere is passed over" {
  var form = form()
  form.focus("row 3")
  form.focus("name")
  form.remove("row 3")
  form.add("row 3")
  expect form.focus("list") and form.focused() == "row 1"
}

test "a removed group's memory goes with it" {
  var form = form()
  form.focus("row 3")
  form.remove("list")
  form.add_group("list")
  form.add("row 3", parent: "list")
  expect form.remembered("list") is none
}

test "the focus follows its item into another group, which then remembers it" {
  var form = form()
  form.relocate("name", parent: "list", before: "row 3")
  expect form.focused() == "name" and form.remembered("list") == "name"
  expect form.tab_order() == ["row 1", "row 2", "name", "row 3", "save"]
}

// The tests from here on read private fields, so they can't be in tests/.

test "a refused call changes nothing" {
  var form = form()
  form.open_trap("list")
  before = form
  expect form.open_trap("list") fails :already_trapped
  expect form.open_trap("typo") fails :unknown_item
  expect form.remove("typo") fails :unknown_item
  expect form.set_enabled("typo", true) fails :unknown_item
  expect form.set_tab_position("typo", 1) fails :unknown_item
  expect form.set_rect("typo", none) fails :unknown_item
  expect form.tree == before.tree
    and form.position == before.position
    and form.traps == before.traps
}

test "dialogs that keep replacing each other don't pile up a way back" {
  var form = form()
  open_dialog(edit form, "a")
  for _ in 0..20 {
    for (next, last) in [("b", "a"), ("a", "b")] {
      open_dialog(edit form, next)
      form.remove(last)
    }
  }

  expect form.traps.stack[0].earlier == ["b yes", "a yes", "name"]
}
