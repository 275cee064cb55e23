// What groups remember.

import focus { FocusManager }
import ./forms { form }

test "every group around an item remembers it" {
  var form = form()
  form.add_group("tools", parent: "list")
  form.add("cut", parent: "tools")
  form.add("paste", parent: "tools")
  form.focus("paste")
  form.focus("name")
  expect form.focus("list") and form.focused() == "paste"
  form.focus("row 2")
  expect form.remembered("list") == "row 2" and form.remembered("tools") == "paste"
}

test "tabbing into a group starts at its edge, whatever it remembers" {
  var form = form()
  form.focus("row 2")
  form.focus("name")
  expect form.tab_forward() and form.focused() == "row 1"
}

test "a group's memory outlasts its being disabled" {
  var form = form()
  form.focus("row 3")
  form.set_enabled("list", false)
  form.set_enabled("list", true)
  expect form.focused() == "save" and form.focus("list") and form.focused() == "row 3"
}

test "switching between two pages keeps the place in each" {
  var book = FocusManager<Text>.new()
  for page in ["a", "b"] {
    book.add_group(page)
    for line in 1..=2 { book.add("{page}{line}", parent: page) }
    book.focus("{page}2")
  }

  is_hidden_first = each(true, false)
  for (hidden, shown) in [("b", "a"), ("a", "b"), ("b", "a")] {
    if is_hidden_first { book.set_enabled(hidden, false) }
    book.set_enabled(shown, true)
    book.set_enabled(hidden, false)
    expect book.focused() == "{shown}2"
  }
}

test "a remembered id that now belongs elsewhere is passed over" {
  var form = form()
  form.focus("row 3")
  form.focus("name")
  form.remove("row 3")
  form.add("row 3")
  expect form.focus("list") and form.focused() == "row 1"
}

test "a removed group's memory goes with it" {
  var form = form()
  form.focus("row 3")
  form.remove("list")
  form.add_group("list")
  form.add("row 3", parent: "list")
  expect form.remembered("list") is none
}

test "the focus follows its item into another group, which then remembers it" {
  var form = form()
  form.relocate("name", parent: "list", before: "row 3")
  expect form.focused() == "name" and form.remembered("list") == "name"
  expect form.tab_order() == ["row 1", "row 2", "name", "row 3", "save"]
}
