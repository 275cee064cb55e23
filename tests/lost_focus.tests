// Where the focus goes when its item is removed or disabled.

import ./forms { form }

test "a lost focus goes to the next sibling, then the one before, and then out of the group" {
  var form = form()
  form.focus("row 2")
  is_removed = each(true, false)
  for (lost, next) in [("row 2", "row 3"), ("row 3", "row 1"), ("row 1", "save")] {
    if is_removed { form.remove(lost) } else { form.set_enabled(lost, false) }
    expect form.focused() == next
  }
}

test "a lost focus enters an unvisited group at its near end" {
  (lost, next) = each(("name", "row 1"), ("save", "row 3"))
  var form = form()
  form.focus(lost)
  form.remove(lost)
  expect form.focused() == next
}

test "a lost focus enters a visited group where it left off" {
  var form = form()
  form.focus("row 2")
  form.focus("save")
  form.remove("save")
  expect form.focused() == "row 2"
}

test "a lost focus resumes the outermost group that it enters" {
  var form = form()
  form.add_group("tools", parent: "list")
  for tool in ["cut", "paste"] { form.add(tool, parent: "tools") }
  for id in ["cut", "row 2", "save"] { form.focus(id) }
  form.remove("save")
  expect form.focused() == "row 2"
}

test "a lost focus resumes an item that has children, as it would a group" {
  var form = form()
  for id in ["first", "second"] { form.add(id, parent: "save") }
  form.add("last")
  for id in ["first", "save", "last"] { form.focus(id) }
  expect form.remembered("save") == "first"
  form.remove("last")
  expect form.focused() == "first"
}

test "an item takes over from its only child" {
  var form = form()
  form.add("detail", parent: "row 2")
  form.focus("detail")
  form.remove("detail")
  expect form.focused() == "row 2"
}

test "the focus is nowhere while nothing is eligible, and then comes back" {
  var form = form()
  form.set_enabled("row 1", false)
  form.set_enabled("list", false)
  form.remove("name")
  form.remove("save")
  expect form.focused() is none
  form.set_enabled("list", true)
  expect form.focused() == "row 2"
}
