// A name field, a list of three rows, and a save button.
fn form() -> FocusManager<Text> {
  var form = FocusManager<Text>.new()
  form.add("name")
  form.add_group("list")
  for row in ["row 1", "row 2", "row 3"] { form.add(row, parent: "list") }
  form.add("save")
  form
}

test "the first eligible item takes the focus" {
  var form = FocusManager<Text>.new()
  form.add_group("hidden", is_enabled: false)
  form.add("secret", parent: "hidden")
  form.add("off", is_enabled: false)
  expect form.focused() is none
  form.add("name")
  form.add("title", before: "name")
  expect form.focused() == "name"
}

test "only an eligible item can be given the focus" {
  var form = form()
  expect form.focus("list") and form.focused() == "row 1" and form.has_focus_within("list")
  expect form.focus("save") and not form.has_focus_within("list")
  form.set_enabled("list", false)
  expect not form.focus("list") and not form.focus("row 2")
  expect form.focus("typo") fails :unknown_item
  expect form.focused() == "save"
}

test "a lost focus goes to the next sibling, then the one before, and then out of the group" {
  var form = form()
  form.focus("row 2")
  is_removed = each(true, false)
  for (lost, next) in [("row 2", "row 3"), ("row 3", "row 1"), ("row 1", "save")] {
    if is_removed { form.remove(lost) } else { form.set_enabled(lost, false) }
    expect form.focused() == next
  }
}

test "a lost focus enters a neighboring group at its near end" {
  var form = form()
  form.remove("name")
  expect form.focused() == "row 1"
  form.focus("save")
  form.remove("save")
  expect form.focused() == "row 3"
}

test "an item takes over from its only child" {
  var form = form()
  form.add("detail", parent: "row 2")
  form.focus("detail")
  form.remove("detail")
  expect form.focused() == "row 2"
}

test "the focus is nowhere while nothing is eligible, and then comes back" {
  var form = form()
  form.set_enabled("row 1", false)
  form.set_enabled("list", false)
  form.remove("name")
  form.remove("save")
  expect form.focused() is none
  form.set_enabled("list", true)
  expect form.focused() == "row 2"
}

test "a new tab position reorders the items, and leaves the focus alone" {
  var form = form()
  form.set_tab_position("save", 1)
  expect form.tab_order() == ["save", "name", "row 1", "row 2", "row 3"]
  expect form.focused() == "name"
}

test "tabbing goes round every eligible item, and backward retraces it" {
  var form = form()
  form.set_enabled("row 2", false)
  for id in ["row 1", "row 3", "save", "name"] {
    expect form.tab_forward() and form.focused() == id
  }

  for id in ["save", "row 3", "row 1", "name"] {
    expect form.tab_backward() and form.focused() == id
  }
}

test "without wrapping, tabbing stops at both ends" {
  var form = form()
  form.wraps = false
  expect not form.tab_backward() and form.focused() == "name"
  expect form.focus_last() and not form.tab_forward() and form.focused() == "save"
  expect form.focus_first() and form.focused() == "name"
}

test "tabbing has nowhere to go with one item or none" {
  var form = FocusManager<Text>.new(wraps: each(true, false))
  expect not form.tab_forward() and not form.tab_backward() and not form.focus_last()
  form.add("only")
  expect not form.tab_forward() and not form.tab_backward() and form.focused() == "only"
}

test "every group around an item remembers it" {
  var form = form()
  form.add_group("tools", parent: "list")
  form.add("cut", parent: "tools")
  form.add("paste", parent: "tools")
  form.focus("paste")
  form.focus("name")
  expect form.focus("list") and form.focused() == "paste"
  form.focus("row 2")
  expect form.remembered("list") == "row 2" and form.remembered("tools") == "paste"
}

test "tabbing into a group starts at its edge, whatever it remembers" {
  var form = form()
  form.focus("row 2")
  form.focus("name")
  expect form.tab_forward() and form.focused() == "row 1"
}

test "a group's memory outlasts its being disabled" {
  var form = form()
  form.focus("row 3")
  form.set_enabled("list", false)
  form.set_enabled("list", true)
  expect form.focused() == "save" and form.focus("list") and form.focused() == "row 3"
}

test "a remembered id that now belongs elsewhere is passed over" {
  var form = form()
  form.focus("row 3")
  form.focus("name")
  form.remove("row 3")
  form.add("row 3")
  expect form.focus("list") and form.focused() == "row 1"
}

test "a removed group's memory goes with it" {
  var form = form()
  form.focus("row 3")
  form.remove("list")
  form.add_group("list")
  form.add("row 3", parent: "list")
  expect form.remembered("list") is none
}
