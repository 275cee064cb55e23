// How an item gets the focus in the first place. Each other subject has a file in tests/.

import ./tests/forms { form, open_dialog }

test "the first eligible item takes the focus" {
  var form = FocusManager<Text>.new()
  form.add_group("hidden", is_enabled: false)
  form.add("secret", parent: "hidden")
  form.add("off", is_enabled: false)
  expect form.focused() is none
  form.add("name")
  form.add("title", before: "name")
  expect form.focused() == "name"
}

test "only an eligible item can be given the focus" {
  var form = form()
  expect form.focus("list") and form.focused() == "row 1" and form.has_focus_within("list")
  expect form.focus("save") and not form.has_focus_within("list")
  form.set_enabled("list", false)
  expect not form.focus("list") and not form.focus("row 2")
  expect form.focus("typo") fails :unknown_item
  expect form.focused() == "save"
}

// The tests from here on read private fields, so they can't be in tests/.

test "a refused call changes nothing" {
  var form = form()
  form.open_trap("list")
  before = form
  expect form.open_trap("list") fails :already_trapped
  expect form.open_trap("typo") fails :unknown_item
  expect form.remove("typo") fails :unknown_item
  expect form.set_enabled("typo", true) fails :unknown_item
  expect form.set_tab_position("typo", 1) fails :unknown_item
  expect form.set_rect("typo", none) fails :unknown_item
  expect form.tree == before.tree
    and form.position == before.position
    and form.traps == before.traps
}

test "dialogs that keep replacing each other don't pile up a way back" {
  var form = form()
  open_dialog(edit form, "a")
  for _ in 0..20 {
    for (next, last) in [("b", "a"), ("a", "b")] {
      open_dialog(edit form, next)
      form.remove(last)
    }
  }

  expect form.traps.stack[0].earlier == ["b yes", "a yes", "name"]
}
