// Moves in tab order.

import focus { FocusManager }
import ./forms { form }

test "a new tab position reorders the items, and leaves the focus alone" {
  var form = form()
  form.set_tab_position("save", 1)
  expect form.tab_order() == ["save", "name", "row 1", "row 2", "row 3"]
  expect form.focused() == "name"
}

test "tabbing goes round every eligible item, and backward retraces it" {
  var form = form()
  form.set_enabled("row 2", false)
  for id in ["row 1", "row 3", "save", "name"] {
    expect form.tab_forward() and form.focused() == id
  }

  for id in ["save", "row 3", "row 1", "name"] {
    expect form.tab_backward() and form.focused() == id
  }
}

test "without wrapping, tabbing stops at both ends" {
  var form = form()
  form.set_wraps(false)
  expect not form.tab_backward() and form.focused() == "name"
  expect form.focus_last() and not form.tab_forward() and form.focused() == "save"
  expect form.focus_first() and form.focused() == "name"
}

test "the first and last items are those of the tab order, however deep they are" {
  var form = form()
  form.set_tab_position("list", 1)
  form.add("hint", parent: "save")
  expect form.focus_first() and form.focused() == "row 1" and not form.focus_first()
  expect form.focus_last() and form.focused() == "hint" and not form.focus_last()
  form.open_trap("list")
  expect form.focus_last() and form.focused() == "row 3"
}

test "tabbing has nowhere to go with one item or none" {
  var form = FocusManager<Text>.new(wraps: each(true, false))
  expect not form.tab_forward() and not form.tab_backward() and not form.focus_last()
  form.add("only")
  expect not form.tab_forward() and not form.tab_backward() and form.focused() == "only"
}
