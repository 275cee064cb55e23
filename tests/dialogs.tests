import focus { FocusManager }

fn add_list(edit form: FocusManager<Text>, rows: [Int], before: Text? = none) {
  form.add_group("list", parent: "page", before: before)
  for row in rows { form.add("r{row}", parent: "list") }
}

// The group page holds search, the group list with r1 to r5, and done. The focus is on r3.
fn page() -> FocusManager<Text> {
  var form = FocusManager<Text>.new()
  form.add_group("page")
  form.add("search", parent: "page")
  add_list(edit form, [1, 2, 3, 4, 5])
  form.add("done", parent: "page")
  form.focus("r3")
  form
}

fn add_buttons(edit form: FocusManager<Text>, parent: Text) {
  for id in ["delete", "keep"] { form.add(id, parent) }
}

fn add_dialog(edit form: FocusManager<Text>, is_enabled: Bool = true) {
  form.add_group("dialog", is_enabled: is_enabled, start: "keep")
  add_buttons(edit form, "dialog")
}

test "a dialog that's the first thing added opens on its start" {
  var form = FocusManager<Text>.new()
  add_dialog(edit form)
  expect form.focused() == "delete"
  form.open_trap("dialog")
  expect form.focused() == "keep"
}

test "an item that's focused by name keeps the focus when its dialog opens" {
  var form = FocusManager<Text>.new()
  add_dialog(edit form)
  form.focus("delete")
  form.open_trap("dialog")
  expect form.focused() == "delete"
}

test "a dialog over a greyed-out page opens on its start, and gives my place back" {
  var form = page()
  form.set_enabled("page", false)
  form.add_group("dialog", start: "keep")
  form.add_group("buttons", parent: "dialog")
  add_buttons(edit form, "buttons")
  form.open_trap("dialog")
  expect form.focused() == "keep"
  form.set_enabled("page", true)
  form.remove("dialog")
  expect form.focused() == "r3"
}

test "a dialog that's enabled after its trap opens begins on its start" {
  var form = page()
  add_dialog(edit form, is_enabled: false)
  form.open_trap("dialog")
  expect form.focused() is none
  form.set_enabled("dialog", true)
  expect form.focused() == "keep"
}

test "a dialog that's filled after its trap opens begins on the first item added" {
  var form = page()
  form.add_group("dialog", start: "keep")
  form.open_trap("dialog")
  add_buttons(edit form, "dialog")
  expect form.focused() == "delete"
}
