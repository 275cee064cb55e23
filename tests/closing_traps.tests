// Where the focus goes back to as a trap closes, whatever happened behind it.

import focus { FocusManager }
import random
import ./forms {
  add_dialog, add_list, dialog_over_page, draw_item, draw_parts, fill, form, open_dialog, page,
}

test "nested traps unwind one at a time" {
  var form = form()
  open_dialog(edit form, "ask")
  form.focus("ask no")
  open_dialog(edit form, "sure")
  expect form.close_trap("sure") and form.focused() == "ask no" and form.active_trap() == "ask"
  expect form.close_trap("ask") and form.focused() == "name"
}

test "a dialog that outlives the one below it returns to where that one would have" {
  var form = form()
  form.focus("row 3")
  open_dialog(edit form, "ask")
  open_dialog(edit form, "sure")
  form.remove("ask")
  expect form.focused() == "sure yes"
  form.remove("sure")
  expect form.focused() == "row 3"
}

test "a dialog that outlives the one below it returns to that one's item, though it was rebuilt" {
  var form = form()
  form.focus("row 2")
  open_dialog(edit form, "ask")
  open_dialog(edit form, "sure")
  form.remove("row 2")
  form.add("row 2", parent: "list")
  form.remove("ask")
  form.remove("sure")
  expect form.focused() == "row 2"
}

test "a dialog that outlives two returns to the latest item that's left, whichever closed first" {
  var form = form()
  form.focus("row 2")
  for name in ["ask", "check", "sure"] { open_dialog(edit form, name) }
  for name in each(["ask", "check"], ["check", "ask"]) { form.close_trap(name) }
  form.remove("check")
  is_ask_kept = each(true, false)
  form.set_enabled("ask", is_ask_kept)
  form.remove("sure")
  expect form.focused() == if is_ask_kept { "ask yes" } else { "row 2" }
}

test "removing two traps at once goes back past both" {
  var form = form()
  open_dialog(edit form, "ask")
  form.add("menu", parent: "ask")
  form.open_trap("menu")
  form.remove("ask")
  expect form.focused() == "name" and form.active_trap() is none
}

test "if the earlier item is lost while a dialog is up, the focus returns to its neighbor" {
  var form = form()
  form.focus("row 2")
  open_dialog(edit form, "delete")
  if each(true, false) { form.remove("row 2") } else { form.set_enabled("row 2", false) }
  form.remove("delete")
  expect form.focused() == "row 3"
}

test "a group around a closed dialog doesn't keep the focus in that dialog" {
  var form = form()
  form.focus("row 1")
  form.add("ok", parent: "list")
  form.open_trap("ok")
  form.remove("row 1")
  expect form.close_trap("ok") and form.focused() == "row 2"
}

test "what stands in for an earlier item comes from inside the trap below" {
  var form = form()
  form.add_group("ask", before: "save")
  for id in ["yes", "no", "link"] { form.add(id, parent: "ask", is_enabled: id == "link") }
  form.open_trap("ask")
  open_dialog(edit form, "sure")
  form.remove("link")
  for id in ["yes", "no"] { form.set_enabled(id, true) }

  // If "save" had stood in for the link, these would hand its place on to "no".
  form.remove("save")
  form.remove("sure")
  expect form.focused() == "yes"
}

test "an item that's rebuilt while a dialog is up gets the focus back" {
  var form = form()
  form.focus("row 2")
  open_dialog(edit form, "edit")
  form.remove("row 2")
  form.add("row 2", parent: "list")
  expect form.close_trap("edit") and form.focused() == "row 2"
}

fn remove_while_disabled(edit form: FocusManager<Text>, disabled: Text, ids: [Text]) {
  form.set_enabled(disabled, false)
  for id in ids { form.remove(id) }
  form.set_enabled(disabled, true)
}

test "a row that's deleted behind a greyed-out page hands its place to the next" {
  var form = dialog_over_page()
  remove_while_disabled(edit form, each("page", "list"), ["r3"])
  if each(true, false) { form.remove("dialog") } else { form.close_trap("dialog") }
  expect form.focused() == "r4"
}

test "the place is handed on again as more rows of a greyed-out list are deleted" {
  var form = dialog_over_page()
  remove_while_disabled(edit form, "list", ["r3", "r4", "r5"])
  form.remove("dialog")
  expect form.focused() == "r2"
}

test "a row that's disabled by itself is passed over, behind a greyed-out page too" {
  var form = dialog_over_page()
  form.set_enabled("r4", false)
  remove_while_disabled(edit form, "page", ["r3"])
  if each(false, true) { form.set_enabled("r4", true) }
  form.remove("dialog")
  expect form.focused() == "r5"
}

test "a list that's deleted behind a greyed-out page hands its place to what follows it" {
  var form = dialog_over_page()
  remove_while_disabled(edit form, "page", ["list"])
  expect form.close_trap("dialog") and form.focused() == "done"
}

test "a greyed-out dialog keeps the place under an alert" {
  var form = dialog_over_page()
  for id in ["cancel", "help"] { form.add(id, parent: "dialog") }
  form.focus("cancel")
  form.add_group("alert")
  form.add("seen", parent: "alert")
  form.open_trap("alert")
  remove_while_disabled(edit form, "dialog", ["cancel"])
  form.remove("alert")
  expect form.focused() == "help"
  form.remove("dialog")
  expect form.focused() == "r3"
}

test "a list that's still greyed out when the dialog closes doesn't get the focus later" {
  var form = dialog_over_page()
  form.set_enabled("list", false)
  form.remove("r3")
  form.remove("dialog")
  expect form.focused() == "done"
  form.set_enabled("list", true)
  expect form.focused() == "done"
}

test "a row that's rebuilt behind a greyed-out page wins over its neighbor" {
  var form = dialog_over_page()
  form.set_enabled("page", false)
  form.remove("r3")
  form.add("r3", parent: "list")
  form.set_enabled("page", true)
  form.remove("dialog")
  expect form.focused() == "r3"
}

test "a row that's deleted after its list was rebuilt hands its place to the next" {
  var form = dialog_over_page()
  form.set_enabled("page", each(true, false))
  form.remove("list")
  form.add_group("list", parent: "page", before: "done")
  for row in 1..=5 { form.add("r{row}", parent: "list") }
  form.remove("r3")
  form.set_enabled("page", true)
  form.remove("dialog")
  expect form.focused() == "r4"
}

test "a page that was visited while the dialog was up resumes there, if my row is gone" {
  var form = dialog_over_page()
  form.open_trap("search")
  form.close_trap("search")
  if each(true, false) {
    form.remove("r3")
  } else {
    remove_while_disabled(edit form, "page", ["r3"])
  }

  form.remove("dialog")
  expect form.focused() == "search"
}

test "rebuilding the list after my row is deleted doesn't keep me from its neighbor" {
  var form = dialog_over_page()
  for id in ["r3", "list"] { form.remove(id) }
  add_list(edit form, [1, 2, 4, 5], before: each(none, some("done")))
  form.remove("dialog")
  expect form.focused() == "r4"
}

test "removing each row and adding the others again doesn't keep me from my row's neighbor" {
  var form = dialog_over_page()
  for row in 1..=5 { form.remove("r{row}") }
  for row in [1, 2, 4, 5] { form.add("r{row}", parent: "list") }
  form.remove("dialog")
  expect form.focused() == "r4"
}

test "in a rebuilt list I'm on my row, or else its neighbor, or else beside the old list" {
  (rows, expected) =
    each<(List<Int>, Text)>(([1, 2, 3, 4, 5], "r3"), ([1, 2, 4, 5], "r4"), ([1, 2, 5], "done"))
  var form = dialog_over_page()
  form.remove("list")
  add_list(edit form, rows, before: each(none, some("done")))
  form.remove("dialog")
  expect form.focused() == expected
}

test "however a list is reloaded, I come back where I would have if just my row had gone" (
  seed: u64,
) {
  var plain = page(), rng = random.new(seed)
  plain.focus("search")
  plain.remove("list")
  plain.add_group("list", parent: "page", before: "done")
  parts = draw_parts("list", edit rng)
  fill(edit plain, parts)
  mine = draw_item(parts, edit rng)
  plain.focus(mine)
  ids: List<Text> = parts.map(part => part.id) + ["list"]
  around = ids.filter(id => plain.has_focus_within(id))
  add_dialog(edit plain)
  plain.open_trap("dialog")

  var reloaded = copy plain
  plain.remove(mine)
  reloaded.set_enabled("page", each(true, false))
  reloaded.remove(around[rng.below(around.size)])
  for _ in 0..=rng.below(3) {
    for id in ids {
      if reloaded.has(id) and rng.chance(0.5) { reloaded.remove(id) }
    }

    if not reloaded.has("list") { reloaded.add_group("list", parent: "page") }
    fill(edit reloaded, parts.filter(part => part.id != mine))
  }

  reloaded.set_enabled("page", true)
  plain.remove("dialog")
  if each(true, false) { reloaded.remove("dialog") } else { reloaded.close_trap("dialog") }
  expect reloaded.focused() == plain.focused()
}

test "the neighbor is the one that my row had when it was last removed" {
  var form = dialog_over_page()
  form.remove("list")
  add_list(edit form, [1, 3, 2, 4, 5])
  form.remove("list")
  add_list(edit form, [1, 2, 4, 5])
  form.remove("dialog")
  expect form.focused() == "r2"
}

test "a dialog that outlives the one below it returns to that one's neighbor in a rebuilt list" {
  var form = dialog_over_page()
  form.add("alert")
  form.open_trap("alert")
  for id in each(["list", "dialog"], ["dialog", "list"]) { form.remove(id) }
  add_list(edit form, [1, 2, 4, 5])
  form.remove("alert")
  expect form.focused() == "r4"
}

test "clearing a list from the bottom up brings me back to the row above mine" {
  var form = dialog_over_page()
  for row in reverse 1..=5 { form.remove("r{row}") }
  for row in [1, 2, 4, 5] { form.add("r{row}", parent: "list") }
  form.remove("dialog")
  expect form.focused() == "r2"
}

test "behind a dialog, I follow a row that's moved to a disabled group, and end up beside that" {
  (has_dialog, expected) = each((true, "done"), (false, "r4"))
  var form = page()
  form.add_group("trash", is_enabled: false)
  if has_dialog {
    add_dialog(edit form)
    form.open_trap("dialog")
  }

  form.relocate("r3", parent: "trash")
  if has_dialog { form.remove("dialog") }
  expect form.focused() == expected
}

test "a row that's removed and then added to a disabled group leaves me on its heir" {
  var form = dialog_over_page()
  form.add_group("trash", is_enabled: false)
  form.remove("r3")
  form.add("r3", parent: "trash")
  form.remove("dialog")
  expect form.focused() == "r4"
}

test "a page that's greyed out item by item loses my place if my row is deleted" {
  var form = dialog_over_page()
  others: List<Text> = ["search", "r1", "r2", "r4", "r5", "done"]
  for id in others + ["r3"] { form.set_enabled(id, false) }
  form.remove("r3")
  for id in others { form.set_enabled(id, true) }
  form.remove("dialog")
  expect form.focused() == "done"
}

test "if my row is gone and a trap closed under the dialog, I go back to where that one opened" {
  var form = page()
  add_dialog(edit form)
  form.focus("search")
  form.open_trap("page")
  form.focus("r3")
  form.open_trap("dialog")
  form.remove("r3")
  expect form.close_trap("page") and form.focused() == "keep"
  form.remove("dialog")
  expect form.focused() == "search"
}

test "a dialog inside a list makes the list forget where I left it" {
  var form = page()
  form.focus("search")
  add_dialog(edit form, parent: "list")
  form.open_trap("dialog")
  form.remove("dialog")
  expect form.focus("list") and form.focused() == "r1"
}

test "a dialog that's kept beside my deleted row gets the focus as its trap closes" {
  var form = page()
  form.focus("r5")
  add_dialog(edit form, parent: "list")
  form.open_trap("dialog")
  form.remove("r5")
  expect form.close_trap("dialog") and form.focused() == "delete"
}
