// Where the focus goes as a trap opens, and how the trap confines it.

import focus { FocusManager }
import random
import ./forms {
  add_buttons, add_dialog, add_page, draw_item, draw_parts, fill, form, open_dialog, page,
}

test "a trap confines the focus, and closing it restores the focus" {
  var form = form()
  form.focus("row 2")
  open_dialog(edit form, "ask")
  expect form.focused() == "ask yes" and form.tab_order() == ["ask yes", "ask no"]
  expect not form.focus("name") and not form.focus("list")
  expect form.tab_backward() and form.focused() == "ask no"
  if each(true, false) { expect form.close_trap("ask") } else { form.remove("ask") }
  expect form.focused() == "row 2" and form.active_trap() is none
  expect not form.close_trap("ask")
}

test "a trap keeps a focus that's already inside, and otherwise resumes the group" {
  var form = form()
  form.focus("row 2")
  if each(true, false) { form.focus("save") }
  form.open_trap("list")
  expect form.focused() == "row 2"
}

test "a rebuilt dialog starts at its first item, whatever the group around it remembers" {
  var form = form()
  form.add_group("layer")
  is_shown_first = each(true, false)
  for _ in 0..2 {
    form.add_group("ask", parent: "layer", is_enabled: is_shown_first)
    for id in ["keep", "delete"] { form.add(id, parent: "ask") }
    form.open_trap("ask")
    form.set_enabled("ask", true)
    expect form.focused() == "keep"
    form.focus("delete")
    form.remove("ask")
  }
}

test "a trap with nothing enabled leaves the focus nowhere" {
  var form = form()
  open_dialog(edit form, "ask")
  form.set_enabled("ask", false)
  form.add("outside")
  expect form.focused() is none and form.active_trap() == "ask"
  expect form.close_trap("ask") and form.focused() == "name"
}

test "the focus doesn't follow its item out of a trap" {
  var form = form()
  form.focus("row 2")
  form.open_trap("list")
  form.relocate("row 2", parent: none)
  expect form.focused() == "row 3"
}

test "a dialog that's the first thing added opens on its start" {
  var form = FocusManager<Text>.new()
  add_dialog(edit form)
  expect form.focused() == "delete"
  form.open_trap("dialog")
  expect form.focused() == "keep"
}

test "an item that's focused by name keeps the focus when its dialog opens" {
  var form = FocusManager<Text>.new()
  add_dialog(edit form)
  form.focus("delete")
  form.open_trap("dialog")
  expect form.focused() == "delete"
}

test "a dialog still opens on its start after calls that neither move the focus nor name its item" {
  var form = FocusManager<Text>.new()
  add_dialog(edit form)
  match each(0..5) {
    0 => form.focus("dialog")
    1 => form.focus_first()
    2 => form.set_enabled("delete", true)
    3 => form.relocate("delete", parent: "dialog")
    else => form.open_trap("delete")
  }

  form.open_trap("dialog")
  expect form.focused() == "keep"
}

test "a focus that has moved, even away and back, stays when a dialog opens around it" {
  var form = FocusManager<Text>.new()
  add_dialog(edit form)
  expect form.tab_forward() and form.tab_backward()
  form.open_trap("dialog")
  expect form.focused() == "delete"
}

test "a dialog that's kept resumes, whether it's enabled before its trap opens or after" {
  var form = page()
  add_dialog(edit form)
  form.open_trap("dialog")
  form.focus("delete")
  form.close_trap("dialog")
  form.set_enabled("dialog", each(true, false))
  form.open_trap("dialog")
  form.set_enabled("dialog", true)
  expect form.focused() == "delete"
}

test "a dialog over a greyed-out page opens on its start, and gives my place back" {
  var form = page()
  form.set_enabled("page", false)
  form.add_group("dialog", start: "keep")
  form.add_group("buttons", parent: "dialog")
  add_buttons(edit form, "buttons")
  form.open_trap("dialog")
  expect form.focused() == "keep"
  form.set_enabled("page", true)
  form.remove("dialog")
  expect form.focused() == "r3"
}

test "a dialog that's enabled after its trap opens begins on its start" {
  var form = page()
  add_dialog(edit form, is_enabled: false)
  form.open_trap("dialog")
  expect form.focused() is none
  form.set_enabled("dialog", true)
  expect form.focused() == "keep"
}

test "a dialog that's filled after its trap opens begins on the first item added" {
  var form = page()
  form.add_group("dialog", start: "keep")
  form.open_trap("dialog")
  add_buttons(edit form, "dialog")
  expect form.focused() == "delete"
}

type Backdrop = nothing | page | greyed_page | empty_trap | dialog_just_removed

fn behind(backdrop: Backdrop) -> FocusManager<Text> {
  var form = page()
  match backdrop {
    :nothing => form.remove("page")
    :page => {}
    :greyed_page => form.set_enabled("page", false)
    :empty_trap => {
      form.add_group("waiting")
      form.open_trap("waiting")
    }
    :dialog_just_removed => {
      add_dialog(edit form)
      form.open_trap("dialog")
      form.set_enabled("page", false)
      form.remove("dialog")
    }
  }

  form
}

test "a newly filled dialog begins on its start, whatever is behind it and however it's shown" (
  seed: u64,
) {
  var form = behind(each(Backdrop.all)), rng = random.new(seed)
  form.add_group("hidden", is_enabled: false)
  (parent, is_enabled) = each<(Text?, Bool)>((none, true), (none, false), (some("hidden"), true))
  form.add_group("dialog", parent, is_enabled: is_enabled)
  parts = draw_parts("dialog", edit rng)
  fill(edit form, parts)
  start = draw_item(parts, edit rng)
  form.set_start("dialog", start)

  is_opened_first = each(true, false)
  if is_opened_first { form.open_trap("dialog") }
  form.set_enabled("dialog", true)
  form.relocate("dialog", parent: none)
  if not is_opened_first { form.open_trap("dialog") }
  expect form.focused() == start
}

test "a new dialog that a lost focus got into first opens where that landed" {
  var form = page()
  add_dialog(edit form)
  form.set_enabled("page", false)
  expect form.focused() == "delete"
  form.open_trap("dialog")
  expect form.focused() == "delete"
  form.set_enabled("page", true)
  form.remove("dialog")
  expect form.focused() == "r3"
}

test "a dialog resumes an item that took the focus as it was added, if the focus has left since" {
  var form = FocusManager<Text>.new()
  add_dialog(edit form)
  add_page(edit form)
  form.open_trap("dialog")
  expect form.focused() == "delete"
  form.remove("dialog")
  expect form.focused() == "r3"
}

test "a dialog that's added disabled before the page still begins on its start" {
  var form = FocusManager<Text>.new()
  add_dialog(edit form, is_enabled: false)
  add_page(edit form)
  form.open_trap("dialog")
  form.set_enabled("dialog", true)
  expect form.focused() == "keep"
}
