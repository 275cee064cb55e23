import focus { FocusManager }
import random { Rng }

fn add_list(edit form: FocusManager<Text>, rows: [Int], before: Text? = none) {
  form.add_group("list", parent: "page", before: before)
  for row in rows { form.add("r{row}", parent: "list") }
}

// The group page holds search, the group list with r1 to r5, and done. The focus is on r3.
fn page() -> FocusManager<Text> {
  var form = FocusManager<Text>.new()
  form.add_group("page")
  form.add("search", parent: "page")
  add_list(edit form, [1, 2, 3, 4, 5])
  form.add("done", parent: "page")
  form.focus("r3")
  form
}

fn add_buttons(edit form: FocusManager<Text>, parent: Text) {
  for id in ["delete", "keep"] { form.add(id, parent) }
}

fn add_dialog(edit form: FocusManager<Text>, is_enabled: Bool = true) {
  form.add_group("dialog", is_enabled: is_enabled, start: "keep")
  add_buttons(edit form, "dialog")
}

test "a dialog that's the first thing added opens on its start" {
  var form = FocusManager<Text>.new()
  add_dialog(edit form)
  expect form.focused() == "delete"
  form.open_trap("dialog")
  expect form.focused() == "keep"
}

test "an item that's focused by name keeps the focus when its dialog opens" {
  var form = FocusManager<Text>.new()
  add_dialog(edit form)
  form.focus("delete")
  form.open_trap("dialog")
  expect form.focused() == "delete"
}

test "a dialog still opens on its start after calls that neither move the focus nor name its item" {
  var form = FocusManager<Text>.new()
  add_dialog(edit form)
  match each(0..5) {
    0 => form.focus("dialog")
    1 => form.focus_first()
    2 => form.set_enabled("delete", true)
    3 => form.relocate("delete", parent: "dialog")
    else => form.open_trap("delete")
  }

  form.open_trap("dialog")
  expect form.focused() == "keep"
}

test "a focus that has moved, even away and back, stays when a dialog opens around it" {
  var form = FocusManager<Text>.new()
  add_dialog(edit form)
  expect form.tab_forward() and form.tab_backward()
  form.open_trap("dialog")
  expect form.focused() == "delete"
}

test "a dialog that's kept resumes, whether it's enabled before its trap opens or after" {
  var form = page()
  add_dialog(edit form)
  form.open_trap("dialog")
  form.focus("delete")
  form.close_trap("dialog")
  form.set_enabled("dialog", each(true, false))
  form.open_trap("dialog")
  form.set_enabled("dialog", true)
  expect form.focused() == "delete"
}

test "a dialog over a greyed-out page opens on its start, and gives my place back" {
  var form = page()
  form.set_enabled("page", false)
  form.add_group("dialog", start: "keep")
  form.add_group("buttons", parent: "dialog")
  add_buttons(edit form, "buttons")
  form.open_trap("dialog")
  expect form.focused() == "keep"
  form.set_enabled("page", true)
  form.remove("dialog")
  expect form.focused() == "r3"
}

test "a dialog that's enabled after its trap opens begins on its start" {
  var form = page()
  add_dialog(edit form, is_enabled: false)
  form.open_trap("dialog")
  expect form.focused() is none
  form.set_enabled("dialog", true)
  expect form.focused() == "keep"
}

test "a dialog that's filled after its trap opens begins on the first item added" {
  var form = page()
  form.add_group("dialog", start: "keep")
  form.open_trap("dialog")
  add_buttons(edit form, "dialog")
  expect form.focused() == "delete"
}

// Fills a group with items and inner groups, in any order and with starts of their own, and returns
// the items.
fn fill_at_random(edit form: FocusManager<Text>, group: Text, edit rng: Rng) -> List<Text> {
  var parents: List<Text> = [group], items = List<Text>()
  for n in 0..8 {
    id = "{group} {n}"
    parent = parents[rng.below(parents.size)]
    tab_position = rng.below(3)
    if n < 7 and rng.chance(0.4) {
      form.add_group(id, parent, tab_position: tab_position, start: "{group} {rng.below(8)}")
      parents.push(id)
    } else {
      form.add(id, parent, tab_position: tab_position)
      items.push(id)
      if rng.chance(0.2) { parents.push(id) }
    }
  }

  items
}

type Backdrop = nothing | page | greyed_page | empty_trap | dialog_just_removed

fn behind(backdrop: Backdrop) -> FocusManager<Text> {
  var form = page()
  match backdrop {
    :nothing => form.remove("page")
    :page => {}
    :greyed_page => form.set_enabled("page", false)
    :empty_trap => {
      form.add_group("waiting")
      form.open_trap("waiting")
    }
    :dialog_just_removed => {
      add_dialog(edit form)
      form.open_trap("dialog")
      form.set_enabled("page", false)
      form.remove("dialog")
    }
  }

  form
}

test "a newly filled dialog begins on its start, whatever is behind it and however it's shown" (
  seed: u64,
) {
  var form = behind(each(Backdrop.all)), rng = random.new(seed)
  form.add_group("hidden", is_enabled: false)
  (parent, is_enabled) = each<(Text?, Bool)>((none, true), (none, false), (some("hidden"), true))
  form.add_group("dialog", parent, is_enabled: is_enabled)
  items = fill_at_random(edit form, "dialog", edit rng)
  start = items[rng.below(items.size)]
  form.set_start("dialog", start)

  is_opened_first = each(true, false)
  if is_opened_first { form.open_trap("dialog") }
  form.set_enabled("dialog", true)
  form.relocate("dialog", parent: none)
  if not is_opened_first { form.open_trap("dialog") }
  expect form.focused() == start
}

fn dialog_over_page() -> FocusManager<Text> {
  var form = page()
  add_dialog(edit form)
  form.open_trap("dialog")
  form
}

test "rebuilding the list after my row is deleted doesn't keep me from its neighbor" {
  var form = dialog_over_page()
  for id in ["r3", "list"] { form.remove(id) }
  add_list(edit form, [1, 2, 4, 5], before: each(none, some("done")))
  form.remove("dialog")
  expect form.focused() == "r4"
}

test "removing each row and adding the others again doesn't keep me from my row's neighbor" {
  var form = dialog_over_page()
  for row in 1..=5 { form.remove("r{row}") }
  for row in [1, 2, 4, 5] { form.add("r{row}", parent: "list") }
  form.remove("dialog")
  expect form.focused() == "r4"
}

test "in a rebuilt list I'm on my row, or else its neighbor, or else beside the old list" {
  (rows, expected) =
    each<(List<Int>, Text)>(([1, 2, 3, 4, 5], "r3"), ([1, 2, 4, 5], "r4"), ([1, 2, 5], "done"))
  var form = dialog_over_page()
  form.remove("list")
  add_list(edit form, rows, before: each(none, some("done")))
  form.remove("dialog")
  expect form.focused() == expected
}
