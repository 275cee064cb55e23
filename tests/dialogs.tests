import focus { FocusManager }
import random { Rng }

fn add_list(edit form: FocusManager<Text>, rows: [Int], before: Text? = none) {
  form.add_group("list", parent: "page", before: before)
  for row in rows { form.add("r{row}", parent: "list") }
}

// The group page holds search, the group list with r1 to r5, and done. The focus is on r3.
fn page() -> FocusManager<Text> {
  var form = FocusManager<Text>.new()
  form.add_group("page")
  form.add("search", parent: "page")
  add_list(edit form, [1, 2, 3, 4, 5])
  form.add("done", parent: "page")
  form.focus("r3")
  form
}

fn add_buttons(edit form: FocusManager<Text>, parent: Text) {
  for id in ["delete", "keep"] { form.add(id, parent) }
}

fn add_dialog(edit form: FocusManager<Text>, is_enabled: Bool = true) {
  form.add_group("dialog", is_enabled: is_enabled, start: "keep")
  add_buttons(edit form, "dialog")
}

test "a dialog that's the first thing added opens on its start" {
  var form = FocusManager<Text>.new()
  add_dialog(edit form)
  expect form.focused() == "delete"
  form.open_trap("dialog")
  expect form.focused() == "keep"
}

test "an item that's focused by name keeps the focus when its dialog opens" {
  var form = FocusManager<Text>.new()
  add_dialog(edit form)
  form.focus("delete")
  form.open_trap("dialog")
  expect form.focused() == "delete"
}

test "a dialog still opens on its start after calls that neither move the focus nor name its item" {
  var form = FocusManager<Text>.new()
  add_dialog(edit form)
  match each(0..5) {
    0 => form.focus("dialog")
    1 => form.focus_first()
    2 => form.set_enabled("delete", true)
    3 => form.relocate("delete", parent: "dialog")
    else => form.open_trap("delete")
  }

  form.open_trap("dialog")
  expect form.focused() == "keep"
}

test "a focus that has moved, even away and back, stays when a dialog opens around it" {
  var form = FocusManager<Text>.new()
  add_dialog(edit form)
  expect form.tab_forward() and form.tab_backward()
  form.open_trap("dialog")
  expect form.focused() == "delete"
}

test "a dialog that's kept resumes, whether it's enabled before its trap opens or after" {
  var form = page()
  add_dialog(edit form)
  form.open_trap("dialog")
  form.focus("delete")
  form.close_trap("dialog")
  form.set_enabled("dialog", each(true, false))
  form.open_trap("dialog")
  form.set_enabled("dialog", true)
  expect form.focused() == "delete"
}

test "a dialog over a greyed-out page opens on its start, and gives my place back" {
  var form = page()
  form.set_enabled("page", false)
  form.add_group("dialog", start: "keep")
  form.add_group("buttons", parent: "dialog")
  add_buttons(edit form, "buttons")
  form.open_trap("dialog")
  expect form.focused() == "keep"
  form.set_enabled("page", true)
  form.remove("dialog")
  expect form.focused() == "r3"
}

test "a dialog that's enabled after its trap opens begins on its start" {
  var form = page()
  add_dialog(edit form, is_enabled: false)
  form.open_trap("dialog")
  expect form.focused() is none
  form.set_enabled("dialog", true)
  expect form.focused() == "keep"
}

test "a dialog that's filled after its trap opens begins on the first item added" {
  var form = page()
  form.add_group("dialog", start: "keep")
  form.open_trap("dialog")
  add_buttons(edit form, "dialog")
  expect form.focused() == "delete"
}

data Part { id: Text, parent: Text, is_group: Bool, tab_position: Int, start: Text }

// Draws the contents of a group: items and inner groups, in any order and with starts of their own.
fn draw_parts(group: Text, edit rng: Rng) -> List<Part> {
  var parents: List<Text> = [group], parts = List<Part>()
  for n in 0..8 {
    part = Part {
      id: "{group} {n}",
      parent: parents[rng.below(parents.size)],
      is_group: n < 7 and rng.chance(0.4),
      tab_position: rng.below(3),
      start: "{group} {rng.below(8)}",
    }

    if part.is_group or rng.chance(0.2) { parents.push(part.id) }
    parts.push(part)
  }

  parts
}

fn draw_item(parts: [Part], edit rng: Rng) -> Text {
  items = parts.filter(part => not part.is_group)
  items[rng.below(items.size)].id
}

// Adds each part that's missing and has its parent.
fn fill(edit form: FocusManager<Text>, parts: [Part]) {
  for part in parts {
    if form.has(part.id) or not form.has(part.parent) { continue }
    if part.is_group {
      form.add_group(part.id, part.parent, tab_position: part.tab_position, start: part.start)
    } else {
      form.add(part.id, part.parent, tab_position: part.tab_position)
    }
  }
}

type Backdrop = nothing | page | greyed_page | empty_trap | dialog_just_removed

fn behind(backdrop: Backdrop) -> FocusManager<Text> {
  var form = page()
  match backdrop {
    :nothing => form.remove("page")
    :page => {}
    :greyed_page => form.set_enabled("page", false)
    :empty_trap => {
      form.add_group("waiting")
      form.open_trap("waiting")
    }
    :dialog_just_removed => {
      add_dialog(edit form)
      form.open_trap("dialog")
      form.set_enabled("page", false)
      form.remove("dialog")
    }
  }

  form
}

test "a newly filled dialog begins on its start, whatever is behind it and however it's shown" (
  seed: u64,
) {
  var form = behind(each(Backdrop.all)), rng = random.new(seed)
  form.add_group("hidden", is_enabled: false)
  (parent, is_enabled) = each<(Text?, Bool)>((none, true), (none, false), (some("hidden"), true))
  form.add_group("dialog", parent, is_enabled: is_enabled)
  parts = draw_parts("dialog", edit rng)
  fill(edit form, parts)
  start = draw_item(parts, edit rng)
  form.set_start("dialog", start)

  is_opened_first = each(true, false)
  if is_opened_first { form.open_trap("dialog") }
  form.set_enabled("dialog", true)
  form.relocate("dialog", parent: none)
  if not is_opened_first { form.open_trap("dialog") }
  expect form.focused() == start
}

fn dialog_over_page() -> FocusManager<Text> {
  var form = page()
  add_dialog(edit form)
  form.open_trap("dialog")
  form
}

test "rebuilding the list after my row is deleted doesn't keep me from its neighbor" {
  var form = dialog_over_page()
  for id in ["r3", "list"] { form.remove(id) }
  add_list(edit form, [1, 2, 4, 5], before: each(none, some("done")))
  form.remove("dialog")
  expect form.focused() == "r4"
}

test "removing each row and adding the others again doesn't keep me from my row's neighbor" {
  var form = dialog_over_page()
  for row in 1..=5 { form.remove("r{row}") }
  for row in [1, 2, 4, 5] { form.add("r{row}", parent: "list") }
  form.remove("dialog")
  expect form.focused() == "r4"
}

test "in a rebuilt list I'm on my row, or else its neighbor, or else beside the old list" {
  (rows, expected) =
    each<(List<Int>, Text)>(([1, 2, 3, 4, 5], "r3"), ([1, 2, 4, 5], "r4"), ([1, 2, 5], "done"))
  var form = dialog_over_page()
  form.remove("list")
  add_list(edit form, rows, before: each(none, some("done")))
  form.remove("dialog")
  expect form.focused() == expected
}

test "however a list is reloaded, I come back where I would have if just my row had gone" (
  seed: u64,
) {
  var plain = page(), rng = random.new(seed)
  plain.focus("search")
  plain.remove("list")
  plain.add_group("list", parent: "page", before: "done")
  parts = draw_parts("list", edit rng)
  fill(edit plain, parts)
  mine = draw_item(parts, edit rng)
  plain.focus(mine)
  ids: List<Text> = parts.map(part => part.id) + ["list"]
  around = ids.filter(id => plain.has_focus_within(id))
  add_dialog(edit plain)
  plain.open_trap("dialog")

  var reloaded = copy plain
  plain.remove(mine)
  reloaded.set_enabled("page", each(true, false))
  reloaded.remove(around[rng.below(around.size)])
  for _ in 0..=rng.below(3) {
    for id in ids {
      if reloaded.has(id) and rng.chance(0.5) { reloaded.remove(id) }
    }

    if not reloaded.has("list") { reloaded.add_group("list", parent: "page") }
    fill(edit reloaded, parts.filter(part => part.id != mine))
  }

  reloaded.set_enabled("page", true)
  plain.remove("dialog")
  if each(true, false) { reloaded.remove("dialog") } else { reloaded.close_trap("dialog") }
  expect reloaded.focused() == plain.focused()
}

test "the neighbor is the one that my row had when it was last removed" {
  var form = dialog_over_page()
  form.remove("list")
  add_list(edit form, [1, 3, 2, 4, 5])
  form.remove("list")
  add_list(edit form, [1, 2, 4, 5])
  form.remove("dialog")
  expect form.focused() == "r2"
}

test "a dialog that outlives the one below it returns to that one's neighbor in a rebuilt list" {
  var form = dialog_over_page()
  form.add("alert")
  form.open_trap("alert")
  for id in each(["list", "dialog"], ["dialog", "list"]) { form.remove(id) }
  add_list(edit form, [1, 2, 4, 5])
  form.remove("alert")
  expect form.focused() == "r4"
}
