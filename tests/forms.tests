// Forms and dialogs for tests to start from.

import focus { FocusManager }
import random { Rng }

// A name field, a list of three rows, and a save button.
pub fn form() -> FocusManager<Text> {
  var form = FocusManager<Text>.new()
  form.add("name")
  form.add_group("list")
  for row in ["row 1", "row 2", "row 3"] { form.add(row, parent: "list") }
  form.add("save")
  form
}

// Adds a group with two buttons, and opens its trap.
pub fn open_dialog(edit form: FocusManager<Text>, name: Text) {
  form.add_group(name)
  form.add("{name} yes", parent: name)
  form.add("{name} no", parent: name)
  form.open_trap(name)
}

pub fn add_list(edit form: FocusManager<Text>, rows: [Int], before: Text? = none) {
  form.add_group("list", parent: "page", before: before)
  for row in rows { form.add("r{row}", parent: "list") }
}

// The group page holds search, the group list with r1 to r5, and done. The focus is on r3.
pub fn add_page(edit form: FocusManager<Text>) {
  form.add_group("page")
  form.add("search", parent: "page")
  add_list(edit form, [1, 2, 3, 4, 5])
  form.add("done", parent: "page")
  form.focus("r3")
}

pub fn page() -> FocusManager<Text> {
  var form = FocusManager<Text>.new()
  add_page(edit form)
  form
}

pub fn add_buttons(edit form: FocusManager<Text>, parent: Text) {
  for id in ["delete", "keep"] { form.add(id, parent) }
}

// The group dialog holds delete and then keep, which is its start.
pub fn add_dialog(edit form: FocusManager<Text>, parent: Text? = none, is_enabled: Bool = true) {
  form.add_group("dialog", parent, is_enabled: is_enabled, start: "keep")
  add_buttons(edit form, "dialog")
}

pub fn dialog_over_page() -> FocusManager<Text> {
  var form = page()
  add_dialog(edit form)
  form.open_trap("dialog")
  expect form.focused() == "keep"
  form
}

pub data Part { id: Text, parent: Text, is_group: Bool, tab_position: Int, start: Text }

// Draws the contents of a group: items and inner groups, in any order and with starts of their own.
pub fn draw_parts(group: Text, edit rng: Rng) -> List<Part> {
  var parents: List<Text> = [group], parts = List<Part>()
  for n in 0..8 {
    part = Part {
      id: "{group} {n}",
      parent: parents[rng.below(parents.size)],
      is_group: n < 7 and rng.chance(0.4),
      tab_position: rng.below(3),
      start: "{group} {rng.below(8)}",
    }

    if part.is_group or rng.chance(0.2) { parents.push(part.id) }
    parts.push(part)
  }

  parts
}

pub fn draw_item(parts: [Part], edit rng: Rng) -> Text {
  items = parts.filter(part => not part.is_group)
  items[rng.below(items.size)].id
}

// Adds each part that's missing and has its parent.
pub fn fill(edit form: FocusManager<Text>, parts: [Part]) {
  for part in parts {
    if form.has(part.id) or not form.has(part.parent) { continue }
    if part.is_group {
      form.add_group(part.id, part.parent, tab_position: part.tab_position, start: part.start)
    } else {
      form.add(part.id, part.parent, tab_position: part.tab_position)
    }
  }
}
