// A name field, a list of three rows, and a save button.
fn form() -> FocusManager<Text> {
  var form = FocusManager<Text>.new()
  form.add("name")
  form.add_group("list")
  for row in ["row 1", "row 2", "row 3"] { form.add(row, parent: "list") }
  form.add("save")
  form
}

test "the first eligible item takes the focus" {
  var form = FocusManager<Text>.new()
  form.add_group("hidden", is_enabled: false)
  form.add("secret", parent: "hidden")
  form.add("off", is_enabled: false)
  expect form.focused() is none
  form.add("name")
  form.add("title", before: "name")
  expect form.focused() == "name"
}

test "only an eligible item can be given the focus" {
  var form = form()
  expect form.focus("list") and form.focused() == "row 1" and form.has_focus_within("list")
  expect form.focus("save") and not form.has_focus_within("list")
  form.set_enabled("list", false)
  expect not form.focus("list") and not form.focus("row 2")
  expect form.focus("typo") fails :unknown_item
  expect form.focused() == "save"
}

test "a lost focus goes to the next sibling, then the one before, and then out of the group" {
  var form = form()
  form.focus("row 2")
  is_removed = each(true, false)
  for (lost, next) in [("row 2", "row 3"), ("row 3", "row 1"), ("row 1", "save")] {
    if is_removed { form.remove(lost) } else { form.set_enabled(lost, false) }
    expect form.focused() == next
  }
}

test "a lost focus enters an unvisited group at its near end" {
  (lost, next) = each(("name", "row 1"), ("save", "row 3"))
  var form = form()
  form.focus(lost)
  form.remove(lost)
  expect form.focused() == next
}

test "a lost focus enters a visited group where it left off" {
  var form = form()
  form.focus("row 2")
  form.focus("save")
  form.remove("save")
  expect form.focused() == "row 2"
}

test "a lost focus resumes the outermost group that it enters" {
  var form = form()
  form.add_group("tools", parent: "list")
  for tool in ["cut", "paste"] { form.add(tool, parent: "tools") }
  for id in ["cut", "row 2", "save"] { form.focus(id) }
  form.remove("save")
  expect form.focused() == "row 2"
}

test "a lost focus resumes an item that has children, as it would a group" {
  var form = form()
  for id in ["first", "second"] { form.add(id, parent: "save") }
  form.add("last")
  for id in ["first", "save", "last"] { form.focus(id) }
  expect form.remembered("save") == "first"
  form.remove("last")
  expect form.focused() == "first"
}

test "an item takes over from its only child" {
  var form = form()
  form.add("detail", parent: "row 2")
  form.focus("detail")
  form.remove("detail")
  expect form.focused() == "row 2"
}

test "the focus is nowhere while nothing is eligible, and then comes back" {
  var form = form()
  form.set_enabled("row 1", false)
  form.set_enabled("list", false)
  form.remove("name")
  form.remove("save")
  expect form.focused() is none
  form.set_enabled("list", true)
  expect form.focused() == "row 2"
}

test "a new tab position reorders the items, and leaves the focus alone" {
  var form = form()
  form.set_tab_position("save", 1)
  expect form.tab_order() == ["save", "name", "row 1", "row 2", "row 3"]
  expect form.focused() == "name"
}

test "tabbing goes round every eligible item, and backward retraces it" {
  var form = form()
  form.set_enabled("row 2", false)
  for id in ["row 1", "row 3", "save", "name"] {
    expect form.tab_forward() and form.focused() == id
  }

  for id in ["save", "row 3", "row 1", "name"] {
    expect form.tab_backward() and form.focused() == id
  }
}

test "without wrapping, tabbing stops at both ends" {
  var form = form()
  form.set_wraps(false)
  expect not form.tab_backward() and form.focused() == "name"
  expect form.focus_last() and not form.tab_forward() and form.focused() == "save"
  expect form.focus_first() and form.focused() == "name"
}

test "the first and last items are those of the tab order, however deep they are" {
  var form = form()
  form.set_tab_position("list", 1)
  form.add("hint", parent: "save")
  expect form.focus_first() and form.focused() == "row 1" and not form.focus_first()
  expect form.focus_last() and form.focused() == "hint" and not form.focus_last()
  form.open_trap("list")
  expect form.focus_last() and form.focused() == "row 3"
}

test "tabbing has nowhere to go with one item or none" {
  var form = FocusManager<Text>.new(wraps: each(true, false))
  expect not form.tab_forward() and not form.tab_backward() and not form.focus_last()
  form.add("only")
  expect not form.tab_forward() and not form.tab_backward() and form.focused() == "only"
}

test "every group around an item remembers it" {
  var form = form()
  form.add_group("tools", parent: "list")
  form.add("cut", parent: "tools")
  form.add("paste", parent: "tools")
  form.focus("paste")
  form.focus("name")
  expect form.focus("list") and form.focused() == "paste"
  form.focus("row 2")
  expect form.remembered("list") == "row 2" and form.remembered("tools") == "paste"
}

test "tabbing into a group starts at its edge, whatever it remembers" {
  var form = form()
  form.focus("row 2")
  form.focus("name")
  expect form.tab_forward() and form.focused() == "row 1"
}

test "a group's memory outlasts its being disabled" {
  var form = form()
  form.focus("row 3")
  form.set_enabled("list", false)
  form.set_enabled("list", true)
  expect form.focused() == "save" and form.focus("list") and form.focused() == "row 3"
}

test "switching between two pages keeps the place in each" {
  var book = FocusManager<Text>.new()
  for page in ["a", "b"] {
    book.add_group(page)
    for line in 1..=2 { book.add("{page}{line}", parent: page) }
    book.focus("{page}2")
  }

  is_hidden_first = each(true, false)
  for (hidden, shown) in [("b", "a"), ("a", "b"), ("b", "a")] {
    if is_hidden_first { book.set_enabled(hidden, false) }
    book.set_enabled(shown, true)
    book.set_enabled(hidden, false)
    expect book.focused() == "{shown}2"
  }
}

test "a remembered id that now belongs elsewhere is passed over" {
  var form = form()
  form.focus("row 3")
  form.focus("name")
  form.remove("row 3")
  form.add("row 3")
  expect form.focus("list") and form.focused() == "row 1"
}

test "a removed group's memory goes with it" {
  var form = form()
  form.focus("row 3")
  form.remove("list")
  form.add_group("list")
  form.add("row 3", parent: "list")
  expect form.remembered("list") is none
}

fn open_dialog(edit form: FocusManager<Text>, name: Text) {
  form.add_group(name)
  form.add("{name} yes", parent: name)
  form.add("{name} no", parent: name)
  form.open_trap(name)
}

test "a trap confines the focus, and closing it restores the focus" {
  var form = form()
  form.focus("row 2")
  open_dialog(edit form, "ask")
  expect form.focused() == "ask yes" and form.tab_order() == ["ask yes", "ask no"]
  expect not form.focus("name") and not form.focus("list")
  expect form.tab_backward() and form.focused() == "ask no"
  if each(true, false) { expect form.close_trap("ask") } else { form.remove("ask") }
  expect form.focused() == "row 2" and form.active_trap() is none
  expect not form.close_trap("ask")
}

test "a trap keeps a focus that's already inside, and otherwise resumes the group" {
  var form = form()
  form.focus("row 2")
  if each(true, false) { form.focus("save") }
  form.open_trap("list")
  expect form.focused() == "row 2"
}

test "a rebuilt dialog starts at its first item, whatever the group around it remembers" {
  var form = form()
  form.add_group("layer")
  is_shown_first = each(true, false)
  for _ in 0..2 {
    form.add_group("ask", parent: "layer", is_enabled: is_shown_first)
    for id in ["keep", "delete"] { form.add(id, parent: "ask") }
    form.open_trap("ask")
    form.set_enabled("ask", true)
    expect form.focused() == "keep"
    form.focus("delete")
    form.remove("ask")
  }
}

test "a trap with nothing enabled leaves the focus nowhere" {
  var form = form()
  open_dialog(edit form, "ask")
  form.set_enabled("ask", false)
  form.add("outside")
  expect form.focused() is none and form.active_trap() == "ask"
  expect form.close_trap("ask") and form.focused() == "name"
}

test "nested traps unwind one at a time" {
  var form = form()
  open_dialog(edit form, "ask")
  form.focus("ask no")
  open_dialog(edit form, "sure")
  expect form.close_trap("sure") and form.focused() == "ask no" and form.active_trap() == "ask"
  expect form.close_trap("ask") and form.focused() == "name"
}

test "a dialog that outlives the one below it returns to where that one would have" {
  var form = form()
  form.focus("row 3")
  open_dialog(edit form, "ask")
  open_dialog(edit form, "sure")
  form.remove("ask")
  expect form.focused() == "sure yes"
  form.remove("sure")
  expect form.focused() == "row 3"
}

test "a dialog that outlives the one below it returns to that one's item, though it was rebuilt" {
  var form = form()
  form.focus("row 2")
  open_dialog(edit form, "ask")
  open_dialog(edit form, "sure")
  form.remove("row 2")
  form.add("row 2", parent: "list")
  form.remove("ask")
  form.remove("sure")
  expect form.focused() == "row 2"
}

test "a dialog that outlives two returns to the latest item that's left, whichever closed first" {
  var form = form()
  form.focus("row 2")
  for name in ["ask", "check", "sure"] { open_dialog(edit form, name) }
  for name in each(["ask", "check"], ["check", "ask"]) { form.close_trap(name) }
  form.remove("check")
  is_ask_kept = each(true, false)
  form.set_enabled("ask", is_ask_kept)
  form.remove("sure")
  expect form.focused() == if is_ask_kept { "ask yes" } else { "row 2" }
}

test "dialogs that keep replacing each other don't pile up a way back" {
  var form = form()
  open_dialog(edit form, "a")
  for _ in 0..20 {
    for (next, last) in [("b", "a"), ("a", "b")] {
      open_dialog(edit form, next)
      form.remove(last)
    }
  }

  expect form.traps.stack[0].earlier == ["b yes", "a yes", "name"]
}

test "removing two traps at once goes back past both" {
  var form = form()
  open_dialog(edit form, "ask")
  form.add("menu", parent: "ask")
  form.open_trap("menu")
  form.remove("ask")
  expect form.focused() == "name" and form.active_trap() is none
}

test "if the earlier item is lost while a dialog is up, the focus returns to its neighbor" {
  var form = form()
  form.focus("row 2")
  open_dialog(edit form, "delete")
  if each(true, false) { form.remove("row 2") } else { form.set_enabled("row 2", false) }
  form.remove("delete")
  expect form.focused() == "row 3"
}

test "a group around a closed dialog doesn't keep the focus in that dialog" {
  var form = form()
  form.focus("row 1")
  form.add("ok", parent: "list")
  form.open_trap("ok")
  form.remove("row 1")
  expect form.close_trap("ok") and form.focused() == "row 2"
}

test "what stands in for an earlier item comes from inside the trap below" {
  var form = form()
  form.add_group("ask", before: "save")
  for id in ["yes", "no", "link"] { form.add(id, parent: "ask", is_enabled: id == "link") }
  form.open_trap("ask")
  open_dialog(edit form, "sure")
  form.remove("link")
  for id in ["yes", "no"] { form.set_enabled(id, true) }

  // If "save" had stood in for the link, these would hand its place on to "no".
  form.remove("save")
  form.remove("sure")
  expect form.focused() == "yes"
}

test "an item that's rebuilt while a dialog is up gets the focus back" {
  var form = form()
  form.focus("row 2")
  open_dialog(edit form, "edit")
  form.remove("row 2")
  form.add("row 2", parent: "list")
  expect form.close_trap("edit") and form.focused() == "row 2"
}

// A page with a search field, a list of five rows and a button, behind a dialog that opened on r3.
fn asking_to_delete() -> FocusManager<Text> {
  var form = FocusManager<Text>.new()
  form.add_group("page")
  form.add("search", parent: "page")
  form.add_group("list", parent: "page")
  for row in 1..=5 { form.add("r{row}", parent: "list") }
  form.add("done", parent: "page")
  form.add_group("dialog")
  for id in ["ok", "cancel", "help"] { form.add(id, parent: "dialog") }
  form.focus("r3")
  form.open_trap("dialog")
  expect form.focused() == "ok"
  form
}

fn remove_while_disabled(edit form: FocusManager<Text>, disabled: Text, ids: [Text]) {
  form.set_enabled(disabled, false)
  for id in ids { form.remove(id) }
  form.set_enabled(disabled, true)
}

test "a row that's deleted behind a greyed-out page hands its place to the next" {
  var form = asking_to_delete()
  remove_while_disabled(edit form, each("page", "list"), ["r3"])
  if each(true, false) { form.remove("dialog") } else { form.close_trap("dialog") }
  expect form.focused() == "r4"
}

test "the place is handed on again as more rows of a greyed-out list are deleted" {
  var form = asking_to_delete()
  remove_while_disabled(edit form, "list", ["r3", "r4", "r5"])
  form.remove("dialog")
  expect form.focused() == "r2"
}

test "a row that's disabled by itself is passed over, behind a greyed-out page too" {
  var form = asking_to_delete()
  form.set_enabled("r4", false)
  remove_while_disabled(edit form, "page", ["r3"])
  if each(false, true) { form.set_enabled("r4", true) }
  form.remove("dialog")
  expect form.focused() == "r5"
}

test "a list that's deleted behind a greyed-out page hands its place to what follows it" {
  var form = asking_to_delete()
  remove_while_disabled(edit form, "page", ["list"])
  expect form.close_trap("dialog") and form.focused() == "done"
}

test "a greyed-out dialog keeps the place under an alert" {
  var form = asking_to_delete()
  form.focus("cancel")
  form.add_group("alert")
  form.add("seen", parent: "alert")
  form.open_trap("alert")
  remove_while_disabled(edit form, "dialog", ["cancel"])
  form.remove("alert")
  expect form.focused() == "help"
  form.remove("dialog")
  expect form.focused() == "r3"
}

test "a list that's still greyed out when the dialog closes doesn't get the focus later" {
  var form = asking_to_delete()
  form.set_enabled("list", false)
  form.remove("r3")
  form.remove("dialog")
  expect form.focused() == "done"
  form.set_enabled("list", true)
  expect form.focused() == "done"
}

test "a row that's rebuilt behind a greyed-out page wins over its neighbor" {
  var form = asking_to_delete()
  form.set_enabled("page", false)
  form.remove("r3")
  form.add("r3", parent: "list")
  form.set_enabled("page", true)
  form.remove("dialog")
  expect form.focused() == "r3"
}

test "a row that's deleted after its list was rebuilt hands its place to the next" {
  var form = asking_to_delete()
  form.set_enabled("page", each(true, false))
  form.remove("list")
  form.add_group("list", parent: "page", before: "done")
  for row in 1..=5 { form.add("r{row}", parent: "list") }
  form.remove("r3")
  form.set_enabled("page", true)
  form.remove("dialog")
  expect form.focused() == "r4"
}

test "a page that was visited while the dialog was up resumes there, if my row is gone" {
  var form = asking_to_delete()
  form.open_trap("search")
  form.close_trap("search")
  if each(true, false) {
    form.remove("r3")
  } else {
    remove_while_disabled(edit form, "page", ["r3"])
  }

  form.remove("dialog")
  expect form.focused() == "search"
}

test "a refused call changes nothing" {
  var form = form()
  form.open_trap("list")
  before = form
  expect form.open_trap("list") fails :already_trapped
  expect form.open_trap("typo") fails :unknown_item
  expect form.remove("typo") fails :unknown_item
  expect form.set_enabled("typo", true) fails :unknown_item
  expect form.set_tab_position("typo", 1) fails :unknown_item
  expect form.set_rect("typo", none) fails :unknown_item
  expect form.tree == before.tree
    and form.position == before.position
    and form.traps == before.traps
}

test "the focus follows its item into another group, which then remembers it" {
  var form = form()
  form.relocate("name", parent: "list", before: "row 3")
  expect form.focused() == "name" and form.remembered("list") == "name"
  expect form.tab_order() == ["row 1", "row 2", "name", "row 3", "save"]
}

test "the focus doesn't follow its item out of a trap" {
  var form = form()
  form.focus("row 2")
  form.open_trap("list")
  form.relocate("row 2", parent: none)
  expect form.focused() == "row 3"
}
