// Laws about several calls. Each is a function that makes them, and is only here for its proof.

import ./focus { Direction, Edge, Edges, Entry, FocusManager, Problem, Rect }

// With wrapping on, tabbing backward undoes tabbing forward, and the other way round.
pub fn tab_there_and_back(edit manager: FocusManager<Int>, is_forward_first: Bool) {
  claim if manager.wraps { manager.focused() == (old manager).focused() }

  if is_forward_first {
    manager.tab_forward()
    manager.tab_backward()
  } else {
    manager.tab_backward()
    manager.tab_forward()
  }
}

// With wrapping on, one press for each eligible item visits them all once, and ends at the start.
pub fn tab_one_cycle(edit manager: FocusManager<Int>) -> List<Int> {
  require manager.wraps
  claim every id: Int { result.count_of(id) == Int((old manager).is_eligible(id)) }
  claim manager.focused() == (old manager).focused()

  order = manager.tab_order()
  first = manager.focused() else return []
  start = order.find(first) else panic("the focus is on an eligible item")
  var visited = List<Int>()
  for presses in 0..order.size {
    invariant manager.wraps and manager.tab_order() == order
    invariant manager.focused()
      == order[
        if start + presses < order.size { start + presses } else { start + presses - order.size }
      ]
    invariant visited
      == if start + presses <= order.size {
        order[start..start + presses]
      } else {
        order[start..] + order[..start + presses - order.size]
      }

    if manager.focused() is some(id) { visited.push(id) }
    manager.tab_forward()
  }

  prove visited == order[start..] + order[..start] and order == order[..start] + order[start..]
  visited
}

// A dialog that's added, filled and opened begins on its start, wherever the focus was, even
// nowhere.
pub fn open_new_dialog(edit manager: FocusManager<Int>, dialog: Int, items: [Int], start: Int)
    fails Problem {
  claim if succeeds and items.has(start) { manager.focused() == start }

  manager.add_group(dialog, start: start)
  for done, item in items {
    invariant manager.is_new_dialog(dialog, items[..done], start)

    spec before = manager
    manager.add(item, parent: dialog)
    proof focus.dialog_grows(before, manager, dialog, items[..done], item, start)
  }

  spec filled = manager
  manager.open_trap(dialog)
  proof if items.has(start) { focus.dialog_begins(filled, manager, dialog, items, start) }
}

// One case for each call that edits a manager, with its arguments.
pub type Call =
  | set_wraps(Bool)
  | add(Int, Int?, Int?, Int?, Rect?, Bool, Edges<Int>)
  | add_group(Int, Int?, Int?, Int?, Rect?, Bool, Entry, Edges<Int>, Int?)
  | remove(Int)
  | relocate(Int, Int?, Int?)
  | set_enabled(Int, Bool)
  | set_tab_position(Int, Int?)
  | set_rect(Int, Rect?)
  | set_edge(Int, Direction, Edge<Int>)
  | set_start(Int, Int?)
  | focus(Int)
  | tab_forward
  | tab_backward
  | focus_first
  | focus_last
  | steer(Direction)
  | open_trap(Int)
  | close_trap(Int)

// No change panics or loops forever, whatever the state and the arguments.
pub fn make_any_change(edit manager: FocusManager<Int>, call: Call) fails Problem {
  claim never panics
  claim terminates

  match call {
    :set_wraps(wraps) => manager.set_wraps(wraps)
    :add(id, parent, before, tab, rect, is_enabled, edges) =>
      manager.add(id, parent, before, tab, rect, is_enabled, edges)
    :add_group(id, parent, before, tab, rect, is_enabled, entry, edges, start) => {
      manager.add_group(id, parent, before, tab, rect, is_enabled, entry, edges, start)
    }
    :remove(id) => manager.remove(id)
    :relocate(id, parent, before) => manager.relocate(id, parent, before)
    :set_enabled(id, is_enabled) => manager.set_enabled(id, is_enabled)
    :set_tab_position(id, tab) => manager.set_tab_position(id, tab)
    :set_rect(id, rect) => manager.set_rect(id, rect)
    :set_edge(id, direction, edge) => manager.set_edge(id, direction, edge)
    :set_start(group, start) => manager.set_start(group, start)
    :focus(id) => _ = manager.focus(id)
    :tab_forward => _ = manager.tab_forward()
    :tab_backward => _ = manager.tab_backward()
    :focus_first => _ = manager.focus_first()
    :focus_last => _ = manager.focus_last()
    :steer(direction) => _ = manager.steer(direction)
    :open_trap(group) => manager.open_trap(group)
    :close_trap(group) => _ = manager.close_trap(group)
  }
}

// Nor does making one, or any call that reads it.
pub fn read_everything(manager: FocusManager<Int>, id: Int, direction: Direction) {
  claim never panics
  claim terminates

  _ = FocusManager<Int>.new(manager.wraps)
  _ = (manager.focused(), manager.active_trap(), manager.tab_order(), manager.remembered(id))
  _ = (manager.has(id), manager.has_focus_within(id), manager.is_eligible(id))
  _ = (manager.edge(id, direction), manager.start(id))
}
