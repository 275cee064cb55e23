// Laws about several calls. Each is a function that makes them, and is only here for its proof.

import ./focus { FocusManager }

// With wrapping on, tabbing backward undoes tabbing forward, and the other way round.
pub fn tab_there_and_back(edit manager: FocusManager<Int>, is_forward_first: Bool) {
  claim if manager.wraps { manager.focused() == (old manager).focused() }

  if is_forward_first {
    manager.tab_forward()
    manager.tab_backward()
  } else {
    manager.tab_backward()
    manager.tab_forward()
  }
}

// With wrapping on, one press for each eligible item visits them all once, and ends at the start.
pub fn tab_one_cycle(edit manager: FocusManager<Int>) -> List<Int> {
  require manager.wraps
  claim every id: Int { result.count_of(id) == Int((old manager).is_eligible(id)) }
  claim manager.focused() == (old manager).focused()

  order = manager.tab_order()
  first = manager.focused() else return []
  start = order.find(first) else panic("the focus is on an eligible item")
  var visited = List<Int>()
  for presses in 0..order.size {
    invariant manager.wraps and manager.tab_order() == order
    invariant manager.focused()
      == order[
        if start + presses < order.size { start + presses } else { start + presses - order.size }
      ]
    invariant visited
      == if start + presses <= order.size {
        order[start..start + presses]
      } else {
        order[start..] + order[..start + presses - order.size]
      }

    if manager.focused() is some(id) { visited.push(id) }
    manager.tab_forward()
  }

  prove visited == order[start..] + order[..start] and order == order[..start] + order[start..]
  visited
}
