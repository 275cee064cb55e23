const item = Settings<Int> { role: :item }
const group = Settings<Int> { role: :group(:remembered) }

// The top level has 1, the group 20 and 3. That group has 21, and the group 22 with 23 in it.
fn sample() -> Tree<Int> {
  var tree = Tree<Int>.new()
  tree.add(1, none, none, item)
  tree.add(20, none, none, group)
  tree.add(3, none, none, item)
  tree.add(21, 20, none, item)
  tree.add(22, 20, none, group)
  tree.add(23, 22, none, item)
  tree
}

test "the tab order follows the nesting, and leaves out groups" {
  expect sample().tab_order(none) == [1, 21, 23, 3]
  expect sample().tab_order(20) == [21, 23]
  expect sample().tab_order(21) == [21]
}

test "tab positions order siblings, ahead of those that have none" {
  var tree = sample()
  tree.configure(3, Settings { ..item, tab_position: Int.max_value() })
  tree.configure(20, Settings { ..group, tab_position: Int.max_value() })
  tree.configure(22, Settings { ..group, tab_position: -5 })
  expect tree.tab_order(none) == [23, 21, 3, 1]
}

test "an item can be added ahead of a sibling" {
  var tree = sample()
  tree.add(24, 20, 22, item)
  expect tree.tab_order(20) == [21, 24, 23]
}

test "disabling a group reaches everything within it, even from outside the scope" {
  var tree = sample()
  tree.configure(20, Settings { ..group, is_enabled: false })
  expect tree.tab_order(none) == [1, 3] and tree.tab_order(22).is_empty()
  expect not tree.is_eligible(23, none) and not tree.is_eligible(23, 22)
}

test "removing a group removes everything within it, enabled or not" {
  var tree = sample()
  tree.configure(22, Settings { ..group, is_enabled: false })
  expect tree.remove(20) == [20, 21, 22, 23]
  expect tree.tab_order(none) == [1, 3] and not tree.has(23)
}

test "a group moves with everything within it" {
  var tree = sample()
  tree.relocate(22, none, 1)
  expect tree.tab_order(none) == [23, 1, 21, 3] and not tree.is_inside(23, 20)
}

test "a refused change does nothing" {
  var tree = sample()
  expect tree.add(23, none, none, item) fails :already_added
  expect tree.add(4, 4, none, item) fails :unknown_parent
  expect tree.add(4, 20, 3, item) fails :not_a_sibling
  expect tree.add(4, none, 99, item) fails :not_a_sibling
  expect tree.relocate(4, none, none) fails :unknown_item
  expect tree.relocate(1, 4, none) fails :unknown_parent
  expect tree.relocate(1, none, each(1, 21)) fails :not_a_sibling
  expect tree.relocate(20, each(20, 23), none) fails :inside_itself
  expect tree == sample()
}
