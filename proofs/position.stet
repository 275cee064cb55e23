part of position

// The first start on the way to the landing is the first on the way to the aim, since the groups
// around an item are in line.
proof fn starts_are_heeded<Id: Key + Copy + Owned>(
  position: Position<Id>,
  tree: Tree<Id>,
  scope: Id?,
  aim: Id,
  goal: Id,
  landing: Id,
  approach: Approach,
) {
  require tree.qualifies(aim, scope), position.makes_for(goal, tree, scope, aim, approach)
  require position.arrives_at(landing, tree, scope, goal, approach)
  claim position.heeds_starts(landing, tree, scope, approach)

  prove every group: Id, resumed: Id {
    if position.is_first_start(tree, scope, group, landing, approach)
        and tree.is_between(scope, resumed, goal)
        and tree.encloses(resumed, landing)
        and not tree.is_between(scope, resumed, group) {
      tree.encloses(group, goal)
    }
  } by {
    ancestors_are_in_line(tree, landing, group, resumed)
    nesting_is_transitive(tree, goal, resumed, group)
  }

  prove every group: Id, first: Id {
    if position.is_first_start(tree, scope, group, landing, approach)
        and position.is_first_start(tree, scope, first, aim, approach)
        and tree.encloses(group, goal)
        and tree.encloses(first, goal) {
      group == first
    }
  }
}

// What sends a move away from its aim is around both the aim and the landing, and so is around any
// group that only holds the aim.
proof fn leaves_only_if_sent<Id: Key + Copy + Owned>(
  position: Position<Id>,
  tree: Tree<Id>,
  scope: Id?,
  aim: Id,
  goal: Id,
  landing: Id,
  approach: Approach,
) {
  require tree.qualifies(aim, scope), position.makes_for(goal, tree, scope, aim, approach)
  require position.arrives_at(landing, tree, scope, goal, approach)
  claim position.stays_in_sender(landing, tree, scope, aim, approach)

  prove every first: Id, resumed: Id {
    if tree.encloses(first, aim)
        and tree.encloses(first, goal)
        and tree.encloses(resumed, goal)
        and tree.encloses(resumed, landing) {
      tree.encloses(first, landing) or tree.encloses(resumed, aim)
    }
  } by {
    ancestors_are_in_line(tree, goal, first, resumed)
    nesting_is_transitive(tree, landing, resumed, first)
    nesting_is_transitive(tree, aim, first, resumed)
  }

  prove every group: Id, sender: Id {
    if tree.encloses(group, aim) and tree.encloses(sender, aim) and tree.encloses(sender, landing) {
      tree.encloses(group, landing) or tree.encloses(sender, group)
    }
  } by {
    ancestors_are_in_line(tree, aim, group, sender)
  }
}
