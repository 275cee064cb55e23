part of position

// The first start on the way to the landing is the first on the way to id, since the groups around
// an item are in line.
proof fn starts_are_heeded<Id: Key + Copy + Owned>(
  position: Position<Id>,
  tree: Tree<Id>,
  scope: Id?,
  id: Id,
  goal: Id,
  landing: Id,
  accepts: pure fn(Id, Id) -> Bool,
) {
  require tree.qualifies(id, scope), position.makes_for(goal, tree, scope, id, accepts)
  require position.arrives_at(landing, tree, scope, goal, accepts)
  claim position.heeds_starts(landing, tree, scope, accepts)

  prove every group: Id, resumed: Id {
    if position.is_first_start(tree, scope, group, landing, accepts)
        and tree.is_between(scope, resumed, goal)
        and tree.encloses(resumed, landing)
        and not tree.is_between(scope, resumed, group) {
      tree.encloses(group, goal)
    }
  } by {
    ancestors_are_in_line(tree, landing, group, resumed)
    nesting_is_transitive(tree, goal, resumed, group)
  }

  prove every group: Id, first: Id {
    if position.is_first_start(tree, scope, group, landing, accepts)
        and position.is_first_start(tree, scope, first, id, accepts)
        and tree.encloses(group, goal)
        and tree.encloses(first, goal) {
      group == first
    }
  }
}

// What sends a move away from id is around both id and the landing, and so is around any group that
// only holds id.
proof fn leaves_only_if_sent<Id: Key + Copy + Owned>(
  position: Position<Id>,
  tree: Tree<Id>,
  scope: Id?,
  id: Id,
  goal: Id,
  landing: Id,
  accepts: pure fn(Id, Id) -> Bool,
) {
  require tree.qualifies(id, scope), position.makes_for(goal, tree, scope, id, accepts)
  require position.arrives_at(landing, tree, scope, goal, accepts)
  claim position.stays_in_sender(landing, tree, scope, id, accepts)

  prove every first: Id, resumed: Id {
    if tree.encloses(first, id)
        and tree.encloses(first, goal)
        and tree.encloses(resumed, goal)
        and tree.encloses(resumed, landing) {
      tree.encloses(first, landing) or tree.encloses(resumed, id)
    }
  } by {
    ancestors_are_in_line(tree, goal, first, resumed)
    nesting_is_transitive(tree, landing, resumed, first)
    nesting_is_transitive(tree, id, first, resumed)
  }

  prove every group: Id, sender: Id {
    if tree.encloses(group, id) and tree.encloses(sender, id) and tree.encloses(sender, landing) {
      tree.encloses(group, landing) or tree.encloses(sender, group)
    }
  } by {
    ancestors_are_in_line(tree, id, group, sender)
  }
}

// Two conditions that always give the same answer lead to the same starts.
pub proof fn only_answers_matter<Id: Key + Copy + Owned>(
  position: Position<Id>,
  landing: Id,
  tree: Tree<Id>,
  scope: Id?,
  a: pure fn(Id, Id) -> Bool,
  b: pure fn(Id, Id) -> Bool,
) {
  require every group: Id, item: Id { a(group, item) == b(group, item) }
  require position.heeds_starts(landing, tree, scope, a)
  claim position.heeds_starts(landing, tree, scope, b)

  prove every group: Id {
    position.sends_back(tree, group, a) == position.sends_back(tree, group, b)
      and position.sends_to_start(tree, group, a) == position.sends_to_start(tree, group, b)
  }

  prove every goal: Id {
    if position.arrives_at(landing, tree, scope, goal, a) {
      position.arrives_at(landing, tree, scope, goal, b)
    }
  }
}
