part of focus

// Whether `after` is `before` with everything in id made ineligible, and nothing moved.
spec fn loses<Id: Key + Copy + Owned>(
  before: Tree<Id>,
  after: Tree<Id>,
  id: Id,
  scope: Id?,
) -> Bool {
  (every other: Id {
    after.qualifies(other, scope)
      == (before.qualifies(other, scope) and not before.encloses(id, other))
  })
    and every other: Id, group: Id? {
      if after.has(other) {
        after.encloses(group, other) == before.encloses(group, other)
      }
    }
}

// A focus that heads for its neighbor stays in the groups that they share, since only the groups
// below those can resume. `waiting` is its position just before it moves.
proof fn neighbor_is_near<Id: Key + Copy + Owned>(
  before: FocusManager<Id>,
  after: FocusManager<Id>,
  waiting: Position<Id>,
  id: Id,
  neighbor: Id?,
) {
  spec scope = before.traps.scope()

  require after.traps.scope() == scope and loses(before.tree, after.tree, id, scope)
  require before.position.current is some(lost) and before.tree.encloses(id, lost)
  require waiting.current == before.position.current
  require every group: Id {
    if after.tree.has(group) { waiting.last_in(group) == before.position.last_in(group) }
  }

  require if before.tree.encloses(scope, id) { before.tree.is_closest_outside(neighbor, id, scope) }
  require if neighbor is some(found) {
    after.tree.qualifies(found, scope)
      and after.position.current is some(landing)
      and waiting.arrives_at(landing, after.tree, scope, found, :lost)
  }

  claim after.stays_near(before)

  lost = before.position.current else return
  prove every group: Id, other: Id {
    if before.position.is_below(before.tree, group)
        and after.tree.encloses(group, other)
        and after.tree.qualifies(other, scope) {
      neighbor is some(found) and after.tree.encloses(group, found)
    }
  } by {
    tree.ancestors_are_in_line(before.tree, lost, id, group)
    tree.nesting_is_transitive(before.tree, other, group, id)
    if scope is some(root) {
      tree.ancestors_are_in_line(before.tree, lost, id, root)
      tree.nesting_is_transitive(before.tree, other, root, id)
    }
  }

  found = neighbor else return
  landed = after.position.current else return
  prove every group: Id, resumed: Id {
    if before.position.is_below(before.tree, group)
        and after.tree.encloses(group, found)
        and after.tree.is_between(scope, resumed, found)
        and waiting.sends_back(after.tree, resumed, :lost)
        and landed == waiting.last_in(resumed) {
      after.tree.encloses(group, landed)
    }
  } by {
    tree.ancestors_are_in_line(after.tree, found, group, resumed)
    tree.nesting_is_transitive(before.tree, lost, group, resumed)
    tree.nesting_is_transitive(after.tree, landed, resumed, group)
  }
}

// If just one item is eligible, that's the one that any group would send the focus back to.
proof fn only_item_is_remembered<Id: Key + Copy + Owned>(
  position: Position<Id>,
  after: Tree<Id>,
  scope: Id?,
  id: Id,
) {
  require every other: Id { other == id or not after.qualifies(other, scope) }
  claim position.heeds_memories(id, after, scope, :lost)

  prove every group: Id, last: Id {
    if after.encloses(scope, group) and after.qualifies(last, group) { last == id }
  } by {
    if scope is some(root) { tree.nesting_is_transitive(after, last, group, root) }
  }
}

// Forgetting what the removed groups remembered doesn't change where the focus lands.
proof fn only_present_groups_resume<Id: Key + Copy + Owned>(
  before: Position<Id>,
  after: Position<Id>,
  landing: Id,
  tree: Tree<Id>,
  scope: Id?,
  id: Id,
) {
  require after.current == before.current
  require every group: Id {
    if tree.has(group) { after.last_in(group) == before.last_in(group) }
  }

  claim if after.arrives_at(landing, tree, scope, id, :lost) {
    before.arrives_at(landing, tree, scope, id, :lost)
  }

  prove every group: Id {
    after.sends_back(tree, group, :lost) == before.sends_back(tree, group, :lost)
  }
}

// Whether a group holds just these items, which are enabled, and the focus has been on none of them
// other than one that it's on, unchosen.
internal spec fn FocusManager.is_new_dialog(self, dialog: Id, items: [Id], start: Id) -> Bool {
  @tree.is_group(dialog)
    and @tree.parent(dialog) is none
    and @tree.settings(dialog)?.is_enabled == true
    and @tree.start(dialog) == start
    and (every id: Id {
      (id != dialog and @tree.encloses(dialog, id)) == items.has(id)
    })
    and (every id in items { @tree.parent(id) == dialog and @tree.qualifies(id, dialog) })
    and if @position.is_below(@tree, dialog) {
      @position.is_unchosen
    } else {
      @position.last_in(dialog) is none
    }
}

internal proof fn dialog_grows<Id: Key + Copy + Owned>(
  before: FocusManager<Id>,
  after: FocusManager<Id>,
  dialog: Id,
  items: [Id],
  item: Id,
  start: Id,
) {
  require before.is_new_dialog(dialog, items, start), not before.has(item)
  require after.puts(before, item, dialog, Settings { role: :item })
  require after.keeps_memories_of(before)
  require after.focused() == before.focused()
    or (after.focused() == item and after.position.is_unchosen)
  require if before.position.is_unchosen { after.position.is_unchosen }
  require every other: Id, scope: Id? {
    other == item
      or (after.tree.encloses(scope, other) == before.tree.encloses(scope, other)
        and after.tree.qualifies(other, scope) == before.tree.qualifies(other, scope))
  }

  claim after.is_new_dialog(dialog, items + [item], start)
}

// The dialog is the only group around its items, so it decides, and nothing can resume.
internal proof fn dialog_begins<Id: Key + Copy + Owned>(
  before: FocusManager<Id>,
  after: FocusManager<Id>,
  dialog: Id,
  items: [Id],
  start: Id,
) {
  require before.is_new_dialog(dialog, items, start), items.has(start)
  require identical(after.tree, before.tree), after.traps.scope() == dialog
  require after.focused() is some(landing)
    and if before.position.is_below(before.tree, dialog) {
      before.focused() is some(aim)
        and before.position.lands_at(landing, before.tree, dialog, aim, :afresh)
    } else {
      before.position.enters_at(landing, before.tree, dialog)
    }

  claim after.focused() == start

  landing = after.position.current else return
  prove every group: Id, id: Id {
    before.tree.is_between(dialog, group, id) == (group == dialog and items.has(id))
  } by {
    tree.nesting_is_transitive(before.tree, id, group, dialog)
  }

  prove before.tree.is_between(dialog, dialog, landing) and before.tree.qualifies(start, dialog)
}
