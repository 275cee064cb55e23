part of tree

// A walk finds an item at its start, or else when it visits the item's parent.
spec fn Tree.is_found(self, id: Id, scope: Id?, only_active: Bool, visited: [Id]) -> Bool {
  if not @is_walked(id, scope, only_active) { return false }
  parent = @nodes[id].parent else return true
  id == scope or visited.count_of(parent) > 0
}

// A walk that has visited all that it found has missed nothing.
proof fn walk_is_complete<Id: Key + Copy + Owned>(
  tree: Tree<Id>,
  scope: Id?,
  only_active: Bool,
  visited: [Id],
  id: Id,
) {
  require every other: Id {
    visited.count_of(other) == Int(tree.is_found(other, scope, only_active, visited))
  }

  decreases if tree.nodes.has(id) { tree.nodes[id].depth + 1 } else { 0 }
  claim visited.count_of(id) == Int(tree.is_walked(id, scope, only_active))

  if tree.parent(id) is some(parent) { walk_is_complete(tree, scope, only_active, visited, parent) }
}

proof fn descent_is_transitive<Id: Key + Copy + Owned>(
  nodes: Map<Id, Node<Id>>,
  id: Id,
  middle: Id,
  top: Id,
) {
  decreases if nodes.has(id) { nodes[id].depth + 1 } else { 0 }
  claim if descends(nodes, id, middle) and descends(nodes, middle, top) { descends(nodes, id, top) }

  if nodes.has(id) and is_attached(nodes, id) and nodes[id].parent is some(parent) {
    descent_is_transitive(nodes, parent, middle, top)
  }
}

// A change that leaves an item and its ancestors alone doesn't affect whether it qualifies.
proof fn only_ancestors_matter<Id: Key + Copy + Owned>(
  a: Tree<Id>,
  b: Tree<Id>,
  id: Id,
  scope: Id?,
) {
  require a.has(id)
  require every above: Id {
    if descends(a.nodes, id, above) {
      b.has(above)
        and b.nodes[above].parent == a.nodes[above].parent
        and b.nodes[above].settings.is_enabled == a.nodes[above].settings.is_enabled
    }
  }

  decreases a.nodes[id].depth
  claim b.encloses(scope, id) == a.encloses(scope, id) and b.is_live(id) == a.is_live(id)

  if a.parent(id) is some(parent) { only_ancestors_matter(a, b, parent, scope) }
}

proof fn disabling_reaches_within<Id: Key + Copy + Owned>(
  a: Tree<Id>,
  b: Tree<Id>,
  id: Id,
  group: Id,
) {
  require a.encloses(group, id), b.has(group), not b.nodes[group].settings.is_enabled
  require every other: Id { b.parent(other) == a.parent(other) }
  decreases a.nodes[id].depth
  claim not b.is_live(id)

  if id != group and a.parent(id) is some(parent) { disabling_reaches_within(a, b, parent, group) }
}

pub proof fn liveness_means_all_enabled<Id: Key + Copy + Owned>(tree: Tree<Id>, id: Id) {
  decreases if tree.nodes.has(id) { tree.nodes[id].depth + 1 } else { 0 }
  claim tree.is_live(id)
    == (tree.has(id) and every above: Id {
      if tree.encloses(above, id) { tree.settings(above)?.is_enabled == true }
    })

  if tree.parent(id) is some(parent) { liveness_means_all_enabled(tree, parent) }
}
