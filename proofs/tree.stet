part of tree

// A walk finds an item at its start, or else when it visits the item's parent.
spec fn Tree.is_found(self, id: Id, scope: Id?, only_enabled: Bool, visited: [Id]) -> Bool {
  if not @is_walked(id, scope, only_enabled) { return false }
  parent = @nodes[id].parent else return true
  id == scope or visited.count_of(parent) > 0
}

// A walk that has visited all that it found has missed nothing.
proof fn walk_is_complete<Id: Key + Copy + Owned>(
  tree: Tree<Id>,
  scope: Id?,
  only_enabled: Bool,
  visited: [Id],
  id: Id,
) {
  require every other: Id {
    visited.count_of(other) == Int(tree.is_found(other, scope, only_enabled, visited))
  }

  decreases if tree.nodes.has(id) { tree.nodes[id].depth + 1 } else { 0 }
  claim visited.count_of(id) == Int(tree.is_walked(id, scope, only_enabled))

  if tree.parent(id) is some(parent) {
    walk_is_complete(tree, scope, only_enabled, visited, parent)
  }
}

proof fn descent_is_transitive<Id: Key + Copy + Owned>(
  nodes: Map<Id, Node<Id>>,
  id: Id,
  middle: Id,
  top: Id,
) {
  decreases if nodes.has(id) { nodes[id].depth + 1 } else { 0 }
  claim if descends(nodes, id, middle) and descends(nodes, middle, top) { descends(nodes, id, top) }

  if nodes.has(id) and is_attached(nodes, id) and nodes[id].parent is some(parent) {
    descent_is_transitive(nodes, parent, middle, top)
  }
}

// A change that leaves an item and its ancestors alone doesn't affect whether it qualifies.
proof fn only_ancestors_matter<Id: Key + Copy + Owned>(
  a: Tree<Id>,
  b: Tree<Id>,
  id: Id,
  scope: Id?,
) {
  require a.has(id)
  require every above: Id {
    if descends(a.nodes, id, above) {
      b.has(above)
        and b.nodes[above].parent == a.nodes[above].parent
        and b.nodes[above].settings.is_enabled == a.nodes[above].settings.is_enabled
    }
  }

  decreases a.nodes[id].depth
  claim b.encloses(scope, id) == a.encloses(scope, id) and b.lives(id) == a.lives(id)

  if a.parent(id) is some(parent) { only_ancestors_matter(a, b, parent, scope) }
}

// If nothing was eligible before a change to id, then whatever is eligible afterward is within id.
pub proof fn gains_are_within<Id: Key + Copy + Owned>(
  before: Tree<Id>,
  after: Tree<Id>,
  id: Id,
  scope: Id?,
) {
  require every other: Id { other == id or after.agrees_with(before, other) }
  claim if every other: Id { not before.qualifies(other, scope) } {
    after.has_all_eligible_in(id, scope)
  }

  prove every other: Id {
    not after.qualifies(other, scope) or after.encloses(id, other) or before.qualifies(other, scope)
  } by {
    if after.has(other) and not after.encloses(id, other) {
      only_ancestors_matter(after, before, other, scope)
    }
  }
}

// What's left after removing all that's in `removed` is where it was, and as live as it was.
proof fn removal_spares_the_rest<Id: Key + Copy + Owned>(
  a: Tree<Id>,
  b: Tree<Id>,
  removed: Id,
  id: Id,
  scope: Id?,
) {
  require every other: Id {
    b.nodes.get(other) == if descends(a.nodes, other, removed) { none } else { a.nodes.get(other) }
  }

  decreases if a.nodes.has(id) { a.nodes[id].depth + 1 } else { 0 }
  claim if b.has(id) {
    b.encloses(scope, id) == a.encloses(scope, id) and b.lives(id) == a.lives(id)
  }

  if a.parent(id) is some(parent) { removal_spares_the_rest(a, b, removed, parent, scope) }
}

proof fn disabling_reaches_within<Id: Key + Copy + Owned>(
  a: Tree<Id>,
  b: Tree<Id>,
  id: Id,
  group: Id,
) {
  require a.encloses(group, id), b.has(group), not b.nodes[group].settings.is_enabled
  require every other: Id { b.parent(other) == a.parent(other) }
  decreases a.nodes[id].depth
  claim not b.lives(id)

  if id != group and a.parent(id) is some(parent) { disabling_reaches_within(a, b, parent, group) }
}

pub proof fn liveness_means_all_enabled<Id: Key + Copy + Owned>(tree: Tree<Id>, id: Id) {
  decreases if tree.nodes.has(id) { tree.nodes[id].depth + 1 } else { 0 }
  claim tree.lives(id)
    == (tree.has(id) and every above: Id {
      if tree.encloses(above, id) { tree.settings(above)?.is_enabled == true }
    })

  if tree.parent(id) is some(parent) { liveness_means_all_enabled(tree, parent) }
}

// Of two things that are both around an item, one is around the other.
pub proof fn ancestors_are_in_line<Id: Key + Copy + Owned>(tree: Tree<Id>, id: Id, a: Id, b: Id) {
  decreases if tree.nodes.has(id) { tree.nodes[id].depth + 1 } else { 0 }
  claim if tree.encloses(a, id) and tree.encloses(b, id) {
    tree.encloses(a, b) or tree.encloses(b, a)
  }

  if tree.parent(id) is some(parent) { ancestors_are_in_line(tree, parent, a, b) }
}

// The child of `parent` that has id inside it.
spec fn Tree.child_toward(self, parent: Id?, id: Id) -> Id {
  decreases if @nodes.has(id) { @nodes[id].depth + 1 } else { 0 }
  claim if @encloses(parent, id) and id != parent {
    @encloses(result, id) and @parent(result) == parent
  }

  above = @parent(id) else return id
  if above == parent { id } else { @child_toward(parent, above) }
}

// If a search for id's heir has found nothing up to `at`, the rest of at's parent is closest. What
// could inherit there is the parent itself, and the enabled items of at's siblings.
proof fn siblings_are_closest<Id: Key + Copy + Owned>(tree: Tree<Id>, id: Id, at: Id, scope: Id?) {
  require at != scope, tree.encloses(scope, at), tree.encloses(at, id), tree.encloses(scope, id)
  require every other: Id {
    not (tree.could_inherit(other, id, scope) and tree.encloses(at, other))
  }

  claim every found: Id {
    if tree.encloses(tree.parent(at), found) and tree.could_inherit(found, id, scope) {
      tree.is_closest_heir(found, id, scope)
    }
  } by {
    prove every other: Id, group: Id? {
      if tree.could_inherit(other, id, scope)
          and tree.encloses(group, id)
          and tree.encloses(group, other)
          and tree.encloses(tree.parent(at), found) {
        tree.encloses(group, found)
      }
    } by {
      if group is some(g) { ancestors_are_in_line(tree, id, at, g) }
    }
  }

  claim every found: Id, sibling: Id {
    if sibling != at and tree.parent(sibling) == tree.parent(at) and tree.encloses(sibling, found) {
      tree.encloses(tree.parent(at), found)
        and tree.could_inherit(found, id, scope) == tree.is_enabled_item(found, sibling)
    }
  } by {
    sibling_could_inherit(tree, id, at, scope, sibling, found)
  }

  claim if tree.parent(at) is some(parent) {
    tree.encloses(parent, id)
      and tree.could_inherit(parent, id, scope) == (tree.nodes[parent].settings.role is :item)
  } by {
    if tree.parent(at) is some(p) {
      descent_is_transitive(tree.nodes, id, at, p)
      prove every above: Id {
        if tree.encloses(above, p) { tree.encloses(above, id) }
      }
    }
  }
}

// For what's in a sibling of something around id, all that's above that sibling is above id too.
proof fn sibling_could_inherit<Id: Key + Copy + Owned>(
  tree: Tree<Id>,
  id: Id,
  at: Id,
  scope: Id?,
  sibling: Id,
  found: Id,
) {
  require at != scope, tree.encloses(scope, at), tree.encloses(at, id)
  require sibling != at, tree.parent(sibling) == tree.parent(at), tree.encloses(sibling, found)
  claim tree.encloses(tree.parent(at), found)
  claim tree.could_inherit(found, id, scope) == tree.is_enabled_item(found, sibling)

  descent_is_transitive(tree.nodes, found, id, at)
  ancestors_are_in_line(tree, found, at, sibling)
  if tree.parent(at) is some(p) {
    descent_is_transitive(tree.nodes, found, sibling, p)
    descent_is_transitive(tree.nodes, id, at, p)
    if scope is some(s) { descent_is_transitive(tree.nodes, found, p, s) }
  }

  prove tree.encloses(scope, found) and not tree.encloses(id, found)
  prove every above: Id {
    if tree.encloses(above, found) { tree.encloses(above, id) != tree.encloses(sibling, above) }
  } by {
    ancestors_are_in_line(tree, found, above, sibling)
    ancestors_are_in_line(tree, id, at, sibling)
    descent_is_transitive(tree.nodes, id, above, sibling)
    if tree.parent(at) is some(p) { descent_is_transitive(tree.nodes, id, p, above) }
  }

  walked_means_all_enabled(tree, found, sibling)
}

proof fn walked_means_all_enabled<Id: Key + Copy + Owned>(tree: Tree<Id>, id: Id, group: Id) {
  require tree.encloses(group, id)
  decreases tree.nodes[id].depth
  claim tree.is_walked(id, group, only_enabled: true) == every above: Id {
    if tree.encloses(above, id) and tree.encloses(group, above) {
      tree.nodes[above].settings.is_enabled
    }
  }

  if id != group and tree.parent(id) is some(parent) {
    walked_means_all_enabled(tree, parent, group)
  }
}

// Where nothing above `start` is disabled, and only id's items are eligible in it, its heir is id's
// neighbor.
proof fn heir_is_neighbor<Id: Key + Copy + Owned>(
  tree: Tree<Id>,
  id: Id,
  start: Id,
  scope: Id?,
  heir: Id?,
) {
  require tree.encloses(start, id), tree.is_closest_heir(heir, start, scope)
  require every above: Id {
    if above != start and tree.encloses(above, start) { tree.nodes[above].settings.is_enabled }
  }

  require every other: Id {
    if tree.qualifies(other, scope) {
      tree.encloses(scope, start) and (if tree.encloses(start, other) { tree.encloses(id, other) })
    }
  }

  claim if heir is some(found) {
    tree.qualifies(found, scope) and not tree.encloses(id, found)
  } by {
    if heir is some(item) {
      liveness_means_all_enabled(tree, item)
      descent_is_transitive(tree.nodes, item, id, start)
    }
  }

  claim every other: Id, group: Id? {
    if tree.qualifies(other, scope)
        and not tree.encloses(id, other)
        and tree.encloses(group, id)
        and tree.encloses(group, other) {
      heir is some(item) and tree.encloses(group, item)
    }
  } by {
    liveness_means_all_enabled(tree, other)
    prove tree.could_inherit(other, start, scope)
    if group is some(g) { ancestors_are_in_line(tree, id, start, g) }
  }
}

// If a group and a scope have anything in common, then one of them has all that's in the other.
pub proof fn scopes_nest<Id: Key + Copy + Owned>(tree: Tree<Id>, group: Id, scope: Id?) {
  claim every common: Id, a: Id, b: Id {
    if tree.encloses(group, common)
        and tree.encloses(scope, common)
        and tree.encloses(group, a)
        and tree.encloses(scope, b) {
      tree.encloses(scope, a) or tree.encloses(group, b)
    }
  } by {
    if scope is some(root) {
      ancestors_are_in_line(tree, common, group, root)
      descent_is_transitive(tree.nodes, a, group, root)
    }
  }
}

// A change that leaves the parents of an item and its ancestors alone doesn't affect what it's in.
proof fn only_parents_matter<Id: Key + Copy + Owned>(a: Tree<Id>, b: Tree<Id>, id: Id, scope: Id?) {
  require a.has(id)
  require every above: Id {
    if descends(a.nodes, id, above) {
      b.has(above) and b.nodes[above].parent == a.nodes[above].parent
    }
  }

  decreases a.nodes[id].depth
  claim b.encloses(scope, id) == a.encloses(scope, id)

  if a.parent(id) is some(parent) { only_parents_matter(a, b, parent, scope) }
}

pub proof fn nesting_is_transitive<Id: Key + Copy + Owned>(
  tree: Tree<Id>,
  id: Id,
  middle: Id,
  top: Id,
) {
  claim if tree.encloses(middle, id) and tree.encloses(top, middle) { tree.encloses(top, id) }
  claim if tree.encloses(middle, id) and tree.encloses(id, middle) { id == middle }

  descent_is_transitive(tree.nodes, id, middle, top)
}

// Nothing is deeper than the tree is large, so a depth can't overflow.
proof fn depths_are_bounded<Id: Key + Copy + Owned>(tree: Tree<Id>) {
  claim every id: Id {
    if tree.nodes.has(id) { tree.nodes[id].depth < tree.nodes.size }
  } by {
    depth_is_bounded(tree, id, SpecMap.of(tree.nodes))
  }
}

proof fn depth_is_bounded<Id: Key + Copy + Owned>(
  tree: Tree<Id>,
  id: Id,
  pool: SpecMap<Id, Node<Id>>,
) {
  require tree.has(id),
    every above: Id {
      if descends(tree.nodes, id, above) { pool.has(above) }
    }

  decreases tree.nodes[id].depth
  claim tree.nodes[id].depth < pool.size()

  if tree.parent(id) is some(parent) { depth_is_bounded(tree, parent, pool.without(id)) }
}

pub proof fn liveness_goes_up<Id: Key + Copy + Owned>(tree: Tree<Id>, id: Id, group: Id) {
  decreases if tree.nodes.has(id) { tree.nodes[id].depth + 1 } else { 0 }
  claim if tree.lives_in(id, group) { tree.lives(group) }

  if tree.parent(id) is some(parent) { liveness_goes_up(tree, parent, group) }
}

// A search for id's neighbor misses nothing by starting at its outermost disabled ancestor.
proof fn search_starts_at<Id: Key + Copy + Owned>(tree: Tree<Id>, id: Id, start: Id, scope: Id?) {
  require tree.encloses(scope, id), tree.encloses(start, id)
  require start == id or not tree.nodes[start].settings.is_enabled
  require every above: Id {
    if above != start and tree.encloses(above, start) and tree.encloses(above, id) {
      tree.nodes[above].settings.is_enabled
    }
  }

  claim every above: Id {
    if above != start and tree.encloses(above, start) { tree.nodes[above].settings.is_enabled }
  } by {
    descent_is_transitive(tree.nodes, id, start, above)
  }

  claim every other: Id {
    if tree.qualifies(other, scope) {
      tree.encloses(scope, start) and (if tree.encloses(start, other) { tree.encloses(id, other) })
    }
  } by {
    liveness_goes_up(tree, other, start)
    if scope is some(root) { ancestors_are_in_line(tree, id, start, root) }
  }
}

// Each node stays one level below its parent, if all that's in id shifts as far as id itself does.
proof fn shifting_keeps_attached<Id: Key + Copy + Owned>(
  tree: Tree<Id>,
  nodes: Map<Id, Node<Id>>,
  id: Id,
  parent: Id?,
  shift: Int,
  other: Id,
) {
  require tree.has(id)
  require if parent is some(group) {
    tree.has(group)
      and not tree.encloses(id, group)
      and tree.nodes[id].depth + shift == tree.nodes[group].depth + 1
  } else {
    tree.nodes[id].depth + shift == 0
  }

  require every node: Id { nodes.has(node) == tree.has(node) }
  require every node: Id {
    if nodes.has(node) {
      nodes[node].parent == (if node == id { parent } else { tree.nodes[node].parent })
        and nodes[node].depth
          == tree.nodes[node].depth + if tree.encloses(id, node) { shift } else { 0 }
    }
  }

  claim is_attached(nodes, other)
}
