part of steering

// If no Stop or Wrap in the trap is closer to the focus than the scope, then all that's in the
// scope is in every one of them, and in the trap.
proof fn innermost_wall_decides<Id: Key + Copy + Owned>(
  arrow: Arrow<Id>,
  tree: Tree<Id>,
  scope: Id?,
) {
  require tree.encloses(arrow.trap, arrow.from)
  require scope == arrow.trap or (scope is some(id) and arrow.starts_in(tree, id))
  require every wall: Id {
    if arrow.starts_in(tree, wall) and arrow.is_wall(tree, wall) {
      scope is some(id) and tree.encloses(wall, id)
    }
  }

  claim every to: Id {
    if tree.encloses(scope, to) { tree.encloses(arrow.trap, to) }
  } by {
    if scope is some(id) and arrow.trap is some(root) { nesting_is_transitive(tree, to, id, root) }
  }

  claim every to: Id, wall: Id {
    if tree.encloses(scope, to) and tree.encloses(wall, arrow.from) and arrow.is_wall(tree, wall) {
      tree.encloses(wall, to)
    }
  } by {
    if arrow.trap is some(root) { ancestors_are_in_line(tree, arrow.from, wall, root) }
  }
}

// A group that a Go to can reach is around the focus, or else wholly within the walls and the trap.
proof fn group_is_within_walls<Id: Key + Copy + Owned>(
  arrow: Arrow<Id>,
  tree: Tree<Id>,
  group: Id,
) {
  require tree.encloses(arrow.trap, arrow.from), arrow.can_go_to(tree, group)
  claim every to: Id {
    if tree.is_group(group) and not tree.encloses(group, arrow.from) and tree.encloses(group, to) {
      tree.encloses(arrow.trap, to) and arrow.passes_no_wall(tree, to)
    }
  } by {
    scopes_nest(tree, group, arrow.trap)
    prove every wall: Id {
      if tree.is_group(group)
          and not tree.encloses(group, arrow.from)
          and tree.encloses(group, to)
          and tree.encloses(wall, arrow.from)
          and arrow.is_wall(tree, wall) {
        tree.encloses(wall, to)
      }
    } by {
      scopes_nest(tree, group, wall)
    }
  }
}
