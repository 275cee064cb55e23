// Chooses the item that a directional move goes to.

import ./geometry { Direction, Rect, is_ahead, score }
import ./position { Position }
import ./tree { Tree }

// A press of an arrow, with the focus on `from` and the active trap on `trap`.
pub data Arrow<Id: Key + Copy + Owned> { from: Id, trap: Id?, direction: Direction }

// Where the arrow leads. That's `from` if the focus should stay.
pub fn Arrow.target(self, tree: Tree<Id>, position: Position<Id>) -> Id {
  outward = [@from] + tree.ancestors(@from, @trap)
  owner = @edge_owner(tree, outward)
  if @search(tree, position, outward, owner else @trap, is_wrapping: false) is some(id) {
    return id
  }

  match tree.edge(owner else return @from, @direction) {
    some(:wrap) => @search(tree, position, outward, owner, is_wrapping: true) else @from
    some(:go_to(id)) => position.way_into(tree, id) else panic("a Go to that counts has a way in")
    else => @from
  }
}

// The first thing whose edge counts, of those from the focused item out to the trap.
fn Arrow.edge_owner(self, tree: Tree<Id>, outward: [Id]) -> Id? {
  first = try outward.first_where(id => tree.edge(id, @direction) != :leave)
  wall = outward.first_where(id => tree.edge(id, @direction) is some(:stop | :wrap))
  if first == wall { return wall }

  // Every level may have a Go to that leads nowhere, so one scan settles them all.
  destinations = tree.focusable(wall else @trap)
  outward.first_where(id => {
    id == wall or (tree.edge(id, @direction) is some(:go_to(to)) and destinations.has(to))
  })
}

// Chooses among the eligible items in the scope that lie in the direction. Returns none if there
// are none, or the focused item has no rectangle.
fn Arrow.search(
  self,
  tree: Tree<Id>,
  position: Position<Id>,
  outward: [Id],
  scope: Id?,
  is_wrapping: Bool,
) -> Id? {
  claim if result is some(id) { tree.qualifies(id, scope) }
  claim if result is some(id) {
    is_wrapping
      or (is_toward(tree, @from, id, @direction) and leads_to(tree, @from, id, @direction))
  } else {
    every id: Id {
      not (tree.qualifies(id, scope) and is_toward(tree, @from, id, @direction))
    }
  }

  move = Move {
    from: try tree.rect(@from),
    direction: @direction,
    is_wrapping,
    around: Set.of(outward),
  }

  candidates = tree.tab_order(scope).filter(id => move.can_reach(tree, id))
  if candidates.is_empty() { return none }
  regions = move.regions(tree, scope)
  nearest = try candidates.min_by(id => {
    (move.score_of(tree, regions.get(id) else id), move.score_of(tree, id))
  })

  position.resume(tree, scope, nearest, (group, last) => {
    tree.settings(group)?.role == :group(:remembered)
      and not move.around.has(group)
      and move.can_reach(tree, last)
  })
}

// `around` has the focused item and its ancestors, as far as the active trap.
type Move<Id: Key + Copy + Owned> {
  from: Rect,
  direction: Direction,
  is_wrapping: Bool,
  around: Set<Id>,
}

// A wrap starts from so far back that every rectangle lies ahead. That would add the same distance
// to every score, so `from` can stay where it is.
fn Move.can_reach(self, tree: Tree<Id>, id: Id) -> Bool {
  tree.rect(id) is some(rect) and (@is_wrapping or is_ahead(@from, rect, @direction))
}

// An item competes first by the rectangle of its region, which is the outermost group with one that
// it would bring the focus into. So a short row that's given its full width isn't skipped for a
// longer one beyond it. Regions are handed down in one pass, to keep a move linear in a deep tree.
fn Move.regions(self, tree: Tree<Id>, scope: Id?) -> Map<Id, Id> {
  claim every _, region in result { tree.rect(region) is not none }

  var regions = Map<Id, Id>()
  for id in tree.walk(scope, only_active: true) {
    if id == scope { continue }
    parent = tree.parent(id) else continue
    if regions.get(parent) is some(region) {
      regions[id] = region
    } else if tree.is_group(parent) and not @around.has(parent) and @can_reach(tree, parent) {
      regions[id] = parent
    }
  }

  regions
}

// It's inline so that what its caller knows proves that it can't panic.
inline fn Move.score_of(self, tree: Tree<Id>, id: Id) -> geometry.Score {
  score(@from, tree.rect(id) else panic("what can be reached has a rectangle"), @direction)
}

pub spec fn leads_to<Id: Key + Copy + Owned>(
  tree: Tree<Id>,
  from: Id?,
  to: Id,
  direction: Direction,
) -> Bool {
  from is some(id)
    and tree.rect(id) is some(a)
    and tree.rect(to) is some(b)
    and geometry.advances(a, b, direction)
}

pub spec fn is_toward<Id: Key + Copy + Owned>(
  tree: Tree<Id>,
  from: Id?,
  to: Id,
  direction: Direction,
) -> Bool {
  from is some(id)
    and tree.rect(id) is some(a)
    and tree.rect(to) is some(b)
    and geometry.lies_toward(a, b, direction)
}
