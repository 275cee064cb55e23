// Chooses the item that a directional move goes to.

import ./geometry { Direction, Rect, is_ahead, score }
import ./position { Position }
import ./tree { Tree }

// Returns none if the focused item has no rectangle, or no eligible item lies in the direction.
pub fn target<Id: Key + Copy + Owned>(
  tree: Tree<Id>,
  position: Position<Id>,
  scope: Id?,
  direction: Direction,
) -> Id? {
  focused = try position.current
  move = Move { from: try tree.rect(focused), direction, around: Set.of(tree.ancestors(focused)) }
  candidates = tree.tab_order(scope).filter(id => move.can_reach(tree, id))
  nearest = try candidates.min_by(id => move.rank(tree, id))
  for group in move.groups_entered(tree, nearest) {
    is_resumed = tree.settings(group)?.role == :group(:remembered)
    if is_resumed and position.recall(tree, group) is some(id) and candidates.has(id) { return id }
  }

  nearest
}

// `around` has the ancestors of the focused item.
type Move<Id: Key + Copy + Owned> { from: Rect, direction: Direction, around: Set<Id> }

fn Move.can_reach(self, tree: Tree<Id>, id: Id) -> Bool {
  tree.rect(id) is some(rect) and is_ahead(@from, rect, @direction)
}

// The ancestors of id that don't hold the focus yet, outermost first.
fn Move.groups_entered(self, tree: Tree<Id>, id: Id) -> List<Id> {
  tree.ancestors(id).filter(group => not @around.has(group)).reversed()
}

// An item competes first by the rectangle of the outermost group that it would bring the focus
// into. So a short row that's given its full width isn't skipped for a longer one beyond it.
fn Move.rank(self, tree: Tree<Id>, id: Id) -> (geometry.Score, geometry.Score) {
  region = @groups_entered(tree, id).first_where(group => @can_reach(tree, group)) else id
  (@score_of(tree, region), @score_of(tree, id))
}

fn Move.score_of(self, tree: Tree<Id>, id: Id) -> geometry.Score {
  score(@from, tree.rect(id) else panic("what can be reached has a rectangle"), @direction)
}
