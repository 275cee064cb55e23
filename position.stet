// Where the focus is, and where it last was in each group. The one way to move it updates both.
//
// Tab, and any move to a particular item, goes straight there. Every other move picks an aim, and
// `landing` says where the groups around that send it, given what kind of move it is.

part proofs/position

import ./geometry { Heading, lies_toward }
import ./traps { Trap }
import ./tree { Tree, ancestors_are_in_line, liveness_goes_up, nesting_is_transitive }

// A kind of move that a group can divert, to the item that it remembers or else to its start.
pub type Approach =
  // `focus` on a group, a Go to, a trap that opens with the focus outside it, or a focus that was
  // nowhere.
  | by_name
  // A trap that opens around an unchosen focus. That visit is no memory, so it turns off no start.
  | afresh
  // A lost focus, or a closing trap with no earlier item to restore. It ignores starts, and an item
  // with children can divert it as a group can.
  | lost
  // A group only diverts an arrow if its entry says so, and to an item that the arrow can reach.
  | arrow(Heading)

// Whether the move lets a group divert it to an item.
fn Approach.allows<Id: Key + Copy + Owned>(self, tree: Tree<Id>, group: Id, item: Id) -> Bool {
  claim result == @admits(tree, group, item)

  match self {
    :by_name | :afresh => tree.is_group(group)
    :lost => true
    :arrow(heading) =>
      tree.settings(group)?.role == :group(:remembered) and heading.can_reach(tree.rect(item))
  }
}

// What's remembered may since have been disabled or removed, so it's checked when it's recalled.
// `is_unchosen` says that the focus took its item as that was added, and that since then it hasn't
// moved and nobody has asked for that item.
pub type Position<Id: Key + Copy + Owned> {
  pub readonly current: Id?,
  pub readonly is_unchosen: Bool,
  last_within: Map<Id, Id>,
}

pub fn Position.new() -> Position<Id> {
  Position { current: none, is_unchosen: false, last_within: Map() }
}

pub fn Position.go_to(edit self, tree: Tree<Id>, target: Id?) {
  claim @current == target
  claim @records_visit(old self, tree) and @stays_unchosen(old self)

  if target != @current { @is_unchosen = false }
  @current = target
  id = target else return
  groups = tree.ancestors(id)
  for done, group in groups {
    invariant every other: Id {
      @last_within.get(other)
        == if groups[..done].has(other) { target } else { (old @last_within).get(other) }
    }

    @last_within[group] = id
  }
}

// Goes to an item that has just been added, since nothing else is eligible.
pub fn Position.take_added(edit self, tree: Tree<Id>, id: Id) {
  @go_to(tree, id)
  @is_unchosen = true
}

pub fn Position.mark_chosen(edit self) { @is_unchosen = false }

// Goes to the target if there is one, and returns whether the focus moved.
pub fn Position.move_to(edit self, tree: Tree<Id>, target: Id?) -> Bool {
  if target is none or target == @current { return false }
  @go_to(tree, target)
  true
}

// Catches up with a change to the tree. The focus keeps its item if it can, and makes for the
// neighbor if it can't. `gained` holds all that may have become eligible, and is none if nothing
// has.
pub fn Position.follow_change(edit self, tree: Tree<Id>, scope: Id?, gained: Id?, neighbor: Id?) {
  claim @records_visit(old self, tree) and @stays_unchosen(old self)
  claim if old @current is some(id) {
    @is_valid(tree, scope)
      and if tree.qualifies(id, scope) {
        @current == id
      } else {
        @recovers_from(old self, tree, scope, neighbor)
      }
  } else {
    (if tree.has_all_eligible_in(gained, scope) { @is_valid(tree, scope) })
      and if @current is some(landing) { (old self).heeds_groups(landing, tree, scope) }
  }

  match @current {
    none => if gained is some(id) { @come_from_nowhere(tree, scope, id) }
    some(id) if tree.is_eligible(id, scope) => @go_to(tree, id)  // It may be in other groups now.
    some(_) => @recover(tree, scope, neighbor)
  }
}

// Lands a lost focus. It makes for the aim if that's eligible, or else for the first item.
fn Position.recover(edit self, tree: Tree<Id>, scope: Id?, aim: Id?) {
  claim @is_valid(tree, scope) and @records_visit(old self, tree) and @stays_unchosen(old self)
  claim @recovers_from(old self, tree, scope, aim)

  if aim is some(id) and tree.is_eligible(id, scope) {
    return @go_to(tree, @landing(tree, scope, id, :lost))
  }

  first = tree.tab_order(scope).first() else return @go_to(tree, none)
  @go_to(tree, @landing(tree, scope, first, :lost))
}

// Comes in from nowhere if anything is eligible now, as if the scope had been focused. Such an item
// can only be within `gained`, so the rest of the tree isn't scanned.
fn Position.come_from_nowhere(edit self, tree: Tree<Id>, scope: Id?, gained: Id) {
  require @current is none
  claim @records_visit(old self, tree) and @stays_unchosen(old self)
  claim if tree.has_all_eligible_in(gained, scope) { @is_valid(tree, scope) }
  claim if @current is some(landing) { (old self).heeds_groups(landing, tree, scope) }

  first = tree.first_eligible_in(gained, scope) else return
  @go_to(tree, @landing(tree, scope, first, :by_name))
}

// Goes into a trap that has just opened. A focus that's in there already stays, unless it's
// unchosen. Otherwise a dialog that's filled while the focus is nowhere would open on whatever was
// added first.
pub fn Position.enter_trap(edit self, tree: Tree<Id>, root: Id) {
  claim @records_visit(old self, tree) and @stays_unchosen(old self)
  claim if old @current is some(id) and tree.encloses(root, id) {
    if tree.lives(id) and tree.settings(id)?.role == :item {
      @is_valid(tree, root)
        and @current is some(landing)
        and if old @is_unchosen {
          (old self).lands_at(landing, tree, root, id, :afresh)
        } else {
          landing == id
        }
    }
  } else {
    @is_valid(tree, root)
      and if @current is some(landing) {
        if tree.is_group(root) {
          (old self).enters_at(landing, tree, root)
        } else {
          landing == root
        }
      }
  }

  if @current is some(id) and tree.is_inside(id, root) {
    @go_to(tree, if @is_unchosen { @landing(tree, root, id, :afresh) } else { id })
  } else if @landing_by_name(tree, root) is some(id) and tree.is_eligible(id, root) {
    @go_to(tree, id)
  } else {
    prove every id: Id { not tree.qualifies(id, root) } by { liveness_goes_up(tree, id, root) }
    @go_to(tree, none)
  }
}

// Goes back to where it was before a trap that has now closed.
pub fn Position.leave_trap(edit self, tree: Tree<Id>, scope: Id?, closed: Trap<Id>) {
  if closed.eligible_earlier(tree, scope) is some(id) { return @go_to(tree, id) }
  @recover(tree, scope, closed.aim(tree, scope))
}

// Where asking for id by name leads, if that item is eligible. A group resumes, or else is entered
// toward its first item.
pub fn Position.landing_by_name(self, tree: Tree<Id>, id: Id) -> Id? {
  claim if not tree.is_group(id) { result == id }
  claim if tree.is_group(id) {
    if result is some(landing) {
      @enters_at(landing, tree, id)
    } else {
      every item: Id { not tree.qualifies(item, id) }
    }
  }

  if not tree.is_group(id) { return id }
  if @recall(tree, id) is some(last) { return last }
  @landing(tree, id, try tree.tab_order(id).first(), :by_name)
}

// Where a move that makes for `aim` lands. A start may change its goal, and then a group around the
// goal may resume. Landing elsewhere in that group would wipe out its memory, without the user
// having chosen to go there.
pub fn Position.landing(self, tree: Tree<Id>, scope: Id?, aim: Id, approach: Approach) -> Id {
  spec is_sound = tree.qualifies(aim, scope)
  claim if is_sound {
    tree.qualifies(result, scope) and @lands_at(result, tree, scope, aim, approach)
  }

  claim if is_sound and approach is :lost { @arrives_at(result, tree, scope, aim, approach) }
  claim if is_sound { @heeds_memories(result, tree, scope, approach) }
  claim if is_sound { @heeds_starts(result, tree, scope, approach) }
  claim if is_sound {
    result == aim or any group: Id { approach.admits(tree, group, result) }
  }

  // A group's start never takes the move outside that group.
  claim if is_sound { @stays_in_sender(result, tree, scope, aim, approach) }

  goal = @start_toward(tree, scope, aim, approach)
  landing = @resume(tree, scope, goal, approach)
  proof if is_sound {
    starts_are_heeded(self, tree, scope, aim, goal, landing, approach)
    leaves_only_if_sent(self, tree, scope, aim, goal, landing, approach)
  }

  landing
}

// The start of the outermost group around the aim, in the scope, that sends the move to its start.
// If there's none, the result is the aim.
fn Position.start_toward(self, tree: Tree<Id>, scope: Id?, aim: Id, approach: Approach) -> Id {
  claim if tree.qualifies(aim, scope) {
    tree.qualifies(result, scope) and @makes_for(result, tree, scope, aim, approach)
  }

  if approach is :lost { return aim }
  groups = tree.ancestors(aim, scope)
  var lineage = tree.lineage(groups)
  for level, group in reverse groups {
    invariant if tree.qualifies(aim, scope) {
      lineage.is_true_of(tree)
        and every outer in groups[level..] { not @sends_to_start(tree, outer, approach) }
    }

    start = tree.start(group) else continue
    if not approach.allows(tree, group, start) { continue }
    memory = if approach is :afresh { none } else { @last_within.get(group) }
    if memory is some(last) and lineage.is_eligible(tree, last, level) { continue }
    if lineage.is_eligible(tree, start, level) {
      prove if tree.qualifies(aim, scope) {
        @is_first_start(tree, scope, group, aim, approach)
      } by {
        prove every outer: Id {
          not (tree.is_between(scope, outer, group) and @sends_to_start(tree, outer, approach))
        } by {
          nesting_is_transitive(tree, aim, group, outer)
          nesting_is_transitive(tree, group, outer, outer)
        }
      }

      proof if scope is some(root) { nesting_is_transitive(tree, start, group, root) }
      return start
    }
  }

  aim
}

// The item that's remembered by the outermost group around the goal, in the scope, that sends the
// move back. If there's none, the result is the goal.
fn Position.resume(self, tree: Tree<Id>, scope: Id?, goal: Id, approach: Approach) -> Id {
  claim if tree.qualifies(goal, scope) {
    tree.qualifies(result, scope) and @arrives_at(result, tree, scope, goal, approach)
  }

  groups = tree.ancestors(goal, scope)
  var lineage = tree.lineage(groups)
  for level, group in reverse groups {
    invariant lineage.groups == groups
    invariant if tree.qualifies(goal, scope) {
      lineage.is_true_of(tree)
        and every outer in groups[level..] { not @sends_back(tree, outer, approach) }
    }

    last = @last_within.get(group) else continue
    if last == @current or not approach.allows(tree, group, last) { continue }
    proof if scope is some(root) { nesting_is_transitive(tree, last, group, root) }
    if lineage.is_eligible(tree, last, level) { return last }
  }

  goal
}

// The item that last had the focus below group, if that's still an eligible item of the group.
pub fn Position.recall(self, tree: Tree<Id>, group: Id) -> Id? {
  id = try @last_within.get(group)
  if tree.is_eligible(id, group) { id } else { none }
}

pub fn Position.forget(edit self, groups: [Id]) {
  claim @current == old @current
  claim every group: Id {
    @last_in(group) == if groups.has(group) { none } else { (old self).last_in(group) }
  }

  for group in groups { @last_within.swap_remove(group) }
}

// The focus is on an item that qualifies, or nowhere if none does.
pub spec fn Position.is_valid(self, tree: Tree<Id>, scope: Id?) -> Bool {
  if @current is some(id) {
    tree.qualifies(id, scope)
  } else {
    every id: Id { not tree.qualifies(id, scope) }
  }
}

// The item that last had the focus below group, whatever has become of it since.
pub spec fn Position.last_in(self, group: Id) -> Id? { @last_within.get(group) }

pub spec fn Position.is_below(self, tree: Tree<Id>, group: Id) -> Bool {
  @current is some(id) and id != group and tree.encloses(group, id)
}

// The groups around the focus remember it, and all others remember what they did before.
pub spec fn Position.records_visit(self, before: Position<Id>, tree: Tree<Id>) -> Bool {
  every group: Id {
    @last_in(group) == if @is_below(tree, group) { @current } else { before.last_in(group) }
  }
}

// A focus is only unchosen for as long as it doesn't move.
pub spec fn Position.stays_unchosen(self, before: Position<Id>) -> Bool {
  @is_unchosen == (before.is_unchosen and @current == before.current)
}

// Whether a lost focus resumed the groups that it entered, on its way to the aim if that's
// eligible.
pub spec fn Position.recovers_from(
  self,
  before: Position<Id>,
  tree: Tree<Id>,
  scope: Id?,
  aim: Id?,
) -> Bool {
  (if @current is some(landing) { before.heeds_memories(landing, tree, scope, :lost) })
    and if aim is some(id) and tree.qualifies(id, scope) {
      @current is some(landing) and before.arrives_at(landing, tree, scope, id, :lost)
    }
}

// The rule for Approach.allows.
pub spec fn Approach.admits<Id: Key + Copy + Owned>(
  self,
  tree: Tree<Id>,
  group: Id,
  item: Id,
) -> Bool {
  match self {
    :by_name | :afresh => tree.is_group(group)
    :lost => true
    :arrow(heading) => tree.settings(group)?.role == :group(:remembered)
      and tree.rect(item) is some(rect)
      and (heading.is_wrapping or lies_toward(heading.origin, rect, heading.direction))
  }
}

// Whether a group sends a move back to the eligible item that it remembers. One that remembers the
// focused item isn't being entered.
pub spec fn Position.sends_back(self, tree: Tree<Id>, group: Id, approach: Approach) -> Bool {
  @last_in(group) is some(last)
    and last != @current
    and tree.qualifies(last, group)
    and approach.admits(tree, group, last)
}

// Whether a group sends a move to a start that counts. Remembering any eligible item turns that
// off.
pub spec fn Position.sends_to_start(self, tree: Tree<Id>, group: Id, approach: Approach) -> Bool {
  approach is not :lost
    and (approach is :afresh or not (@last_in(group) is some(last) and tree.qualifies(last, group)))
    and tree.start(group) is some(start)
    and tree.qualifies(start, group)
    and approach.admits(tree, group, start)
}

// Whether a group is the outermost one around the aim, in the scope, that sends a move to its
// start.
spec fn Position.is_first_start(
  self,
  tree: Tree<Id>,
  scope: Id?,
  group: Id,
  aim: Id,
  approach: Approach,
) -> Bool {
  tree.is_between(scope, group, aim)
    and @sends_to_start(tree, group, approach)
    and every outer: Id {
      not (tree.is_between(scope, outer, group) and @sends_to_start(tree, outer, approach))
    }
}

// Whether the goal is the first start on the way to the aim, or is the aim if there's none.
spec fn Position.makes_for(
  self,
  goal: Id,
  tree: Tree<Id>,
  scope: Id?,
  aim: Id,
  approach: Approach,
) -> Bool {
  (goal == aim and every group: Id {
    not (tree.is_between(scope, group, aim) and @sends_to_start(tree, group, approach))
  })
    or any group: Id {
      @is_first_start(tree, scope, group, aim, approach) and tree.start(group) == goal
    }
}

// Whether a landing is on the item of the outermost group around the goal, in the scope, that sends
// it back, or is on the goal if none does.
pub spec fn Position.arrives_at(
  self,
  landing: Id,
  tree: Tree<Id>,
  scope: Id?,
  goal: Id,
  approach: Approach,
) -> Bool {
  (landing == goal and every group: Id {
    not (tree.is_between(scope, group, goal) and @sends_back(tree, group, approach))
  })
    or any group: Id {
      tree.is_between(scope, group, goal)
        and @sends_back(tree, group, approach)
        and @last_in(group) == landing
        and every other: Id {
          if tree.is_between(scope, other, goal) and @sends_back(tree, other, approach) {
            tree.encloses(group, other)
          }
        }
    }
}

// Whether a move made for the first start on the way to its aim, and was then sent back as it
// should be.
pub spec fn Position.lands_at(
  self,
  landing: Id,
  tree: Tree<Id>,
  scope: Id?,
  aim: Id,
  approach: Approach,
) -> Bool {
  any goal: Id {
    @makes_for(goal, tree, scope, aim, approach)
      and @arrives_at(landing, tree, scope, goal, approach)
  }
}

// Whether a landing is on a remembered item, if any group around it in the scope sends a move back.
pub spec fn Position.heeds_memories(
  self,
  landing: Id,
  tree: Tree<Id>,
  scope: Id?,
  approach: Approach,
) -> Bool {
  (every group: Id {
    not (tree.is_between(scope, group, landing) and @sends_back(tree, group, approach))
  }) or any group: Id { tree.encloses(scope, group) and @last_in(group) == landing }
}

// Whether a landing made for the first start on its way, unless a group further out sent it back.
pub spec fn Position.heeds_starts(
  self,
  landing: Id,
  tree: Tree<Id>,
  scope: Id?,
  approach: Approach,
) -> Bool {
  every group: Id {
    if @is_first_start(tree, scope, group, landing, approach) and every outer: Id {
      not (tree.is_between(scope, outer, group) and @sends_back(tree, outer, approach))
    } {
      tree.start(group) is some(start) and @arrives_at(landing, tree, scope, start, approach)
    }
  }
}

// Whether a landing is in each group around the aim, unless one further out sent it elsewhere
// within itself.
spec fn Position.stays_in_sender(
  self,
  landing: Id,
  tree: Tree<Id>,
  scope: Id?,
  aim: Id,
  approach: Approach,
) -> Bool {
  every group: Id {
    if tree.is_between(scope, group, aim) and not tree.encloses(group, landing) {
      any outer: Id {
        tree.is_between(scope, outer, group)
          and tree.encloses(outer, landing)
          and (@sends_to_start(tree, outer, approach) or @sends_back(tree, outer, approach))
      }
    }
  }
}

// Whether a landing is in a group that was asked for by name. It's on the item that the group
// remembers, or else heeds that group and those within it.
pub spec fn Position.enters_at(self, landing: Id, tree: Tree<Id>, id: Id) -> Bool {
  tree.qualifies(landing, id)
    and if @last_in(id) is some(last) and tree.qualifies(last, id) {
      landing == last
    } else {
      @heeds_groups(landing, tree, id)
    }
}

// Whether a landing heeds the memories and the starts of the groups in the scope.
pub spec fn Position.heeds_groups(self, landing: Id, tree: Tree<Id>, scope: Id?) -> Bool {
  @heeds_memories(landing, tree, scope, :by_name) and @heeds_starts(landing, tree, scope, :by_name)
}
