// Where the focus is, and where it last was in each group. The one way to move it updates both.

part proofs/position

import ./traps { Trap }
import ./tree { Tree, ancestors_are_in_line, nesting_is_transitive }

// What's remembered may since have been disabled or removed, so it's checked when it's recalled.
// `is_unchosen` says that the focus took its item as that was added, and that since then it hasn't
// moved and nobody has asked for that item.
pub type Position<Id: Key + Copy + Owned> {
  pub readonly current: Id?,
  pub readonly is_unchosen: Bool,
  last_within: Map<Id, Id>,
}

pub fn Position.new() -> Position<Id> {
  Position { current: none, is_unchosen: false, last_within: Map() }
}

pub fn Position.go_to(edit self, tree: Tree<Id>, target: Id?) {
  claim @current == target
  claim @records_visit(old self, tree) and @stays_unchosen(old self)

  if target != @current { @is_unchosen = false }
  @current = target
  id = target else return
  groups = tree.ancestors(id)
  for done, group in groups {
    invariant every other: Id {
      @last_within.get(other)
        == if groups[..done].has(other) { target } else { (old @last_within).get(other) }
    }

    @last_within[group] = id
  }
}

// Goes to an item that has just been added, since nothing else is eligible.
pub fn Position.take_added(edit self, tree: Tree<Id>, id: Id) {
  @go_to(tree, id)
  @is_unchosen = true
}

pub fn Position.mark_chosen(edit self) { @is_unchosen = false }

// Goes to the target if there is one, and returns whether the focus moved.
pub fn Position.move_to(edit self, tree: Tree<Id>, target: Id?) -> Bool {
  if target is none or target == @current { return false }
  @go_to(tree, target)
  true
}

// Goes to the wanted item if it's eligible. Otherwise it makes for `aim` if that is, or else for
// the start of the tab order.
pub fn Position.settle(edit self, tree: Tree<Id>, scope: Id?, wanted: Id?, aim: Id?) {
  claim @is_valid(tree, scope) and @records_visit(old self, tree) and @stays_unchosen(old self)
  claim if wanted is some(id) and tree.qualifies(id, scope) { @current == id }
  claim if not (wanted is some(id) and tree.qualifies(id, scope)) {
    (old self).is_respected_by(@current, tree, scope)
      and if aim is some(id) and tree.qualifies(id, scope) {
        (old self).resumes_at(@current, tree, scope, id)
      }
  }

  if wanted is some(id) and tree.is_eligible(id, scope) { return @go_to(tree, id) }
  if aim is some(id) and tree.is_eligible(id, scope) {
    return @go_to(tree, @landing(tree, scope, id))
  }

  first = tree.tab_order(scope).first() else return @go_to(tree, none)
  @go_to(tree, @landing(tree, scope, first))
}

// Comes in from nowhere if anything is eligible now, as if the scope had been focused. Such an item
// can only be within what has changed, so the rest of the tree isn't scanned.
pub fn Position.come_in(edit self, tree: Tree<Id>, scope: Id?, changed: Id) {
  require @current is none
  claim @records_visit(old self, tree) and @stays_unchosen(old self)
  claim if tree.has_all_eligible_in(changed, scope) { @is_valid(tree, scope) }
  claim if @current is some(landing) { (old self).heeds_groups(landing, tree, scope) }

  first = tree.first_eligible_in(changed, scope) else return
  @go_to(tree, @enter(tree, scope, first, (group, _) => tree.is_group(group)))
}

// Goes back to where it was before a trap that has now closed.
pub fn Position.return_from(edit self, tree: Tree<Id>, scope: Id?, closed: Trap<Id>) {
  @settle(tree, scope, closed.eligible_earlier(tree, scope), closed.aim(tree, scope))
}

// Where focusing id leads, if that item is eligible. A group resumes, or else is entered toward its
// first item.
pub fn Position.way_into(self, tree: Tree<Id>, id: Id) -> Id? {
  claim if not tree.is_group(id) { result == id }
  claim if tree.is_group(id) {
    if result is some(landing) {
      @enters_at(landing, tree, id)
    } else {
      every item: Id { not tree.qualifies(item, id) }
    }
  }

  if not tree.is_group(id) { return id }
  if @recall(tree, id) is some(last) { return last }
  @enter(tree, id, try tree.tab_order(id).first(), (group, _) => tree.is_group(group))
}

// Where a trap that opens around the focus takes it. A visit that nobody chose is no memory here,
// or a dialog that's filled while the focus is nowhere would open on whatever was added first.
pub fn Position.way_within(self, tree: Tree<Id>, root: Id) -> Id? {
  claim if not @is_unchosen { result == @current }
  claim if @is_unchosen and @current is some(id) and tree.qualifies(id, root) and every group: Id {
    if @is_below(tree, group) { @last_in(group) == id }
  } {
    result is some(landing)
      and tree.qualifies(landing, root)
      and @starts_over_at(landing, tree, root)
  }

  id = try @current
  if not @is_unchosen { return id }

  unvisited = Position<Id>.new()
  goal = unvisited.start_toward(tree, root, id, (group, _) => tree.is_group(group))
  prove every other: Id {
    unvisited.sends_to_start(tree, other, (group, _) => tree.is_group(group))
      == tree.start_counts(other)
  }

  prove every other: Id {
    unvisited.is_first_start(tree, root, other, id, (group, _) => tree.is_group(group))
      == tree.has_outermost_start(root, other, id)
  }

  @resume(tree, root, goal, (group, last) => tree.is_group(group) and last != id)
}

// Where making for id leads. That's id, unless it would enter a group in the scope that remembers
// another item. Landing on the group's edge would wipe out its memory, without the user having
// chosen to go there.
pub fn Position.landing(self, tree: Tree<Id>, scope: Id?, id: Id) -> Id {
  claim if tree.qualifies(id, scope) {
    tree.qualifies(result, scope)
      and @resumes_at(result, tree, scope, id)
      and @is_respected_by(result, tree, scope)
  }

  @resume(tree, scope, id, (_, last) => last != @current)
}

// Where making for id leads, for a move that heeds starts as well as memories. A start only changes
// what the move makes for, so it never wipes out the memory of a group that holds it.
pub fn Position.enter(
  self,
  tree: Tree<Id>,
  scope: Id?,
  id: Id,
  accepts: pure fn(Id, Id) -> Bool,
) -> Id {
  claim if tree.qualifies(id, scope) {
    tree.qualifies(result, scope) and @heeds_starts(result, tree, scope, accepts)
  }

  claim if tree.qualifies(id, scope) {
    result == id or any group: Id { accepts(group, result) }
  }

  claim if tree.qualifies(id, scope) { @heeds_memories(result, tree, scope, accepts) }

  // A group's start never takes the move outside that group.
  claim if tree.qualifies(id, scope) { @stays_in_sender(result, tree, scope, id, accepts) }

  goal = @start_toward(tree, scope, id, accepts)
  landing = @resume(tree, scope, goal, accepts)
  proof if tree.qualifies(id, scope) {
    starts_are_heeded(self, tree, scope, id, goal, landing, accepts)
    leaves_only_if_sent(self, tree, scope, id, goal, landing, accepts)
  }

  landing
}

// The eligible start of the outermost group around id that remembers no eligible item, among those
// in the scope that `accepts` allows. It's given the group and its start. If there's none, the
// result is id.
fn Position.start_toward(
  self,
  tree: Tree<Id>,
  scope: Id?,
  id: Id,
  accepts: pure fn(Id, Id) -> Bool,
) -> Id {
  claim if tree.qualifies(id, scope) {
    tree.qualifies(result, scope) and @makes_for(result, tree, scope, id, accepts)
  }

  groups = tree.ancestors(id, scope)
  var lineage = tree.lineage(groups)
  for level, group in reverse groups {
    invariant lineage.groups == groups
    invariant if tree.qualifies(id, scope) {
      lineage.is_true_of(tree)
        and every outer in groups[level..] { not @sends_to_start(tree, outer, accepts) }
    }

    start = tree.start(group) else continue
    if not accepts(group, start) { continue }
    if @last_within.get(group) is some(last) and lineage.is_eligible(tree, last, level) { continue }
    if lineage.is_eligible(tree, start, level) {
      prove if tree.qualifies(id, scope) { @is_first_start(tree, scope, group, id, accepts) } by {
        prove every outer: Id {
          not (tree.is_between(scope, outer, group) and @sends_to_start(tree, outer, accepts))
        } by {
          nesting_is_transitive(tree, id, group, outer)
          nesting_is_transitive(tree, group, outer, outer)
        }
      }

      proof if scope is some(root) { nesting_is_transitive(tree, start, group, root) }
      return start
    }
  }

  id
}

// The eligible item that's remembered by the outermost group around id, among those in the scope
// that `accepts` allows. It's given the group and its item. If there's none, the result is id.
fn Position.resume(
  self,
  tree: Tree<Id>,
  scope: Id?,
  id: Id,
  accepts: pure fn(Id, Id) -> Bool,
) -> Id {
  claim if tree.qualifies(id, scope) {
    tree.qualifies(result, scope) and @arrives_at(result, tree, scope, id, accepts)
  }

  groups = tree.ancestors(id, scope)
  var lineage = tree.lineage(groups)
  for level, group in reverse groups {
    invariant lineage.groups == groups
    invariant if tree.qualifies(id, scope) {
      lineage.is_true_of(tree)
        and every outer in groups[level..] { not @sends_back(tree, outer, accepts) }
    }

    last = @last_within.get(group) else continue
    if not accepts(group, last) { continue }
    proof if scope is some(root) { nesting_is_transitive(tree, last, group, root) }
    if lineage.is_eligible(tree, last, level) { return last }
  }

  id
}

// The item that last had the focus below group, if that's still an eligible item of the group.
pub fn Position.recall(self, tree: Tree<Id>, group: Id) -> Id? {
  id = try @last_within.get(group)
  if tree.is_eligible(id, group) { id } else { none }
}

pub fn Position.forget(edit self, groups: [Id]) {
  claim @current == old @current
  claim every group: Id {
    @last_in(group) == if groups.has(group) { none } else { (old self).last_in(group) }
  }

  for group in groups { @last_within.swap_remove(group) }
}

// The focus is on an item that qualifies, or nowhere if none does.
pub spec fn Position.is_valid(self, tree: Tree<Id>, scope: Id?) -> Bool {
  if @current is some(id) {
    tree.qualifies(id, scope)
  } else {
    every id: Id { not tree.qualifies(id, scope) }
  }
}

// The item that last had the focus below group, whatever has become of it since.
pub spec fn Position.last_in(self, group: Id) -> Id? { @last_within.get(group) }

pub spec fn Position.is_below(self, tree: Tree<Id>, group: Id) -> Bool {
  @current is some(id) and id != group and tree.encloses(group, id)
}

// The groups around the focus remember it, and all others remember what they did before.
pub spec fn Position.records_visit(self, before: Position<Id>, tree: Tree<Id>) -> Bool {
  every group: Id {
    @last_in(group) == if @is_below(tree, group) { @current } else { before.last_in(group) }
  }
}

// A focus is only unchosen for as long as it doesn't move.
pub spec fn Position.stays_unchosen(self, before: Position<Id>) -> Bool {
  @is_unchosen == (before.is_unchosen and @current == before.current)
}

// Whether going to id would enter a group in the scope that remembers an eligible item. One that
// remembers the current item isn't being entered.
pub spec fn Position.can_resume(self, tree: Tree<Id>, scope: Id?, id: Id, group: Id) -> Bool {
  group != id
    and tree.encloses(group, id)
    and tree.encloses(scope, group)
    and @last_in(group) != @current
    and @last_in(group) is some(last)
    and tree.qualifies(last, group)
    and tree.qualifies(last, scope)
}

// Whether a landing is on a remembered item, if it enters any group that could resume.
pub spec fn Position.is_respected_by(self, landing: Id?, tree: Tree<Id>, scope: Id?) -> Bool {
  id = landing else return true
  (every group: Id { not @can_resume(tree, scope, id, group) })
    or any group: Id { tree.encloses(scope, group) and @last_in(group) == id }
}

// Whether a landing is on the item of the outermost group that could resume, or on id if none
// could.
pub spec fn Position.resumes_at(self, landing: Id?, tree: Tree<Id>, scope: Id?, id: Id) -> Bool {
  (landing == id and every group: Id { not @can_resume(tree, scope, id, group) }) or any group: Id {
    @can_resume(tree, scope, id, group) and landing == @last_in(group) and every other: Id {
      if @can_resume(tree, scope, id, other) { tree.encloses(group, other) }
    }
  }
}

// Whether a group remembers no eligible item, and has a start that counts and that `accepts`
// allows.
spec fn Position.sends_to_start(
  self,
  tree: Tree<Id>,
  group: Id,
  accepts: pure fn(Id, Id) -> Bool,
) -> Bool {
  not (@last_in(group) is some(last) and tree.qualifies(last, group))
    and tree.start(group) is some(start)
    and tree.qualifies(start, group)
    and accepts(group, start)
}

// Whether a group remembers an eligible item that `accepts` allows.
spec fn Position.sends_back(
  self,
  tree: Tree<Id>,
  group: Id,
  accepts: pure fn(Id, Id) -> Bool,
) -> Bool {
  @last_in(group) is some(last) and tree.qualifies(last, group) and accepts(group, last)
}

// Whether a group is the outermost one around id, in the scope, that sends a move to its start.
spec fn Position.is_first_start(
  self,
  tree: Tree<Id>,
  scope: Id?,
  group: Id,
  id: Id,
  accepts: pure fn(Id, Id) -> Bool,
) -> Bool {
  tree.is_between(scope, group, id) and @sends_to_start(tree, group, accepts) and every outer: Id {
    not (tree.is_between(scope, outer, group) and @sends_to_start(tree, outer, accepts))
  }
}

// Whether the goal is the first start on the way to id, or is id if there's none.
spec fn Position.makes_for(
  self,
  goal: Id,
  tree: Tree<Id>,
  scope: Id?,
  id: Id,
  accepts: pure fn(Id, Id) -> Bool,
) -> Bool {
  (goal == id and every group: Id {
    not (tree.is_between(scope, group, id) and @sends_to_start(tree, group, accepts))
  })
    or any group: Id {
      @is_first_start(tree, scope, group, id, accepts) and tree.start(group) == goal
    }
}

// Whether a landing is on the item of the outermost group around the goal, in the scope, that sends
// it back, or is on the goal if none does.
spec fn Position.arrives_at(
  self,
  landing: Id,
  tree: Tree<Id>,
  scope: Id?,
  goal: Id,
  accepts: pure fn(Id, Id) -> Bool,
) -> Bool {
  (landing == goal and every group: Id {
    not (tree.is_between(scope, group, goal) and @sends_back(tree, group, accepts))
  })
    or any group: Id {
      tree.is_between(scope, group, goal)
        and @sends_back(tree, group, accepts)
        and @last_in(group) == landing
        and every other: Id {
          if tree.is_between(scope, other, goal) and @sends_back(tree, other, accepts) {
            tree.encloses(group, other)
          }
        }
    }
}

// Whether a landing is on a remembered item, if any group around it in the scope sends a move back.
spec fn Position.heeds_memories(
  self,
  landing: Id,
  tree: Tree<Id>,
  scope: Id?,
  accepts: pure fn(Id, Id) -> Bool,
) -> Bool {
  (every group: Id {
    not (tree.is_between(scope, group, landing) and @sends_back(tree, group, accepts))
  }) or any group: Id { tree.encloses(scope, group) and @last_in(group) == landing }
}

// Whether a landing made for the first start on its way, unless a group further out sent it back.
pub spec fn Position.heeds_starts(
  self,
  landing: Id,
  tree: Tree<Id>,
  scope: Id?,
  accepts: pure fn(Id, Id) -> Bool,
) -> Bool {
  every group: Id {
    if @is_first_start(tree, scope, group, landing, accepts) and every outer: Id {
      not (tree.is_between(scope, outer, group) and @sends_back(tree, outer, accepts))
    } {
      tree.start(group) is some(start) and @arrives_at(landing, tree, scope, start, accepts)
    }
  }
}

// Whether a landing is in each group around id, unless one further out sent it elsewhere within
// itself.
spec fn Position.stays_in_sender(
  self,
  landing: Id,
  tree: Tree<Id>,
  scope: Id?,
  id: Id,
  accepts: pure fn(Id, Id) -> Bool,
) -> Bool {
  every group: Id {
    if tree.is_between(scope, group, id) and not tree.encloses(group, landing) {
      any outer: Id {
        tree.is_between(scope, outer, group)
          and tree.encloses(outer, landing)
          and (@sends_to_start(tree, outer, accepts) or @sends_back(tree, outer, accepts))
      }
    }
  }
}

// Whether a landing is in a group that was asked for by name, and heeds the memories and the starts
// of that group and those within it.
pub spec fn Position.enters_at(self, landing: Id, tree: Tree<Id>, id: Id) -> Bool {
  tree.qualifies(landing, id)
    and (if @last_in(id) is some(last) and tree.qualifies(last, id) { landing == last })
    and @heeds_groups(landing, tree, id)
}

// Whether a landing heeds the memories and the starts of the groups in the scope.
pub spec fn Position.heeds_groups(self, landing: Id, tree: Tree<Id>, scope: Id?) -> Bool {
  @heeds_memories(landing, tree, scope, (group, _) => tree.is_group(group))
    and @heeds_starts(landing, tree, scope, (group, _) => tree.is_group(group))
}

// Whether a landing made for the outermost start that counts, of the groups around the focus from
// root inward, and resumed only groups that remember something else. With no such start, it stays.
pub spec fn Position.starts_over_at(self, landing: Id, tree: Tree<Id>, root: Id) -> Bool {
  id = @current else return false
  (landing == id and every group: Id {
    not (tree.is_between(root, group, id) and tree.start_counts(group))
  })
    or any first: Id {
      tree.has_outermost_start(root, first, id)
        and tree.start(first) is some(start)
        and @arrives_at(
          landing,
          tree,
          root,
          start,
          (group, last) => tree.is_group(group) and last != id,
        )
    }
}
