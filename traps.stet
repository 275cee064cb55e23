// The stack of modal traps, and where the focus should return to as each one closes.

import ./tree { Problem, Tree }

// `earlier` has the items to go back to, best first: the one that had the focus when the trap
// opened, and then those of the traps that have closed under it. `fallback` is where to look if
// none of them can have the focus. It starts out as `home`, the earlier item of the lowest of those
// traps. It moves on when either is removed, since afterward there'd be no telling what was near.
// `neighbor` was beside the home when that was last removed, and comes ahead of the fallback. It
// doesn't move on, so it still counts if its list is rebuilt.
pub data Trap<Id: Key + Copy + Owned> {
  root: Id,
  earlier: List<Id>,
  home: Id?,
  neighbor: Id?,
  fallback: Id?,
}

pub type Traps<Id: Key + Copy + Owned> { pub readonly stack: List<Trap<Id>> }
  // A root names just one trap.
  claim every j in 0..@stack.size {
    every i in 0..j { @stack[i].root != @stack[j].root }
  }

pub fn Traps.new() -> Traps<Id> { Traps { stack: [] } }

// The root of the active trap.
pub fn Traps.scope(self) -> Id? { @scope_below(@stack.size) }

fn Traps.scope_below(self, index: Int) -> Id? {
  if index > 0 { @stack[index - 1].root } else { none }
}

pub fn Traps.find(self, root: Id) -> Int? { @stack.find_where(trap => trap.root == root) }

pub fn Traps.open(edit self, root: Id, focused: Id?) fails Problem {
  if @find(root) is not none { fail :already_trapped }
  earlier: List<Id> = if focused is some(id) { [id] } else { [] }
  @stack.push(Trap { root, earlier, home: focused, neighbor: none, fallback: focused })
}

// Returns the trap if it was the active one. Otherwise the trap above it takes over its way back.
pub fn Traps.close(edit self, index: Int) -> Trap<Id>? {
  require 0 <= index < @stack.size
  claim @is_subset_of(old self) and @has_closed(old self, index)
  claim @roots() == (old self).roots()[..index] + (old self).roots()[index + 1..]

  closed = @stack.remove(index)
  if index == @stack.size { return closed }
  edit above = @stack[index]
  above.earlier.append(closed.earlier.filter(id => not above.earlier.has(id)))
  above.home = closed.home
  above.neighbor = closed.neighbor
  above.fallback = closed.fallback
  none
}

// Moves the fallbacks off an item that's about to be removed, and notes the neighbor of each home
// that goes with it.
pub fn Traps.vacate(edit self, tree: Tree<Id>, id: Id) {
  claim @stack.size == old @stack.size and @roots() == (old self).roots()
  claim every i, trap in @stack {
    trap == Trap { ..(old @stack)[i], neighbor: trap.neighbor, fallback: trap.fallback }
  }

  claim @has_vacated(old self, tree, id) and @has_noted(old self, tree, id)

  for index in 0..@stack.size {
    scope = @scope_below(index)
    @stack[index].vacate(tree, id, scope)
  }
}

// Closes the traps whose roots have been removed, from the top down. If the active trap was one of
// them, it returns the last that was active.
pub fn Traps.close_missing(edit self, tree: Tree<Id>) -> Trap<Id>? {
  claim @is_subset_of(old self)
  claim every trap in @stack { tree.has(trap.root) }
  claim @roots() == (old self).roots().filter(root => tree.has(root))
  claim if result is none { @scope() == (old self).scope() }

  spec kept = (old self).unwinds_to(tree)
  claim result == (old @stack).get(kept)
  claim if @stack.size == old @stack.size { identical(self, old self) }

  var last_active: Trap<Id>? = none
  for index in reverse 0..@stack.size {
    // The traps that haven't been looked at are as they were.
    invariant index <= @stack.size <= old @stack.size
    invariant every i in 0..index { @stack[i] == (old @stack)[i] }

    // So is everything, until one closes.
    invariant if @stack.size == old @stack.size { identical(self, old self) }

    invariant @roots()
      == (old self).roots()[..index] + (old self).roots()[index..].filter(root => tree.has(root))

    // The traps that have been looked at, and are still open, have their roots.
    invariant every trap in @stack[index..] { tree.has(trap.root) }
    invariant (@stack.size == index) == (kept <= index)
    invariant last_active == (old @stack).get(max(index, kept))

    // Until one is kept, the trap that's looked at is the active one.
    prove @stack[index] == (old @stack)[index] and (old self).roots()[index] == @stack[index].root
    prove (kept <= index) == (@stack.size == index + 1 and not tree.has(@stack[index].root))
    if not tree.has(@stack[index].root) { last_active = @close(index) else last_active }
  }

  last_active
}

// The first of the earlier items that can have the focus back.
pub fn Trap.way_back(self, tree: Tree<Id>, scope: Id?) -> Id? {
  @earlier.first_where(id => tree.is_eligible(id, scope))
}

// The home may have been added again since the fallback moved on.
fn Trap.vacate(edit self, tree: Tree<Id>, id: Id, scope: Id?) {
  if @home is some(home) and tree.is_inside(home, id) {
    @neighbor = tree.heir(home, scope)
    @fallback = if home == id { @neighbor } else { tree.heir(id, scope) }
  } else if @fallback != @home and @fallback is some(fallback) and tree.is_inside(fallback, id) {
    @fallback = tree.heir(id, scope)
  }
}

// Where the focus should go if it can't go back to an earlier item, best first.
pub fn Trap.stand_ins(self, tree: Tree<Id>, scope: Id?) -> List<Id?> {
  near = if @fallback is some(id) { tree.neighbor(id, scope) } else { none }
  [@neighbor, @fallback, near]
}

pub spec fn Traps.roots(self) -> [Id] { @stack.map(trap => trap.root) }

// Whether these are the traps from before, less the one at index, whose way back has gone to the
// trap that was over it.
pub spec fn Traps.has_closed(self, before: Traps<Id>, index: Int) -> Bool {
  0 <= index < before.stack.size
    and @stack.size == before.stack.size - 1
    and every i, trap in @stack {
      if i == index {
        trap.takes_over(before.stack[i + 1], before.stack[i])
      } else {
        trap == before.stack[if i < index { i } else { i + 1 }]
      }
    }
}

// Whether each trap whose home or fallback was in id now has a fallback close by, whatever is
// disabled above id for now, and the rest have kept theirs. One that moves stays within the trap
// below, which will be active when it's needed.
pub spec fn Traps.has_vacated(self, before: Traps<Id>, tree: Tree<Id>, id: Id) -> Bool {
  @stack.size == before.stack.size and every i, trap in @stack {
    if (before.stack[i].home is some(home) and tree.encloses(id, home))
        or (before.stack[i].fallback is some(former) and tree.encloses(id, former)) {
      tree.is_closest_heir(trap.fallback, id, before.stack.get(i - 1)?.root)
    } else {
      trap.fallback == before.stack[i].fallback
    }
  }
}

// Whether each trap whose home was in id has noted what would be close by if just the home had
// gone, and the rest have kept what they noted, even if that was in id.
pub spec fn Traps.has_noted(self, before: Traps<Id>, tree: Tree<Id>, id: Id) -> Bool {
  @stack.size == before.stack.size and every i, trap in @stack {
    if before.stack[i].home is some(home) and tree.encloses(id, home) {
      tree.is_closest_heir(trap.neighbor, home, before.stack.get(i - 1)?.root)
    } else {
      trap.neighbor == before.stack[i].neighbor
    }
  }
}

// The neighbor if that's eligible, and otherwise the fallback.
pub spec fn Trap.first_choice(self, tree: Tree<Id>, scope: Id?) -> Id? {
  if @neighbor is some(id) and tree.qualifies(id, scope) { @neighbor } else { @fallback }
}

pub spec fn Trap.takes_over(self, upper: Trap<Id>, lower: Trap<Id>) -> Bool {
  @root == upper.root
    and @home == lower.home
    and @neighbor == lower.neighbor
    and @fallback == lower.fallback
    and @earlier == upper.earlier + lower.earlier.filter(id => not upper.earlier.has(id))
}

// Whether each of these traps was open before, and would still go back to the same item first.
pub spec fn Traps.is_subset_of(self, before: Traps<Id>) -> Bool {
  every trap in @stack {
    any former in before.stack { trap.continues(former) }
  }
}

pub spec fn Trap.continues(self, former: Trap<Id>) -> Bool {
  @root == former.root and (former.earlier.is_empty() or @earlier.first() == former.earlier.first())
}

// The index of the lowest trap that has lost its root, as have all those over it. If the active
// trap still has its root, that's the size of the stack.
pub spec fn Traps.unwinds_to(self, tree: Tree<Id>) -> Int {
  (@roots().find_last_where(root => tree.has(root)) else -1) + 1
}
