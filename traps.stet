// The stack of modal traps, and where the focus should return to as each one closes.

import ./tree { Problem, Tree }

// As a trap closes, the focus goes back to an earlier item, or else makes for the heir, or else for
// the place. The last three fields are taken over from each trap that closes under this one.
pub data Trap<Id: Key + Copy + Owned> {
  root: Id,

  // The item that had the focus when the trap opened, and then those of the traps that have closed
  // under it.
  earlier: List<Id>,

  // The earlier item of the lowest of those traps, which the heir and the place are chosen for.
  lowest_earlier: Id?,

  // That item's heir when it was last removed. It doesn't move on, so it still counts if its list
  // is rebuilt.
  heir: Id?,

  // This begins on that item. When either is removed, it moves on to the heir of all that goes,
  // since afterward there'd be no telling what was near.
  place: Id?,
}

pub type Traps<Id: Key + Copy + Owned> { pub readonly stack: List<Trap<Id>> }
  // A root names just one trap.
  claim every j in 0..@stack.size {
    every i in 0..j { @stack[i].root != @stack[j].root }
  }

pub fn Traps.new() -> Traps<Id> { Traps { stack: [] } }

// The root of the active trap.
pub fn Traps.scope(self) -> Id? { @scope_below(@stack.size) }

fn Traps.scope_below(self, index: Int) -> Id? {
  if index > 0 { @stack[index - 1].root } else { none }
}

pub fn Traps.find(self, root: Id) -> Int? { @stack.find_where(trap => trap.root == root) }

pub fn Traps.open(edit self, root: Id, focused: Id?) fails Problem {
  if @find(root) is not none { fail :already_trapped }
  earlier: List<Id> = if focused is some(id) { [id] } else { [] }
  @stack.push(Trap { root, earlier, lowest_earlier: focused, heir: none, place: focused })
}

// Returns the trap if it was the active one. Otherwise the trap above it takes over its way back.
pub fn Traps.close(edit self, index: Int) -> Trap<Id>? {
  require 0 <= index < @stack.size
  claim @keeps_earlier_items_of(old self) and @has_closed(old self, index)
  claim @roots() == (old self).roots()[..index] + (old self).roots()[index + 1..]

  closed = @stack.remove(index)
  if index == @stack.size { return closed }
  edit above = @stack[index]
  above.earlier.append(closed.earlier.filter(id => not above.earlier.has(id)))
  above.lowest_earlier = closed.lowest_earlier
  above.heir = closed.heir
  above.place = closed.place
  none
}

// Brings each trap's heir and place up to date, just before id is removed.
pub fn Traps.note_removal(edit self, tree: Tree<Id>, id: Id) {
  claim @stack.size == old @stack.size and @roots() == (old self).roots()
  claim every i, trap in @stack {
    trap == Trap { ..(old @stack)[i], heir: trap.heir, place: trap.place }
  }

  claim @has_moved_places(old self, tree, id) and @has_noted_heirs(old self, tree, id)

  for index in 0..@stack.size {
    scope = @scope_below(index)
    @stack[index].note_removal(tree, id, scope)
  }
}

// Closes the traps whose roots have been removed, from the top down. If the active trap was one of
// them, it returns the last that was active.
pub fn Traps.close_missing(edit self, tree: Tree<Id>) -> Trap<Id>? {
  claim @keeps_earlier_items_of(old self)
  claim every trap in @stack { tree.has(trap.root) }
  claim @roots() == (old self).roots().filter(root => tree.has(root))
  claim if result is none { @scope() == (old self).scope() }

  spec kept = (old self).unwinds_to(tree)
  claim result == (old @stack).get(kept)
  claim if @stack.size == old @stack.size { identical(self, old self) }

  var last_active: Trap<Id>? = none
  for index in reverse 0..@stack.size {
    // The traps that haven't been looked at are as they were.
    invariant index <= @stack.size <= old @stack.size
    invariant every i in 0..index { @stack[i] == (old @stack)[i] }

    // So is everything, until one closes.
    invariant if @stack.size == old @stack.size { identical(self, old self) }

    invariant @roots()
      == (old self).roots()[..index] + (old self).roots()[index..].filter(root => tree.has(root))

    // The traps that have been looked at, and are still open, have their roots.
    invariant every trap in @stack[index..] { tree.has(trap.root) }
    invariant (@stack.size == index) == (kept <= index)
    invariant last_active == (old @stack).get(max(index, kept))

    // Until one is kept, the trap that's looked at is the active one.
    prove @stack[index] == (old @stack)[index] and (old self).roots()[index] == @stack[index].root
    if not tree.has(@stack[index].root) { last_active = @close(index) else last_active }
  }

  last_active
}

// The lowest earlier item may have been added again since the place moved on.
fn Trap.note_removal(edit self, tree: Tree<Id>, id: Id, scope: Id?) {
  if @lowest_earlier is some(earlier) and tree.is_inside(earlier, id) {
    @heir = tree.heir(earlier, scope)
    @place = if earlier == id { @heir } else { tree.heir(id, scope) }
  } else if @place != @lowest_earlier and @place is some(place) and tree.is_inside(place, id) {
    @place = tree.heir(id, scope)
  }
}

// The first of the earlier items that can have the focus back.
pub fn Trap.eligible_earlier(self, tree: Tree<Id>, scope: Id?) -> Id? {
  @earlier.first_where(id => tree.is_eligible(id, scope))
}

// What the focus makes for if none can. If the place isn't eligible either, it's that one's
// neighbor.
pub fn Trap.aim(self, tree: Tree<Id>, scope: Id?) -> Id? {
  if @heir is some(heir) and tree.is_eligible(heir, scope) { return heir }
  place = try @place
  if tree.is_eligible(place, scope) { place } else { tree.neighbor(place, scope) }
}

pub spec fn Traps.roots(self) -> [Id] { @stack.map(trap => trap.root) }

// Whether these are the traps from before, less the one at index, whose way back has gone to the
// trap that was over it.
pub spec fn Traps.has_closed(self, before: Traps<Id>, index: Int) -> Bool {
  0 <= index < before.stack.size
    and @stack.size == before.stack.size - 1
    and every i, trap in @stack {
      if i == index {
        trap.takes_over(before.stack[i + 1], before.stack[i])
      } else {
        trap == before.stack[if i < index { i } else { i + 1 }]
      }
    }
}

// Whether each trap whose lowest earlier item or place was in id now has id's heir as its place,
// and the rest have kept theirs. An heir is within the trap below, which will be active when it's
// needed.
pub spec fn Traps.has_moved_places(self, before: Traps<Id>, tree: Tree<Id>, id: Id) -> Bool {
  @stack.size == before.stack.size and every i, trap in @stack {
    if (before.stack[i].lowest_earlier is some(earlier) and tree.encloses(id, earlier))
        or (before.stack[i].place is some(place) and tree.encloses(id, place)) {
      tree.is_closest_heir(trap.place, id, before.stack.get(i - 1)?.root)
    } else {
      trap.place == before.stack[i].place
    }
  }
}

// Whether each trap whose lowest earlier item was in id has noted the heir of that item alone, and
// the rest have kept what they noted, even if that was in id.
pub spec fn Traps.has_noted_heirs(self, before: Traps<Id>, tree: Tree<Id>, id: Id) -> Bool {
  @stack.size == before.stack.size and every i, trap in @stack {
    if before.stack[i].lowest_earlier is some(earlier) and tree.encloses(id, earlier) {
      tree.is_closest_heir(trap.heir, earlier, before.stack.get(i - 1)?.root)
    } else {
      trap.heir == before.stack[i].heir
    }
  }
}

// The heir if that's eligible, and otherwise the place.
pub spec fn Trap.heir_or_place(self, tree: Tree<Id>, scope: Id?) -> Id? {
  if @heir is some(id) and tree.qualifies(id, scope) { @heir } else { @place }
}

pub spec fn Trap.takes_over(self, upper: Trap<Id>, lower: Trap<Id>) -> Bool {
  @root == upper.root
    and @lowest_earlier == lower.lowest_earlier
    and @heir == lower.heir
    and @place == lower.place
    and @earlier == upper.earlier + lower.earlier.filter(id => not upper.earlier.has(id))
}

// Whether each of these traps was open before, and would still go back to the same item first.
pub spec fn Traps.keeps_earlier_items_of(self, before: Traps<Id>) -> Bool {
  every trap in @stack {
    any former in before.stack { trap.keeps_earlier_item_of(former) }
  }
}

pub spec fn Trap.keeps_earlier_item_of(self, former: Trap<Id>) -> Bool {
  @root == former.root and (former.earlier.is_empty() or @earlier.first() == former.earlier.first())
}

// The index of the lowest trap that has lost its root, as have all those over it. If the active
// trap still has its root, that's the size of the stack.
pub spec fn Traps.unwinds_to(self, tree: Tree<Id>) -> Int {
  (@roots().find_last_where(root => tree.has(root)) else -1) + 1
}
