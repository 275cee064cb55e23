// Decides which item holds the focus in a changing tree.
//
// After every call, the focus is on an eligible item, or nowhere if there is none. An item is
// eligible if it and everything above it are enabled, and it's inside the active trap, if any.

pub module

part proofs/focus

import ./edges as sides
import ./geometry
import ./position { Position }
import ./steering { Arrow }
import ./traps { Trap, Traps }
import ./tree { Settings, Tree }

// Has the fields x, y, width and height. x grows to the right, and y downward.
pub type Rect = geometry.Rect

// One of :left, :right, :up and :down.
pub type Direction = geometry.Direction

// Whether a directional move into a group lands on the :remembered item or the :nearest one.
pub type Entry = tree.Entry

// What an arrow does once nothing within a group or an item lies its way. It can :leave, :stop,
// :wrap around to the far side, or :go_to(id).
pub type Edge<Id: Key + Copy + Owned> = sides.Edge<Id>

// Has an Edge in each of the fields left, right, up and down. One that's left out is :leave.
pub type Edges<Id: Key + Copy + Owned> = sides.Edges<Id>

// Why a call was refused. A refused call changes nothing.
pub type Problem = tree.Problem

// An Id is any type of yours that could be the key of a Map.
pub type FocusManager<Id: Key + Copy + Owned> {
  tree: Tree<Id>,
  position: Position<Id>,
  traps: Traps<Id>,
  pub readonly wraps: Bool,
}
  // The focus is on an eligible item, or nowhere if there is none.
  claim @position.is_valid(@tree, @traps.scope())
  // Each group around the focus remembers it, and a group that's gone remembers nothing.
  claim every group: Id {
    if @position.is_below(@tree, group) { @position.last_in(group) == @position.current }
  }
  claim every group: Id { @tree.has(group) or @position.last_in(group) is none }
  // No call changes what any other group remembers.
  claim every pub method { @keeps_memories_of(old self) }
  // When the tree changes or a trap closes, the focus heeds the groups that it enters.
  claim every pub method except [open_trap] {
    @differs_only_in_position(old self) or @heeds_groups_since(old self)
  }
  // Only adding an item leaves the focus unchosen, and that lasts until it moves or is asked for.
  claim every pub method except [add, focus] { @position.stays_unchosen(old @position) }
  // No trap outlives its group.
  claim every trap in @traps.stack { @tree.has(trap.root) }
  // Only these calls change which traps are open.
  claim every pub method except [open_trap, close_trap, remove] { identical(@traps, old @traps) }
  // While a trap is open, nothing changes which item it would go back to first.
  claim every pub method except [open_trap] { @traps.keeps_earlier_items_of(old @traps) }
  claim every pub method except [set_wraps] { @wraps == old @wraps }
  // A refused call changes nothing.
  claim every pub method {
    if fails { identical(self, old self) }
  }

// `wraps` says whether tabbing goes on from the last item to the first, and back the other way.
pub fn FocusManager.new(wraps: Bool = true) -> FocusManager<Id> {
  claim result.wraps == wraps
    and result.active_trap() is none
    and every id: Id { not result.has(id) }

  FocusManager { tree: Tree.new(), position: Position.new(), traps: Traps.new(), wraps }
}

pub fn FocusManager.set_wraps(edit self, wraps: Bool) {
  claim identical(self, FocusManager { ..old self, wraps })

  @wraps = wraps
}

// The item that has the focus. It's none only if no item is eligible.
pub fn FocusManager.focused(self) -> Id? { @position.current }

// Whether the focus is on id, or on something within it.
pub fn FocusManager.has_focus_within(self, id: Id) -> Bool {
  claim result == (@focused() == id or @position.is_below(@tree, id))

  @focused() is some(focused) and @tree.is_inside(focused, id)
}

// Whether an item or a group with this id is present.
pub fn FocusManager.has(self, id: Id) -> Bool { @tree.has(id) }

// The group that the focus is confined to, if any trap is open.
pub fn FocusManager.active_trap(self) -> Id? {
  claim result == @traps.stack.last()?.root

  @traps.scope()
}

// Whether id could have the focus now. A group never could.
pub fn FocusManager.is_eligible(self, id: Id) -> Bool {
  claim result
    == (@tree.encloses(@active_trap(), id)
      and @tree.settings(id)?.role == :item
      and every above: Id {
        if @tree.encloses(above, id) { @tree.settings(above)?.is_enabled == true }
      })

  proof tree.liveness_means_all_enabled(@tree, id)
  @tree.is_eligible(id, @active_trap())
}

// The item that last had the focus in a group, if it's still in there and enabled.
pub fn FocusManager.remembered(self, group: Id) -> Id? {
  spec last = @position.last_in(group)
  claim result == if last is some(id) and @tree.qualifies(id, group) { last } else { none }

  @position.recall(@tree, group)
}

// What an arrow does at one edge of id. It's none if there's no such id.
pub fn FocusManager.edge(self, id: Id, direction: Direction) -> Edge<Id>? {
  @tree.edge(id, direction)
}

// The start that a group names, whether or not it counts now. It's none for an item or an unknown
// id.
pub fn FocusManager.start(self, group: Id) -> Id? { @tree.start(group) }

// Lists the eligible items.
pub fn FocusManager.tab_order(self) -> List<Id> {
  claim every id: Id { result.count_of(id) == Int(@is_eligible(id)) }

  @tree.tab_order(@active_trap())
}

// Adds an item that can have the focus, and gives it the focus if it's the only eligible one. It
// goes ahead of the sibling `before`, or else after its siblings. With no parent, it's at the top.
pub fn FocusManager.add(
  edit self,
  id: Id,
  parent: Id? = none,
  before: Id? = none,
  tab_position: Int? = none,
  rect: Rect? = none,
  is_enabled: Bool = true,
  edges: Edges<Id> = Edges {},
) fails Problem {
  claim succeeds == (not (old self).has(id) and (old @tree).has_slot(parent, before))
  claim @keeps_focus_of(old self)
  claim @position.is_unchosen == (old @position.is_unchosen or @focused() != (old self).focused())
  claim if succeeds {
    @puts(old self, id, parent, Settings { role: :item, is_enabled, tab_position, rect, edges })
  }

  @tree.add(id, parent, before, Settings { role: :item, is_enabled, tab_position, rect, edges })
  if @position.current is none and @tree.is_eligible(id, @traps.scope()) {
    proof only_item_is_remembered(@position, @tree, @traps.scope(), id)
    @position.take_added(@tree, id)
  }
}

// Adds a group, which holds other items and never has the focus itself. For `start`, see set_start.
pub fn FocusManager.add_group(
  edit self,
  id: Id,
  parent: Id? = none,
  before: Id? = none,
  tab_position: Int? = none,
  rect: Rect? = none,
  is_enabled: Bool = true,
  entry: Entry = :remembered,
  edges: Edges<Id> = Edges {},
  start: Id? = none,
) fails Problem {
  claim succeeds == (not (old self).has(id) and (old @tree).has_slot(parent, before))
  claim @keeps_focus_of(old self)
  claim if succeeds {
    @puts(old self, id, parent, Settings {
      role: :group(entry),
      is_enabled,
      tab_position,
      rect,
      edges,
      start,
    })
  }

  @tree.add(id, parent, before, Settings {
    role: :group(entry),
    is_enabled,
    tab_position,
    rect,
    edges,
    start,
  })
}

// Removes id and everything within it. If the focus was there, it goes to a neighbor. Any trap
// on what's removed is closed, as if by close_trap.
pub fn FocusManager.remove(edit self, id: Id) fails Problem {
  claim succeeds == (old self).has(id)
  claim if @active_trap() == (old self).active_trap() {
    @keeps_focus_of(old self) and @stays_near(old self)
  }

  claim @traps.roots() == (old @traps).roots().filter(root => @tree.has(root))
  claim if succeeds and @traps.stack.size == old @traps.stack.size {
    @traps.has_moved_places(old @traps, old @tree, id)
      and @traps.has_noted_heirs(old @traps, old @tree, id)
  }

  claim @restores_focus_of((old @traps.stack).get((old @traps).unwinds_to(@tree)))
  claim @follows_heir_or_place_of(old self, (old @traps.stack).get((old @traps).unwinds_to(@tree)))
  claim every other: Id {
    @has(other) == ((old self).has(other) and not (old @tree).encloses(id, other))
  }

  claim every other: Id {
    if @has(other) { @tree.agrees_with(old @tree, other) }
  }

  if not @has(id) { fail :unknown_item }

  neighbor = @neighbor_for_focus(id)
  @traps.note_removal(@tree, id)
  @position.forget(@tree.remove(id))
  spec waiting = @position
  if @traps.close_missing(@tree) is some(closed) {
    @position.leave_trap(@tree, @traps.scope(), closed)
    prove @follows_heir_or_place_of(old self, closed) by {
      if closed.heir_or_place(@tree, @traps.scope()) is some(aim) and @focused() is some(landing) {
        only_present_groups_resume(old @position, waiting, landing, @tree, @traps.scope(), aim)
      }
    }
  } else {
    // Removing something makes nothing eligible.
    @position.follow_change(@tree, @traps.scope(), gained: none, neighbor: neighbor)
    prove @stays_near(old self) by {
      if (old self).has_focus_within(id) { neighbor_is_near(old self, self, waiting, id, neighbor) }
    }
  }
}

// Moves id and everything within it to where `add` would put it. The focus goes along, unless its
// item ends up disabled or outside the active trap, and then it goes to a former neighbor.
pub fn FocusManager.relocate(edit self, id: Id, parent: Id?, before: Id? = none) fails Problem {
  claim succeeds == (old @tree).can_relocate(id, parent, before)
  claim if succeeds and (old @tree).settings(id) is some(former) {
    @puts(old self, id, parent, former)
  }

  claim @keeps_focus_of(old self)

  neighbor = @neighbor_for_focus(id)
  @tree.relocate(id, parent, before)
  proof tree.gains_are_within(old @tree, @tree, id, @traps.scope())
  @position.follow_change(@tree, @traps.scope(), gained: id, neighbor: neighbor)
}

// Disabling a group disables everything within it. Each item keeps its own setting, so one that was
// disabled by itself stays that way when the group is enabled again.
pub fn FocusManager.set_enabled(edit self, id: Id, is_enabled: Bool) fails Problem {
  claim succeeds == (old self).has(id)
  claim @keeps_focus_of(old self)
  claim if (old @tree).settings(id) is some(former) {
    @puts(old self, id, (old @tree).parent(id), Settings { ..former, is_enabled })
  }

  claim if not is_enabled { @stays_near(old self) }
  claim if succeeds and not is_enabled {
    every other: Id {
      @is_eligible(other) == ((old self).is_eligible(other) and not (old @tree).encloses(id, other))
    }
  }

  gained = if is_enabled { id } else { none }
  neighbor = if is_enabled { none } else { @neighbor_for_focus(id) }
  @tree.configure(id, Settings { ..@settings(id), is_enabled })
  proof tree.gains_are_within(old @tree, @tree, id, @traps.scope())
  @position.follow_change(@tree, @traps.scope(), gained, neighbor)
  prove if not is_enabled { @stays_near(old self) } by {
    if (old self).has_focus_within(id) {
      neighbor_is_near(old self, self, old @position, id, neighbor)
    }
  }
}

// Siblings that have a tab position come first, from the lowest up.
pub fn FocusManager.set_tab_position(edit self, id: Id, tab_position: Int?) fails Problem {
  claim succeeds == (old self).has(id)
  claim @keeps_focus_of(old self)
  claim if (old @tree).settings(id) is some(former) {
    @puts(old self, id, (old @tree).parent(id), Settings { ..former, tab_position })
  }

  @tree.configure(id, Settings { ..@settings(id), tab_position })
}

// Says where id is on the screen. Directional moves pass over an item that has no rectangle.
pub fn FocusManager.set_rect(edit self, id: Id, rect: Rect?) fails Problem {
  claim succeeds == (old self).has(id)
  claim @keeps_focus_of(old self)
  claim if (old @tree).settings(id) is some(former) {
    @puts(old self, id, (old @tree).parent(id), Settings { ..former, rect })
  }

  @tree.configure(id, Settings { ..@settings(id), rect })
}

// Says what an arrow that starts within id does at one of its edges. The id that a :go_to names
// needn't be there yet.
pub fn FocusManager.set_edge(edit self, id: Id, direction: Direction, edge: Edge<Id>)
    fails Problem {
  claim succeeds == (old self).has(id) and @focused() == (old self).focused()
  claim if succeeds { @edge(id, direction) == edge }
  claim if (old @tree).settings(id) is some(former) {
    @puts(old self, id, (old @tree).parent(id), Settings {
      ..former,
      edges: former.edges.replacing(direction, edge),
    })
  }

  settings = @settings(id)
  @tree.configure(id, Settings { ..settings, edges: settings.edges.replacing(direction, edge) })
}

// Names the item that the focus lands on when it enters a group that remembers no eligible item, or
// clears that with none. A start only counts while it's an enabled item within the group, and it
// needn't be there yet.
pub fn FocusManager.set_start(edit self, group: Id, start: Id?) fails Problem {
  claim succeeds == (old @tree).is_group(group) and @focused() == (old self).focused()
  claim if succeeds { @start(group) == start }
  claim if succeeds and (old @tree).settings(group) is some(former) {
    @puts(old self, group, (old @tree).parent(group), Settings { ..former, start })
  }

  settings = @settings(group)
  if settings.role is :item { fail :not_a_group }
  @tree.configure(group, Settings { ..settings, start })
}

// Puts the focus on id. For a group, it goes back to where it last was in there, or else makes
// for its start or its first eligible item, and heeds any inner group that this enters. Returns
// false, and leaves the focus alone, if there's nowhere eligible to go.
pub fn FocusManager.focus(edit self, id: Id) -> ignorable Bool fails Problem {
  claim succeeds == (old self).has(id) and @differs_only_in_position(old self)
  claim if (old self).is_eligible(id) { @focused() == id }
  claim if @focused() == id {
    not @position.is_unchosen
  } else {
    @position.stays_unchosen(old @position)
  }

  claim if @tree.settings(id)?.role is some(:group(_))
      and (old self).remembered(id) is some(last)
      and @is_eligible(last) {
    @focused() == last
  }

  claim if succeeds and result and @tree.is_group(id) {
    @focused() is some(landing) and (old @position).enters_at(landing, @tree, id)
  }

  claim if succeeds {
    if result { @has_focus_within(id) } else { @focused() == (old self).focused() }
  }

  // It only gives up on a group that has nothing eligible in it.
  claim every other: Id {
    if @tree.is_group(id) and @tree.encloses(id, other) and @tree.qualifies(other, @active_trap()) {
      succeeds and result
    }
  }

  if not @has(id) { fail :unknown_item }
  proof tree.scopes_nest(@tree, id, @active_trap())
  target = @position.landing_by_name(@tree, id) else return false

  // The landing in a group is within it, and is the focused item if the group holds that.
  prove if @tree.is_group(id) {
    @tree.qualifies(target, id) and if @position.is_below(@tree, id) { @focused() == target }
  }

  if not @is_eligible(target) { return false }
  @position.go_to(@tree, target)
  if target == id { @position.mark_chosen() }
  true
}

// Moves to the next item in tab order, and returns whether the focus moved.
pub fn FocusManager.tab_forward(edit self) -> ignorable Bool {
  spec stops = (old self).tab_order()
  claim every i, id in stops {
    if (old self).focused() == id {
      @focused() == (stops.get(i + 1) else if @wraps { stops[0] } else { id })
    }
  }

  claim result == (@focused() != (old self).focused()) and @differs_only_in_position(old self)

  @tab(is_forward: true)
}

// Moves to the previous item in tab order, and returns whether the focus moved.
pub fn FocusManager.tab_backward(edit self) -> ignorable Bool {
  spec stops = (old self).tab_order()
  claim every i, id in stops {
    if (old self).focused() == id {
      @focused() == (stops.get(i - 1) else if @wraps { stops[stops.size - 1] } else { id })
    }
  }

  claim result == (@focused() != (old self).focused()) and @differs_only_in_position(old self)

  @tab(is_forward: false)
}

fn FocusManager.tab(edit self, is_forward: Bool) -> Bool {
  claim @differs_only_in_position(old self)
  claim result == (@focused() != (old self).focused())

  spec stops = (old self).tab_order()
  claim every i, id in stops {
    if (old self).focused() == id {
      @focused() == stops[tab_stop(i, stops.size, is_forward, @wraps)]
    }
  }

  focused = @focused() else return false
  order = @tab_order()
  from = order.find(focused) else panic("the focus is on an eligible item")
  to = tab_stop(from, order.size, is_forward, @wraps)
  @position.move_to(@tree, order[to])
}

// Where one press of Tab leads among `count` stops. Without wrapping, it stays put at either end.
fn tab_stop(from: Int, count: Int, is_forward: Bool, wraps: Bool) -> Int {
  to = if is_forward { from + 1 } else { from - 1 }
  if 0 <= to < count { return to }
  if not wraps { return from }
  if is_forward { 0 } else { count - 1 }
}

// Moves to the start of the tab order, and returns whether the focus moved.
pub fn FocusManager.focus_first(edit self) -> ignorable Bool {
  claim @focused() == (old self).tab_order().first()
  claim result == (@focused() != (old self).focused()) and @differs_only_in_position(old self)

  @position.move_to(@tree, @tab_order().first())
}

// Moves to the end of the tab order, and returns whether the focus moved.
pub fn FocusManager.focus_last(edit self) -> ignorable Bool {
  claim @focused() == (old self).tab_order().last()
  claim result == (@focused() != (old self).focused()) and @differs_only_in_position(old self)

  @position.move_to(@tree, @tab_order().last())
}

// Moves to a neighbor on the screen, and returns whether the focus moved. It looks within the
// innermost thing around the focus that has an edge that way, and failing that does as the edge
// says.
pub fn FocusManager.steer(edit self, direction: Direction) -> ignorable Bool {
  claim @differs_only_in_position(old self)
  claim result == (@focused() != (old self).focused())

  // It follows the innermost edge that counts, and with none, it moves whenever an item lies that
  // way.
  claim if (old self).focused() is some(from) {
    arrow = Arrow { from, trap: @active_trap(), direction }
    @focused() is some(to) and any owner: Id? {
      arrow.is_ruled_by(@tree, owner) and arrow.obeys(@tree, old @position, owner, to)
    }
  }

  // It never takes the focus out of something whose edge is Stop or Wrap.
  claim every id: Id {
    if (old self).has_focus_within(id) and @edge(id, direction) is some(:stop | :wrap) {
      @has_focus_within(id)
    }
  }

  // It never goes the wrong way, unless it started in something with a Wrap or a Go to.
  claim if result and @focused() is some(to) {
    steering.leads_to(@tree, (old self).focused(), to, direction) or any id: Id {
      (old @tree).encloses(@active_trap(), id)
        and (old self).has_focus_within(id)
        and @edge(id, direction) is some(:wrap | :go_to(_))
    }
  }

  arrow = Arrow { from: @focused() else return false, trap: @active_trap(), direction }
  @position.move_to(@tree, arrow.target(@tree, @position))
}

// Confines the focus to a group, until that trap is closed or another is opened over it. The group
// can be anywhere in the tree. If the focus isn't in it yet, it enters as it would by `focus`. If
// it's only in there because it took an item as that was added, it still makes for the start.
pub fn FocusManager.open_trap(edit self, group: Id) fails Problem {
  claim succeeds == ((old self).has(group) and (old @traps).find(group) is none)
  claim if succeeds {
    @traps.stack.last() is some(top)
      and @traps.stack == old @traps.stack + [top]
      and top.root == group
      and top.earlier.size <= 1
      and top.earlier.first() == (old self).focused()
      and top.lowest_earlier == (old self).focused()
      and top.heir is none
      and top.place == (old self).focused()
  }

  spec is_afresh = old @position.is_unchosen and (old self).has_focus_within(group)
  claim identical(@tree, old @tree)
  claim if succeeds and is_afresh {
    (old self).focused() is some(aim)
      and @focused() is some(landing)
      and (old @position).lands_at(landing, @tree, group, aim, :afresh)
  } else {
    @keeps_focus_of(old self)
  }

  claim if not is_afresh and @focused() != (old self).focused() and @focused() is some(landing) {
    if @tree.is_group(group) {
      (old @position).enters_at(landing, @tree, group)
    } else {
      landing == group
    }
  }

  if not @has(group) { fail :unknown_item }
  @traps.open(group, @focused())
  @position.enter_trap(@tree, group)
}

// Closes the trap on a group, and returns false if there was none. If it was the active trap, the
// focus goes back to the item that had it when the trap opened, or else to its heir or its place.
// If it was under another, the focus stays where it is.
pub fn FocusManager.close_trap(edit self, group: Id) -> ignorable Bool {
  claim result == ((old @traps).find(group) is not none) and @traps.find(group) is none
  claim identical(@tree, old @tree)
  claim if (old @traps).find(group) is some(index) {
    @traps.has_closed(old @traps, index)
  } else {
    identical(self, old self)
  }

  claim if (old self).active_trap() == group {
    @restores_focus_of((old @traps.stack).last())
      and @follows_heir_or_place_of(old self, (old @traps.stack).last())
  } else {
    @focused() == (old self).focused()
  }

  index = @traps.find(group) else return false
  if @traps.close(index) is some(closed) { @position.leave_trap(@tree, @traps.scope(), closed) }

  true
}

fn FocusManager.settings(self, id: Id) -> Settings<Id> fails Problem {
  @tree.settings(id) else fail Problem.unknown_item
}

// Where the focus should go if id is about to be lost, or none if that wouldn't affect it.
fn FocusManager.neighbor_for_focus(self, id: Id) -> Id? {
  if @has_focus_within(id) { @tree.neighbor(id, @active_trap()) } else { none }
}

// Whether id now has this parent and these settings, and everything else has those it had before.
spec fn FocusManager.puts(
  self,
  before: FocusManager<Id>,
  id: Id,
  parent: Id?,
  settings: Settings<Id>,
) -> Bool {
  @tree.parent(id) == parent
    and @tree.settings(id) == settings
    and every other: Id { other == id or @tree.agrees_with(before.tree, other) }
}

// Whether the item that had the focus before a change still has it, if it's still eligible.
spec fn FocusManager.keeps_focus_of(self, before: FocusManager<Id>) -> Bool {
  if before.focused() is some(id) and @is_eligible(id) { @focused() == id }
}

// Whether the focus is still in each group that it was in before a change, and that still has an
// eligible item.
spec fn FocusManager.stays_near(self, before: FocusManager<Id>) -> Bool {
  every group: Id, other: Id {
    if before.position.is_below(before.tree, group)
        and @tree.encloses(group, other)
        and @tree.qualifies(other, @traps.scope()) {
      @position.current is some(id) and @tree.encloses(group, id)
    }
  }
}

// Whether the focus is back on the first of a closed trap's earlier items that's still eligible.
spec fn FocusManager.restores_focus_of(self, closed: Trap<Id>?) -> Bool {
  trap = closed else return true
  every i, id in trap.earlier {
    if @is_eligible(id) and every better in trap.earlier[..i] { not @is_eligible(better) } {
      @focused() == id
    }
  }
}

// Whether the focus made for a closed trap's heir, or else its place, if that's eligible and
// no earlier item is.
spec fn FocusManager.follows_heir_or_place_of(
  self,
  before: FocusManager<Id>,
  closed: Trap<Id>?,
) -> Bool {
  trap = closed else return true
  id = trap.heir_or_place(@tree, @traps.scope()) else return true

  // A call that removes the lowest earlier item chooses both afresh.
  if trap.lowest_earlier is some(earlier) and before.has(earlier) and not @has(earlier) {
    return true
  }

  if @tree.qualifies(id, @traps.scope())
      and every better in trap.earlier { not @tree.qualifies(better, @traps.scope()) } {
    @focused() is some(landing)
      and before.position.arrives_at(landing, @tree, @traps.scope(), id, :lost)
  }
}

// Whether the focus resumed the groups that it entered, unless it was sent to a particular item.
// One that came from nowhere heeds their starts too, unless that was as a trap closed or an item
// was added.
spec fn FocusManager.heeds_groups_since(self, before: FocusManager<Id>) -> Bool {
  landing = @focused() else return true
  if before.focused() is none
      and @traps.scope() == before.traps.scope()
      and not @position.is_unchosen {
    before.position.heeds_groups(landing, @tree, @traps.scope())
  } else {
    @was_sent(before) or before.position.heeds_memories(landing, @tree, @traps.scope(), :lost)
  }
}

// Whether the focus stayed on its item, or went to a trap's own item or to one of its earlier ones.
spec fn FocusManager.was_sent(self, before: FocusManager<Id>) -> Bool {
  id = @focused() else return false
  id == before.focused()
    or id == @traps.scope()
    or any trap in before.traps.stack { trap.earlier.has(id) }
}

// Whether each group that the focus isn't in remembers what it did before a call.
spec fn FocusManager.keeps_memories_of(self, before: FocusManager<Id>) -> Bool {
  every group: Id {
    if @tree.has(group) and not @position.is_below(@tree, group) {
      @position.last_in(group) == before.position.last_in(group)
    }
  }
}

spec fn FocusManager.differs_only_in_position(self, before: FocusManager<Id>) -> Bool {
  identical(@tree, before.tree) and identical(@traps, before.traps) and @wraps == before.wraps
}
