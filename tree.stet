// How the items nest, and which of them can have the focus. Nothing here is recursive, so a tree
// can be of any depth.

part proofs/tree

import ./edges { Edge, Edges }
import ./geometry { Direction, Rect }

// Where a directional move into a group lands.
pub type Entry = remembered | nearest

// A group holds other items, and never has the focus itself.
pub type Role = item | group(Entry)

pub data Settings<Id: Key + Copy + Owned> {
  role: Role,
  is_enabled: Bool = true,
  tab_position: Int? = none,
  rect: Rect? = none,
  edges: Edges<Id> = Edges {},
  start: Id? = none,
}

pub type Problem =
  | unknown_item
  | unknown_parent
  | already_added
  | not_a_sibling
  | inside_itself
  | already_trapped
  | not_a_group

Problem is Shown {
  fn text(self) -> Text {
    match self {
      :unknown_item => "there is no item with that id"
      :unknown_parent => "there is no item with the parent's id"
      :already_added => "there is already an item with that id"
      :not_a_sibling => "the item to go before isn't another child of that parent"
      :inside_itself => "an item can't be moved inside itself"
      :already_trapped => "a trap is already open on that item"
      :not_a_group => "only a group can have a start"
    }
  }
}

type Node<Id: Key + Copy + Owned> { parent: Id?, depth: Size, settings: Settings<Id> }

// Wherever a parent or a scope is optional, none stands for the top of the tree.
pub type Tree<Id: Key + Copy + Owned> { nodes: Map<Id, Node<Id>>, children: Map<Id?, List<Id>> }
  // Every parent is present and one level above its child, so nothing is inside itself.
  claim every id: Id { is_attached(@nodes, id) }
  // A parent lists each of its children once, and nothing else.
  claim every parent: Id?, id: Id {
    times_listed(@children, parent, id) == Int(@nodes.has(id) and @nodes[id].parent == parent)
  }

pub fn Tree.new() -> Tree<Id> {
  claim every id: Id { not result.has(id) }

  Tree { nodes: Map(), children: Map() }
}

pub fn Tree.has(self, id: Id) -> Bool { @nodes.has(id) }

pub fn Tree.parent(self, id: Id) -> Id? { (try @nodes.get(id)).parent }

pub fn Tree.settings(self, id: Id) -> Settings<Id>? { (try @nodes.get(id)).settings }

pub fn Tree.is_group(self, id: Id) -> Bool { @settings(id)?.role is some(:group(_)) }

pub fn Tree.rect(self, id: Id) -> Rect? { (try @nodes.get(id)).settings.rect }

pub fn Tree.start(self, id: Id) -> Id? { (try @nodes.get(id)).settings.start }

pub fn Tree.edge(self, id: Id, direction: Direction) -> Edge<Id>? {
  (try @nodes.get(id)).settings.edges.toward(direction)
}

// Those with a tab position come first. The sort is stable, so ties stay in the tree's order.
fn Tree.children_in_tab_order(self, parent: Id?) -> List<Id> {
  claim every id: Id { result.count_of(id) == times_listed(@children, parent, id) }

  children = @children.get(parent) else return []
  children.sorted_by(id => tab_key(@nodes[id].settings.tab_position))
}

fn tab_key(position: Int?) -> (Bool, Int) {
  if position is some(number) { (false, number) } else { (true, 0) }
}

// Lists what's above id, from its parent up as far as the scope that it's in.
pub fn Tree.ancestors(self, id: Id, scope: Id? = none) -> List<Id> {
  spec is_in_scope = scope is none or @encloses(scope, id)
  claim if is_in_scope {
    every above: Id {
      result.has(above) == (above != id and @encloses(above, id) and @encloses(scope, above))
    }
  }

  claim @are_ancestors(result, id)
  claim every j, outer in result {
    every i in 0..j { @encloses(outer, result[i]) and outer != result[i] }
  }

  var ancestors = List<Id>(), at = id
  while at != scope and @parent(at) is some(parent) {
    invariant if is_in_scope {
      (scope is none or @encloses(scope, at))
        and every inner in ancestors { @encloses(scope, inner) }
    }

    invariant every above: Id {
      (above != id and @encloses(above, id))
        == (ancestors.has(above) or (above != at and @encloses(above, at)))
    }

    invariant @are_ancestors(ancestors, id) and @depth(at) == @depth(id) - ancestors.size
    invariant every inner in ancestors { @encloses(at, inner) }
    invariant every j, outer in ancestors {
      every i in 0..j { @encloses(outer, ancestors[i]) and outer != ancestors[i] }
    }

    decreases if @has(at) { @nodes[at].depth } else { 0 }

    prove every inner in ancestors { @encloses(parent, inner) } by {
      descent_is_transitive(@nodes, inner, at, parent)
    }

    ancestors.push(parent)
    at = parent
  }

  ancestors
}

// Whether id is the scope itself, or is somewhere below it.
pub fn Tree.is_inside(self, id: Id, scope: Id?) -> Bool {
  claim result == @encloses(scope, id)

  if not @has(id) { return false }
  group = scope else return true
  var at = id
  while at != group {
    invariant @has(at) and @encloses(group, at) == @encloses(group, id)
    decreases @nodes[at].depth

    at = @nodes[at].parent else return false
  }

  true
}

// Something is live if it and everything above it are enabled.
fn Tree.is_live(self, id: Id) -> Bool {
  require @has(id)
  claim result == @lives(id)

  var at = id
  while @nodes[at].settings.is_enabled {
    invariant @has(at) and @lives(at) == @lives(id)
    decreases @nodes[at].depth

    at = @nodes[at].parent else return true
  }

  false
}

pub fn Tree.is_eligible(self, id: Id, scope: Id?) -> Bool {
  claim result == @qualifies(id, scope)

  @is_inside(id, scope) and @nodes[id].settings.role is :item and @is_live(id)
}

// The groups around one live item, for asking what's eligible in each of them. Asking the tree
// would climb it once for every group, but this climbs past nothing twice. A group's level is its
// index, which counts from the innermost outward.
pub type Lineage<Id: Key + Copy + Owned> {
  pub readonly groups: [Id],
  innermost_depth: Size?,

  // For all that's been climbed past, the level of the innermost group around it. That's beyond the
  // last level for what's disabled or outside them all.
  levels: Map<Id, Int>,
}

// The groups have to be an item's ancestors, as `ancestors` lists them.
pub fn Tree.lineage(self, groups: [Id]) -> Lineage<Id> {
  claim result.groups == groups
  claim every item: Id {
    if @lives(item) and @are_ancestors(groups, item) { result.is_true_of(self) }
  } by {
    prove every i, inner in groups {
      every j, outer in groups { @lives_in(inner, outer) == (i <= j) }
    } by {
      liveness_goes_up(self, item, inner)
      ancestors_are_in_line(self, item, inner, outer)
    }
  }

  innermost_depth = if groups.first() is some(id) { @nodes.get(id)?.depth } else { none }
  Lineage { groups, innermost_depth, levels: Map() }
}

// Whether id is an eligible item of the group at this level.
pub fn Lineage.is_eligible(edit self, tree: Tree<Id>, id: Id, level: Int) -> Bool {
  claim @groups == old @groups
  claim if (old self).is_true_of(tree) {
    @is_true_of(tree)
      and if @groups.get(level) is some(group) { result == tree.qualifies(id, group) }
  }

  settings = (tree.nodes.get(id) else return false).settings
  if settings.role is not :item or not settings.is_enabled { return false }
  var passed = List<Id>(), at = id, found: Int = @groups.size
  loop {
    invariant tree.has(at) and found == @groups.size
    invariant if @is_true_of(tree) {
      every group in @groups {
        tree.lives_in(id, group) == tree.lives_in(at, group)
          and every inner in passed { tree.lives_in(inner, group) == tree.lives_in(at, group) }
      }
    }

    decreases tree.nodes[at].depth

    node = tree.nodes[at]
    if not node.settings.is_enabled { break }
    if @known_level(at, node.depth) is some(known) {
      found = known
      break
    }

    passed.push(at)
    at = node.parent else break
  }

  for other in passed { @levels[other] = found }
  found <= level
}

// The level of the innermost group around id, if id is one of them or has been climbed past.
fn Lineage.known_level(self, id: Id, depth: Size) -> Int? {
  level = (try @innermost_depth) - depth
  if @groups.get(level) == id { level } else { @levels.get(id) }
}

// Lists what's inside the scope in tab order, where a parent comes just before its contents. It
// doesn't look at what's above the scope, so that its time doesn't depend on how deep that is.
pub fn Tree.walk(self, scope: Id?, only_enabled: Bool) -> List<Id> {
  claim every id in result { @has(id) }
  claim every id: Id {
    result.count_of(id) == Int(@is_walked(id, scope, only_enabled))
  }

  var visited = List<Id>(), pending = List<Id>()
  if scope is some(id) {
    if @has(id) and (not only_enabled or @nodes[id].settings.is_enabled) { pending.push(id) }
  } else {
    pending = @children_to_visit(none, only_enabled)
  }

  spec var unvisited = @nodes
  while pending.pop() is some(id) {
    invariant every other: Id {
      unvisited.has(other) == (@has(other) and visited.count_of(other) == 0)
    }

    invariant every other: Id {
      visited.count_of(other) + pending.count_of(other)
        == Int(@is_found(other, scope, only_enabled, visited))
    }

    decreases unvisited.size

    prove @is_found(id, scope, only_enabled, visited) and visited.count_of(id) == 0
    spec unvisited.swap_remove(id)
    pending.append(@children_to_visit(id, only_enabled))
    visited.push(id)
  }

  prove every id: Id {
    visited.count_of(id) == Int(@is_walked(id, scope, only_enabled))
  } by {
    walk_is_complete(self, scope, only_enabled, visited, id)
  }

  visited
}

// These go on a stack, so the first to be visited is last.
fn Tree.children_to_visit(self, parent: Id?, only_enabled: Bool) -> List<Id> {
  claim every id: Id {
    result.count_of(id) == Int(
      @has(id) and @parent(id) == parent and (not only_enabled or @nodes[id].settings.is_enabled)
    )
  }

  @children_in_tab_order(parent)
    .filter(id => not only_enabled or @nodes[id].settings.is_enabled)
    .reversed()
}

// Lists the eligible items in the scope.
pub fn Tree.tab_order(self, scope: Id?) -> List<Id> {
  claim every id: Id { result.count_of(id) == Int(@qualifies(id, scope)) }
  claim every id in result { @qualifies(id, scope) }

  if scope is some(id) and not (@has(id) and @is_live(id)) {
    prove every other: Id { not @qualifies(other, id) } by { liveness_goes_up(self, other, id) }
    return []
  }

  @enabled_items(scope)
}

// The first of the eligible items that are within id. It looks at nothing else.
pub fn Tree.first_eligible_in(self, id: Id, scope: Id?) -> Id? {
  claim if result is some(found) { @qualifies(found, scope) } by {
    if result is some(first) and scope is some(root) {
      nesting_is_transitive(self, first, id, root)
    }
  }

  claim every other: Id {
    if @qualifies(other, scope) and @encloses(id, other) { result is not none }
  } by {
    if scope is some(root) { ancestors_are_in_line(self, other, id, root) }
  }

  if @is_inside(id, scope) { return @tab_order(id).first() }
  if scope is some(root) and @is_inside(root, id) { @tab_order(root).first() } else { none }
}

// The eligible items in the scope, and every group that holds one, even from above the scope.
pub fn Tree.focusable(self, scope: Id?) -> Set<Id> {
  claim every id: Id {
    result.has(id) == any item: Id { @qualifies(item, scope) and @stands_for(id, item) }
  }

  items = @tab_order(scope)
  var holders = Set<Id>()
  for done, item in items {
    invariant @has_whole_paths(holders)
    invariant every id: Id {
      holders.has(id) == any seen in items[..done] { @encloses(id, seen) }
    }

    @add_path(item, edit holders)
  }

  prove every item: Id { items.has(item) == @qualifies(item, scope) } by {
    count_of_positive(items, item)
  }

  holders.retain(id => @is_group(id))
  holders.extend(items)
  holders
}

// Adds id and all that's above it to a set of such paths. It stops where it meets one of those.
fn Tree.add_path(self, id: Id, edit paths: Set<Id>) {
  require @has(id)
  claim if @has_whole_paths(old paths) {
    every other: Id {
      paths.has(other) == ((old paths).has(other) or @encloses(other, id))
    }
  }

  claim if @has_whole_paths(old paths) { @has_whole_paths(paths) } by {
    prove every inner: Id, above: Id {
      if @encloses(inner, id) and @encloses(above, inner) { @encloses(above, id) }
    } by {
      descent_is_transitive(@nodes, id, inner, above)
    }
  }

  var at = id
  while not paths.has(at) {
    invariant @has(at)
    invariant every other: Id {
      if @encloses(other, at) { @encloses(other, id) }
    }

    invariant every other: Id {
      paths.has(other)
        == ((old paths).has(other) or (@encloses(other, id) and not @encloses(other, at)))
    }

    decreases @nodes[at].depth

    paths.add(at)
    at = @parent(at) else return
  }
}

// What the scope's tab order would be if everything above the scope were enabled.
fn Tree.enabled_items(self, scope: Id?) -> List<Id> {
  claim every id: Id { result.count_of(id) == Int(@is_enabled_item(id, scope)) }
  claim every id in result { @is_enabled_item(id, scope) }

  @walk(scope, only_enabled: true).filter(id => @nodes[id].settings.role is :item)
}

// Finds the closest eligible item outside id, to stand in for it now.
pub fn Tree.neighbor(self, id: Id, scope: Id?) -> Id? {
  claim if result is some(found) { @qualifies(found, scope) and not @encloses(id, found) }
  claim if @encloses(scope, id) { @is_closest_outside(result, id, scope) }

  if not @is_inside(id, scope) { return none }

  // Nothing in a disabled ancestor can stand in, and all that's above the outermost one is enabled.
  start = @ancestors(id).last_where(above => not @nodes[above].settings.is_enabled) else id
  proof search_starts_at(self, id, start, scope)
  found = @heir(start, scope)
  proof heir_is_neighbor(self, id, start, scope, found)
  found
}

// Finds what id's neighbor would be if everything above id were enabled. That's in a later sibling,
// or else an earlier one, or else it's the parent. Failing those, the parent's heir will do.
pub fn Tree.heir(self, id: Id, scope: Id?) -> Id? {
  claim @is_closest_heir(result, id, scope)

  if not @is_inside(id, scope) { return none }

  var at = id
  while at != scope {
    invariant @encloses(scope, at) and @encloses(at, id)
    invariant every other: Id {
      not (@could_inherit(other, id, scope) and @encloses(at, other))
    }

    decreases @nodes[at].depth

    parent = @parent(at)
    proof siblings_are_closest(self, id, at, scope)
    siblings = @children_in_tab_order(parent)
    index = siblings.find(at) else panic("a parent lists all of its children")
    prove every sibling in siblings { @has(sibling) and @parent(sibling) == parent }
    if @nearest_in_siblings(siblings, index) is some(found) {
      prove @encloses(parent, found) and @could_inherit(found, id, scope)
      return found
    }

    prove every other: Id {
      if @could_inherit(other, id, scope) and @encloses(parent, other) { other == parent }
    } by {
      if other != parent {
        spec child = @child_toward(parent, other)
        prove siblings.count_of(child) > 0
        count_of_positive(siblings, child)
        prove @is_enabled_item(other, child)
      }
    }

    at = try parent
    if @nodes[at].settings.role is :item { return at }
  }

  none
}

// The first enabled item in the siblings after an index, or else the last in those before it.
fn Tree.nearest_in_siblings(self, siblings: [Id], index: Int) -> Id? {
  claim if result is some(found) {
    any i, sibling in siblings { i != index and @is_enabled_item(found, sibling) }
  } else {
    every i, sibling in siblings {
      i == index or every other: Id { not @is_enabled_item(other, sibling) }
    }
  }

  for sibling in siblings[index + 1..] {
    if @enabled_items(sibling).first() is some(first) { return first }
  }

  for sibling in reverse siblings[..index] {
    if @enabled_items(sibling).last() is some(last) { return last }
  }

  none
}

// Adds a child of parent, ahead of the child `before` or else at the end.
pub fn Tree.add(edit self, id: Id, parent: Id?, before: Id?, settings: Settings<Id>) fails Problem {
  claim succeeds == (not (old self).has(id) and (old self).has_slot(parent, before))
  claim if succeeds {
    @parent(id) == parent and @settings(id) == settings
  } else {
    identical(self, old self)
  }

  claim every other: Id { other == id or @agrees_with(old self, other) }
  claim every other: Id, scope: Id? {
    other == id or @qualifies(other, scope) == (old self).qualifies(other, scope)
  }

  claim every other: Id, scope: Id? {
    other == id or @encloses(scope, other) == (old self).encloses(scope, other)
  } by {
    if other != id and (old self).has(other) { only_parents_matter(old self, self, other, scope) }
  }

  if @has(id) { fail :already_added }
  @check_slot(parent, before)

  @nodes[id] = Node { parent, depth: @depth_below(parent), settings }
  link(edit @children, parent, id, before)
  prove every other: Id, scope: Id? {
    other == id or @qualifies(other, scope) == (old self).qualifies(other, scope)
  } by {
    if other != id and (old self).has(other) { only_ancestors_matter(old self, self, other, scope) }
  }
}

fn Tree.check_slot(self, parent: Id?, before: Id?) fails Problem {
  if parent is some(id) and not @has(id) { fail :unknown_parent }
  if before is some(id) and not (@has(id) and @parent(id) == parent) { fail :not_a_sibling }
}

// This, link and unlink are inline so that their callers' checks prove that they can't panic.
inline fn Tree.depth_below(self, parent: Id?) -> Int {
  proof depths_are_bounded(self)
  if parent is some(id) { @nodes[id].depth + 1 } else { 0 }
}

inline fn link<Id: Key + Copy + Owned>(
  edit children: Map<Id?, List<Id>>,
  parent: Id?,
  id: Id,
  before: Id?,
) {
  claim every group: Id?, child: Id {
    times_listed(children, group, child)
      == times_listed(old children, group, child) + Int(group == parent and child == id)
  }

  edit siblings = children.get_or_insert(parent, [])
  sibling = before else return siblings.push(id)
  siblings.insert(siblings.find(sibling) else panic("a parent lists all of its children"), id)
}

inline fn unlink<Id: Key + Copy + Owned>(edit children: Map<Id?, List<Id>>, parent: Id?, id: Id) {
  claim if times_listed(old children, parent, id) == 1 {
    every group: Id?, child: Id {
      times_listed(children, group, child)
        == times_listed(old children, group, child) - Int(group == parent and child == id)
    }
  }

  // Emptying a list from the bottom up needs no scans.
  edit siblings = children[parent]
  if siblings.last() == id { siblings.pop() } else { siblings.retain(child => child != id) }
}

// Removes id and everything inside it, and returns all of their ids.
pub fn Tree.remove(edit self, id: Id) -> List<Id> {
  require @has(id)
  claim every other: Id { result.has(other) == (old self).encloses(id, other) }
  claim every other: Id {
    if (old self).encloses(id, other) { not @has(other) } else { @agrees_with(old self, other) }
  }

  claim every other: Id, scope: Id? {
    @qualifies(other, scope)
      == ((old self).qualifies(other, scope) and not (old self).encloses(id, other))
  }

  claim every other: Id, scope: Id? {
    if @has(other) { @encloses(scope, other) == (old self).encloses(scope, other) }
  }

  removed = @walk(id, only_enabled: false)
  prove every other: Id { removed.has(other) == @encloses(id, other) } by {
    count_of_positive(removed, other)
  }

  unlink(edit @children, @nodes[id].parent, id)
  spec unlinked = @children
  for done, gone in removed {
    invariant every other: Id {
      @nodes.get(other) == if removed[..done].has(other) { none } else { (old @nodes).get(other) }
    }

    invariant every group: Id?, child: Id {
      times_listed(@children, group, child)
        == if group is some(other) and removed[..done].has(other) {
          0
        } else {
          times_listed(unlinked, group, child)
        }
    }

    @nodes.swap_remove(gone)
    @children.swap_remove(gone)
  }

  prove every other: Id {
    @nodes.get(other)
      == if descends(old @nodes, other, id) { none } else { (old @nodes).get(other) }
  }

  prove every other: Id { is_attached(@nodes, other) } by { prove is_attached(old @nodes, other) }
  prove every parent: Id?, child: Id {
    times_listed(@children, parent, child)
      == Int(@nodes.has(child) and @nodes[child].parent == parent)
  } by {
    prove times_listed(old @children, parent, child)
      == Int((old @nodes).has(child) and (old @nodes)[child].parent == parent)
    prove is_attached(old @nodes, child)
    prove if parent is some(group) { removed.has(group) == descends(old @nodes, group, id) }
  }

  prove every other: Id, scope: Id? {
    @qualifies(other, scope)
        == ((old self).qualifies(other, scope) and not (old self).encloses(id, other))
      and (if @has(other) { @encloses(scope, other) == (old self).encloses(scope, other) })
  } by {
    removal_spares_the_rest(old self, self, id, other, scope)
  }

  removed
}

// Makes id a child of parent, along with everything inside it.
pub fn Tree.relocate(edit self, id: Id, parent: Id?, before: Id?) fails Problem {
  claim succeeds == (old self).can_relocate(id, parent, before)
  claim if succeeds {
    @parent(id) == parent and @settings(id) == (old self).settings(id)
  } else {
    identical(self, old self)
  }

  claim every other: Id { other == id or @agrees_with(old self, other) }

  if not @has(id) { fail :unknown_item }
  @check_slot(parent, before)
  if before == id { fail :not_a_sibling }
  if parent is some(group) and @is_inside(group, id) { fail :inside_itself }

  shift = @depth_below(parent) - @nodes[id].depth
  moved = @walk(id, only_enabled: false)
  for done, other in moved {
    invariant every any_id: Id { @nodes.has(any_id) == (old @nodes).has(any_id) }
    invariant every any_id: Id {
      if @nodes.has(any_id) {
        @nodes[any_id].parent == (old @nodes)[any_id].parent
          and @nodes[any_id].settings == (old @nodes)[any_id].settings
          and @nodes[any_id].depth
            == (old @nodes)[any_id].depth
              + if moved[..done].count_of(any_id) > 0 { shift } else { 0 }
      }
    }

    prove moved[..done].count_of(other) == 0
    @nodes[other].depth += shift
  }

  unlink(edit @children, @nodes[id].parent, id)
  @nodes[id].parent = parent
  prove if before is some(sibling) { times_listed(@children, parent, sibling) == 1 }
  link(edit @children, parent, id, before)
  prove every other: Id { is_attached(@nodes, other) } by {
    shifting_keeps_attached(old self, @nodes, id, parent, shift, other)
  }
}

pub fn Tree.configure(edit self, id: Id, settings: Settings<Id>) {
  require @has(id)
  claim @settings(id) == settings and @parent(id) == (old self).parent(id)
  claim every other: Id { other == id or @agrees_with(old self, other) }

  claim every other: Id, scope: Id? {
    @encloses(scope, other) == (old self).encloses(scope, other)
  } by {
    if (old self).has(other) { only_parents_matter(old self, self, other, scope) }
  }

  // Only a change of role or of is_enabled affects what qualifies.
  spec former = (old @nodes)[id].settings
  claim if settings.role == former.role and settings.is_enabled == former.is_enabled {
    every other: Id, scope: Id? {
      @qualifies(other, scope) == (old self).qualifies(other, scope)
    }
  }

  claim if settings.role == former.role and not settings.is_enabled {
    every other: Id, scope: Id? {
      @qualifies(other, scope)
        == ((old self).qualifies(other, scope) and not (old self).encloses(id, other))
    }
  }

  @nodes[id].settings = settings
  prove every other: Id, scope: Id? {
    if @has(other)
        and settings.role == former.role
        and (settings.is_enabled == former.is_enabled or not (old self).encloses(id, other)) {
      @qualifies(other, scope) == (old self).qualifies(other, scope)
    }
  } by {
    only_ancestors_matter(old self, self, other, scope)
  }

  prove every other: Id {
    if (old self).encloses(id, other) and not settings.is_enabled { not @lives(other) }
  } by {
    disabling_reaches_within(old self, self, other, id)
  }
}

// The claims are written in terms of these definitions, which are never compiled.

// An item qualifies for the focus if it's in the scope and is live.
pub spec fn Tree.qualifies(self, id: Id, scope: Id?) -> Bool {
  @encloses(scope, id) and @nodes[id].settings.role is :item and @lives(id)
}

pub spec fn Tree.encloses(self, scope: Id?, id: Id) -> Bool {
  @nodes.has(id) and (scope is none or (scope is some(group) and descends(@nodes, id, group)))
}

// Whether a group is above id, and is the scope or is inside it.
pub spec fn Tree.is_between(self, scope: Id?, group: Id, id: Id) -> Bool {
  group != id and @encloses(group, id) and @encloses(scope, group)
}

// Whether id is the item, or a group that holds it.
pub spec fn Tree.stands_for(self, id: Id, item: Id) -> Bool {
  id == item or (@is_group(id) and @encloses(id, item))
}

// Whether all that's eligible is within id, or with no id, whether nothing is.
pub spec fn Tree.has_all_eligible_in(self, id: Id?, scope: Id?) -> Bool {
  every other: Id {
    if @qualifies(other, scope) { id is not none and @encloses(id, other) }
  }
}

// It's -1 for the top of the tree, and for what isn't there.
pub spec fn Tree.depth(self, id: Id?) -> Int {
  if id is some(key) and @nodes.has(key) { @nodes[key].depth } else { -1 }
}

// Whether `found` is in each group around id, up to the top, that has an eligible item outside id.
pub spec fn Tree.is_closest_outside(self, found: Id?, id: Id, scope: Id?) -> Bool {
  every other: Id, group: Id? {
    if @qualifies(other, scope)
        and not @encloses(id, other)
        and @encloses(group, id)
        and @encloses(group, other) {
      found is some(item) and @encloses(group, item)
    }
  }
}

// Whether `other` is outside id, and would qualify if everything above id were enabled.
pub spec fn Tree.could_inherit(self, other: Id, id: Id, scope: Id?) -> Bool {
  @encloses(scope, other)
    and @nodes[other].settings.role is :item
    and not @encloses(id, other)
    and every above: Id {
      if @encloses(above, other) and not @encloses(above, id) { @nodes[above].settings.is_enabled }
    }
}

// Whether `found` could inherit id's place, and is in each group around id, up to the top, that has
// an item that could. Something that's outside the scope has no place in it to hand on.
pub spec fn Tree.is_closest_heir(self, found: Id?, id: Id, scope: Id?) -> Bool {
  if not @encloses(scope, id) { return found is none }
  (if found is some(item) { @could_inherit(item, id, scope) }) and every other: Id, group: Id? {
    if @could_inherit(other, id, scope) and @encloses(group, id) and @encloses(group, other) {
      found is some(item) and @encloses(group, item)
    }
  }
}

// Whether something can go in that parent, ahead of that sibling.
pub spec fn Tree.has_slot(self, parent: Id?, before: Id?) -> Bool {
  (if parent is some(id) { @has(id) })
    and (if before is some(id) { @has(id) and @parent(id) == parent })
}

pub spec fn Tree.can_relocate(self, id: Id, parent: Id?, before: Id?) -> Bool {
  is_into_itself = parent is some(group) and @encloses(id, group)
  @has(id) and @has_slot(parent, before) and before != id and not is_into_itself
}

// Whether id has the same parent and settings in both trees, or is in neither.
pub spec fn Tree.agrees_with(self, other: Tree<Id>, id: Id) -> Bool {
  @parent(id) == other.parent(id) and @settings(id) == other.settings(id)
}

pub spec fn Tree.lives_in(self, id: Id, scope: Id?) -> Bool { @encloses(scope, id) and @lives(id) }

pub spec fn Tree.lives_above(self, scope: Id?) -> Bool {
  if scope is some(id) and @parent(id) is some(parent) { @lives(parent) }
}

// Whether these are the things above id, from its parent up, with none left out between them.
pub spec fn Tree.are_ancestors(self, groups: [Id], id: Id) -> Bool {
  every i, group in groups { @encloses(group, id) and @depth(group) == @depth(id) - 1 - i }
}

// Whether the level of each group, and of all that's been climbed past, is right for the tree.
pub spec fn Lineage.is_true_of(self, tree: Tree<Id>) -> Bool {
  (every level, group in @groups {
    tree.has(group)
      and @innermost_depth is some(depth)
      and tree.depth(group) == depth - level
      and @has_level(tree, group, level)
  }) and every id, level in @levels { @has_level(tree, id, level) }
}

// Whether id is live in the groups from this level outward, and in no others.
spec fn Lineage.has_level(self, tree: Tree<Id>, id: Id, level: Int) -> Bool {
  every i, group in @groups { tree.lives_in(id, group) == (level <= i) }
}

// Whether id is live, as `qualifies` says whether it's eligible.
pub spec fn Tree.lives(self, id: Id) -> Bool {
  decreases if @nodes.has(id) { @nodes[id].depth + 1 } else { 0 }

  node = @nodes.get(id) else return false
  node.settings.is_enabled
    and (node.parent is none or (node.parent is some(parent) and @lives(parent)))
}

spec fn Tree.has_whole_paths(self, ids: Set<Id>) -> Bool {
  every id: Id, above: Id {
    if ids.has(id) and @encloses(above, id) { ids.has(above) }
  }
}

spec fn descends<Id: Key + Copy + Owned>(nodes: Map<Id, Node<Id>>, id: Id, group: Id) -> Bool {
  decreases if nodes.has(id) { nodes[id].depth + 1 } else { 0 }
  claim if result {
    nodes.has(id) and nodes.has(group) and nodes[group].depth <= nodes[id].depth
  }

  node = nodes.get(id) else return false
  id == group
    or (node.parent is some(parent) and is_attached(nodes, id) and descends(nodes, parent, group))
}

spec fn is_attached<Id: Key + Copy + Owned>(nodes: Map<Id, Node<Id>>, id: Id) -> Bool {
  node = nodes.get(id) else return true
  parent = node.parent else return node.depth == 0
  nodes.has(parent) and nodes[parent].depth + 1 == node.depth
}

spec fn times_listed<Id: Key + Copy + Owned>(
  children: Map<Id?, List<Id>>,
  parent: Id?,
  id: Id,
) -> Int {
  if children.get(parent) is some(list) { list.count_of(id) } else { 0 }
}

// Whether id is in the scope, and if it's asked for, enabled all the way up to there.
spec fn Tree.is_walked(self, id: Id, scope: Id?, only_enabled: Bool) -> Bool {
  decreases if @nodes.has(id) { @nodes[id].depth + 1 } else { 0 }
  claim if result { @encloses(scope, id) }
  claim if not only_enabled or @lives_above(scope) {
    result == (@encloses(scope, id) and (not only_enabled or @lives(id)))
  }

  node = @nodes.get(id) else return false
  if only_enabled and not node.settings.is_enabled { return false }
  parent = node.parent else return scope is none or id == scope
  id == scope or @is_walked(parent, scope, only_enabled)
}

spec fn Tree.is_enabled_item(self, id: Id, scope: Id?) -> Bool {
  @is_walked(id, scope, only_enabled: true) and @nodes[id].settings.role is :item
}
