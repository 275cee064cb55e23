// How the items nest, and which of them can have the focus. Nothing here is recursive, so a tree
// can be of any depth.

import ./geometry { Rect }

// Where a directional move into a group lands.
pub type Entry = remembered | nearest

// A group holds other items, and never has the focus itself.
pub type Role = item | group(Entry)

pub data Settings {
  role: Role,
  is_enabled: Bool = true,
  tab_position: Int? = none,
  rect: Rect? = none,
}

pub type Problem =
  | unknown_item
  | unknown_parent
  | already_added
  | not_a_sibling
  | inside_itself
  | already_trapped

Problem is Shown {
  fn text(self) -> Text {
    match self {
      :unknown_item => "there is no item with that id"
      :unknown_parent => "there is no item with the parent's id"
      :already_added => "there is already an item with that id"
      :not_a_sibling => "the item to go before isn't another child of that parent"
      :inside_itself => "an item can't be moved inside itself"
      :already_trapped => "a trap is already open on that item"
    }
  }
}

type Node<Id: Key + Copy + Owned> { parent: Id?, depth: Size, settings: Settings }

// Wherever a parent or a scope is optional, none stands for the top of the tree.
pub type Tree<Id: Key + Copy + Owned> { nodes: Map<Id, Node<Id>>, children: Map<Id?, List<Id>> }

pub fn Tree.new() -> Tree<Id> { Tree { nodes: Map(), children: Map() } }

pub fn Tree.has(self, id: Id) -> Bool { @nodes.has(id) }

pub fn Tree.parent(self, id: Id) -> Id? { (try @nodes.get(id)).parent }

pub fn Tree.settings(self, id: Id) -> Settings? { (try @nodes.get(id)).settings }

pub fn Tree.rect(self, id: Id) -> Rect? { (try @nodes.get(id)).settings.rect }

// Those with a tab position come first. The sort is stable, so ties stay in the tree's order.
fn Tree.children_in_tab_order(self, parent: Id?) -> List<Id> {
  children = @children.get(parent) else return []
  children.sorted_by(id => tab_key(@nodes[id].settings.tab_position))
}

fn tab_key(position: Int?) -> (Bool, Int) {
  if position is some(number) { (false, number) } else { (true, 0) }
}

// Lists what's above id, from its parent up.
pub fn Tree.ancestors(self, id: Id) -> List<Id> {
  var ancestors = List<Id>(), at = id
  while @parent(at) is some(parent) {
    ancestors.push(parent)
    at = parent
  }

  ancestors
}

// Whether id is the scope itself, or is somewhere below it.
pub fn Tree.is_inside(self, id: Id, scope: Id?) -> Bool {
  if not @has(id) { return false }
  group = scope else return true
  var at = id
  while at != group { at = @nodes[at].parent else return false }
  true
}

// Whether id and everything above it are enabled.
fn Tree.is_active(self, id: Id) -> Bool {
  var at = id
  while @nodes[at].settings.is_enabled { at = @nodes[at].parent else return true }
  false
}

pub fn Tree.is_eligible(self, id: Id, scope: Id?) -> Bool {
  @is_inside(id, scope) and @nodes[id].settings.role is :item and @is_active(id)
}

// Lists what's inside the scope in tab order, where a parent comes just before its contents.
pub fn Tree.walk(self, scope: Id?, only_active: Bool) -> List<Id> {
  var visited = List<Id>(), pending = List<Id>()
  if scope is some(id) {
    if not only_active or @is_active(id) { pending.push(id) }
  } else {
    pending = @children_to_visit(none, only_active)
  }

  while pending.pop() is some(id) {
    pending.append(@children_to_visit(id, only_active))
    visited.push(id)
  }

  visited
}

// These go on a stack, so the first to be visited is last.
fn Tree.children_to_visit(self, parent: Id?, only_active: Bool) -> List<Id> {
  @children_in_tab_order(parent)
    .filter(id => not only_active or @nodes[id].settings.is_enabled)
    .reversed()
}

// Lists the eligible items in the scope.
pub fn Tree.tab_order(self, scope: Id?) -> List<Id> {
  @walk(scope, only_active: true).filter(id => @nodes[id].settings.role is :item)
}

// Finds the closest eligible item outside id, to stand in for it. That's in a later sibling, or
// else an earlier one, or else it's the parent. Failing those, the parent's neighbor will do.
pub fn Tree.neighbor(self, id: Id, scope: Id?) -> Id? {
  if not @is_inside(id, scope) { return none }

  var at = id
  while at != scope {
    parent = @parent(at)
    siblings = @children_in_tab_order(parent)
    index = siblings.find(at) else panic("a parent lists all of its children")
    for sibling in siblings[index + 1..] {
      if @tab_order(sibling).first() is some(first) { return first }
    }

    for sibling in reverse siblings[..index] {
      if @tab_order(sibling).last() is some(last) { return last }
    }

    at = try parent
    if @is_eligible(at, scope) { return at }
  }

  none
}

// Adds a child of parent, ahead of the child `before` or else at the end.
pub fn Tree.add(edit self, id: Id, parent: Id?, before: Id?, settings: Settings) fails Problem {
  if @has(id) { fail :already_added }
  @check_place(parent, before)

  @nodes[id] = Node { parent, depth: @depth_below(parent), settings }
  insert_before(edit @children.get_or_insert(parent, []), id, before)
}

fn Tree.check_place(self, parent: Id?, before: Id?) fails Problem {
  if parent is some(id) and not @has(id) { fail :unknown_parent }
  if before is some(id) and not (@has(id) and @parent(id) == parent) { fail :not_a_sibling }
}

fn Tree.depth_below(self, parent: Id?) -> Int {
  if parent is some(id) { @nodes[id].depth + 1 } else { 0 }
}

fn insert_before<Id: Key + Copy + Owned>(edit siblings: List<Id>, id: Id, before: Id?) {
  sibling = before else return siblings.push(id)
  siblings.insert(siblings.find(sibling) else panic("a parent lists all of its children"), id)
}

// Removes id and everything inside it, and returns all of their ids.
pub fn Tree.remove(edit self, id: Id) -> List<Id> {
  require @has(id)

  removed = @walk(id, only_active: false)
  @children[@parent(id)].retain(child => child != id)
  for gone in removed {
    @nodes.swap_remove(gone)
    @children.swap_remove(gone)
  }

  removed
}

// Makes id a child of parent, along with everything inside it.
pub fn Tree.relocate(edit self, id: Id, parent: Id?, before: Id?) fails Problem {
  if not @has(id) { fail :unknown_item }
  @check_place(parent, before)
  if before == id { fail :not_a_sibling }
  if parent is some(group) and @is_inside(group, id) { fail :inside_itself }

  shift = @depth_below(parent) - @nodes[id].depth
  for moved in @walk(id, only_active: false) { @nodes[moved].depth += shift }
  @children[@parent(id)].retain(child => child != id)
  @nodes[id].parent = parent
  insert_before(edit @children.get_or_insert(parent, []), id, before)
}

pub fn Tree.configure(edit self, id: Id, settings: Settings) {
  require @has(id)

  @nodes[id].settings = settings
}
