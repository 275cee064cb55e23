// A slow, plain model of the package, written from SPEC.md, README.md and NOTES.md. It says exactly
// where the focus is after each call, and shares no code with the package.

import focus { Direction, Edge, Edges, Entry, Problem, Rect }

// With few ids and a small screen, steps often meet.
pub type Id = Int where 0 <= it <= 7
pub type Small = Int where 0 <= it <= 3
pub data Spot { x: Small, y: Small, width: Small, height: Small }

// An item has no use for its entry or its start.
pub data Row {
  id: Id,
  parent: Id?,
  is_group: Bool,
  is_enabled: Bool,
  tab: Small?,
  spot: Spot?,
  entry: Entry,
  edges: Edges<Id> = Edges {},
  start: Id? = none,
}

pub type Step =
  | add(Row, Id?)
  | remove(Id)
  | relocate(Id, Id?, Id?)
  | enable(Id, Bool)
  | number(Id, Small?)
  | rect(Id, Spot?)
  | edge(Id, Direction, Edge<Id>)
  | start(Id, Id?)
  | focus(Id)
  | tab(Bool)
  | first
  | last
  | wrap(Bool)
  | steer(Direction)
  | open(Id)
  | close(Id)

// `earlier` had the focus when the trap opened, and `place` is that or what has taken over from it.
// `heir` was beside it when it was last removed. A trap that closes under another stays in the
// list, no longer open, until that one closes too.
pub data Trap { root: Id, earlier: Id?, place: Id?, heir: Id? = none, is_open: Bool = true }

// Siblings are in the order of their rows. `taken_on_add` is an item that the focus took as it was
// added, until the focus moves or that item is focused.
pub data Model {
  wraps: Bool,
  rows: List<Row> = [],
  traps: List<Trap> = [],
  last_within: Map<Id, Id> = Map(),
  focused: Id? = none,
  taken_on_add: Id? = none,
}

pub fn Model.row(self, id: Id) -> edit Row? { @rows.first_where(row => row.id == id) }

pub fn Row.edge(self, direction: Direction) -> edit Edge<Id> {
  match direction {
    :left => @edges.left
    :right => @edges.right
    :up => @edges.up
    :down => @edges.down
  }
}

pub fn Model.has(self, id: Id) -> Bool { @row(id) is not none }

pub fn Model.start(self, id: Id) -> Id? {
  row = try @row(id)
  if row.is_group { row.start } else { none }
}

// The rows from the top of the tree down to id.
pub fn Model.path(self, id: Id?) -> List<Row> {
  row = @row(id else return []) else return []
  @path(row.parent) + [row]
}

pub fn Model.is_within(self, id: Id, group: Id) -> Bool { @path(id).any(row => row.id == group) }

pub fn Model.has_focus_within(self, id: Id) -> Bool { @path(@focused).any(row => row.id == id) }

pub fn Model.is_above_focus(self, id: Id) -> Bool { id != @focused and @has_focus_within(id) }

fn Model.is_usable(self, id: Id) -> Bool {
  @row(id)?.is_group == false and @path(id).all(row => row.is_enabled)
}

fn Model.is_inside(self, id: Id, trap: Id?) -> Bool {
  trap is none or @path(id).any(row => row.id == trap)
}

pub fn active_root(traps: [Trap]) -> Id? { traps.last_where(trap => trap.is_open)?.root }

pub fn Model.is_eligible(self, id: Id) -> Bool {
  @is_usable(id) and @is_inside(id, active_root(@traps))
}

// Every item and group, enabled or not, in tab order.
fn Model.outline(self) -> List<Id> {
  @rows.map(row => row.id).sorted_by(id => {
    @path(id).map(row => (row.tab is none, row.tab else 0, @rows.find(row) else 0))
  })
}

pub fn Model.tab_order(self) -> List<Id> { @outline().filter(id => @is_eligible(id)) }

// Of the items outside `lost`, those that share the most ancestors with it come first. Among them,
// it's the next in tab order, or else the one before.
fn Model.neighbor(self, lost: Id, trap: Id?) -> Id? {
  if not @is_inside(lost, trap) { return none }
  outline = @outline()
  at = try outline.find(lost)
  outline
    .filter(id => @is_usable(id) and @is_inside(id, trap) and not @is_within(id, lost))
    .min_by(id => {
      offset = (outline.find(id) else at) - at
      (-@path(id).count(row => @is_within(lost, row.id)), offset < 0, offset.abs())
    })
}

// What id's neighbor would be if everything above it were enabled.
fn Model.heir(self, id: Id, trap: Id?) -> Id? {
  rows = @rows.map(row => Row { ..row, is_enabled: row.is_enabled or @is_within(id, row.id) })
  Model { ..self, rows }.neighbor(id, trap)
}

pub fn Model.remembered(self, group: Id) -> Id? {
  id = try @last_within.get(group)
  if @is_usable(id) and @is_within(id, group) { id } else { none }
}

fn Model.way_into(self, id: Id) -> Id? {
  if @row(id)?.is_group == false {
    return if @is_eligible(id) { id } else { none }
  }

  if @is_above_focus(id) { return @focused }
  first = try @tab_order().first_where(other => @is_within(other, id))
  @enter(first, @rows.filter(row => row.is_group and @is_within(row.id, id)), @tab_order())
}

// Goes down toward `goal`, until one of `groups` that this enters sends the focus to one of
// `items`. On the way down to a start, only a memory can still do that.
fn Model.enter(self, goal: Id, groups: [Row], items: [Id], is_start: Bool = false) -> Id {
  for row in @entered(goal).filter(row => groups.has(row)) {
    if @remembered(row.id) is some(last) {
      if items.has(last) { return last }
    } else if not is_start and row.start is some(start) {
      if items.has(start) and @is_within(start, row.id) {
        return @enter(start, groups, items, is_start: true)
      }
    }
  }

  goal
}

// Where a new trap takes a focus that's in it already, if that visit is no memory.
fn Model.start_around_focus(self, trap: Id) -> Id? {
  order = @tab_order()
  groups = @rows.filter(row => row.is_group and @is_within(row.id, trap))
  deciding = try @path(@focused).first_where(row => {
    groups.has(row) and order.any(id => id == row.start and @is_within(id, row.id))
  })

  @enter(try deciding.start, groups, order, is_start: true)
}

// Where a focus that's nowhere goes, as if the active trap or the whole tree had been focused.
fn Model.way_from_nowhere(self) -> Id? {
  groups = @rows.filter(row => row.is_group and @is_inside(row.id, active_root(@traps)))
  @enter(try @tab_order().first(), groups, @tab_order())
}

// Where making for `goal` leads, given the groups in `scope` that this enters.
fn Model.resume(self, goal: Id, scope: Id?, before: Model) -> Id {
  entered = @path(goal).filter(row => {
    row.id != goal and @is_inside(row.id, scope) and not before.is_above_focus(row.id)
  })

  entered.filter_map(row => @remembered(row.id)).first_where(id => @is_eligible(id)) else goal
}

fn Model.problem_placing(self, id: Id, parent: Id?, before: Id?) -> Problem? {
  if parent is some(group) and not @has(group) { return :unknown_parent }
  is_sibling = before != id and @rows.any(row => row.id == before and row.parent == parent)
  if before is not none and not is_sibling { return :not_a_sibling }
  if parent is some(group) and @is_within(group, id) { :inside_itself } else { none }
}

pub fn Model.problem_with(self, step: Step) -> Problem? {
  match step {
    :add(row, _) if @has(row.id) => :already_added
    :add(row, before) => @problem_placing(row.id, row.parent, before)
    :relocate(id, parent, before) if @has(id) => @problem_placing(id, parent, before)
    :relocate(_, _, _) => :unknown_item
    :open(id) if @is_trapped(id) => :already_trapped
    :start(id, _) if @row(id)?.is_group == false => :not_a_group
    :remove(id)
        | :enable(id, _)
        | :number(id, _)
        | :rect(id, _)
        | :edge(id, _, _)
        | :start(id, _)
        | :focus(id)
        | :open(id) => {
      if @has(id) { none } else { :unknown_item }
    }
    :tab(_) | :first | :last | :wrap(_) | :steer(_) | :close(_) => none
  }
}

fn Model.is_trapped(self, id: Id) -> Bool { @traps.any(trap => trap.is_open and trap.root == id) }

// What a call returns, given where it left the focus. It's none for a call that has no result.
pub fn Model.answer(self, step: Step, focused: Id?) -> Bool? {
  match step {
    :focus(id) => @way_into(id) is not none
    :close(id) => @is_trapped(id)
    :tab(_) | :first | :last | :steer(_) => focused != @focused
    else => none
  }
}

fn Model.put(edit self, row: Row, before: Id?) {
  @rows.retain(other => other.id != row.id)
  @rows.insert(@rows.find_where(other => other.id == before) else @rows.size, row)
}

// Closes the traps on these roots, and returns those that come off the top, from the top down.
fn Model.close_all(edit self, roots: [Id]) -> List<Trap> {
  var unwound = List<Trap>()
  while @traps.last() is some(top) and (not top.is_open or roots.has(top.root)) {
    // Each open trap that closes overrides the one that was over it.
    if top.is_open { unwound.clear() }
    unwound.push(top)
    @traps.pop()
  }

  for edit trap in @traps {
    if roots.has(trap.root) { trap.is_open = false }
  }

  unwound
}

// Gives the focus to the first wanted item that's eligible. Failing those it makes for `aim`, or
// else for the first item, and resumes any group that this takes it into.
fn Model.land(self, wanted: [Id?], aim: Id?, before: Model) -> Id? {
  order = @tab_order()
  if wanted.filter_map(id => id).first_where(id => order.has(id)) is some(id) { return id }
  goal = try (order.first_where(id => id == aim) else order.first())
  @resume(goal, active_root(@traps), before)
}

// What's above id but not above the focus, outermost first.
fn Model.entered(self, id: Id) -> List<Row> {
  @path(id).filter(row => row.id != id and not @is_above_focus(row.id))
}

fn Model.steering_target(self, direction: Direction) -> Id? {
  trap = active_root(@traps)
  from = rect_of(@row(try @focused)?.spot)
  outward = @path(@focused).filter(row => @is_inside(row.id, trap)).reversed()
  walls = outward.filter(row => row.edge(direction) is :stop | :wrap)
  for row in outward {
    within = @choose(row.id, from, direction)
    match row.edge(direction) {
      :leave => {}
      :go_to(id) => if @way_into(id) is some(to) and walls.all(wall => @is_within(to, wall.id)) {
        return within else to
      }
      :stop => return within
      :wrap => return within else @choose(row.id, slid_back(try from, direction), direction)
    }
  }

  @choose(trap, from, direction)
}

// This is well off the screen, so every spot lies in the direction.
fn slid_back(rect: Rect, direction: Direction) -> Rect {
  match direction {
    :left => Rect { ..rect, x: 100 }
    :right => Rect { ..rect, x: -100 }
    :up => Rect { ..rect, y: 100 }
    :down => Rect { ..rect, y: -100 }
  }
}

fn Model.choose(self, scope: Id?, start: Rect?, direction: Direction) -> Id? {
  from = try start
  ahead = @rows.filter_map(row => {
    to = try rect_of(row.spot)
    if lies_toward(from, to, direction) { (row.id, rank(from, to, direction)) } else { none }
  })

  ranks = Map.of_pairs(ahead)
  candidates = @tab_order().filter(id => ranks.has(id) and @is_inside(id, scope))
  nearest = try candidates.min_by(id => {
    // Once an item has run out of groups, it goes by its own rectangle.
    groups = @entered(id).filter(row => row.is_group and ranks.has(row.id))
    List.filled_by(@rows.size, level => ranks[groups.get(level)?.id else id])
  })

  @enter(nearest, @rows.filter(row => row.is_group and row.entry == :remembered), candidates)
}

fn transposed(rect: Rect) -> Rect {
  Rect { x: rect.y, y: rect.x, width: rect.height, height: rect.width }
}

fn lies_toward(a: Rect, b: Rect, direction: Direction) -> Bool {
  match direction {
    :left => lies_toward(b, a, :right)
    :up => lies_toward(b, a, :down)
    :down => lies_toward(transposed(a), transposed(b), :right)
    :right => {
      (a.x + a.width <= b.x and a.x < b.x + b.width)
        or (share_rows(a, b) and a.x < b.x and a.x + a.width < b.x + b.width)
    }
  }
}

fn share_rows(a: Rect, b: Rect) -> Bool {
  (a.y, a.height) == (b.y, b.height) or (a.y < b.y + b.height and b.y < a.y + a.height)
}

// Lower is better: in line, then near, then centered.
fn rank(a: Rect, b: Rect, direction: Direction) -> (Bool, Int, Int) {
  match direction {
    :left => rank(b, a, :right)
    :up => rank(b, a, :down)
    :down => rank(transposed(a), transposed(b), :right)
    :right => {
      sideways = max(0, max(a.y, b.y) - min(a.y + a.height, b.y + b.height))
      off_center = (2 * a.y + a.height) - (2 * b.y + b.height)
      (not share_rows(a, b), b.x - (a.x + a.width) + 2 * sideways, off_center.abs())
    }
  }
}

pub fn Model.take_step(edit self, step: Step) {
  before = self
  @apply(step)
  unwound = @close_all(before.closed_by(step))
  @focused = if unwound.is_empty() {
    @land([@wanted_after(step)], before.neighbor_for_focus(step), before)
  } else {
    @way_back(unwound, before)
  }

  @note_visit(step, before)
}

// Does all that a step does, short of closing traps and moving the focus.
fn Model.apply(edit self, step: Step) {
  match step {
    :add(row, before) => @put(row, before)
    :remove(id) => @remove(id)
    :relocate(id, parent, before) => if @row(id) is some(row) {
      @put(Row { ..row, parent }, before)
    }
    :enable(id, is_enabled) => if edit @row(id) is some(row) { row.is_enabled = is_enabled }
    :number(id, tab) => if edit @row(id) is some(row) { row.tab = tab }
    :rect(id, spot) => if edit @row(id) is some(row) { row.spot = spot }
    :edge(id, direction, edge) => if edit @row(id) is some(row) { row.edge(direction) = edge }
    :start(id, start) => if edit @row(id) is some(row) { row.start = start }
    :wrap(wraps) => @wraps = wraps
    :open(id) => @traps.push(Trap { root: id, earlier: @focused, place: @focused })
    :focus(_) | :tab(_) | :first | :last | :steer(_) | :close(_) => {}
  }
}

fn Model.all_within(self, id: Id) -> List<Id> {
  @rows.map(row => row.id).filter(other => @is_within(other, id))
}

fn Model.remove(edit self, id: Id) {
  gone = @all_within(id)
  for at, trap in copy @traps {
    if gone.any(other => other == trap.earlier or other == trap.place) {
      @traps[at].place = @heir(id, active_root(@traps[..at]))
    }

    if trap.earlier is some(mine) and gone.has(mine) {
      @traps[at].heir = @heir(mine, active_root(@traps[..at]))
    }
  }

  @rows.retain(row => not gone.has(row.id))
  @last_within.retain((group, _) => not gone.has(group))
}

// The roots whose traps a step would close.
fn Model.closed_by(self, step: Step) -> List<Id> {
  match step {
    :remove(id) => @all_within(id)
    :close(id) => [id]
    else => []
  }
}

// The item that a step asks for, once it has been applied. That may not be eligible.
fn Model.wanted_after(self, step: Step) -> Id? {
  match step {
    :focus(id) => @way_into(id) else @focused
    :tab(is_forward) => @tab_target(is_forward)
    :first => @tab_order().first()
    :last => @tab_order().last()
    :steer(direction) => @steering_target(direction) else @focused
    :open(id) if not @has_focus_within(id) => @way_into(id)
    :open(id) if @taken_on_add == @focused => @start_around_focus(id) else @focused
    :enable(_, _) | :relocate(_, _, _) if @focused is none => @way_from_nowhere()
    else => @focused
  }
}

fn Model.tab_target(self, is_forward: Bool) -> Id? {
  order = if is_forward { @tab_order() } else { @tab_order().reversed() }
  at = try order.find(try @focused)
  order.get(at + 1) else if @wraps { order[0] } else { order[at] }
}

// Where the focus goes once these traps have come off the top, from the top down.
fn Model.way_back(self, unwound: [Trap], before: Model) -> Id? {
  lowest = try unwound.last()
  aim = @tab_order().first_where(id => id == lowest.heir) else @at_or_beside(lowest.place)
  @land(unwound.map(trap => trap.earlier), aim, before)
}

fn Model.note_visit(edit self, step: Step, before: Model) {
  if @focused != before.focused {
    @taken_on_add = if step is :add(_, _) { @focused } else { none }
  } else if step is :focus(id) and id == @focused {
    @taken_on_add = none
  }

  focused = @focused else return
  for row in @path(focused) {
    if row.id != focused { @last_within[row.id] = focused }
  }
}

fn Model.at_or_beside(self, place: Id?) -> Id? {
  id = try place
  if @is_eligible(id) { id } else { @neighbor(id, active_root(@traps)) }
}

// Where the focus would head if this step took its item away.
fn Model.neighbor_for_focus(self, step: Step) -> Id? {
  match step {
    :remove(id) | :relocate(id, _, _) | :enable(id, false) => @neighbor(id, active_root(@traps))
    else => none
  }
}

pub fn rect_of(spot: Spot?) -> Rect? {
  spot.map(it => Rect { x: it.x, y: it.y, width: it.width, height: it.height })
}
