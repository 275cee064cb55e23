// Runs random calls through the package and through a slow model that's written from SPEC.md,
// README.md and NOTES.md. The model says exactly where the focus is after each one.

import focus { Direction, Edge, Edges, Entry, FocusManager, Problem, Rect }
import random { Rng }

// With few ids and a small screen, steps often meet.
type Id = Int where 0 <= it <= 7
type Small = Int where 0 <= it <= 3
data Spot { x: Small, y: Small, width: Small, height: Small }

// An item has no use for its entry or its start.
data Row {
  id: Id,
  parent: Id?,
  is_group: Bool,
  is_enabled: Bool,
  tab: Small?,
  spot: Spot?,
  entry: Entry,
  edges: Edges<Id> = Edges {},
  start: Id? = none,
}

type Step =
  | add(Row, Id?)
  | remove(Id)
  | relocate(Id, Id?, Id?)
  | enable(Id, Bool)
  | number(Id, Small?)
  | place(Id, Spot?)
  | edge(Id, Direction, Edge<Id>)
  | start(Id, Id?)
  | focus(Id)
  | tab(Bool)
  | first
  | last
  | wrap(Bool)
  | steer(Direction)
  | open(Id)
  | close(Id)

// `earlier` had the focus when the trap opened, and `near` is that or what has taken its place.
// `noted` was beside it when it was last removed. A trap that closes under another stays in the
// list, no longer open, until that one closes too.
data Trap { root: Id, earlier: Id?, near: Id?, noted: Id? = none, is_open: Bool = true }

// Siblings are in the order of their rows. `taken_on_add` is an item that the focus took as it was
// added, until the focus moves or that item is focused.
data Model {
  wraps: Bool,
  rows: List<Row> = [],
  traps: List<Trap> = [],
  last_within: Map<Id, Id> = Map(),
  focused: Id? = none,
  taken_on_add: Id? = none,
}

fn Model.row(self, id: Id) -> edit Row? { @rows.first_where(row => row.id == id) }

fn Row.edge(self, direction: Direction) -> edit Edge<Id> {
  match direction {
    :left => @edges.left
    :right => @edges.right
    :up => @edges.up
    :down => @edges.down
  }
}

fn Model.has(self, id: Id) -> Bool { @row(id) is not none }

fn Model.start(self, id: Id) -> Id? {
  row = try @row(id)
  if row.is_group { row.start } else { none }
}

// The rows from the top of the tree down to id.
fn Model.path(self, id: Id?) -> List<Row> {
  row = @row(id else return []) else return []
  @path(row.parent) + [row]
}

fn Model.is_within(self, id: Id, group: Id) -> Bool { @path(id).any(row => row.id == group) }

fn Model.has_focus_within(self, id: Id) -> Bool { @path(@focused).any(row => row.id == id) }

fn Model.is_above_focus(self, id: Id) -> Bool { id != @focused and @has_focus_within(id) }

fn Model.is_usable(self, id: Id) -> Bool {
  @row(id)?.is_group == false and @path(id).all(row => row.is_enabled)
}

fn Model.is_inside(self, id: Id, trap: Id?) -> Bool {
  trap is none or @path(id).any(row => row.id == trap)
}

fn active_root(traps: [Trap]) -> Id? { traps.last_where(trap => trap.is_open)?.root }

fn Model.is_eligible(self, id: Id) -> Bool {
  @is_usable(id) and @is_inside(id, active_root(@traps))
}

// Every item and group, enabled or not, in tab order.
fn Model.outline(self) -> List<Id> {
  @rows.map(row => row.id).sorted_by(id => {
    @path(id).map(row => (row.tab is none, row.tab else 0, @rows.find(row) else 0))
  })
}

fn Model.tab_order(self) -> List<Id> { @outline().filter(id => @is_eligible(id)) }

// Of the items outside `lost`, those that share the most ancestors with it come first. Among them,
// it's the next in tab order, or else the one before.
fn Model.neighbor(self, lost: Id, trap: Id?) -> Id? {
  if not @is_inside(lost, trap) { return none }
  outline = @outline()
  at = try outline.find(lost)
  outline
    .filter(id => @is_usable(id) and @is_inside(id, trap) and not @is_within(id, lost))
    .min_by(id => {
      offset = (outline.find(id) else at) - at
      (-@path(id).count(row => @is_within(lost, row.id)), offset < 0, offset.abs())
    })
}

fn Model.with_all_enabled_above(self, id: Id) -> Model {
  rows = @rows.map(row => Row { ..row, is_enabled: row.is_enabled or @is_within(id, row.id) })
  Model { ..self, rows }
}

fn Model.remembered(self, group: Id) -> Id? {
  id = try @last_within.get(group)
  if @is_usable(id) and @is_within(id, group) { id } else { none }
}

fn Model.way_into(self, id: Id) -> Id? {
  if @row(id)?.is_group == false {
    return if @is_eligible(id) { id } else { none }
  }

  if @is_above_focus(id) { return @focused }
  first = try @tab_order().first_where(other => @is_within(other, id))
  @enter(first, @rows.filter(row => row.is_group and @is_within(row.id, id)), @tab_order())
}

// Goes down toward `goal`, until one of `groups` that this enters sends the focus to one of
// `items`. On the way down to a start, only a memory can still do that.
fn Model.enter(self, goal: Id, groups: [Row], items: [Id], is_start: Bool = false) -> Id {
  for row in @entered(goal).filter(row => groups.has(row)) {
    if @remembered(row.id) is some(last) {
      if items.has(last) { return last }
    } else if not is_start and row.start is some(start) {
      if items.has(start) and @is_within(start, row.id) {
        return @enter(start, groups, items, is_start: true)
      }
    }
  }

  goal
}

// Where a new trap takes a focus that's in it already, if that visit is no memory.
fn Model.start_around_focus(self, trap: Id) -> Id? {
  order = @tab_order()
  groups = @rows.filter(row => row.is_group and @is_within(row.id, trap))
  deciding = try @path(@focused).first_where(row => {
    groups.has(row) and order.any(id => id == row.start and @is_within(id, row.id))
  })

  @enter(try deciding.start, groups, order, is_start: true)
}

// Where a focus that's nowhere goes, as if the active trap or the whole tree had been focused.
fn Model.way_from_nowhere(self) -> Id? {
  groups = @rows.filter(row => row.is_group and @is_inside(row.id, active_root(@traps)))
  @enter(try @tab_order().first(), groups, @tab_order())
}

// Where making for `goal` leads, given the groups in `scope` that this enters.
fn Model.resume(self, goal: Id, scope: Id?, before: Model) -> Id {
  entered = @path(goal).filter(row => {
    row.id != goal and @is_inside(row.id, scope) and not before.is_above_focus(row.id)
  })

  entered.filter_map(row => @remembered(row.id)).first_where(id => @is_eligible(id)) else goal
}

fn Model.problem_placing(self, id: Id, parent: Id?, before: Id?) -> Problem? {
  if parent is some(group) and not @has(group) { return :unknown_parent }
  is_sibling = before != id and @rows.any(row => row.id == before and row.parent == parent)
  if before is not none and not is_sibling { return :not_a_sibling }
  if parent is some(group) and @is_within(group, id) { :inside_itself } else { none }
}

fn Model.problem_with(self, step: Step) -> Problem? {
  match step {
    :add(row, _) if @has(row.id) => :already_added
    :add(row, before) => @problem_placing(row.id, row.parent, before)
    :relocate(id, parent, before) if @has(id) => @problem_placing(id, parent, before)
    :relocate(_, _, _) => :unknown_item
    :open(id) if @is_trapped(id) => :already_trapped
    :start(id, _) if @row(id)?.is_group == false => :not_a_group
    :remove(id)
        | :enable(id, _)
        | :number(id, _)
        | :place(id, _)
        | :edge(id, _, _)
        | :start(id, _)
        | :focus(id)
        | :open(id) => {
      if @has(id) { none } else { :unknown_item }
    }
    :tab(_) | :first | :last | :wrap(_) | :steer(_) | :close(_) => none
  }
}

fn Model.is_trapped(self, id: Id) -> Bool { @traps.any(trap => trap.is_open and trap.root == id) }

// What a call returns, given where it left the focus. It's none for a call that has no result.
fn Model.answer(self, step: Step, focused: Id?) -> Bool? {
  match step {
    :focus(id) => @way_into(id) is not none
    :close(id) => @is_trapped(id)
    :tab(_) | :first | :last | :steer(_) => focused != @focused
    else => none
  }
}

fn Model.put(edit self, row: Row, before: Id?) {
  @rows.retain(other => other.id != row.id)
  @rows.insert(@rows.find_where(other => other.id == before) else @rows.size, row)
}

// Closes the traps on these roots, and returns those that come off the top, from the top down.
fn Model.close_all(edit self, roots: [Id]) -> List<Trap> {
  var unwound = List<Trap>()
  while @traps.last() is some(top) and (not top.is_open or roots.has(top.root)) {
    // Each open trap that closes overrides the one that was over it.
    if top.is_open { unwound.clear() }
    unwound.push(top)
    @traps.pop()
  }

  for edit trap in @traps {
    if roots.has(trap.root) { trap.is_open = false }
  }

  unwound
}

// Gives the focus to the first wanted item that's eligible. Failing those it makes for `near`, or
// else for the first item, and resumes any group that this takes it into.
fn Model.land(self, wanted: [Id?], near: Id?, before: Model) -> Id? {
  order = @tab_order()
  if wanted.filter_map(id => id).first_where(id => order.has(id)) is some(id) { return id }
  goal = try (order.first_where(id => id == near) else order.first())
  @resume(goal, active_root(@traps), before)
}

// What's above id but not above the focus, outermost first.
fn Model.entered(self, id: Id) -> List<Row> {
  @path(id).filter(row => row.id != id and not @is_above_focus(row.id))
}

fn Model.steering_target(self, direction: Direction) -> Id? {
  trap = active_root(@traps)
  from = rect_of(@row(try @focused)?.spot)
  outward = @path(@focused).filter(row => @is_inside(row.id, trap)).reversed()
  walls = outward.filter(row => row.edge(direction) is :stop | :wrap)
  for row in outward {
    within = @choose(row.id, from, direction)
    match row.edge(direction) {
      :leave => {}
      :go_to(id) => if @way_into(id) is some(to) and walls.all(wall => @is_within(to, wall.id)) {
        return within else to
      }
      :stop => return within
      :wrap => return within else @choose(row.id, slid_back(try from, direction), direction)
    }
  }

  @choose(trap, from, direction)
}

// This is well off the screen, so every spot lies in the direction.
fn slid_back(rect: Rect, direction: Direction) -> Rect {
  match direction {
    :left => Rect { ..rect, x: 100 }
    :right => Rect { ..rect, x: -100 }
    :up => Rect { ..rect, y: 100 }
    :down => Rect { ..rect, y: -100 }
  }
}

fn Model.choose(self, scope: Id?, start: Rect?, direction: Direction) -> Id? {
  from = try start
  ahead = @rows.filter_map(row => {
    to = try rect_of(row.spot)
    if lies_toward(from, to, direction) { (row.id, rank(from, to, direction)) } else { none }
  })

  ranks = Map.of_pairs(ahead)
  candidates = @tab_order().filter(id => ranks.has(id) and @is_inside(id, scope))
  nearest = try candidates.min_by(id => {
    // Once an item has run out of groups, it goes by its own rectangle.
    groups = @entered(id).filter(row => row.is_group and ranks.has(row.id))
    List.filled_by(@rows.size, level => ranks[groups.get(level)?.id else id])
  })

  @enter(nearest, @rows.filter(row => row.is_group and row.entry == :remembered), candidates)
}

fn transposed(rect: Rect) -> Rect {
  Rect { x: rect.y, y: rect.x, width: rect.height, height: rect.width }
}

fn lies_toward(a: Rect, b: Rect, direction: Direction) -> Bool {
  match direction {
    :left => lies_toward(b, a, :right)
    :up => lies_toward(b, a, :down)
    :down => lies_toward(transposed(a), transposed(b), :right)
    :right => {
      (a.x + a.width <= b.x and a.x < b.x + b.width)
        or (share_rows(a, b) and a.x < b.x and a.x + a.width < b.x + b.width)
    }
  }
}

fn share_rows(a: Rect, b: Rect) -> Bool {
  (a.y, a.height) == (b.y, b.height) or (a.y < b.y + b.height and b.y < a.y + a.height)
}

// Lower is better: in line, then near, then centered.
fn rank(a: Rect, b: Rect, direction: Direction) -> (Bool, Int, Int) {
  match direction {
    :left => rank(b, a, :right)
    :up => rank(b, a, :down)
    :down => rank(transposed(a), transposed(b), :right)
    :right => {
      sideways = max(0, max(a.y, b.y) - min(a.y + a.height, b.y + b.height))
      off_center = (2 * a.y + a.height) - (2 * b.y + b.height)
      (not share_rows(a, b), b.x - (a.x + a.width) + 2 * sideways, off_center.abs())
    }
  }
}

fn Model.take_step(edit self, step: Step) {
  before_step = self
  var wanted = @focused, unwound = List<Trap>()
  match step {
    :add(row, before) => @put(row, before)
    :remove(id) => {
      gone = @rows.map(row => row.id).filter(other => @is_within(other, id))
      for at, trap in before_step.traps {
        if gone.any(other => other == trap.earlier or other == trap.near) {
          @traps[at].near = @with_all_enabled_above(id).neighbor(id, active_root(@traps[..at]))
        }

        if trap.earlier is some(mine) and gone.has(mine) {
          @traps[at].noted = @with_all_enabled_above(mine).neighbor(mine, active_root(@traps[..at]))
        }
      }

      @rows.retain(row => not gone.has(row.id))
      @last_within.retain((group, _) => not gone.has(group))
      unwound = @close_all(gone)
    }
    :relocate(id, parent, before) => if @row(id) is some(row) {
      @put(Row { ..row, parent }, before)
    }
    :enable(id, is_enabled) => if edit @row(id) is some(row) { row.is_enabled = is_enabled }
    :number(id, tab) => if edit @row(id) is some(row) { row.tab = tab }
    :place(id, spot) => if edit @row(id) is some(row) { row.spot = spot }
    :edge(id, direction, edge) => if edit @row(id) is some(row) { row.edge(direction) = edge }
    :start(id, start) => if edit @row(id) is some(row) { row.start = start }
    :focus(id) => wanted = @way_into(id) else wanted
    :tab(is_forward) => {
      order = if is_forward { @tab_order() } else { @tab_order().reversed() }
      if order.find_where(id => id == wanted) is some(at) {
        wanted = order.get(at + 1) else if @wraps { order[0] } else { order[at] }
      }
    }
    :first => wanted = @tab_order().first()
    :last => wanted = @tab_order().last()
    :wrap(wraps) => @wraps = wraps
    :steer(direction) => wanted = @steering_target(direction) else wanted
    :open(id) => {
      @traps.push(Trap { root: id, earlier: @focused, near: @focused })
      if not @tab_order().any(other => other == wanted) {
        wanted = @way_into(id)
      } else if @taken_on_add == wanted {
        wanted = @start_around_focus(id) else wanted
      }
    }
    :close(id) => unwound = @close_all([id])
  }

  if @focused is none and step is :enable(_, _) | :relocate(_, _, _) {
    wanted = @way_from_nowhere()
  }

  @focused = if unwound.last() is some(lowest) {
    near = @tab_order().first_where(id => id == lowest.noted) else @at_or_beside(lowest.near)
    @land(unwound.map(trap => trap.earlier), near, before_step)
  } else {
    @land([wanted], before_step.stand_in(step), before_step)
  }

  if @focused != before_step.focused {
    @taken_on_add = if step is :add(_, _) { @focused } else { none }
  } else if step is :focus(id) and id == @focused {
    @taken_on_add = none
  }

  focused = @focused else return
  for row in @path(focused) {
    if row.id != focused { @last_within[row.id] = focused }
  }
}

fn Model.at_or_beside(self, near: Id?) -> Id? {
  id = try near
  if @is_eligible(id) { id } else { @neighbor(id, active_root(@traps)) }
}

// Where the focus would head if this step took its item away.
fn Model.stand_in(self, step: Step) -> Id? {
  match step {
    :remove(id) | :relocate(id, _, _) | :enable(id, false) => @neighbor(id, active_root(@traps))
    else => none
  }
}

fn rect_of(spot: Spot?) -> Rect? {
  spot.map(it => Rect { x: it.x, y: it.y, width: it.width, height: it.height })
}

fn call(edit real: FocusManager<Id>, step: Step) -> Bool? {
  match step {
    :add(row, before) => if row.is_group {
      real.add_group(
        row.id,
        row.parent,
        before,
        row.tab,
        rect_of(row.spot),
        row.is_enabled,
        row.entry,
        row.edges,
        row.start,
      )
    } else {
      real.add(row.id, row.parent, before, row.tab, rect_of(row.spot), row.is_enabled, row.edges)
    }
    :remove(id) => real.remove(id)
    :relocate(id, parent, before) => real.relocate(id, parent, before)
    :enable(id, is_enabled) => real.set_enabled(id, is_enabled)
    :number(id, tab) => real.set_tab_position(id, tab)
    :place(id, spot) => real.set_rect(id, rect_of(spot))
    :edge(id, direction, edge) => real.set_edge(id, direction, edge)
    :start(id, start) => real.set_start(id, start)
    :focus(id) => return real.focus(id)
    :tab(is_forward) => return if is_forward { real.tab_forward() } else { real.tab_backward() }
    :first => return real.focus_first()
    :last => return real.focus_last()
    :wrap(wraps) => real.set_wraps(wraps)
    :steer(direction) => return real.steer(direction)
    :open(id) => real.open_trap(id)
    :close(id) => return real.close_trap(id)
  }

  none
}

fn refusal(edit real: FocusManager<Id>, step: Step) -> Problem? {
  _ = call(edit real, step) catch problem { return problem }
  none
}

fn compare_step(edit real: FocusManager<Id>, edit model: Model, step: Step) {
  if model.problem_with(step) is some(problem) {
    expect refusal(edit real, step) == problem
  } else {
    answer = call(edit real, step)
    expect answer == model.answer(step, real.focused())
    model.take_step(step)
  }

  expect real.focused() == model.focused
  expect real.tab_order() == model.tab_order()
  expect real.active_trap() == active_root(model.traps)
  for id in 0..8 {
    expect real.has(id) == model.has(id) and real.is_eligible(id) == model.is_eligible(id)
    expect real.remembered(id) == model.remembered(id)
    expect real.start(id) == model.start(id)
    expect real.has_focus_within(id) == model.has_focus_within(id)
    for direction in Direction.all {
      expect real.edge(id, direction) == model.row(id).map(row => row.edge(direction))
    }
  }
}

fn compare(steps: [Step], wraps: Bool) {
  var real = FocusManager<Id>.new(wraps), model = Model { wraps }
  for step in steps { compare_step(edit real, edit model, step) }
}

test "from an empty tree, it does what the model does" (steps: List<Step>, wraps: Bool) {
  compare(steps, wraps)
}

// Random steps seldom build much of a tree, so this starts with every id in use. 0 to 2 are groups.
test "from a full tree, it does what the model does" (
  parents: [Small; 8],
  spots: [Spot; 8],
  steps: List<Step>,
  wraps: Bool,
) {
  setup = List.filled_by(8, id => {
    parent: Id? = if parents[id] < id { parents[id] } else { none }
    Step.add(
      Row {
        id,
        parent,
        is_group: id < 3,
        is_enabled: true,
        tab: none,
        spot: spots[id],
        entry: :remembered,
      },
      none,
    )
  })

  compare(setup + steps, wraps)
}

fn draw_spot(edit rng: Rng) -> Spot? {
  if rng.chance(0.15) { return none }
  Spot { x: rng.below(4), y: rng.below(4), width: rng.below(3), height: rng.below(3) }
}

fn draw_tab(edit rng: Rng) -> Small? {
  if rng.chance(0.3) { rng.below(4) } else { none }
}

// Mostly a group, and seldom an item.
fn Model.draw_holder(self, edit rng: Rng) -> Id? {
  is_any = rng.chance(0.2)
  rng.choice(@rows.filter(row => is_any or row.is_group))?.id
}

// Draws a step that's likely to be accepted, and that keeps the tree full and mostly enabled.
fn Model.draw_step(self, edit rng: Rng) -> Step {
  id: Id = rng.below(8)
  parent = if rng.chance(0.3) { none } else { @draw_holder(edit rng) }
  siblings = @rows.filter(row => row.parent == parent)
  before = if rng.chance(0.5) { rng.choice(siblings)?.id } else { none }
  if not @has(id) {
    (tab, spot) = (draw_tab(edit rng), draw_spot(edit rng))
    entry: Entry = if rng.chance(0.3) { :nearest } else { :remembered }
    return :add(
      Row { id, parent, is_group: rng.chance(0.35), is_enabled: true, tab, spot, entry },
      before,
    )
  }

  // A step does the most when it's on or above the focused item, or one that a trap would return
  // to.
  places = [@focused] + @traps.map(trap => trap.near)
  in_use = @traps.filter_map(trap => trap.earlier)
    + places.flat_map(place => @path(place)).map(row => row.id)
  target = if rng.chance(0.6) { rng.choice(in_use) else id } else { id }
  match rng.below(32) {
    0..=1 => :remove(target)
    2..=3 => :relocate(target, parent, before)
    4..=5 => :enable(target, false)
    6..=9 => :enable(rng.choice(@rows.filter(row => not row.is_enabled))?.id else id, true)
    10 => :number(id, draw_tab(edit rng))
    11..=12 => :place(id, draw_spot(edit rng))
    13..=16 => :focus(id)
    17..=18 => :tab(rng.chance(0.5))
    19 => rng.choice([Step.first, :last, :wrap(not @wraps)]) else :first
    20..=24 => :steer(Direction.all[rng.below(4)])
    25..=27 => :open(@draw_holder(edit rng) else id)
    else => :close(rng.choice(@traps.filter(trap => trap.is_open))?.root else id)
  }
}

// Generated lists are too short to fill nested groups' memories, or to stack traps and then lose
// the items that they'd return to.
test "over a long session, it does what the model does" (seed: u64) {
  var real = FocusManager<Id>.new(), model = Model { wraps: true }, rng = random.new(seed)
  for _ in 0..500 {
    compare_step(edit real, edit model, model.draw_step(edit rng))
  }
}

fn draw_edge(edit rng: Rng) -> Edge<Id> {
  match rng.below(8) {
    0 => :leave
    1 => :stop
    2..=3 => :wrap
    else => :go_to(rng.below(8))
  }
}

// After each step of a session, this may change an edge around the focus, and then presses an
// arrow.
test "over a long session with edges, it does what the model does" (seed: u64) {
  var real = FocusManager<Id>.new(), model = Model { wraps: true }, rng = random.new(seed)
  for _ in 0..200 {
    compare_step(edit real, edit model, model.draw_step(edit rng))
    direction = Direction.all[rng.below(4)]
    if rng.chance(0.5) and rng.choice(model.path(model.focused))?.id is some(id) {
      compare_step(edit real, edit model, :edge(id, direction, draw_edge(edit rng)))
    }

    compare_step(edit real, edit model, :steer(direction))
  }
}

// Mostly something within the group.
fn Model.draw_start(self, group: Id, edit rng: Rng) -> Id? {
  match rng.below(8) {
    0 => none
    1 => rng.below(8)
    else => rng.choice(@rows.filter(row => row.id != group and @is_within(row.id, group)))?.id
  }
}

test "over a long session with starts, it does what the model does" (seed: u64) {
  var real = FocusManager<Id>.new(), model = Model { wraps: true }, rng = random.new(seed)
  for _ in 0..120 {
    compare_step(edit real, edit model, model.draw_step(edit rng))
    id = model.draw_holder(edit rng) else continue
    direction = Direction.all[rng.below(4)]
    compare_step(edit real, edit model, :start(id, model.draw_start(id, edit rng)))
    compare_step(edit real, edit model, :edge(id, direction, draw_edge(edit rng)))
    compare_step(edit real, edit model, :steer(direction))
  }
}

// 0 is an item at the top, 1 to 3 are groups, and the rest are items. All but 0 are inside 1.
fn draw_nested_row(id: Id, edit rng: Rng) -> Row {
  holders = if rng.chance(0.1) { id - 1 } else { min(id - 1, 3) }
  Row {
    id,
    parent: if holders > 0 { 1 + rng.below(holders) } else { none },
    is_group: 1 <= id <= 3,
    is_enabled: true,
    tab: draw_tab(edit rng),
    spot: draw_spot(edit rng),
    entry: if rng.chance(0.2) { :nearest } else { :remembered },
  }
}

// In a long session most groups remember something, which hides their starts. So each of these is
// short. It visits a few items, leaves, may disable the last of them, and comes back in.
test "entering nested groups with starts, it does what the model does" (seed: u64) {
  var rng = random.new(seed)
  for _ in 0..20 {
    var real = FocusManager<Id>.new(), model = Model { wraps: true }
    for id in 0..8 {
      compare_step(edit real, edit model, :add(draw_nested_row(id, edit rng), none))
    }

    var steps = List<Step>()
    for group in 1..=3 { steps.push(:start(group, model.draw_start(group, edit rng))) }
    visits = List.filled_by(rng.below(3), _ => 4 + rng.below(4))
    for id in visits + [0] { steps.push(:focus(id)) }
    if rng.chance(0.7) and visits.last() is some(id) { steps.push(:enable(id, false)) }
    steps.push(:edge(0, Direction.all[rng.below(4)], :go_to(1)))
    steps.push(model.draw_step(edit rng))
    for step in steps { compare_step(edit real, edit model, step) }

    group: Id = 1 + rng.below(2)
    for way_in in Direction.all.map(way => Step.steer(way)) + [:focus(group), :open(group)] {
      var entering = copy real, expected = copy model
      compare_step(edit entering, edit expected, way_in)
    }
  }
}

// Rectangles seldom tie in a long session, so these are all drawn from three.
test "steering among nested rectangles that tie, it does what the model does" (seed: u64) {
  var rng = random.new(seed)
  for _ in 0..20 {
    var real = FocusManager<Id>.new(), model = Model { wraps: true }
    spots = List.filled_by(3, _ => draw_spot(edit rng))
    for id in 0..8 {
      row = Row { ..draw_nested_row(id, edit rng), entry: :nearest }
      spot = if id == 0 { row.spot } else { spots[rng.below(3)] }
      parent = if rng.chance(0.2) { none } else { row.parent }
      compare_step(edit real, edit model, :add(Row { ..row, spot, parent }, none))
    }

    compare_step(edit real, edit model, :edge(1, Direction.all[rng.below(4)], :wrap))
    for direction in Direction.all {
      var steering = copy real, expected = copy model
      for _ in 0..2 {
        compare_step(edit steering, edit expected, :steer(direction))
      }
    }
  }
}

// In a long session the focus is seldom nowhere. Here it is while nested groups with starts are
// filled, or until they're enabled or moved. Those groups may remember an earlier visit.
test "coming to nested groups from nowhere, it does what the model does" (seed: u64) {
  var rng = random.new(seed)
  for _ in 0..20 {
    var real = FocusManager<Id>.new(), model = Model { wraps: true }
    hiding = Row { ..draw_nested_row(0, edit rng), is_group: true, is_enabled: false }
    compare_step(edit real, edit model, :add(hiding, none))
    for id in 1..8 {
      row = Row { ..draw_nested_row(id, edit rng), is_enabled: id > 1 or rng.chance(0.6) }
      compare_step(edit real, edit model, :add(row, none))
    }

    var steps = List<Step>()
    for group in 1..=3 { steps.push(:start(group, model.draw_start(group, edit rng))) }
    for _ in 0..rng.below(3) { steps.push(model.draw_step(edit rng)) }
    for _ in 0..8 {
      group: Id = 1 + rng.below(3)
      steps.push(match rng.below(8) {
        0 => :relocate(group, 0, none)
        1 => :relocate(group, none, none)
        2 => :enable(1 + rng.below(7), false)
        3..=4 => :enable(group, true)
        else => :open(group)
      })
    }

    for step in steps { compare_step(edit real, edit model, step) }
  }
}

// This compares the package with itself, and only uses the model to draw a state. The dialog may
// be in the page or over other traps.
test "greying out what's around my row while things are deleted doesn't change where I come back" (
  seed: u64,
) {
  dialog: Id = 7
  var plain = FocusManager<Id>.new(), model = Model { wraps: true }, rng = random.new(seed)
  for _ in 0..60 {
    step = model.draw_step(edit rng)
    if model.problem_with(step) is not none or (step is :add(row, _) and row.id == dialog) {
      continue
    }

    _ = call(edit plain, step)
    model.take_step(step)
  }

  holder = if rng.chance(0.3) { model.draw_holder(edit rng) } else { none }
  plain.add(dialog, parent: holder)
  plain.open_trap(dialog)

  var greyed = copy plain
  above = model.path(model.focused).map(row => row.id).filter(id => model.is_above_focus(id))
  disabled = above.filter(_ => rng.chance(0.7))
  for id in disabled { greyed.set_enabled(id, false) }

  // Removing a trap would close it, and change which row is mine. The model's tests cover that.
  trapped = [holder] + model.traps.filter(trap => trap.is_open).map(trap => some(trap.root))
  spared = trapped.flat_map(id => model.path(id)).map(row => row.id)
  first = rng.choice(model.path(model.focused))?.id else return
  for id in [first, rng.below(dialog), rng.below(dialog)] {
    if not plain.has(id) or spared.has(id) { continue }
    plain.remove(id)
    greyed.remove(id)
  }

  for id in disabled.filter(id => greyed.has(id)) { greyed.set_enabled(id, true) }
  ending = each(Step.close(dialog), Step.remove(dialog))
  _ = call(edit plain, ending)
  _ = call(edit greyed, ending)
  expect greyed.focused() == plain.focused()
}
