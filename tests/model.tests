// Runs random calls through the package and through a slow model that's written from SPEC.md and
// NOTES.md. Where the spec leaves the choice open, the model only says what's allowed.

import focus { Direction, FocusManager, Problem, Rect }

// With few ids and a small screen, steps often meet.
type Id = Int where 0 <= it <= 7
type Small = Int where 0 <= it <= 3
data Spot { x: Small, y: Small, width: Small, height: Small }
data Row { id: Id, parent: Id?, is_group: Bool, is_enabled: Bool, tab: Small?, spot: Spot? }

type Step =
  | add(Row, Id?)
  | remove(Id)
  | relocate(Id, Id?, Id?)
  | enable(Id, Bool)
  | number(Id, Small?)
  | place(Id, Spot?)
  | focus(Id)
  | tab(Bool)
  | first
  | last
  | wrap(Bool)
  | steer(Direction)
  | open(Id)
  | close(Id)

// Siblings are in the order of their rows. A trap is its root, and the focus from before it opened.
data Model {
  wraps: Bool,
  rows: List<Row> = [],
  traps: List<(Id, Id?)> = [],
  last_within: Map<Id, Id> = Map(),
  focused: Id? = none,
}

fn Model.row(self, id: Id) -> edit Row? { @rows.first_where(row => row.id == id) }

fn Model.has(self, id: Id) -> Bool { @row(id) is not none }

// The rows from the top of the tree down to id.
fn Model.path(self, id: Id?) -> List<Row> {
  row = @row(id else return []) else return []
  @path(row.parent) + [row]
}

fn Model.is_within(self, id: Id, group: Id) -> Bool { @path(id).any(row => row.id == group) }

fn Model.is_usable(self, id: Id) -> Bool {
  @row(id)?.is_group == false and @path(id).all(row => row.is_enabled)
}

fn Model.is_eligible(self, id: Id) -> Bool {
  @is_usable(id) and (@traps.is_empty() or @is_within(id, @traps[@traps.size - 1].0))
}

fn Model.tab_order(self) -> List<Id> {
  @rows.map(row => row.id).filter(id => @is_eligible(id)).sorted_by(id => {
    @path(id).map(row => (row.tab is none, row.tab else 0, @rows.find(row) else 0))
  })
}

fn Model.remembered(self, group: Id) -> Id? {
  id = try @last_within.get(group)
  if @is_usable(id) and @is_within(id, group) { id } else { none }
}

fn Model.way_into(self, id: Id) -> Id? {
  if @row(id)?.is_group == false {
    return if @is_eligible(id) { id } else { none }
  }

  if @remembered(id) is some(last) and @is_eligible(last) { return last }
  @tab_order().first_where(other => @is_within(other, id))
}

fn Model.problem_placing(self, id: Id, parent: Id?, before: Id?) -> Problem? {
  if parent is some(group) and not @has(group) { return :unknown_parent }
  is_sibling = before != id and @rows.any(row => row.id == before and row.parent == parent)
  if before is not none and not is_sibling { return :not_a_sibling }
  if parent is some(group) and @is_within(group, id) { :inside_itself } else { none }
}

fn Model.problem_with(self, step: Step) -> Problem? {
  match step {
    :add(row, _) if @has(row.id) => :already_added
    :add(row, before) => @problem_placing(row.id, row.parent, before)
    :relocate(id, parent, before) if @has(id) => @problem_placing(id, parent, before)
    :relocate(_, _, _) => :unknown_item
    :open(id) if @is_trapped(id) => :already_trapped
    :remove(id) | :enable(id, _) | :number(id, _) | :place(id, _) | :focus(id) | :open(id) => {
      if @has(id) { none } else { :unknown_item }
    }
    :tab(_) | :first | :last | :wrap(_) | :steer(_) | :close(_) => none
  }
}

fn Model.is_trapped(self, id: Id) -> Bool { @traps.any(trap => trap.0 == id) }

// What a call returns, given where it left the focus. It's none for a call that has no result.
fn Model.answer(self, step: Step, focused: Id?) -> Bool? {
  match step {
    :focus(id) => @way_into(id) is not none
    :close(id) => @is_trapped(id)
    :tab(_) | :first | :last | :steer(_) => focused != @focused
    else => none
  }
}

fn Model.put(edit self, row: Row, before: Id?) {
  @rows.retain(other => other.id != row.id)
  @rows.insert(@rows.find_where(other => other.id == before) else @rows.size, row)
}

// Returns the focus from before the outermost of the traps that were closed off the top.
fn Model.close_all(edit self, roots: [Id]) -> Id? {
  var wanted = @focused
  while @traps.last() is some((root, earlier)) and roots.has(root) {
    wanted = earlier
    @traps.pop()
  }

  @traps.retain(trap => not roots.has(trap.0))
  wanted
}

fn Model.lying_toward(self, direction: Direction) -> List<Id> {
  from = @row(@focused else return [])?.spot else return []
  @tab_order().filter(id => @row(id)?.spot is some(to) and lies_toward(from, to, direction))
}

fn transposed(spot: Spot) -> Spot {
  Spot { x: spot.y, y: spot.x, width: spot.height, height: spot.width }
}

fn lies_toward(a: Spot, b: Spot, direction: Direction) -> Bool {
  match direction {
    :left => lies_toward(b, a, :right)
    :up => lies_toward(b, a, :down)
    :down => lies_toward(transposed(a), transposed(b), :right)
    :right => {
      shares_rows =
        (a.y, a.height) == (b.y, b.height) or (a.y < b.y + b.height and b.y < a.y + a.height)
      (a.x + a.width <= b.x and a.x < b.x + b.width)
        or (shares_rows and a.x < b.x and a.x + a.width < b.x + b.width)
    }
  }
}

// Takes a step, and returns the items that may have the focus after it.
fn Model.take_step(edit self, step: Step) -> List<Id> {
  var wanted = @focused
  match step {
    :add(row, before) => @put(row, before)
    :remove(id) => {
      gone = @rows.map(row => row.id).filter(other => @is_within(other, id))
      @rows.retain(row => not gone.has(row.id))
      @last_within.retain((group, _) => not gone.has(group))
      wanted = @close_all(gone)
    }
    :relocate(id, parent, before) => if @row(id) is some(row) {
      @put(Row { ..row, parent }, before)
    }
    :enable(id, is_enabled) => if edit @row(id) is some(row) { row.is_enabled = is_enabled }
    :number(id, tab) => if edit @row(id) is some(row) { row.tab = tab }
    :place(id, spot) => if edit @row(id) is some(row) { row.spot = spot }
    :focus(id) => wanted = @way_into(id) else wanted
    :tab(is_forward) => {
      order = if is_forward { @tab_order() } else { @tab_order().reversed() }
      if order.find_where(id => id == wanted) is some(at) {
        wanted = order.get(at + 1) else if @wraps { order[0] } else { order[at] }
      }
    }
    :first => wanted = @tab_order().first()
    :last => wanted = @tab_order().last()
    :wrap(wraps) => @wraps = wraps
    :steer(direction) => if not @lying_toward(direction).is_empty() {
      return @lying_toward(direction)
    }
    :open(id) => {
      @traps.push((id, @focused))
      if not @tab_order().any(other => other == wanted) { wanted = @way_into(id) }
    }
    :close(id) => wanted = @close_all([id])
  }

  if wanted is some(id) and @is_eligible(id) { [id] } else { @tab_order() }
}

fn rect_of(spot: Spot?) -> Rect? {
  spot.map(it => Rect { x: it.x, y: it.y, width: it.width, height: it.height })
}

fn call(edit real: FocusManager<Id>, step: Step) -> Bool? {
  match step {
    :add(row, before) => if row.is_group {
      real.add_group(row.id, row.parent, before, row.tab, rect_of(row.spot), row.is_enabled)
    } else {
      real.add(row.id, row.parent, before, row.tab, rect_of(row.spot), row.is_enabled)
    }
    :remove(id) => real.remove(id)
    :relocate(id, parent, before) => real.relocate(id, parent, before)
    :enable(id, is_enabled) => real.set_enabled(id, is_enabled)
    :number(id, tab) => real.set_tab_position(id, tab)
    :place(id, spot) => real.set_rect(id, rect_of(spot))
    :focus(id) => return real.focus(id)
    :tab(is_forward) => return if is_forward { real.tab_forward() } else { real.tab_backward() }
    :first => return real.focus_first()
    :last => return real.focus_last()
    :wrap(wraps) => real.set_wraps(wraps)
    :steer(direction) => return real.steer(direction)
    :open(id) => real.open_trap(id)
    :close(id) => return real.close_trap(id)
  }

  none
}

fn refusal(edit real: FocusManager<Id>, step: Step) -> Problem? {
  _ = call(edit real, step) catch problem { return problem }
  none
}

fn compare(steps: [Step], wraps: Bool) {
  var real = FocusManager<Id>.new(wraps), model = Model { wraps }
  for step in steps {
    var allowed = if model.focused is some(id) { List.filled(1, id) } else { List<Id>() }
    if model.problem_with(step) is some(problem) {
      expect refusal(edit real, step) == problem
    } else {
      answer = call(edit real, step)
      expect answer == model.answer(step, real.focused())
      allowed = model.take_step(step)
    }

    expect if real.focused() is some(id) { allowed.has(id) } else { allowed.is_empty() }
    model.focused = real.focused()
    if model.focused is some(id) {
      for row in model.path(id) {
        if row.id != id { model.last_within[row.id] = id }
      }
    }

    expect real.tab_order() == model.tab_order()
    expect real.active_trap() == model.traps.last()?.0
    for id in 0..8 {
      expect real.has(id) == model.has(id) and real.is_eligible(id) == model.is_eligible(id)
      expect real.remembered(id) == model.remembered(id)
      expect real.has_focus_within(id) == model.path(model.focused).any(row => row.id == id)
    }
  }
}

test "from an empty tree, it does what the model allows" (steps: List<Step>, wraps: Bool) {
  compare(steps, wraps)
}

// Random steps seldom build much of a tree, so this starts with every id in use. 0 to 2 are groups.
test "from a full tree, it does what the model allows" (
  parents: [Small; 8],
  spots: [Spot; 8],
  steps: List<Step>,
  wraps: Bool,
) {
  setup = List.filled_by(8, id => {
    parent: Id? = if parents[id] < id { parents[id] } else { none }
    Step.add(
      Row { id, parent, is_group: id < 3, is_enabled: true, tab: none, spot: spots[id] },
      none,
    )
  })

  compare(setup + steps, wraps)
}
