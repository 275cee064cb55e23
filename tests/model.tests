// Runs random calls through the package and through a slow model that's written from SPEC.md and
// NOTES.md. Where the spec leaves the choice open, the model only says what's allowed.

import focus { Direction, FocusManager, Rect }

// With few ids and a small screen, steps often meet.
type Id = Int where 0 <= it <= 7
type Small = Int where 0 <= it <= 3
data Spot { x: Small, y: Small, width: Small, height: Small }
data Row { id: Id, parent: Id?, is_group: Bool, is_enabled: Bool, tab: Small?, spot: Spot? }

type Step =
  | add(Row, Id?)
  | remove(Id)
  | relocate(Id, Id?, Id?)
  | enable(Id, Bool)
  | number(Id, Small?)
  | place(Id, Spot?)
  | focus(Id)
  | tab(Bool)
  | steer(Direction)
  | open(Id)
  | close(Id)

// Siblings are in the order of their rows. A trap is its root, and the focus from before it opened.
data Model {
  rows: List<Row> = [],
  traps: List<(Id, Id?)> = [],
  last_within: Map<Id, Id> = Map(),
  focused: Id? = none,
}

fn Model.row(self, id: Id) -> edit Row? { @rows.first_where(row => row.id == id) }

fn Model.has(self, id: Id) -> Bool { @row(id) is not none }

// The rows from the top of the tree down to id.
fn Model.path(self, id: Id?) -> List<Row> {
  row = @row(id else return []) else return []
  @path(row.parent) + [row]
}

fn Model.is_within(self, id: Id, group: Id) -> Bool { @path(id).any(row => row.id == group) }

fn Model.is_usable(self, id: Id) -> Bool {
  @row(id)?.is_group == false and @path(id).all(row => row.is_enabled)
}

fn Model.is_eligible(self, id: Id) -> Bool {
  @is_usable(id) and (@traps.is_empty() or @is_within(id, @traps[@traps.size - 1].0))
}

fn Model.tab_order(self) -> List<Id> {
  @rows.map(row => row.id).filter(id => @is_eligible(id)).sorted_by(id => {
    @path(id).map(row => (row.tab is none, row.tab else 0, @rows.find(row) else 0))
  })
}

fn Model.remembered(self, group: Id) -> Id? {
  id = try @last_within.get(group)
  if @is_usable(id) and @is_within(id, group) { id } else { none }
}

fn Model.way_into(self, id: Id) -> Id? {
  if @row(id)?.is_group == false {
    return if @is_eligible(id) { id } else { none }
  }

  if @remembered(id) is some(last) and @is_eligible(last) { return last }
  @tab_order().first_where(other => @is_within(other, id))
}

fn Model.can_place(self, id: Id, parent: Id?, before: Id?) -> Bool {
  if parent is some(group) and (not @has(group) or @is_within(group, id)) { return false }
  sibling = before else return true
  sibling != id and @rows.any(row => row.id == sibling and row.parent == parent)
}

fn Model.accepts(self, step: Step) -> Bool {
  match step {
    :add(row, before) => not @has(row.id) and @can_place(row.id, row.parent, before)
    :relocate(id, parent, before) => @has(id) and @can_place(id, parent, before)
    :remove(id) | :enable(id, _) | :number(id, _) | :place(id, _) | :focus(id) => @has(id)
    :open(id) => @has(id) and not @traps.any(trap => trap.0 == id)
    :tab(_) | :steer(_) | :close(_) => true
  }
}

fn Model.put(edit self, row: Row, before: Id?) {
  @rows.retain(other => other.id != row.id)
  @rows.insert(@rows.find_where(other => other.id == before) else @rows.size, row)
}

// Returns the focus from before the outermost of the traps that were closed off the top.
fn Model.close_all(edit self, roots: [Id]) -> Id? {
  var wanted = @focused
  while @traps.last() is some((root, earlier)) and roots.has(root) {
    wanted = earlier
    @traps.pop()
  }

  @traps.retain(trap => not roots.has(trap.0))
  wanted
}

fn Model.lying_toward(self, direction: Direction) -> List<Id> {
  from = @row(@focused else return [])?.spot else return []
  @tab_order().filter(id => @row(id)?.spot is some(to) and lies_toward(from, to, direction))
}

fn transposed(spot: Spot) -> Spot {
  Spot { x: spot.y, y: spot.x, width: spot.height, height: spot.width }
}

fn lies_toward(a: Spot, b: Spot, direction: Direction) -> Bool {
  match direction {
    :left => lies_toward(b, a, :right)
    :up => lies_toward(b, a, :down)
    :down => lies_toward(transposed(a), transposed(b), :right)
    :right => {
      shares_rows =
        (a.y, a.height) == (b.y, b.height) or (a.y < b.y + b.height and b.y < a.y + a.height)
      (a.x + a.width <= b.x and a.x < b.x + b.width)
        or (shares_rows and a.x < b.x and a.x + a.width < b.x + b.width)
    }
  }
}

// Takes a step, and returns the items that may have the focus after it.
fn Model.take_step(edit self, step: Step, wraps: Bool) -> List<Id> {
  var wanted = @focused
  match step {
    :add(row, before) => @put(row, before)
    :remove(id) => {
      gone = @rows.map(row => row.id).filter(other => @is_within(other, id))
      @rows.retain(row => not gone.has(row.id))
      @last_within.retain((group, _) => not gone.has(group))
      wanted = @close_all(gone)
    }
    :relocate(id, parent, before) => if @row(id) is some(row) {
      @put(Row { ..row, parent }, before)
    }
    :enable(id, is_enabled) => if edit @row(id) is some(row) { row.is_enabled = is_enabled }
    :number(id, tab) => if edit @row(id) is some(row) { row.tab = tab }
    :place(id, spot) => if edit @row(id) is some(row) { row.spot = spot }
    :focus(id) => wanted = @way_into(id) else wanted
    :tab(is_forward) => {
      order = if is_forward { @tab_order() } else { @tab_order().reversed() }
      if order.find_where(id => id == wanted) is some(at) {
        wanted = order.get(at + 1) else if wraps { order[0] } else { order[at] }
      }
    }
    :steer(direction) => if not @lying_toward(direction).is_empty() {
      return @lying_toward(direction)
    }
    :open(id) => {
      @traps.push((id, @focused))
      if not @tab_order().any(other => other == wanted) { wanted = @way_into(id) }
    }
    :close(id) => wanted = @close_all([id])
  }

  if wanted is some(id) and @is_eligible(id) { [id] } else { @tab_order() }
}

fn rect_of(spot: Spot?) -> Rect? {
  spot.map(it => Rect { x: it.x, y: it.y, width: it.width, height: it.height })
}

fn call(edit real: FocusManager<Id>, step: Step) {
  match step {
    :add(row, before) => if row.is_group {
      real.add_group(row.id, row.parent, before, row.tab, rect_of(row.spot), row.is_enabled)
    } else {
      real.add(row.id, row.parent, before, row.tab, rect_of(row.spot), row.is_enabled)
    }
    :remove(id) => real.remove(id)
    :relocate(id, parent, before) => real.relocate(id, parent, before)
    :enable(id, is_enabled) => real.set_enabled(id, is_enabled)
    :number(id, tab) => real.set_tab_position(id, tab)
    :place(id, spot) => real.set_rect(id, rect_of(spot))
    :focus(id) => _ = real.focus(id)
    :tab(is_forward) => _ = if is_forward { real.tab_forward() } else { real.tab_backward() }
    :steer(direction) => _ = real.steer(direction)
    :open(id) => real.open_trap(id)
    :close(id) => _ = real.close_trap(id)
  }
}

fn compare(steps: [Step], wraps: Bool) {
  var real = FocusManager<Id>.new(wraps), model = Model {}
  for step in steps {
    var allowed = if model.focused is some(id) { List.filled(1, id) } else { List<Id>() }
    if model.accepts(step) {
      call(edit real, step)
      allowed = model.take_step(step, wraps)
    } else {
      expect call(edit real, step) fails _
    }

    expect if real.focused() is some(id) { allowed.has(id) } else { allowed.is_empty() }
    model.focused = real.focused()
    if model.focused is some(id) {
      for row in model.path(id) {
        if row.id != id { model.last_within[row.id] = id }
      }
    }

    expect real.tab_order() == model.tab_order()
    expect real.active_trap() == model.traps.last()?.0
    for id in 0..8 {
      expect real.has(id) == model.has(id) and real.is_eligible(id) == model.is_eligible(id)
      expect real.remembered(id) == model.remembered(id)
    }
  }
}

test "from an empty tree, it does what the model allows" (steps: List<Step>, wraps: Bool) {
  compare(steps, wraps)
}

// Random steps seldom build much of a tree, so this starts with every id in use. 0 to 2 are groups.
test "from a full tree, it does what the model allows" (
  parents: [Small; 8],
  spots: [Spot; 8],
  steps: List<Step>,
  wraps: Bool,
) {
  setup = List.filled_by(8, id => {
    parent: Id? = if parents[id] < id { parents[id] } else { none }
    Step.add(
      Row { id, parent, is_group: id < 3, is_enabled: true, tab: none, spot: spots[id] },
      none,
    )
  })

  compare(setup + steps, wraps)
}
