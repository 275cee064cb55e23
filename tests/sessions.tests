// Runs random calls through the package and through the model, and compares them after each one.

import focus { Direction, FocusManager, Problem }
import random
import ./drawing { draw_edge, draw_holder, draw_nested_row, draw_spot, draw_start, draw_step }
import ./model { Id, Model, Row, Small, Spot, Step, active_root, rect_of }

fn call(edit real: FocusManager<Id>, step: Step) -> Bool? {
  match step {
    :add(row, before) => if row.is_group {
      real.add_group(
        row.id,
        row.parent,
        before,
        row.tab,
        rect_of(row.spot),
        row.is_enabled,
        row.entry,
        row.edges,
        row.start,
      )
    } else {
      real.add(row.id, row.parent, before, row.tab, rect_of(row.spot), row.is_enabled, row.edges)
    }
    :remove(id) => real.remove(id)
    :relocate(id, parent, before) => real.relocate(id, parent, before)
    :enable(id, is_enabled) => real.set_enabled(id, is_enabled)
    :number(id, tab) => real.set_tab_position(id, tab)
    :rect(id, spot) => real.set_rect(id, rect_of(spot))
    :edge(id, direction, edge) => real.set_edge(id, direction, edge)
    :start(id, start) => real.set_start(id, start)
    :focus(id) => return real.focus(id)
    :tab(is_forward) => return if is_forward { real.tab_forward() } else { real.tab_backward() }
    :first => return real.focus_first()
    :last => return real.focus_last()
    :wrap(wraps) => real.set_wraps(wraps)
    :steer(direction) => return real.steer(direction)
    :open(id) => real.open_trap(id)
    :close(id) => return real.close_trap(id)
  }

  none
}

fn refusal(edit real: FocusManager<Id>, step: Step) -> Problem? {
  _ = call(edit real, step) catch problem { return problem }
  none
}

// A manager and a model that have been given the same steps.
data Session { real: FocusManager<Id>, model: Model }

fn Session.new(wraps: Bool = true) -> Session {
  Session { real: FocusManager.new(wraps), model: Model { wraps } }
}

fn Session.run(edit self, step: Step) {
  if @model.problem_with(step) is some(problem) {
    expect refusal(edit @real, step) == problem
  } else {
    answer = call(edit @real, step)
    expect answer == @model.answer(step, @real.focused())
    @model.take_step(step)
  }

  @expect_agreement()
}

fn Session.run_all(edit self, steps: [Step]) {
  for step in steps { @run(step) }
}

// Runs the steps on a copy, so that others can be tried from the same state.
fn Session.try_out(self, steps: [Step]) {
  var branch = copy self
  branch.run_all(steps)
}

fn Session.expect_agreement(self) {
  expect @real.focused() == @model.focused
  expect @real.tab_order() == @model.tab_order()
  expect @real.active_trap() == active_root(@model.traps)
  for id in 0..8 {
    expect @real.has(id) == @model.has(id) and @real.is_eligible(id) == @model.is_eligible(id)
    expect @real.remembered(id) == @model.remembered(id)
    expect @real.start(id) == @model.start(id)
    expect @real.has_focus_within(id) == @model.has_focus_within(id)
    for direction in Direction.all {
      expect @real.edge(id, direction) == @model.row(id).map(row => row.edge(direction))
    }
  }
}

test "from an empty tree, it does what the model does" (steps: List<Step>, wraps: Bool) {
  Session(wraps).try_out(steps)
}

// Random steps seldom build much of a tree, so this starts with every id in use. 0 to 2 are groups.
test "from a full tree, it does what the model does" (
  parents: [Small; 8],
  spots: [Spot; 8],
  steps: List<Step>,
  wraps: Bool,
) {
  setup = List.filled_by(8, id => {
    parent: Id? = if parents[id] < id { parents[id] } else { none }
    Step.add(
      Row {
        id,
        parent,
        is_group: id < 3,
        is_enabled: true,
        tab: none,
        spot: spots[id],
        entry: :remembered,
      },
      none,
    )
  })

  Session(wraps).try_out(setup + steps)
}

// Generated lists are too short to fill nested groups' memories, or to stack traps and then lose
// the items that they'd return to.
test "over a long session, it does what the model does" (seed: u64) {
  var session = Session(), rng = random.new(seed)
  for _ in 0..500 { session.run(draw_step(session.model, edit rng)) }
}

// After each step of a session, this may change an edge around the focus, and then presses an
// arrow.
test "over a long session with edges, it does what the model does" (seed: u64) {
  var session = Session(), rng = random.new(seed)
  for _ in 0..200 {
    session.run(draw_step(session.model, edit rng))
    direction = Direction.all[rng.below(4)]
    if rng.chance(0.5) and rng.choice(session.model.path(session.model.focused))?.id is some(id) {
      session.run(:edge(id, direction, draw_edge(edit rng)))
    }

    session.run(:steer(direction))
  }
}

test "over a long session with starts, it does what the model does" (seed: u64) {
  var session = Session(), rng = random.new(seed)
  for _ in 0..120 {
    session.run(draw_step(session.model, edit rng))
    id = draw_holder(session.model, edit rng) else continue
    direction = Direction.all[rng.below(4)]
    session.run(:start(id, draw_start(session.model, id, edit rng)))
    session.run(:edge(id, direction, draw_edge(edit rng)))
    session.run(:steer(direction))
  }
}

// In a long session most groups remember something, which hides their starts. So each of these is
// short. It visits a few items, leaves, may disable the last of them, and comes back in.
test "entering nested groups with starts, it does what the model does" (seed: u64) {
  var rng = random.new(seed)
  for _ in 0..20 {
    var session = Session()
    for id in 0..8 { session.run(:add(draw_nested_row(id, edit rng), none)) }

    var steps = List<Step>()
    for group in 1..=3 {
      steps.push(:start(group, draw_start(session.model, group, edit rng)))
    }

    visits = List.filled_by(rng.below(3), _ => 4 + rng.below(4))
    for id in visits + [0] { steps.push(:focus(id)) }
    if rng.chance(0.7) and visits.last() is some(id) { steps.push(:enable(id, false)) }
    steps.push(:edge(0, Direction.all[rng.below(4)], :go_to(1)))
    steps.push(draw_step(session.model, edit rng))
    session.run_all(steps)

    group: Id = 1 + rng.below(2)
    for way_in in Direction.all.map(way => Step.steer(way)) + [:focus(group), :open(group)] {
      session.try_out([way_in])
    }
  }
}

// Rectangles seldom tie in a long session, so these are all drawn from three.
test "steering among nested rectangles that tie, it does what the model does" (seed: u64) {
  var rng = random.new(seed)
  for _ in 0..20 {
    var session = Session()
    spots = List.filled_by(3, _ => draw_spot(edit rng))
    for id in 0..8 {
      row = Row { ..draw_nested_row(id, edit rng), entry: :nearest }
      spot = if id == 0 { row.spot } else { spots[rng.below(3)] }
      parent = if rng.chance(0.2) { none } else { row.parent }
      session.run(:add(Row { ..row, spot, parent }, none))
    }

    session.run(:edge(1, Direction.all[rng.below(4)], :wrap))
    for direction in Direction.all { session.try_out([:steer(direction), :steer(direction)]) }
  }
}

// In a long session the focus is seldom nowhere. Here it is while nested groups with starts are
// filled, or until they're enabled or moved. Those groups may remember an earlier visit.
test "coming to nested groups from nowhere, it does what the model does" (seed: u64) {
  var rng = random.new(seed)
  for _ in 0..20 {
    var session = Session()
    hiding = Row { ..draw_nested_row(0, edit rng), is_group: true, is_enabled: false }
    session.run(:add(hiding, none))
    for id in 1..8 {
      row = Row { ..draw_nested_row(id, edit rng), is_enabled: id > 1 or rng.chance(0.6) }
      session.run(:add(row, none))
    }

    var steps = List<Step>()
    for group in 1..=3 {
      steps.push(:start(group, draw_start(session.model, group, edit rng)))
    }

    for _ in 0..rng.below(3) { steps.push(draw_step(session.model, edit rng)) }
    for _ in 0..8 {
      group: Id = 1 + rng.below(3)
      steps.push(match rng.below(8) {
        0 => :relocate(group, 0, none)
        1 => :relocate(group, none, none)
        2 => :enable(1 + rng.below(7), false)
        3..=4 => :enable(group, true)
        else => :open(group)
      })
    }

    session.run_all(steps)
  }
}

// From a drawn state, this compares the package with itself. The dialog may be in the page or over
// other traps.
test "greying out what's around my row while things are deleted doesn't change where I come back" (
  seed: u64,
) {
  dialog: Id = 7
  var session = Session(), rng = random.new(seed)
  for _ in 0..60 {
    step = draw_step(session.model, edit rng)
    if not (step is :add(row, _) and row.id == dialog) { session.run(step) }
  }

  model = session.model
  var plain = copy session.real
  holder = if rng.chance(0.3) { draw_holder(model, edit rng) } else { none }
  plain.add(dialog, parent: holder)
  plain.open_trap(dialog)

  var greyed = copy plain
  above = model.path(model.focused).map(row => row.id).filter(id => model.is_above_focus(id))
  disabled = above.filter(_ => rng.chance(0.7))
  for id in disabled { greyed.set_enabled(id, false) }

  // Removing a trap would close it, and change which row is mine. The model's tests cover that.
  trapped = [holder] + model.traps.filter(trap => trap.is_open).map(trap => some(trap.root))
  spared = trapped.flat_map(id => model.path(id)).map(row => row.id)
  first = rng.choice(model.path(model.focused))?.id else return
  for id in [first, rng.below(dialog), rng.below(dialog)] {
    if not plain.has(id) or spared.has(id) { continue }
    plain.remove(id)
    greyed.remove(id)
  }

  for id in disabled.filter(id => greyed.has(id)) { greyed.set_enabled(id, true) }
  ending = each(Step.close(dialog), Step.remove(dialog))
  _ = call(edit plain, ending)
  _ = call(edit greyed, ending)
  expect greyed.focused() == plain.focused()
}
