// Draws random rows and steps that suit the state of a model.

import focus { Direction, Edge, Entry }
import random { Rng }
import ./model { Id, Model, Row, Small, Spot, Step }

pub fn draw_spot(edit rng: Rng) -> Spot? {
  if rng.chance(0.15) { return none }
  Spot { x: rng.below(4), y: rng.below(4), width: rng.below(3), height: rng.below(3) }
}

fn draw_tab(edit rng: Rng) -> Small? {
  if rng.chance(0.3) { rng.below(4) } else { none }
}

// Mostly a group, and seldom an item.
pub fn draw_holder(model: Model, edit rng: Rng) -> Id? {
  is_any = rng.chance(0.2)
  rng.choice(model.rows.filter(row => is_any or row.is_group))?.id
}

// Draws a step that's likely to be accepted, and that keeps the tree full and mostly enabled.
pub fn draw_step(model: Model, edit rng: Rng) -> Step {
  id: Id = rng.below(8)
  parent = if rng.chance(0.3) { none } else { draw_holder(model, edit rng) }
  siblings = model.rows.filter(row => row.parent == parent)
  before = if rng.chance(0.5) { rng.choice(siblings)?.id } else { none }
  if not model.has(id) {
    (tab, spot) = (draw_tab(edit rng), draw_spot(edit rng))
    entry: Entry = if rng.chance(0.3) { :nearest } else { :remembered }
    return :add(
      Row { id, parent, is_group: rng.chance(0.35), is_enabled: true, tab, spot, entry },
      before,
    )
  }

  // A step does the most when it's on or above the focused item, or one that a trap would return
  // to.
  places = [model.focused] + model.traps.map(trap => trap.place)
  in_use = model.traps.filter_map(trap => trap.earlier)
    + places.flat_map(place => model.path(place)).map(row => row.id)
  target = if rng.chance(0.6) { rng.choice(in_use) else id } else { id }
  match rng.below(32) {
    0..=1 => :remove(target)
    2..=3 => :relocate(target, parent, before)
    4..=5 => :enable(target, false)
    6..=9 => :enable(rng.choice(model.rows.filter(row => not row.is_enabled))?.id else id, true)
    10 => :number(id, draw_tab(edit rng))
    11..=12 => :rect(id, draw_spot(edit rng))
    13..=16 => :focus(id)
    17..=18 => :tab(rng.chance(0.5))
    19 => rng.choice([Step.first, :last, :wrap(not model.wraps)]) else :first
    20..=24 => :steer(Direction.all[rng.below(4)])
    25..=27 => :open(draw_holder(model, edit rng) else id)
    else => :close(rng.choice(model.traps.filter(trap => trap.is_open))?.root else id)
  }
}

pub fn draw_edge(edit rng: Rng) -> Edge<Id> {
  match rng.below(8) {
    0 => :leave
    1 => :stop
    2..=3 => :wrap
    else => :go_to(rng.below(8))
  }
}

// Mostly something within the group.
pub fn draw_start(model: Model, group: Id, edit rng: Rng) -> Id? {
  match rng.below(8) {
    0 => none
    1 => rng.below(8)
    else =>
      rng.choice(model.rows.filter(row => row.id != group and model.is_within(row.id, group)))?.id
  }
}

// 0 is an item at the top, 1 to 3 are groups, and the rest are items. All but 0 are inside 1.
pub fn draw_nested_row(id: Id, edit rng: Rng) -> Row {
  holders = if rng.chance(0.1) { id - 1 } else { min(id - 1, 3) }
  Row {
    id,
    parent: if holders > 0 { 1 + rng.below(holders) } else { none },
    is_group: 1 <= id <= 3,
    is_enabled: true,
    tab: draw_tab(edit rng),
    spot: draw_spot(edit rng),
    entry: if rng.chance(0.2) { :nearest } else { :remembered },
  }
}
