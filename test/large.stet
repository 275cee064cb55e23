// Times each kind of call on trees that are very wide or very deep, with up to about 400,000 ids.
// It fails if a call is so slow that it must be scanning the tree once for each of them.

import focus { Edge, FocusManager, Rect }

const side = 316
const count = side * side

// A linear call takes tens of milliseconds, and a quadratic one takes tens of seconds or more.
const time_limit = 5s

fn timed(name: Str, work: fn() -> Bool fails focus.Problem) {
  start = Clock.monotonic()
  if not work() { panic("wrong answer: {name}") }
  elapsed = Clock.monotonic() - start
  Console.print("{name}: {elapsed}")
  if elapsed > time_limit { panic("too slow: {name}") }
}

fn cell(n: Int) -> Rect { Rect { x: n % side, y: n / side, width: 1, height: 1 } }

// The ids of the squares and the towers. Nothing ever adds one that's `absent`.
type Id =
  | outside
  | near
  | far
  | stray
  | absent(Int)
  | list
  | row(Int)
  | level(Int)
  | spare(Int)
  | rival(Int)
  | other_tower(Int)

// The items row(0) up to row(count) are laid out as a square, and are all within the group `list`.
fn exercise_square(shape: Str, parent_of: fn(Int) -> Id) {
  last = Id.row(count - 1)
  var screen = FocusManager<Id>.new()
  timed("{shape}, add all", () => {
    screen.add(:outside)
    screen.add_group(:list)
    for n in 0..count { screen.add(:row(n), parent: parent_of(n), rect: cell(n)) }
    screen.tab_order().size == count + 1
  })

  timed("{shape}, set every rectangle", () => {
    for n in 0..count { screen.set_rect(:row(n), cell(n)) }
    true
  })

  timed("{shape}, tab", () => screen.tab_backward() and screen.focused() == last)
  timed("{shape}, steer", () => screen.steer(:up) and screen.focused() == :row(count - 1 - side))
  timed("{shape}, steer from the top", () => {
    screen.focus(:row(0)) and screen.steer(:down) and screen.focused() == :row(side)
  })

  // Only the outermost edge counts, since each Go to would get out past it.
  screen.set_edge(:list, :left, :wrap)
  for n in 0..count { screen.set_edge(:row(n), :left, :go_to(:outside)) }
  timed("{shape}, wrap", () => {
    screen.focus(:row(count - side)) and screen.steer(:left) and screen.focused() == last
  })

  screen.focus(:row(side))
  timed("{shape}, trap", () => {
    screen.open_trap(:outside)
    screen.close_trap(:outside) and screen.focused() == :row(side)
  })

  timed("{shape}, remove the focused item", () => {
    screen.focus(last)
    screen.remove(last)
    screen.focused() == :row(count - 2)
  })

  timed("{shape}, disable, relocate and remove all", () => {
    screen.set_enabled(:list, false)
    screen.relocate(:list, parent: Id.outside)
    screen.remove(:list)
    screen.tab_order() == [:outside] and screen.focused() == :outside
  })
}

// Each level is a group inside the one before, and two items are in the last.
fn exercise_groups() {
  depth = 50_000  // Deep enough to show a quadratic move, without waiting many minutes for it.
  var screen = FocusManager<Id>.new()
  screen.add_group(:level(0))
  for n in 1..depth { screen.add_group(:level(n), parent: Id.level(n - 1)) }
  screen.add(:near, parent: Id.level(depth - 1), rect: cell(0))
  screen.add(:far, parent: Id.level(depth - 1), rect: cell(1))
  timed("nested groups, steer", () => screen.steer(:right) and screen.focused() == :far)

  // Now every group remembers an item that's disabled.
  screen.add(:outside, rect: cell(side))
  screen.focus(:outside)
  screen.set_enabled(:far, false)
  timed("nested groups, steer back in", () => screen.steer(:up) and screen.focused() == :near)
}

const height = 40_000

// Towers are chains of levels, each inside the one before. `near` and `far` are at the bottom of
// the tall one, and `outside` is in neither. A `spare` is an empty group beside a level.
fn towers(is_of_items: Bool) -> FocusManager<Id> {
  var screen = FocusManager<Id>.new()
  screen.add(:outside, rect: cell(0))
  screen.add_group(:level(0))
  screen.add_group(:other_tower(0))
  for n in 1..=height {
    parent = Id.level(n - 1)
    if is_of_items { screen.add(:level(n), parent) } else { screen.add_group(:level(n), parent) }
    screen.add_group(:spare(n), parent)
    screen.add_group(:other_tower(n), parent: Id.other_tower(n - 1))
  }

  screen.add(:near, parent: Id.level(height), rect: cell(1))
  screen.add(:far, parent: Id.level(height), rect: cell(2))
  screen
}

// What happens to `far` while every level remembers it.
type Mishap = nothing | disabled | removed | moved_away | emptied | top_disabled

fn suffer(edit screen: FocusManager<Id>, mishap: Mishap) {
  match mishap {
    :nothing => {}
    :disabled => screen.set_enabled(:far, false)
    :removed => screen.remove(:far)
    :moved_away => screen.relocate(:far, parent: Id.other_tower(height))
    :emptied => for id in [Id.near, :far] { screen.set_enabled(id, false) }
    :top_disabled => screen.set_enabled(:level(0), false)
  }
}

type Way = trap_closes | tab | steer | focus_top | focus_bottom | trap_top | trap_bottom | lost

fn go_back(edit screen: FocusManager<Id>, way: Way) {
  match way {
    :trap_closes => screen.close_trap(:outside)
    :tab => screen.tab_forward()
    :steer => screen.steer(:right)
    :focus_top => screen.focus(:level(0))
    :focus_bottom => screen.focus(:level(height))
    :trap_top => screen.open_trap(:level(0))
    :trap_bottom => screen.open_trap(:level(height))
    :lost => screen.remove(:outside)
  }
}

// Tries every way back into a tower after every mishap, and every mishap with the focus inside.
fn exercise_towers(is_of_items: Bool) {
  shape = if is_of_items { "tower of items" } else { "tower of groups" }
  var inside = towers(is_of_items)
  inside.focus(:far)
  for mishap in Mishap.all {
    timed("{shape}, {mishap.name} under the focus", () => {
      var screen = copy inside
      suffer(edit screen, mishap)
      screen.focused() is not none
    })

    for way in Way.all {
      var screen = copy inside
      if way == :trap_closes { screen.open_trap(:outside) } else { screen.focus(:outside) }
      suffer(edit screen, mishap)
      timed("{shape}, {mishap.name}, then {way.name}", () => {
        go_back(edit screen, way)
        if screen.focused() is some(id) { screen.is_eligible(id) } else { screen.tab_order() == [] }
      })
    }
  }
}

// Takes a tower down from the bottom, behind a dialog and with every level disabled. In a tower of
// groups, one search climbs all the way to `near`. In one of items, each level hands the place on.
fn exercise_greyed_tower(is_of_items: Bool) {
  shape = if is_of_items { "tower of items" } else { "tower of groups" }
  var screen = towers(is_of_items)
  screen.relocate(:near, parent: Id.level(0))
  screen.focus(:far)
  screen.open_trap(:outside)
  for n in 0..=height { screen.set_enabled(:level(n), false) }
  timed("{shape}, greyed out and removed level by level", () => {
    screen.remove(:far)
    for n in reverse 1..=height { screen.remove(:level(n)) }
    screen.set_enabled(:level(0), true)
    screen.close_trap(:outside) and screen.focused() == :near
  })
}

// Presses Right at the bottom of a tower with an edge at every level, and `top` at the top. Nothing
// lies that way. The other tower holds just `outside`, at its bottom.
fn steer_past_edges(name: Str, top: Edge<Id>, expected: Id, edge_at: fn(Int) -> Edge<Id>) {
  var screen = towers(is_of_items: false)
  screen.relocate(:outside, parent: Id.other_tower(height))
  screen.set_enabled(:outside, top == :wrap)
  screen.set_edge(:level(0), :right, top)
  for n in 1..=height { screen.set_edge(:level(n), :right, edge_at(n)) }
  screen.focus(:far)
  timed("an edge at every level, {name}", () => {
    screen.steer(:right)
    screen.focused() == expected
  })
}

fn exercise_edges() {
  steer_past_edges("stop", :stop, :far, _ => :stop)
  steer_past_edges("wrap", :stop, :near, _ => :wrap)
  steer_past_edges("go to the level itself", :wrap, :far, n => :go_to(:level(n)))
  steer_past_edges("go to what's absent", :wrap, :near, n => :go_to(:absent(n)))
  steer_past_edges("go to an empty group", :wrap, :near, n => :go_to(:spare(n)))
  steer_past_edges("go to an item past a wrap", :wrap, :near, _ => :go_to(:outside))
  steer_past_edges("go to a group past a wrap", :wrap, :near, n => :go_to(:other_tower(n)))
  steer_past_edges("go to what's disabled", :go_to(:near), :near, n => :go_to(:other_tower(n)))
}

// Comes into a tower that has a start at every level. Each level remembers `stray`, which is at the
// bottom and has no rectangle. While that's enabled, it turns off every start, and yet an arrow
// can't land on it.
fn enter_past_starts(name: Str, expected: Id, start_at: fn(Int) -> Id) {
  var outside = towers(is_of_items: false)
  outside.add(:stray, parent: Id.level(height))
  outside.relocate(:outside, parent: Id.other_tower(height))
  for id in [Id.stray, :outside] { outside.focus(id) }
  for n in 0..=height { outside.set_start(:level(n), start_at(n)) }
  for (is_remembered, way) in [
    (true, Way.steer),
    (false, Way.steer),
    (false, Way.focus_top),
    (false, Way.trap_top),
  ] {
    var screen = copy outside
    screen.set_enabled(:stray, is_remembered)
    timed("a start at every level, {name}, remembered {is_remembered}, {way.name}", () => {
      go_back(edit screen, way)
      screen.focused() == if is_remembered { Id.near } else { expected }
    })
  }
}

fn exercise_starts() {
  enter_past_starts("at the bottom", :far, _ => :far)
  enter_past_starts("absent", :near, n => :absent(n))
  enter_past_starts("disabled", :far, n => if n < height { :stray } else { :far })
  enter_past_starts("outside", :far, n => if n < height { :outside } else { :far })
}

// Comes into a tower whose groups all have the rectangle of `far`, so that they tie at every level.
// So does a `rival` beside each of them, if there are any, and then `near` wins in the last round.
fn enter_past_rectangles(has_items: Bool, is_wrapping: Bool) {
  var screen = towers(is_of_items: false)
  for n in 0..=height {
    screen.set_rect(:level(n), cell(2))
    if has_items { screen.add(:rival(n), parent: Id.level(n), rect: cell(2)) }
  }

  if is_wrapping {
    screen.relocate(:level(0), parent: Id.other_tower(0))
    screen.relocate(:outside, parent: Id.other_tower(0))
    screen.set_edge(:other_tower(0), :right, :wrap)
    screen.set_rect(:outside, cell(3))
  }

  timed("a rectangle at every level, items {has_items}, wrapping {is_wrapping}", () => {
    screen.steer(:right) and screen.focused() == :near
  })
}

fn exercise_rectangles() {
  for has_items in [false, true] {
    for is_wrapping in [false, true] { enter_past_rectangles(has_items, is_wrapping) }
  }
}

// The long lists have Int ids, since reordering one compares hundreds of millions of them. The rows
// of the first list are numbered from 0, and each of these sets of ids begins after the last.
const second_rows = count
const children = 2 * count
const new_children = 3 * count
const first_list = 4 * count
const second_list = first_list + 1
const empty_group = first_list + 2
const lone_item = first_list + 3

// The group first_list holds these rows. They're disabled items, as after a filter that matches
// nothing.
fn filtered_list(rows: Int) -> FocusManager<Int> {
  var screen = FocusManager<Int>.new()
  screen.add_group(first_list)
  for n in 0..rows { screen.add(n, parent: first_list, is_enabled: false) }
  screen
}

// README.md recommends this over disabling the rows in order.
fn disable_the_focused_row_last() {
  var screen = filtered_list(count)
  for n in 0..count { screen.set_enabled(n, true) }
  screen.focus(side)
  timed("disable each row, and the focused one last", () => {
    for n in 0..count {
      if n != side { screen.set_enabled(n, false) }
    }

    screen.set_enabled(side, false)
    screen.focused() is none
  })
}

// Why the focus is nowhere. With a trap, an item outside it is enabled.
type Void = no_trap | trap_on_the_list | trap_on_another_list

// A row is a disabled item, or else a group that holds one.
type RowKind = item | group

type RowChange = disable | enable | number | set_rect | reorder | move | add_to | remove

// Two lists with nothing eligible, and an empty group.
fn lists_in_void(void: Void, kind: RowKind, rows: Int) -> FocusManager<Int> {
  var screen = filtered_list(if kind == :item { rows } else { 0 })
  for group in [second_list, empty_group] { screen.add_group(group) }
  for n in 0..rows {
    screen.add(second_rows + n, parent: second_list, is_enabled: false)
    if kind == :group {
      screen.add_group(n, parent: first_list)
      screen.add(children + n, parent: n, is_enabled: false)
    }
  }

  if void != :no_trap {
    screen.add(lone_item)
    screen.open_trap(if void == :trap_on_the_list { first_list } else { second_list })
  }

  screen
}

// Makes each change to every row of a long list, so long as that gives the focus nowhere to go.
fn change_rows_in_void(void: Void, kind: RowKind) {
  for change in RowChange.all {
    if change == :enable and kind == :item { continue }

    // Reordering scans the siblings, and has to stay well within the limit.
    rows = if change == :reorder { 30_000 } else { count }
    var screen = lists_in_void(void, kind, rows)
    timed("focus nowhere, {void.name}, {change.name} each {kind.name}", () => {
      for row in reverse 0..rows {
        match change {
          :disable => screen.set_enabled(row, false)
          :enable => screen.set_enabled(row, true)
          :number => screen.set_tab_position(row, 1)
          :set_rect => screen.set_rect(row, cell(row))
          :reorder => screen.relocate(row, parent: first_list)
          :move => screen.relocate(row, parent: empty_group)
          :add_to => screen.add(new_children + row, parent: row, is_enabled: false)
          :remove => screen.remove(row)
        }
      }

      screen.focused() is none
    })
  }
}

fn main() {
  exercise_square("flat", _ => :list)
  exercise_square("deep", n => if n == 0 { :list } else { :row(n - 1) })
  exercise_groups()
  exercise_edges()
  exercise_starts()
  exercise_rectangles()
  for void in Void.all {
    for kind in RowKind.all { change_rows_in_void(void, kind) }
  }

  disable_the_focused_row_last()
  for is_of_items in [false, true] {
    exercise_towers(is_of_items)
    exercise_greyed_tower(is_of_items)
  }
}
