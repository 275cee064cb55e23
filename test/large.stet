// Runs each kind of call on trees of 100,000 items, both flat and deep, and prints how long it
// took. It fails if one is so slow that it must be scanning the tree once for each item.

import focus { Edge, FocusManager, Rect }

const side = 316
const count = side * side

// A linear call takes tens of milliseconds, and a quadratic one takes tens of seconds or more.
const time_limit = 5s

fn timed(name: Str, work: fn() -> Bool fails focus.Problem) {
  start = Clock.monotonic()
  if not work() { panic("wrong answer: {name}") }
  elapsed = Clock.monotonic() - start
  Console.print("{name}: {elapsed}")
  if elapsed > time_limit { panic("too slow: {name}") }
}

fn cell(n: Int) -> Rect { Rect { x: n % side, y: n / side, width: 1, height: 1 } }

// The items 0 up to count are laid out as a square, and are all inside the group -1.
fn exercise(shape: Str, parent_of: fn(Int) -> Int) {
  var screen = FocusManager<Int>.new()
  timed("{shape}, add all", () => {
    screen.add(-2)
    screen.add_group(-1)
    for n in 0..count { screen.add(n, parent: parent_of(n), rect: cell(n)) }
    screen.tab_order().size == count + 1
  })

  timed("{shape}, place all", () => {
    for n in 0..count { screen.set_rect(n, cell(n)) }
    true
  })

  timed("{shape}, tab", () => screen.tab_backward() and screen.focused() == count - 1)
  timed("{shape}, steer", () => screen.steer(:up) and screen.focused() == count - 1 - side)
  timed("{shape}, steer from the top", () => {
    screen.focus(0) and screen.steer(:down) and screen.focused() == side
  })

  // Only the outermost edge counts, since the item -2 is outside it.
  screen.set_edge(-1, :left, :wrap)
  for n in 0..count { screen.set_edge(n, :left, :go_to(-2)) }
  timed("{shape}, wrap", () => {
    screen.focus(count - side) and screen.steer(:left) and screen.focused() == count - 1
  })

  screen.focus(side)
  timed("{shape}, trap", () => {
    screen.open_trap(-2)
    screen.close_trap(-2) and screen.focused() == side
  })

  timed("{shape}, remove the focused item", () => {
    screen.focus(count - 1)
    screen.remove(count - 1)
    screen.focused() == count - 2
  })

  timed("{shape}, disable, relocate and remove all", () => {
    screen.set_enabled(-1, false)
    screen.relocate(-1, parent: -2)
    screen.remove(-1)
    screen.tab_order() == [-2] and screen.focused() == -2
  })
}

// The groups 0 up to `depth` are each inside the one before, and two items are in the last.
fn exercise_groups() {
  depth = 50_000  // Deep enough to show a quadratic move, without waiting many minutes for it.
  var screen = FocusManager<Int>.new()
  screen.add_group(0)
  for n in 1..depth { screen.add_group(n, parent: n - 1) }
  screen.add(-1, parent: depth - 1, rect: cell(0))
  screen.add(-2, parent: depth - 1, rect: cell(1))
  timed("nested groups, steer", () => screen.steer(:right) and screen.focused() == -2)

  // Now every group remembers an item that's disabled.
  screen.add(-3, rect: cell(side))
  screen.focus(-3)
  screen.set_enabled(-2, false)
  timed("nested groups, steer back in", () => screen.steer(:up) and screen.focused() == -1)
}

// Towers are chains of levels, each inside the one before. `near` and `far` are at the bottom of
// the tall one, and `outside` is in neither. A `spare` is an empty group beside a level.
type Place = outside | near | far | stray | level(Int) | spare(Int) | other_tower(Int)

const height = 40_000

fn towers(is_of_items: Bool) -> FocusManager<Place> {
  var screen = FocusManager<Place>.new()
  screen.add(:outside, rect: cell(0))
  screen.add_group(:level(0))
  screen.add_group(:other_tower(0))
  for n in 1..=height {
    parent = Place.level(n - 1)
    if is_of_items { screen.add(:level(n), parent) } else { screen.add_group(:level(n), parent) }
    screen.add_group(:spare(n), parent)
    screen.add_group(:other_tower(n), parent: Place.other_tower(n - 1))
  }

  screen.add(:near, parent: Place.level(height), rect: cell(1))
  screen.add(:far, parent: Place.level(height), rect: cell(2))
  screen
}

// What happens to `far` while every level remembers it.
type Mishap = nothing | disabled | removed | moved_away | emptied | top_disabled

fn suffer(edit screen: FocusManager<Place>, mishap: Mishap) {
  match mishap {
    :nothing => {}
    :disabled => screen.set_enabled(:far, false)
    :removed => screen.remove(:far)
    :moved_away => screen.relocate(:far, parent: Place.other_tower(height))
    :emptied => for id in [Place.near, :far] { screen.set_enabled(id, false) }
    :top_disabled => screen.set_enabled(:level(0), false)
  }
}

type Way = trap_closes | tab | steer | focus_top | focus_bottom | trap_top | trap_bottom | lost

fn go_back(edit screen: FocusManager<Place>, way: Way) {
  match way {
    :trap_closes => screen.close_trap(:outside)
    :tab => screen.tab_forward()
    :steer => screen.steer(:right)
    :focus_top => screen.focus(:level(0))
    :focus_bottom => screen.focus(:level(height))
    :trap_top => screen.open_trap(:level(0))
    :trap_bottom => screen.open_trap(:level(height))
    :lost => screen.remove(:outside)
  }
}

// Tries every way back into a tower after every mishap, and every mishap with the focus inside.
fn exercise_towers(is_of_items: Bool) {
  shape = if is_of_items { "tower of items" } else { "tower of groups" }
  var inside = towers(is_of_items)
  inside.focus(:far)
  for mishap in Mishap.all {
    timed("{shape}, {mishap.name} under the focus", () => {
      var screen = copy inside
      suffer(edit screen, mishap)
      screen.focused() is not none
    })

    for way in Way.all {
      var screen = copy inside
      if way == :trap_closes { screen.open_trap(:outside) } else { screen.focus(:outside) }
      suffer(edit screen, mishap)
      timed("{shape}, {mishap.name}, then {way.name}", () => {
        go_back(edit screen, way)
        if screen.focused() is some(id) { screen.is_eligible(id) } else { screen.tab_order() == [] }
      })
    }
  }
}

// Takes a tower down from the bottom, behind a dialog and with every level disabled. In a tower of
// groups, one search climbs all the way to `near`. In one of items, each level hands the place on.
fn exercise_greyed_tower(is_of_items: Bool) {
  shape = if is_of_items { "tower of items" } else { "tower of groups" }
  var screen = towers(is_of_items)
  screen.relocate(:near, parent: Place.level(0))
  screen.focus(:far)
  screen.open_trap(:outside)
  for n in 0..=height { screen.set_enabled(:level(n), false) }
  timed("{shape}, greyed out and removed level by level", () => {
    screen.remove(:far)
    for n in reverse 1..=height { screen.remove(:level(n)) }
    screen.set_enabled(:level(0), true)
    screen.close_trap(:outside) and screen.focused() == :near
  })
}

// Presses Right at the bottom of a tower with an edge at every level, and `top` at the top. Nothing
// lies that way. The other tower holds just `outside`, at its bottom.
fn steer_past_edges(name: Str, top: Edge<Place>, expected: Place, edge_at: fn(Int) -> Edge<Place>) {
  var screen = towers(is_of_items: false)
  screen.relocate(:outside, parent: Place.other_tower(height))
  screen.set_enabled(:outside, top == :wrap)
  screen.set_edge(:level(0), :right, top)
  for n in 1..=height { screen.set_edge(:level(n), :right, edge_at(n)) }
  screen.focus(:far)
  timed("an edge at every level, {name}", () => {
    screen.steer(:right)
    screen.focused() == expected
  })
}

fn exercise_edges() {
  steer_past_edges("stop", :stop, :far, _ => :stop)
  steer_past_edges("wrap", :stop, :near, _ => :wrap)
  steer_past_edges("go to the level itself", :wrap, :far, n => :go_to(:level(n)))
  steer_past_edges("go to what's absent", :wrap, :near, n => :go_to(:spare(-n)))
  steer_past_edges("go to an empty group", :wrap, :near, n => :go_to(:spare(n)))
  steer_past_edges("go to an item past a wrap", :wrap, :near, _ => :go_to(:outside))
  steer_past_edges("go to a group past a wrap", :wrap, :near, n => :go_to(:other_tower(n)))
  steer_past_edges("go to what's disabled", :go_to(:near), :near, n => :go_to(:other_tower(n)))
}

// Comes into a tower that has a start at every level. Each level remembers `stray`, which is at the
// bottom and has no rectangle. While that's enabled, it turns off every start, and yet an arrow
// can't land on it.
fn enter_past_starts(name: Str, expected: Place, start_at: fn(Int) -> Place) {
  var outside = towers(is_of_items: false)
  outside.add(:stray, parent: Place.level(height))
  outside.relocate(:outside, parent: Place.other_tower(height))
  for id in [Place.stray, :outside] { outside.focus(id) }
  for n in 0..=height { outside.set_start(:level(n), start_at(n)) }
  for (is_remembered, way) in [
    (true, Way.steer),
    (false, Way.steer),
    (false, Way.focus_top),
    (false, Way.trap_top),
  ] {
    var screen = copy outside
    screen.set_enabled(:stray, is_remembered)
    timed("a start at every level, {name}, remembered {is_remembered}, {way.name}", () => {
      go_back(edit screen, way)
      screen.focused() == if is_remembered { Place.near } else { expected }
    })
  }
}

fn exercise_starts() {
  enter_past_starts("at the bottom", :far, _ => :far)
  enter_past_starts("absent", :near, n => :spare(-n))
  enter_past_starts("disabled", :far, n => if n < height { :stray } else { :far })
  enter_past_starts("outside", :far, n => if n < height { :outside } else { :far })
}

// Comes into a tower whose groups all have the rectangle of `far`, so that they tie at every level.
// So does an item beside each of them, if there are any, and then `near` wins in the last round.
fn enter_past_rectangles(has_items: Bool, is_wrapping: Bool) {
  var screen = towers(is_of_items: false)
  for n in 0..=height {
    screen.set_rect(:level(n), cell(2))
    if has_items {
      screen.add(:spare(-n - 1), parent: Place.level(n), rect: cell(2))
    }
  }

  if is_wrapping {
    screen.relocate(:level(0), parent: Place.other_tower(0))
    screen.relocate(:outside, parent: Place.other_tower(0))
    screen.set_edge(:other_tower(0), :right, :wrap)
    screen.set_rect(:outside, cell(3))
  }

  timed("a rectangle at every level, items {has_items}, wrapping {is_wrapping}", () => {
    screen.steer(:right) and screen.focused() == :near
  })
}

fn exercise_rectangles() {
  for has_items in [false, true] {
    for is_wrapping in [false, true] { enter_past_rectangles(has_items, is_wrapping) }
  }
}

// The group -1 holds the items 0 up to `rows`, which are disabled, as by a filter that matches
// nothing.
fn filtered_list(rows: Int) -> FocusManager<Int> {
  var screen = FocusManager<Int>.new()
  screen.add_group(-1)
  for n in 0..rows { screen.add(n, parent: -1, is_enabled: false) }
  screen
}

fn exercise_filtered_list() {
  var screen = filtered_list(count)
  timed("focus nowhere, disable each row again", () => {
    for n in 0..count { screen.set_enabled(n, false) }
    screen.focused() is none
  })

  var moving = copy screen
  moving.add_group(-2)
  timed("focus nowhere, move each row", () => {
    for n in reverse 0..count { moving.relocate(n, parent: -2) }
    moving.focused() is none
  })

  timed("focus nowhere, remove each row", () => {
    for n in reverse 0..count { screen.remove(n) }
    screen.focused() is none
  })
}

// README.md recommends this over disabling the rows in order.
fn disable_the_focused_row_last() {
  var screen = filtered_list(count)
  for n in 0..count { screen.set_enabled(n, true) }
  screen.focus(side)
  timed("disable each row, and the focused one last", () => {
    for n in 0..count {
      if n != side { screen.set_enabled(n, false) }
    }

    screen.set_enabled(side, false)
    screen.focused() is none
  })
}

// Why the focus is nowhere. With a trap, an item outside it is enabled.
type Void = no_trap | trap_on_the_list | trap_on_another_list

type RowChange = disable | enable | number | place | reorder | move | add_to | remove

// Makes each change to every row of a long list, and none gives the focus anywhere to go. A row is
// a group with a disabled item.
fn change_rows_in_void(void: Void) {
  rows = 30_000  // Reordering scans the siblings, and has to stay well within the limit.
  var empty = filtered_list(rows)
  for list in [-2, -3] { empty.add_group(list) }
  for n in 0..rows {
    empty.add_group(rows + n, parent: -2)
    empty.add(2 * rows + n, parent: rows + n, is_enabled: false)
  }

  if void != :no_trap {
    empty.add(-4)
    empty.open_trap(if void == :trap_on_the_list { -2 } else { -1 })
  }

  for change in RowChange.all {
    var screen = copy empty
    timed("focus nowhere, {void.name}, {change.name} each row", () => {
      for row in reverse rows..2 * rows {
        match change {
          :disable => screen.set_enabled(row, false)
          :enable => screen.set_enabled(row, true)
          :number => screen.set_tab_position(row, 1)
          :place => screen.set_rect(row, cell(row))
          :reorder => screen.relocate(row, parent: -2)
          :move => screen.relocate(row, parent: -3)
          :add_to => screen.add(2 * rows + row, parent: row, is_enabled: false)
          :remove => screen.remove(row)
        }
      }

      screen.focused() is none
    })
  }
}

fn main() {
  exercise("flat", _ => -1)
  exercise("deep", n => n - 1)
  exercise_groups()
  exercise_edges()
  exercise_starts()
  exercise_rectangles()
  for void in Void.all { change_rows_in_void(void) }
  exercise_filtered_list()
  disable_the_focused_row_last()
  for is_of_items in [false, true] {
    exercise_towers(is_of_items)
    exercise_greyed_tower(is_of_items)
  }
}
