// Runs each kind of call on trees of 100,000 items, both flat and deep, and prints how long it
// took.

import focus { FocusManager, Rect }

const side = 316
const count = side * side

fn timed(name: Str, work: fn() -> Bool fails focus.Problem) {
  start = Clock.monotonic()
  if not work() { panic("wrong answer: {name}") }
  Console.print("{name}: {Clock.monotonic() - start}")
}

fn cell(n: Int) -> Rect { Rect { x: n % side, y: n / side, width: 1, height: 1 } }

// The items 0 up to count are laid out as a square, and are all inside the group -1.
fn exercise(shape: Str, parent_of: fn(Int) -> Int) {
  var screen = FocusManager<Int>.new()
  timed("{shape}, add all", () => {
    screen.add(-2)
    screen.add_group(-1)
    for n in 0..count { screen.add(n, parent: parent_of(n), rect: cell(n)) }
    screen.tab_order().size == count + 1
  })

  timed("{shape}, place all", () => {
    for n in 0..count { screen.set_rect(n, cell(n)) }
    true
  })

  timed("{shape}, tab", () => screen.tab_backward() and screen.focused() == count - 1)
  timed("{shape}, steer", () => screen.steer(:up) and screen.focused() == count - 1 - side)
  timed("{shape}, steer from the top", () => {
    screen.focus(0) and screen.steer(:down) and screen.focused() == side
  })

  timed("{shape}, trap", () => {
    screen.open_trap(-2)
    screen.close_trap(-2) and screen.focused() == side
  })

  timed("{shape}, remove the focused item", () => {
    screen.focus(count - 1)
    screen.remove(count - 1)
    screen.focused() == count - 2
  })

  timed("{shape}, disable, relocate and remove all", () => {
    screen.set_enabled(-1, false)
    screen.relocate(-1, parent: -2)
    screen.remove(-1)
    screen.tab_order() == [-2] and screen.focused() == -2
  })
}

fn main() {
  exercise("flat", _ => -1)
  exercise("deep", n => n - 1)
}
