// A television menu, driven by a fixed run of key presses. Each prints where the focus ends up.

import focus { Direction, Edges, FocusManager, Rect }

type Shelf = films | series

// The ids are the program's own type.
type Id = menu | link(Shelf) | shelf(Shelf) | tile(Shelf, Int) | dialog | keep | delete

fn build_screen() -> FocusManager<Id> {
  var screen = FocusManager<Id>.new()

  // The menu ends at its last link, and Right goes back to wherever the films were left.
  screen.add_group(:menu, edges: Edges { down: :stop, right: :go_to(:shelf(:films)) })
  for row, shelf in Shelf.all {
    screen.add(:link(shelf), parent: Id.menu, rect: cell(0, row))

    // Each shelf goes round to the right.
    screen.add_group(:shelf(shelf), edges: Edges { right: :wrap })
    for column in 1..=3 {
      screen.add(:tile(shelf, column), parent: Id.shelf(shelf), rect: cell(column, row))
    }
  }

  screen
}

fn cell(column: Int, row: Int) -> Rect {
  Rect { x: column * 200, y: row * 120, width: 180, height: 100 }
}

fn show(screen: FocusManager<Id>, action: Str) {
  place = if screen.focused() is some(id) { "{id}" } else { "nowhere" }
  Console.print("{action.pad_end(16)}{place}")
}

fn press(edit screen: FocusManager<Id>, directions: [Direction]) {
  for direction in directions {
    screen.steer(direction)
    show(screen, direction.name)
  }
}

fn main() {
  var screen = build_screen()
  show(screen, "start")

  // The last move goes back to the second film, since its shelf remembers it.
  press(edit screen, [:right, :right, :down, :right, :up])

  screen.add_group(:dialog)
  screen.add(:keep, parent: Id.dialog)
  screen.add(:delete, parent: Id.dialog)
  screen.open_trap(:dialog)
  show(screen, "open a dialog")
  screen.tab_forward()
  show(screen, "tab")

  // Removing the dialog closes its trap. The film that had the focus is gone, so the next gets it.
  screen.remove(:tile(:films, 2))
  screen.remove(:dialog)
  show(screen, "delete the film")

  // These meet the shelf's Wrap, and then the menu's Stop and its Go to.
  press(edit screen, [:right, :left, :down, :down, :right])
}
