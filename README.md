# focus
This package decides which item has the focus in a changing tree, such as a terminal form or a television menu. It handles Tab, the arrow keys and modal dialogs, and finds the focus a new item when its own is removed or disabled. It draws nothing and reads no keys. You tell it what happened, and ask it what's focused.

## Getting started
Add the package with `stet add DIR ui/focus`, where DIR is this folder. Then give a `FocusManager` your items, by ids of any type that could be the key of a Map.

```stet
import ui/focus { FocusManager }

fn main() {
  var form = FocusManager<Text>.new()
  form.add("name")
  form.add_group("address")
  form.add("street", parent: "address")
  form.add("city", parent: "address")
  form.add("save")
  Console.print(form.focused() else "nowhere")  // name

  form.tab_forward()
  Console.print(form.focused() else "nowhere")  // street

  form.set_enabled("address", false)
  Console.print(form.focused() else "nowhere")  // save
}
```

An *item* can have the focus, and may have children, as a row in an outline does. A *group* holds other things and never has the focus itself. An item is *eligible* if it and everything above it are enabled, and no open dialog shuts it out. The focus is always on an eligible item, or nowhere if there is none, so the first eligible item that you add takes it.

| Call | What it does |
|-|-|
| `new(wraps)`, `set_wraps(wraps)` | Makes a manager, and says whether tabbing wraps around. By default it does. |
| `add(id, …)`, `add_group(id, …)` | Adds an item or a group. The options are `parent`, `before` (a sibling), `tab_position`, `rect`, `is_enabled` and `edges`, and for a group, `entry` and `start`. |
| `remove(id)`, `relocate(id, parent, before)` | Removes or moves something, with its settings and all that's within it. |
| `set_enabled`, `set_tab_position`, `set_rect`, `set_edge`, `set_start` | Changes one of those options. |
| `focus(id)` | Focuses an item or enters a group, and returns false if it can't. |
| `tab_forward()`, `tab_backward()`, `focus_first()`, `focus_last()` | Moves in tab order, and returns whether the focus moved. |
| `steer(direction)` | Moves `:left`, `:right`, `:up` or `:down`, and returns whether the focus moved. |
| `open_trap(group)`, `close_trap(group)` | Confines the focus to a group, and gives it back afterward. `close_trap` returns false if there's no such trap. |
| `focused()`, `has_focus_within(id)`, `has(id)`, `is_eligible(id)`, `tab_order()`, `remembered(group)`, `start(group)`, `edge(id, direction)`, `active_trap()` | Reads the state. An unknown id gives none or false. |

A change fails with a `Problem` if it names an unknown id, adds an id twice, goes before something that isn't a sibling, moves a group inside itself, opens a trap twice or sets a start on an item.

## Where the focus goes
**Tab follows the nesting.** Among siblings, those with a tab position come first, lowest first, and ties keep their order in the tree.

**A group remembers its last item.** When you enter a group with `focus`, a trap or an arrow, the focus resumes there. If the group remembers no eligible item, the focus goes to its *start*, which is an item at any depth that you can name for it. Failing that, it goes to the group's first item, or for an arrow, the nearest. Inner groups that it enters on the way have the same say. Tab, `focus_first` and `focus_last` ignore memories and starts.

**A lost focus goes to a neighbor.** The *neighbor* of something that's removed or disabled is in the next sibling with anything eligible, or else an earlier one, or else it's the parent. Failing those, the search goes one level up. A group that this enters resumes, but its start is ignored.

## Arrows
Give each item a rectangle, and an arrow goes to an eligible one that lies in its direction. An item that's in line beats one that isn't. Then the nearest wins, with a sideways gap counting double, then the best centered, and then the first in tab order.

```stet
import ui/focus { Edges, FocusManager, Rect }

fn main() {
  var screen = FocusManager<Text>.new()
  for row, shelf in ["film", "show"] {
    screen.add_group(shelf, edges: Edges { right: :wrap })
    for column in 1..=2 {
      rect = Rect { x: column * 200, y: row * 120, width: 180, height: 100 }
      screen.add("{shelf} {column}", parent: shelf, rect: rect)
    }
  }

  screen.steer(:right)
  screen.steer(:down)
  Console.print(screen.focused() else "nowhere")  // show 2

  screen.steer(:right)  // The shelf wraps around.
  Console.print(screen.focused() else "nowhere")  // show 1

  screen.steer(:up)  // The films resume where they were left.
  Console.print(screen.focused() else "nowhere")  // film 2
}
```

A group with `entry: :nearest` lets an arrow ignore its memory and its start. A group with a rectangle competes by that, so a short row that's given the full width isn't skipped.

Every group and item also has an *edge* in each direction. An arrow works outward from the focused item to the first thing whose edge isn't Leave, and looks within that alone. If nothing in there lies its way, it does as the edge says.

| Edge | What the arrow does |
|-|-|
| `:leave` | It carries on outward. This is the default. |
| `:stop` | It leaves the focus where it is. |
| `:wrap` | It comes in again from the far side. |
| `:go_to(id)` | It lands where `focus(id)` would, and needs no rectangles. |

`stet run demo/main.stet` steers around a television menu that uses them all.

## Dialogs
A dialog is a group with a *trap* on it. Traps stack, and the top one, which is the *active* trap, confines the focus. Removing a group closes its trap. Take the steps in this order, so that the dialog opens on its start and the user doesn't lose their place.

```stet
import ui/focus { FocusManager }

fn main() {
  var form = FocusManager<Text>.new()
  form.add_group("page")
  for row in 1..=5 { form.add("row {row}", parent: "page") }
  form.focus("row 3")

  // 1. Fill the dialog.
  form.add_group("dialog", start: "keep")
  form.add("delete", parent: "dialog")
  form.add("keep", parent: "dialog")

  // 2. Open its trap.
  form.open_trap("dialog")
  Console.print(form.focused() else "nowhere")  // keep

  // 3. Disable the page, if you want it greyed out.
  form.set_enabled("page", false)

  // 4. Do the work.
  form.remove("row 3")

  // 5. Enable the page.
  form.set_enabled("page", true)

  // 6. Remove the dialog.
  form.remove("dialog")
  Console.print(form.focused() else "nowhere")  // row 4
}
```

As a trap closes, the focus goes to the first of these that's eligible, so you can even reload a list behind a dialog.
1. The *earlier item* is the one that had the focus when the trap opened.
2. Its *heir* is noted when it's removed, alone or with its group. That's the neighbor that it would have if it alone were removed, and everything above it were enabled.
3. The trap's *place* begins on the earlier item. When either is removed, the place moves to the heir of all that was removed.
4. The place's neighbor is the last resort, short of the first item.

## Limits
**A dialog may not open on its start.**
- If a lost focus or a closing trap gets into it first, as when you disable the page too early, it opens where the focus landed. If you fill it after its trap opens, the first item takes the focus. Keep to the order above.
- If it's added before the page, its first item takes the focus, and it resumes there later. Add it when it's needed, or add it disabled and enable it once its trap is open.
- If it's kept, it resumes on the last answer, since no call clears a group's memory. Remove it and add it again.

**The user may not come back beside their row.**
- If neither the row nor its heir is in a reloaded list, they come back beside the list. Call `focus` afterward to choose a row.
- The heir comes from the rows that are left, so clearing a list from the bottom up returns them to the row above theirs. Remove the list's group, or go from the top down.
- If the row is moved to a disabled group, such as a trash can, they come back beside that group. Remove the row, and then add it there.
- Items that are disabled one by one can't be heirs. Disable a group around them instead.
- If the page is still disabled as the trap closes, the focus goes elsewhere and stays there. Enable the page first.
- If the row is gone and a trap under the dialog has closed, they go back to where that trap opened. Call `focus` afterward if that's wrong.
- A dialog inside a list makes the list forget its row, and if it's kept, it can be a deleted row's heir. Add dialogs at the top of the tree.

**An arrow may not go where you expect.**
- A menu in sections that wraps gets stuck, going between the last items of its sections, since each resumes. Give the sections `entry: :nearest`.
- Staggered boxes that share a border count as in line, so Right zigzags between their rows. Leave the shared border out of their rectangles.
- No arrow goes from a card to a button within the card's rectangle, though Tab does. End the card's rectangle short of the button.

**Some changes to a long list are slow.**
- Disabling its rows from the top down takes minutes for 100,000 rows if it holds the focus, since each call moves the focus on. Disable the list's group, or leave the focused row until last.
- Removing or moving any row but the last, or adding one before another, scans its siblings. To clear the list, remove its group.

## Speed
A move scans the tree. With 100,000 items, adding them all took 30 ms, a tab about 10 ms and an arrow 20 to 50 ms. An arrow that meets a Wrap or a Go to, or has a start or a rectangle at each of 40,000 levels, took up to about 120 ms. Removing an item that open traps would return to can take two scans for each of them, and any removal climbs the tree from the focus and from each trap's place.

## What's proved
The proofs are checked for Int ids, and in part for the demo's own type. They assume that Stet's standard library does what it claims, and that memory doesn't run out. No rule is left to a check at run time. NOTES.md has the finer rules that some of these rely on.

**The focus and the tree**
- After every call, the focus is on an eligible item, or nowhere if there is none.
- No call panics or loops forever, and a call that fails changes nothing.
- Adding, moving or configuring something gives it the parent and the settings that you asked for, and leaves those of everything else alone.
- Removing a group removes exactly what's within it, and disabling one makes exactly that ineligible.
- A change to the tree that closes no trap leaves the focus on its item, if that's still eligible. If that was removed or disabled, the focus stays within each of its groups that still has an eligible item.

**Tab and arrows**
- `tab_order` lists each eligible item once, and tabbing, `focus_first` and `focus_last` follow that list. With wrapping on, a cycle visits each item once, and tabbing backward undoes tabbing forward. With it off, tabbing stops at the ends.
- An arrow never gets out past a Stop or a Wrap, and only goes the wrong way by a Wrap or a Go to.
- An arrow heeds the innermost edge that counts. It moves to an eligible item that lies its way within that edge's owner, if there is one. Otherwise it stays, or follows the Go to, or for a Wrap keeps within the owner.

**Memories and starts**
- A group remembers the last item that had the focus in it, and `remembered` returns that if it's still in there and enabled. Focusing the group, or a Go to that names it, goes back to that item if it's eligible. `focus` on a group only returns false if nothing in it is eligible.
- If `focus` on a group, a Go to, a new trap or a lost focus enters groups, and one of them remembers an eligible item, it lands on a remembered item. So does a focus that was nowhere. The proof also allows a trap's own item, or an earlier item.
- If `focus` on a group, a Go to or a new trap enters a group that remembers no eligible item, it lands on that group's start, unless another group's memory or start outranks it. So does a focus that was nowhere until something was enabled or moved, and an arrow that can reach the start, unless the group's `entry` is `:nearest`.
- A start never takes the focus outside its group, and setting one never moves the focus.
- If you add a group at the top with a start, add items to it that include the start, and open its trap, the focus is on the start, whatever came before.

**Traps**
- A trap stays open until it's closed or its group is removed. One that opens around the focus leaves it there, unless nobody chose that item and a start applies.
- Closing the active trap, or removing its group, restores the earlier item if that's eligible. Failing that, the focus makes for the heir or else the place, if one is eligible. If several traps come off the top at once, the lowest decides.
- An heir or a new place is inside the trap below, and comes from the innermost group that has one to offer.
- `close_trap` on a trap that's under another leaves the focus alone, and hands its earlier items, heir and place to the upper one.

## What's only tested
Random sessions of up to 500 calls on eight ids are compared with a plain model, which says exactly what each call returns and where it leaves the focus. Those and the examples in tests/ are the only check of:
- the order of siblings and of the tab stops
- which item an arrow chooses, whether a Wrap moves at all, that an arrow resumes a group, and that each field of `Edges` is for the arrow that it names
- which item is the neighbor or the heir, and where the focus goes if neither the heir nor the place is eligible
- which group's memory wins, which inner group a move makes for, and which starts a move ignores
- what a removal that also closes a trap does to heirs and places, and that it hands on a lower trap's earlier items
- that a dialog of any other shape opens on its start, and that greying out or reloading a list doesn't change where the user comes back

Speed is only tested too, by test/large.stet, which fails if a call on a very large tree takes seconds. test/readme.sh runs the programs on this page.
