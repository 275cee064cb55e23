# focus
Decides which item holds the focus in a changing tree, such as a terminal form or a television menu. It has tab order, directional moves, groups that remember where the focus was, and a stack of modal traps. It draws nothing and reads no keys: you tell it what happened, and ask it what's focused.

Add it with `stet add DIR ui/focus`, where DIR is this folder.

```stet
import ui/focus { FocusManager }

fn main() {
  var form = FocusManager<Text>.new()
  form.add("name")  // The first eligible item takes the focus.
  form.add_group("address")
  form.add("street", parent: "address")
  form.add("city", parent: "address")
  form.tab_forward()
  Console.print(form.focused() else "nowhere")  // street

  form.add_group("dialog")
  form.add("ok", parent: "dialog")
  form.open_trap("dialog")
  Console.print(form.focused() else "nowhere")  // ok

  form.remove("dialog")  // This closes its trap too.
  Console.print(form.focused() else "nowhere")  // street

  form.set_enabled("address", false)
  Console.print(form.focused() else "nowhere")  // name
}
```
An id can be any type of yours that could be the key of a Map. demo/main.stet steers around a television menu, and `stet run demo/main.stet` runs it.

## Calls
An item is *eligible* if it and everything above it are enabled, and it's inside the active trap, if there is one. A *group* holds other items and never has the focus itself. An item can have children too, as a row in an outline does.

| Call | What it does |
|-|-|
| `new(wraps)`, `set_wraps(wraps)` | Makes a manager, and says whether tabbing wraps around. By default it does. |
| `add(id, …)`, `add_group(id, …)` | Adds an item or a group. The options are `parent`, `before` (a sibling), `tab_position`, `rect`, `is_enabled` and `edges`, and for a group, `entry` and `start`. |
| `remove(id)`, `relocate(id, parent, before)` | Removes or moves something, with all that's within it. |
| `set_enabled`, `set_tab_position`, `set_rect` | Changes what `add` was given. |
| `set_edge(id, direction, edge)`, `edge(id, direction)` | Changes or reads what an arrow does at one edge. `edge` returns none for an unknown id. |
| `set_start(group, id)`, `start(group)` | Changes or reads the item that a group starts on. Setting none clears it. |
| `focus(id)` | Focuses an item, or goes back to where the focus last was in a group, or else to its start. Returns false if it can't. |
| `tab_forward()`, `tab_backward()`, `focus_first()`, `focus_last()` | Moves in tab order, and returns whether the focus moved. |
| `steer(direction)` | Moves `:left`, `:right`, `:up` or `:down`, and returns whether the focus moved. |
| `open_trap(group)`, `close_trap(group)` | Confines the focus to a group, and gives it back afterward. |
| `focused()`, `has_focus_within(id)`, `has(id)`, `is_eligible(id)`, `tab_order()`, `remembered(group)`, `active_trap()` | Reads the state. |

A change fails with a `Problem` if it names an unknown id, adds an id twice, goes before something that isn't a sibling, moves a group inside itself, opens a trap twice or sets a start on an item. `close_trap` just returns false if there's no such trap.

## Where the focus goes
- **Tab** follows the nesting. Among siblings, those with a tab position come first, lowest first, and ties keep their order in the tree.
- **Steering** considers the eligible items whose rectangles lie in that direction. One that's in line beats one that isn't. Then the nearest wins, with a sideways gap counting double, then the best centered, and then the first in tab order. It only wraps at an edge that says so.
- **Steering into a group** lands on the item that the group remembers, or on its start if it remembers none, so long as that lies in the direction too. `entry: :nearest` turns this off.
- **If you give a group a rectangle, it competes by that,** so a short row with the full width isn't skipped. Nested groups compete outermost first. Among those that tie, the next rectangle inward decides, and at last the item's own. Memories and starts apply afterward. A group's rectangle doesn't count if it doesn't lie that way, or the focus is already in that group. An item's never stands for its children.
- **Focusing a group, or opening a trap on it,** goes to the item that it remembers. Failing that, it makes for its start or else its first item, and heeds any inner group that this takes it into.
- **When the focused item is lost,** the focus goes to the next sibling with something eligible, or else an earlier one, or else the parent, and then tries the same one level up. If that takes it into a group, it goes to the item that the group remembers, if any.
- **When a trap closes,** the focus goes back to the earlier item. If that's been removed, it makes for the neighbor that was noted then. Failing those, it makes for the trap's *place*, which begins on the earlier item, or for something near the place if that isn't eligible.
- **When a trap's earlier item is removed,** alone or with a group that holds it, the trap notes the neighbor that the item would get if it alone were removed. The place goes to a neighbor of all that was removed, and moves on whenever its item is removed in turn. Each is chosen as if everything above what's lost were enabled, and anything else that's disabled is passed over.

So you can reload a list behind a dialog. The user comes back to their row or to its neighbor, even if that was removed and added again. **Only that one neighbor is noted.** If it isn't in the new list either, they come back beside the list, and not on another row. It's also noted from the rows that are left at that moment, so to clear a list, remove its group or go from the top down.

To grey out a page behind a dialog and keep the user's place, **open the trap before you disable the page, and enable the page before you close the trap.** Nothing waits beyond the closing of the trap, and enabling a page never takes the focus from an item that can keep it.

```stet
form.open_trap("dialog")
form.set_enabled("page", false)
form.remove("row 3")  // This had the focus.
form.set_enabled("page", true)
form.remove("dialog")  // The focus is on row 4.
```

## Edges
Every group and item has an edge in each direction, which says what an arrow does once nothing within it lies that way.

| Edge | What the arrow does |
|-|-|
| `:leave` | Carries on outward. This is the default. |
| `:stop` | Leaves the focus where it is. |
| `:wrap` | Comes in again from the far side. |
| `:go_to(id)` | Lands where `focus(id)` would, on an item or in a group. |

```stet
// With `import ui/focus { Edges, FocusManager }`
screen.add_group("carousel", edges: Edges { left: :wrap, right: :wrap })
screen.add_group("sidebar", edges: Edges { down: :stop })
screen.set_edge("sidebar", :right, :go_to("carousel"))
```

- **An arrow works outward** from the focused item, to the first thing whose edge that way isn't Leave. The active trap's own edges count, and those outside it don't. It steers within that thing alone, and the edge only applies if no eligible item in there lies that way.
- **Wrap** steers within that thing as if the focused rectangle had slid straight back, until every rectangle lay ahead. The focused item competes too, so the focus stays if that wins, or has no rectangle.
- **Go to** needs no rectangles, and ignores the direction and the group's `entry`. It counts as Leave while its id is absent or can't be focused, or if it would land outside something around the focus whose edge that way is Stop or Wrap.
- **Edges only act on arrows that start within their owner.** They don't affect arrows coming in, Tab, `wraps`, `focus`, traps or where a lost focus lands.
- A thing keeps its edges when it's moved, and loses them when it's removed. Setting one never moves the focus.

**A menu in sections that wraps gets stuck** on the last item of each, since an arrow resumes each section where it was left, just as it does a shelf. With m1 to m3 in one and m4 to m6 in another, Down goes from m6 to m3, and then back to m6. Give the sections `entry: :nearest`, and it goes round every item.

```stet
import ui/focus { Edges, FocusManager, Rect }

fn main() {
  var screen = FocusManager<Text>.new()
  screen.add_group("menu", edges: Edges { down: :wrap })
  screen.add_group("top", parent: "menu", entry: :nearest)
  screen.add_group("bottom", parent: "menu", entry: :nearest)
  for n in 1..=6 {
    rect = Rect { x: 0, y: (n - 1) * 60, width: 150, height: 50 }
    screen.add("m{n}", parent: if n <= 3 { "top" } else { "bottom" }, rect: rect)
  }

  for _ in 0..6 { screen.steer(:down) }
  Console.print(screen.focused() else "nowhere")  // m1
}
```

## Starts
A group can name a *start*, which is one item at any depth within it. When the focus enters a group that remembers no eligible item, it lands there.

```stet
import ui/focus { FocusManager }

fn main() {
  var screen = FocusManager<Text>.new()
  screen.add_group("dialog", start: "keep")  // It needn't be there yet.
  screen.add("delete", parent: "dialog")
  screen.add("keep", parent: "dialog")
  screen.open_trap("dialog")
  Console.print(screen.focused() else "nowhere")  // keep

  screen.set_start("dialog", none)  // This clears it.
  Console.print(screen.start("dialog") else "no start")  // no start
}
```

**Fill a dialog before you open its trap.** In a trap that's open and empty, the first item that you add takes the focus, and adding another never takes it away. Open the trap before you disable the page, too, or the lost focus may get into the dialog first, and it then stays where it landed.

**A dialog that's kept resumes** where it was left, which may be on Delete. To begin on the start each time, remove the dialog and add it again.

- **Starts apply** to focusing a group, opening a trap, a Go to and an arrow that comes in. Tab, `focus_first`, `focus_last`, a lost focus and a closing trap ignore them.
- **A focus that's nowhere heeds them too,** when enabling or moving something gives it somewhere to go. It enters the active trap, or the whole tree if there's none, as focusing a group does.
- **The outermost start decides,** if a move enters several groups. Asking for a group by name leaves out those around it.
- **Memory comes first.** If a start is in an inner group that remembers an eligible item, the focus resumes that group.
- **A trap that opens around the focus leaves it there,** unless the focus took that item as it was added, and has neither moved nor been put on it by name since. That visit is no memory for the trap, though it is for any other move. Of the groups around the focus, from the trap's group inward, the outermost whose start counts decides, and other groups that hold that start still resume. With no such start, the focus stays.
- **A start only counts while it's an enabled item within its group.** Otherwise the group acts as if it had none.
- **An arrow passes over a start** if the group's `entry` is `:nearest`, if the start has no rectangle or, unless the arrow is wrapping, if it doesn't lie that way. A Go to doesn't.
- A group keeps its start when it's moved, and loses it when it's removed. Setting one never moves the focus.

## Speed
A move scans the tree. With 100,000 items, a tab took about 10 ms and a directional move 20 to 50 ms, and adding them all took 30 ms. An arrow that meets a Wrap or a Go to makes a few more scans, however many levels have edges, and took up to about 100 ms. Starts add a few climbs of the tree, however many levels have one. With a start at each of 40,000 levels, an arrow took 50 to 60 ms, against about 45 ms with none. With a rectangle at each of those levels, it took 50 to 110 ms.

While the focus is nowhere, changing a row costs about what it does with the focus elsewhere. Disabling 100,000 rows took about 5 ms, and removing them from the bottom up about 15 ms.

**Disabling a long list from the top down is slow while it holds the focus,** since each call moves the focus on, and that scans the list. For 100,000 rows it takes minutes. So does any other order that keeps hitting the focused row. Instead, disable the list's group, or leave the focused row until last, or focus something outside the list first.

Removing or moving an item other than the last, or adding one before another, scans its siblings, so to clear a long list, remove its group. Removing an item that open traps would return to can take two scans for each of those traps, and any removal climbs the tree from the focus and from each trap's place, whether or not that's greyed out.

## What's proved
The proofs are checked here for Int ids, and in part for the demo's own type. They assume that Stet's standard library does what it claims, and that memory doesn't run out. No rule is left to a check at run time.

**The focus and the tree**
- After every call, the focus is on an eligible item, or nowhere if there is none.
- No call panics or loops forever, and a call that fails changes nothing.
- Adding, moving or configuring something gives it the parent, settings, edges and start that you asked for, and leaves those of everything else alone. Its place among its siblings is only tested.
- Removing a group removes exactly what's within it, and disabling one makes exactly that ineligible.
- A change to the tree that closes no trap leaves the focus where it is, if that item is still eligible.
- If the focused item is removed or disabled, and no trap closes, the focus stays within each of its groups that still has an eligible item. Which item it lands on is only tested.

**Moves**
- `tab_order` lists each eligible item once. Tab goes to the next or previous one in that list, and `focus_first` and `focus_last` go to its ends. The order of the list is only tested.
- With wrapping on, a cycle of tabs visits each eligible item once, and tabbing backward undoes tabbing forward. With it off, tabbing stops at the ends.
- An arrow never takes the focus out of something whose edge that way is Stop or Wrap, and it only goes the wrong way by a Wrap or a Go to.
- An arrow heeds the innermost edge that counts, from the focused item out to the active trap. A Go to counts if it names an eligible item, or a group that holds one, and that item is inside every Stop and Wrap around the focus.
- If an eligible item lies that way within that edge's owner, or anywhere if no edge counts, the arrow moves to such an item. Which one is only tested.
- Otherwise the focus stays, unless that edge is a Wrap or a Go to. A Go to lands on its item, or in its group. A Wrap keeps the focus within the owner, but whether it moves at all, and to which item, is only tested.

**Memory**
- A group remembers the last item that had the focus in it, and no call changes that while the focus is elsewhere, short of removing the group. `remembered` returns that item if it's still in there and enabled.
- Focusing a group, or a Go to that names it, goes to that item if it's eligible. `focus` on a group only returns false if nothing in it is eligible.
- If the focus enters several groups and one of them remembers an eligible item, it lands on a remembered item. Which group's item is only tested. This covers `focus` on a group, a Go to, a trap that the focus comes into, a lost focus and one that was nowhere, and only the groups inside the trap or the group that was asked for. The proof also allows a landing on a trap's own item, or on one that a trap would go back to.
- That an arrow without a Go to resumes the group that it comes into is only tested.

**Starts**
- Naming, changing or clearing a start never moves the focus. `set_start` is refused for an item or an unknown id, and never for a group.
- A group's start never takes the focus outside that group.
- When the focus enters a group that has a start and remembers no eligible item, it lands on the start, unless an outer group that it also enters has a start or an eligible memory. But if the start is in inner groups that remember eligible items, it resumes the outermost of those.
- That's proved for `focus` on a group, a Go to and a trap that opens with the focus outside it, leaving out the groups around the one that was asked for. So it is for a focus that was nowhere until something was enabled or moved, leaving out the groups around the active trap.
- It's also proved for an arrow, leaving out any group whose `entry` is `:nearest`, or that would send the arrow to an item that it can't reach.
- A trap that opens around the focus leaves it there, unless it took its item as that was added, and has neither moved nor been put on it by name since. Then it makes for the outermost start that counts around it, from the trap's group inward, and resumes only groups that it isn't in. With no such start, it stays.
- If you add a group at the top with a start, add items to it that include that start, and open its trap, the focus is on the start, whatever came before. Dialogs of other shapes are tested as a whole, and not proved.
- Which group an arrow makes for, and which inner group any move does, is only tested. So is that a lost focus ignores starts, and that an arrow passes over the ones that it should.

**Traps**
- A trap stays open until it's closed or its group is removed, and the others keep their order.
- Closing the active trap restores the focus from before it opened, if that item is eligible. So does removing its group. If that takes several traps off the top at once, it's the focus from before the lowest of them.
- `close_trap` on a trap that's under another leaves the focus alone, and the upper trap takes over the items that the lower one would have gone back to. That removing the lower trap's group hands them on too is only tested.
- When a trap's earlier item is removed, a neighbor of what was removed keeps its place, and likewise when that neighbor is removed. It's an item inside the trap below that would be enabled if everything above what was removed were, and it's from the innermost group that has one. There's no neighbor if what was removed wasn't inside the trap below.
- The trap also notes such a neighbor of the earlier item alone, and keeps that note whatever else is removed or added. A trap that has taken over from others only keeps the lowest one's note and place.
- When the active trap closes and no earlier item is eligible, the focus makes for the noted neighbor if that's eligible, or else for the place if that is, and resumes any group that this enters.
- What's noted and where the place goes are only tested for a removal that also closes a trap.

## What's only tested
Random calls are compared with a plain model in tests/model.tests, which says exactly where the focus is after each one, what the call returns, and which `Problem` it fails with. It uses up to eight ids on a small screen, in sessions of up to 500 calls. That and the examples in focus.tests and tests/ check:
- the order of the tab stops
- which neighbor steering chooses, and how groups' rectangles and memories affect that
- which item a Wrap chooses, that a Go to lands exactly where `focus` would, and that each field of `Edges` is for the arrow that it names
- where a lost focus lands, and where the focus enters a new trap or a group that remembers nothing and has no start that counts
- which neighbor a trap notes and which keeps its place, and where the focus goes if neither is eligible, or if the call that closes the trap also removes it or the earlier item

Another random test deletes the same things behind a dialog with and without greying out the groups around the earlier item, and checks that the focus comes back to the same item. Others check that a newly filled dialog of any shape begins on its start, that reloading a list brings the focus back where deleting just its row would, and that Down skips no row with the full width in nested sections.

Speed is only tested too. test/large.stet fails if one of its calls on a very large tree takes seconds, even with an edge, a start or a rectangle at every level, or if changing every row of a long list does while the focus is nowhere. test/readme.sh runs the whole programs on this page.
