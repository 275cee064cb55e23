# Notes

## Rules that must always hold
1. My keys never go to an item that's gone, disabled or behind a dialog, whatever an edge says, and the focus is nowhere only if no item could have it.
2. When I remove or disable a group, that goes for everything within it, and for nothing else.
3. With wrapping on, Tab takes me to every eligible item once before it repeats, and tabbing backward undoes it.
4. When a dialog closes, I'm back where I was, if that item is still eligible.
5. A change to the tree doesn't take the focus from an item that can keep it. Naming, changing or clearing a start never moves the focus at all, and a refused change does nothing.
6. An arrow never takes me the wrong way, unless a Wrap or a Go to sent me.
7. When I go back into a group, I'm where I left it, if that item is still eligible. That goes for a group inside the one that I asked for too. Tab, `focus_first` and `focus_last` keep to the tab order, and an arrow to the group's `entry` and, unless it wraps, to its direction. A Go to is like focusing its id.
8. If the row that I was on is deleted behind a dialog, I come back to the neighbor that it had at that moment, if that's eligible when the dialog closes. Reloading the list doesn't keep me from it, and nor does greying out a group around my row, though items that are disabled one by one are passed over. There are three exceptions. A group that the focus enters on the way resumes, as the page does if a second trap took the focus into it meanwhile. If a trap closes under the dialog, I go back to that trap's place instead. And a row that wasn't inside the trap below has no neighbor.
9. An arrow never takes me out of something whose edge in that direction is Stop or Wrap.
10. An arrow moves whenever an eligible item lies that way, unless an edge keeps me from it or sends me to where I already am.
11. A group's start never takes me outside that group.
12. A dialog that's newly filled and then opened begins on its start, also if the focus was nowhere. That's so long as the focus hasn't been on another of its items, other than one that it took as it was added and is still on. So a new dialog that a lost focus or a closing trap got into first opens where the focus landed.

## Other rules
**Memory**
- A group remembers any visit, including one that the focus made by itself, such as to the first item added. A trap that opens around that item passes over the memory, and doesn't erase it.
- Only `focus` with an item's own id counts as choosing that item. So filling a dialog, focusing the dialog and opening its trap still begins on the start.
- A move into nested groups resumes the outermost one whose item it can land on. A group that the focus is already in doesn't count, and nor does one outside the active trap.
- An item with children remembers them, as `remembered` shows, even if the item itself had the focus since. Only a lost focus or a closing trap resumes it. Other moves treat it as just an item, so its memory doesn't outrank a start among its children.
- An id that's removed and added again counts as the same item, for a trap's earlier item and for the memory of a group that it's put back in. A removed group's own memory is dropped.

**Starts**
- A group that remembers an eligible item has no use for its start, even for an arrow that can't reach that item.
- A start is just an id. It reads back as it was named even while it doesn't count, and counts again if that item comes back.

**Traps**
- A trap can be anywhere in the tree, and needn't be inside the one below it. It can be on an item, which then counts as inside it.
- Disabling a trap's group doesn't close the trap, and closing a trap doesn't disable its group, so those items stay in the tab order.
- If a trap's earlier item is removed, its neighbor is chosen then, among what the trap below allows, and afresh if it's added and removed again. If it's only disabled or moved, its neighbor is chosen when the trap closes. If it has been added again but isn't eligible by then, the neighbor from its last removal stands in. With no neighbor, the focus makes for the first item.
- An earlier item's neighbor can be any item, even one in the dialog itself if that's kept. Moving the item to a disabled group isn't removing it, so its neighbor is then whatever is near that group.
- If traps have closed under a trap, it tries its own earlier item, then theirs from the top down, and then only the lowest one's neighbor and place. So dialogs that replace each other keep one id for each distinct earlier item, until the last of them closes.

**Arrows**
- A rectangle lies in a direction if it's wholly past the focused one, or is in line with it and has both edges further on.
- If the focused item has no rectangle, only a Go to can steer away from it.
- An item that has no more rectangles around it competes by its own at every level further in, even against a group's.
- An item's edges hold for its children too, as a group's do.
- A Go to that names the focused item, or a group around it, keeps the focus where it is. It doesn't count as Leave, even if that group reaches beyond a Stop, a Wrap or the active trap.
- A Go to that counts as Leave is Leave in every way. It doesn't make the arrow look within its owner first.
