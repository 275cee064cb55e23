# Notes

## Open questions about the spec
- **Should a new dialog begin on its start if a lost focus or a closing trap got into it first?** Say I fill the dialog, then disable the page, and only then open the trap. The ticket wants a newly filled dialog to begin on its start, but also has a lost focus ignore starts, and only discounts a visit to an item as it's added. As built, the dialog opens where the lost focus landed, which may be Delete. It also resumes Delete if the focus took that as it was added, and has left since. Rule 13 makes those exceptions.
- **Does focusing a group count as focusing the item that the focus took as it was added?** As built, only `focus` with that item's own id does. So filling a dialog, focusing it and opening its trap begins on the start, as it does if the focus was elsewhere.

## Rules that must always hold
1. My keys never go to an item that's gone, disabled or behind a dialog, whatever an edge says, and the focus is nowhere only if no item could have it.
2. When I remove or disable a group, that goes for everything within it, and for nothing else.
3. With wrapping on, Tab takes me to every eligible item once before it repeats, and tabbing backward undoes it.
4. When a dialog closes, I'm back where I was, if that item is still eligible.
5. A change to the tree doesn't take the focus from an item that can keep it, and a refused change does nothing.
6. An arrow never takes me the wrong way, unless a Wrap or a Go to sent me.
7. When I go back into a group, I'm where I left it, if that item is still eligible. That goes for a group inside the one that I asked for too. Tab, `focus_first` and `focus_last` keep to the tab order, and an arrow to the group's `entry` and, unless it wraps, to its direction. A Go to is like focusing its id.
8. If the row that I was on is deleted behind a dialog, I come back to the neighbor that it had at that moment, if that's eligible when the dialog closes. Reloading the list doesn't keep me from it, and nor does greying out a group around my row, though items that are disabled one by one are passed over. There are three exceptions. A group that the focus enters on the way resumes, as the page does if a second trap took the focus into it meanwhile. If a trap closes under the dialog, I go back to that trap's place instead. And a row that wasn't inside the trap below has no neighbor.
9. An arrow never takes me out of something whose edge in that direction is Stop or Wrap.
10. An arrow moves whenever an eligible item lies that way, unless an edge keeps me from it or sends me to where I already am.
11. Naming, changing or clearing a start never moves my focus.
12. A group's start never takes me outside that group.
13. A dialog that's newly filled and then opened begins on its start, also if the focus was nowhere. That's so long as the focus hasn't been on another of its items, other than one that it took as it was added and is still on.

## Other rules
- Removing a trap's group closes the trap, and restores the earlier focus. Disabling the group doesn't close it.
- Tab ignores a group's memory.
- Tab positions order the children of one parent.
- The focus can't be cleared. If it's nowhere, it comes back as soon as an item is eligible.
- A lost focus resumes an item's children, as `remembered` does, even if the item itself had the focus since. Focusing that item or steering to it treats it as just an item.
- Dialogs that replace each other remember all the way back. That keeps one id for each distinct earlier item, until the last dialog closes.
- An id that's removed and added again counts as the same item, for a trap's earlier focus and for the memory of a group that it's put back in. A removed group's own memory is dropped.
- A group remembers any visit, including one that the focus made by itself, such as to the first item added. A trap that opens around that item passes over the memory, and doesn't erase it.
- A lost focus that enters nested groups resumes the outermost one whose item is eligible. A group that the focus was already in doesn't count, and nor does one outside the active trap.
- If a trap's earlier item is removed, its neighbor is chosen then, among what the trap below allows. If it's only disabled or moved, its neighbor is chosen when the trap closes. With no neighbor, the focus makes for the first item.
- An earlier item's neighbor can be any item, even one in the dialog itself if that's kept. Moving the item to a disabled group isn't removing it, so its neighbor is then whatever is near that group.
- An earlier item that's been added again wins over any neighbor. If it's removed a second time, its neighbor is chosen afresh. If it's there but not eligible when the trap closes, the neighbor from its last removal stands in.
- A trap can be anywhere in the tree, and needn't be inside the one below it. It can be on an item, which then counts as inside it.
- Closing a trap that's under another leaves the focus alone. If the upper one's earlier item is lost, it later returns to where the lower one would have. If several closed under it, it tries their earlier items from the top down, and then only the lowest one's neighbor.
- Closing a trap doesn't disable its group, so those items stay in the tab order until they're removed or disabled.
- A rectangle lies in a direction if it's wholly past the focused one, or is in line with it and has both edges further on.
- Steering into nested groups resumes the outermost one that asks for it and whose item lies that way. A group that the focus is already in doesn't count.
- An item that has no more rectangles around it competes by its own at every level further in, even against a group's.
- If the focused item has no rectangle, only a Go to can steer away from it.
- An item's edges hold for its children too, as a group's do.
- A Go to that names the focused item, or a group around it, keeps the focus where it is. It doesn't count as Leave, even if that group reaches beyond a Stop, a Wrap or the active trap.
- A Go to that counts as Leave is Leave in every way. It doesn't make the arrow look within its owner first.
- Focusing a group, opening a trap on it or a Go to that names it ignores the starts of the groups around it, as it does their memories.
- A group that remembers an eligible item has no use for its start, even for an arrow that can't reach that item.
- A start among an item's children isn't outranked by what that item remembers. Only a group's memory does that.
- An inner group's memory outranks an outer group's start. If page remembers nothing eligible and starts on c2, but I left its shelf c on c4, I land on c4.
- An arrow passes over a start that doesn't lie its way, as it does a remembered item.
- A start is just an id. It reads back as it was named even while it doesn't count, and counts again if that item comes back.
