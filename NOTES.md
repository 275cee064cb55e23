# Notes

## Open questions about the spec
- **What if the focus visits the page again while the dialog is up, and then my row is deleted?** That takes a second trap, on something in the page. The page then remembers that visit, so rules 7 and 8 disagree. Rule 7 wins, as it always has: if that item is still eligible, I come back to it and not beside my row. The alternative is that a deleted row's neighbor overrides a group's memory.

## Rules that must always hold
1. My keys never go to an item that's gone, disabled or behind a dialog, and the focus is nowhere only if no item could have it.
2. When I remove or disable a group, that goes for everything within it, and for nothing else.
3. With wrapping on, Tab takes me to every eligible item once before it repeats, and tabbing backward undoes it.
4. When a dialog closes, I'm back where I was, if that item is still eligible.
5. A change to the tree doesn't take the focus from an item that can keep it, and a refused change does nothing.
6. An arrow never takes me the wrong way.
7. When I go back into a group, I'm where I left it, if that item is still eligible. That goes for a group inside the one that I asked for too. Tab, `focus_first` and `focus_last` keep to the tab order, and an arrow to its direction and the group's `entry`.
8. If the row that I was on is deleted behind a dialog, I come back beside it, whether or not the page was greyed out at the time, so long as it's enabled again when the dialog closes.

## Other rules
- Removing a trap's group closes the trap, and restores the earlier focus. Disabling the group doesn't close it.
- Tab ignores a group's memory.
- Tab positions order the children of one parent.
- The focus can't be cleared. If it's nowhere, the first item to become eligible takes it.
- A lost focus resumes an item's children, as `remembered` does, even if the item itself had the focus since. Focusing that item or steering to it treats it as just an item.
- Dialogs that replace each other remember all the way back. That keeps one id for each distinct earlier item, until the last dialog closes.
- An id that's removed and added again counts as the same item, for a trap's earlier focus and for the memory of a group that it's put back in. A removed group's own memory is dropped.
- A group remembers any visit, including one that the focus made by itself, such as to the first item added.
- A lost focus that enters nested groups resumes the outermost one whose item is eligible. A group that the focus was already in doesn't count, and nor does one outside the active trap.
- If a trap's earlier item is removed, its neighbor is chosen then, among what the trap below allows. If it's only disabled or moved, its neighbor is chosen when the trap closes. With no neighbor, the focus makes for the first item.
- An earlier item that's been added again wins over any neighbor. If it's removed a second time, its neighbor is chosen afresh. If it's there but not eligible when the trap closes, the neighbor from its last removal stands in.
- A trap can be anywhere in the tree, and needn't be inside the one below it. It can be on an item, which then counts as inside it.
- Closing a trap that's under another leaves the focus alone. If the upper one's earlier item is lost, it later returns to where the lower one would have. If several closed under it, it tries their earlier items from the top down.
- Closing a trap doesn't disable its group, so those items stay in the tab order until they're removed or disabled.
- A rectangle lies in a direction if it's wholly past the focused one, or is in line with it and has both edges further on.
- Steering into nested groups goes by the outermost one: the first that has a rectangle in that direction, and the first that resumes and whose item lies that way. A group that the focus is already in doesn't count.
- Steering does nothing if the focused item has no rectangle.
