# Notes

## Rules that must always hold
1. My keys never go to an item that's gone, disabled or behind a dialog, whatever an edge says, and the focus is nowhere only if no item could have it.
2. When I remove or disable a group, that goes for everything within it, and for nothing else.
3. With wrapping on, Tab takes me to every eligible item once before it repeats, and tabbing backward undoes it.
4. When a dialog closes, I'm back where I was, if that item is still eligible.
5. A change to the tree doesn't take the focus from an item that can keep it. Setting a start or an edge never moves the focus at all, and a refused change does nothing.
6. An arrow never takes me the wrong way, unless a Wrap or a Go to sent me.
7. When I go back into a group, I'm where I left it, if that item is still eligible. That goes for a group inside the one that I asked for too. Tab, `focus_first` and `focus_last` keep to the tab order, and an arrow to the group's `entry` and, unless it wraps, to its direction. A Go to is like focusing its id.
8. If the row that I was on is deleted behind a dialog, I come back to its heir, which is the neighbor that it had at that moment, if that's eligible when the dialog closes. Reloading the list doesn't keep me from it, and nor does greying out a group around my row, though items that are disabled one by one are passed over. There are three exceptions. A group that the focus enters on the way resumes, as the page does if a second trap took the focus into it meanwhile. If a trap closes under the dialog, I go back to that trap's place instead. And a row that wasn't inside the trap below has no heir.
9. An arrow never takes me out of something whose edge in that direction is Stop or Wrap.
10. An arrow moves whenever an eligible item lies that way, unless an edge keeps me from it or sends me to where I already am.
11. A group's start never takes me outside that group.
12. A dialog that's newly filled and then opened begins on its start, also if the focus was nowhere. That's so long as the focus hasn't been on another of its items, other than one that it took as it was added and is still on. So a new dialog that a lost focus or a closing trap got into first opens where the focus landed.

## Other rules
**Memory**
- A group remembers any visit, including one that the focus made by itself, such as to the first item added.
- A move into nested groups resumes the outermost one whose item it can land on. A group that the focus is already in doesn't count, and nor does one outside the active trap or around the group that was asked for. The same goes for starts.
- An item with children remembers them, as `remembered` shows, even if the item itself had the focus since. Only a lost focus or a closing trap resumes it.
- An id that's removed and added again counts as the same item, for a trap's earlier item and heir, and for the memory of a group that it's put back in. A removed group's own memory is dropped.

**Starts**
- A start is just an id, and reads back as it was named until none clears it. It only counts while it's an enabled item within its group.
- A group that remembers an eligible item has no use for its start, even for an arrow that can't reach that item. If a start is in an inner group that remembers an eligible item, the focus resumes that group.
- A focus that's nowhere heeds starts when enabling or moving something gives it somewhere to go. It enters the active trap, or the whole tree if there's none, as focusing a group does.
- A trap that opens around the focus leaves it there, unless the focus took that item as it was added, and has neither moved nor chosen it since. The trap then passes over that visit, without erasing it, and makes for the outermost start that counts around the focus. With no such start, the focus stays.
- Only `focus` with an item's own id counts as choosing that item, so focusing its dialog doesn't.

**Traps**
- A trap can be anywhere in the tree, and needn't be inside the one below it. It can be on an item, which then counts as inside it.
- Disabling a trap's group doesn't close the trap, and closing a trap doesn't disable its group, so those items stay in the tab order.
- An heir is chosen among what the trap below allows. It's chosen afresh each time that the earlier item is removed, and still counts if that item is back but isn't eligible.
- A closing trap that doesn't restore an earlier item lands as a lost focus does, so it resumes groups and ignores starts.
- Closing a trap that's under another leaves the focus alone. The upper one later tries its own earlier item, then those of the closed traps from the top down, and then only the lowest one's heir and place. So dialogs that replace each other keep one id for each distinct earlier item, until the last of them closes.

**Arrows**
- A rectangle lies in a direction if it's wholly past the focused one, or is in line with it and has both edges further on.
- An arrow passes over any item with no rectangle, and over a remembered item or a start that doesn't lie its way, unless it's wrapping. If the focused item has no rectangle, only a Go to can steer away from it.
- Nested groups compete by their rectangles outermost first, and among those that tie, the next rectangle inward decides. An item with no more around it competes by its own, even against a group's. Memories and starts apply afterward.
- A group's rectangle doesn't count if it doesn't lie that way, or the focus is already in that group. An item's never stands for its children.
- Edges only act on arrows that start within their owner, which may be an item with children. The active trap's own edges count, and those outside it don't.
- A Wrap steers as if the focused rectangle had slid straight back, until every rectangle lay ahead. The focused item competes too, so the focus stays if that wins.
- A Go to is Leave in every way while its id is absent or can't be focused, or if it would land outside a Stop or a Wrap around the focus. But one that names the focused item, or a group around it, always keeps the focus where it is.
