# Reviews

## 2027-01-06, at a3e850d
I found no wrong answer, and one case of minutes of needless work.

I tried these from a separate program that imports the package:
- 1,000 random sessions of 1,500 calls on 20 ids, each replayed with Int, optional, text, list and tuple ids, and with the screen stretched and shifted to near Int's limits. The answers were the same, and the focus was always valid.
- Empty and odd text as ids, the largest and the smallest rectangles, and tied rectangles and tab positions.
- Starts that are moved out, name their own group or lie the wrong way, and starts together with traps and memories.
- Rows that are deleted, moved or rebuilt behind one dialog or two.
- Disabling, enabling and reordering every row of a long list.

### Bugs
1. **While the focus is nowhere, disabling a list's rows takes minutes.** Add a group with 100,000 items, each with `is_enabled: false`, and nothing else. Call `set_enabled(id, false)` on each, as a filter that still matches nothing would.
   - It should take milliseconds, since nothing changes and the focus never moves. SPEC.md lets a move scan the tree, and README.md, which gives times for this size, names no such cost for `set_enabled`. With one enabled item beside the group, the same calls took 10 ms.
   - It took 373 s. With 20,000 rows it took 11 s, and with 5,000, 0.5 s.

### For the owner to decide
Each of these follows README.md or NOTES.md, but could hurt a user. In 1 to 6, the group page holds search, the group list with r1 to r5, and done. The focus is on r3. The group dialog has the start keep, and holds delete and then keep.

1. **A dialog can open on Delete in spite of its start.** That's what starts were meant to prevent. If the focus is nowhere as the dialog is filled, delete takes it, and opening the trap leaves it there. It happens in an empty manager, when the page is disabled first, and when the dialog is enabled after its trap opens. It also happens when one dialog is removed over a greyed-out page and the next is then added.
2. **A dialog that's kept reopens on the last answer.** Choose delete, close the trap and disable the dialog. Enable it, set its start again and open the trap, and the focus is on delete. No call clears a group's memory, short of removing the group.
3. **Reloading the list behind a dialog loses my place.** Open the trap, remove r3, and rebuild the list with r1, r2, r4 and r5. Remove the dialog, and the focus is on done. Removing all five rows and adding the four back does the same. Rule 8 in NOTES.md, read alone, promises r4.
4. **So does closing a trap under the dialog.** Focus search, open a trap on page, focus r3 and open the dialog's trap. Remove r3, close page's trap and remove the dialog. The focus is on search. Rule 8 doesn't name this exception either.
5. **So does moving my row to a disabled group, such as a trash can.** With no dialog, the focus goes to r4. Behind a dialog, it comes back on done, which is beside the trash can.
6. **The closed dialog can be my row's neighbor.** Put the dialog at the end of list, and open its trap from r5. Remove r5 and close the trap without removing the dialog. The focus goes from keep to delete, and not to r4.
7. **Disabling a long list from the top down is slow if it holds the focus,** since each call moves the focus on. For 100,000 rows it took 247 s, against 20 ms from the bottom up. README.md only warns of this for removing.

The two open questions in NOTES.md behave as it says.

## 2027-01-07, at 2ab38f7
I found one wrong answer, and a second way into the slow case above, which isn't mended yet. I looked mostly at steering on real layouts, which the last review didn't.

I tried these from separate programs that import the package:
- Shelves with nested rectangles, a menu in sections that wraps, a keyboard with shared borders, cards with buttons on them, and an outline.
- Dialogs inside a list or a row, one that's refilled while it's open, and a page that's greyed out item by item.
- 2,000 random sessions of 1,000 calls on 30 ids. Each was replayed mirrored, with x and y swapped, with a dialog coming and going between calls, and with a group that has nothing enabled. The focus was always the same.
- Every call with text, record, variant, tuple, Char, u8 and optional Bool ids. That program proves and releases, and a `Problem` prints its message there.
- 100,000 ids that might hash badly, 100,000 dialogs in turn, 20,000 that replace each other, and moving 20,000 rows to another group. Each took under a second.

### Bugs
Rectangles are given as (x, y, width, height).

1. **A short row with the full width is skipped if the group around it has a rectangle too.** Add the item search at (600, 0, 180, 100), and then the group page at (0, 120, 780, 220). In page, add the groups short at (0, 120, 780, 100) and long at (0, 240, 780, 100). The row short holds s1 and s2, and long holds l1 to l4. Those tiles are 180 by 100, at their row's y and at x 0, 200, 400 and 600 in turn. Press Down from search.
   - It should go to s2. README.md says, "If you give a group a rectangle, it competes by that, so a short row with the full width isn't skipped." It does go to s2 if page has no rectangle. NOTES.md has nested groups go by the outermost rectangle, but doesn't say that the rows in it then lose theirs.
   - It went to l4, over the whole first row. If page's entry is `:nearest`, it does so on every visit. A program that gives every group its rectangle would meet this.
2. **While the focus is nowhere, removing a list's rows takes minutes,** as disabling them does in the last review's bug. Add a group with 100,000 items and nothing else, and open a trap on it. Disable each row from the bottom up, and then remove each from the bottom up.
   - It should take about a second. With the focus on an item beside the group, and no trap, the same calls took 0.7 s. That covers the scan of the siblings that README.md warns of.
   - I stopped it after 200 s. With 20,000 rows it took 3.8 s, against 0.05 s.

### For the owner to decide
Each of these follows README.md or NOTES.md, but could hurt a user. In 4 and 5, the item menu comes before the group page, which holds search, the group list with r1 to r5, and done. The focus is on r3.

1. **A menu that wraps gets stuck between the ends of its sections.** A group with Wrap at its lower edge holds two groups, with m1 to m3 and m4 to m6 in one column. Holding Down from m1 gives m2, m3, m4, m5, m6, and then m3, m6, m3, m6 for ever, since each section resumes where it was left. Giving the sections `entry: :nearest` avoids it, but README.md doesn't say so.
2. **Right changes rows if staggered boxes share a border,** as they often do in a terminal. Q, W, E and R are 5 by 3, at y 0 and x 0, 4, 8 and 12. A, S, D and F are the same size, at y 2 and x 2, 6, 10 and 14. Right from Q gives A, W, S, E, and not W, E, R. One shared line puts the other row in line, and a deeper overlap counts as nearer. With boxes of 4 by 2, it keeps to the row.
3. **A button on a card can be out of the arrows' reach.** In a grid of nine cards, each has a small child item within its own rectangle. No arrow from any card lands on any button, and a television has no Tab.
4. **A dialog that's put inside a group wipes out my place there.** Focus menu, add a dialog inside list, open its trap and remove it. Focus list, and the focus is on r1, though I left it on r3.
5. **Greying out a page item by item loses my place.** Open a dialog's trap, disable each item of page, remove r3, enable the others and remove the dialog. The focus is on done. Rule 8 in NOTES.md promises a place beside my row "whether or not the page was greyed out", but that only holds if it's a group around the row that's disabled.
