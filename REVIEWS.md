# Reviews

## 2027-01-06, at a3e850d
I found no wrong answer, and one case of minutes of needless work.

I tried these from a separate program that imports the package:
- 1,000 random sessions of 1,500 calls on 20 ids, each replayed with Int, optional, text, list and tuple ids, and with the screen stretched and shifted to near Int's limits. The answers were the same, and the focus was always valid.
- Empty and odd text as ids, the largest and the smallest rectangles, and tied rectangles and tab positions.
- Starts that are moved out, name their own group or lie the wrong way, and starts together with traps and memories.
- Rows that are deleted, moved or rebuilt behind one dialog or two.
- Disabling, enabling and reordering every row of a long list.

### Bugs
1. **While the focus is nowhere, disabling a list's rows takes minutes.** Add a group with 100,000 items, each with `is_enabled: false`, and nothing else. Call `set_enabled(id, false)` on each, as a filter that still matches nothing would.
   - It should take milliseconds, since nothing changes and the focus never moves. SPEC.md lets a move scan the tree, and README.md, which gives times for this size, names no such cost for `set_enabled`. With one enabled item beside the group, the same calls took 10 ms.
   - It took 373 s. With 20,000 rows it took 11 s, and with 5,000, 0.5 s.

### For the owner to decide
Each of these follows README.md or NOTES.md, but could hurt a user. In 1 to 6, the group page holds search, the group list with r1 to r5, and done. The focus is on r3. The group dialog has the start keep, and holds delete and then keep.

1. **A dialog can open on Delete in spite of its start.** That's what starts were meant to prevent. If the focus is nowhere as the dialog is filled, delete takes it, and opening the trap leaves it there. It happens in an empty manager, when the page is disabled first, and when the dialog is enabled after its trap opens. It also happens when one dialog is removed over a greyed-out page and the next is then added.
2. **A dialog that's kept reopens on the last answer.** Choose delete, close the trap and disable the dialog. Enable it, set its start again and open the trap, and the focus is on delete. No call clears a group's memory, short of removing the group.
3. **Reloading the list behind a dialog loses my place.** Open the trap, remove r3, and rebuild the list with r1, r2, r4 and r5. Remove the dialog, and the focus is on done. Removing all five rows and adding the four back does the same. Rule 8 in NOTES.md, read alone, promises r4.
4. **So does closing a trap under the dialog.** Focus search, open a trap on page, focus r3 and open the dialog's trap. Remove r3, close page's trap and remove the dialog. The focus is on search. Rule 8 doesn't name this exception either.
5. **So does moving my row to a disabled group, such as a trash can.** With no dialog, the focus goes to r4. Behind a dialog, it comes back on done, which is beside the trash can.
6. **The closed dialog can be my row's neighbor.** Put the dialog at the end of list, and open its trap from r5. Remove r5 and close the trap without removing the dialog. The focus goes from keep to delete, and not to r4.
7. **Disabling a long list from the top down is slow if it holds the focus,** since each call moves the focus on. For 100,000 rows it took 247 s, against 20 ms from the bottom up. README.md only warns of this for removing.

The two open questions in NOTES.md behave as it says.
