# Reviews

## 2027-01-08, of commit 32a53be

One bug was found, and it's about speed. No wrong verdict, move or time was found.

### What was tried

All of it was on the built page, in Chromium.

- 183 random tools of up to 7 wafers, with 816 moves by hand and 788 saves from the editor, of which
  124 dropped moves. The move list, chamber times, totals, verdicts, circles, "Moves kept" and a sample
  of the CSVs all agreed with a separate model, written for this review from README.md's rules.
- Double clicks, dragging steps and wafers, keys while the editor is open, sorting the move list, and
  saving on a phone's screen.
- Names like formulas, markup or an example's. Undo behind the editor, and two tabs that edit one tool.
- Storage that's full, cut short, or has one name twice.
- A search for slow tools among plain ones, made of banks of identical chambers.

### Bugs

**1. A plain tool with two banks of chambers freezes the page for a minute and a half, again and again.**

*Input.* In the editor, make six chambers, A to F, with a transfer of 5 s and every step 20 s.

- Recipe P: seven steps in "A or B or C", and then one in "D or E or F".
- Recipe Q: seven steps in "D or E or F", and then one in "A or B or C".
- The lot: 25 wafers, P, Q, P, Q and so on.

*The right answer* is the plan within seconds: 225 moves, a run time of 1,125 s and 124 refusals. The
review's model, in plain Python, gets those figures in 5 s. README.md owned up to minutes only for an
irregular tool that was bred to be slow, and gave "about a second" for its tool with two banks. An
engineer could well type this one in: several layers in one bank, and a last step in the other.

*What the page did.* It gave those figures, but didn't respond meanwhile, and offered no way to stop.

| Doing this | Froze the page for |
|-|-|
| "Save and plan" | 95 s |
| Reloading, which opens the same tool again | 83 s, and 108 s in another try |
| "Move W1 to B instead", as move 1 | 82 s |
| Saving after that, with no edit | 83 s |
| "Save and plan", with only the first 6 wafers | 33 s |
| "Save and plan", with five steps in place of each seven | 12 s |

The trial of W6 to F, at move 6, has 1,697,511 steps, and the page held 1.4 GB with it open. The times
are from a machine with four cores, with up to two other browsers at work.

### For the owner to decide

README.md names each of these gaps, and each could hurt a user.

- **Should planning have a limit, or a way to stop it?** The tool in slow/slowest_tool.sh took 213 s to
  open. Since the last tool opens at each reload, that wait comes before another can be chosen.
- **Should the page help to get damaged tools back?** With the last 30 characters cut off the stored
  text, both saved tools were gone from the menu, though their own text was whole. The page warned, and
  kept the text, but only the browser's developer tools can reach it.
- **Should a save warn before it drops moves, or have an Undo?** In Two products, move W2 by hand as
  move 11, remove W1 and save. "Moves kept: 0 of 11." comes only once the moves are gone. That's as the
  ticket asks.
