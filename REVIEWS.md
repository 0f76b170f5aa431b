# Reviews

## 2027-01-08, of commit 32a53be

One bug was found, and it's about speed. No wrong verdict, move or time was found.

### What was tried

All of it was on the built page, in Chromium.

- 183 random tools of up to 7 wafers, with 816 moves by hand and 788 saves from the editor, of which
  124 dropped moves. The move list, chamber times, totals, verdicts, circles, "Moves kept" and a sample
  of the CSVs all agreed with a separate model, written for this review from README.md's rules.
- Double clicks, dragging steps and wafers, keys while the editor is open, sorting the move list, and
  saving on a phone's screen.
- Names like formulas, markup or an example's. Undo behind the editor, and two tabs that edit one tool.
- Storage that's full, cut short, or has one name twice.
- A search for slow tools among plain ones, made of banks of identical chambers.

### Bugs

**1. A plain tool with two banks of chambers freezes the page for a minute and a half, again and again.**

*Input.* In the editor, make six chambers, A to F, with a transfer of 5 s and every step 20 s.

- Recipe P: seven steps in "A or B or C", and then one in "D or E or F".
- Recipe Q: seven steps in "D or E or F", and then one in "A or B or C".
- The lot: 25 wafers, P, Q, P, Q and so on.

*The right answer* is the plan within seconds: 225 moves, a run time of 1,125 s and 124 refusals. The
review's model, in plain Python, gets those figures in 5 s. README.md owned up to minutes only for an
irregular tool that was bred to be slow, and gave "about a second" for its tool with two banks. An
engineer could well type this one in: several layers in one bank, and a last step in the other.

*What the page did.* It gave those figures, but didn't respond meanwhile, and offered no way to stop.

| Doing this | Froze the page for |
|-|-|
| "Save and plan" | 95 s |
| Reloading, which opens the same tool again | 83 s, and 108 s in another try |
| "Move W1 to B instead", as move 1 | 82 s |
| Saving after that, with no edit | 83 s |
| "Save and plan", with only the first 6 wafers | 33 s |
| "Save and plan", with five steps in place of each seven | 12 s |

The trial of W6 to F, at move 6, has 1,697,511 steps, and the page held 1.4 GB with it open. The times
are from a machine with four cores, with up to two other browsers at work.

### For the owner to decide

README.md names each of these gaps, and each could hurt a user.

- **Should planning have a limit, or a way to stop it?** The tool in slow/slowest_tool.sh took 213 s to
  open. Since the last tool opens at each reload, that wait comes before another can be chosen.
- **Should the page help to get damaged tools back?** With the last 30 characters cut off the stored
  text, both saved tools were gone from the menu, though their own text was whole. The page warned, and
  kept the text, but only the browser's developer tools can reach it.
- **Should a save warn before it drops moves, or have an Undo?** In Two products, move W2 by hand as
  move 11, remove W1 and save. "Moves kept: 0 of 11." comes only once the moves are gone. That's as the
  ticket asks.

## 2027-01-08, a second review, of commit d52a11c

One small bug was found, in how moves are written. No wrong verdict or time, and no lost tool, was
found. The first review's bug is still there: its tool took 68 s to open.

### What was tried

All of it was on the built page, in Chromium, and it was chosen to be what the first review left out.

- The picture, the trials and the timeline, in 139 random tools of up to 25 wafers, at a desktop's
  width and a phone's. At 1,946 turns, 39 of them in deadlock, each wafer's place, each chamber's
  caption and the arrows agreed with a separate model. So did 1,455 trials, replayed from their
  captions for up to 60 steps each, 587 clicks on the timeline, and each wafer's time in the tool.
- About 4,300 random clicks, keys and pauses, with the arm left playing. Nothing panicked.
- The editor's fields by keyboard, removing a chamber in the middle of Japanese input, and odd numbers.
  Names that are invisible, differ only in spaces or accents, or are written right to left.
- Forty saved tools, six deletions undone in a row, and closing the tab during a slow save.
- The longest times that the limits allow, dark mode, and the move list's print style.
- Stepping to the end of the trial with 1,697,511 steps. Two short searches found no longer one.

### Bugs

**1. With chambers named in Hebrew or Arabic, a move is shown going the wrong way.**

*Input.* Open Head-on, and in the editor rename its chambers as below. Choose "Save and plan".

| Chamber | New name |
|-|-|
| Coat | ציפוי |
| Bake | אפייה |
| Cool | קירור |

*The right answer* is that each arrow points from where the wafer is to where it goes, as it does
before the renaming. The editor accepts these names, and each wafer follows its recipe in exact order.

*What the page did.* The names on either side of an arrow changed places, and the arrow still pointed
right. This is what's on the screen from left to right, with the English names put back:

| Where | Should show | Showed |
|-|-|-|
| W1's card, at move 2 | Coat → Bake | Bake → Coat |
| The heading of that move's trial | Trial of W1: Coat → Bake | Trial of W1: Bake → Coat |
| Step 2 of W1's trial, at move 1 | Bake → Cool → Unload port | Cool → Bake → Unload port |

The last is wrong whichever way it's read, since W1 leaves from Cool. Arabic names turned the card
round too. The picture and the move list were right. The page's text is in the right order, so the
fault shows only in a screenshot, or in where the words are drawn.

### For the owner to decide

- **Should the page start without the last tool, if that one didn't finish opening?** README.md says
  that planning may run out of memory. With Chromium's heap cut to 369 MB, to stand for a small device,
  saving the first review's tool with 6 wafers crashed the tab. So did both later visits, within 3 s,
  so the other saved tool couldn't be reached. With the usual 4.4 GB nothing crashed, and the longest
  trial held about 500 MB. No real phone was tried.

### Noticed, and not counted as bugs

- With Gate's second step at 3,600 s in Two products, four of the timeline's refusal marks lie under
  others, so a click on one goes to a later refusal.
- "Etch A" and the same name with two spaces are accepted as two chambers, and so is a name that's only
  a zero-width space.
- With steps and transfers of 3,600 s, the totals run 24 pixels past a screen that's 375 wide.
