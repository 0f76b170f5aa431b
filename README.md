# The Wafer Robot’s Next Move

One robot arm carries wafers among chambers that each hold one. A careless move can leave every
wafer waiting on another, so before each transfer the robot looks for an order in which all the
wafers inside could still finish. This page lets an automation engineer describe such a tool, step
through that look-ahead, and overrule it. It gives a move list, with each chamber's working and
blocked time.

## Start it

The page runs in the browser, with no server. It's written in Stet, whose pages are experimental,
and needs Node 22.15 or later to build. Run this, and open the address that it prints:

    stet run --watch

## An example

1. A first visit opens the tool Two products at move 5, the first at which a move is refused. "The
   whole run" shows a run time of 540 s and 9 refusals.
2. Cool is empty, but W2 may not go there. Choose **See W2’s trial**, and **Step** through each
   guess and dead end to see why. Then choose **Close trial**.
3. Choose **Force W2**, and then **Keep forcing**. The run now has 8 moves and 7 refusals, and reads:

       The run ends in deadlock: W1 waits for W3, which waits for W1.
       Times stop at 120 s. Still holding a wafer: Etch, Deposit, Anneal, Cool.

4. Choose **Take back move 5**. The run has 540 s and 9 refusals again.

You can play, step or rewind by the buttons, the arrow keys, the timeline or the move list, and
choose another allowed move to try to beat the robot's time. **Open a tool** has more examples, and
**Edit the tool** lets you describe your own. **Download CSV** gives the moves and the chambers' times.

## What's proved, and what's only tested

Every rule under "Rules that must always hold" is proved, for every tool and for every run that the
page can make. The proofs are about the moves, verdicts and times that are worked out, and they stop
here:

- Planning, the look-ahead, moves by hand and keeping them at a save are proved to end without a
  crash, unless memory or stack runs out. The other figures and verdicts are proved right whenever
  they're given, but a crash while they're worked out isn't ruled out.
- Nothing proves how long planning takes, or that a tool reaches the browser's storage.
- Nothing proves that a button or the editor hands the right run, move or tool to the rules. That a
  move by hand is a possible one is checked on every call.

These are only tested:

- **A trial's steps.** Its answer is proved, but not its story. Generated trials are replayed, to see
  that each step follows from the last, and that each skipped guess is explained and would have failed.
- **Which finishing order is shown.** Generated runs check that a trial and its move's card give the
  same one, and that an unedited save or a restored plan doesn't change it.
- **Which move "Keep forcing" takes,** and which tool a save replaces.
- **All that the page shows and does,** including the circle of a deadlock, the move list's From, To
  and Finishing order columns, the counts, each wafer's time in the tool, the editor, names, storage
  and the CSV. Captions, right-to-left names and the timeline are measured in Chromium.
- **That large tools can be planned.** The tests open several and count the search's steps, but none
  holds the page to a number of seconds.

In case a claim shares a mistake with the code, tests also compare the verdicts, circles, times and
saves with separate, slow models.

## The rules

### Rules that must always hold

Each is followed by where its claims are, in site/src.

- A chamber never holds two wafers, in the run or in a trial, nor do their times in it overlap
  (`Layout`, `stays`).
- Wafers enter in the lot's order, even by force. Nothing else but a full chamber keeps an unfinished
  wafer from moving (`Layout`, `can_move`).
- Each wafer does its steps in exact order, each once and in a chamber that the step lists, and then
  goes to the unload port (`recipe_is_followed`, `route`).
- Every unforced move comes with a finishing order that works, and never leaves a circle (`Run`,
  `unforced_move_never_deadlocks`).
- A move that has room is refused, or marked as forced, just when no order would finish with any
  choice of chambers. Every other move that's wanted is allowed, or is held up by the wafer that's
  named (`look_ahead`, `Run`, `candidates`, `refusals`).
- The robot never forces a move. It takes the allowed one that can start soonest, and a tie goes to
  the earlier wafer, and then to the chamber that's listed first (`plan`).
- The robot finishes its lot when it's left alone, after an allowed move by hand, and when the first
  forced move is taken back (`plan`, `overrule`, `replan_from`).
- A move by hand changes no earlier move, and "Keep forcing" always closes a circle (`overrule`,
  `keep_forcing`).
- "Deadlock" is announced just when there's a circle. Every circle is found, and no wafer in one can
  ever move (`outlook_at`, `find_circles`, `circle_never_breaks`).
- It's "The lot is finished" just when every wafer is unloaded, and "No way to finish" just when
  there's no finishing order and no circle yet (`outlook_at`).
- A transfer takes the tool's one transfer time, and a step takes its recipe's. Each move begins as
  soon as the arm and its wafer are free (`Run`). Between moves, the clock is at the end of the last
  one, or at the run's end once nothing can move (`time_at`).
- A chamber is *working* for each step's time, and then *blocked* until the arm sets out for the wafer
  or the run ends. The rest, including transfers, is *empty* time. The three add up to the run time,
  and none is negative (`stays`, `usage_of`, report.stet).
- A blocked time counts as "or more" just when it includes a wafer that's never fetched, and the
  times are said to stop early just when the run doesn't finish (report.stet).
- A save keeps the old run's first moves, in order, through the last by hand, and stops sooner only at
  one that can't be kept. The robot plans the rest. A kept move is marked as by hand just when it was
  before, or the robot wouldn't now choose it (`keep_moves`).
- A save forces no move that wasn't forced, so a run with none still finishes after any edit
  (`keep_moves`). With no edit, it keeps every move, time and mark (`unedited_save_changes_nothing`).
- Restoring the robot's plan gives the same moves and times as opening the tool afresh
  (`restoring_gives_the_plan`).
- Saving takes no tool off your list but the one that's being edited, and undoing a deletion takes
  none off (saved_tools.stet).

### The tool

- A tool has up to 6 chambers, 4 recipes of 8 steps, and 25 wafers. Its arm has one blade, and
  nowhere to park a wafer.
- A step lists up to three different chambers, in order of preference, with one time for them all.
  Each is a separate move, and the robot never waits for a preferred one.
- A wafer's own chamber isn't full to it, since the arm lifts it out and puts it back.
- A *circle* is a group of wafers in which every chamber that any of them could use next holds another
  of the group, and which contains no smaller such group. So wafers that only queue behind one are left
  out. A circle with any choice is listed by its wafers' numbers.

### The look-ahead

- A finishing order is a list of moves, and is shown as the order in which the wafers leave. It may
  use any listed chamber, and the robot needn't choose the same when it gets there.
- A road is clear if each of its steps has a chamber that's empty or the wafer's own, and a trial
  takes the first such chamber.
- A step within one chamber makes no room, so a guess always takes a wafer to another, after any steps
  in its own. It's a dead end if every way out for some wafers is held by another of them.
- Each failure is blamed on a *trap*: wafers that can't all finish, wherever the others go. If the trap
  was there before a guess, the other guesses there are skipped.
- A known trap isn't searched again. Wafers with the same route count as alike, so a position may be
  "tried already" with two of them exchanged.

### Moves by hand

- After a forced move, each later one has to be forced too. "Keep forcing" takes the soonest, and
  breaks ties as the robot does.
- Such a run's times stop when its last chamber finishes working. The page and the CSV say when, and
  which chambers still hold a wafer. Both tables and the timeline's tips say "or more", where the CSV
  has a plain number. The picture says "blocked for good" of a blocked chamber in a circle.
- Changing or taking back a move drops those after it. Moves by hand aren't stored, so all of them go
  without a question when you reload or leave, open any tool, delete one or undo that, or restore the
  robot's plan.

### Editing and saving

- In the editor, "or…" gives a step another chamber, and picking one that it lists already swaps the
  two. A removed chamber comes off every step, and a step goes only when it has none left.
- You're asked before a changed form is lost, though a phone's browser may not ask at a reload.
- A new name saves a new tool. Moves by hand are kept then too, and for a copy of an example.
- A kept move takes the same wafer to the same place, and is timed afresh. A forced one that's now
  allowed becomes a plain move by hand. Once a save has marked a move as by hand, it counts as yours.
- A move can't be kept if its wafer or chamber is gone, if its place isn't next in its recipe, or if it
  wasn't forced and is now refused. The edit is saved either way.
- A wafer goes by its number, so if W1 is removed, its moves go to the new W1 for as long as they fit.
  A chamber stays the same one if it's renamed or another is removed, and an added one is always new.
- In the notice "Moves kept: 3 of 4.", 4 is the last move by hand. With none, there's no notice.

### Names

- Capitals, repeated spaces and invisible characters don't tell two names apart, and a name of nothing
  else is no name. A Latin "A" and a Cyrillic "А" do differ. A chamber can't have a port's name.
- A saved tool whose names break those rules still opens, but they have to be changed before an edit
  is saved. Undoing a deletion adds a number to a name that another tool has.
- Names in a row stand from left to right, and each is spelled in its own direction. A character that
  would force a direction has no effect on the page.
- Names are saved as they were typed, less any spaces at the ends. The CSV has them so too, except that
  it puts an apostrophe before one that looks like a formula, such as `'=1+1`.

### The picture and the timeline

- A name of up to 12 Latin letters, digits, hyphens and spaces is whole and clear of its neighbors, in
  a window 375 pixels wide or more, unless the font is wider than DejaVu Sans Bold. A long caption is
  drawn smaller or on more lines.
- Each transfer has at least a pixel on the timeline, though neighbors may overlap. Where refusals'
  marks overlap, a click goes to the earliest, and "Next refusal" reaches the rest.

### Storage

- Tools are saved in the browser's local storage, under "wafer-tools". A visit opens the tool that was
  open last, or Two products if that can't be read. Any tool opens at its first refusal.
- If storage is full, an edited tool still opens. A notice says that it couldn't be saved, and the edit
  is gone at the next reload.
- If the page stops partway through opening a tool, the next visit opens Two products and says so once.
  The tool stays on your list. A second tab that's opened meanwhile says the same. An opening is marked
  under "wafer-opening", where the page keeps room, unless storage was full before it could.
- A saved tool is damaged if it can't be read, breaks the limits or lists a chamber twice in a step.
  The others are still listed, and a visit says how many couldn't be read. The tool that was open last
  is a copy, so damage to it alone isn't counted.
- The next change to what's saved puts damaged text aside, and the notice then stops. It goes in the
  `unread` list under "wafer-tools", or under "wafer-tools.unread" (then ".unread.2" and so on) if it
  wasn't a JSON object at all.

## How long it takes

The search is never cut short, and the page doesn't respond while it plans. In Chromium, most tools
with a full lot open in under a second, though some made of banks of identical chambers take two or
three. **The slowest known has taken from 3.5 to 7.5 seconds** on one machine, and longer when that
was busy. There may be slower tools. Saving, reloading, moving by hand and restoring the plan each
take about as long as opening, and a trial takes less. Now and then, reloading a slow tool has taken
three times as long.

## The code

    stet prove
    stet test --scripts              # needs Chromium, and Python for the scripts in test/
    slow/slowest_tool.sh             # checks and times the slowest tool, as it's committed
    slow/compare_speed.py OLD NEW    # fails if the commit NEW makes a large tool slower to use
    stet release                     # writes the site to site/dist

| In site/src | What it has |
|-|-|
| rules/tool, layout, run, usage, outlook | A tool, where its wafers are, and a run's moves, times and ending |
| rules/trial, trap, memory, circle, finishing | The look-ahead |
| rules/queue, verdict | The moves that are wanted at a turn, and what's said of each |
| rules/planner, by_hand, keeping, planner_spec | The robot's moves, yours, what a save keeps, and the terms of their claims |
| rules/proofs/ | Lemmas |
| draft, saved_tools, names | The editor's checks, the list of tools, and how names are compared and drawn |
| examples, narration, report, words | The examples, and the page's wording and output |
| session, shelf, opening, commands | The open run, storage, an opening's whole life, and the keys |
| picture/, views/ | The picture's geometry, and the markup with its styles |

Tests stand beside their code. They build tools with rules/samples.tests and rules/large_samples.tests,
and drive the page with page_steps.tests and page_reading.tests. The scripts in test/ drive the built
site, for what a page test can't do or see.

Of Stet's parts, the page uses the look, data_table, sortable, icons, dialog, menus, toasts, tooltips
and shortcuts. It leaves out tree_view, because a folded branch would hide a trial's steps; zoomable
and panes, because the picture always fits; tabs, because the panels are meant to be seen together;
and combobox, because a plain select suits six chambers and lets a step's choices be reordered.
