# The Wafer Robot’s Next Move

One robot arm carries wafers among chambers that each hold one. A careless move can leave every
wafer waiting on another, so before each transfer the robot looks for an order in which all the
wafers inside could still finish. This page shows that look-ahead, and lets you overrule it.

It runs in the browser, with no server. It's written in Stet, whose pages are experimental.

    stet run --watch    # serves the page, and needs Node 22.15 or later
    stet test           # some of the tests need Chromium, and --scripts needs Python too
    stet prove
    stet release        # writes the site to site/dist

## Using it

The page opens at the first move that the robot refuses.

- **See a trial** to step through the search on a blueprint: each guess, dead end and way out.
  It says why wherever it skips a guess: see "What a trial skips".
- **Force** a refused move, keep forcing until the circle closes, and take it back. Or choose
  another allowed move, and try to beat the robot's time.
- **Saving an edit keeps your moves by hand,** so you can see whether your order still wins. A
  notice says how many moves were kept. The rules are under "What a save keeps".
- **Moves by hand aren't stored,** and are dropped without a question. All of them go when you reload
  or leave the page, open a tool (even the one that's open), delete one or undo that, or restore the
  robot's plan. Changing or taking back a move drops those that came after it.
- **Play, step or rewind** by the buttons, the arrow keys, the timeline or the move list. On the
  timeline each transfer has at least a pixel, though neighbors may overlap. Where refusals' marks
  overlap, a click goes to the earliest under the pointer, and "Next refusal" reaches the rest.
- **Edit the tool** to describe your own, with up to 6 chambers, 4 recipes of 8 steps, and 25
  wafers. Tools are saved in the browser. A new name saves a new tool. You're asked before a changed
  form is lost, though a phone's browser may not ask at a reload.
- **Give a step a choice** of chambers with "or…" in the editor. Picking one that the step lists
  already swaps the two. Removing a chamber takes it off every step's list, and a step goes only
  when its list is empty. Twin etch is an example.
- **Download CSV** gives the move list, and each chamber's working and blocked time.

### Names

Capitals, repeated spaces and invisible characters don't tell two names apart, whether of chambers,
recipes or tools, and a name of nothing else is no name. Look-alike letters of different alphabets do
differ, so a Latin "A" and a Cyrillic "А" are two names. A chamber can't have a port's name.

A tool that was saved with names which are now refused still opens, but they have to be changed before
an edit is saved. If it shares its name with another tool, undoing its deletion adds a number.

Names in a row stand from left to right, whatever their alphabets, and each is spelled in its own
direction. A character that would force a direction has no effect on the page. The CSV and the saved
tools have names just as they were typed, less any spaces at the ends.

In the picture, a name of up to 12 Latin letters, digits, hyphens and spaces is whole and clear of
its neighbors, in a window 375 pixels wide or more. A long caption is drawn smaller or on more lines.

### When a tool doesn't open

If the page is closed or crashes partway through opening a tool, the next visit opens Two products and
says once that the tool didn't finish opening. It stays on your list. A second tab that's opened while
the first is still at work says the same. The page marks an opening under the key "wafer-opening", and
keeps room there in case storage fills up. If storage was full before it could, no opening is marked.

If a saved tool is damaged, the others are still listed, and the page says as it opens how many
couldn't be read. The tool that was open last opens if it's readable, and otherwise Two products.
That's kept as a copy, so damage to it alone isn't counted. The next change to what's saved puts the
damaged text aside, and the notice then stops. The text is in the browser's local storage, in the
`unread` list under the key "wafer-tools". If it wasn't a JSON object at all, it's under
"wafer-tools.unread", or ".unread.2" and so on.

### How long it takes

The search is never cut short, and the page doesn't respond while a tool is being planned.

| A tool with 6 chambers and 25 wafers | Opens in Chromium in |
|-|-|
| Two banks: two recipes, each with seven steps in its own bank and then one in the other's | under a second |
| One whose wafers wander among four chambers, while others are trapped in the last two | under a second |
| The slowest known that's made only of banks of identical chambers | two to three seconds |
| **The slowest known** | **five to eight seconds** |

Saving, reloading, moving by hand and restoring the robot's plan each take about as long as opening,
and opening a trial takes less. Now and then a reload of the last two took nearly three times as long.

Those two were bred by a search for tools that this look-ahead finds hard. It was still finding worse
ones, so they aren't a limit. The slowest has these recipes, where [BA] is "B or A":

    [EFD][CDE][EFD][CDE][CDE]F[BA][CF]      [BA][ABF][AFB][BAF][BFA][AB]F[CDE]
    [EDF][CED][ECF][CEF][EDC]F[BA]D         E[BA][FBD][CDE]E[EDC][CDE][CFA]

Its longest trial has 290,612 steps. slow/slowest_tool.sh has its times and its lot, and times it. In
the model that bred it, none of 40,000 random tools made of banks needed a fortieth of its work.

## The model

The brief leaves these open, so they were decided here.

- The arm has one blade and nowhere to park a wafer. Every transfer takes the same time.
- Wafers enter in the lot's order, which not even a forced move can change.
- A step lists one, two or three different chambers, in order of preference, and has one time for
  them all. Each chamber of a wafer's next step is a separate move: allowed, refused or full.
- The robot takes the allowed move that can start soonest. A tie goes to the earlier wafer, and then
  to the chamber that the step lists first. It never waits for a preferred chamber. That's safe, but
  not always fastest. "Keep forcing" breaks ties in the same way.
- A wafer's own chamber isn't full to it: the arm lifts it out and puts it back.
- The look-ahead may use any listed chamber at every later step. The robot needn't make the same
  choices when it gets there. A road is clear if each of its steps has a chamber that's empty or the
  wafer's own, and a trial takes the first such.
- A *circle* is a group of wafers in which every chamber that any of them could use next holds
  another of the group, and which contains no smaller such group. Wafers that only queue behind one
  are left out. A circle with any choice is listed by its wafers' numbers.
- A chamber is *working* for its step's time, and then *blocked* until the arm sets out to fetch the
  wafer. The rest, including transfers, is *empty* time.
- A finishing order is a list of moves. The page shows it as the order in which the wafers leave.
- After a forced move nothing has a finishing order, so each later move has to be forced too. The
  totals of such a run stop when its last chamber finishes working. The page and the CSV say when
  that is, and which chambers still hold a wafer.
- A blocked time that includes a stay which the run never ends is marked "or more", in both tables
  and in the timeline's tips. In the CSV it's a plain number. The picture shows one instant, so it
  has no such mark, but a blocked chamber whose wafer is in a circle says "blocked for good".

### What a trial skips

No shortcut changes a verdict, and the trial gives its reason at each.

- **A step within one chamber makes no room,** so it's never a guess by itself. A guess takes a wafer to
  another chamber, after any steps that it first does in its own. It's a dead end if every way out for
  some wafers is held by another of them, however long they stay.
- **Each failure is blamed on a *trap*:** some wafers that can't all finish, wherever the others go.
  Once the trap is known to have been there before a guess, the other guesses there are skipped.
- **A trap that has been found isn't searched again,** however the others stand. Wafers with the same
  route count as alike, so a position may be "tried already" with two of them exchanged.

### What a save keeps

"Save and plan" keeps the run up to and including the last move by hand, also under a new name or for
an example's copy. Each kept move takes the same wafer to the same place, in the same order, and its
times are worked out afresh. The robot plans the rest.

- A wafer goes by its number. A chamber is still the same one if it's renamed or another is removed.
- A move that can't be kept is dropped with all that follow it, and the edit is saved either way.
  That's a move whose wafer or chamber is gone, or whose place isn't next in its wafer's recipe, or,
  as below, an unforced one that's now refused.
- A forced move is kept like any other. If the look-ahead now allows it, it's a plain move by hand.
- A kept move is marked as by hand if it was before, or if the robot wouldn't now choose it.
- In "Moves kept: 3 of 4.", the second number is that of the last move by hand. If there was none,
  there's no notice.

These must always hold:

- Saving a tool with no edit changes no move and no time.
- The kept moves are the old run's first moves, in order, with none skipped.
- "Restore the robot's plan" gives the same run as opening the edited tool afresh.

The ticket leaves these open, so they were decided here.

- **A move that wasn't forced, and that the look-ahead now refuses, can't be kept.** An unforced move
  needs a finishing order, and only you may force one. So a run that finished still does after a save.
  The other reading is to keep it as a forced move, which would show a deadlock that you never chose.
- Removing a wafer renumbers those behind it, and the moves stay with the numbers. So if W1 is removed,
  its moves go to the new W1 for as long as they fit, and it's the last number that has no wafer.
- A chamber that's added is a new one, even with the name and position of one that was removed.
- Once a save has marked a move as by hand, later saves treat it as one of your own.

## The rules, and what's proved

These rules are proved for every tool, and for every run that the page can make, with or without
forced moves. The proofs are about the moves and times that are worked out. How the page shows them is
only tested.

| Rule | Where, in site/src |
|-|-|
| A chamber never holds two wafers, in the run or in a trial. Nor do two wafers' times in it overlap. | `Layout`, `stays` |
| Wafers enter in the lot's order, even by force. Nothing else but a full chamber keeps an unfinished wafer from moving. | `Layout`, `can_move` |
| Each wafer does its steps in exact order, each once and in a chamber that the step lists, and then goes to the unload port. | `recipe_is_followed`, `route` |
| Every unforced move comes with a finishing order that works, and never leaves a circle. | `Run`, `unforced_move_never_deadlocks` |
| A move that has room is refused, or marked as forced, just when no order would finish, with any choice of chambers. | `look_ahead`, `Run`, `order_shows_can_finish` |
| Each move that a wafer is waiting to make gets a true verdict: allowed, refused, or held up by the wafer that's named. | `candidates`, `refusals` |
| The robot never forces a move. It takes the allowed one that can start soonest, and a tie goes to the earlier wafer, and then to the chamber that's listed first. | `plan`, `is_robots_from` |
| The robot finishes its lot: left alone, after an allowed move by hand, and when the first forced move is taken back. | `plan`, `overrule`, `replan_from` |
| A move by hand changes no earlier move, and is forced just when the look-ahead refuses it. "Keep forcing" always closes a circle. | `overrule`, `keep_forcing` |
| A save keeps the old run's first moves, in order, through the last by hand. It stops sooner only at a move that can't be kept. The robot plans the rest. | `keep_moves` |
| A kept move is marked as by hand just when it was before, or the robot wouldn't now choose it. | `keep_moves` |
| A save forces no move that wasn't forced, so a run with no forced move still finishes after any edit. | `keep_moves` |
| A save with no edit, under any name, keeps every move, time and mark. | `unedited_save_changes_nothing`, `is_planned` |
| Restoring the robot's plan gives the same moves and times as opening the tool afresh. | `restoring_gives_the_plan`, `replan_from` |
| The verdict is "Deadlock" just when there's a circle. Every circle is found, without the wafers that only queue behind it. No wafer in a circle can ever move. | `outlook_at`, `find_circles`, `Circle`, `circle_never_breaks` |
| It's "The lot is finished" just when every wafer is unloaded, and "No way to finish" just when there's no finishing order and no circle yet. | `outlook_at` |
| A transfer takes the tool's transfer time, and a step takes its recipe's. Each move begins as soon as the arm and its wafer are free, and no sooner. | `Run` |
| A chamber works for each step's time, and is then blocked until the arm sets out for the wafer, or the run ends. Its working, blocked and empty times add up to the run time, and none is negative. | `stays`, `usage_of`, and the rows in report.stet |
| A blocked time counts as "or more" just when it includes a wafer that's never fetched. The report says that its times stop early just when the run doesn't finish. | `move_rows`, `chamber_rows`, `cut_off` |
| Between moves, the clock is at the end of the last move, or at the run's end once nothing can move. | `time_at` |
| Saving takes no tool off your list but the one that's being edited. Undoing a deletion takes none off. | saved_tools.stet |

### Where the proofs stop

- **Nothing proves how long planning takes,** and it can be seconds: see "How long it takes". The
  look-ahead, planning, moves by hand and keeping them at a save are proved to end without a crash,
  unless they run out of memory or stack. The other figures and verdicts are proved right whenever
  they're given, but nothing rules out a crash while they're worked out.
- **Nothing proves that a tool reaches the browser's storage.** If that's full, the editor still closes
  and the tool opens. A notice says that it couldn't be saved, and it's gone at the next reload.
- Nothing proves that a button hands the right run, move or tool to the rules. That a move by hand is a
  possible one is checked on every call.
- A saved tool is checked as it's read: its numbers are within the limits, and no step lists a chamber
  twice. Only the editor checks names.

### What's only tested

- **A trial's steps.** Its answer is proved, but not the story of how it got there. Generated trials
  are replayed, to see that each step follows from the last and that they add up to the answer.
  None skips a guess without saying why, each guess that's skipped would have failed, and the wafers
  that it calls trapped couldn't finish in a separate model.
- **That a trial ends in the order that its move's card gives.** The planner remembers traps from one
  look-ahead to the next, and a trial starts afresh. Their orders are compared on generated tools.
- **The move list's From, To and Finishing order columns,** with their marks "by hand" and "forced".
  Its wafers and times are proved.
- **Which move "Keep forcing" takes.** Generated runs check that it's the soonest, and the ties.
- **What the editor hands to a save.** That an untouched form gives back its tool, and which chamber
  is which after an edit, are tested on the draft and on the page, as is the notice.
- **That an unedited save and a restored plan show the same finishing orders.** Generated runs are
  changed by hand, edited and compared whole, and each save is compared with redoing its moves by hand.
- **Showing a deadlock's circle.** Page tests read it back from the list, the picture and the report.
- **Showing what's cut short.** A page test forces moves at random, and reads back each "or more",
  "blocked for good" and "Stopped at", and the sentence on where the times stop.
- **Which tool a save replaces, and when it's refused.** A page test edits, deletes and undoes at
  random while another tab saves, and checks what's stored after each step.
- **That a damaged tool hides or loses no other, and that its text is kept.** A page test mixes nine
  kinds of damage with good tools, and then opens, saves and deletes at random.
- **That captions fit the picture.** They're measured in Chromium, with one to six chambers and the
  widest names, up to three in a caption. Their room is worked out for DejaVu Sans Bold, so a still
  wider font could overflow. Cards and the editor are measured on a phone's screen too.
- **That a tool which doesn't open keeps you from no other.** A script stops the page in Chromium as it
  opens one from the menu, by a save, by Undo and at a visit, and then visits again.
- **That arrows and rows of names run from left to right.** A script measures where each letter is
  drawn, with Hebrew, Arabic and other awkward names, and compares the page with an English one.
- **Which names are refused.** Generated names are disguised with spaces and invisible characters.
- **That the timeline shows each transfer, and which mark a click takes.** A script reads its pixels
  and clicks its marks, in runs with very unlike times.
- **All else that the page shows and does,** including the names and wording, the order in which
  wafers are said to leave, each wafer's time in the tool, the counts, the editor and the CSV.
- **That the largest tools can be planned in a browser.** Page tests use the first two tools under "How
  long it takes", and the search's steps are counted for generated tools of banks. No test holds the
  page to a number of seconds. The slowest tool is run only by its script.

In case a claim shares a mistake with the code, the verdicts are also compared with a separate model,
with up to six wafers inside and eight steps each, with and without choices. The circles are compared
with a check of every group, and the times with a second-by-second stopwatch.

## The code

| In site/src | What it has |
|-|-|
| rules/ | Tools, layouts, the look-ahead and its traps, the run and its times, and what a save keeps |
| rules/proofs/ | Lemmas that the rules' proofs use |
| picture/ | The geometry, motion and captions of the picture, as plain functions |
| draft, saved_tools | The editor's checks, and how a tool joins those that are saved |
| examples, narration, report, words, direction | The sample tools, the page's wording, and how a name is drawn |
| session, shelf, opening, commands | The run that's open, the browser's storage, the mark of an opening, and the keys |
| views/ | The markup, with its styles and page tests |

The scripts in test/ drive the built site in Chromium, for what a page test can't do or see.

Of Stet's parts, the page uses the look, data_table, sortable, icons, dialog, menus, toasts, tooltips
and shortcuts. It leaves out tree_view, because a trial is read in order and a folded branch would
hide steps; zoomable and panes, because the picture always fits beside the look-ahead; tabs, because
the panels are meant to be seen together; and combobox, because a plain select suits six chambers,
and one for each of a step's choices lets their order be changed, which MultiSelect's chips don't.
