# The Wafer Robot’s Next Move

One robot arm carries wafers among chambers that each hold one. A careless move can leave every
wafer waiting on another, so before each transfer the robot looks for an order in which all the
wafers inside could still finish. This page shows that look-ahead, and lets you overrule it.

It runs in the browser, with no server. It's written in Stet, whose pages are experimental.

    stet run --watch    # serves the page, and needs Node 22.15 or later
    stet test           # some of the tests need Chromium
    stet prove
    stet release        # writes the site to site/dist

## Using it

The page opens at the first move that the robot refuses.

- **See a trial** to step through the search on a blueprint: each guess, dead end and way out.
- **Force** a refused move, keep forcing until the circle closes, and take it back. Or choose
  another allowed move, and try to beat the robot's time.
- **Play, step or rewind** by the buttons, the arrow keys, the timeline or the move list.
- **Edit the tool** to describe your own, with up to 6 chambers, 4 recipes of 8 steps, and 25
  wafers. Tools are saved in the browser. Moves that you make by hand aren't.
- **Download CSV** gives the move list, and each chamber's working and blocked time.

## The model

The brief leaves these open, so they were decided here.

- The arm has one blade and nowhere to park a wafer. Every transfer takes the same time.
- Wafers enter in the lot's order. The robot takes the allowed move that can start soonest, and a tie
  goes to the earlier wafer. That's safe, but not always fastest.
- If a recipe has a chamber twice running, the arm lifts the wafer out and puts it back.
- A chamber is *working* for its step's time, and then *blocked* until the arm sets out to fetch the
  wafer. The rest, including transfers, is *empty* time.
- A finishing order is a list of moves. The page shows it as the order in which the wafers leave.
- After a forced move nothing has a finishing order, so each later move has to be forced too. The
  totals of such a run stop when its last chamber finishes working.

## The rules, and what's proved

The rules are in site/src/rules, which has no state or views. These are proved for every tool and
every run, whether or not it has forced moves.

| Rule | Where |
|-|-|
| A chamber never holds two wafers, in the run or in a trial. | `Layout`, in layout.stet |
| Each wafer is carried to its recipe's chambers in exact order, and then to the unload port. | `recipe_is_followed`, in run.stet |
| Every unforced move comes with an order of possible moves that empties the tool. The search isn't trusted for this: its answer is checked on every call, by a check that's proved. | `Run`, and finishing.stet |
| The robot never forces a move, and an unforced move never leaves a circle of waiting wafers. | planner.stet and run.stet |
| A turn is judged a deadlock only with a circle of wafers, each of which needs the next one's chamber. Drawing that circle is only tested. | outlook.stet and circle.stet |
| No wafer in such a circle can ever move. | `circle_never_breaks` |
| Transfers never overlap, and none begins before its wafer's recorded finishing time. That those times come from the recipe is only tested. | `Run` |

The proofs don't say that the code never panics. These are only tested:

- **A move is refused only if no order would finish.** The search is compared with one that tries
  every move, on thousands of small tools.
- **Left alone, the robot finishes every lot,** and forcing on from a refusal ends in a circle that's
  found. Both are tried on generated tools.
- **Working and blocked times** are compared with a second-by-second stopwatch.
- **All that the page shows and does,** including the trial's story, the editor, saving and the CSV.
  Page tests read back the picture, the timeline and the tables.

## The code

| In site/src | What it has |
|-|-|
| rules/ | Tools, layouts, the look-ahead, the run and its times |
| picture/ | The geometry and motion of the picture, as plain functions |
| draft, examples, narration, report, words | The editor's checks, the sample tools and the page's wording |
| session, shelf, commands | The run that's open, the saved tools and the keys |
| views/ | The markup, with its styles and page tests |

Of Stet's parts, the page uses the look, data_table, sortable, icons, dialog, menus, toasts, tooltips
and shortcuts. It leaves out tree_view, because a trial is read in order and a folded branch would
hide steps; zoomable and panes, because the picture always fits beside the look-ahead; tabs, because
the panels are meant to be seen together; and combobox, because a plain select suits six chambers.
