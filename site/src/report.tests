import ./rules/planner { overrule, plan }
import ./rules/samples { hop_to, tool_of }
import ./rules/tool { Tool }

test "the spreadsheet has every move, and every chamber's totals" {
  tool = Tool { ..tool_of(["AB", "CB"]), chambers: ["A", "B", "C"] }
  expect spreadsheet(plan(tool)).replace("\r", "").trim() == """
    \u{feff}Move,Start (s),Wafer,From,To,Working (s),Blocked (s),Finishing order
    1,0,W1,Load port,A,10,0,W1
    2,2,W2,Load port,C,10,12,"W1, W2"
    3,12,W1,A,B,10,0,"W1, W2"
    4,24,W1,B,Unload port,,,W2
    5,26,W2,C,B,10,0,W2
    6,38,W2,B,Unload port,,,Tool empty
    ,
    Chamber,Visits,Working (s),Blocked (s),Empty (s)
    A,1,10,0,30
    B,2,20,0,20
    C,1,10,12,18
    ,
    Every wafer finishes.
    """
}

test "a report of a deadlock names its circle" {
  var run = plan(tool_of(["AB", "BA"]))
  overrule(edit run, 1, hop_to(1, 'B'))
  expect ending(run) == "The run ends in deadlock: W1 waits for W2, which waits for W1."
  expect move_rows(run)[1].basis == "None: forced"
}

test "a report of a doomed run announces neither a finish nor a deadlock" {
  var run = plan(tool_of(["ABC", "CBA"]))
  overrule(edit run, 1, hop_to(1, 'C'))
  expect ending(run) == "The run stops after a forced move, with no way to finish."
}
