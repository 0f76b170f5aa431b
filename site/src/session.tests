// What becomes of the run when an edit is saved.
import test_tabs { BrowserTab, css, open_tab, wait }
import ./page_reading { chamber_times, figures, listed_moves, move_summary, tool_title }
import ./page_steps { click_all, delete_tool, open_from_menu, open_on }
import ./rules/large_samples { alternating_banks }

with test_tabs

fn open_my_plan() -> BrowserTab {
  tab = open_tab("/")
  click_all(tab, ["Go to move 11", "Move W2 instead"])
  tab
}

fn overrule_twin_etch(move: Int, button: Str) -> BrowserTab {
  tab = open_from_menu("Twin etch")
  click_all(tab, ["Go to move {move}", button])
  tab
}

fn set_step(tab: BrowserTab, step: Str, seconds: Str) {
  tab.click("Edit the tool")
  tab.type("Seconds for {step}", seconds)
}

// Gives the notice, if there is one, and dismisses it.
fn save(tab: BrowserTab) -> Text? {
  tab.click("Save and plan")
  expect not tab.is_visible("Describe the tool")
  notice = try tab.screen().lines().first_where(line => line.contains("Moves kept"))
  tab.click("Dismiss")
  wait(1s)
  notice.cut_text(" [Dismiss").0.trim()
}

// The numbers of the moves that say this of their finishing order.
fn moves_marked(tab: BrowserTab, mark: Str) -> List<Int> {
  var numbers = List<Int>()
  for turn, move in listed_moves(tab) {
    if move.order.contains(mark) { numbers.push(turn + 1) }
  }

  numbers
}

fn by_hand(tab: BrowserTab) -> List<Int> { moves_marked(tab, "(by hand)") }

test "saving with no edit changes no move, and a reload drops those by hand" {
  set_time_limit(120s)
  tab = open_my_plan()
  before = listed_moves(tab)
  expect before.size == 33 and figures(tab).run_time == "515 s"
  tab.click("Edit the tool")
  expect save(tab) == "Moves kept: 11 of 11."
  expect listed_moves(tab) == before and by_hand(tab) == [11]
  expect tab.is_visible("Choosing move 5")
  tab.reload()
  expect tool_title(tab) == "My tool 1"
  expect figures(tab).run_time == "540 s" and by_hand(tab) == []
}

test "kept moves are timed afresh for a longer etch, and then for one more wafer" {
  set_time_limit(120s)
  tab = open_my_plan()
  set_step(tab, "step 4 of Gate", "60")
  expect save(tab) == "Moves kept: 11 of 11."
  expect move_summary(tab, 11) == "W2 from Cool to Clean at 225 s" and by_hand(tab) == [11]
  expect figures(tab).run_time == "575 s" and tab.is_visible("Left alone, the robot takes 600 s.")

  set_step(tab, "step 4 of Gate", "40")
  tab.click("Add a wafer for Gate")
  expect save(tab) == "Moves kept: 11 of 11."
  expect tool_title(tab) == "My tool 1" and listed_moves(tab).size == 39
  expect figures(tab).run_time == "635 s" and tab.is_visible("Left alone, the robot takes 660 s.")
}

test "a kept move that the robot wouldn't now choose is by hand, so restoring its plan undoes it" {
  set_time_limit(120s)
  tab = open_my_plan()
  set_step(tab, "step 1 of Gate", "30")
  expect save(tab) == "Moves kept: 11 of 11."
  expect figures(tab).run_time == "525 s" and by_hand(tab) == [4, 11]
  expect move_summary(tab, 4) == "W3 from Load port to Clean at 40 s"
  expect move_summary(tab, 11) == "W2 from Cool to Clean at 215 s"

  tab.click("Restore the robot’s plan")
  expect move_summary(tab, 4).starts_with("W2 from Anneal to Cool")
    and figures(tab).run_time == "535 s"
  restored = listed_moves(tab)
  tab.reload()
  expect listed_moves(tab) == restored
}

test "a chamber is the same one after it's renamed and another is removed" {
  set_time_limit(120s)
  tab = overrule_twin_etch(1, "Move W1 to Etch B instead")
  click_all(tab, ["Edit the tool", "Remove chamber 1"])
  tab.type("Name of chamber 1", "Strip")
  expect save(tab) == "Moves kept: 1 of 1."
  expect move_summary(tab, 1) == "W1 from Load port to Strip at 0 s" and by_hand(tab) == [1]
  expect figures(tab).run_time == "240 s"
}

test "a move to a removed chamber is dropped with all that follow it" {
  set_time_limit(120s)
  tab = overrule_twin_etch(11, "Move W3 to Etch B instead")
  click_all(tab, ["Edit the tool", "Remove chamber 2"])
  expect save(tab) == "Moves kept: 1 of 11."
  expect figures(tab).run_time == "240 s" and by_hand(tab) == []
}

test "a forced move is kept, until its wafer is removed" {
  set_time_limit(120s)
  tab = overrule_twin_etch(4, "Force W3 to Etch A")
  ending = tab.texts(css(".ending"))
  set_step(tab, "step 2 of Double etch", "50")
  expect save(tab) == "Moves kept: 4 of 4."
  expect moves_marked(tab, "None: forced") == [4] and listed_moves(tab).size == 4
  expect tab.texts(css(".ending")) == ending and ending[0].contains("eadlock")
  expect tab.is_visible("Stopped at") and figures(tab).run_time == "90 s"

  click_all(tab, ["Edit the tool", "Remove W3"])
  expect save(tab) == "Moves kept: 3 of 4."
  expect figures(tab).run_time == "170 s" and figures(tab).finished == "2 of 2"
  expect listed_moves(tab).size == 8 and by_hand(tab) == []
}

test "with no move by hand, a save plans afresh and has no notice" {
  set_time_limit(120s)
  tab = open_tab("/")
  set_step(tab, "step 1 of Gate", "30")
  expect save(tab) is none
  expect figures(tab).run_time == "535 s" and by_hand(tab) == []
}

test "a chamber that's added in place of a removed one isn't the same one" {
  set_time_limit(120s)
  tab = overrule_twin_etch(11, "Move W3 to Etch B instead")
  click_all(tab, ["Edit the tool", "Remove chamber 3", "Add a chamber"])
  tab.type("Name of chamber 3", "Rinse")

  // The second step is in a Rinse again, so move 3 is dropped only because that chamber is new.
  tab.click("Add a step to Double etch")
  tab.type("Chamber for step 2 of Double etch", "Rinse")
  tab.click("Remove second chamber for step 2 of Double etch")
  expect move_summary(tab, 3).starts_with("W1 from Etch A to Rinse")
  expect save(tab) == "Moves kept: 2 of 11."
  expect move_summary(tab, 3).starts_with("W1 from Etch A to Rinse")
}

test "a wafer goes by its number, even if an earlier one is removed" {
  set_time_limit(120s)
  tab = overrule_twin_etch(1, "Move W1 to Etch B instead")
  click_all(tab, ["Edit the tool", "Remove W1"])
  expect save(tab) == "Moves kept: 1 of 1."
  expect move_summary(tab, 1) == "W1 from Load port to Etch B at 0 s"
}

test "there's a notice even if no move could be kept, and the edit is saved" {
  set_time_limit(120s)
  tab = overrule_twin_etch(1, "Move W1 to Etch B instead")
  click_all(tab, ["Edit the tool", "Remove chamber 2"])
  expect save(tab) == "Moves kept: 0 of 1."
  tab.reload()
  expect chamber_times(tab).names == ["Etch A", "Rinse"]
}

test "a saved tool's moves are kept under a new name, and dropped when it's opened or deleted" {
  set_time_limit(120s)
  tab = open_my_plan()
  for name in ["First", "Second"] {
    tab.click("Edit the tool")
    tab.type("Tool name", name)
    expect save(tab) == "Moves kept: 11 of 11."
  }

  click_all(tab, ["Open a tool", each("Open Second", "Delete Second")])
  expect figures(tab).run_time == "540 s" and by_hand(tab) == []
}

test "if Undo opens another tool behind the editor, no moves are left for the save to keep" {
  set_time_limit(120s)
  tab = overrule_twin_etch(1, "Move W1 to Etch B instead")
  tab.click("Edit the tool")
  _ = save(tab)
  delete_tool(tab, "My tool 1")
  click_all(tab, ["Go to move 11", "Move W2 instead", "Edit the tool", "Undo"])
  tab.type("Tool name", "Bench")
  expect save(tab) is none
  expect figures(tab).run_time == "540 s"
}

test "a notice is clear of the editor's buttons, so the next edit can be saved at once" {
  set_time_limit(120s)
  tab = open_my_plan()
  tab.resize(each(390, 1280), 800)
  click_all(tab, ["Edit the tool", "Save and plan", "Edit the tool"])
  notice = tab.bounding_box(css(".toast"))
  expect notice.y >= 0.0 and notice.y + notice.height < tab.bounding_box(css(".editor footer")).y
}

test "the longest run is kept up to its last choice" {
  set_time_limit(120s)
  tab = open_on(alternating_banks())
  click_all(tab, ["Go to move 224", "Move W25 instead", "Edit the tool"])
  tab.type("Name of recipe 1", "Banks")
  tab.type("Seconds for step 1 of Banks", "10")
  expect save(tab) == "Moves kept: 224 of 224."
  expect figures(tab).finished == "25 of 25" and by_hand(tab).last() == 224
}
