import test_tabs { css, open_tab }
import ../page_reading { chamber_times, figures, listed_move, move_summary, readout, tool_title }
import ../page_steps { click_all, delete_tool, open_from_menu, pick_tool, save_as }

with test_tabs

test "a described tool is planned, saved and listed" {
  set_time_limit(120s)
  tab = open_tab("/")
  tab.click("Edit the tool")
  tab.type("Tool name", "Bench")
  tab.type("Seconds for a transfer", "2")
  tab.click("Remove recipe 1")
  tab.click("Remove chamber 2")
  tab.click("Add a chamber")
  tab.type("Name of chamber 5", "Polish")
  tab.type("Chamber for step 2 of Contact", "Polish")
  tab.type("Seconds for step 2 of Contact", "7")
  tab.click("Add a step to Contact")
  tab.click("Remove step 1 of Contact")
  tab.click("Remove W1")
  tab.click("Save and plan")
  expect chamber_times(tab).names == ["Clean", "Deposit", "Anneal", "Cool", "Polish"]
  expect chamber_times(tab).working == ["30 s", "60 s", "0 s", "0 s", "14 s"]

  pick_tool(tab, "Head-on")
  tab.reload()
  pick_tool(tab, "Bench")
  expect readout(tab) == "0 of 8 moves made · 0 s"
}

test "a mistake is explained until it's mended" {
  set_time_limit(120s)
  tab = open_tab("/")
  tab.click("Edit the tool")
  tab.type("Name of chamber 1", "Etch")
  tab.click("Save and plan")
  expect tab.is_visible("There’s already a chamber called “Etch”.")
  tab.type("Name of chamber 1", "Etch 2")
  expect not tab.is_visible("There’s already a chamber called “Etch”.")
}

test "of two mistakes the first in the form is explained first, and the mended tool is planned" {
  set_time_limit(120s)
  tab = open_tab("/")
  tab.click("Edit the tool")
  tab.type("Tool name", "Six-chamber metallization tools")
  tab.type("Seconds for a transfer", "0")
  tab.click("Save and plan")
  expect tab.is_visible(
    "“Six-chamber metallization tools” is too long. A tool’s name can have 30 characters."
  )
  tab.type("Tool name", "Six-chamber metallization tool")
  expect tab.is_visible("A transfer has to take a whole number of seconds, from 1 to 3600.")
  tab.type("Seconds for a transfer", "7")
  tab.click("Save and plan")
  expect figures(tab).run_time == "582 s" and figures(tab).arm_busy == "231 s"
}

test "a half-filled form isn't lost without a question" {
  set_time_limit(120s)
  tab = open_tab("/")
  tab.click("Edit the tool")
  tab.type("Name of chamber 1", "Wash")
  tab.press("escape")
  tab.click("Keep editing")
  expect tab.value("Name of chamber 1") == "Wash"
  tab.click("Cancel")
  tab.click("Discard")
  tab.click("Edit the tool")
  expect tab.value("Name of chamber 1") == "Clean"
}

test "a saved tool is edited in place, and its deletion can be undone" {
  set_time_limit(120s)
  tab = open_tab("/")
  for _ in 0..2 {
    tab.click("Edit the tool")
    tab.click("Add a wafer for Gate")
    tab.click("Save and plan")
  }

  tab.click("Open a tool")
  expect tab.count(css("[role=menuitemradio]")) == 7
  tab.click("Delete My tool 1")
  tab.click("Open a tool")
  expect tab.count(css("[role=menuitemradio]")) == 6
  tab.press("escape")
  tab.click("Undo")
  tab.click("Open a tool")
  expect tab.is_visible("Yours: 5 chambers, 8 wafers.")
}

test "steps and wafers can be put in another order" {
  set_time_limit(120s)
  tab = open_tab("/")
  tab.click("Edit the tool")
  for list in ["Steps of Contact", "Lot"] {
    tab.focus(css("[aria-label='{list}'] li:first-child > button:first-child"))
    for key in ["space", "right", "space"] { tab.press(key) }
  }

  tab.click("Save and plan")
  expect move_summary(tab, 1) == "W1 from Load port to Cool at 0 s"
  expect listed_move(tab, 1).working == "35 s"
}

test "two tabs don't overwrite each other's tools" {
  set_time_limit(120s)
  (first, second) = (open_tab("/"), open_tab("/"))
  first.click("Edit the tool")
  second.click("Edit the tool")
  first.click("Save and plan")
  second.click("Save and plan")
  expect second.is_visible("There’s already a tool called “My tool 1”.")
}

test "each list can be filled to its limit and no further, and the result can be planned" {
  set_time_limit(120s)
  tab = open_tab("/")
  tab.click("Edit the tool")

  // The example has 5 chambers, 2 recipes, 5 steps in Gate and 6 wafers. A recipe brings a wafer.
  for (button, room) in [
    ("Add a chamber", 1),
    ("Add a recipe", 2),
    ("Add a step to Gate", 3),
    ("Add a wafer for Gate", 17),
  ] {
    for _ in 0..room { tab.click(button) }
    expect tab.is_disabled(button)
  }

  tab.click("Save and plan")
  expect figures(tab).finished == "25 of 25"
}

test "undoing a deletion doesn't overwrite a tool that has taken the name since" {
  set_time_limit(120s)
  tab = open_tab("/")
  tab.click("Edit the tool")
  tab.click("Save and plan")
  delete_tool(tab, "My tool 1")
  tab.click("Edit the tool")
  tab.click("Add a wafer for Gate")
  tab.click("Save and plan")
  tab.click("Undo")
  expect tool_title(tab) == "My tool 1 1"
  tab.click("Open a tool")
  expect tab.is_visible("Yours: 5 chambers, 6 wafers.")
    and tab.is_visible("Yours: 5 chambers, 7 wafers.")
}

test "a tool that's brought back while the editor is open isn't overwritten by the form" {
  set_time_limit(120s)
  tab = open_tab("/")
  tab.click("Edit the tool")
  tab.click("Add a wafer for Gate")
  tab.click("Save and plan")
  delete_tool(tab, "My tool 1")

  // The form starts as a copy of an example, under the name that has just come free.
  tab.click("Edit the tool")
  tab.click("Undo")
  tab.click("Save and plan")
  expect tab.is_visible("There’s already a tool called “My tool 1”.")
  tab.type("Tool name", "Bench")
  tab.click("Save and plan")
  tab.click("Open a tool")
  expect tab.is_visible("Yours: 5 chambers, 7 wafers.")
    and tab.is_visible("Yours: 5 chambers, 6 wafers.")
}

test "a tool can still be saved after its name's capitals have been changed" {
  set_time_limit(120s)
  tab = open_tab("/")
  for name in ["bench", "Bench", "Bench"] {
    save_as(tab, name)
    expect not tab.is_visible("Describe the tool")
  }

  tab.click("Open a tool")
  expect tab.is_visible("Open Bench") and not tab.is_visible("Open bench")
}

test "a tool that Undo brings back can be saved again, whatever has taken its name" {
  set_time_limit(120s)
  longest = "Six-chamber metallization tool"
  (deleted, taker) = each((longest, longest), ("Bench", "bench"))
  tab = open_tab("/")
  save_as(tab, deleted)
  delete_tool(tab, deleted)
  save_as(tab, taker)
  click_all(tab, ["Undo", "Edit the tool", "Save and plan"])
  expect not tab.is_visible("Describe the tool")
}

test "a reload doesn't throw a half-filled form away without a question" {
  set_time_limit(120s)
  tab = open_tab("/")
  tab.click("Edit the tool")
  tab.type("Name of chamber 1", "Wash")
  tab.reload()
  expect tab.browser_messages() == ["Leave site?"]
}

type WayOut = cancel | escape | reload | another_address | save

test "each way out of the editor asks first, just when there are changes that it would lose" {
  set_time_limit(120s)
  (way_out, is_changed) = (each(WayOut.all), each(false, true))
  tab = open_tab("/")
  tab.click("Edit the tool")
  if is_changed { tab.click("Add a wafer for Gate") }
  match way_out {
    :cancel => tab.click("Cancel")
    :escape => tab.press("escape")
    :reload => tab.reload()
    :another_address => tab.visit("/?elsewhere")
    :save => {
      tab.click("Save and plan")
      tab.reload()
    }
  }

  has_asked = tab.browser_messages() == ["Leave site?"] or tab.is_visible("Discard your changes?")
  expect has_asked == (is_changed and way_out != :save)
}

test "a step's chambers can be put in another order, and outlast the removal of one" {
  set_time_limit(120s)
  tab = open_from_menu("Twin etch")
  tab.click("Edit the tool")

  // Choosing a chamber that the step lists already makes the two change places.
  tab.type("Chamber for step 1 of Double etch", "Etch B")
  expect tab.value("Chamber for step 1 of Double etch") == "1"
  expect tab.value("Second chamber for step 1 of Double etch") == "0"
  tab.click("Save and plan")
  tab.reload()
  expect listed_move(tab, 1).to == "Etch B"
  expect tab.texts(css(".candidate:first-child .route li"))
    == ["Etch B or Etch A", "Rinse", "Etch A or Etch B"]

  click_all(tab, ["Edit the tool", "Remove chamber 2", "Save and plan"])
  expect tab.texts(css(".candidate:first-child .route li")) == ["Etch A", "Rinse", "Etch A"]
  expect figures(tab).run_time == "240 s"
}

test "a step can be given three chambers and no fourth, and any of them can be taken off" {
  set_time_limit(120s)
  tab = open_tab("/")
  tab.click("Edit the tool")
  expect not tab.is_visible("Remove chamber for step 1 of Gate")
  for _ in 0..2 { tab.click("Add a chamber to step 1 of Gate") }
  expect tab.is_disabled("Add a chamber to step 1 of Gate")
  tab.type("Third chamber for step 1 of Gate", "Cool")
  tab.click("Remove chamber for step 1 of Gate")
  tab.click("Save and plan")
  tab.click("Go to move 1")
  expect tab.texts(css(".candidate h3")) == ["Load port → Etch or Cool"]
}

test "a wafer stays in its own chamber if the preferred one is full, and otherwise moves on" {
  set_time_limit(120s)
  tab = open_from_menu("Return visit")
  tab.click("Edit the tool")
  click_all(tab, ["Remove W3", "Remove W2", "Remove step 3 of Double etch", "Add a recipe"])
  tab.click("Add a chamber to step 2 of Double etch")
  expect tab.is_disabled("Add a chamber to step 2 of Double etch")
  for (field, text) in [
    ("Name of chamber 1", "Bake A"),
    ("Name of chamber 2", "Bake B"),
    ("Seconds for step 1 of Double etch", "10"),
    ("Seconds for step 2 of Double etch", "10"),
    ("Chamber for step 1 of Recipe 1", "Bake B"),
    ("Seconds for step 1 of Recipe 1", "60"),
  ] {
    tab.type(field, text)
  }

  tab.click("Save and plan")
  expect move_summary(tab, 3) == "W1 from Bake A to Bake A at 15 s"
  expect figures(tab).run_time == "75 s"
  click_all(tab, ["Edit the tool", "Remove W2", "Save and plan"])
  expect move_summary(tab, 2) == "W1 from Bake A to Bake B at 15 s"
  expect figures(tab).run_time == "35 s"
}
