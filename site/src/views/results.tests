import csv
import random
import test_tabs { BrowserTab, css, open_tab, wait }
import ../page_reading {
  Figures, ListedMove, chamber_captions, chamber_times, figures, listed_move, listed_moves,
  run_time_label,
}
import ../page_steps { click_all, open_from_menu, shelf_key, visit_tool }
import ../rules/samples { tool_of }

with test_tabs

test "each chamber's working time is the sum of the lot's steps there" {
  tab = open_tab("/")

  // There are three wafers of each recipe, so Etch works for 3 × (40 + 40) + 3 × 30 seconds.
  expect chamber_times(tab).working == ["105 s", "330 s", "60 s", "75 s", "150 s"]
  expect figures(tab).finished == "6 of 6" and figures(tab).arm_busy == "165 s"
}

test "the figures follow a forced move, and so does the download" {
  set_time_limit(120s)
  tab = open_tab("/")
  tab.set_frame_rate(10)
  tab.click("Force W2")
  wait(3s)
  expect figures(tab)
    == Figures { run_time: "75 s", finished: "0 of 6", arm_busy: "25 s", refusals: "3" }
  times = chamber_times(tab)
  expect times.names[0] == "Clean" and times.working[0] == "40 s"
  expect times.blocked[0] == "20 s or more" and times.empty[0] == "15 s"
  expect listed_move(tab, 4) == ListedMove {
    number: "4",
    start: "30 s",
    wafer: "W3",
    from: "Load port",
    to: "Clean",
    working: "20 s",
    blocked: "20 s or more",
    order: "W1, W3, W2",
  }

  tab.click("Download CSV")
  expect tab.downloads()[0].text().contains("5,35,W2,Anneal,Cool,35,0,None: forced")
  tab.click("Restore the robot’s plan")
  expect tab.is_visible("Every wafer finishes.") and tab.is_visible("Choosing move 5")
}

test "a row of the move list rewinds to that move" {
  tab = open_tab("/")
  tab.click("Go to move 2")
  expect tab.is_visible("Choosing move 2")
}

// The first row has the headings, so move 1 is in row 1.
fn download_rows(tab: BrowserTab) -> List<List<Text>> {
  tab.click("Download CSV")
  csv.rows(tab.downloads()[0].text(), ',')
}

test "the move list can be sorted by blocked time, and the download stays in the moves' order" {
  set_time_limit(120s)
  tab = open_tab("/")
  in_order = listed_moves(tab)
  heading = css(".move-list th button", text: "Blocked")
  click_all(tab, [heading, heading])
  expect listed_moves(tab)[..4].map(move => "{move.number}: {move.blocked}")
    == ["2: 130 s", "12: 95 s", "4: 90 s", "21: 45 s"]
  tab.click(css(".move-list tbody tr:nth-child(2) button"))
  expect tab.is_visible("Choosing move 12")
  expect download_rows(tab)[1..=33].map(row => row[0]) == List.filled_by(33, turn => "{turn + 1}")
  tab.click(heading)
  expect listed_moves(tab) == in_order
}

test "the download quotes a name with a comma, and puts an apostrophe before one like a formula" {
  set_time_limit(120s)
  tab = open_from_menu("Return visit")
  tab.click("Edit the tool")
  tab.type("Name of chamber 1", `Etch, "hot"`)
  tab.type("Name of chamber 2", "=1+1")
  tab.click("Save and plan")
  expect tab.texts(css(".candidate h3")).has(`=1+1 → Etch, "hot"`)
  expect download_rows(tab)[2] == ["2", "35", "W1", `Etch, "hot"`, "'=1+1", "20", "0", "W1"]
}

test "a move that's chosen by hand is compared with the robot's own time" {
  tab = open_tab("/")
  tab.click("Go to move 4")
  tab.click("Move W2 instead")
  expect figures(tab).run_time == "525 s"
  expect tab.is_visible("Left alone, the robot takes 540 s.")
  expect listed_move(tab, 4).order.ends_with("(by hand)")
}

test "a chamber's bar is in proportion to its times" {
  tab = open_tab("/")
  widths = [".share", ".worked", ".hatched"].map(part => {
    tab.bounding_box(css(".chamber-times tbody tr:first-child {part}")).width
  })

  // Clean works for 105 s of the 540, and is blocked for 145.
  expect widths.map(width => (100.0 * width / widths[0]).round()) == [100.0, 19.0, 27.0]
}

test "restoring the robot's plan undoes every move by hand, and not just the last" {
  set_time_limit(120s)
  tab = open_tab("/")
  before = listed_moves(tab)
  tab.click("Go to move 2")
  tab.click("Move W1 instead")
  tab.click("Go to move 3")
  tab.click("Move W1 instead")
  expect listed_moves(tab).count(move => move.order.contains("(by hand)")) == 2
  tab.click("Restore the robot’s plan")
  expect listed_moves(tab) == before and tab.is_visible("Choosing move 2")
}

test "the download is marked as UTF-8, so that a spreadsheet shows a chamber's name as typed" {
  set_time_limit(120s)
  tab = open_tab("/")
  tab.click("Edit the tool")
  tab.type("Name of chamber 1", "Kühlen 25°C")
  tab.click("Save and plan")
  tab.click("Download CSV")
  file = tab.downloads()[0].body
  expect file.starts_with("\u{feff}Move,") and file.contains("Load port,Kühlen 25°C,")
}

test "the download and the saved tool have right-to-left names with nothing added" {
  set_time_limit(120s)
  tab = open_from_menu("Head-on")
  tab.click("Edit the tool")
  for at, name in ["ציפוי", "אפייה", "קירור"] { tab.type("Name of chamber {at + 1}", name) }
  click_all(tab, ["Save and plan", "Force W2", "Download CSV"])
  sheet = tab.downloads()[0].text()
  expect sheet.contains("1,0,W1,Load port,ציפוי,20,") and sheet.contains("\nאפייה,0,0,0,")
  expect sheet.contains("Still holding a wafer: ציפוי, קירור.")
  saved = tab.stored(:local, shelf_key) else panic("nothing is stored")
  expect saved.contains(`["ציפוי","אפייה","קירור"]`)
}

fn open_and_force(example: Str, wafer: Str) -> BrowserTab {
  tab = open_from_menu(example)
  tab.click("Force {wafer}")
  wait(4s)
  tab
}

test "a deadlocked run's times are marked as cut short, but stay plain numbers in the download" {
  set_time_limit(120s)
  tab = open_and_force("Roundabout", "W3")
  expect run_time_label(tab) == "Stopped at" and figures(tab).run_time == "45 s"
  expect tab.texts(css(".ending + p"))
    == ["Times stop at 45 s. Still holding a wafer: Etch, Strip, Clean."]
  expect chamber_times(tab).blocked == ["0 s or more", "0 s or more", "0 s or more"]
  expect listed_moves(tab).map(move => move.blocked)
    == ["0 s or more", "0 s or more", "0 s or more"]
  expect chamber_captions(tab) == ["blocked for good", "blocked for good", "blocked for good"]
  tab.click("Download CSV")
  expect tab.downloads()[0].text().replace("\r", "").lines()[1..] == [
    "1,0,W1,Load port,Etch,40,0,W1",
    `2,5,W2,Load port,Strip,35,0,"W2, W1"`,
    "3,10,W3,Load port,Clean,30,0,None: forced",
    ",",
    "Chamber,Visits,Working (s),Blocked (s),Empty (s)",
    "Etch,1,40,0,5",
    "Strip,1,35,0,10",
    "Clean,1,30,0,15",
    ",",
    `"The run ends in deadlock: W1 waits for W2, which waits for W3, which waits for W1."`,
    `"Times stop at 45 s. Still holding a wafer: Etch, Strip, Clean."`,
  ]
}

test "times are cut short before a circle has closed, and not once the forcing is taken back" {
  set_time_limit(120s)
  tab = open_and_force("Head-on", "W2")
  expect tab.is_visible("Times stop at 24 s. Still holding a wafer: Coat, Cool.")
  expect chamber_times(tab).blocked == ["0 s or more", "0 s", "1 s or more"]
  expect not tab.screen().contains("blocked for good")
  tab.click("Keep forcing")
  wait(10s)
  expect tab.is_visible("Times stop at 52 s. Still holding a wafer: Coat, Bake.")
  expect chamber_times(tab).blocked == ["28 s or more", "0 s or more", "0 s"]
  expect chamber_captions(tab) == ["blocked for good", "blocked for good", "empty"]
  tab.click("Take back move 2")
  expect run_time_label(tab) == "Run time" and figures(tab).run_time == "258 s"
  expect not tab.screen().contains("Times stop") and not tab.screen().contains("or more")
}

test "a stay that ended isn't marked, and rewinding changes the picture but not the tables" {
  set_time_limit(120s)
  tab = open_and_force("Return visit", "W2")

  // W1 left Etch, though W2 is stuck there now.
  expect listed_moves(tab).map(move => move.blocked) == ["0 s", "15 s or more", "0 s or more"]
  expect chamber_captions(tab) == ["blocked for good", "blocked for good"]
  tab.click("Back")
  expect chamber_captions(tab) == ["empty", "20 s left"]
  expect listed_moves(tab).map(move => move.blocked) == ["0 s", "15 s or more", "0 s or more"]
  expect chamber_times(tab).blocked == ["0 s or more", "15 s or more"]
}

fn is_marked(time: Str) -> Bool { time.ends_with(" s or more") }

// Works out from the move list's wafers and places which stays never end, and returns their number.
fn check_marks(tab: BrowserTab) -> Int {
  moves = listed_moves(tab)
  var holders = Map<Text, Text>()
  for at, move in moves {
    never_ends = move.to != "Unload port" and moves[at + 1..].all(it => it.wafer != move.wafer)
    expect is_marked(move.blocked) == never_ends
    if never_ends { holders[move.to] = move.wafer }
  }

  chambers = chamber_times(tab).names
  for at, time in chamber_times(tab).blocked {
    expect is_marked(time) == holders.has(chambers[at])

    // The timeline has a bar for the present stay only if it has been blocked for some time.
    lane = "[data-chamber='{at}']"
    expect tab.count(css("{lane} [data-tip$=' s or more']"))
      == if holders.has(chambers[at]) { tab.count(css("{lane} .hatched:last-child")) } else { 0 }
    expect tab.count(css("{lane} [data-tip$=' s or more']:not(.hatched:last-child)")) == 0
  }

  (label, time) = (run_time_label(tab), figures(tab).run_time)
  if holders.size == 0 {
    expect label == "Run time" and not tab.screen().contains("Times stop")
  } else {
    holding = chambers.filter(name => holders.has(name)).join(", ")
    expect label == "Stopped at"
    expect tab.is_visible("Times stop at {time}. Still holding a wafer: {holding}.")
  }

  // A chamber in a circle that's still working says so.
  in_circle = tab.texts(css(".in-circle .name"))
  for at, caption in chamber_captions(tab) {
    expect (caption == "blocked for good")
      == (caption.starts_with("blocked") and in_circle.has(chambers[at]))
  }

  holders.size
}

test "whatever is forced, a blocked time is marked just when it includes a stay that never ends" {
  set_time_limit(120s)
  var rng = random.new(u64(each(0..3))), never_ended = 0
  tab = open_tab("/")
  for _ in 0..4 {
    routes = List.filled_by(4, _ => {
      List.filled_by(3, _ => "{Char('A' + u8(rng.below(5)))}").join("")
    })

    visit_tool(tab, tool_of(routes))
    tab.click("6×")
    expect check_marks(tab) == 0
    for _ in 0..5 {
      forcible = tab.texts(css(".candidate button.danger"))
      if forcible.is_empty() { break }
      tab.click(forcible[rng.below(forcible.size)])
      wait(2s)
      never_ended += check_marks(tab)
    }
  }

  expect never_ended > 10
}

test "on a phone, the marks don't push a chamber's empty time out of sight" {
  set_time_limit(120s)
  tab = open_and_force("Head-on", "W2")
  tab.click("Keep forcing")
  tab.resize(375, 800)
  expect chamber_times(tab).blocked[0] == "28 s or more"
  marked_width = tab.bounding_box(css(".chamber-times thead")).width
  tab.click("Take back move 2")
  expect marked_width == tab.bounding_box(css(".chamber-times thead")).width
}
