// What the page tests read back from the page, each as the text that's shown.
import test_tabs { BrowserTab, css }

pub fn tool_title(tab: BrowserTab) -> Text { only(tab, "#tool h2") }

// How far the run or the trial has got, such as "4 of 33 moves made · 35 s".
pub fn readout(tab: BrowserTab) -> Text { only(tab, ".readout") }

pub data Figures { run_time: Text, finished: Text, arm_busy: Text, refusals: Text }

pub fn figures(tab: BrowserTab) -> Figures {
  [run_time, finished, arm_busy, refusals] =
    tab.texts(css(".figures dd")) else panic("there should be four figures")

  Figures { run_time, finished, arm_busy, refusals }
}

// It's "Run time", or "Stopped at" if the run doesn't finish.
pub fn run_time_label(tab: BrowserTab) -> Text { only(tab, ".figures > :first-child > dt") }

pub data ListedMove {
  number: Text,
  start: Text,
  wafer: Text,
  from: Text,
  to: Text,
  working: Text,
  blocked: Text,
  order: Text,
}

fn ListedMove.new(cells: [Text]) -> ListedMove {
  [number, start, wafer, from, to, working, blocked, order] =
    cells else panic("a move should have eight cells")

  ListedMove { number, start, wafer, from, to, working, blocked, order }
}

// The move list's rows, from the top.
pub fn listed_moves(tab: BrowserTab) -> List<ListedMove> {
  tab.texts(css(".move-list tbody td")).chunks(8).map(cells => ListedMove(cells))
}

pub fn listed_move(tab: BrowserTab, number: Int) -> ListedMove {
  ListedMove(tab.texts(css("[data-move='{number}'] td")))
}

pub fn move_summary(tab: BrowserTab, number: Int) -> Text {
  move = listed_move(tab, number)
  "{move.wafer} from {move.from} to {move.to} at {move.start}"
}

// The columns of the table of chambers.
pub data ChamberTimes {
  names: List<Text>,
  working: List<Text>,
  blocked: List<Text>,
  empty: List<Text>,
}

pub fn chamber_times(tab: BrowserTab) -> ChamberTimes {
  [names, working, blocked, empty] = [1, 2, 3, 4].map(
    column => tab.texts(css(".chamber-times tbody td:nth-child({column})"))
  ) else panic("there should be four columns")

  ChamberTimes { names, working, blocked, empty }
}

// The picture has the load port and the unload port, and then the chambers. Each has a name, and
// under that a caption on what it's doing.
const port_count = 2

pub fn port_captions(tab: BrowserTab) -> List<Text> { tab.texts(css(".activity"))[..port_count] }

pub fn chamber_captions(tab: BrowserTab) -> List<Text> { tab.texts(css(".activity"))[port_count..] }

pub fn pictured_chambers(tab: BrowserTab) -> List<Text> {
  tab.texts(css(".station .name"))[port_count..]
}

fn only(tab: BrowserTab, selector: Str) -> Text {
  [text] = tab.texts(css(selector)) else panic("just one element should match {selector}")
  text
}
