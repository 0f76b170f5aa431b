import test_tabs { BrowserTab, css, open_tab, wait }
import ../picture/geometry { Point }

with test_tabs

// The name of the station that an element is drawn nearest to.
fn nearest_station(tab: BrowserTab, target: Str) -> Text {
  center = center_of(tab, target)
  names = tab.texts(css(".station .name"))
  distances = List.filled_by(names.size, at => {
    center.distance_to(center_of(tab, css(".station:nth-of-type({at + 1}) .housing")))
  })

  names[distances.find_where(one => distances.all(other => one <= other)) else panic("no stations")]
}

fn center_of(tab: BrowserTab, target: Str) -> Point {
  box = tab.bounding_box(target)
  Point { x: box.x + box.width / 2.0, y: box.y + box.height / 2.0 }
}

test "each wafer is drawn where it is, and each arrow points where it's wanted" {
  set_time_limit(120s)
  tab = open_tab("/")
  tab.set_frame_rate(10)
  expect ["W1", "W2", "W3", "W4"].map(name => nearest_station(tab, css(".wafer", text: name)))
    == ["Etch", "Anneal", "Clean", "Load port"]
  expect nearest_station(tab, css(".arrow.refused .head")) == "Cool"
  expect nearest_station(tab, css(".arrow.allowed .head")) == "Deposit"
  tab.click("Step")
  wait(4s)
  expect nearest_station(tab, css(".wafer", text: "W1")) == "Deposit"
}
