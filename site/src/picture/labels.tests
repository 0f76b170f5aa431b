import ../rules/samples { tool_of }

// The first of six chambers is at the left, and the last at the right.
fn lines_of(chamber: Size, name: Str) -> List<Text> {
  label_for(tool_of(["A"]), :chamber(chamber), :title, [name]).lines
}

test "a name is broken between words if it can be, and within one only if it would be tiny" {
  expect lines_of(5, "Deposit") == ["Deposit"]
  expect lines_of(5, "ELECTROPLATE") == ["ELECTROPLATE"]
  expect lines_of(5, "CVD CHAMBER2") == ["CVD ", "CHAMBER2"]
  expect lines_of(0, "CVD CHAMBER2") == ["CVD", " CHAMBER2"]
  expect lines_of(5, "CHAMBER-PM2A") == ["CHAMBER-", "PM2A"]
  expect lines_of(5, "W WWWWWWWWWW") == ["W WWWW", "WWWWWW"]
}

// A name that's read from storage can be any text at all.
test "a label loses no letter" (name: Text, chamber: u8) {
  expect lines_of(chamber % 6, name).join("") == name
}

test "a label of several phrases loses no letter" (phrases: [Text; 3], chamber: u8) {
  label = label_for(tool_of(["A"]), :chamber(chamber % 6), :status, phrases)
  expect label.lines.join("") == phrases.join(" ")
}
