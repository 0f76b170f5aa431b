import ./samples { layout_of }

fn circles_in(routes: [Str], moved: [Size]) -> List<List<Size>> {
  find_circles(layout_of(routes, moved)).map(circle => circle.wafers)
}

test "a circle lists its wafers in the order that they wait" {
  expect circles_in(["AC", "BA", "CB"], [0, 1, 2]) == [[0, 2, 1]]
}

test "a queue isn't a circle" { expect circles_in(["AB", "BC", "CD"], [0, 1, 2]).is_empty() }

test "a wafer that's stuck behind a circle isn't part of it" {
  expect circles_in(["CA", "AB", "BA"], [0, 1, 2]) == [[1, 2]]
}

test "two circles are both found" {
  expect circles_in(["AB", "CD", "BA", "DC"], [0, 1, 2, 3]) == [[0, 2], [1, 3]]
}
