import random
import ./samples { layout_of, random_step, tool_of }

fn circles_in(routes: [Text], moved: [Size]) -> List<List<Size>> {
  find_circles(layout_of(routes, moved)).map(circle => circle.wafers)
}

test "a circle lists its wafers in the order that they wait" {
  expect circles_in(["AC", "BA", "CB"], [0, 1, 2]) == [[0, 2, 1]]
}

test "a queue isn't a circle" { expect circles_in(["AB", "BC", "CD"], [0, 1, 2]).is_empty() }

test "a wafer that's stuck behind a circle isn't part of it" {
  expect circles_in(["CA", "AB", "BA"], [0, 1, 2]) == [[1, 2]]
}

test "two circles are both found" {
  expect circles_in(["AB", "CD", "BA", "DC"], [0, 1, 2, 3]) == [[0, 2], [1, 3]]
}

test "two wafers that want each other's chambers are no circle while one has another way out" {
  expect circles_in(["A[BC]", "BA"], [0, 1]).is_empty()
  expect circles_in(["A[BA]", "BA"], [0, 1]).is_empty()
  expect circles_in(["A[BC]", "BA", "CD"], [0, 1, 2]).is_empty()
  expect circles_in(["A[BC]", "BA", "CA"], [0, 1, 2]) == [[0, 1, 2]]
}

test "two wafers that want each other's chambers may only be queuing behind a circle" {
  expect circles_in(["A[BC]", "BA", "CD", "DC"], [0, 1, 2, 3]) == [[2, 3]]
}

// Tries every group against the definition. A group has a bit for each wafer, and `wanted` has the
// chambers that each could use next. Wafer 0 is in chamber 0, and so on.
fn circles_slowly(wanted: [List<Size>]) -> List<List<Size>> {
  groups = List.filled_by(1 << wanted.size, bits => {
    List.filled_by(wanted.size, wafer => Size(wafer)).filter(wafer => (bits >> wafer) % 2 == 1)
  })

  closed = groups.filter(group => {
    group.size > 0 and group.all(wafer => wanted[wafer].all(it => it != wafer and group.has(it)))
  })

  closed.filter(group => {
    not closed.any(other => other.size < group.size and other.all(it => group.has(it)))
  })
}

test "the circles are just the smallest groups that have no way out" {
  set_time_limit(120s)
  var rng = random.new(1), with_choice = 0, with_two = 0
  for _ in 0..5000 {
    chamber_count = 4 + rng.below(2)
    routes =
      List.filled_by(4, wafer => "{Char('A' + u8(wafer))}{random_step(edit rng, chamber_count)}")
    layout = layout_of(routes, [0, 1, 2, 3])
    wanted = tool_of(routes).recipes.map(it => it.steps[1].chambers())
    found = find_circles(layout)
    expect found.map(circle => circle.wafers.sorted()) == circles_slowly(wanted).sorted()
    with_choice += found.count(circle => circle.has_choice())
    if found.size == 2 { with_two += 1 }
  }

  expect with_choice > 100 and with_two > 0
}
