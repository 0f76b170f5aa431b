import ./samples { hop_out, hop_to, layout_of, possible_hops }

test "a wafer goes from port to port by its recipe, and may come back to a chamber" {
  var layout = layout_of(["ABA"], [])
  var places: List<Place> = [layout.place(0)]
  while layout.first_move(0) is some(hop) {
    layout = layout.after(hop)
    places.push(layout.place(0))
  }

  expect places == [:load_port, :chamber(0), :chamber(1), :chamber(0), :unload_port]
}

test "a wafer can't enter a chamber until its occupant has left" {
  layout = layout_of(["AB", "A"], [0])
  expect layout.blocker(hop_to(1, 'A')) == 0 and not layout.can_move(hop_to(1, 'A'))
  expect layout.after(hop_to(0, 'B')).can_move(hop_to(1, 'A'))
}

test "the unload port has room for every wafer" {
  layout = layout_of(["A", "B"], [0, 1, 0])
  expect layout.wafers_inside() == [1] and layout.can_move(hop_out(1))
}

test "only the first wafer in the load port can leave it, even while its chamber is full" {
  expect possible_hops(layout_of(["A", "A", "B"], [0])) == [hop_out(0)]
  expect possible_hops(layout_of(["A", "A", "B"], [0, 0])) == [hop_to(1, 'A')]
  expect possible_hops(layout_of(["A", "A", "B"], [0, 0, 1])) == [hop_out(1), hop_to(2, 'B')]
}

test "a wafer can go to each listed chamber that's empty or its own" {
  layout = layout_of(["A[BCA]", "B"], [0, 1])
  expect possible_hops(layout) == [hop_to(0, 'C'), hop_to(0, 'A'), hop_out(1)]
  expect layout.first_move(0) == hop_to(0, 'C')
  expect layout.after(hop_to(0, 'A')).places == [:chamber(0), :chamber(1)]
}
