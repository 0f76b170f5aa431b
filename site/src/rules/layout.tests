import ./samples { layout_of }

test "a wafer goes from port to port by its recipe, and may come back to a chamber" {
  var layout = layout_of(["ABA"], [])
  var places: List<Place> = [layout.place(0)]
  while layout.can_move(0) {
    layout = layout.after(0)
    places.push(layout.place(0))
  }

  expect places == [:load_port, :chamber(0), :chamber(1), :chamber(0), :unload_port]
}

test "a wafer can't enter a chamber until its occupant has left" {
  layout = layout_of(["AB", "A"], [0])
  expect layout.blocker(1) == 0 and not layout.can_move(1)
  expect layout.after(0).can_move(1)
}

test "the unload port has room for every wafer" {
  layout = layout_of(["A", "B"], [0, 1, 0])
  expect layout.wafers_inside() == [1] and layout.can_move(1)
}

test "only the first wafer in the load port can leave it, even while its chamber is full" {
  layout = layout_of(["A", "A", "B"], [0])
  expect not layout.can_move(1) and not layout.can_move(2)
  expect layout.after(0).can_move(1) and not layout.after(0).can_move(2)
  expect layout.after(0).after(1).can_move(2)
}
