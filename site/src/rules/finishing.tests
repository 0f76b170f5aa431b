import ./samples { layout_of }

test "an order has to empty the tool by moves that can be made" {
  layout = layout_of(["AB", "B", "C"], [0, 1])
  expect is_finishing_order(layout, [1, 0, 0])
  expect not is_finishing_order(layout, [0, 0, 1])        // B is still full.
  expect not is_finishing_order(layout, [1, 0])           // A wafer is left inside.
  expect not is_finishing_order(layout, [1, 0, 0, 2, 2])  // That wafer is in the load port.
  expect not is_finishing_order(layout, [9])
}
