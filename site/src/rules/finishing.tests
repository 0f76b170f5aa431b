import ./samples { hop_out, hop_to, layout_of }

test "an order has to empty the tool by moves that can be made" {
  layout = layout_of(["AB", "B", "C"], [0, 1])
  (to_b, out) = (hop_to(0, 'B'), hop_out(0))
  expect is_finishing_order(layout, [hop_out(1), to_b, out])
  expect not is_finishing_order(layout, [to_b, out, hop_out(1)])  // B is still full.
  expect not is_finishing_order(layout, [hop_out(1), to_b])       // A wafer is left inside.

  // The third wafer is in the load port.
  expect not is_finishing_order(layout, [hop_out(1), to_b, out, hop_to(2, 'C'), hop_out(2)])
  expect not is_finishing_order(layout, [hop_out(9)])
}

test "an order may use any chamber that a step lists, and no other" {
  layout = layout_of(["A[BC]"], [0])
  letter = each("ABCD".bytes)
  expect is_finishing_order(layout, [hop_to(0, letter), hop_out(0)]) == (letter is 'B' | 'C')
}
