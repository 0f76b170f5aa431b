import ./rules/circle { find_circles }
import ./rules/samples { layout_of, tool_of }

test "a circle with a choice goes by its wafers' numbers, with the holders in the step's order" {
  routes: List<Text> = ["A[DCB]", "BA", "C[BA]", "DA"]
  circle = find_circles(layout_of(routes, [0, 1, 2, 3]))[0]
  expect chain(circle)
    == "W1 waits for W4 or W3 or W2, W2 waits for W1, W3 waits for W2 or W1, W4 waits for W1"
  expect wait(tool_of(routes), circle, 0)
    == "is in A and needs D, which holds W4, or C, which holds W3, or B, which holds W2."
}

test "a choice that's in another step, or another wafer's, doesn't change a circle's wording" {
  circle = find_circles(layout_of(["[AE]C", "BA[EF]", "CB", "D[AB]"], [0, 1, 2, 3]))[0]
  expect chain(circle) == "W1 waits for W3, which waits for W2, which waits for W1"
}
