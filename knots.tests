// Step 0 uses the knot of 1 and 2, and the knot of 3 and 4.
const two_knots: List<List<Size>> = [[1, 3], [2], [1], [4], [3]]

test "the check accepts finished knots, in either order" {
  expect check_knots(two_knots, [1, 2, 3, 4, 0], [2, 0, 0, 1, 1])
  expect check_knots(two_knots, [4, 3, 2, 1, 0], [2, 1, 1, 0, 0])
}

test "a knot that's used too early, or is split, is refused however its components are numbered" {
  order: List<Size> = each([1, 2, 3, 0, 4], [0, 1, 2, 3, 4], [1, 3, 2, 4, 0], [1, 3, 4, 2, 0])
  for digits in 0..5.pow(5) {
    components = List.filled_by(5, at => u32(digits / 5.pow(at) % 5))
    expect not check_knots(two_knots, order, components)
  }
}

test "steps aren't taken for a knot if only one leads to the other" {
  expect not check_knots([[1], []], [0, 1], [0, 0])
  expect not check_knots([[], [0]], [1, 0], [0, 0])
}

test "numbers that are too few or too large are refused" {
  expect not check_knots([[1], []], [1, 0], [0])
  expect not check_knots([[1], []], [1, 0], [2, 0])
}
