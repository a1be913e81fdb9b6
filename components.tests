// Steps 0 and 1 lead to each other and to step 2, which needs itself.
const two_cycles: List<List<Size>> = [[1, 2], [0], [2]]

expect find_components(two_cycles) == [1, 1, 0]

test "components that are wrong are refused" {
  expect check_components(two_cycles, [1, 1, 0])
  expect not check_components(two_cycles, [2, 1, 0]) and not check_components(two_cycles, [1, 1])
  expect not check_components([[1], []], [0, 0])
}

test "the quicker check refuses numbers that rise or are too few" {
  expect check_never_rise(two_cycles, [1, 1, 0])
  expect not check_never_rise(two_cycles, [2, 1, 0]) and not check_never_rise(two_cycles, [1, 1])
}
