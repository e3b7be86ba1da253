test "three donors who share one well aren't each credited with it" {
  expect divide([1_000, 1_000, 1_000], 3_000, 1) == [0, 0, 0]
  expect left_over(1_000, 3_000, 1) == 1_000
}

test "a result is credited from the cent that completes it" {
  expect divide([5_999.99, 6_000], 12_000, 4) == [1, 2]
  expect left_over(5_999.99, 12_000, 4) == 2_999.99 and left_over(6_000, 12_000, 4) == 0
}

test "a donor who pays for everything gets every result, even at a price that doesn't divide" {
  expect divide([100], 100, 3) == [3]
  expect divide([33.33, 33.34], 100, 3) == [0, 1] and left_over(33.34, 100, 3) == 0
}

test "the largest and smallest figures work" {
  expect divide([1_000_000_000], 1_000_000_000, 10_000_000) == [10_000_000]
  expect divide([0.01], 0.02, 10_000_000) == [5_000_000]
  expect divide([], 100, 3).is_empty()
}
