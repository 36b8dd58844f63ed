test "prices that don't fit in an Int keep their order and their ties" {
  expect keys_of([1 << 70, -(1 << 70), 5, 1 << 70, (1 << 70) + 1]) == [2, 0, 1, 2, 4]
}
