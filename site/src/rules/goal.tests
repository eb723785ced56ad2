test "a cake is only hopeless if it's trapped, or needs more sections than there are woods" {
  expect Goal.of(12) == :at_least(12)
  expect Goal.of(13) == :hopeless(:too_many(13))
  expect Goal.of(none) == :hopeless(:trapped)
}
