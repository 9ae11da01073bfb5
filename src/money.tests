test "an amount is split in proportion, and the odd piasters aren't lost" {
  expect split(3000, [8000, 4000]) == [2000, 1000]
  expect split(100, [100, 100, 100]) == [33, 33, 34]
  expect split(2, [0, 1, 0, 1, 0]) == [0, 1, 0, 1, 0]
  expect split(0, [0, 0]) == [0, 0]
  expect split(0, []).is_empty()
}

test "the largest amounts can be split" {
  expect split(1_000_000_000, [1_000_000_000, 1_000_000_000]) == [500_000_000, 500_000_000]
}

test "piasters are shown as pounds" {
  expect in_pounds(0) == "0.00 EGP"
  expect in_pounds(5) == "0.05 EGP"
  expect in_pounds(123_450) == "1,234.50 EGP"
}
