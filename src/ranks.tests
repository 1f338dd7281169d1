test "a share of the largest size doesn't overflow" {
  size = max_whole * 70_000_000
  expect Goal.share(Share { part: max_whole - 1, whole: max_whole }).rank_among(size)
    == size - 70_000_001
}
