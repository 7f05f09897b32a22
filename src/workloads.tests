test "the jumps visit every slot before they repeat, so they can't settle in a cache" {
  table = jump_table(1 << each(1..=16))
  var slot = Int(table[0]), steps = 1
  while slot != 0 and steps <= table.size {
    slot = table[slot]
    steps += 1
  }

  expect steps == table.size
}

test "a few slow rounds don't move the result" {
  expect median_micros([3_000_000, 90_000_000, 3_002_000, 3_001_000, 70_000_000]) == 3002
}

test "a clock that stands still, or leaps, gives no calibration" {
  expect median_micros([0, 0, 0]) is none
  expect median_micros([11_000_000_000]) is none
}
