import ./samples { sorting, timed }

test "the limit follows the exercise's mix" {
  // This computer calculates twice as slowly, and its memory is four times as slow.
  here = timed(10_000, 32_000)
  expect scaled_ms(sorting(), here) == 5200
  expect scaled_ms(Exercise { ..sorting(), memory_percent: 0 }, here) == 4000
  expect scaled_ms(Exercise { ..sorting(), memory_percent: 100 }, here) == 8000
}

test "a faster computer gets a shorter limit" {
  expect scaled_ms(sorting(), timed(2500, 4000)) == 1000
}

test "fractions are rounded up" {
  expect slowdown(1000, 3000) == 334
  expect scaled_ms(sorting(), timed(5001, 8000)) == 2002
}

test "the ends of the ranges" {
  slowest = timed(calibration.max_micros, calibration.max_micros)
  longest = Exercise { ..sorting(), limit_ms: 3_600_000, reference: timed(1, 1) }
  expect scaled_ms(longest, slowest) == 36_000_000_000_000
  expect scaled_ms(Exercise { ..sorting(), limit_ms: 1, reference: slowest }, timed(1, 1)) == 1
}
