import ./samples { timed }

test "calibrations agree up to the tolerance, in either order" {
  expect agree(timed(1000, 2000), timed(1100, 2200), 10)
  expect agree(timed(1100, 2000), timed(1000, 2200), 10)
  expect agree(timed(7, 7), timed(7, 7), 0)
}

test "one workload that's a microsecond beyond tolerance is a disagreement" {
  steady = timed(100_000, 200_000)
  drifted = each(timed(110_001, 200_000), timed(100_000, 220_001))
  expect not agree(steady, drifted, 10)
  expect not agree(drifted, steady, 10)
}

test "the slower and the faster are chosen for each workload" {
  expect slower(timed(1, 9), timed(5, 2)) == timed(5, 9)
  expect faster(timed(1, 9), timed(5, 2)) == timed(1, 2)
}
