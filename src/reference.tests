import ./samples { FakeBench, timed }

test "a calibration that the next one contradicts is passed over"
    with Bench = FakeBench {
      calibrations: [timed(9000, 8000), timed(5000, 8100), timed(5100, 8000)],
    } {
  expect measure(10) == timed(5000, 8000)
}

test "a computer that never settles gives no reference"
    with Bench = FakeBench { calibrations: [timed(9000, 8000), timed(5000, 8000)] } {
  expect measure(10) fails Trouble { .. }
  expect Bench.calibrate.calls.size == 8
}
