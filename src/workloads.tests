import unix { FakeProcess }

test "the jumps visit every slot before they repeat, so they can't settle in a cache" {
  table = jump_table(1 << each(1..=16))
  var slot = Int(table[0]), steps = 1
  while slot != 0 and steps <= table.size {
    slot = table[slot]
    steps += 1
  }

  expect steps == table.size
}

test "a few slow rounds don't move the result" {
  expect median_micros([3_000_000, 90_000_000, 3_002_000, 3_001_000, 70_000_000]) == 3002
}

test "a clock that stands still, or leaps, gives no calibration" {
  expect median_micros([0, 0, 0]) is none
  expect median_micros([11_000_000_000]) is none
}

test "each workload's time is its own, and leaves out the warm-up"
    with Process = FakeProcess.new() {
  for round in 0..warm_up_rounds + timed_rounds {
    (start, extra) = (1_000_000_000 * round, 1000 * round)
    for reading in [start, start + 3_000_000 + extra, start + 11_000_000 + 2 * extra] {
      Process.read_clock.answer_next(reading)
    }
  }

  var workloads = Workloads { table: jump_table(16) }
  expect workloads.measure() == Calibration { calculation_us: 3015, memory_us: 8015 }
  expect Process.read_clock.calls.all(call => call.args.which == :thread)
}

// If this fails, raise `version` too. Otherwise the exercise files that have been handed out would
// scale their limits by times for other work.
test "the workloads are those of their version" {
  expect (version, calculate(1), table_slots, jumps, slots_per_cache_line)
    == (1, 4_622_654_481_812_462_512, 1 << 24, 20_000, 16)
  expect use_memory(jump_table(1 << 12), 1) == 525_313
}
