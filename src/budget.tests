import ./samples { sorting, timed }

test "the budget is the limit, with room for the tolerance and the borderline" {
  expect Budget(sorting(), timed(5000, 8000)) == Budget {
    processor_ms: 2750,
    busy_processor_ms: 6600,
    machine_ms: 29_500,
    asleep_ms: 5100,
    output_bytes: 20_000_000,
    ram_bytes: 500_000_000,
  }
}

test "a slow computer gets more processor time, but no more sleep or space" {
  expect Budget(sorting(), timed(15_000, 24_000)) == Budget {
    processor_ms: 8250,
    busy_processor_ms: 19_800,
    machine_ms: 84_500,
    asleep_ms: 5100,
    output_bytes: 20_000_000,
    ram_bytes: 500_000_000,
  }
}

test "a program may use all of each allowance, and no more" {
  budget = Budget {
    processor_ms: 10,
    busy_processor_ms: 24,
    machine_ms: 20,
    asleep_ms: 30,
    output_bytes: 40,
    ram_bytes: 50,
  }

  full = Times { processor_ms: 10, machine_ms: 20, asleep_ms: 30 }
  expect budget.overrun(full) is none
  expect budget.overrun(Times { ..full, processor_ms: 11 }) == :processor
  expect budget.overrun(Times { ..full, machine_ms: 21 }) == :machine
  expect budget.overrun(Times { ..full, asleep_ms: 31 }) == :asleep
}

// The second calibration could bring the limit to 2.2 s.
test "a program is stopped 25% past its longest limit, or on a busy machine at three times it" {
  budget = Budget(sorting(), timed(5000, 8000))
  expect budget.overrun(Times { processor_ms: 2750 }) is none
  expect budget.overrun(Times { processor_ms: 2751, machine_ms: each(0, 275) }) == :processor
  expect budget.overrun(Times { processor_ms: 2751, machine_ms: 276 }) is none
  expect budget.overrun(Times { processor_ms: 6600, machine_ms: 1000 }) is none
  expect budget.overrun(Times { processor_ms: 6601, machine_ms: 1000 }) == :processor
}

test "every exercise has a budget on every computer" (exercise: Exercise, before: Calibration) {
  expect Budget(exercise, before).processor_ms >= limit.scaled_ms(exercise, before)
}
