import ./samples { sorting }

test "an exercise reads back as it was written" (exercise: Exercise) {
  expect decode(encode(exercise)) == exercise
}

test "a file that's been edited into nonsense is refused" {
  (from, to) = each(
    (`"limit_ms": 2000`, `"limit_ms": 0`),
    (`"memory_percent": 30`, `"memory_percent": 101`),
    (`"max_attempts": 3`, `"max_attempts": 0`),
    (`"max_output_mb": 20`, `"max_output_mb": 0`),
    (`"max_ram_mb": 500`, `"max_ram_mb": 1000001`),
    (`"memory_us": 8000`, `"memory_us": 0`),
    (`"wait_ms"`, `"wiat_ms": 1, "wait_ms"`),
    (`"workloads": 1`, `"workloads": 2`),
  )
  expect decode(encode(sorting()).replace(from, to)) fails Unusable { .. }
}

test "a file from before there were allowances for output and RAM gets the defaults" {
  source = `{"workloads": 1, "exercise": {"limit_ms": 2000, "memory_percent": 30, `
    + `"tolerance_percent": 10, "max_attempts": 3, "wait_ms": 5000, `
    + `"reference": {"calculation_us": 5000, "memory_us": 8000}}}`
  expect decode(source) == Exercise { ..sorting(), max_output_mb: 100, max_ram_mb: 1000 }
}
