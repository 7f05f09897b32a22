import ./samples { sorting }

test "an exercise reads back as it was written" (exercise: Exercise) {
  expect decode(encode(exercise)) == exercise
}

test "a file that's been edited into nonsense is refused" {
  (from, to) = each(
    (`"limit_ms": 2000`, `"limit_ms": 0`),
    (`"memory_percent": 30`, `"memory_percent": 101`),
    (`"max_attempts": 3`, `"max_attempts": 0`),
    (`"memory_us": 8000`, `"memory_us": 0`),
    (`"wait_ms"`, `"wiat_ms": 1, "wait_ms"`),
    (`"workloads": 1`, `"workloads": 2`),
  )
  expect decode(encode(sorting()).replace(from, to)) fails Unusable { .. }
}
