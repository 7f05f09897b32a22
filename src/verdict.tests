import ./samples { ran, sorting, steady, stopped_asleep, timed }

// The limit is 2 s.
fn when_steady(run: Run) -> Finding { judge(sorting(), steady(run)) }

// By one calibration the limit is 2 s, and by the other it's 4 s.
fn when_drifting(run: Run) -> Finding {
  (before, after) =
    each((timed(5000, 8000), timed(10_000, 16_000)), (timed(10_000, 16_000), timed(5000, 8000)))
  judge(sorting(), Trial { before, run, after })
}

test "the limit itself is within time, and a millisecond more isn't" {
  expect when_steady(ran(2000)) == :within_limit
  expect when_steady(ran(2001)) == :over_limit
  expect when_steady(ran(2800, ending: :stopped(:processor))) == :over_limit
}

test "the slower of two calibrations that agree sets the limit" {
  trial = Trial { before: timed(5000, 8800), run: ran(2200), after: timed(5500, 8000) }
  expect trial.limit_ms(sorting()) == 2200
  expect judge(sorting(), trial) == :within_limit
}

test "waiting for the machine isn't charged to the student" {
  expect when_steady(ran(2000, machine_ms: 15_000)) == :within_limit
  expect when_steady(ran(900, 40_000, :stopped(:machine))) == :stopped_early
}

test "a run is repeated only if it's borderline and the machine was busy" {
  expect when_steady(ran(6000, machine_ms: 601)) == :borderline_and_busy
  expect when_steady(ran(6000, machine_ms: 600)) == :over_limit
  expect when_steady(ran(6001, machine_ms: 9000)) == :over_limit
}

test "when calibrations disagree, the slower counts only as far as the tolerance" {
  expect when_drifting(ran(each(2000, 2001, 2200))) == :within_limit
  expect when_drifting(ran(each(2201, 4000, 4001, 1_000_000))) == :calibrations_disagree
}

test "a program that's stopped for sleeping is stuck, however the computer behaved" {
  expect when_steady(stopped_asleep(5001)) == :slept_too_long
  expect when_drifting(stopped_asleep(5001)) == :slept_too_long
}

test "a program isn't stuck if its final times show that it kept to its allowance" {
  expect when_steady(stopped_asleep(5000)) == :stopped_early
}

test "a program that fails can be too slow, but not within time" {
  ending = each(run.Ending.exited(1), :killed(11), :exceeded(:output), :exceeded(:ram))
  expect when_steady(ran(5, ending: ending)) == :program_failed
  expect when_steady(ran(2001, ending: ending)) == :over_limit
}

test "a calibration that's slow enough to disagree doesn't take a pass away" {
  after = each(timed(5500, 8800), timed(5501, 8800), timed(50_000, 80_000))
  trial = Trial { before: timed(5000, 8000), run: ran(2200), after }
  expect judge(sorting(), trial) == :within_limit
}

test "work that may have gone untimed can hold back a pass, but is never charged" {
  (processor_ms, untimed_ms, expected) = each(
    (Size(46), Size(1954), Finding.within_limit),
    (Size(46), Size(1955), Finding.work_untimed),
    (Size(2000), Size(1_000_000), Finding.work_untimed),
    (Size(6001), Size(3000), Finding.over_limit),
  )
  times = Times { processor_ms, machine_ms: untimed_ms, untimed_ms }
  expect when_steady(Run { times, ending: :exited(0) }) == expected
}
