import ./bench
import ./run { Run }
import ./samples { ran, sorting, steady, stopped_asleep, timed }

test "a report shows each attempt's arithmetic" {
  disturbed = Trial {
    before: timed(10_000, 12_000),
    run: ran(4500, 1200),
    after: timed(10_200, 18_000),
  }

  repeat = Trial { before: timed(10_000, 12_001), run: ran(3600, 15), after: timed(10_100, 11_900) }
  expect write(sorting(), [:measured(2, disturbed), :measured(0, repeat)]) == """
    Teacher's limit: 2.000 s on the processor
    Mix: 70% calculation, 30% memory work
    Sleep allowed: 5.000 s
    Output allowed: 20 MB in each file
    RAM allowed: 500 MB
    Busy machine: a wait for it of over 0.020 s, and over 10% of the processor time
    Borderline: up to 200% over the limit, which isn't too slow on a busy machine
    Rounding: counted times down, and drifts, slowdowns and limits up

    Attempt 1 of at most 3, on CPU 2
      Workload       Before     After  Drift  Counted / teacher's = slowdown
      calculation  10000 us  10200 us   2.0%  10200 us / 5000 us = 2.040
      memory       12000 us  18000 us  50.0%  13200 us / 8000 us = 1.650
      Drift        beyond 10%, so the slower times count only up to 10% above the faster
      Limit        2.000 s x (70% x 2.040 + 30% x 1.650) = 3.846 s
      Processor    4.500 s
      Waiting      1.200 s for the machine and 0.000 s asleep, not charged
      Ending       exited with code 0
      Finding      4.500 s > 3.846 s, but the calibrations disagree

    Attempt 2 of at most 3, on CPU 0
      Workload       Before     After  Drift  Counted / teacher's = slowdown
      calculation  10000 us  10100 us   1.0%  10100 us / 5000 us = 2.020
      memory       12001 us  11900 us   0.9%  12001 us / 8000 us = 1.501
      Drift        within 10%, so the slower times count
      Limit        2.000 s x (70% x 2.020 + 30% x 1.501) = 3.729 s
      Processor    3.600 s
      Waiting      0.015 s for the machine and 0.000 s asleep, not charged
      Ending       exited with code 0
      Finding      3.600 s <= 3.729 s, and the program finished

    Verdict: within time

    """
}

fn on_teachers_computer(run: Run) -> Attempt { :measured(0, steady(run)) }

test "a report says how the run ended, and why it got its verdict" {
  (run, ending, finding, words) = each(
    (
      ran(2760, ending: :stopped(:processor)),
      "stopped, well past the limit",
      "2.760 s > 2.000 s, and the calibrations agree",
      "too slow",
    ),
    (
      stopped_asleep(5010),
      "stopped, after sleeping too long",
      "5.010 s asleep > the 5.000 s that the exercise allows",
      "stuck waiting",
    ),
    (
      ran(5, ending: :killed(11)),
      "killed by SIGSEGV",
      "0.005 s <= 2.000 s, but the program failed",
      "unable to judge",
    ),
    (
      ran(5, ending: :exceeded(:output)),
      "wrote more than the 20 MB allowed",
      "0.005 s <= 2.000 s, but the program failed",
      "unable to judge",
    ),
    (
      ran(5, ending: :exceeded(:ram)),
      "held more than the 500 MB of RAM allowed",
      "0.005 s <= 2.000 s, but the program failed",
      "unable to judge",
    ),
    (
      ran(5, 30_000, :stopped(:machine)),
      "stopped, as the machine was too busy to let it finish",
      "0.005 s <= 2.000 s, but the program didn't get to finish",
      "unable to judge",
    ),
    (
      ran(2100, 900),
      "exited with code 0",
      "2.100 s > 2.000 s, but by 200% or less, on a busy machine",
      "unable to judge",
    ),
  )
  expect write(sorting(), [on_teachers_computer(run)])
    .ends_with("  Ending       {ending}\n  Finding      {finding}\n\nVerdict: {words}\n")
}

test "a report says how much work may have gone untimed" {
  times = Times { processor_ms: 46, machine_ms: 3032, untimed_ms: 3000 }
  expect write(sorting(), [on_teachers_computer(Run { times, ending: :exited(0) })]).ends_with("""
      Processor    0.046 s
      Waiting      3.032 s for the machine and 0.000 s asleep, not charged
      Untimed      3.000 s more may have been used, by children that weren't waited for
      Ending       exited with code 0
      Finding      0.046 s <= 2.000 s, but with the untimed work it may be 3.046 s

    Verdict: unable to judge

    """)
}

test "an attempt that was abandoned is reported too" {
  expect write(sorting(), [on_teachers_computer(ran(2100, 900)), :abandoned(bench.interrupted())])
    .ends_with("""
      Attempt 2 of at most 3
        Abandoned    the grader was interrupted

      Verdict: unable to judge

      """)
}

test "every attempt is in the report" (exercise: Exercise, first: Trial, others: List<Trial>) {
  attempts = ([first] + others).map(trial => Attempt.measured(0, trial))
  report = write(exercise, attempts)
  headings = report.lines().filter(line => line.starts_with("Attempt"))
  expect headings.size == attempts.size
  for index, heading in headings { expect heading.starts_with("Attempt {index + 1} of") }
}

test "a report that carries on from another reads as if it had been written at once" {
  attempts = [
    on_teachers_computer(ran(2100, 900)),
    :abandoned(bench.interrupted()),
    on_teachers_computer(ran(1000)),
  ]
  made = each(1, 2)
  earlier = History.from_report(write(sorting(), attempts[..made]))
  expect write(sorting(), attempts[made..], earlier) == write(sorting(), attempts)
}

test "a report's attempts are found again, whole" (
  exercise: Exercise,
  first: Trial,
  others: List<Trial>,
) {
  measured = ([first] + others).map(trial => Attempt.measured(0, trial))
  attempts = measured + [Attempt.abandoned(bench.interrupted())]
  expect History.from_report(write(exercise, attempts)).paragraphs
    == paragraphs(exercise, attempts)[1..attempts.size + 1]
}
