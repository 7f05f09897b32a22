import ./bench
import ./grading { Attempt }
import ./report
import ./samples { ran, sorting, unsteady }

test "an attempt in a report counts against the cap, unless it was a failed start" {
  (attempt, used) = each(
    (Attempt.measured(0, unsteady(ran(9000))), 1),
    (Attempt.abandoned(bench.interrupted()), 1),
    (Attempt.abandoned(failed_start.because("access is denied")), 0),
    (Attempt.abandoned(failed_start.not_runnable()), 0),
  )
  found = History.from_report(report.write(sorting(), [attempt]))
  expect (found.paragraphs.size, found.used) == (1, used)
}
