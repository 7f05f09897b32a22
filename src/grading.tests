import sim
import tasks
import ./run { Run }
import ./samples { FakeBench, FakeRunner, ran, sorting, stopped_asleep, timed }

with Bench = FakeBench { calibrations: [timed(5000, 8000)] },
  Runner = FakeRunner { runs: [ran(1000)] }

fn outcome(exercise: Exercise = sorting()) -> (Verdict, Int) {
  attempts = make_attempts(exercise)
  (final_verdict(exercise, attempts), attempts.size)
}

test "a clear result takes one attempt" {
  (run, expected) = each(
    (ran(1000), Verdict.within_time),
    (ran(2100), Verdict.too_slow),
    (stopped_asleep(5001), Verdict.stuck_waiting),
    (ran(5, ending: :exited(1)), Verdict.unable_to_judge),
    (ran(5, ending: :exceeded(:output)), Verdict.unable_to_judge),
    (ran(5, 9000, :exceeded(:ram)), Verdict.unable_to_judge),
  )
  Runner.runs = [run]
  expect outcome() == (expected, 1)
}

test "a borderline run on a busy machine gets another chance" {
  Runner.runs = [ran(2100, machine_ms: 2000), ran(1900)]
  expect outcome() == (:within_time, 2)
}

test "on a busy machine, a run is repeated up to three times its limit" {
  (run, expected) = each(
    (ran(1400, machine_ms: 141), (Verdict.unable_to_judge, 3)),
    (ran(1400, machine_ms: 140), (Verdict.too_slow, 1)),
    (ran(3000, machine_ms: 1000), (Verdict.unable_to_judge, 3)),
    (ran(3001, machine_ms: 1000), (Verdict.too_slow, 1)),
  )
  Runner.runs = [run]
  expect outcome(Exercise { ..sorting(), limit_ms: 1000 }) == expected
}

test "a slow program is too slow once the computer settles" {
  Bench.calibrations = [timed(5000, 8000), timed(9000, 8000), timed(5000, 8000), timed(5000, 8000)]
  Runner.runs = [ran(9000)]
  expect outcome() == (:too_slow, 2)
}

test "a computer that never settles is given up on at the cap" {
  Bench.calibrations = [timed(5000, 8000), timed(9000, 8000)]
  Runner.runs = [ran(9000)]
  max_attempts = each(1, 3, 100)
  expect outcome(Exercise { ..sorting(), max_attempts }) == (:unable_to_judge, max_attempts)
  expect Runner.run.calls.size == max_attempts
}

test "attempts that were made before count against the cap" {
  Bench.calibrations = [timed(5000, 8000), timed(9000, 8000)]
  Runner.runs = [ran(9000)]
  (used, left) = each((1, 2), (2, 1))
  expect make_attempts(sorting(), used).size == left
  expect Runner.run.calls.size == left
}

test "each attempt keeps to one CPU, and has calibrations and a budget of its own" {
  Bench.calibrations = [
    timed(5000, 8000),
    timed(9000, 8000),
    timed(15_000, 24_000),
    timed(15_001, 24_000),
  ]
  Runner.runs = [ran(2700), ran(5000)]
  expect make_attempts(sorting()) == [
    Attempt.measured(0, Trial {
      before: timed(5000, 8000),
      run: ran(2700),
      after: timed(9000, 8000),
    }),
    :measured(1, Trial {
      before: timed(15_000, 24_000),
      run: ran(5000),
      after: timed(15_001, 24_000),
    }),
  ]
  expect Bench.calibrate.calls.map(call => call.args.cpu) == [0, 0, 1, 1]
  expect Runner.run.calls.map(call => (call.args.cpu, call.args.budget.processor_ms))
    == [(0, 2750), (1, 8250)]
}

test "an interruption keeps the earlier attempts, and starts no more" {
  Runner.run.answer_next(:ran(ran(2100, machine_ms: 2000)))
  Runner.run.answer_next(:canceled)
  attempts = make_attempts(sorting())
  expect attempts is [:measured(_, _), :abandoned(_)]
  expect final_verdict(sorting(), attempts) == :unable_to_judge
}

// Each run takes 100 ms, and is over before the grader has noticed any signal. With none, it fails.
data HeedlessRunner { outcome: Run? }

HeedlessRunner is Runner {
  fn run(self, _cpu: Int, _budget: Budget) -> Runner.run {
    _ = tasks.uncanceled(forever, () => tasks.sleep(100ms))
    if @outcome is some(run) { :ran(run) } else { :failed(Trouble { reason: "it was lost" }) }
  }
}

test "an interrupted attempt is abandoned as such, however its program ended" (outcome: Run?) {
  sim.set_max_delay(0ms)
  signal_at = each(0ms, 1ms, 99ms)
  attempts = with Runner = HeedlessRunner { outcome } {
    tasks.cancel_when(() => make_attempts(sorting()), () => { _ = tasks.sleep(signal_at) })
  }

  expect attempts == [Attempt.abandoned(bench.interrupted())]
}
