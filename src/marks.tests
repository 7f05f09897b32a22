import ./bench
import ./run { Ending, Run, Times }
import ./samples { ran, sorting, steady, stopped_asleep, unsteady }

// The limit is 2 s.
fn mark_of(run: Run, is_steady: Bool = true) -> Mark? {
  by_ending(sorting(), :measured(0, if is_steady { steady(run) } else { unsteady(run) }))
}

test "only a run that's within time is marked by its answer" {
  expect mark_of(ran(2000)) is none
  expect mark_of(ran(2001)) == :too_slow
  expect mark_of(stopped_asleep(5001)) == :stuck_waiting
}

test "a program has failed only if it went wrong inside its limit" {
  ending = each(Ending.exited(1), :killed(11), :exceeded(:output), :exceeded(:ram))
  expect mark_of(ran(2000, ending: ending), each(true, false)) == :failed
  expect mark_of(ran(2001, ending: ending)) == :too_slow
  expect mark_of(ran(9000, ending: ending), is_steady: false) == :unable_to_judge
}

test "a run that was disturbed or abandoned is left undecided" {
  untimed = Run { times: Times { machine_ms: 3000, untimed_ms: 3000 }, ending: :exited(0) }
  run = each(ran(2100, machine_ms: 2000), ran(900, 40_000, :stopped(:machine)), untimed)
  expect mark_of(run) == :unable_to_judge
  expect by_ending(sorting(), :abandoned(bench.interrupted())) == :unable_to_judge
}

test "the score counts the passes, unless a result is undecided" {
  decided: List<Mark> = [:passed, :wrong_answer(1), :too_slow, :stuck_waiting, :failed, :passed]
  expect score(decided) == 2
  expect score(decided + [each(Mark.unable_to_judge, :not_run)]) is none
}
