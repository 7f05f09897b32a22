// What a verdict means to the student who gets it, in terms of what was measured. These definitions
// don't ask how a run is judged, so a slip there can't change them too.
import ./calibration { are_within, slowest_agreeing }
import ./exercise { Exercise }
import ./grading { Attempt }
import ./limit { scaled_ms }
import ./verdict { Trial, Verdict }

// The limit is also no longer than either calibration could justify.
spec fn finished_in_time(exercise: Exercise, trial: Trial) -> Bool {
  most_used = trial.run.times.processor_ms + trial.run.times.untimed_ms
  tolerance = exercise.tolerance_percent
  trial.run.ending == :exited(0)
    and most_used <= trial.limit_ms(exercise)
    and most_used <= scaled_ms(exercise, slowest_agreeing(trial.before, tolerance))
    and most_used <= scaled_ms(exercise, slowest_agreeing(trial.after, tolerance))
}

spec fn was_busy(trial: Trial) -> Bool {
  times = trial.run.times
  times.machine_ms > 20 and 10 * times.machine_ms > times.processor_ms
}

// Other work on a busy machine may have as much as tripled the run's processor time.
pub spec fn is_excused(exercise: Exercise, trial: Trial) -> Bool {
  was_busy(trial) and trial.run.times.processor_ms <= 3 * trial.limit_ms(exercise)
}

// Only processor time counts, and no kind of waiting.
spec fn was_too_slow(exercise: Exercise, trial: Trial) -> Bool {
  used = trial.run.times.processor_ms
  are_within(trial.before, trial.after, exercise.tolerance_percent)
    and used > trial.limit_ms(exercise)
    and used > scaled_ms(exercise, trial.before)
    and used > scaled_ms(exercise, trial.after)
    and not is_excused(exercise, trial)
}

spec fn overslept(exercise: Exercise, trial: Trial) -> Bool {
  trial.run.ending == :stopped(:asleep) and trial.run.times.asleep_ms > exercise.wait_ms
}

// Inside its limit, the program crashed, exited with an error or went over an allowance.
pub spec fn failed_in_time(exercise: Exercise, attempt: Attempt) -> Bool {
  attempt is :measured(_, trial)
    and trial.run.times.processor_ms <= trial.limit_ms(exercise)
    and trial.run.ending is :exited(_) | :killed(_) | :exceeded(_)
    and trial.run.ending != :exited(0)
}

spec fn is_clear_cut(exercise: Exercise, trial: Trial) -> Bool {
  finished_in_time(exercise, trial) or overslept(exercise, trial) or was_too_slow(exercise, trial)
}

pub spec fn bears_out(exercise: Exercise, attempt: Attempt, decided: Verdict) -> Bool {
  :measured(_, trial) = attempt else return decided == :unable_to_judge
  match decided {
    :within_time => finished_in_time(exercise, trial)
    :too_slow => was_too_slow(exercise, trial)
    :stuck_waiting => overslept(exercise, trial)
    :unable_to_judge => not is_clear_cut(exercise, trial)
  }
}

// The last attempt bears the verdict out, and no clear result before it was passed over.
pub spec fn is_fair(exercise: Exercise, attempts: [Attempt], decided: Verdict) -> Bool {
  attempts.size > 0
    and bears_out(exercise, attempts[attempts.size - 1], decided)
    and every index in 0..attempts.size - 1 {
      bears_out(exercise, attempts[index], :unable_to_judge)
    }
}

// Something that was measured casts doubt on the attempt, so repeating it isn't just another go.
pub spec fn is_doubtful(exercise: Exercise, attempt: Attempt) -> Bool {
  :measured(_, trial) = attempt else return false
  if trial.run.times.processor_ms > trial.limit_ms(exercise) {
    was_busy(trial) or not are_within(trial.before, trial.after, exercise.tolerance_percent)
  } else {
    trial.run.ending is :stopped(_)
      or (trial.run.ending == :exited(0) and trial.run.times.untimed_ms > 0)
  }
}

// Other work may be all that kept the program from passing.
pub spec fn was_spoiled(exercise: Exercise, attempt: Attempt) -> Bool {
  :measured(_, trial) = attempt else return false
  used = trial.run.times.processor_ms
  if used <= trial.limit_ms(exercise) { return trial.run.ending == :stopped(:machine) }

  is_steady = are_within(trial.before, trial.after, exercise.tolerance_percent)
  not overslept(exercise, trial) and (not is_steady or is_excused(exercise, trial))
}

pub proof fn verdict_is_borne_out(exercise: Exercise, attempt: Attempt) {
  claim bears_out(exercise, attempt, attempt.verdict(exercise))

  if attempt is :measured(_, trial) {
    verdict.disturbance_buys_no_more_than_the_tolerance(exercise, trial)
    if attempt.verdict(exercise) == :too_slow {
      verdict.too_slow_by_both_calibrations(exercise, trial)
    }
  }
}
