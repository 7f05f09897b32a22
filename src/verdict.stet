// Judges one run, from the calibrations on either side of it.
import ./calibration { Calibration, are_within }
import ./exercise { Exercise }
import ./limit
import ./run { Run, Times }

// On a busy machine, a run that's over its limit by no more than this is borderline.
pub const borderline_percent = 200

// The machine was busy if a run waited for it for more than this share of its processor time.
// Other work then had turns with its caches, which costs processor time too.
pub const busy_percent = 10

// Shorter waits than this can't be told from the cost of starting and watching a program.
pub const unnoticed_wait_ms = 20

pub table Verdict | words: Str {
  within_time     | "within time"
  too_slow        | "too slow"
  stuck_waiting   | "stuck waiting"
  unable_to_judge | "unable to judge"
}

// What one run showed. `verdict` is what it comes to if no other run follows it.
pub table Finding       | verdict: Verdict | is_worth_repeating: Bool {
  within_limit          | :within_time     | false
  over_limit            | :too_slow        | false
  slept_too_long        | :stuck_waiting   | false
  program_failed        | :unable_to_judge | false
  calibrations_disagree | :unable_to_judge | true
  borderline_and_busy   | :unable_to_judge | true
  stopped_early         | :unable_to_judge | true
  work_untimed          | :unable_to_judge | true
}

pub data Trial { before: Calibration, run: Run, after: Calibration }

// The calibration that sets the limit. The student gets the benefit of the slower one, but only as
// far as the tolerance, so that disturbing a calibration can't buy a much longer limit.
pub fn Trial.counted(self, exercise: Exercise) -> Calibration {
  best = calibration.faster(@before, @after)
  ceiling = calibration.slowest_agreeing(best, exercise.tolerance_percent)
  calibration.faster(calibration.slower(@before, @after), ceiling)
}

pub fn Trial.limit_ms(self, exercise: Exercise) -> Int {
  limit.scaled_ms(exercise, @counted(exercise))
}

pub fn Trial.calibrations_agree(self, exercise: Exercise) -> Bool {
  calibration.agree(@before, @after, exercise.tolerance_percent)
}

// The most processor time that's still borderline.
pub fn borderline_ms(limit_ms: Int) -> Int { limit_ms * (100 + borderline_percent) / 100 }

pub fn is_machine_busy(times: Times) -> Bool {
  times.machine_ms > max(unnoticed_wait_ms, times.processor_ms * busy_percent / 100)
}

pub fn judge(exercise: Exercise, trial: Trial) -> Finding {
  spec verdict = result.verdict
  spec used = trial.run.times.processor_ms
  spec most_used = used + trial.run.times.untimed_ms
  spec is_steady = are_within(trial.before, trial.after, exercise.tolerance_percent)
  spec allowed = trial.limit_ms(exercise)

  // Too slow takes calibrations that agree, and processor time that's over the limit.
  claim if verdict == :too_slow { is_steady and used > allowed }
  claim if verdict == :within_time { trial.run.ending == :exited(0) and most_used <= allowed }
  claim (verdict == :stuck_waiting)
    == (trial.run.ending == :stopped(:asleep) and trial.run.times.asleep_ms > exercise.wait_ms)

  // A steady computer does give verdicts, and a borderline run on a busy machine is repeated.
  claim if is_steady and trial.run.ending == :exited(0) {
    is_within_triple = used <= 3 * allowed
    was_busy = trial.run.times.machine_ms > 20 and 10 * trial.run.times.machine_ms > used
    if most_used <= allowed {
      verdict == :within_time
    } else if used <= allowed or (is_within_triple and was_busy) {
      result.is_worth_repeating
    } else {
      verdict == :too_slow
    }
  }

  run = trial.run
  if run.ending == :stopped(:asleep) and run.times.asleep_ms > exercise.wait_ms {
    return :slept_too_long
  }

  limit_ms = trial.limit_ms(exercise)
  if run.times.processor_ms <= limit_ms {
    return match run.ending {
      :exited(0) if run.times.most_processor_ms() > limit_ms => :work_untimed
      :exited(0) => :within_limit
      :exited(_) | :killed(_) | :exceeded(_) => :program_failed
      :stopped(_) => :stopped_early
    }
  }

  if not trial.calibrations_agree(exercise) { return :calibrations_disagree }

  is_borderline = run.times.processor_ms <= borderline_ms(limit_ms)
  if is_borderline and is_machine_busy(run.times) { :borderline_and_busy } else { :over_limit }
}

// Going over an allowance of space is judged just as a crash at that moment would be.
pub proof fn excess_is_like_a_crash(exercise: Exercise, trial: Trial, signal: Int) {
  require trial.run.ending is :exceeded(_)

  spec crashed = Trial { ..trial, run: Run { ..trial.run, ending: :killed(signal) } }
  spec found = judge(exercise, trial)
  claim found == judge(exercise, crashed)
  claim found.verdict != :within_time
  claim if trial.run.times.processor_ms <= trial.limit_ms(exercise) {
    found.verdict == :unable_to_judge and not found.is_worth_repeating
  }
}

// A student can't be told "by the other calibration, you'd have passed".
pub proof fn too_slow_by_both_calibrations(exercise: Exercise, trial: Trial) {
  require judge(exercise, trial).verdict == :too_slow

  claim trial.run.times.processor_ms > limit.scaled_ms(exercise, trial.before)
  claim trial.run.times.processor_ms > limit.scaled_ms(exercise, trial.after)

  limit.slower_is_never_shorter(exercise, trial.counted(exercise), trial.before)
  limit.slower_is_never_shorter(exercise, trial.counted(exercise), trial.after)
}

// A longer wait for the machine never turns a verdict against the student.
pub proof fn waiting_is_never_blamed(exercise: Exercise, quiet: Trial, busy: Trial) {
  require busy.before == quiet.before, busy.after == quiet.after
  require busy.run.ending == quiet.run.ending
  require busy.run.times.processor_ms == quiet.run.times.processor_ms
  require busy.run.times.asleep_ms == quiet.run.times.asleep_ms
  require busy.run.times.machine_ms >= quiet.run.times.machine_ms
  require busy.run.times.untimed_ms >= quiet.run.times.untimed_ms

  spec was = judge(exercise, quiet).verdict
  spec now = judge(exercise, busy).verdict
  spec is_more_doubtful = busy.run.times.untimed_ms > quiet.run.times.untimed_ms
  claim now == was
    or (now == :unable_to_judge
      and (was == :too_slow or (was == :within_time and is_more_doubtful)))
}

// The limit that a run is held to doesn't shrink when either of its calibrations is slower.
pub proof fn slower_trial_has_no_shorter_limit(exercise: Exercise, slow: Trial, fast: Trial) {
  require calibration.is_no_faster(slow.before, fast.before)
  require calibration.is_no_faster(slow.after, fast.after)

  claim slow.limit_ms(exercise) >= fast.limit_ms(exercise)

  limit.slower_is_never_shorter(exercise, slow.counted(exercise), fast.counted(exercise))
}

// A run that's within time would be on any slower computer too, even an unsteady one.
pub proof fn slower_never_takes_a_pass_away(exercise: Exercise, slow: Trial, fast: Trial) {
  require calibration.is_no_faster(slow.before, fast.before)
  require calibration.is_no_faster(slow.after, fast.after)
  require slow.run == fast.run, judge(exercise, fast).verdict == :within_time

  claim judge(exercise, slow).verdict == :within_time

  slower_trial_has_no_shorter_limit(exercise, slow, fast)
}

// However slow one calibration is, the limit stays within what the other one could justify.
pub proof fn disturbance_buys_no_more_than_the_tolerance(exercise: Exercise, trial: Trial) {
  spec by_before = calibration.slowest_agreeing(trial.before, exercise.tolerance_percent)
  spec by_after = calibration.slowest_agreeing(trial.after, exercise.tolerance_percent)
  claim are_within(trial.before, by_before, exercise.tolerance_percent)
  claim are_within(trial.after, by_after, exercise.tolerance_percent)
  claim trial.limit_ms(exercise) <= limit.scaled_ms(exercise, by_before)
  claim trial.limit_ms(exercise) <= limit.scaled_ms(exercise, by_after)

  limit.slower_is_never_shorter(exercise, by_before, trial.counted(exercise))
  limit.slower_is_never_shorter(exercise, by_after, trial.counted(exercise))
}
