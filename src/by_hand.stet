// How a teacher works out a limit and a finding, from the numbers that a report gives. The spec
// functions call none of the program's arithmetic, or they'd be no check on it.
import ./calibration { drift_tenths }
import ./exercise { Exercise }
import ./limit
import ./verdict { Finding, Trial }

// The thresholds at the top of a report.
pub const busy_wait_ms = 20
pub const busy_percent = 10
pub const borderline_percent = 200

// One workload's times, as in its row of the report.
pub spec data Row { before: Int, after: Int, teachers: Int, tolerance: Int }

pub spec fn calculation(exercise: Exercise, trial: Trial) -> Row {
  Row {
    before: trial.before.calculation_us,
    after: trial.after.calculation_us,
    teachers: exercise.reference.calculation_us,
    tolerance: exercise.tolerance_percent,
  }
}

pub spec fn memory(exercise: Exercise, trial: Trial) -> Row {
  Row {
    before: trial.before.memory_us,
    after: trial.after.memory_us,
    teachers: exercise.reference.memory_us,
    tolerance: exercise.tolerance_percent,
  }
}

// Every divisor here is positive.
spec fn divide_up(top: Int, bottom: Int) -> Int {
  if bottom > 0 { top.ceil_div(bottom) } else { 0 }
}

spec fn Row.faster(self) -> Int { min(@before, @after) }
spec fn Row.slower(self) -> Int { max(@before, @after) }

// In tenths of a percent.
pub spec fn Row.drift(self) -> Int { divide_up(1000 * (@slower() - @faster()), @faster()) }

pub spec fn Row.counted(self) -> Int { min(@slower(), @faster() * (100 + @tolerance) / 100) }

// In thousandths.
pub spec fn Row.slowdown(self) -> Int { divide_up(1000 * @counted(), @teachers) }

pub spec fn is_steady(exercise: Exercise, trial: Trial) -> Bool {
  max(calculation(exercise, trial).drift(), memory(exercise, trial).drift())
    <= 10 * exercise.tolerance_percent
}

pub spec fn limit_ms(exercise: Exercise, trial: Trial) -> Int {
  blend = (100 - exercise.memory_percent) * calculation(exercise, trial).slowdown()
    + exercise.memory_percent * memory(exercise, trial).slowdown()
  divide_up(exercise.limit_ms * blend, 100_000)
}

pub spec fn finding(exercise: Exercise, trial: Trial) -> Finding {
  times = trial.run.times
  ending = trial.run.ending
  allowed = limit_ms(exercise, trial)
  was_busy =
    times.machine_ms > busy_wait_ms and 100 * times.machine_ms > busy_percent * times.processor_ms

  if ending == :stopped(:asleep) and times.asleep_ms > exercise.wait_ms { return :slept_too_long }
  if times.processor_ms > allowed {
    if not is_steady(exercise, trial) { return :calibrations_disagree }
    is_borderline = 100 * (times.processor_ms - allowed) <= borderline_percent * allowed
    if was_busy and is_borderline { return :borderline_and_busy }
    return :over_limit
  }

  if ending is :stopped(_) { return :stopped_early }
  if ending != :exited(0) { return :program_failed }
  if times.processor_ms + times.untimed_ms > allowed { :work_untimed } else { :within_limit }
}

pub proof fn gives_the_programs_answers(exercise: Exercise, trial: Trial) {
  spec counted = trial.counted(exercise)
  spec first = calculation(exercise, trial)
  claim first.counted() == counted.calculation_us
  claim first.drift() == drift_tenths(trial.before.calculation_us, trial.after.calculation_us)
  claim first.slowdown()
    == limit.slowdown(counted.calculation_us, exercise.reference.calculation_us)

  spec second = memory(exercise, trial)
  claim second.counted() == counted.memory_us
  claim second.drift() == drift_tenths(trial.before.memory_us, trial.after.memory_us)
  claim second.slowdown() == limit.slowdown(counted.memory_us, exercise.reference.memory_us)

  claim is_steady(exercise, trial) == trial.calibrations_agree(exercise)
  claim limit_ms(exercise, trial) == trial.limit_ms(exercise)
  claim finding(exercise, trial) == verdict.judge(exercise, trial)
}
