// How a teacher works out a limit and a finding, from the numbers that a report gives. The spec
// functions call none of the program's arithmetic, or they'd be no check on it.
import ./calibration { Micros }
import ./exercise { Exercise }
import ./limit
import ./verdict { Finding, Trial }

// One workload's times, as in its row of the report.
pub spec data Row { before: Int, after: Int, teachers: Int, tolerance: Int }

pub spec fn calculation(exercise: Exercise, trial: Trial) -> Row {
  Row {
    before: trial.before.calculation_us,
    after: trial.after.calculation_us,
    teachers: exercise.reference.calculation_us,
    tolerance: exercise.tolerance_percent,
  }
}

pub spec fn memory(exercise: Exercise, trial: Trial) -> Row {
  Row {
    before: trial.before.memory_us,
    after: trial.after.memory_us,
    teachers: exercise.reference.memory_us,
    tolerance: exercise.tolerance_percent,
  }
}

// Every divisor here is positive.
spec fn divide_up(top: Int, bottom: Int) -> Int {
  if bottom > 0 { top.ceil_div(bottom) } else { 0 }
}

spec fn Row.faster(self) -> Int { min(@before, @after) }
spec fn Row.slower(self) -> Int { max(@before, @after) }

// In tenths of a percent.
pub spec fn Row.drift(self) -> Int { divide_up(1000 * (@slower() - @faster()), @faster()) }

pub spec fn Row.counted(self) -> Int { min(@slower(), @faster() * (100 + @tolerance) / 100) }

// In thousandths.
pub spec fn Row.slowdown(self) -> Int { divide_up(1000 * @counted(), @teachers) }

pub spec fn is_steady(exercise: Exercise, trial: Trial) -> Bool {
  max(calculation(exercise, trial).drift(), memory(exercise, trial).drift())
    <= 10 * exercise.tolerance_percent
}

pub spec fn limit_ms(exercise: Exercise, trial: Trial) -> Int {
  blend = (100 - exercise.memory_percent) * calculation(exercise, trial).slowdown()
    + exercise.memory_percent * memory(exercise, trial).slowdown()
  divide_up(exercise.limit_ms * blend, 100_000)
}

pub spec fn finding(exercise: Exercise, trial: Trial) -> Finding {
  times = trial.run.times
  ending = trial.run.ending
  allowed = limit_ms(exercise, trial)
  was_busy = times.machine_ms > 20 and 10 * times.machine_ms > times.processor_ms

  if ending == :stopped(:asleep) and times.asleep_ms > exercise.wait_ms { return :slept_too_long }
  if times.processor_ms > allowed {
    if not is_steady(exercise, trial) { return :calibrations_disagree }
    if was_busy and 4 * times.processor_ms <= 5 * allowed { return :crowded_near_limit }
    return :over_limit
  }

  if ending is :stopped(_) { return :stopped_early }
  if ending != :exited(0) { return :program_failed }
  if times.processor_ms + times.untimed_ms > allowed { :work_untimed } else { :within_limit }
}

pub proof fn gives_the_programs_answers(exercise: Exercise, trial: Trial) {
  claim calculation(exercise, trial).counted() == trial.counted(exercise).calculation_us
  claim memory(exercise, trial).counted() == trial.counted(exercise).memory_us
  claim is_steady(exercise, trial) == trial.calibrations_agree(exercise)
  claim limit_ms(exercise, trial) == trial.limit_ms(exercise)
  claim finding(exercise, trial) == verdict.judge(exercise, trial)

  same_drift(calculation(exercise, trial), trial.before.calculation_us, trial.after.calculation_us)
  same_drift(memory(exercise, trial), trial.before.memory_us, trial.after.memory_us)

  spec counted = trial.counted(exercise)
  same_slowdown(
    calculation(exercise, trial),
    counted.calculation_us,
    exercise.reference.calculation_us,
  )
  same_slowdown(memory(exercise, trial), counted.memory_us, exercise.reference.memory_us)
}

pub proof fn same_drift(row: Row, before: Micros, after: Micros) {
  require row.before == before, row.after == after

  claim row.drift() == calibration.drift_tenths(before, after)
}

pub proof fn same_slowdown(row: Row, counted: Micros, teachers: Micros) {
  require row.counted() == counted, row.teachers == teachers

  claim row.slowdown() == limit.slowdown(counted, teachers)
}
