// Decides when to stop a program that hasn't finished.
import ./calibration { Calibration, slowest_agreeing }
import ./exercise { Exercise }
import ./limit
import ./promises
import ./run { Overrun, Times }
import ./verdict { Trial }

// Unless the machine is busy, a run is stopped once it's this far past any limit that it could be
// given.
const overrun_percent = 25

// On a swamped machine a run could take any amount of time. It's given up on once it has waited
// this many times its processor budget, and a little more, which matters for short limits.
const patience = 10
const extra_patience_ms = 2000

// While a program runs, its processor time is only known in whole ticks. The exact figure at its
// end can leave less room for sleep, so a sleeper isn't stopped until it's clearly over its
// allowance.
const sleep_margin_ms = 100

const bytes_per_mb = 1_000_000

// The most that each of a run's times may be, and each of its output files, and its RAM.
pub data Budget {
  processor_ms: Int,
  // While the machine is busy, a run may go on until it has used this much.
  busy_processor_ms: Int,
  machine_ms: Int,
  asleep_ms: Int,
  output_bytes: Size,
  ram_bytes: Size,
} where processor_ms <= busy_processor_ms

// The limit isn't known until the second calibration, so this allows for the slowest one that could
// agree with the first.
pub fn Budget.new(exercise: Exercise, before: Calibration) -> Budget {
  // The allowances of space are the same on every computer.
  claim result.output_bytes == 1_000_000 * exercise.max_output_mb
  claim result.ram_bytes == 1_000_000 * exercise.max_ram_mb

  longest_limit = limit.scaled_ms(exercise, slowest_agreeing(before, exercise.tolerance_percent))
  processor_ms = longest_limit * (100 + overrun_percent) / 100
  Budget {
    processor_ms,
    busy_processor_ms: verdict.borderline_ms(longest_limit),
    machine_ms: patience * processor_ms + extra_patience_ms,
    asleep_ms: exercise.wait_ms + sleep_margin_ms,
    output_bytes: exercise.max_output_mb * bytes_per_mb,
    ram_bytes: exercise.max_ram_mb * bytes_per_mb,
  }
}

fn Budget.processor_ms_for(self, times: Times) -> Int {
  if verdict.is_machine_busy(times) { @busy_processor_ms } else { @processor_ms }
}

pub fn Budget.overrun(self, times: Times) -> Overrun? {
  claim if result == :processor { times.processor_ms > @processor_ms_for(times) }
  claim if result == :asleep { times.asleep_ms > @asleep_ms }
  claim if result == :machine { times.machine_ms > @machine_ms }
  claim (result is none)
    == (times.processor_ms <= @processor_ms_for(times)
      and times.asleep_ms <= @asleep_ms
      and times.machine_ms <= @machine_ms)

  if times.processor_ms > @processor_ms_for(times) { return :processor }
  if times.asleep_ms > @asleep_ms { return :asleep }
  if times.machine_ms > @machine_ms { return :machine }
  none
}

// Whatever the second calibration turns out to be, a run that's stopped for its processor time had
// no chance left of passing, or of being borderline.
pub proof fn never_stopped_too_soon(exercise: Exercise, trial: Trial) {
  require Budget(exercise, trial.before).overrun(trial.run.times) == :processor

  claim verdict.judge(exercise, trial) is :over_limit | :calibrations_disagree | :slept_too_long
  claim not promises.is_excused(exercise, trial)

  verdict.disturbance_buys_no_more_than_the_tolerance(exercise, trial)
}
