// Scales the teacher's limit to a computer. Both divisions round up, in the student's favor, and to
// the digits that the report shows, so that anyone can repeat the arithmetic by hand.
import ./calibration { Calibration, Micros, is_no_faster }
import ./exercise { Exercise }

// How many times as long a workload took as on the teacher's computer, in thousandths.
pub fn slowdown(here: Micros, reference: Micros) -> Int {
  claim 1 <= result <= 1000 * calibration.max_micros
  claim (result - 1) * reference < 1000 * here <= result * reference

  (1000 * here).ceil_div(reference)
}

pub fn scaled_ms(exercise: Exercise, here: Calibration) -> Int {
  claim 1 <= result <= 36_000_000_000_000

  calculation = slowdown(here.calculation_us, exercise.reference.calculation_us)
  memory = slowdown(here.memory_us, exercise.reference.memory_us)
  blend = (100 - exercise.memory_percent) * calculation + exercise.memory_percent * memory
  (exercise.limit_ms * blend).ceil_div(100 * 1000)
}

pub proof fn slower_is_never_shorter(exercise: Exercise, slow: Calibration, fast: Calibration) {
  require is_no_faster(slow, fast)

  claim scaled_ms(exercise, slow) >= scaled_ms(exercise, fast)
}

// A computer that's `times` as slow at everything gets just that many times the limit.
pub proof fn scales_in_proportion(exercise: Exercise, here: Calibration, times: Int) {
  require here.calculation_us == times * exercise.reference.calculation_us
  require here.memory_us == times * exercise.reference.memory_us

  claim scaled_ms(exercise, here) == times * exercise.limit_ms

  prove slowdown(here.calculation_us, exercise.reference.calculation_us) == 1000 * times
  prove slowdown(here.memory_us, exercise.reference.memory_us) == 1000 * times
}

// Take a program that has the exercise's mix, and just meets the limit on the teacher's computer.
// If its two parts slow down as the workloads did, it still meets the limit here. Both sides are
// multiplied by the teacher's two times, so that nothing is divided.
pub proof fn rounding_never_costs_the_student(exercise: Exercise, here: Calibration) {
  spec reference = exercise.reference
  spec both = reference.calculation_us * reference.memory_us
  spec share = exercise.memory_percent
  spec exact = (100 - share) * here.calculation_us * reference.memory_us
    + share * here.memory_us * reference.calculation_us
  claim 100 * scaled_ms(exercise, here) * both >= exercise.limit_ms * exact

  spec calculation = slowdown(here.calculation_us, reference.calculation_us)
  spec memory = slowdown(here.memory_us, reference.memory_us)
  spec blend = (100 - share) * calculation + share * memory

  // The calculation's slowdown was rounded up.
  scale_both(
    1000 * here.calculation_us,
    calculation * reference.calculation_us,
    (100 - share) * reference.memory_us,
  )

  // So was the memory's.
  scale_both(1000 * here.memory_us, memory * reference.memory_us, share * reference.calculation_us)
  prove 1000 * exact <= blend * both  // So their blend is at least the exact one.

  // The limit is the teacher's times that blend, rounded up again.
  scale_both(1000 * exact, blend * both, exercise.limit_ms)
  scale_both(exercise.limit_ms * blend, 100_000 * scaled_ms(exercise, here), both)
}

proof fn scale_both(low: Int, high: Int, factor: Int) {
  require low <= high, factor >= 0

  claim low * factor <= high * factor
}
