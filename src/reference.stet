// Calibrates the teacher's computer. Every school's limit depends on this, so one calibration isn't
// trusted until the next agrees with it.
import ./bench { Bench, Trouble }
import ./calibration { Calibration, Percent }

const max_calibrations = 8

// Of the two, the faster is kept, since that gives students the longer limit.
pub fn measure(tolerance: Percent) -> Calibration {
  cpu = bench.choose_cpu()
  var previous = Bench.calibrate(cpu)
  for _ in 1..max_calibrations {
    next = Bench.calibrate(cpu)
    if calibration.agree(previous, next, tolerance) { return calibration.faster(previous, next) }
    previous = next
  }

  fail Trouble {
    reason: "this computer's speed keeps changing by over {tolerance}%, so close other programs and try again",
  }
}
