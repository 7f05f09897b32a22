// What the teacher decides about an exercise.
import ./calibration { Calibration, Percent }

pub type Allowance = Int where 1 <= it <= 3_600_000  // In milliseconds, up to an hour.
pub type AttemptCap = Int where 1 <= it <= 100

pub data Exercise {
  // The processor time that's allowed on the teacher's computer.
  limit_ms: Allowance,
  // The share of that time which is memory work. The rest is calculation.
  memory_percent: Percent,
  // How far the calibrations before and after a run may differ.
  tolerance_percent: Percent,
  max_attempts: AttemptCap,
  // How long a program may sleep or block. It isn't scaled, as a slow computer sleeps no longer.
  wait_ms: Allowance,
  // The calibration of the teacher's computer.
  reference: Calibration,
}
