// What the teacher decides about an exercise.
import ./calibration { Calibration, Percent }

pub type Allowance = Int where 1 <= it <= 3_600_000  // In milliseconds, up to an hour.
pub type AttemptCap = Int where 1 <= it <= 100
pub type Megabytes = Int where 1 <= it <= 1_000_000

// An exercise file that doesn't give these allowances gets the defaults too.
pub const default_output_mb = 100
pub const default_ram_mb = 1000

pub data Exercise {
  // The processor time that's allowed on the teacher's computer.
  limit_ms: Allowance,
  // The share of that time which is memory work. The rest is calculation.
  memory_percent: Percent,
  // How far the calibrations before and after a run may differ.
  tolerance_percent: Percent,
  max_attempts: AttemptCap,
  // How long a program may sleep or block. It isn't scaled, as a slow computer sleeps no longer.
  wait_ms: Allowance,
  // What a program may write to each output file, and hold in RAM. These aren't scaled either.
  max_output_mb: Megabytes = default_output_mb,
  max_ram_mb: Megabytes = default_ram_mb,
  // The calibration of the teacher's computer.
  reference: Calibration,
}
