// A calibration says how fast a computer was at one moment.

// The processor time of one round of a workload. That's a few milliseconds on today's computers, so
// the range has room for one that's a thousand times slower.
pub const max_micros = 10_000_000
pub type Micros = Int where 1 <= it <= max_micros
pub type Percent = Int where 0 <= it <= 100

pub data Calibration { calculation_us: Micros, memory_us: Micros }

// Whether `a` took at least as long as `b` on both workloads.
pub spec fn is_no_faster(a: Calibration, b: Calibration) -> Bool {
  a.calculation_us >= b.calculation_us and a.memory_us >= b.memory_us
}

spec fn is_within(a: Int, b: Int, tolerance: Int) -> Bool {
  100 * a <= (100 + tolerance) * b and 100 * b <= (100 + tolerance) * a
}

// Neither calibration took more than `tolerance` percent longer than the other, on either workload.
pub spec fn are_within(a: Calibration, b: Calibration, tolerance: Int) -> Bool {
  is_within(a.calculation_us, b.calculation_us, tolerance)
    and is_within(a.memory_us, b.memory_us, tolerance)
}

// How much longer the slower time is than the faster, in tenths of a percent. It's rounded up, so
// that a drift which is beyond tolerance never looks as if it weren't.
pub fn drift_tenths(a: Micros, b: Micros) -> Int { (1000 * (a - b).abs()).ceil_div(min(a, b)) }

pub fn agree(a: Calibration, b: Calibration, tolerance: Percent) -> Bool {
  claim result == are_within(a, b, tolerance)

  drift_tenths(a.calculation_us, b.calculation_us) <= 10 * tolerance
    and drift_tenths(a.memory_us, b.memory_us) <= 10 * tolerance
}

// The longer time for each workload.
pub fn slower(a: Calibration, b: Calibration) -> Calibration {
  Calibration {
    calculation_us: max(a.calculation_us, b.calculation_us),
    memory_us: max(a.memory_us, b.memory_us),
  }
}

// The shorter time for each workload.
pub fn faster(a: Calibration, b: Calibration) -> Calibration {
  Calibration {
    calculation_us: min(a.calculation_us, b.calculation_us),
    memory_us: min(a.memory_us, b.memory_us),
  }
}

fn plus_tolerance(time: Micros, tolerance: Percent) -> Micros {
  claim every other: Micros {
    if 100 * other <= (100 + tolerance) * time { other <= result }
  }

  claim result >= time

  min(time * (100 + tolerance) / 100, max_micros)
}

// The slowest calibration that would still agree with this one.
pub fn slowest_agreeing(measured: Calibration, tolerance: Percent) -> Calibration {
  Calibration {
    calculation_us: plus_tolerance(measured.calculation_us, tolerance),
    memory_us: plus_tolerance(measured.memory_us, tolerance),
  }
}
