// Values that several modules' tests share.
import system { FakeDisk }
import ./bench { Bench }
import ./budget { Budget }
import ./calibration { Calibration, Micros }
import ./exercise { Exercise }
import ./run { Ending, Run, Times }
import ./runner { Runner }
import ./verdict { Trial }

pub fn timed(calculation_us: Micros, memory_us: Micros) -> Calibration {
  Calibration { calculation_us, memory_us }
}

// Two seconds, of which 30% is memory work.
pub fn sorting() -> Exercise {
  Exercise {
    limit_ms: 2000,
    memory_percent: 30,
    tolerance_percent: 10,
    max_attempts: 3,
    wait_ms: 5000,
    max_output_mb: 20,
    max_ram_mb: 500,
    reference: timed(5000, 8000),
  }
}

pub fn ran(processor_ms: Size, machine_ms: Size = 0, ending: Ending = :exited(0)) -> Run {
  Run { times: Times { processor_ms, machine_ms }, ending }
}

pub fn stopped_asleep(asleep_ms: Size) -> Run {
  Run { times: Times { processor_ms: 5, asleep_ms }, ending: :stopped(:asleep) }
}

// The computer is just as fast as the teacher's, so the limit for `sorting` is 2 s.
pub fn steady(run: Run) -> Trial {
  Trial { before: timed(5000, 8000), run, after: timed(5000, 8000) }
}

// The computer starts out as fast as the teacher's, and slows down beyond the tolerance.
pub fn unsteady(run: Run) -> Trial { Trial { ..steady(run), after: timed(9000, 8000) } }

// Gives these calibrations in turn, and then starts over. Each choice of a CPU is a new one.
pub type FakeBench { pub calibrations: List<Calibration>, pub given: Size = 0, pub cpu: Int = -1 }

pub FakeBench is Bench {
  fn choose_cpu(edit self) -> Bench.choose_cpu {
    @cpu += 1
    :chosen(@cpu)
  }

  fn calibrate(edit self, _cpu: Int) -> Calibration {
    @given += 1
    @calibrations[(@given - 1) % @calibrations.size]
  }
}

// Gives these runs in turn, and then starts over.
pub type FakeRunner { pub runs: List<Run>, pub given: Size = 0 }

pub FakeRunner is Runner {
  fn run(edit self, _cpu: Int, _budget: Budget) -> Runner.run {
    @given += 1
    :ran(@runs[(@given - 1) % @runs.size])
  }
}

// The fake program isn't in this /proc, so all that it doesn't use counts as the machine's. The
// scripts in test/ watch real programs.
pub fn bare_proc() -> FakeDisk {
  var disk = FakeDisk.new()
  disk.files["/proc/4242/task/4242/children"] = []
  disk.files["/proc/4242/task/4242/schedstat"] = []
  disk
}
