// The computer that's being calibrated.
import tasks
import unix { Process, ProcessControl }
import ./calibration { Calibration }
import ./cpus
import ./workloads { Workloads }

// Why something couldn't be measured, in words for the user.
pub data Trouble { reason: Text }

pub fn interrupted() -> Trouble { Trouble { reason: "the grader was interrupted" } }

// A signal only arrives during a wait, so this waits for one that came since the last.
pub fn is_interrupted() -> Bool { tasks.sleep(1ms) != :woke }

pub port Bench {
  choose_cpu() within forever -> chosen(Int) | failed(Trouble)
  calibrate(cpu: Int) -> Calibration fails Trouble
}

pub fn choose_cpu() -> Int {
  match Bench.choose_cpu() {
    :chosen(cpu) => cpu
    :failed(trouble) => fail trouble
    :timed_out | :canceled | :malformed => fail interrupted()
  }
}

// The workloads are kept between calibrations, so that both read the same physical memory.
pub type ThisComputer { workloads: Workloads }

pub fn ThisComputer.new() -> ThisComputer { ThisComputer { workloads: Workloads() } }

fn keep_to(allowed: [Int]) {
  if ProcessControl.set_affinity(allowed) is :failed(cause) {
    fail Trouble { reason: "couldn't move to another CPU: {cause}" }
  }
}

pub ThisComputer is Bench {
  fn choose_cpu(self) -> Bench.choose_cpu {
    cpu = cpus.choose() catch e {
      if e.reason is :canceled { return :failed(interrupted()) }
      return :failed(Trouble { reason: "couldn't choose a CPU: {e}" })
    }

    :chosen(cpu)
  }

  // It lets go of the CPU afterward, so that watching the student's program doesn't keep it busy.
  fn calibrate(edit self, cpu: Int) -> Calibration {
    claim before Workloads.measure(_) {
      last ProcessControl.set_affinity(kept) returned :done and kept == [cpu]
    }

    allowed = Process.cpus()
    keep_to([cpu])
    measured = @workloads.measure()
    keep_to(allowed)
    measured else fail Trouble { reason: "the workloads' times are out of range" }
  }
}
