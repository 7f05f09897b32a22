import exec { FakeExec, FakeStreams, Script, Scripts }
import sim
import system { FakeDisk }
import unix { FakeProcess, Process, ProcessControl }
import ./run { Times }

// The fake program isn't in this /proc, so all that it doesn't use counts as the machine's. The
// scripts in test/ watch real programs.
fn bare_proc() -> FakeDisk {
  var disk = FakeDisk.new()
  disk.files["/proc/4242/task/4242/children"] = []
  disk.files["/proc/4242/task/4242/schedstat"] = []
  disk
}

with Exec, Scripts = FakeExec.new(),
  Net = FakeStreams.new(),
  Process, ProcessControl = FakeProcess.new(),
  Fs, Disk, FileInfo, FileControl = bare_proc()

fn run_on_cpu_2() -> Student.run {
  program = Program { words: ["sort", "-n"], redirects: Redirects {} }
  program.run(2, Budget { processor_ms: 1000, machine_ms: 3000, asleep_ms: 2000 })
}

test "a program runs on the chosen CPU, and is charged its user and system time" {
  sim.set_max_delay(0ms)
  Exec.register("sort", Script {
    code: 3,
    steps: [:sleep(1s)],
    resource_usage: (400_000, 50_900, none),
  })

  expect run_on_cpu_2()
    == :ran(Run { times: Times { processor_ms: 450, machine_ms: 550 }, ending: :exited(3) })
  expect Exec.calls == [["sort", "-n"]]
  expect Exec.start_settings[0].cpus == [2]
}

test "a program that the machine never lets finish is stopped, though it ignores signals" {
  sim.set_max_delay(0ms)
  Exec.register("sort", Script { steps: [:sleep(1h)], ignores_signals: true })
  expect run_on_cpu_2()
    == :ran(Run { times: Times { machine_ms: 3010 }, ending: :stopped(:machine) })
}

test "a file that isn't a program is trouble, and not a run" {
  Exec.register("sort", Script { runnable: false })
  expect run_on_cpu_2() is :failed(_)
}

test "nothing is run on a kernel that doesn't list children, or time its queues" {
  _ = Fs.files.swap_remove("/proc/4242/task/4242/{each("children", "schedstat")}")
  expect run_on_cpu_2() is :failed(_)
  expect Exec.calls.is_empty()
}
