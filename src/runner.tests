import exec { FakeExec, FakeStreams, Script, Scripts }
import sim
import unix { FakeProcess, Process, ProcessControl }
import ./run { Times }
import ./samples { bare_proc }

with Exec, Scripts = FakeExec.new(),
  Net = FakeStreams.new(),
  Process, ProcessControl = FakeProcess.new(),
  Fs, Disk, FileInfo, FileControl = bare_proc()

fn run_on_cpu_2(redirects: Redirects = Redirects {}) -> Runner.run {
  var program = Program { words: ["sort", "-n"], redirects }
  program.run(2, Budget {
    processor_ms: 1000,
    busy_processor_ms: 2400,
    machine_ms: 3000,
    asleep_ms: 2000,
    output_bytes: 4,
    ram_bytes: 1000,
  })
}

test "a program runs on the chosen CPU, and is charged its user and system time" {
  sim.set_max_delay(0ms)
  Exec.register("sort", Script {
    code: 3,
    steps: [:sleep(1s)],
    resource_usage: (400_000, 50_900, none),
  })

  expect run_on_cpu_2()
    == :ran(Run { times: Times { processor_ms: 450, machine_ms: 550 }, ending: :exited(3) })
  expect Exec.calls == [["sort", "-n"]]
  expect Exec.start_settings[0].cpus == [2]
}

test "a program that the machine never lets finish is stopped, though it ignores signals" {
  sim.set_max_delay(0ms)
  Exec.register("sort", Script { steps: [:sleep(1h)], ignores_signals: true })
  expect run_on_cpu_2()
    == :ran(Run { times: Times { machine_ms: 3010 }, ending: :stopped(:machine) })
}

test "a file that isn't a program is trouble, and not a run" {
  Exec.register("sort", Script { runnable: false })
  expect run_on_cpu_2() is :failed(_)
}

test "nothing is run on a kernel that doesn't list children, or time its queues" {
  _ = Fs.files.swap_remove("/proc/4242/task/4242/{each("children", "schedstat")}")
  expect run_on_cpu_2() is :failed(_)
  expect Exec.calls.is_empty()
}

// The fake program doesn't write to its files, so this does it after a while.
fn run_writing(output: Str, errors: Str, after: Duration) -> Runner.run {
  sim.set_max_delay(0ms)
  (outcome, _) = tasks.all(
    () => run_on_cpu_2(Redirects { output: "o", errors: "e" }),
    () => {
      _ = tasks.sleep(after)
      io.open_to_write("o").add(output)
      io.open_to_write("e").add(errors)
    },
  )

  outcome
}

test "each file keeps its beginning, and going over is noticed even after the last look" {
  (output, errors) = (each("", "abcd", "abcde"), each("", "1234", "123456789"))
  code = each(0, 1)
  Exec.register("sort", Script { code, steps: [:sleep(29ms)] })
  :ran(run) = run_writing(output, errors, each(5ms, 25ms)) else panic("the program can be watched")
  is_over = output.size > 4 or errors.size > 4
  expect run.ending == if is_over { Ending.exceeded(:output) } else { :exited(code) }
  expect io.read_text("o") == output.first_bytes(4)
  expect io.read_text("e") == errors.first_bytes(4)
}

test "a program that writes too much is stopped at the next look" {
  Exec.register("sort", Script { steps: [:sleep(1h)], ignores_signals: true })
  expect run_writing("abcde", "", 15ms)
    == :ran(Run { times: Times { machine_ms: 20 }, ending: :exceeded(:output) })
}

test "the files are cut even if the grader is interrupted" {
  Exec.register("sort", Script { steps: [:sleep(1h)] })
  outcome =
    tasks.cancel_when(() => run_writing("abcde", "12345", 12ms), () => { _ = tasks.sleep(15ms) })
  expect outcome == :failed(bench.interrupted())
  expect (io.read_text("o"), io.read_text("e")) == ("abcd", "1234")
}
