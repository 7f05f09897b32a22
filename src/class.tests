import exec { FakeExec, FakeStreams, Script, Scripts }
import sim
import system { FakeStdout }
import unix { FakeProcess, Process, ProcessControl }
import ./bench { Bench }
import ./samples { FakeBench, bare_proc, sorting, timed }

with Bench = FakeBench { calibrations: [timed(5000, 8000)] },
  Exec, Scripts = FakeExec.new(),
  Net = FakeStreams.new(),
  Stdout = FakeStdout.new(),
  Process, ProcessControl = FakeProcess.new(),
  Fs, Disk, FileInfo, FileControl = bare_proc()

// Each run lasts 20 ms and prints nothing, which is the answer to x alone. Bo's program fails.
fn small_class() -> Class {
  for path in ["t/x.in", "t/x.out", "t/y.in", "s/ann", "s/bo"] { Fs.write_file(path, "") }
  Fs.write_file("t/y.out", "yes")
  Exec.register("sh", Script { steps: [:sleep(20ms)] }, ["s/ann"])
  Exec.register("sh", Script { code: 1, steps: [:sleep(20ms)] }, ["s/bo"])
  make_results_folder("r")
  Class {
    exercise: sorting(),
    students: roster.students("s", ["sh", `{}`]),
    tests: roster.tests("t"),
    results: "r",
  }
}

fn printed_rows() -> List<Text> {
  Stdout.write_unbuffered.calls.map(call => call.args.data.utf8_lossy())
}

test "an interruption abandons the test that's under way, and no other is begun" {
  (after, runs, ann, bo) = each(
    (0ms, 0, "not run,not run,", "not run,not run,"),
    (10ms, 1, "unable to judge,not run,", "not run,not run,"),
    (21500us, 1, "passed,not run,", "not run,not run,"),
    (30ms, 2, "passed,unable to judge,", "not run,not run,"),
    (70ms, 4, "passed,wrong answer,1", "failed,unable to judge,"),
    (1h, 4, "passed,wrong answer,1", "failed,failed,0"),
  )
  sim.set_max_delay(0ms)
  class = small_class()
  is_decided = tasks.cancel_when(() => class.grade(), () => { _ = tasks.sleep(after) })
  expect printed_rows() == ["student,x,y,score\n", "ann,{ann}\n", "bo,{bo}\n"]
  expect is_decided == (after == 1h)
  expect Exec.calls.size == runs
  expect Fs.files.count((path, _) => path.starts_with("r/")) == 3 * runs
}

test "whatever fails, each result that's printed is the one in its record" {
  class = small_class()
  simulate(() => {
    signal_at = 1ms * Sim.below(200)
    _ = tasks.cancel_when(() => class.grade(), () => { _ = tasks.sleep(signal_at) }) catch _ {}
  })

  for row in printed_rows().filter(line => not line.starts_with("student")) {
    [student, x, y, _] = row.split(',').list() else panic("a row has four cells")
    for (test, words) in [("x", x), ("y", y)] {
      kept = Fs.files.get("r/{student}/{test}.txt")
      place = if words == "wrong answer" { " at line 1" } else { "" }
      expect (kept is none) == (words == "not run")
      if kept is some(text) { expect text.ends_with("\nResult: {words}{place}\n") }
    }
  }
}
