import exec { FakeExec, FakeStreams, Script, Scripts }
import sim
import system { FakeEnv, FakeLog, FakeStdout }
import unix { FakeProcess, Process, ProcessControl }
import ./bench { Bench }
import ./results_folder
import ./samples { FakeBench, bare_proc, sorting, timed }

with Bench = FakeBench { calibrations: [timed(5000, 8000)] },
  Exec, Scripts = FakeExec.new(),
  Net = FakeStreams.new(),
  Stdout = FakeStdout.new(),
  Log = FakeLog.new(),
  Env = FakeEnv.new(),
  Process, ProcessControl = FakeProcess.new(),
  Fs, Disk, FileInfo, FileControl = bare_proc()

// Each run lasts 20 ms and prints nothing, which is the answer to x alone. Bo's program fails.
fn small_class() -> Class {
  for path in ["t/x.in", "t/x.out", "t/y.in", "s/ann", "s/bo"] { Fs.write_file(path, "") }
  Fs.write_file("t/y.out", "yes")
  Exec.register("sh", Script { steps: [:sleep(20ms)] }, ["s/ann"])
  Exec.register("sh", Script { code: 1, steps: [:sleep(20ms)] }, ["s/bo"])
  class = Class { exercise: sorting(), roster: Roster.find("t", "s", ["sh", `{}`]), results: "r" }
  _ = open_results(class)
  class
}

fn open_results(class: Class) -> io.Lock {
  results_folder.open(class.results, class.roster, class.is_resumed)
}

// Leaves just ann, with this command, and the test x.
fn ann_alone(class: Class, words: List<Text>) -> Class {
  students: List<Student> = [Student { name: "ann", words }]
  Class { ..class, roster: Roster { ..class.roster, students, tests: class.roster.tests[..1] } }
}

fn resumed(class: Class) -> Class { Class { ..class, is_resumed: true } }

// Leaves a record whose attempts were all interrupted, whatever its result.
fn plant(student: Str, test: Str, result: Str, attempts: Int = 1) {
  var text = "Student: {student}\nTest: {test}\n"
  for number in 1..=attempts {
    text.add("Attempt {number} of at most 3\n  Abandoned    the grader was interrupted\n\n")
  }

  Fs.write_file("r/{student}/{test}.txt", "{text}Result: {result}\n")
  for kind in ["out", "err"] { Fs.write_file("r/{student}/{test}.{kind}", "old") }
}

fn files_in(prefix: Str) -> List<(Text, List<u8>)> {
  Fs.files.map((path, bytes) => (path, bytes)).filter(file => file.0.starts_with(prefix)).sorted()
}

fn ends_as(record: Str, result: Str) -> Bool {
  Fs.files.get("r/{record}.txt") is some(text) and text.ends_with("\nResult: {result}\n")
}

fn grade_until(class: Class, signal_at: Duration) -> Bool {
  tasks.cancel_when(() => class.grade(), () => { _ = tasks.sleep(signal_at) })
}

fn printed_rows() -> List<Text> {
  Stdout.write_unbuffered.calls.map(call => call.args.data.utf8_lossy())
}

test "an interruption abandons the test that's under way, and no other is begun" {
  (after, runs, ann, bo) = each(
    (0ms, 0, "not run,not run,", "not run,not run,"),
    (10ms, 1, "unable to judge,not run,", "not run,not run,"),
    (22500us, 1, "passed,not run,", "not run,not run,"),
    (30ms, 2, "passed,unable to judge,", "not run,not run,"),
    (70ms, 4, "passed,wrong answer,1", "failed,unable to judge,"),
    (1h, 4, "passed,wrong answer,1", "failed,failed,0"),
  )
  sim.set_max_delay(0ms)
  class = small_class()
  is_decided = grade_until(class, after)
  expect printed_rows() == ["student,x,y,score\n", "ann,{ann}\n", "bo,{bo}\n"]
  expect is_decided == (after == 1h)
  expect Exec.calls.size == runs
  expect Fs.files.count((path, _) => path.starts_with("r/")) == 3 * runs
}

test "whatever fails, each result that's printed is the one in its record" {
  class = small_class()
  simulate(() => {
    _ = grade_until(class, 1ms * Sim.below(200)) catch _ {}
  })

  expect_rows_recorded()
}

fn expect_rows_recorded() {
  for row in printed_rows().filter(line => not line.starts_with("student")) {
    [student, x, y, _] = row.split(',').list() else panic("a row has four cells")
    for (test, words) in [("x", x), ("y", y)] {
      kept = Fs.files.get("r/{student}/{test}.txt")
      place = if words == "wrong answer" { " at line 1" } else { "" }
      expect (kept is none) == (words == "not run")
      if kept is some(text) { expect text.ends_with("\nResult: {words}{place}\n") }
    }
  }
}

test "whatever fails in a resumed class, decided results stand, and the rows are the recorded ones" {
  class = resumed(small_class())
  plant("ann", "x", "unable to judge")
  plant("bo", "x", "passed")
  Fs.write_file("r/ann/y.out", "yes")
  decided = files_in("r/bo/x")
  simulate(() => {
    _ = grade_until(class, 1ms * Sim.below(200)) catch _ {}
  })

  expect_rows_recorded()
  expect files_in("r/bo/x") == decided
  expect io.read_text("r/ann/x.txt").contains("Attempt 1 of at most 3\n  Abandoned")

  // What it left can always be finished. A fault may have crashed a program, and that stands too.
  x = if ends_as("ann/x", "failed") { "failed" } else { "passed" }
  y = if ends_as("ann/y", "failed") { "failed" } else { "wrong answer" }
  _lock = open_results(class)
  expect class.grade()
  expect printed_rows().last_items(2)
    == ["ann,{x},{y},{if x == "passed" { 1 } else { 0 }}\n", "bo,passed,failed,1\n"]
}

test "after an interruption, only tests that have no record are not run" {
  (after, runs, ann) = each(
    (0ms, 0, "not run,not run,"),
    (10ms, 1, "unable to judge,not run,"),
    (30ms, 2, "passed,unable to judge,"),
  )
  sim.set_max_delay(0ms)
  class = resumed(small_class())
  plant("bo", "x", "unable to judge")
  plant("bo", "y", "too slow")
  kept = files_in("r/bo")
  expect not grade_until(class, after)
  expect printed_rows() == ["student,x,y,score\n", "ann,{ann}\n", "bo,unable to judge,too slow,\n"]
  expect Exec.calls.size == runs
  expect files_in("r/bo") == kept
}

test "an undecided test is taken up only while it has an attempt left" {
  class = resumed(small_class())
  used = each(0, 1, 2, 3, 4)
  plant("ann", "x", "unable to judge", used)
  kept = files_in("r/ann/x")
  expect class.grade() == (used < 3)
  if used < 3 {
    expect printed_rows()[1] == "ann,passed,wrong answer,1\n"
    expect io.read_text("r/ann/x.txt").count("\nAttempt ") == used + 1
    expect io.read_text("r/ann/x.out") == ""
  } else {
    expect printed_rows()[1] == "ann,unable to judge,wrong answer,\n"
    expect files_in("r/ann/x") == kept
  }
}

test "however often it's resumed, a program's runs are capped, and each is in its record" {
  sim.set_max_delay(0ms)
  class = ann_alone(small_class(), ["sh", "s/ann"])
  for sitting in 1..=5 {
    expect not grade_until(Class { ..class, is_resumed: sitting > 1 }, 10ms)
    expect Exec.calls.size == min(sitting, 3)
    expect io.read_text("r/ann/x.txt").count("\nAttempt ") == Exec.calls.size
  }
}

// How one grading of a test goes. Each is also the name of its command.
type Sitting = missing | not_a_program | interrupted | disturbed | right
type Sittings = List<Sitting> where it.size <= 8

// Older graders gave each attempt a number of its own, even if its program wasn't started.
const old_failed_starts = """
  Attempt 1 of at most 3
    Abandoned    couldn't start the program: no such file or folder

  Attempt 2 of at most 3
    Abandoned    the program is neither a binary nor a script with a #! line

  Attempt 3 of at most 3
    Abandoned    couldn't start the program: access is denied
  """

fn attempt_numbers(record: Str) -> List<Int> {
  record.lines().filter_map(line => (try line.strip_prefix("Attempt ")).cut(' ').0.to_int())
}

test "whatever its gradings come to, a test is open until it has had all its runs" (
  has_old_record: Bool,
  sittings: Sittings,
) {
  set_time_limit(120s)
  sim.set_max_delay(0ms)
  whole = resumed(small_class())
  exercise = Exercise { ..sorting(), limit_ms: 10 }
  Exec.register("not_a_program", Script { runnable: false })
  Exec.register("interrupted", Script { steps: [:sleep(1h)] })
  Exec.register("disturbed", Script { steps: [:sleep(50ms)], resource_usage: (20_000, 0, none) })
  Exec.register("right", Script {})

  var numbers = List<Int>(), runs = 0, starts = 0, skips = 0, has_passed = false
  if has_old_record {
    Fs.write_file(
      "r/ann/x.txt",
      "Student: ann\nTest: x\n{old_failed_starts}\nResult: unable to judge\n",
    )
    numbers = [1, 2, 3]
  }

  for sitting in sittings {
    if not has_passed and runs == 3 {
      skips += 1
    } else if not has_passed {
      made = if sitting == :disturbed { 3 - runs } else { 1 }
      for later in 1..=made { numbers.push(runs + later) }
      starts += made
      if sitting is not :missing | :not_a_program { runs += made }
      has_passed = sitting == :right
    }

    class = ann_alone(Class { ..whole, exercise }, [sitting.name])
    expect grade_until(class, if sitting == :interrupted { 10ms } else { 1h }) == has_passed
    expect Exec.calls.size == starts
    expect Log.lines == List.filled(skips, "fairlimit: r/ann/x.txt: no attempts left")

    text = io.read_text("r/ann/x.txt")
    expect attempt_numbers(text) == numbers
    expect text.contains(old_failed_starts) == has_old_record
  }
}

test "resuming a class that's decided runs nothing, changes nothing and prints the same table" {
  class = small_class()
  expect class.grade()
  (table, files) = (printed_rows(), files_in(""))
  _lock = open_results(resumed(class))
  expect grade_until(resumed(class), each(0ms, 1h))
  expect printed_rows() == table + table
  expect Exec.calls.size == 4
  expect files_in("") == files
}
