import exec { FakeExec, FakeStreams, Script, Scripts }
import sim
import unix { FakeProcess, Process, ProcessControl }
import ./bench { Bench }
import ./samples { FakeBench, bare_proc, ran, sorting, steady, timed, unsteady }

with Bench = FakeBench { calibrations: [timed(5000, 8000)] },
  Exec, Scripts = FakeExec.new(),
  Net = FakeStreams.new(),
  Process, ProcessControl = FakeProcess.new(),
  Fs, Disk, FileInfo, FileControl = bare_proc()

// Each attempt lasts a second. The fake program doesn't write to its files, so `act` does that for
// it, halfway through the first.
fn sit(
  answer: Str,
  processor_ms: Int = 1000,
  earlier: History = History.empty(),
  act: fn() fails io.Error,
) -> Mark {
  sim.set_max_delay(0ms)
  Fs.write_file("t/a.in", "")
  Fs.write_file("t/a.out", answer)
  Exec.register("sh", Script {
    steps: [:sleep(1s)],
    resource_usage: (1000 * processor_ms, 0, none),
  })

  place = Place { results: "r", student: "ann", test: "a" }
  (mark, _) = tasks.all(
    () => judge_and_keep(
      sorting(),
      ["sh", "s/ann"],
      Test { name: "a", input: "t/a.in", answer: "t/a.out" },
      place,
      earlier,
    ),
    () => {
      _ = tasks.sleep(500ms)
      act()
    },
  )

  mark
}

fn print(text: Str) { io.open_to_write("r/ann/a.out").add(text) }

test "a record has the names, the whole report and the result" {
  (printed, mark, words) = each(
    ("1\n2\n", Mark.passed, "passed"),
    ("1\n3\n", Mark.wrong_answer(2), "wrong answer at line 2"),
  )
  expect sit("1\n2\n", act: () => print(printed)) == mark

  trial = steady(ran(1000))
  expect io.read_text("r/ann/a.txt")
    == "Student: ann\nTest: a\n{report.write(sorting(), [:measured(0, trial)])}Result: {words}\n"
  expect (io.read_text("r/ann/a.out"), io.read_text("r/ann/a.err")) == (printed, "")
}

test "the right answer doesn't help a program that's too slow" {
  expect sit("1\n", 2001, act: () => print("1\n")) == :too_slow
  expect io.read_text("r/ann/a.txt").ends_with("\nVerdict: too slow\nResult: too slow\n")
}

test "the output is checked in full, and only then cut" {
  lines = "{"y".repeat(999)}\n".repeat(120)
  (last, expected) = each(("yes", Mark.passed), ("no", Mark.wrong_answer(121)))
  mark = sit("{lines}yes", act: () => {
    print("{lines}{last}")
    io.open_to_write("r/ann/a.err").add(lines)
  })

  expect mark == expected
  expect io.read_text("r/ann/a.{each("out", "err")}") == lines.first_bytes(100_000)
}

test "one attempt's answer and another's time don't add up to a pass" {
  Bench.calibrations = [timed(5000, 8000), timed(9000, 8000), timed(9000, 8000), timed(9000, 8000)]
  is_moved = each(false, true)
  mark = sit("1\n", 2500, act: () => {
    print("1\n")
    if is_moved { io.rename("r/ann/a.out", "moved") }

    // The fake doesn't open its files either, so this does what the repeat's start asked for.
    _ = tasks.sleep(1s)
    if Exec.start_settings[1].output is :file(path, :truncate) { io.open_to_write(path).resize(0) }
  })

  expect Exec.calls.size == 2
  expect mark == :wrong_answer(1)
}

test "a record keeps the earlier attempts, and only those that are left are made" {
  Bench.calibrations = [timed(5000, 8000), timed(9000, 8000)]
  earlier = History.from_report("Attempt 1 of at most 3\n  Abandoned    the grader was interrupted")
  expect sit("", 9000, earlier, () => {}) == :unable_to_judge
  expect Exec.calls.size == 2

  trial = unsteady(ran(9000))
  whole = report.write(sorting(), [
    :abandoned(bench.interrupted()),
    :measured(0, trial),
    :measured(1, trial),
  ])
  expect io.read_text("r/ann/a.txt") == "Student: ann\nTest: a\n{whole}Result: unable to judge\n"
}

test "what's checked is what was printed, and not a file that has taken its name" {
  (printed, planted, expected) = each(("1", "2", Mark.passed), ("2", "1", Mark.wrong_answer(1)))
  mark = sit("1", act: () => {
    print(printed)
    io.save("r/ann/a.out", planted)
  })

  expect mark == expected
}

test "an answer that has gone missing leaves the result undecided" {
  expect sit("", act: () => io.remove("t/a.out")) == :unable_to_judge
  expect io.read_text("r/ann/a.txt").ends_with("\nResult: unable to judge\n")
}

test "there's no result without a record" {
  expect sit("", act: () => io.make_folders("r/ann/a.txt")) fails io.Error { .. }
}
