import system { FakeDisk }
import ./report
import ./samples { sorting }

with Fs, Disk, FileInfo, FileControl = FakeDisk.new()

fn load_for(student: Str = "ann", test: Str = "a") -> Record? {
  load(Place { results: "r", student, test })
}

test "a record reads back, even if its names look like parts of one" {
  mark = each(
    Mark.passed,
    :wrong_answer(1),
    :wrong_answer(30_000),
    :too_slow,
    :stuck_waiting,
    :failed,
    :unable_to_judge,
  )
  name = each("a", "a\nAttempt 1 of at most 3", "a\nResult: passed")
  text = report.write(sorting(), [:abandoned(bench.interrupted())])
  place = Place { results: "r", student: name, test: name }
  io.make_folders("r/{name}")
  io.save("r/{name}/{name}.txt", contents(place, text, mark))
  found = load_for(name, name) else panic("the record was saved")
  expect found.mark == mark
  expect found.history.paragraphs
    == ["Attempt 1 of at most 3\n  Abandoned    the grader was interrupted"]
}

test "output files aren't a record" {
  expect load_for() is none
  for path in ["r/ann/a.out", "r/ann/a.err"] { Fs.write_file(path, "Result: passed\n") }
  expect load_for() is none
}

test "a record has to begin with both names" {
  names = each(
    "",
    "Student: ann\n",
    "Student: bo\nTest: a\n",
    "Student: ann\nTest: ab\n",
    "Test: a\nStudent: ann\n",
    "\nStudent: ann\nTest: a\n",
  )
  Fs.write_file("r/ann/a.txt", "{names}Result: passed\n")
  expect load_for() fails Trouble {
    reason: "r/ann/a.txt doesn't begin with the student's and the test's names",
  }
}

test "a record has to end with a whole line that the grader could have written" {
  ending = each(
    "",
    "Verdict: within time\n",
    "Result: passed",
    "Result: passed\n\n",
    "Result: passed\nwell done\n",
    "No Result: passed\n",
    "Result: passed at line 1\n",
    "Result: not run\n",
    "Result: wrong answer\n",
    "Result: wrong answer at line 1",
    "Result: wrong answer at line 0\n",
    "Result: wrong answer at line +1\n",
    "Result: wrong answer at line {"9".repeat(30)}\n",
  )
  Fs.write_file("r/ann/a.txt", "Student: ann\nTest: a\n{ending}")
  expect load_for() fails Trouble { reason: "r/ann/a.txt doesn't end with a result" }
}

test "a test's name can't stand in for the result" {
  name = "a\nResult: passed"
  Fs.write_file("r/ann/{name}.txt", "Student: ann\nTest: {name}\n")
  expect load_for(test: name) fails Trouble { .. }
}

test "a record that can't be read isn't taken for a missing one" {
  io.make_folders("r/locked")
  Fs.write_file("r/locked/a.txt", "Student: locked\nTest: a\nResult: passed\n")
  Fs.denied = ["r/locked/a.txt"]
  io.make_folders("r/nested/a.txt")
  io.make_folders("r/linked")
  file_details.make_symlink("nowhere", "r/linked/a.txt")
  file_details.make_symlink("nowhere", "r/moved")
  Fs.write_file("r/flat", "")
  expect load_for(each("locked", "nested", "linked", "moved", "flat")) fails io.Error { .. }
}
