// These tests run the real main on a simulated machine, where nothing takes processor time. So they
// cover what's refused, and the scripts in test/ cover what's measured.
import server/scenarios { CommandResult, read_file, run_command, write_file }
import ./samples { sorting }

fn with_tool(scene: fn()) { scenarios.run(main, autostart: false, scene) }

test "terms that make no sense are refused" with scenarios {
  (options, complaint) = each(
    ("--memory 30", "--limit is needed"),
    ("--limit 2s", "--memory is needed"),
    ("--limit 0s --memory 30", "from 1ms to 1h"),
    ("--limit 1500us --memory 30", "whole milliseconds"),
    ("--limit 2s --memory 30 --wait 2h", "from 1ms to 1h"),
    ("--limit 2s --memory 101", "--memory"),
    ("--limit 2s --memory 30 --attempts 0", "--attempts"),
    ("--limit 2s --memory 30 --attempts 101", "--attempts"),
    ("--limit 3600001ms --memory 30", "from 1ms to 1h"),
    ("--limit 2s --memory 30 --wait 0s", "from 1ms to 1h"),
  )
  with_tool(() => {
    result = run_command("new sort.json {options}")
    expect result.exit_code == 2
    expect result.stderr.contains(complaint)
  })
}

test "an allowance has to be a whole number of MB, from 1 to a million" with scenarios {
  option = each("--max-output", "--max-ram")
  amount = each("0", "-1", "1000001", "1.5", "1e3", "5MB")
  with_tool(() => {
    result = run_command("new e.json --limit 2s --memory 30 {option} {amount}")
    expect result is CommandResult { exit_code: 2, stdout: "", .. }
    expect result.stderr.contains(option)
    expect read_file("e.json") is none
  })
}

test "a run can't be given allowances of its own" with scenarios {
  option = each("--max-output", "--max-ram")
  with_tool(() => {
    write_file("e.json", exercise_file.encode(sorting()))
    result = run_command("run e.json {option} 2000 -- true")
    expect result is CommandResult { exit_code: 2, stdout: "", .. }
    expect result.stderr.contains(option)
  })
}

test "there's no verdict without an exercise and a program" with scenarios {
  (arguments, complaint) = each(
    ("missing.json -- sort", "no such file"),
    ("damaged.json -- sort", "can't use the exercise"),
    ("newer.json -- true", "made with other workloads"),
    ("damaged.json", "PROGRAM"),
  )
  with_tool(() => {
    write_file("damaged.json", `{"workloads": 1`)
    newer = exercise_file.encode(sorting()).replace(`"workloads": 1`, `"workloads": 2`)
    write_file("newer.json", newer)
    result = run_command("run {arguments}")
    expect result is CommandResult { exit_code: 2, stdout: "", .. }
    expect result.stderr.contains(complaint)
  })
}

test "files that would spoil a run, or be spoiled by it, are refused" with scenarios {
  (options, complaint) = each(
    ("--input missing", "--input has to be an ordinary file"),
    ("--output sort.json", "--output needs a file of its own"),
    ("--input numbers --output ./numbers", "--output needs a file of its own"),
    ("--input numbers --errors ./numbers", "--errors needs a file of its own"),
    ("--output numbers --errors numbers", "--errors needs a file of its own"),
    ("--output new --errors new", "--errors needs a file of its own"),
    ("--output new --errors ./new", "--errors needs a file of its own"),
    ("--output new --errors sort.json", "--errors needs a file of its own"),
    ("--output missing/new", "--output can't be written"),
    ("--output numbers/new", "--output can't be written"),
    ("--output new --errors missing/new", "--errors can't be written"),
    ("--output numbers --errors missing/new", "--errors can't be written"),
  )
  with_tool(() => {
    write_file("sort.json", exercise_file.encode(sorting()))
    write_file("numbers", "3 1 2")
    result = run_command("run sort.json {options} -- sort")
    expect result is CommandResult { exit_code: 2, stdout: "", .. }
    expect result.stderr.contains(complaint)
    expect read_file("sort.json") == exercise_file.encode(sorting())
    expect read_file("numbers") == "3 1 2"
    expect read_file("new") is none
  })
}

test "a file that the grader may not open is refused" with scenarios {
  (option, complaint) = each(
    ("--input", "--input can't be read"),
    ("--output", "--output can't be written"),
    ("--errors", "--errors can't be written"),
  )
  with_tool(() => {
    write_file("sort.json", exercise_file.encode(sorting()))
    write_file("locked", "3 1 2")
    scenarios.main_host().edit_disk(disk => disk.denied = ["locked"])
    result = run_command("run sort.json {option} locked -- sort")
    expect result is CommandResult { exit_code: 2, stdout: "", .. }
    expect result.stderr.contains(complaint)
  })
}

test "an output isn't written over the student's script" with scenarios {
  with_tool(() => {
    write_file("sort.json", exercise_file.encode(sorting()))
    write_file("sort.py", "while True: pass")
    result = run_command("run sort.json --output sort.py -- python3 sort.py")
    expect result is CommandResult { exit_code: 2, stdout: "", .. }
    expect result.stderr.contains("--output needs a file of its own")
  })
}

test "a program that's never run leaves no older output behind" with scenarios {
  with_tool(() => {
    write_file("sort.json", exercise_file.encode(sorting()))
    write_file("sorted", "1 2 3")
    expect run_command("run sort.json --output sorted -- ./missing").exit_code == 5
    expect read_file("sorted") == ""
  })
}

fn write_class() {
  write_file("e.json", exercise_file.encode(sorting()))
  for path in ["t/a.in", "t/a.out", "s/ann"] { write_file(path, "") }
}

fn expect_refused(arguments: Str, culprit: Str) {
  result = run_command("class {arguments}")
  expect result is CommandResult { exit_code: 2, stdout: "", .. }
  expect result.stderr.contains(culprit)
  scenarios.main_host().edit_disk(disk => { expect not disk.is_folder("r") })
}

test "a class that can't be graded is refused, and nothing is created" with scenarios {
  (arguments, culprit) = each(
    (`missing.json --tests t --students s --results r -- sh {}`, "missing.json"),
    (`damaged.json --tests t --students s --results r -- sh {}`, "exercise damaged.json"),
    (`e.json --tests missing --students s --results r -- sh {}`, "missing"),
    (`e.json --tests hidden --students s --results r -- sh {}`, "no tests in hidden"),
    (`e.json --tests marks --students s --results r -- sh {}`, "no tests in marks"),
    (`e.json --tests t --students hidden --results r -- sh {}`, "no students in hidden"),
    (`e.json --tests t --students s/ann --results r -- sh {}`, "s/ann"),
    (`e.json --tests t --students s --results r -- sh { }`, `no {}`),
    (`e.json --tests t --students s --results r -- sh s/ann`, `no {}`),
    (`e.json --tests t --students s --results r`, "COMMAND"),
    (`e.json --tests t --students s -- sh {}`, "--results"),
    (`e.json --tests t --students s --results marks -- sh {}`, "marks"),
    (`e.json --tests t --students s --results marks/keep -- sh {}`, "marks/keep"),
  )
  with_tool(() => {
    write_class()
    for path in ["damaged.json", "hidden/.a.in", "hidden/.a.out"] { write_file(path, "") }
    write_file("marks/keep", "last week's marks\n")
    expect_refused(arguments, culprit)
    expect read_file("marks/keep") == "last week's marks\n"
    scenarios.main_host().edit_disk(disk => { expect not disk.is_folder("marks/ann") })
  })
}

test "a test has to be two readable ordinary files" with scenarios {
  (paths, culprit) = each(
    ("t/lonely.out", "t/lonely.in"),
    ("t/lonely.in", "t/lonely.out"),
    ("t/b.in t/b.out/inside", "t/b.out"),
    ("t/b.in/inside t/b.out", "t/b.in"),
    ("t/c.in t/c.out", "t/c.in"),
    ("t/d.in t/d.out", "t/d.out"),
  )
  with_tool(() => {
    write_class()
    for path in paths.words() { write_file(path, "") }
    scenarios.main_host().edit_disk(disk => disk.denied = ["t/c.in", "t/d.out"])
    expect_refused(`e.json --tests t --students s --results r -- sh {}`, culprit)
  })
}

test "a class that can't be resumed is refused, and nothing is changed" with scenarios {
  (options, culprit) = each(
    ("--tests t --students s --results missing", "missing"),
    ("--tests t --students s --results e.json", "e.json"),
    ("--tests t --students s --results cut", "cut/bo/a.txt"),
    ("--tests t --students s --results copied", "copied/bo/a.txt"),
    ("--tests t --students s --results locked", "locked/bo/a.txt"),
    ("--tests s --students s --results marks", "no tests in s"),
    ("--tests t --students gone --results marks", "gone"),
  )
  with_tool(() => {
    write_class()
    for path in ["s/bo", "cut/ann/a.out", "marks/keep"] { write_file(path, "kept") }
    write_file("cut/bo/a.txt", "Student: bo\nTest: a\n")
    write_file("copied/bo/a.txt", "Student: ann\nTest: a\nResult: passed\n")
    write_file("locked/bo/a.txt", "Student: bo\nTest: a\nResult: passed\n")
    var before = Map<Text, List<u8>>()
    scenarios.main_host().edit_disk(disk => {
      disk.denied = ["locked/bo/a.txt"]
      before = disk.files
    })

    result = run_command("class e.json {options} --resume -- sh \{}")
    expect result is CommandResult { exit_code: 2, stdout: "", .. }
    expect result.stderr.contains(culprit)
    scenarios.main_host().edit_disk(disk => {
      expect disk.files == before
      expect not disk.is_folder("missing") and not disk.is_folder("copied/ann")
    })
  })
}
