// Grades each student on each test, and prints the table.
import file_details
import io
import tasks
import ./bench { Trouble }
import ./exercise { Exercise }
import ./gradebook
import ./marks { Mark }
import ./record
import ./roster { Entrant, Test }

pub data Class {
  exercise: Exercise,
  students: List<Entrant>,
  tests: List<Test>,
  results: Path,
  is_resumed: Bool = false,
}

// Fails if the name is taken, so that earlier records are never mixed with these or written over.
fn make_results_folder(results: Path) {
  file_details.make_folder(results, 0o777) catch io.Error { reason: :missing, .. } {
    io.make_folders(results)
  }
}

// Makes a new results folder, or checks one that's resumed, so that it's refused before any run.
//
// Hold the lock while grading. Otherwise two graders could both find a test open, and the later one
// would write over what the other had decided.
pub fn Class.open_results(self) -> io.Lock {
  if not @is_resumed {
    make_results_folder(@results)
  } else if io.stat(@results)?.kind != :folder {
    fail Trouble { reason: "there's no results folder {@results} to resume" }
  }

  lock = io.lock("{@results}/")
  if @is_resumed {
    for student in @students {
      for test in @tests { _ = record.load(@results, student, test) }
    }
  }

  lock
}

// A signal only arrives during a wait, so this waits for one that came since the last.
fn is_interrupted() -> Bool { tasks.sleep(1ms) != :woke }

// The rest of the table is printed even after a signal.
fn print(line: [u8]) { tasks.uncanceled(forever, () => io.write_stdout(line)) }

// Returns the recorded result if it stands, and otherwise judges the test, unless it's too late.
fn Class.take_up(self, student: Entrant, test: Test) -> Mark {
  kept = if @is_resumed {
    tasks.uncanceled(forever, () => record.load(@results, student, test))
  } else {
    none
  }

  if kept is some(found) and not found.is_open(@exercise) { return found.mark }
  if is_interrupted() { return kept?.mark else :not_run }

  if @is_resumed { record.discard_outputs(@results, student, test) }
  record.judge_and_keep(@exercise, student, test, @results, kept?.attempts else [])
}

// Prints the student's row, and returns the results in it.
fn Class.grade_student(self, student: Entrant) -> List<Mark> {
  // The tests are taken in order, and each result is the one that its test came to.
  claim before Class.take_up(class, entrant, test) {
    done = Class.take_up.calls.size
    done < @tests.size
      and identical(test, @tests[done])
      and identical(class, self)
      and entrant == student
  }

  claim if succeeds {
    result.size == @tests.size
      and Class.take_up.calls.size == @tests.size
      and every index in 0..result.size { Class.take_up.calls[index].result == result[index] }
  }

  claim if succeeds { io.printed() == gradebook.row(student.name, result) }

  var earned = List<Mark>()
  for test in @tests { earned.push(@take_up(student, test)) }

  print(gradebook.row(student.name, earned))
  earned
}

// Returns whether every result was decided.
pub fn Class.grade(self) -> Bool {
  claim before Class.grade_student(_, student) {
    done = Class.grade_student.calls.size
    done < @students.size and student == @students[done]
  }

  claim if succeeds { Class.grade_student.calls.size == @students.size }
  claim if succeeds {
    result == every Class.grade_student(_, _) returned earned { marks.score(earned) is not none }
  }

  print(gradebook.heading(@tests.map(test => test.name)))
  var is_decided = true
  for student in @students {
    if marks.score(@grade_student(student)) is none { is_decided = false }
  }

  is_decided
}
