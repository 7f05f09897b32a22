// Grades each student on each test, and prints the table.
import file_details
import io
import tasks
import ./exercise { Exercise }
import ./gradebook
import ./marks { Mark }
import ./record
import ./roster { Entrant, Test }

pub data Class { exercise: Exercise, students: List<Entrant>, tests: List<Test>, results: Path }

// Fails if the name is taken, so that earlier records are never mixed with these or written over.
pub fn make_results_folder(results: Path) {
  file_details.make_folder(results, 0o777) catch io.Error { reason: :missing, .. } {
    io.make_folders(results)
  }
}

// A signal only arrives during a wait, so this waits for one that came since the last.
fn is_interrupted() -> Bool { tasks.sleep(1ms) != :woke }

// The rest of the table is printed even after a signal.
fn print(line: [u8]) { tasks.uncanceled(forever, () => io.write_stdout(line)) }

// Prints the student's row, and returns the results in it.
fn Class.grade_student(self, student: Entrant) -> List<Mark> {
  // The tests are taken in order. Each result is the one that was recorded, if it was begun.
  claim before record.judge_and_keep(exercise, entrant, test, results, _) {
    done = record.judge_and_keep.calls.size
    done < @tests.size
      and identical(test, @tests[done])
      and (exercise, entrant, results) == (@exercise, student, @results)
  }

  claim if succeeds {
    recorded = record.judge_and_keep.calls
    result.size == @tests.size and every index in 0..result.size {
      if index < recorded.size {
        recorded[index].result == result[index]
      } else {
        result[index] == :not_run
      }
    }
  }

  claim if succeeds { io.printed() == gradebook.row(student.name, result) }

  var earned = List<Mark>()
  for test in @tests {
    if is_interrupted() { break }
    earned.push(record.judge_and_keep(@exercise, student, test, @results))
  }

  earned.grow_to(@tests.size, :not_run)
  print(gradebook.row(student.name, earned))
  earned
}

// Returns whether every result was decided.
pub fn Class.grade(self) -> Bool {
  claim before Class.grade_student(_, student) {
    done = Class.grade_student.calls.size
    done < @students.size and student == @students[done]
  }

  claim if succeeds { Class.grade_student.calls.size == @students.size }
  claim if succeeds {
    result == every Class.grade_student(_, _) returned earned { marks.score(earned) is not none }
  }

  print(gradebook.heading(@tests.map(test => test.name)))
  var is_decided = true
  for student in @students {
    if marks.score(@grade_student(student)) is none { is_decided = false }
  }

  is_decided
}
