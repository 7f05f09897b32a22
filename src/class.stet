// Grades each student on each test, and prints the table.
import file_details
import io
import tasks
import ./exercise { Exercise }
import ./gradebook
import ./marks { Mark }
import ./record
import ./roster { Entrant, Test }

pub data Class { exercise: Exercise, students: List<Entrant>, tests: List<Test>, results: Path }

// Fails if the name is taken, so that earlier records are never mixed with these or written over.
pub fn make_results_folder(results: Path) {
  file_details.make_folder(results, 0o777) catch io.Error { reason: :missing, .. } {
    io.make_folders(results)
  }
}

// A signal only arrives during a wait, so this waits for one that came since the last.
fn is_interrupted() -> Bool { tasks.sleep(1ms) != :woke }

fn Class.grade_student(self, student: Entrant) -> List<Mark> {
  var earned = List<Mark>()
  for test in @tests {
    if is_interrupted() { break }
    earned.push(record.judge_and_keep(@exercise, student, test, @results))
  }

  earned.grow_to(@tests.size, :not_run)
  earned
}

// The rest of the table is printed even after a signal.
fn print(line: [u8]) { tasks.uncanceled(forever, () => io.write_stdout(line)) }

// Returns whether every result was decided.
pub fn Class.grade(self) -> Bool {
  print(gradebook.heading(@tests.map(test => test.name)))
  var is_decided = true
  for student in @students {
    earned = @grade_student(student)
    print(gradebook.row(student.name, earned))
    if marks.score(earned) is none { is_decided = false }
  }

  is_decided
}
