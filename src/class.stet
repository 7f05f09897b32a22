// Grades each student on each test, and prints the table.
import file_details
import io
import ./exercise { Exercise }
import ./gradebook
import ./marks { Mark }
import ./record
import ./roster { Entrant, Test }

pub data Class { exercise: Exercise, students: List<Entrant>, tests: List<Test>, results: Path }

// Fails if the name is taken, so that earlier records are never mixed with these or written over.
pub fn make_results_folder(results: Path) {
  file_details.make_folder(results, 0o777) catch io.Error { reason: :missing, .. } {
    io.make_folders(results)
  }
}

fn Class.grade_student(self, student: Entrant) -> List<Mark> {
  var earned = List<Mark>()
  for test in @tests {
    earned.push(record.judge_and_keep(@exercise, student, test, @results))
  }

  earned
}

// Returns whether every result was decided.
pub fn Class.grade(self) -> Bool {
  io.write_stdout(gradebook.heading(@tests.map(test => test.name)))
  var is_decided = true
  for student in @students {
    earned = @grade_student(student)
    io.write_stdout(gradebook.row(student.name, earned))
    if marks.score(earned) is none { is_decided = false }
  }

  is_decided
}
