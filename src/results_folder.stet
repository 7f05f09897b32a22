// Gets a class's results folder ready, or refuses it before anything is run.
import file_details
import io
import ./bench { Trouble }
import ./record { Place }
import ./roster { Roster, Student, Test }

// Makes a new results folder, or checks one that's resumed.
//
// Hold the lock while grading. Otherwise two graders could both find a test open, and the later one
// would write over what the other had decided.
pub fn open(results: Path, listed: Roster, is_resumed: Bool) -> io.Lock {
  claim never uses files except [files.read, make_new, io.lock]
  claim if is_resumed { make_new never called }

  // These come first, so that a folder is never made where it would be refused.
  keep_from_students(results, listed.students_folder, listed.students)
  keep_from_tests(results, listed.tests_folder, listed.tests)

  if not is_resumed {
    make_new(results)
  } else if io.stat(results)?.kind != :folder {
    fail Trouble { reason: "there's no results folder {results} to resume" }
  }

  lock = io.lock("{results}/")
  if is_resumed { check_records(results, listed) }
  lock
}

// Fails if the name is taken, so that earlier records are never mixed with these or written over.
fn make_new(results: Path) {
  file_details.make_folder(results, 0o777) catch io.Error { reason: :missing, .. } {
    io.make_folders(results)
  }
}

// Fails if a record that the class will need can't be read, or is damaged.
fn check_records(results: Path, listed: Roster) {
  for student in listed.students {
    for test in listed.tests {
      record.check(Place { results, student: student.name, test: test.name })
    }
  }
}

fn overlap(first: Path, second: Path) -> Bool {
  io.is_within(first, second) or io.is_within(second, first)
}

// Refuses a results folder whose records could replace a hand-in, or be graded as one.
fn keep_from_students(results: Path, folder: Path, students: [Student]) {
  if overlap(results, folder) {
    fail misplaced(results, "overlaps the students' folder {folder}")
  }

  // A hand-in may be a link to anywhere. One that can't be followed is still a student.
  for student in students {
    hand_in: Path = "{folder}/{student.name}"
    overlaps = overlap(results, hand_in.any_links()) catch e {
      if e.reason is not :invalid | :denied | :not_folder { fail e }
      false
    }

    if overlaps { fail misplaced(results, "overlaps the hand-in {hand_in}") }
  }
}

// Refuses a results folder whose records could replace a test's files, which may be links.
fn keep_from_tests(results: Path, folder: Path, tests: [Test]) {
  if io.is_within(folder, results) {
    fail misplaced(results, "is or holds the tests' folder {folder}")
  }

  for file in tests.flat_map(test => [test.input, test.answer]) {
    if io.is_within(file, results) { fail misplaced(results, "holds the test's file {file}") }
  }
}

fn misplaced(results: Path, fault: Str) -> Trouble {
  Trouble { reason: "the results folder {results} {fault}, so choose another" }
}
