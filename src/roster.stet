// Finds a class's students and tests in the teacher's folders, and keeps its results from them.
import io
import system
import ./bench { Trouble }

pub data Test { name: Text, input: Path, answer: Path }

// A student, and the command that runs their program.
pub data Student { name: Text, words: List<Text> }

const placeholder = `{}`

// A listing escapes the bytes of a name that aren't UTF-8, and the escapes sort differently.
fn in_byte_order(names: [Text]) -> List<Text> {
  names.sorted_by(name => system.raw_name_bytes(name))
}

fn visible_names(folder: Path) -> List<Text> {
  io.list_names(folder).filter(name => not name.starts_with("."))
}

pub fn students(folder: Path, command: [Text]) -> List<Student> {
  if not command.any(word => word.contains(placeholder)) {
    fail Trouble {
      reason: "the command has no {placeholder} for the student's path: {command.join(" ")}",
    }
  }

  names = in_byte_order(visible_names(folder))
  if names.is_empty() { fail Trouble { reason: "there are no students in {folder}" } }

  names.map(name => {
    path: Path = "{folder}/{name}"
    Student { name, words: command.map(word => word.replace(placeholder, path.display())) }
  })
}

fn test_file(folder: Path, name: Str) -> Path {
  path: Path = "{folder}/{name}"
  if not io.exists(path) { fail Trouble { reason: "half of a test is missing: {path}" } }
  if io.stat(path)?.kind != :file { fail Trouble { reason: "{path} has to be an ordinary file" } }
  _ = io.open(path)
  path
}

pub fn tests(folder: Path) -> List<Test> {
  var names = Set<Text>()
  for file in visible_names(folder) {
    if (file.strip_suffix(".in") else file.strip_suffix(".out")) is some(name) { names.add(name) }
  }

  if names.is_empty() { fail Trouble { reason: "there are no tests in {folder}" } }

  in_byte_order(names.keys()).map(name => Test {
    name,
    input: test_file(folder, "{name}.in"),
    answer: test_file(folder, "{name}.out"),
  })
}

fn overlap(first: Path, second: Path) -> Bool {
  io.is_within(first, second) or io.is_within(second, first)
}

// Refuses a results folder whose records could replace a hand-in, or be graded as one.
pub fn keep_from_students(results: Path, folder: Path, students: [Student]) {
  if overlap(results, folder) {
    fail misplaced(results, "overlaps the students' folder {folder}")
  }

  // A hand-in may be a link to anywhere. One that can't be followed is still a student.
  for student in students {
    hand_in: Path = "{folder}/{student.name}"
    overlaps = overlap(results, hand_in.any_links()) catch e {
      if e.reason is not :invalid | :denied | :not_folder { fail e }
      false
    }

    if overlaps { fail misplaced(results, "overlaps the hand-in {hand_in}") }
  }
}

// Refuses a results folder whose records could replace a test's files, which may be links.
pub fn keep_from_tests(results: Path, folder: Path, listed: [Test]) {
  if io.is_within(folder, results) {
    fail misplaced(results, "is or holds the tests' folder {folder}")
  }

  for file in listed.flat_map(test => [test.input, test.answer]) {
    if io.is_within(file, results) { fail misplaced(results, "holds the test's file {file}") }
  }
}

fn misplaced(results: Path, fault: Str) -> Trouble {
  Trouble { reason: "the results folder {results} {fault}, so choose another" }
}
