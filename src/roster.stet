// Finds a class's students and tests in the teacher's folders.
import io
import system
import ./bench { Trouble }

pub data Test { name: Text, input: Path, answer: Path }

// A student, and the command that runs their program.
pub data Student { name: Text, words: List<Text> }

pub data Roster {
  tests_folder: Path,
  tests: List<Test>,
  students_folder: Path,
  students: List<Student>,
}

const placeholder = `{}`

// A listing escapes the bytes of a name that aren't UTF-8, and the escapes sort differently.
fn in_byte_order(names: [Text]) -> List<Text> {
  names.sorted_by(name => system.raw_name_bytes(name))
}

fn visible_names(folder: Path) -> List<Text> {
  io.list_names(folder).filter(name => not name.starts_with("."))
}

pub fn students(folder: Path, command: [Text]) -> List<Student> {
  if not command.any(word => word.contains(placeholder)) {
    fail Trouble {
      reason: "the command has no {placeholder} for the student's path: {command.join(" ")}",
    }
  }

  names = in_byte_order(visible_names(folder))
  if names.is_empty() { fail Trouble { reason: "there are no students in {folder}" } }

  names.map(name => {
    path: Path = "{folder}/{name}"
    Student { name, words: command.map(word => word.replace(placeholder, path.display())) }
  })
}

fn test_file(folder: Path, name: Str) -> Path {
  path: Path = "{folder}/{name}"
  if not io.exists(path) { fail Trouble { reason: "half of a test is missing: {path}" } }
  if io.stat(path)?.kind != :file { fail Trouble { reason: "{path} has to be an ordinary file" } }
  _ = io.open(path)
  path
}

pub fn tests(folder: Path) -> List<Test> {
  var names = Set<Text>()
  for file in visible_names(folder) {
    if (file.strip_suffix(".in") else file.strip_suffix(".out")) is some(name) { names.add(name) }
  }

  if names.is_empty() { fail Trouble { reason: "there are no tests in {folder}" } }

  in_byte_order(names.keys()).map(name => Test {
    name,
    input: test_file(folder, "{name}.in"),
    answer: test_file(folder, "{name}.out"),
  })
}

// `command` has a placeholder for each student's path.
pub fn Roster.find(tests_folder: Path, students_folder: Path, command: [Text]) -> Roster {
  Roster {
    tests_folder,
    tests: tests(tests_folder),
    students_folder,
    students: students(students_folder, command),
  }
}
