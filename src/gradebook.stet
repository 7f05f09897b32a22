// The lines of the class's table, as CSV.
import system
import ./marks { Mark }

// lib/csv would also quote a name that begins with a byte-order mark.
fn cell(name: Str) -> Text {
  if name.bytes.any(byte => byte is ',' | '"' | '\n' | '\r') {
    "\"{name.replace("\"", "\"\"")}\""
  } else {
    name
  }
}

fn line(cells: [Text]) -> List<u8> { system.raw_name_bytes("{cells.join(",")}\n") }

pub fn heading(tests: [Text]) -> List<u8> {
  var cells: List<Text> = ["student"]
  for test in tests { cells.push(cell(test)) }
  cells.push("score")
  line(cells)
}

fn row_cells(student: Str, earned: [Mark]) -> List<Text> {
  claim result.size == earned.size + 2 and result[0] == cell(student)
  claim every index in 0..earned.size { result[index + 1] == earned[index].words() }

  // A student with an undecided result never gets a score, and any other student does.
  spec is_undecided = any mark in earned { mark is :unable_to_judge | :not_run }
  claim if is_undecided { result[earned.size + 1] == "" }
  claim is_undecided or result[earned.size + 1] == "{earned.count(mark => mark == :passed)}"

  var cells: List<Text> = [cell(student)]
  for mark in earned { cells.push(mark.words()) }
  cells.push(if marks.score(earned) is some(points) { "{points}" } else { "" })
  cells
}

pub fn row(student: Str, earned: [Mark]) -> List<u8> { line(row_cells(student, earned)) }
