// The files that are kept for appeals. A record has a student's and a test's names, the report and
// the result. The last attempt's output and errors are beside it.
import file_details
import io
import system
import tasks
import ./bench { Trouble }
import ./exercise { Exercise }
import ./history { History }
import ./marks { Mark }

// What a record says.
pub data Record { mark: Mark, history: History }

// An undecided test is taken up again only while the exercise allows another attempt.
pub fn Record.is_open(self, exercise: Exercise) -> Bool {
  @mark == :unable_to_judge and @history.has_attempt_left(exercise)
}

// Names one record: a student's, for one test, in a results folder.
pub data Place { results: Path, student: Text, test: Text }

fn Place.folder(self) -> Path { "{@results}/{@student}" }

pub fn Place.file(self) -> Path { "{@folder()}/{@test}.txt" }
pub fn Place.output(self) -> Path { "{@folder()}/{@test}.out" }
pub fn Place.errors(self) -> Path { "{@folder()}/{@test}.err" }

fn heading(place: Place) -> List<u8> {
  system.raw_name_bytes("Student: {place.student}\nTest: {place.test}\n")
}

fn result_line(mark: Mark) -> Text {
  claim result == match mark {
    :wrong_answer(line) => "Result: wrong answer at line {line}\n"
    else => "Result: {mark.words()}\n"
  }

  at_line = if mark is :wrong_answer(line) { " at line {line}" } else { "" }
  "Result: {mark.words()}{at_line}\n"
}

pub fn contents(place: Place, report_text: Str, mark: Mark) -> List<u8> {
  claim result.ends_with(result_line(mark))

  concat([heading(place), report_text, result_line(mark)])
}

pub fn save(place: Place, report_text: Str, mark: Mark) {
  io.save(place.file(), contents(place, report_text, mark))
}

// Returns none unless the last line is just what the grader writes for a result.
fn final_mark(text: [u8]) -> Mark? {
  claim if result is some(mark) { mark != :not_run and text.ends_with(result_line(mark)) }

  (first_lines, last) = (try text.strip_suffix("\n")).cut_last('\n')
  line = last else first_lines
  var possible: List<Mark> = [:passed, :too_slow, :stuck_waiting, :failed, :unable_to_judge]
  if line.strip_prefix("Result: wrong answer at line ")?.to_int() is some(number) and number > 0 {
    possible.push(:wrong_answer(number))
  }

  possible.first_where(mark => result_line(mark).bytes == text[text.size - line.size - 1..])
}

// Returns none only if nothing has the record's name, and nothing is in the way of its folder.
fn saved_bytes(place: Place) -> List<u8>? {
  path = place.file()
  if io.exists(path) { return file_details.open_regular_file(path).read_all() }

  own = place.folder()
  if io.exists(own) and io.stat(own)?.kind != :folder { fail io.error(path, :not_folder) }
  none
}

// Returns a record's result, and all that follows its heading.
fn parse(place: Place, saved: [u8]) -> (Mark, [u8]) {
  claim if succeeds {
    saved.starts_with(heading(place))
      and saved.ends_with(result_line(result.0))
      and result.0 != :not_run
  }

  path = place.file()
  rest = saved.strip_prefix(heading(place))
    else fail Trouble { reason: "{path} doesn't begin with the student's and the test's names" }
  mark = final_mark(rest) else fail Trouble { reason: "{path} doesn't end with a result" }
  (mark, rest)
}

// Fails if there's a record that can't be read, or is damaged.
pub fn check(place: Place) {
  if saved_bytes(place) is some(saved) { _ = parse(place, saved) }
}

// Returns none if there's no record, and fails just when `check` would.
pub fn load(place: Place) -> Record? {
  claim never uses files except [files.read]

  // The result is the one that the file ends with, and the file begins with these two names.
  claim if succeeds {
    any saved_bytes(which) returned bytes {
      identical(which, place)
        and (bytes is none) == (result is none)
        and if bytes is some(text) and result is some(found) {
          text.starts_with(heading(place))
            and text.ends_with(result_line(found.mark))
            and found.mark != :not_run
        }
    }
  }

  saved = try saved_bytes(place)
  (mark, rest) = parse(place, saved)
  Record { mark, history: History.from_report(rest.utf8_lossy()) }
}

pub fn say_no_attempts_left(place: Place) {
  Log.line("fairlimit: {system.unquoted_line(place.file().display())}: no attempts left")
}

// They're removed and not emptied, since an earlier program may have linked one to another file.
pub fn discard_outputs(place: Place) {
  tasks.uncanceled(forever, () => {
    io.remove(place.output(), durable: false)
    io.remove(place.errors(), durable: false)
  })
}

// Makes the record's two output files, which mustn't be there yet.
pub fn create_outputs(place: Place) {
  tasks.uncanceled(forever, () => {
    io.make_folders(place.folder())
    for path in [place.output(), place.errors()] { _ = io.create_new(path, replacing: none) }
  })
}
