// Judges one student on one test, and keeps the record of it for appeals.
import file_details
import io
import system
import tasks
import ./answers
import ./bench { Trouble }
import ./exercise { Exercise }
import ./grading
import ./history { History }
import ./marks { Mark }
import ./promises
import ./redirects { Redirects }
import ./report
import ./roster { Test }
import ./runner { Program, Runner }

const kept_output_bytes = 100_000

// What a record says.
pub data Record { mark: Mark, history: History }

// An undecided test is taken up again only while the exercise allows another attempt.
pub fn Record.is_open(self, exercise: Exercise) -> Bool {
  @mark == :unable_to_judge and @history.has_attempt_left(exercise)
}

// Names one record: a student's, for one test, in a results folder.
pub data Place { results: Path, student: Text, test: Text }

fn Place.folder(self) -> Path { "{@results}/{@student}" }

fn Place.file(self) -> Path { "{@folder()}/{@test}.txt" }
fn Place.output(self) -> Path { "{@folder()}/{@test}.out" }
fn Place.errors(self) -> Path { "{@folder()}/{@test}.err" }

fn heading(place: Place) -> List<u8> {
  system.raw_name_bytes("Student: {place.student}\nTest: {place.test}\n")
}

fn result_line(mark: Mark) -> Text {
  claim result == match mark {
    :wrong_answer(line) => "Result: wrong answer at line {line}\n"
    else => "Result: {mark.words()}\n"
  }

  place = if mark is :wrong_answer(line) { " at line {line}" } else { "" }
  "Result: {mark.words()}{place}\n"
}

fn contents(place: Place, report_text: Str, mark: Mark) -> List<u8> {
  claim result.ends_with(result_line(mark))

  concat([heading(place), report_text, result_line(mark)])
}

// Returns none unless the last line is just what the grader writes for a result.
fn final_mark(text: [u8]) -> Mark? {
  claim if result is some(mark) { mark != :not_run and text.ends_with(result_line(mark)) }

  (first_lines, last) = (try text.strip_suffix("\n")).cut_last('\n')
  line = last else first_lines
  var possible: List<Mark> = [:passed, :too_slow, :stuck_waiting, :failed, :unable_to_judge]
  if line.strip_prefix("Result: wrong answer at line ")?.to_int() is some(number) and number > 0 {
    possible.push(:wrong_answer(number))
  }

  possible.first_where(mark => result_line(mark).bytes == text[text.size - line.size - 1..])
}

// Returns none only if nothing has the record's name, and nothing is in the way of its folder.
fn saved_bytes(place: Place) -> List<u8>? {
  path = place.file()
  if io.exists(path) { return file_details.open_regular_file(path).read_all() }

  own = place.folder()
  if io.exists(own) and io.stat(own)?.kind != :folder { fail io.error(path, :not_folder) }
  none
}

// Returns none if there's no record. Fails if there's one that can't be read, or is damaged.
pub fn load(place: Place) -> Record? {
  claim never uses files except [files.read]

  // The result is the one that the file ends with, and the file begins with these two names.
  claim if succeeds {
    any saved_bytes(which) returned bytes {
      identical(which, place)
        and (bytes is none) == (result is none)
        and if bytes is some(text) and result is some(found) {
          text.starts_with(heading(place))
            and text.ends_with(result_line(found.mark))
            and found.mark != :not_run
        }
    }
  }

  saved = try saved_bytes(place)
  path = place.file()
  rest = saved.strip_prefix(heading(place))
    else fail Trouble { reason: "{path} doesn't begin with the student's and the test's names" }
  mark = final_mark(rest) else fail Trouble { reason: "{path} doesn't end with a result" }
  Record { mark, history: History.from_report(rest.utf8_lossy()) }
}

pub fn say_no_attempts_left(place: Place) {
  Log.line("fairlimit: {system.unquoted_line(place.file().display())}: no attempts left")
}

// They're removed and not emptied, since an earlier program may have linked one to another file.
pub fn discard_outputs(place: Place) {
  tasks.uncanceled(forever, () => {
    io.remove(place.output(), durable: false)
    io.remove(place.errors(), durable: false)
  })
}

// Makes the record's two output files, which mustn't be there yet.
fn create_outputs(place: Place) {
  tasks.uncanceled(forever, () => {
    io.make_folders(place.folder())
    for path in [place.output(), place.errors()] { _ = io.create_new(path, replacing: none) }
  })
}

// An answer that can no longer be read isn't the student's fault, and doesn't stop the class.
fn by_answer(output: io.File, answer: Path) -> Mark {
  difference = answers.first_difference(output, io.open(answer)) catch e {
    io.print_error("fairlimit: couldn't check an answer: {e}")
    return :unable_to_judge
  }

  if difference is some(line) { :wrong_answer(line) } else { :passed }
}

// Fails only if the record can't be written. A test that's interrupted still gets one.
// `words` is the student's command, and `earlier` is from the record that this one replaces.
pub fn judge_and_keep(
  exercise: Exercise,
  words: [Text],
  test: Test,
  place: Place,
  earlier: History,
) -> Mark {
  require earlier.used < exercise.max_attempts

  // A pass takes a last attempt that was within time, and then a match between its output and the
  // answer. Nothing is run after that check, and a match is never denied its pass.
  claim grading.make_attempts.calls.size <= 1
  claim never uses Runner except [grading.make_attempts]
  claim before answers.first_difference(given, wanted) {
    given.name == place.output().display()
      and wanted.name == test.answer.display()
      and any grading.make_attempts(graded, _) returned made {
        graded == exercise and promises.is_fair(exercise, made, :within_time)
      }
  }

  claim if succeeds {
    (result == :passed) == (answers.first_difference returned none)
  }

  // The earlier attempts count against the cap, apart from failed starts, and nothing else does.
  claim before grading.make_attempts(_, used) { used == earlier.used }
  claim every grading.make_attempts(_, _) returned made {
    earlier.used + made.size <= exercise.max_attempts
  }

  // If the last attempt wasn't within time, what it printed makes no difference.
  claim if succeeds {
    every grading.make_attempts(_, _) returned made {
      if marks.by_ending(exercise, made[made.size - 1]) is some(ended) { result == ended }
    }
  }

  // There's no result until its record has been saved, with the report of all the attempts.
  claim io.save.calls.size <= 1
  claim if succeeds {
    any grading.make_attempts(_, _) returned made {
      any io.save(path, saved, _) returned _ {
        path == place.file()
          and saved == contents(place, report.write(exercise, made, earlier), result)
      }
    }
  }

  create_outputs(place)
  var program = Program {
    words,
    redirects: Redirects { input: test.input, output: place.output(), errors: place.errors() },
  }

  attempts = with Runner = edit program { grading.make_attempts(exercise, earlier.used) }

  tasks.uncanceled(forever, () => {
    mark = marks.by_ending(exercise, attempts[attempts.size - 1]) else {
      printed =
        program.outputs.opened_as(place.output()) else panic("a program that ran had its output")
      by_answer(printed, test.answer)
    }

    _ = program.outputs.cut_to(kept_output_bytes)
    text = contents(place, report.write(exercise, attempts, earlier), mark)
    io.save(place.file(), text)
    mark
  })
}
