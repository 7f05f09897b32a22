// Judges one student on one test, and keeps the record of it for appeals.
import io
import system
import tasks
import ./answers
import ./exercise { Exercise }
import ./grading { Attempts }
import ./marks { Mark }
import ./redirects { Redirects }
import ./report
import ./roster { Entrant, Test }
import ./student { Program, Student }

const kept_output_bytes = 100_000

fn result_line(mark: Mark) -> Text {
  place = if mark is :wrong_answer(line) { " at line {line}" } else { "" }
  "Result: {mark.words()}{place}\n"
}

fn contents(student: Str, test: Str, report_text: Str, mark: Mark) -> List<u8> {
  heading = system.raw_name_bytes("Student: {student}\nTest: {test}\n")
  concat([heading, report_text, result_line(mark)])
}

// An answer that's gone since the class began isn't the student's fault, and doesn't stop the
// class.
fn by_answer(output: io.File, answer: Path) -> Mark {
  difference = answers.first_difference(output, io.open(answer)) catch e {
    io.print_error("fairlimit: couldn't check an answer: {e}")
    return :unable_to_judge
  }

  if difference is some(line) { :wrong_answer(line) } else { :passed }
}

// Fails only if the record can't be written. A test that's interrupted still gets one.
pub fn judge_and_keep(exercise: Exercise, entrant: Entrant, test: Test, results: Path) -> Mark {
  folder: Path = "{results}/{entrant.name}"
  output: Path = "{folder}/{test.name}.out"
  errors: Path = "{folder}/{test.name}.err"
  tasks.uncanceled(forever, () => {
    io.make_folders(folder)
    for path in [output, errors] { _ = io.create_new(path, replacing: none) }
  })

  var program = Program {
    words: entrant.words,
    redirects: Redirects { input: test.input, output, errors },
  }

  attempts = with Student = edit program { grading.grade(exercise) }
  tasks.uncanceled(forever, () => {
    mark = marks.by_ending(exercise, attempts[attempts.size - 1]) else {
      printed = program.outputs.opened_as(output) else panic("a program that ran had its output")
      by_answer(printed, test.answer)
    }

    _ = program.outputs.cut_to(kept_output_bytes)
    text = contents(entrant.name, test.name, report.write(exercise, attempts), mark)
    io.save("{folder}/{test.name}.txt", text)
    mark
  })
}
