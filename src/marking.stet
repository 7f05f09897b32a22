// Judges one student on one test, by time and then by answer, and has the result recorded.
import io
import tasks
import ./answers
import ./exercise { Exercise }
import ./grading
import ./history { History }
import ./marks { Mark }
import ./promises
import ./record { Place }
import ./redirects { Redirects }
import ./report
import ./roster { Test }
import ./runner { Program, Runner }

const kept_output_bytes = 100_000

// An answer that can no longer be read isn't the student's fault, and doesn't stop the class.
fn by_answer(output: io.File, answer: Path) -> Mark {
  difference = answers.first_difference(output, io.open(answer)) catch e {
    io.print_error("fairlimit: couldn't check an answer: {e}")
    return :unable_to_judge
  }

  if difference is some(line) { :wrong_answer(line) } else { :passed }
}

// Fails only if the record can't be written. A test that's interrupted still gets one.
// `words` is the student's command, and `earlier` is from the record that this one replaces.
pub fn judge_and_keep(
  exercise: Exercise,
  words: [Text],
  test: Test,
  place: Place,
  earlier: History,
) -> Mark {
  require earlier.used < exercise.max_attempts

  // A pass takes a last attempt that was within time, and then a match between its output and the
  // answer. Nothing is run after that check, and a match is never denied its pass.
  claim grading.make_attempts.calls.size <= 1
  claim never uses Runner except [grading.make_attempts]
  claim before answers.first_difference(given, wanted) {
    given.name == place.output().display()
      and wanted.name == test.answer.display()
      and any grading.make_attempts(graded, _) returned made {
        graded == exercise and promises.is_fair(exercise, made, :within_time)
      }
  }

  claim if succeeds {
    (result == :passed) == (answers.first_difference returned none)
  }

  // The earlier attempts count against the cap, apart from failed starts, and nothing else does.
  claim before grading.make_attempts(_, used) { used == earlier.used }
  claim every grading.make_attempts(_, _) returned made {
    earlier.used + made.size <= exercise.max_attempts
  }

  // If the last attempt wasn't within time, what it printed makes no difference.
  claim if succeeds {
    every grading.make_attempts(_, _) returned made {
      if marks.by_ending(exercise, made[made.size - 1]) is some(ended) { result == ended }
    }
  }

  // There's no result until its record has been saved, with the report of all the attempts.
  claim io.save.calls.size <= 1
  claim if succeeds {
    any grading.make_attempts(_, _) returned made {
      any io.save(path, saved, _) returned _ {
        path == place.file()
          and saved == record.contents(place, report.write(exercise, made, earlier), result)
      }
    }
  }

  record.create_outputs(place)
  var program = Program {
    words,
    redirects: Redirects { input: test.input, output: place.output(), errors: place.errors() },
  }

  attempts = with Runner = edit program { grading.make_attempts(exercise, earlier.used) }

  tasks.uncanceled(forever, () => {
    mark = marks.by_ending(exercise, attempts[attempts.size - 1]) else {
      printed =
        program.outputs.opened_as(place.output()) else panic("a program that ran had its output")
      by_answer(printed, test.answer)
    }

    _ = program.outputs.cut_to(kept_output_bytes)
    record.save(place, report.write(exercise, attempts, earlier), mark)
    mark
  })
}
