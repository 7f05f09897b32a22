// Grades each student on each test, and prints the table.
import io
import tasks
import ./bench
import ./exercise { Exercise }
import ./gradebook
import ./history { History }
import ./marking
import ./marks { Mark }
import ./record { Place }
import ./roster { Roster, Student, Test }

pub data Class { exercise: Exercise, roster: Roster, results: Path, is_resumed: Bool = false }

// The rest of the table is printed even after a signal.
fn print(line: [u8]) { tasks.uncanceled(forever, () => io.write_stdout(line)) }

// Returns the recorded result if it stands, and otherwise judges the test, unless it's too late.
fn Class.take_up(self, student: Student, test: Test) -> Mark {
  spec own = Place { results: @results, student: student.name, test: test.name }
  claim record.load.calls.size == if @is_resumed { 1 } else { 0 }
  claim before record.load(loaded) { identical(loaded, own) }

  // A result that was decided stands. Nothing is run for it, and no file is changed.
  claim never uses files except [record.load, record.discard_outputs, marking.judge_and_keep]
  claim never uses programs except [marking.judge_and_keep]
  claim every record.load(_) returned kept {
    if kept is some(found) and found.mark != :unable_to_judge {
      succeeds
        and result == found.mark
        and record.discard_outputs never called
        and marking.judge_and_keep never called
    }
  }

  claim before record.discard_outputs(discarded) { identical(discarded, own) }

  // A test carries on from all the attempts in its record, and only if another is allowed.
  claim marking.judge_and_keep.calls.size <= 1
  claim before marking.judge_and_keep(exercise, words, judged, kept_at, earlier) {
    (exercise, words) == (@exercise, student.words)
      and identical(kept_at, own)
      and identical(judged, test)
      and earlier.used < @exercise.max_attempts
      and every record.load(_) returned kept {
        if kept is some(found) { earlier == found.history } else { earlier.paragraphs.is_empty() }
      }
  }

  // The result is the one that was just recorded, or else the one in the old record, if any.
  claim if succeeds and marking.judge_and_keep called { marking.judge_and_keep returned (result) }
  claim if succeeds and marking.judge_and_keep never called {
    if @is_resumed {
      any record.load(_) returned kept { result == (kept?.mark else :not_run) }
    } else {
      result == :not_run
    }
  }

  // Only an interruption, or the cap on attempts, leaves an undecided test as it was.
  claim if succeeds and marking.judge_and_keep never called {
    bench.is_interrupted returned true or any record.load(_) returned kept {
      kept is some(found)
        and (found.mark != :unable_to_judge or found.history.used >= @exercise.max_attempts)
    }
  }

  place = Place { results: @results, student: student.name, test: test.name }
  kept = if @is_resumed { tasks.uncanceled(forever, () => record.load(place)) } else { none }

  if kept is some(found) and not found.is_open(@exercise) {
    if found.mark == :unable_to_judge { record.say_no_attempts_left(place) }
    return found.mark
  }

  if bench.is_interrupted() { return kept?.mark else :not_run }

  if @is_resumed { record.discard_outputs(place) }
  marking.judge_and_keep(@exercise, student.words, test, place, kept?.history else History.empty())
}

// Prints the student's row, and returns the results in it.
fn Class.grade_student(self, student: Student) -> List<Mark> {
  // The tests are taken in order, and each result is the one that its test came to.
  claim before Class.take_up(class, whose, test) {
    done = Class.take_up.calls.size
    done < @roster.tests.size
      and identical(test, @roster.tests[done])
      and identical(class, self)
      and whose == student
  }

  claim if succeeds {
    result.size == @roster.tests.size
      and Class.take_up.calls.size == @roster.tests.size
      and every index in 0..result.size { Class.take_up.calls[index].result == result[index] }
  }

  claim if succeeds { io.printed() == gradebook.row(student.name, result) }

  var earned = List<Mark>()
  for test in @roster.tests { earned.push(@take_up(student, test)) }

  print(gradebook.row(student.name, earned))
  earned
}

// Returns whether every result was decided.
pub fn Class.grade(self) -> Bool {
  claim before Class.grade_student(_, student) {
    done = Class.grade_student.calls.size
    done < @roster.students.size and student == @roster.students[done]
  }

  claim if succeeds { Class.grade_student.calls.size == @roster.students.size }
  claim if succeeds {
    result == every Class.grade_student(_, _) returned earned { marks.score(earned) is not none }
  }

  print(gradebook.heading(@roster.tests.map(test => test.name)))
  var is_decided = true
  for student in @roster.students {
    if marks.score(@grade_student(student)) is none { is_decided = false }
  }

  is_decided
}
