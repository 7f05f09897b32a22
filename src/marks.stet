// A student's result on one test, and the score that their results come to.
import ./exercise { Exercise }
import ./grading { Attempt }
import ./promises
import ./verdict

pub type Mark =
  | passed
  | wrong_answer(line: Int)
  | too_slow
  | stuck_waiting
  | failed
  | unable_to_judge
  | not_run

pub fn Mark.words(self) -> Str {
  match self {
    :passed => "passed"
    :wrong_answer(_) => "wrong answer"
    :too_slow => "too slow"
    :stuck_waiting => "stuck waiting"
    :failed => "failed"
    :unable_to_judge => "unable to judge"
    :not_run => "not run"
  }
}

// Returns none if the attempt was within time, since the mark then depends on what it printed.
pub fn by_ending(exercise: Exercise, attempt: Attempt) -> Mark? {
  spec decided = attempt.verdict(exercise)
  claim (result is none) == (decided == :within_time)
  claim if result is none { promises.bears_out(exercise, attempt, :within_time) }
  claim (result == :too_slow) == (decided == :too_slow)
  claim (result == :stuck_waiting) == (decided == :stuck_waiting)
  claim (result is some(:failed | :unable_to_judge)) == (decided == :unable_to_judge)

  // Nobody fails for what the computer did, or for a program that was never seen to its end.
  claim (result == :failed) == promises.failed_in_time(exercise, attempt)

  proof promises.verdict_is_borne_out(exercise, attempt)
  :measured(_, trial) = attempt else return :unable_to_judge
  match verdict.judge(exercise, trial) {
    :within_limit => none
    :over_limit => :too_slow
    :slept_too_long => :stuck_waiting
    :program_failed => :failed
    :calibrations_disagree | :borderline_and_busy | :stopped_early | :work_untimed =>
      :unable_to_judge
  }
}

pub fn score(marks: [Mark]) -> Int? {
  claim (result is none) == any mark in marks { mark is :unable_to_judge | :not_run }
  claim if result is some(points) { points == marks.count(mark => mark == :passed) }

  if marks.has(:unable_to_judge) or marks.has(:not_run) { return none }
  marks.count(mark => mark == :passed)
}
