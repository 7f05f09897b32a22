// Makes attempts until one gives a verdict, or the exercise allows no more.
import ./bench { Bench, Trouble }
import ./budget { Budget }
import ./calibration
import ./exercise { Exercise }
import ./promises
import ./runner { Runner }
import ./verdict { Trial, Verdict }

// An attempt is abandoned if something couldn't be measured, or the grader was interrupted.
pub type Attempt = measured(cpu: Int, trial: Trial) | abandoned(Trouble)

pub fn Attempt.verdict(self, exercise: Exercise) -> Verdict {
  match self {
    :measured(_, trial) => verdict.judge(exercise, trial).verdict
    :abandoned(_) => :unable_to_judge
  }
}

pub fn Attempt.is_worth_repeating(self, exercise: Exercise) -> Bool {
  claim if result { promises.is_doubtful(exercise, self) }
  claim if promises.was_spoiled(exercise, self) { result }

  self is :measured(_, trial) and verdict.judge(exercise, trial).is_worth_repeating
}

fn measure(exercise: Exercise) -> Attempt {
  // What's judged is one run, between two calibrations of its own CPU, with a budget from the
  // first.
  claim before Runner.run(run_cpu, budget) {
    last Bench.calibrate(run_cpu) returned first and budget == Budget(exercise, first)
  }

  claim if succeeds {
    result is :measured(on, trial)
      and Bench.calibrate.calls.size == 2
      and Bench.calibrate(on) returned (trial.before)
      and last Runner.run(on, _) returned :ran(ran)
      and ran == trial.run
      and last Bench.calibrate(on) returned second
      and second == trial.after
  }

  claim before Bench.calibrate(_) { Runner.run.calls.size == Bench.calibrate.calls.size }

  cpu = bench.choose_cpu()
  before = Bench.calibrate(cpu)
  run = match Runner.run(cpu, Budget(exercise, before)) {
    :ran(finished) => finished
    :failed(trouble) => fail trouble
    :timed_out | :canceled | :malformed => fail bench.interrupted()
  }

  :measured(cpu, Trial { before, run, after: Bench.calibrate(cpu) })
}

fn attempt(exercise: Exercise) -> Attempt {
  claim Runner.run.calls.size <= 1
  claim measure(exercise) returned (result)
    or (result is :abandoned(_) and measure(exercise) failed _)
    or bench.is_interrupted returned true

  // An attempt stands only if the grader was still uninterrupted once all of it was over.
  claim after Bench.calibrate(_) returned _ { bench.is_interrupted called }
  claim after Runner.run(_, _) returned _ { bench.is_interrupted called }
  claim result == :abandoned(bench.interrupted()) or last bench.is_interrupted returned false

  made = measure(exercise) catch trouble { :abandoned(trouble) }

  // A shutdown signals the program too, and its end may well be noticed first.
  if bench.is_interrupted() { :abandoned(bench.interrupted()) } else { made }
}

pub type Attempts = List<Attempt> where it.size > 0

// `used` is the number of earlier attempts that count against the cap.
pub fn make_attempts(exercise: Exercise, used: Size = 0) -> Attempts {
  require used < exercise.max_attempts

  // The program runs no more often than the exercise allows, and every attempt is returned.
  claim Runner.run.calls.size <= result.size <= exercise.max_attempts - used
  claim attempt.calls.size == result.size
  claim before attempt(attempted) { attempted == exercise }
  claim every index in 0..result.size { attempt.calls[index].result == result[index] }

  // A verdict is never thrown away for another try, and a disturbed run is repeated if it may be.
  claim every earlier in result[..result.size - 1] { earlier.is_worth_repeating(exercise) }
  claim used + result.size == exercise.max_attempts
    or not result[result.size - 1].is_worth_repeating(exercise)

  // The same, by what was measured, and not by the code that decides on a repeat.
  claim every earlier in result[..result.size - 1] { promises.is_doubtful(exercise, earlier) }
  claim used + result.size == exercise.max_attempts
    or not promises.was_spoiled(exercise, result[result.size - 1])

  claim every index in 0..result.size - 1 {
    promises.bears_out(exercise, result[index], :unable_to_judge)
  }

  var attempts = List<Attempt>()
  loop {
    invariant Runner.run.calls.size <= attempts.size < exercise.max_attempts - used

    latest = attempt(exercise)
    attempts.push(latest)
    if used + attempts.size == exercise.max_attempts or not latest.is_worth_repeating(exercise) {
      return attempts
    }
  }
}

// The last attempt decides.
pub fn final_verdict(exercise: Exercise, attempts: Attempts) -> Verdict {
  claim if result == :too_slow {
    attempts[attempts.size - 1] is :measured(_, trial)
      and calibration.are_within(trial.before, trial.after, exercise.tolerance_percent)
  }

  claim promises.bears_out(exercise, attempts[attempts.size - 1], result)

  proof promises.verdict_is_borne_out(exercise, attempts[attempts.size - 1])
  attempts[attempts.size - 1].verdict(exercise)
}
