// Writes out every attempt, with all the numbers that it takes to check the verdict by hand.
import unicode
import unix { SignalKind }
import ./calibration { Micros }
import ./exercise { Exercise }
import ./grading { Attempt, Attempts }
import ./limit
import ./run { Ending, Times }
import ./verdict { Trial }

type Tenths = Decimal(1)
type Thousandths = Decimal(3)

fn seconds(ms: Int) -> Text { "{Thousandths.units(ms)} s" }

fn terms(exercise: Exercise) -> Text {
  memory = exercise.memory_percent
  """
    Teacher's limit: {seconds(exercise.limit_ms)} on the processor
    Mix: {100 - memory}% calculation, {memory}% memory work
    Sleep allowed: {seconds(exercise.wait_ms)}
    Busy machine: a wait for it of over {seconds(verdict.unnoticed_wait_ms)}, and over {verdict.crowded_percent}% of the processor time
    Borderline: up to {verdict.borderline_percent}% over the limit, which isn't too slow on a busy machine
    Rounding: counted times down, and drifts, slowdowns and limits up
    """
}

fn slowdown(here: Micros, reference: Micros) -> Thousandths {
  Thousandths.units(limit.slowdown(here, reference))
}

fn workload_row(
  name: Str,
  before: Micros,
  after: Micros,
  counted: Micros,
  reference: Micros,
) -> List<Text> {
  [
    "  {name}",
    "{before} us",
    "{after} us",
    "{Tenths.units(calibration.drift_tenths(before, after))}%",
    "{counted} us / {reference} us = {slowdown(counted, reference)}",
  ]
}

fn workload_table(exercise: Exercise, trial: Trial) -> Text {
  Trial { before, after, .. } = trial
  counted = trial.counted(exercise)
  reference = exercise.reference
  rows: List<List<Text>> = [
    ["  Workload", "Before", "After", "Drift", "Counted / teacher's = slowdown"],
    workload_row(
      "calculation",
      before.calculation_us,
      after.calculation_us,
      counted.calculation_us,
      reference.calculation_us,
    ),
    workload_row(
      "memory",
      before.memory_us,
      after.memory_us,
      counted.memory_us,
      reference.memory_us,
    ),
  ]

  unicode.format_table(rows, [:left, :right, :right, :right, :left])
}

fn agreement(exercise: Exercise, trial: Trial) -> Text {
  tolerance = exercise.tolerance_percent
  if trial.calibrations_agree(exercise) {
    "within {tolerance}%, so the slower times count"
  } else {
    "beyond {tolerance}%, so the slower times count only up to {tolerance}% above the faster"
  }
}

fn arithmetic(exercise: Exercise, trial: Trial) -> Text {
  counted = trial.counted(exercise)
  calculation = slowdown(counted.calculation_us, exercise.reference.calculation_us)
  memory = slowdown(counted.memory_us, exercise.reference.memory_us)
  blend = "{100 - exercise.memory_percent}% x {calculation} + {exercise.memory_percent}% x {memory}"
  "{seconds(exercise.limit_ms)} x ({blend}) = {seconds(trial.limit_ms(exercise))}"
}

fn waits(times: Times) -> Text {
  "{seconds(times.machine_ms)} for the machine and {seconds(times.asleep_ms)} asleep, not charged"
}

// Most runs have no such line.
fn untimed_line(times: Times) -> Text {
  if times.untimed_ms == 0 { return "" }
  "\n  Untimed      {seconds(times.untimed_ms)} of that wait may be work, by children that weren't waited for"
}

fn signal_name(number: Int) -> Text {
  kind = SignalKind.of_number(number) else return "signal {number}"
  "SIG{kind.name.upper_ascii()}"
}

fn describe_ending(ending: Ending) -> Text {
  match ending {
    :exited(code) => "exited with code {code}"
    :killed(signal) => "killed by {signal_name(signal)}"
    :stopped(:processor) => "stopped, well past the limit"
    :stopped(:machine) => "stopped, as the machine was too busy to let it finish"
    :stopped(:asleep) => "stopped, after sleeping too long"
  }
}

fn reasoning(exercise: Exercise, trial: Trial) -> Text {
  used = seconds(trial.run.times.processor_ms)
  most_used = seconds(trial.run.times.most_processor_ms())
  allowed = seconds(trial.limit_ms(exercise))
  asleep = seconds(trial.run.times.asleep_ms)
  match verdict.judge(exercise, trial) {
    :within_limit => "{used} <= {allowed}, and the program finished"
    :over_limit => "{used} > {allowed}, and the calibrations agree"
    :slept_too_long => "{asleep} asleep > the {seconds(exercise.wait_ms)} that the exercise allows"
    :program_failed => "{used} <= {allowed}, but the program failed"
    :stopped_early => "{used} <= {allowed}, but the program didn't get to finish"
    :work_untimed => "{used} <= {allowed}, but with the untimed work it may be {most_used}"
    :calibrations_disagree => "{used} > {allowed}, but the calibrations disagree"
    :crowded_near_limit =>
      "{used} > {allowed}, but by {verdict.borderline_percent}% or less, on a busy machine"
  }
}

fn describe_trial(exercise: Exercise, trial: Trial) -> Text {
  workload_table(exercise, trial) + """
      Drift        {agreement(exercise, trial)}
      Limit        {arithmetic(exercise, trial)}
      Processor    {seconds(trial.run.times.processor_ms)}
      Waiting      {waits(trial.run.times)}{untimed_line(trial.run.times)}
      Ending       {describe_ending(trial.run.ending)}
      Finding      {reasoning(exercise, trial)}
    """
}

fn describe_attempt(exercise: Exercise, number: Int, attempt: Attempt) -> Text {
  heading = "Attempt {number} of at most {exercise.max_attempts}"
  match attempt {
    :measured(cpu, trial) => "{heading}, on CPU {cpu}\n{describe_trial(exercise, trial)}"
    :abandoned(trouble) => "{heading}\n  Abandoned    {trouble.reason}"
  }
}

fn conclusion(exercise: Exercise, attempts: Attempts) -> Text {
  "Verdict: {grading.final_verdict(exercise, attempts).words}"
}

fn paragraphs(exercise: Exercise, attempts: Attempts) -> List<Text> {
  // Every attempt has a paragraph, in order, between the terms and the verdict.
  claim result.size == attempts.size + 2
  claim every index in 0..attempts.size {
    result[index + 1] == describe_attempt(exercise, index + 1, attempts[index])
  }

  claim result[attempts.size + 1] == conclusion(exercise, attempts)

  var written: List<Text> = [terms(exercise)]
  for index, attempt in attempts { written.push(describe_attempt(exercise, index + 1, attempt)) }

  written.push(conclusion(exercise, attempts))
  written
}

pub fn write(exercise: Exercise, attempts: Attempts) -> Text {
  paragraphs(exercise, attempts).join("\n\n") + "\n"
}
