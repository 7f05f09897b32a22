// Writes out every attempt, with all the numbers that it takes to check the verdict by hand.
import unicode
import unix { SignalKind }
import ./by_hand
import ./calibration { Micros }
import ./exercise { Exercise }
import ./grading { Attempt, Attempts }
import ./history { History }
import ./limit
import ./report_spec
import ./run { Ending, Times }
import ./verdict { Trial }

type Tenths = Decimal(1)
type Thousandths = Decimal(3)

fn seconds(ms: Int) -> Text {
  claim if ms >= 0 { result == report_spec.seconds(ms) }

  "{Thousandths.units(ms)} s"
}

fn terms(exercise: Exercise) -> Text {
  claim result == report_spec.terms(exercise)

  prove seconds(exercise.limit_ms) == report_spec.seconds(exercise.limit_ms)
  prove seconds(exercise.wait_ms) == report_spec.seconds(exercise.wait_ms)
  prove seconds(20) == report_spec.seconds(20)
  memory = exercise.memory_percent
  """
    Teacher's limit: {seconds(exercise.limit_ms)} on the processor
    Mix: {100 - memory}% calculation, {memory}% memory work
    Sleep allowed: {seconds(exercise.wait_ms)}
    Output allowed: {exercise.max_output_mb} MB in each file
    RAM allowed: {exercise.max_ram_mb} MB
    Busy machine: a wait for it of over {seconds(verdict.unnoticed_wait_ms)}, and over {verdict.busy_percent}% of the processor time
    Borderline: up to {verdict.borderline_percent}% over the limit, which isn't too slow on a busy machine
    Rounding: counted times down, and drifts, slowdowns and limits up
    """
}

fn slowdown(here: Micros, reference: Micros) -> Thousandths {
  Thousandths.units(limit.slowdown(here, reference))
}

fn workload_row(
  name: Str,
  before: Micros,
  after: Micros,
  counted: Micros,
  reference: Micros,
) -> List<Text> {
  [
    "  {name}",
    "{before} us",
    "{after} us",
    "{Tenths.units(calibration.drift_tenths(before, after))}%",
    "{counted} us / {reference} us = {slowdown(counted, reference)}",
  ]
}

const alignments: List<unicode.Align> = [:left, :right, :right, :right, :left]

fn workload_rows(exercise: Exercise, trial: Trial) -> List<List<Text>> {
  claim result.size == 3
  claim result[0] == ["  Workload", "Before", "After", "Drift", "Counted / teacher's = slowdown"]
  claim report_spec.is_row(result[1], "calculation", by_hand.calculation(exercise, trial))
  claim report_spec.is_row(result[2], "memory", by_hand.memory(exercise, trial))

  proof by_hand.gives_the_programs_answers(exercise, trial)
  Trial { before, after, .. } = trial
  counted = trial.counted(exercise)
  reference = exercise.reference
  [
    ["  Workload", "Before", "After", "Drift", "Counted / teacher's = slowdown"],
    workload_row(
      "calculation",
      before.calculation_us,
      after.calculation_us,
      counted.calculation_us,
      reference.calculation_us,
    ),
    workload_row(
      "memory",
      before.memory_us,
      after.memory_us,
      counted.memory_us,
      reference.memory_us,
    ),
  ]
}

fn agreement(exercise: Exercise, trial: Trial) -> Text {
  claim result == report_spec.agreement(exercise, trial)

  proof by_hand.gives_the_programs_answers(exercise, trial)
  tolerance = exercise.tolerance_percent
  if trial.calibrations_agree(exercise) {
    "within {tolerance}%, so the slower times count"
  } else {
    "beyond {tolerance}%, so the slower times count only up to {tolerance}% above the faster"
  }
}

fn arithmetic(exercise: Exercise, trial: Trial) -> Text {
  claim result == report_spec.arithmetic(exercise, trial)

  proof by_hand.gives_the_programs_answers(exercise, trial)
  counted = trial.counted(exercise)
  calculation = slowdown(counted.calculation_us, exercise.reference.calculation_us)
  memory = slowdown(counted.memory_us, exercise.reference.memory_us)
  blend = "{100 - exercise.memory_percent}% x {calculation} + {exercise.memory_percent}% x {memory}"
  "{seconds(exercise.limit_ms)} x ({blend}) = {seconds(trial.limit_ms(exercise))}"
}

fn waits(times: Times) -> Text {
  claim result == report_spec.waits(times.machine_ms, times.asleep_ms)

  "{seconds(times.machine_ms)} for the machine and {seconds(times.asleep_ms)} asleep, not charged"
}

fn doubt(times: Times) -> Text {
  claim result == report_spec.doubt(times.untimed_ms)

  "{seconds(times.untimed_ms)} more may have been used, by children that weren't waited for"
}

fn signal_name(number: Int) -> Text {
  kind = SignalKind.of_number(number) else return "signal {number}"
  "SIG{kind.name.upper_ascii()}"
}

fn describe_ending(exercise: Exercise, ending: Ending) -> Text {
  claim result == report_spec.ending(exercise, ending)

  match ending {
    :exited(code) => "exited with code {code}"
    :killed(signal) => "killed by {signal_name(signal)}"
    :stopped(:processor) => "stopped, well past the limit"
    :stopped(:machine) => "stopped, as the machine was too busy to let it finish"
    :stopped(:asleep) => "stopped, after sleeping too long"
    :exceeded(:output) => "wrote more than the {exercise.max_output_mb} MB allowed"
    :exceeded(:ram) => "held more than the {exercise.max_ram_mb} MB of RAM allowed"
  }
}

fn reasoning(exercise: Exercise, trial: Trial) -> Text {
  claim result == report_spec.finding(exercise, trial)

  proof by_hand.gives_the_programs_answers(exercise, trial)
  used = seconds(trial.run.times.processor_ms)
  most_used = seconds(trial.run.times.most_processor_ms())
  allowed = seconds(trial.limit_ms(exercise))
  asleep = seconds(trial.run.times.asleep_ms)
  match verdict.judge(exercise, trial) {
    :within_limit => "{used} <= {allowed}, and the program finished"
    :over_limit => "{used} > {allowed}, and the calibrations agree"
    :slept_too_long => "{asleep} asleep > the {seconds(exercise.wait_ms)} that the exercise allows"
    :program_failed => "{used} <= {allowed}, but the program failed"
    :stopped_early => "{used} <= {allowed}, but the program didn't get to finish"
    :work_untimed => "{used} <= {allowed}, but with the untimed work it may be {most_used}"
    :calibrations_disagree => "{used} > {allowed}, but the calibrations disagree"
    :borderline_and_busy =>
      "{used} > {allowed}, but by {verdict.borderline_percent}% or less, on a busy machine"
  }
}

fn lines_below_table(exercise: Exercise, trial: Trial) -> List<Text> {
  claim result == report_spec.lines_below_table(exercise, trial)

  times = trial.run.times
  var lines: List<Text> = [
    "  Drift        {agreement(exercise, trial)}",
    "  Limit        {arithmetic(exercise, trial)}",
    "  Processor    {seconds(times.processor_ms)}",
    "  Waiting      {waits(times)}",
  ]

  if times.untimed_ms > 0 { lines.push("  Untimed      {doubt(times)}") }
  lines.push("  Ending       {describe_ending(exercise, trial.run.ending)}")
  lines.push("  Finding      {reasoning(exercise, trial)}")
  lines
}

fn describe_trial(exercise: Exercise, trial: Trial) -> Text {
  claim result
    == unicode.format_table(workload_rows(exercise, trial), alignments)
      + report_spec.lines_below_table(exercise, trial).join("\n")

  table = unicode.format_table(workload_rows(exercise, trial), alignments)
  table + lines_below_table(exercise, trial).join("\n")
}

fn describe_attempt(exercise: Exercise, number: Int, attempt: Attempt) -> Text {
  claim result == match attempt {
    :measured(cpu, trial) => "Attempt {number} of at most {exercise.max_attempts}, on CPU {cpu}\n{describe_trial(exercise, trial)}"
    :abandoned(trouble) =>
      "Attempt {number} of at most {exercise.max_attempts}\n  Abandoned    {trouble.reason}"
  }

  heading = "Attempt {number} of at most {exercise.max_attempts}"
  match attempt {
    :measured(cpu, trial) => "{heading}, on CPU {cpu}\n{describe_trial(exercise, trial)}"
    :abandoned(trouble) => "{heading}\n  Abandoned    {trouble.reason}"
  }
}

fn conclusion(exercise: Exercise, attempts: Attempts) -> Text {
  claim result == report_spec.conclusion(exercise, attempts[attempts.size - 1]) by {
    if attempts[attempts.size - 1] is :measured(_, trial) {
      by_hand.gives_the_programs_answers(exercise, trial)
    }
  }

  "Verdict: {grading.final_verdict(exercise, attempts).words}"
}

fn paragraphs(
  exercise: Exercise,
  attempts: Attempts,
  earlier: History = History.empty(),
) -> List<Text> {
  // Every attempt has a paragraph, in order, between the terms and the verdict.
  spec kept = earlier.paragraphs
  claim result.size == kept.size + attempts.size + 2
  claim result[0] == report_spec.terms(exercise)
  claim every index in 0..kept.size { result[index + 1] == kept[index] }
  claim every index in 0..attempts.size {
    number = earlier.used + index + 1
    result[kept.size + index + 1] == describe_attempt(exercise, number, attempts[index])
  }

  claim result[kept.size + attempts.size + 1] == conclusion(exercise, attempts)

  var written: List<Text> = [terms(exercise)]
  written.extend(earlier.paragraphs)
  for index, attempt in attempts {
    written.push(describe_attempt(exercise, earlier.used + index + 1, attempt))
  }

  written.push(conclusion(exercise, attempts))
  written
}

// `earlier` has the attempts that these carry on from.
pub fn write(exercise: Exercise, attempts: Attempts, earlier: History = History.empty()) -> Text {
  paragraphs(exercise, attempts, earlier).join("\n\n") + "\n"
}
