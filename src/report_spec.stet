// What a report has to say. Each number was either set or measured, or is worked out by hand from
// those. None comes from the code that judges a run or writes the report.
import unix { SignalKind }
import ./by_hand { Row }
import ./exercise { Exercise }
import ./grading { Attempt }
import ./run { Ending }
import ./verdict { Trial }

// No number in a report is negative.
spec fn tenths(count: Int) -> Text { "{count / 10}.{count % 10}" }
spec fn thousandths(count: Int) -> Text { "{count / 1000}.{(count % 1000).zero_pad(3)}" }
pub spec fn seconds(ms: Int) -> Text { "{thousandths(ms)} s" }

pub spec fn terms(exercise: Exercise) -> Text {
  "Teacher's limit: {seconds(exercise.limit_ms)} on the processor\n"
    + "Mix: {100 - exercise.memory_percent}% calculation, {exercise.memory_percent}% memory work\n"
    + "Sleep allowed: {seconds(exercise.wait_ms)}\n"
    + "Output allowed: {exercise.max_output_mb} MB in each file\n"
    + "RAM allowed: {exercise.max_ram_mb} MB\n"
    + "Busy machine: a wait for it of over {seconds(by_hand.busy_wait_ms)}, and over {by_hand.busy_percent}% of the processor time\n"
    + "Borderline: up to {by_hand.borderline_percent}% over the limit, which isn't too slow on a busy machine\n"
    + "Rounding: counted times down, and drifts, slowdowns and limits up"
}

pub spec fn is_row(cells: [Text], name: Str, row: Row) -> Bool {
  cells is [label, before, after, drift, slowdown]
    and label == "  {name}"
    and before == "{row.before} us"
    and after == "{row.after} us"
    and drift == "{tenths(row.drift())}%"
    and slowdown == "{row.counted()} us / {row.teachers} us = {thousandths(row.slowdown())}"
}

pub spec fn agreement(exercise: Exercise, trial: Trial) -> Text {
  percent = exercise.tolerance_percent
  if by_hand.is_steady(exercise, trial) { return "within {percent}%, so the slower times count" }
  "beyond {percent}%, so the slower times count only up to {percent}% above the faster"
}

pub spec fn arithmetic(exercise: Exercise, trial: Trial) -> Text {
  share = exercise.memory_percent
  calculation = thousandths(by_hand.calculation(exercise, trial).slowdown())
  memory = thousandths(by_hand.memory(exercise, trial).slowdown())
  limit = seconds(by_hand.limit_ms(exercise, trial))
  "{seconds(exercise.limit_ms)} x ({100 - share}% x {calculation} + {share}% x {memory}) = {limit}"
}

pub spec fn ending(exercise: Exercise, how: Ending) -> Text {
  match how {
    :exited(code) => "exited with code {code}"
    :killed(signal) => {
      kind = SignalKind.of_number(signal) else return "killed by signal {signal}"
      "killed by SIG{kind.name.upper_ascii()}"
    }
    :stopped(:processor) => "stopped, well past the limit"
    :stopped(:machine) => "stopped, as the machine was too busy to let it finish"
    :stopped(:asleep) => "stopped, after sleeping too long"
    :exceeded(:output) => "wrote more than the {exercise.max_output_mb} MB allowed"
    :exceeded(:ram) => "held more than the {exercise.max_ram_mb} MB of RAM allowed"
  }
}

pub spec fn finding(exercise: Exercise, trial: Trial) -> Text {
  times = trial.run.times
  used = seconds(times.processor_ms)
  limit = seconds(by_hand.limit_ms(exercise, trial))
  match by_hand.finding(exercise, trial) {
    :within_limit => "{used} <= {limit}, and the program finished"
    :program_failed => "{used} <= {limit}, but the program failed"
    :stopped_early => "{used} <= {limit}, but the program didn't get to finish"
    :work_untimed => "{used} <= {limit}, but with the untimed work it may be {seconds(times.processor_ms + times.untimed_ms)}"
    :over_limit => "{used} > {limit}, and the calibrations agree"
    :calibrations_disagree => "{used} > {limit}, but the calibrations disagree"
    :borderline_and_busy =>
      "{used} > {limit}, but by {by_hand.borderline_percent}% or less, on a busy machine"
    :slept_too_long =>
      "{seconds(times.asleep_ms)} asleep > the {seconds(exercise.wait_ms)} that the exercise allows"
  }
}

pub spec fn waits(machine_ms: Int, asleep_ms: Int) -> Text {
  "{seconds(machine_ms)} for the machine and {seconds(asleep_ms)} asleep, not charged"
}

pub spec fn doubt(untimed_ms: Int) -> Text {
  "{seconds(untimed_ms)} more may have been used, by children that weren't waited for"
}

pub spec fn lines_below_table(exercise: Exercise, trial: Trial) -> [Text] {
  times = trial.run.times
  figures: [Text] = [
    "  Drift        {agreement(exercise, trial)}",
    "  Limit        {arithmetic(exercise, trial)}",
    "  Processor    {seconds(times.processor_ms)}",
    "  Waiting      {waits(times.machine_ms, times.asleep_ms)}",
  ]

  untimed: [Text] = if times.untimed_ms > 0 {
    ["  Untimed      {doubt(times.untimed_ms)}"]
  } else {
    []
  }

  figures + untimed + [
    "  Ending       {ending(exercise, trial.run.ending)}",
    "  Finding      {finding(exercise, trial)}",
  ]
}

pub spec fn conclusion(exercise: Exercise, last: Attempt) -> Text {
  :measured(_, trial) = last else return "Verdict: unable to judge"
  match by_hand.finding(exercise, trial) {
    :within_limit => "Verdict: within time"
    :over_limit => "Verdict: too slow"
    :slept_too_long => "Verdict: stuck waiting"
    else => "Verdict: unable to judge"
  }
}
