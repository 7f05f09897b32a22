// Reads reports as a teacher would, and works each one out again from its text alone. The reading
// and the arithmetic share no code with the program.
import ./bench
import ./calibration { Calibration, Micros }
import ./exercise { Exercise }
import ./grading { Attempt }
import ./report
import ./run { Ending, Run, Times }
import ./verdict { Trial }

// Returns what follows the label, or nothing if no line has it.
fn line(paragraph: Str, label: Str) -> Text {
  for printed in paragraph.lines() {
    if printed.trim().strip_prefix(label) is some(rest) { return rest.trim() }
  }

  ""
}

// A line's numbers, in units of their last digit, so that 2.050 s is 2050.
fn numbers(paragraph: Str, label: Str) -> List<Int> {
  line(paragraph, label)
    .words()
    .filter_map(word => word.trim_chars(punctuation).replace(".", "").to_int())
}

const punctuation = ascii_set("(),%")

fn divide_up(top: Int, bottom: Int) -> Int { (top + bottom - 1) / bottom }

// Checks a row of the table. Returns its slowdown, and whether its drift is within the tolerance.
fn check_workload(paragraph: Str, name: Str) -> (Int, Bool) {
  tolerance = numbers(paragraph, "Drift")[0]
  [before, after, drift, counted, teachers, slowdown] =
    numbers(paragraph, name) else panic("a row has six numbers")
  (faster, slower) = (min(before, after), max(before, after))
  expect drift == divide_up(1000 * (slower - faster), faster)
  agrees = drift <= 10 * tolerance
  expect counted == if agrees { slower } else { faster + faster * tolerance / 100 }
  expect slowdown == divide_up(1000 * counted, teachers)
  (slowdown, agrees)
}

// Returns the limit, and whether the calibrations agree.
fn check_limit(terms: Str, paragraph: Str) -> (Int, Bool) {
  (calculation, calculation_agrees) = check_workload(paragraph, "calculation")
  (memory, memory_agrees) = check_workload(paragraph, "memory")
  agree = calculation_agrees and memory_agrees
  expect line(paragraph, "Drift").starts_with(if agree { "within" } else { "beyond" })

  teachers = numbers(terms, "Teacher's limit:")[0]
  mix = numbers(terms, "Mix:")
  limit = divide_up(teachers * (mix[0] * calculation + mix[1] * memory), 100_000)
  expect numbers(paragraph, "Limit") == [teachers, mix[0], calculation, mix[1], memory, limit]
  (limit, agree)
}

// Returns the verdict that the attempt comes to.
fn check_attempt(terms: Str, paragraph: Str) -> Text {
  if line(paragraph, "Abandoned") != "" { return "unable to judge" }

  (limit, agree) = check_limit(terms, paragraph)
  sleep_allowed = numbers(terms, "Sleep allowed:")[0]
  borderline = numbers(terms, "Borderline:")[0]
  [busy_wait, busy_percent] = numbers(terms, "Busy machine:") else panic("there are two thresholds")
  used = numbers(paragraph, "Processor")[0]
  [machine, asleep] = numbers(paragraph, "Waiting") else panic("there are two waits")
  most_used = used + numbers(paragraph, "Untimed").sum()
  ending = line(paragraph, "Ending")
  was_busy = machine > busy_wait and 100 * machine > busy_percent * used

  if ending.contains("sleeping") and asleep > sleep_allowed {
    check_finding(paragraph, "asleep >", [asleep, sleep_allowed])
    return "stuck waiting"
  }

  if used <= limit and ending != "exited with code 0" {
    check_finding(paragraph, "but the program", [used, limit])
  } else if most_used <= limit {
    check_finding(paragraph, "and the program finished", [used, limit])
    return "within time"
  } else if used <= limit {
    check_finding(paragraph, "untimed", [used, limit, most_used])
  } else if not agree {
    check_finding(paragraph, "disagree", [used, limit])
  } else if was_busy and 100 * (used - limit) <= borderline * limit {
    check_finding(paragraph, "busy machine", [used, limit, borderline])
  } else {
    check_finding(paragraph, "and the calibrations agree", [used, limit])
    return "too slow"
  }

  "unable to judge"
}

fn check_finding(paragraph: Str, words: Str, figures: [Int]) {
  expect line(paragraph, "Finding").contains(words)
  expect numbers(paragraph, "Finding") == figures
}

// The arithmetic has to start from what was set and measured.
fn check_givens(exercise: Exercise, trial: Trial, terms: Str, paragraph: Str) {
  expect numbers(terms, "Teacher's limit:") == [exercise.limit_ms]
  expect numbers(terms, "Mix:") == [100 - exercise.memory_percent, exercise.memory_percent]
  expect numbers(terms, "Sleep allowed:") == [exercise.wait_ms]
  expect numbers(terms, "Output allowed:") == [exercise.max_output_mb]
  expect numbers(terms, "RAM allowed:") == [exercise.max_ram_mb]
  expect numbers(paragraph, "Drift").all(percent => percent == exercise.tolerance_percent)
  for (column, measured) in [(0, trial.before), (1, trial.after), (4, exercise.reference)] {
    expect numbers(paragraph, "calculation")[column] == measured.calculation_us
    expect numbers(paragraph, "memory")[column] == measured.memory_us
  }

  times = trial.run.times
  expect numbers(paragraph, "Processor") == [times.processor_ms]
  expect numbers(paragraph, "Waiting") == [times.machine_ms, times.asleep_ms]
  expect numbers(paragraph, "Untimed").sum() == times.untimed_ms
}

fn check_report(exercise: Exercise, attempts: List<Attempt>) {
  text = report.write(exercise, attempts)
  paragraphs = text.split_text("\n\n").list()
  expect paragraphs.size == attempts.size + 2

  var decided = ""
  for index, attempt in attempts {
    paragraph = paragraphs[index + 1]
    expect numbers(paragraph, "Attempt")[..2] == [index + 1, exercise.max_attempts]
    if attempt is :measured(_, trial) { check_givens(exercise, trial, paragraphs[0], paragraph) }
    decided = check_attempt(paragraphs[0], paragraph)
  }

  expect paragraphs.last() == "Verdict: {decided}\n"
}

test "any report can be worked out again" (exercise: Exercise, first: Trial, others: List<Trial?>) {
  var attempts: List<Attempt> = [:measured(0, first)]
  for other in others {
    attempts.push(
      if other is some(trial) { :measured(0, trial) } else { :abandoned(bench.interrupted()) }
    )
  }

  check_report(exercise, attempts)
}

fn at_tolerance(time: Micros, exercise: Exercise, beyond: Int) -> Micros {
  min(time + time * exercise.tolerance_percent / 100 + beyond, calibration.max_micros)
}

// Generated times seldom land where a verdict changes, so this puts them there.
test "so can one at the edge of each rule" (
  exercise: Exercise,
  before: Calibration,
  drifts: (Bool, Bool),
) {
  after = Calibration {
    calculation_us: at_tolerance(before.calculation_us, exercise, Int(drifts.0)),
    memory_us: at_tolerance(before.memory_us, exercise, Int(drifts.1)),
  }

  idle = Trial { before, run: Run { times: Times {}, ending: :exited(0) }, after }
  for times in edge_times(idle.limit_ms(exercise), exercise.wait_ms) {
    for ending in [Ending.exited(0), :exited(1), :stopped(:asleep)] {
      check_report(exercise, [:measured(0, Trial { ..idle, run: Run { times, ending } })])
    }
  }
}

fn edge_times(limit: Int, sleep_allowed: Int) -> List<Times> {
  var edges = List<Times>()
  for beyond in 0..=1 {
    edges.extend([
      Times { processor_ms: limit + beyond },
      Times { processor_ms: limit - 1, machine_ms: 2, untimed_ms: 1 + beyond },
      Times { processor_ms: limit + 1, machine_ms: 20 + beyond },
      Times { processor_ms: limit + 1, machine_ms: (limit + 1) / 10 + beyond },
      Times { processor_ms: 3 * limit + beyond, machine_ms: limit + 21 },
      Times { asleep_ms: sleep_allowed + beyond },
    ])
  }

  edges
}
