// The fairlimit command.
import cli
import io
import sockets
import system
import tasks
import ./bench { Bench, ThisComputer, Trouble }
import ./calibration { Percent }
import ./class { Class }
import ./exercise { AttemptCap, Exercise, Megabytes, default_output_mb, default_ram_mb }
import ./exercise_file
import ./grading
import ./promises
import ./redirects { Redirects }
import ./reference
import ./report
import ./results_folder
import ./roster { Roster }
import ./runner { Program, Runner }
import ./verdict { Verdict }

// Scales a student program's time limit to the computer that runs it.
type Command =
  | new(exercise: cli.File, Terms)  // calibrate the teacher's computer, and write an exercise file
  | run(exercise: cli.File, program: Words, Streams)  // judge a student's program, given after --
  | class(exercise: cli.File, command: Words, Folders)  // grade a class, with {} for each student

type Words = List<cli.Setting> where it.size > 0

type Span = Duration
  where 1ms <= it <= 1h and it.micros() % 1000 == 0, "has to be whole milliseconds, from 1ms to 1h"

data Terms {
  limit: Span,  // the processor time that's allowed on this computer
  memory: Percent,  // how much of that time is memory work, and not calculation
  tolerance: Percent = 15,  // how far the calibrations before and after a run may differ
  attempts: AttemptCap = 3,  // the most times to run one program
  wait: Span = 5s,  // how long a program may sleep or block
  max_output: Megabytes = default_output_mb,  // how much it may write to each output file
  max_ram: Megabytes = default_ram_mb,  // how much RAM its processes may hold in all
}

data Streams {
  input: cli.File?,   // what the program reads in each attempt
  output: cli.File?,  // where to keep the last attempt's output
  errors: cli.File?,  // where to keep the last attempt's errors
}

data Folders {
  tests: cli.File,     // holds each test's NAME.in and NAME.out
  students: cli.File,  // holds a file or a folder for each student
  results: cli.File,   // holds the records, and has to be new unless the class is resumed
  resume: Bool,        // keep the results that were decided there, and grade the rest
}

Command is cli.Cli
Streams is cli.Cli

Folders is cli.Cli {
  tests as "--tests DIR"
  students as "--students DIR"
  results as "--results DIR"
}

Terms is cli.Cli {
  limit as "--limit TIME"
  memory as "--memory PERCENT"
  tolerance as "--tolerance PERCENT"
  max_output as "--max-output MB"
  max_ram as "--max-ram MB"
}

// A signal isn't noticed during a calibration, which can take seconds on a slow computer.
const time_to_report = 30s

const unusable_input: u8 = 2

table exit_code_for(decided: Verdict) -> u8 {
  :within_time     => 0
  :too_slow        => 3
  :stuck_waiting   => 4
  :unable_to_judge => 5
}

fn create(file: Path, terms: Terms) -> u8 {
  exercise = Exercise {
    limit_ms: terms.limit.ms(),
    memory_percent: terms.memory,
    tolerance_percent: terms.tolerance,
    max_attempts: terms.attempts,
    wait_ms: terms.wait.ms(),
    max_output_mb: terms.max_output,
    max_ram_mb: terms.max_ram,
    reference: reference.measure(terms.tolerance),
  }

  io.save_new(file, exercise_file.encode(exercise))
  0
}

// The words that may name a file here. A program's name is looked up in PATH if it has no slash.
fn possible_files(words: Words) -> List<Path> {
  var files = List<Path>()
  for index, word in words {
    if index > 0 or word.text().has('/') { files.push("{word.setting()}") }
  }

  files
}

fn judge_program(file: Path, words: Words, streams: Streams) -> u8 {
  exercise = exercise_file.decode(io.read(file))
  redirects = Redirects {
    input: streams.input?.path(),
    output: streams.output?.path(),
    errors: streams.errors?.path(),
  }

  redirects.prepare(file, possible_files(words))
  program = Program { words: words.map(word => "{word.text()}"), redirects }
  with Runner = take program { until_interrupted(() => judge_and_report(exercise)) }
}

// A signal cancels the work, and the grader ends by that signal once the work has been reported.
fn until_interrupted(work: fn() -> u8 fails io.Error | Trouble) -> u8 {
  (exit_code, received) = sockets.until_signal([:int, :term, :hup], time_to_report, work)
  if received is some(signal) { Signals.exit_with_signal(signal) }
  exit_code
}

// The attempts are reported even after a signal, so that Ctrl-C doesn't hide one.
fn judge_and_report(exercise: Exercise) -> u8 {
  claim Runner.run.calls.size <= exercise.max_attempts
  claim before grading.make_attempts(_, used) { used == 0 }

  // What's printed is the report of all the attempts, and the exit code is for their verdict.
  claim if succeeds {
    any grading.make_attempts(graded, _) returned made {
      decided = grading.final_verdict(exercise, made)
      graded == exercise
        and io.printed() == report.write(exercise, made).bytes
        and promises.is_fair(exercise, made, decided)
        and result == exit_code_for(decided)
        and (result == 0) == (decided == :within_time)
    }
  }

  attempts = grading.make_attempts(exercise)
  tasks.uncanceled(forever, () => io.write_stdout(report.write(exercise, attempts)))
  exit_code_for(grading.final_verdict(exercise, attempts))
}

fn grade_class(file: Path, words: Words, folders: Folders) -> u8 {
  exercise = exercise_file.decode(io.read(file)) catch exercise_file.Unusable(e) {
    fail Trouble { reason: "can't use the exercise {file}: {e.reason}" }
  }

  command = words.map(word => "{word.text()}")
  listed = Roster.find(folders.tests.path(), folders.students.path(), command)
  results = folders.results.path()
  _lock = results_folder.open(results, listed, folders.resume)
  whole_class = Class { exercise, roster: listed, results, is_resumed: folders.resume }
  until_interrupted(() => if whole_class.grade() { 0 } else { exit_code_for(:unable_to_judge) })
}

fn complain(exit_code: u8, message: Str) -> u8 {
  io.report(exit_code, "fairlimit: {system.unquoted_line(message)}")
}

fn perform(command: Command) -> u8 {
  match command {
    :new(file, terms) => create(file.path(), terms)
    :run(file, words, streams) => judge_program(file.path(), words, streams)
    :class(file, words, folders) => grade_class(file.path(), words, folders)
  } catch failure {
    match failure {
      io.Error(e) => complain(unusable_input, "{e}")
      exercise_file.Unusable(e) => complain(unusable_input, "can't use the exercise: {e.reason}")
      Trouble(trouble) => complain(unusable_input, trouble.reason)
    }
  }
}

fn main() -> u8 {
  command = cli.read<Command>("fairlimit") catch e { return cli.report(e) }
  with Bench = ThisComputer() { perform(command) }
}
