// The files behind a program's standard streams, and the checks on those that `run` is given.
import exec
import io
import ./bench { Trouble }

// Every attempt opens the files again, so it reads the same input and replaces the last one's
// output. A stream that has no file is /dev/null.
pub data Redirects { input: Path? = none, output: Path? = none, errors: Path? = none }

// Opens each file once beforehand, so that a mistake in an option isn't the student's verdict.
//
// A pipe won't do. As input it would be empty for a repeat, which would then pass with no work to
// do. As output, a slow reader would make the program look stuck.
pub fn Redirects.prepare(self, exercise: Path, words: [Path]) {
  var in_use: List<Path> = [exercise, "/dev/stdout", "/dev/stderr"], created = List<Path>()
  if @input is some(input) {
    check_source(input) catch io.Error(e) { fail Trouble { reason: "--input can't be read: {e}" } }
    in_use.push(input)
  }

  for (option, named) in [("--output", @output), ("--errors", @errors)] {
    destination = named else continue
    reserve(option, destination, in_use, words, edit created) catch failure {
      for file in created { io.remove(file, durable: false) }
      fail match failure {
        Trouble(trouble) => trouble
        io.Error(e) => Trouble { reason: "{option} can't be written: {e}" }
      }
    }

    in_use.push(destination)
  }

  // A program that can't be started doesn't get to replace what they held.
  for named in [@output, @errors] {
    if named is some(destination) { io.open_to_write(destination, durable: false).resize(0) }
  }
}

fn check_source(input: Path) {
  if io.stat(input)?.kind != :file {
    fail Trouble { reason: "--input has to be an ordinary file, so that each attempt can read it" }
  }

  _ = io.open(input)
}

// A new file is created first, since only the system can tell whether two names lead to it.
fn reserve(
  option: Str,
  destination: Path,
  in_use: [Path],
  words: [Path],
  edit created: List<Path>,
) {
  if io.stat(destination) is some(stat) and stat.kind != :file {
    fail Trouble { reason: "{option} has to be an ordinary file, or be left out" }
  }

  if touch(destination) { created.push(destination) }
  is_taken = in_use.any(other => io.is_same_file(destination, other))
    or words.any(word => names(word, destination))
  if is_taken { fail Trouble { reason: "{option} needs a file of its own" } }

  if is_descriptor(destination) {
    fail Trouble {
      reason: "{option} has to name its file, and not one of the grader's descriptors",
    }
  }
}

// The grader can open a name such as /dev/fd/3, but exec won't start a program with that as its
// output. Asking exec finds every spelling that it would refuse. It only answers for a whole
// command, so it's given one that's always valid, and nothing is run.
fn is_descriptor(destination: Path) -> Bool {
  options = exec.Start { output: :file(destination, :truncate) }
  options.why_invalid("true") is not none
}

// A word of the program's can be any text, so one that can't be followed isn't an error.
fn names(word: Path, file: Path) -> Bool {
  io.is_same_file(word, file) catch _ { false }
}

// Opens a file for writing, and leaves what it holds. Returns whether its name was free.
fn touch(file: Path) -> Bool {
  _ = io.create_new(file, replacing: none) catch io.Error { reason: :exists, .. } {
    _ = io.open_to_write(file, durable: false)
    return false
  }

  true
}
