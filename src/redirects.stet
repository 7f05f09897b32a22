// The files behind a program's standard streams.
import io
import ./bench { Trouble }

// Every attempt opens the files again, so it reads the same input and replaces the last one's
// output. A stream that has no file is /dev/null.
pub data Redirects { input: Path? = none, output: Path? = none, errors: Path? = none }

// A pipe won't do. As input it would be empty for a repeat, which would then pass with no work to
// do. As output, a slow reader would make the program look stuck.
pub fn Redirects.check(self, exercise: Path) {
  var in_use: List<Path> = [exercise]
  if @input is some(input) {
    if io.stat(input)?.kind != :file {
      fail Trouble {
        reason: "--input has to be an ordinary file, so that each attempt can read it",
      }
    }

    in_use.push(input)
  }

  if @output is some(output) {
    check_destination("--output", output, in_use)
    in_use.push(output)
  }

  if @errors is some(errors) { check_destination("--errors", errors, in_use) }
}

fn check_destination(option: Str, destination: Path, in_use: [Path]) {
  if io.stat(destination) is some(stat) and stat.kind != :file {
    fail Trouble { reason: "{option} has to be an ordinary file, or be left out" }
  }

  for other in in_use {
    if io.is_same_file(destination, other) {
      fail Trouble { reason: "{option} needs a file of its own" }
    }
  }
}
