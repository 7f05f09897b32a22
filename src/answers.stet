// Checks a program's output against the right answer.
//
// Both are read a piece at a time, since even one line may be longer than the computer's RAM.
import io

const blanks = ascii_set(" \t\r")
const blanks_and_breaks = ascii_set(" \t\r\n")

// Returns the next byte that isn't in the set, and leaves it unread. Returns none at the end.
fn skip_past(edit reader: io.Reader, set: AsciiSet) -> u8? {
  while reader.fill(1) > 0 {
    reader.skip(reader.buffered().skip(0, set))
    if reader.buffered().first() is some(next) { return next }
  }

  none
}

fn count_breaks(bytes: [u8]) -> Int { bytes.count(byte => byte == '\n') }

// Returns the number of the first line that differs or that one side lacks, or none if they match.
// Blanks at the end of a line don't count, and nor do empty lines at the very end.
pub fn first_difference(output: io.File, answer: io.File) -> Int? {
  var given = output.reader(), wanted = answer.reader()
  var line = 1, last_line_with_text = 0
  loop {
    if given.fill(1) > 0 and wanted.fill(1) > 0 {
      common = given.buffered().common_prefix(wanted.buffered())
      if not common.is_empty() {
        text = common.trim_end_chars(blanks_and_breaks)
        if not text.is_empty() { last_line_with_text = line + count_breaks(text) }
        line += count_breaks(common)
        length = common.size
        given.skip(length)
        wanted.skip(length)
        continue
      }
    }

    // They part here, so this line matches only if the rest of it is blank on both sides.
    match (skip_past(edit given, blanks), skip_past(edit wanted, blanks)) {
      (some('\n'), some('\n')) => {
        given.skip(1)
        wanted.skip(1)
        line += 1
      }
      (some('\n'), none) | (none, some('\n')) => {
        line += 1
        break
      }
      else => break
    }
  }

  // A side that has no more text ends at its last line with any, whatever empty lines followed.
  match (skip_past(edit given, blanks_and_breaks), skip_past(edit wanted, blanks_and_breaks)) {
    (none, none) => none
    (some(_), some(_)) => line
    else => min(line, last_line_with_text + 1)
  }
}
