// The attempts that earlier gradings made at a test, and how many of them count against the cap.
import ./exercise { Exercise }
import ./failed_start

// Each attempt is kept as its paragraph of the report, so that the next report has it unchanged.
pub type History { pub readonly paragraphs: List<Text>, pub readonly used: Size }
  claim @used == @paragraphs.count(paragraph => counts_against_cap(paragraph))

// Every attempt counts, even one that was interrupted, unless its program couldn't be started.
fn counts_against_cap(paragraph: Str) -> Bool {
  (_, some(reason)) = paragraph.cut_text("\n  Abandoned    ") else return true
  not failed_start.matches(reason)
}

pub fn History.empty() -> History { History { paragraphs: [], used: 0 } }

// Finds the attempts in a report that was written earlier.
pub fn History.from_report(report: Str) -> History {
  var paragraphs = List<Text>()
  for line in report.lines() {
    if line.starts_with("Attempt ") {
      paragraphs.push(line)
    } else if line.starts_with(" ") and not paragraphs.is_empty() {
      paragraphs[paragraphs.size - 1].add("\n{line}")
    }
  }

  used = paragraphs.count(paragraph => counts_against_cap(paragraph))
  History { paragraphs, used }
}

pub fn History.has_attempt_left(self, exercise: Exercise) -> Bool { @used < exercise.max_attempts }
