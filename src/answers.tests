import system { FakeDisk }

with Fs, Disk, FileInfo, FileControl = FakeDisk.new()

fn compare(output: [u8], answer: [u8]) -> Int? {
  Fs.write_file("output", output)
  Fs.write_file("answer", answer)
  first_difference(io.open("output"), io.open("answer"))
}

// The rule as the teacher is given it, on whole files.
fn plain_lines(contents: [u8]) -> List<List<u8>> {
  var lines = contents.split('\n').map(line => copy line)
  for edit line in lines {
    while line.last() is some(' ' | '\t' | '\r') { _ = line.pop() }
  }

  while lines.last() is some([]) { _ = lines.pop() }
  lines
}

fn plain_difference(output: [u8], answer: [u8]) -> Int? {
  (given, wanted) = (plain_lines(output), plain_lines(answer))
  for index in 0..max(given.size, wanted.size) {
    if given.get(index) != wanted.get(index) { return index + 1 }
  }

  none
}

test "blanks at the ends of lines, and empty lines at the very end, don't count" {
  expect compare(each("1 2\n\n3", "1 2 \t\n \n3\n \n\n"), "1 2\r\n\r\n3\r\n") is none
  expect compare(each("", "\n", " \t\r\n\n "), "") is none
}

test "a wrong answer gives the first line that differs, or that one side lacks" {
  (output, line) = each(
    ("1 2\n3\n", 2),
    ("1 2\n\n 3\n", 3),
    ("1 2\n\n3\n4\n", 4),
    ("1 2\n\n", 2),
    ("1 2", 2),
    ("1 2\n\n3\n\n\n4\n", 4),
    ("1  2\n\n3\n", 1),
    ("1 2\u{c}\n\n3\n", 1),
    ("\u{feff}1 2\n\n3\n", 1),
    ("", 1),
  )
  expect compare(output, "1 2\r\n\r\n3\r\n") == line
}

test "bytes that aren't text are compared as they are" {
  expect compare([0xff, 0, '\n', 0xfe], [0xff, 0, '\n', 0xfe, '\n']) is none
  expect compare([0xff, 0, '\n', 0xfe], [0xff, 0, '\n', 0xfd]) == 2
}

fn all_texts(max_size: Int) -> List<Text> {
  var texts: List<Text> = [""]
  if max_size == 0 { return texts }
  for rest in all_texts(max_size - 1) {
    for first in ["a", " ", "\n"] { texts.push("{first}{rest}") }
  }

  texts
}

test "every pair of short texts is compared as the plain rule says" {
  texts = all_texts(4)
  for output in texts {
    for answer in texts {
      expect compare(output, answer) == plain_difference(output, answer)
    }
  }
}

table Letter | text: Str {
  a          | "a"
  b          | "b"
  space      | " "
  tab        | "\t"
  cr         | "\r"
  lf         | "\n"
}

type Side = both | output_only | answer_only

// A long stretch is nearly the size of a reader's first piece, so that what follows straddles two.
data Stretch { letter: Letter, is_long: Bool, side: Side }

type Stretches = List<Stretch> where it.size <= 12

test "texts that are much alike are compared as the plain rule says" (stretches: Stretches) {
  var output = "", answer = ""
  for stretch in stretches {
    text = stretch.letter.text.repeat(if stretch.is_long { 4094 } else { 1 })
    if stretch.side != :answer_only { output.add(text) }
    if stretch.side != :output_only { answer.add(text) }
  }

  expect compare(output, answer) == plain_difference(output, answer)
}
