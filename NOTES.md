# Notes

## Rules that must always hold
1. A run is never too slow when its two calibrations disagree beyond tolerance.
2. A slower calibration never gives a shorter limit for the same exercise.
3. A program is never run more often than the exercise allows, and every attempt is in the report.
   That holds however often a class is resumed, for the attempts that a record has.
4. Waiting for the machine never makes a run too slow or stuck, and a run on a busy machine is never too
   slow unless it used more than three times its limit. A wait for asynchronous disk work counts as sleep.
5. A program is never stopped for using the processor while it could still be within time, or borderline
   on a machine that has been busy so far.
6. Nobody is within time unless their program finished, inside the scaled limit, even counting work
   that may have gone untimed. This needn't withstand a student who sets out to hide work.
7. Once a run has ended, neither output file is longer than the allowance, and a program that wrote
   more is never within time. That goes by the file's length, so what a program writes over, or erases
   between two looks, doesn't count.
8. A program that keeps inside the allowances for output and RAM is never stopped for them, and they
   make no difference to its verdict.
9. Nobody passes a test unless one and the same attempt was within time and gave the right answer.
10. A student with an undecided result never gets a score.
11. Every result in the table is the one in that student's record for that test.
12. Resuming never changes a decided result. If all are decided, it runs no program, changes no file,
    and prints the same table.
13. An attempt during which the grader was interrupted never gives a decided result.
14. Grading never changes a test or a hand-in, unless a program opens it by its own name. This doesn't
    cover what a link further inside a hand-in leads to.

## Other rules
### Exercises and limits
- `--limit` and `--wait` go from 1 ms to an hour, and `--attempts` from 1 to 100. An MB is 1,000,000 bytes.
- `new` never replaces a file. It gives up if no two calibrations in a row agree, out of eight.
- An exercise file that was made with another version of the workloads is refused. One that has no
  allowances for output and RAM gets the defaults.
- A computer that's faster than the teacher's gets less than the teacher's limit.
- Both workloads have to agree, even if the exercise hardly uses one. A run can pass when they don't, and
  the slower calibration then counts only up to the tolerance above the faster.
- Slowdowns and the limit are rounded up, to the digits that the report shows.

### Measuring and stopping
- An attempt's calibrations run on one CPU, the quietest, and its program is started there. It may move
  to others, and is still held to that one's limit.
- The time of all a program's threads and children is added up, even if they only spin or poll while they
  wait. Any that it leaves behind are killed.
- RAM is resident memory. Space that's only reserved doesn't count, and threads don't multiply it.
- Time that can't be shown to be work or sleep counts as waiting for the machine. That includes the
  disk, part of very short naps, and the moments when a thread or a child starts or ends, unless the
  program is seen asleep on both sides of them and its CPU is idle. If a program ends while the grader
  is suspended, it also includes its sleep in that time.
- Dropped children are noticed if a look finds the parent ignoring SIGCHLD, or finds a child that the parent
  then outlives by two looks, while no other child of its own and no orphan is collected.
- From then on, the program's waiting is untimed, and not sleep, wherever a child could have come or gone
  unseen, and it's looked at every 1 ms meanwhile. If it has run between two looks, that's whenever anything
  on the machine started a process. That time counts once for each CPU that the program has been seen on.
  If it could put the run over its limit, the run is repeated, and then unable to judge.
- A program is stopped 25% past the longest limit that its first calibration could lead to, after
  waiting for the machine for ten times that plus 2 s, or 0.1 s past its allowance for sleep.
  While its times so far show a busy machine, the first of those is three times that limit instead.
  The verdict goes by its final times.
- After SIGINT, SIGTERM or SIGHUP, the attempts so far are reported, and the grader ends by that signal.
  In a class, the test under way gets its record, and the rest of the table is printed.

### A run's files
- `--input`, `--output` and `--errors` have to be ordinary files, and different from each other. An
  output can't be the exercise file, a file that a word of the program's command names, or the file
  that the grader's own output or errors go to. Nor can it be given as /dev/fd/N.
- Those files are checked before anything is run. Once they're accepted, the outputs are created or
  emptied, even if the program then can't be started.
- A program can seek in its copy of the input, which has no name, and is gone when the attempt ends.
  If the input can't be read or copied, the program couldn't be started.
- If $TMPDIR is set, an output or a results folder can't be reached by a link that leads out of it.

### Classes
- The students and tests are listed once, before the results folder is made or read, and taken in byte
  order. Names that begin with a dot are ignored. Anything else is a student, even a broken link.
- Names go into the table and the records byte for byte, even if they aren't UTF-8. A carriage return
  counts as a line break, and so is quoted.
- With or without `--resume`, and however it's spelled or linked, a results folder is refused if it is,
  holds or lies inside the students' folder or what a student's link leads to. So is one that is or holds
  the tests' folder, or holds a file that a test links to, but it may lie inside the tests' folder. A folder
  that's mounted in two places counts as two.
- Any missing folders above a new results folder are made too.
- A wrong answer's record gives the first line that differs, after the empty lines at the end of each side
  have been dropped. If the answer can no longer be read, the result is unable to judge.
- A row is printed as soon as its student is done. A record or a table that can't be written stops the
  class with exit code 2, and that student gets no row.

### Resuming
- A missing results folder is refused with exit code 2, before anything is run or changed. So is a record
  that can't be read, that doesn't begin with its student's and test's names, or that doesn't end with a whole
  result line that the grader could have written, which `Result: not run` isn't.
- A record can't be read if it's a folder, a pipe or a broken link, or if something other than a folder
  has the student's name in the results folder.
- Files of students or tests that are no longer listed are ignored. A test that's judged has any `TEST.out`
  and `TEST.err` replaced, even if it had no record.
- A failed start stays in the record, and the next attempt reuses its number. If an older grader numbered
  three failed starts 1 to 3, they stay so, and the next attempt is 1.
- A signal while a resume waits for another grader, or first checks the records, ends it with no table.
