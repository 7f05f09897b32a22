# Notes

## Rules that must always hold
1. I'm never marked too slow when the two calibrations around my run disagree beyond tolerance.
2. A slower calibration never gives me a shorter limit for the same exercise.
3. My program is never run more often than the exercise allows, and every attempt is in the report.
   That holds however often a class is resumed, for the attempts that a record has.
4. Time that I spent waiting for the machine never makes me too slow, or stuck. A wait for asynchronous
   disk work counts as sleep.
5. I'm never stopped for using the processor while I could still be within time, or borderline on a
   machine that has been busy so far.
6. Nobody is within time unless their program finished, inside the scaled limit, even counting work
   that may have gone untimed. This needn't withstand a student who sets out to hide work.
7. Once a run has ended, neither output file is longer than the allowance, and a program that wrote
   more is never within time.
8. If I keep inside the allowances for output and RAM, I'm never stopped for them, and they make no
   difference to my verdict.
9. Nobody passes a test unless one and the same attempt was within time and gave the right answer.
10. A student with an undecided result never gets a score.
11. Every result in the table is the one in that student's record for that test.
12. Resuming never changes a result that was decided.
13. Resuming a class in which everything is decided runs no program, changes no file, and prints the
    same table.
14. A run on a busy machine is never too slow unless it used more than three times its limit.
15. An attempt during which the grader was interrupted never gives a decided result.
16. Grading never changes a test or a hand-in, unless a program opens it by its own name.

## Other rules
- The verdict on a program that crashes inside its limit, or exits with any code but 0, is unable to
  judge. In a class, that's the result `failed`.
- Output is counted by its file's length, so what a program erases between two looks doesn't count,
  even for rule 7.
- Both workloads have to agree, even if the exercise hardly uses one.
- A computer that's faster than the teacher's gets less than the teacher's limit.
- A run can pass when its calibrations disagree. The slower one then counts only up to the tolerance
  above the faster.
- A program may move to other CPUs, and is still held to the limit of the one that was calibrated.
- A repeat sees the files that the earlier attempt left. The grader never clears a teacher's folder.
- An attempt's calibrations run on one CPU, the quietest, and its program is started there. The time
  of all the program's threads and children is added up, and any that it leaves behind are killed.
- Once a program ignores SIGCHLD or drops a child, its waiting is untimed, and not sleep, wherever a
  child could have come or gone unseen. If the program has run between two looks, that's whenever
  anything on the machine started a process. That time counts once for each CPU that the program has
  been seen on. If it could put the run over its limit, the run is repeated, and then unable to judge.
- Slowdowns and the limit are rounded up, to the digits that the report shows.
- A machine was busy if the run waited for it for over 20 ms, and over 10% of its processor time.
- Time that can't be shown to be work or sleep counts as waiting for the machine. That includes the
  disk, part of very short naps, and the moments when a thread or a child starts or ends, unless the
  program is seen asleep on both sides of them and its CPU is idle. So on a crowded CPU, sleep in
  brief children is the machine's.
- Suspending the grader doesn't suspend the program. If it ends meanwhile, its sleep in that time
  counts as waiting for the machine.
- A program that spins or polls while it waits is using the processor, so it can be too slow.
- A program is stopped 25% past the longest limit that its first calibration could lead to, after
  waiting for the machine for ten times that plus 2 s, or 0.1 s past its allowance for sleep.
  While its times so far show a busy machine, the first of those is three times that limit instead.
  The verdict goes by its final times.
- The allowances for sleep, output and RAM aren't scaled.
- A program that goes over its allowance for output or RAM is judged as if it had crashed then. Its
  ending names that allowance, however else it ended, and names the output if it went over both.
- The last attempt decides. A program that fails inside its limit, or can't be started, isn't repeated.
  But resuming a class tries the second kind again, since its result is undecided.
- If an older grader's record numbers three failed starts 1 to 3, they stay so, and the next attempt is 1.
- After SIGINT, SIGTERM or SIGHUP, the attempts so far are reported, and the grader ends by that signal.
  The output files are still cut to the allowance.
- `--input`, `--output` and `--errors` have to be ordinary files, and different from each other. An
  output can't be the exercise file, a file that a word of the program's command names, or the file
  that the grader's own output or errors go to. Nor can it be given as /dev/fd/N.
- Those files are opened before anything is run, and if that fails, it's exit code 2 and no verdict.
  Otherwise the outputs are created or emptied, even if the program then can't be started.
- If a program's input can't be copied, as when the temporary folder is full, it couldn't be started.
- If $TMPDIR is set, an output or a results folder can't be reached by a link that leads out of it.
- `--limit` and `--wait` go from 1 ms to an hour, and `--attempts` from 1 to 100.
- `new` never replaces a file. It gives up if no two calibrations in a row agree, out of eight.
- An exercise file that was made with another version of the workloads is refused.
- Whatever is in the students' folder without a leading dot is a student, even a broken link.
- A class's students and tests are listed once, before its results folder is made or read.
- Names go into the table and the records byte for byte, even if they aren't UTF-8. A carriage return
  counts as a line break, and so is quoted.
- A results folder is also refused if it is, holds or lies inside what a student's link leads to, or
  holds a file that a test links to. Links further inside a hand-in aren't followed, even for rule 16,
  and a folder that's mounted in two places counts as two.
- Any missing folders above a new results folder are made too.
- A wrong answer's line is found after the empty lines at the end of each side have been dropped.
- If a test's file can no longer be read when its turn comes, the result is unable to judge. If it's the
  input, the program couldn't be started.
- When a record can't be written, that student gets no row. A table that can't be printed stops the
  class too, with exit code 2.
- A result's line is one that the grader could have written, with its line break. So a record that ends
  in `Result: not run`, or in `Result: wrong answer` with no line number, is refused.
- A record can't be read if it's a folder, a pipe or a broken link, or if something other than a folder
  has the student's name in the results folder.
- Graders take turns with a results folder. One that resumes waits for any that's still at work there.
  A signal during that wait, or while the records are first checked, ends it with no table.
- The attempts at a test that's under way when the grader is killed outright never reach a record, so
  resuming doesn't count them.
