# Fair Limits on Slow Computers

Schools grade the same programming exercise on very different computers, so one fixed time limit isn't
fair. `fairlimit` scales the teacher's limit to the Linux computer that runs the student's program.

Before and after each run, it times two small workloads, one of calculation and one of memory work. Each
such timing is a *calibration*, and a run with its two calibrations is an *attempt*. The student is charged
only for processor time, and an attempt that other work may have spoiled is repeated.

Build it with `stet build -o tmp/fairlimit`, and put that file on your PATH. You can then run the commands
in the next four sections as they're shown, in order, starting in an empty folder.

## Setting an exercise
Run this on the computer that you chose the limit for, and hand out the file that it makes.

```sh
fairlimit new sort.json --limit 2s --memory 30
```

| Option | What it sets | Default |
|-|-|-|
| `--limit` | The processor time that's allowed on this computer | |
| `--memory` | The percentage of that time that's memory work, and not calculation | |
| `--tolerance` | The percentage by which two calibrations may differ, and still agree | 15 |
| `--attempts` | The most times to run one program | 3 |
| `--wait` | How long a program may sleep or block | 5s |
| `--max-output` | The MB that it may write to its output, and again to its errors | 100 |
| `--max-ram` | The MB of RAM that its processes may hold in all | 1000 |

The last three are *allowances*. They're never scaled, and a program that goes over one is stopped, with
all its children.

## Judging a program
The program's command comes after the `--`.

```sh
seq 500000 | shuf > numbers
fairlimit run sort.json --input numbers --output sorted -- sort -n
```

The program's input is empty unless there's an `--input`, even if you write `< numbers`. Its output and
errors are discarded unless `--output` and `--errors` name files for them. `run` doesn't check its answer.

The report begins with the exercise's terms, and then shows each attempt's arithmetic, like this:

    Attempt 1 of at most 3, on CPU 0
      Workload      Before    After  Drift  Counted / teacher's = slowdown
      calculation  3222 us  3195 us   0.9%  3222 us / 3133 us = 1.029
      memory       7904 us  7904 us   0.0%  7904 us / 7788 us = 1.015
      Drift        within 15%, so the slower times count
      Limit        2.000 s x (70% x 1.029 + 30% x 1.015) = 2.050 s
      Processor    0.486 s
      Waiting      0.000 s for the machine and 0.000 s asleep, not charged
      Ending       exited with code 0
      Finding      0.486 s <= 2.050 s, and the program finished

    Verdict: within time

| Verdict | Exit code | What it means |
|-|-|-|
| within time | 0 | The program exited with 0, inside the scaled limit. |
| too slow | 3 | It went over that limit, and the calibrations agree. |
| stuck waiting | 4 | It was stopped for sleeping or blocking too long. |
| unable to judge | 5 | It failed, wrote or held too much, or couldn't be run, or no attempt could be trusted. |

Exit code 2 means that an option or a file couldn't be used, or that the report couldn't be written.

A run that's over its limit is repeated if its calibrations disagree, or if the machine was busy and it
used no more than three times the limit. So is one that was still inside its limit when the grader gave up
waiting for the machine. The machine was *busy* if the run waited for it for over 20 ms, and over 10% of its
processor time. The last attempt decides.

## Grading a class
A test is two files: `NAME.in` is the input, and `NAME.out` is the right answer. Each file or folder in the
students' folder is one student's hand-in, and every `{}` in the command becomes its path. This makes two
tests and two hand-ins, and grades them:

```sh
mkdir tests handins
printf '3\n1\n2\n' > tests/small.in
printf '1\n2\n3\n' > tests/small.out
seq 1000 | shuf > tests/big.in
seq 1000 > tests/big.out
echo 'sort -n' > handins/ann.sh
echo 'sort' > handins/bo.sh
fairlimit class sort.json --tests tests --students handins --results marks -- sh {}
```

Each student is judged on each test, one at a time, as `run` would judge them. The table is printed as CSV,
and a score counts the tests that were passed. Bo's program puts 10 before 2, so it gets one wrong.

```csv
student,big,small,score
ann.sh,passed,passed,2
bo.sh,wrong answer,passed,1
```

| Result | What it means |
|-|-|
| passed | The last attempt was within time, and its output matches the answer. |
| wrong answer | It was within time, but its output doesn't match. |
| too slow, stuck waiting | These are as for `run`, whatever the program printed. |
| failed | Inside its limit, it crashed, exited with a code other than 0, or wrote or held too much. |
| unable to judge | Something else went wrong, such as a disturbed computer or a program that couldn't be started. |
| not run | The grader was interrupted before the test was ever begun. |

The last two results are *undecided*. They leave the student's score empty, and make the exit code 5 in
place of 0. Exit code 2 means that the class was refused before anything was run, or that its results
couldn't be written.

The whole output has to match exactly, apart from spaces, tabs and carriage returns at the end of a line,
and empty lines at the very end.

The results folder has to be new, and outside the students'. For appeals, it gets a *record* of each test,
such as `marks/bo.sh/big.txt`, which has the whole report and ends with the result. Beside it, `big.out` and
`big.err` keep the first 100,000 bytes of the last attempt's output and errors.

## Resuming a class
If Ctrl-C or a shutdown stops the grader, the attempt under way is abandoned, and the results so far are
kept. Add `--resume` to carry on, or to grade a late student or an extra test:

```sh
echo 'sort -g' > handins/cy.sh
fairlimit class sort.json --tests tests --students handins --results marks --resume -- sh {}
```

Only Cy's program is run, but the whole table is printed.

```csv
student,big,small,score
ann.sh,passed,passed,2
bo.sh,wrong answer,passed,1
cy.sh,passed,passed,2
```

A decided result stands, even if the hand-in has changed. A test that was unable to judge is tried again
with the attempts that it has left. If it has none, the grader names its record and says `no attempts left`.
To have any test judged afresh, move its record away and resume.

An interrupted attempt is used up, but one whose program couldn't be started isn't. So after mistyping the
command's name, just resume with the right one. **If the exercise, a working command or a test's files have
changed, use a new results folder.** The grader doesn't notice, and would mix the old results with the new.

## What's proved, and what's only tested
The three rules in SPEC.md are proved, whatever times are measured:
1. A run is never marked too slow when its two calibrations disagree beyond the tolerance.
2. A program is run no more often than the exercise allows, and every attempt has its paragraph in the report.
   When a class is resumed, that goes for the attempts that reached a record.
3. A slower calibration never gives a shorter limit for the same exercise.

These are proved of a run too:
- Each verdict means what it says. *Within time* takes an exit with 0 inside the limit, even counting work
  that may have gone untimed. *Too slow* takes more processor time than either calibration allows, and on a
  busy machine more than three times the limit. *Stuck waiting* takes being stopped with more sleep than is
  allowed. *Unable to judge* means that no attempt was any of those. Only within time has the exit code 0.
- The report's numbers and verdict are what was set and measured, or what working them out by hand gives.
- A computer that's N times as slow at both workloads, for a whole number N, gets N times the limit, and
  rounding never shortens a limit. A slower calibration never takes a pass away, and slowing just one of the
  two gains no more than the tolerance allows.
- Each run that's judged is between two calibrations of the CPU that was chosen for it.
- While attempts remain, the runs that are described above as repeated always are, unless they're stuck. A run
  is only ever repeated if it was over its limit on a busy machine or with calibrations that disagree, was
  stopped inside its limit, or finished with untimed work.
- A longer measured wait for the machine never makes a run too slow or stuck.
- A program is only stopped for its processor time once it can't pass, and if the machine has been busy so
  far, once it has used over three times its limit.
- A run is reported as writing or holding too much exactly when that was measured, and the output is named
  if it did both. It's judged as a crash is, so it's never within time. However a run ends, an output file
  that's measured as too long is cut to just the allowance, unless the system refuses.
- An attempt stands only if the grader checked for a signal after it, and found none.

These are proved of a class:
- A student passes a test exactly when their last attempt was within time, and the comparison then found no
  difference from the answer. If it wasn't within time, the result is its verdict, or `failed` as defined above.
- A score is empty if any of the student's results is undecided, and otherwise counts their passes.
- Each student gets one row, unless the class stops with exit code 2. Each result is the one that ends the
  record that was saved or found for that test, or `not run` if there's none.
- When resuming finds a decided result, it stands, and nothing is run, written or removed for that test. Any
  other test is judged, unless the grader was interrupted or the record has no attempt left.
- The attempts that are found in a record come first in the new report, and play no part in the new verdict.
  They're all used up, apart from those that are read as failed starts.

The rest is only tested, in simulations and by running real programs:
- All the measuring is only tested. That covers timing the workloads, adding up a program's time and RAM,
  telling sleep and untimed work from waiting, watching the right files, and handing the figures on.
- So are starting and stopping programs, copying their input, and noticing a signal.
- So are the exercise file, the checks on options and folders, the other exit codes, and a report's layout,
  which includes joining its paragraphs.
- In a class, so are finding the students and tests, running the right program on the right input, comparing
  the last attempt's output with the answer, calling a mismatch `wrong answer`, and writing the table as CSV.
- For records, so are reading one back, recognizing a failed start, saying that no attempts are left, cutting
  the kept output, leaving all other files alone, and taking turns with another grader.

`stet prove` checks the proofs, and src/promises.stet is the place to start reading them. `stet test --scripts`
runs the tests, which need bash, perl with threads, and taskset.

## Limits
**It isn't a sandbox.** Programs run in your working folder and with your rights, so a hostile one could read
the answers or tamper with the grading. Names go into the table unaltered, and a spreadsheet may take one that
begins with `=` for a formula.

**The scaling is an estimate.** How well the workloads predict a program's speed on other hardware is neither
proved nor tested. Try a model solution on an old computer, and leave room in the limit.

**The grader needs** about 70 MB of memory, and a kernel with `schedstat` and `children` in /proc/PID/task/TID.
Each attempt reads its own copy of the input, which needs room in $TMPDIR, or else in /tmp. The results
folder needs room for one program's output and errors at their full allowance.

**A right program can still lose marks** in these ways:
- The working folder is never cleared, so a scratch file that one run leaves is there for the next.
- A hand-in that vanishes during a class, or a program that's killed from outside, may be `failed`.
- A byte-order mark, which some Windows editors add, is part of an answer. Save the tests without one.
- `{}` isn't quoted, so inside a shell's script a name such as `Bo Lee` or `O'Neil` would be read as code.
  Hand it over as an argument, as in `-- sh -c 'cd "$1" && python3 main.py' sh {}`.

**Waiting can be misjudged.**
- A run on a busy machine is waited for no longer than any other. So an endless loop on a swamped computer,
  where it gets under about a sixth of a CPU, may be unable to judge rather than too slow.
- Sleep can count as waiting for the machine if a program has hundreds of threads, or sleeps in very brief
  children on a busy CPU. A program that's really stuck may then get any other verdict.
- A wait for asynchronous disk work counts as sleep, so a busy disk can make such a program stuck waiting.

**Work can go untimed.** If a program ignores SIGCHLD or sets SA_NOCLDWAIT, Linux drops its children's time
when they end. If the grader notices, an `Untimed` line estimates how much more they may have used, and the
program passes only if its limit has room for that too. But the grader only looks every 10 ms until then, so
a program can hide that work, and pass when it shouldn't. Waiting for its children avoids the doubt.

**Output and RAM are also looked at every 10 ms.** So a file can briefly be tens of MB too long, and a brief
peak of RAM may be missed. Pages that processes share may count for each. Discarded output, and files that a
program opens itself, aren't limited.

**A suspended grader stops nothing** until it's continued. One that's ended by SIGKILL or a power cut can't
cut the output files, or record the attempts at the test under way. Resuming doesn't count those, so it can
then run a program more often than the exercise allows.

**Two messages are meant for programmers.** This is what they mean to a teacher:
- Advice about `package.stet`, followed by `access is denied`, means that a symbolic link leads out of its
  folder. You don't have to edit package.stet, which is part of the grader's source. If the message names a
  test's file, put a copy of the file in place of the link. If it names an output or something in the results
  folder, use a place that isn't reached through that link.
- `waiting for the lock on marks/: end the run that has it` appears when a resume has waited 10 s for another
  grader that's using the same results folder. You don't have to end or remove anything. It carries on by
  itself when the other grader finishes.
