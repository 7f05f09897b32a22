# Fair Limits on Slow Computers

`fairlimit` scales a student program's time limit to the Linux computer that runs it. It times two
small workloads, one of calculation and one of memory work, before and after each run. It charges
the student only for processor time, and repeats a run that other work may have spoiled.

Build it with `stet build -o tmp/fairlimit`, and put that file on your PATH.

## Setting an exercise
The teacher runs this on the computer that the limit was chosen for, and hands out the file:

    fairlimit new sort.json --limit 2s --memory 30

| Option | Meaning | Default |
|-|-|-|
| `--limit` | The processor time that's allowed on this computer | |
| `--memory` | The percentage of it that's memory work. The rest is calculation | |
| `--tolerance` | The percentage by which a run's two calibrations may differ | 15 |
| `--attempts` | The most times to run one program | 3 |
| `--wait` | How long a program may sleep or block | 5s |
| `--max-output` | The MB that it may write to each output file | 100 |
| `--max-ram` | The MB of RAM that its processes may hold in all | 1000 |

## Judging a program
    seq 1000000 | shuf > numbers
    fairlimit run sort.json --input numbers --output sorted -- sort -n

That prints a report, with a paragraph for each attempt:

    Teacher's limit: 2.000 s on the processor
    Mix: 70% calculation, 30% memory work
    Sleep allowed: 5.000 s
    Output allowed: 100 MB in each file
    RAM allowed: 1000 MB
    Busy machine: a wait for it of over 0.020 s, and over 10% of the processor time
    Borderline: up to 200% over the limit, which isn't too slow on a busy machine
    Rounding: counted times down, and drifts, slowdowns and limits up

    Attempt 1 of at most 3, on CPU 0
      Workload      Before    After  Drift  Counted / teacher's = slowdown
      calculation  3222 us  3195 us   0.9%  3222 us / 3133 us = 1.029
      memory       7904 us  7904 us   0.0%  7904 us / 7788 us = 1.015
      Drift        within 15%, so the slower times count
      Limit        2.000 s x (70% x 1.029 + 30% x 1.015) = 2.050 s
      Processor    0.486 s
      Waiting      0.000 s for the machine and 0.000 s asleep, not charged
      Ending       exited with code 0
      Finding      0.486 s <= 2.050 s, and the program finished

    Verdict: within time

| Verdict | Exit code | When |
|-|-|-|
| within time | 0 | It exited with 0, inside the scaled limit |
| too slow | 3 | It went over the limit, and the calibrations agree |
| stuck waiting | 4 | It was stopped for sleeping or blocking too long |
| unable to judge | 5 | It failed, wrote or held too much, or couldn't be run, or every attempt was disturbed or had too much untimed work |

Exit code 2 means that an option or a file couldn't be used, or the report couldn't be written.

A run that's over the limit is repeated if its calibrations disagree, or if it used up to three times
its limit on a busy machine. So is one that the machine didn't let finish. A repeat sees the files that
the earlier attempt left, since the grader never clears a teacher's folder. The program's output and
errors are discarded, unless `--output` and `--errors` name files for them. **Its input is empty unless
there's an `--input`,** so `run ... < numbers` gives it nothing to read.

Each attempt reads a fresh copy of the `--input` file, or in a class of the test's. So a program can seek
in its input, and writing to /dev/stdin changes nothing but that copy. The copy needs room in $TMPDIR, or
/tmp if that isn't set. It has no name there, and is gone when the attempt ends.

If the grader gets SIGINT, SIGTERM or SIGHUP before an attempt's second calibration is over, that attempt
is abandoned as interrupted, however the program ended. So a shutdown leaves it unable to judge.

If a program ignores SIGCHLD or sets SA_NOCLDWAIT, Linux drops its children's time when they end. It's
charged for what was seen of them. If the dropping is noticed, an `Untimed` line says how much more
they may have used, and it passes only if there's room in the limit for both. Waiting for its
children avoids that.

`run` doesn't check the program's answer, and **`fairlimit` isn't a sandbox**: the program has your
rights, so a hostile one could tamper with the grading. It needs a kernel that has `schedstat` and
`children` in /proc/PID/task/TID, and about 70 MB of memory.

## Grading a class
    fairlimit class sort.json --tests tests --students handins --results marks -- python3 {}

A test is `NAME.in`, its input, with `NAME.out`, the right answer. A test's file that links out of the
tests' folder is refused. Each file or folder directly inside the students' folder is a student, and
every `{}` in the command becomes that student's path. Names that begin with a dot are ignored, and the
rest are taken in byte order. Each student is judged on each test, one at a time, as `run` would judge
them. Their row of CSV is printed as soon as they're done:

    student,big,small,score
    ann.py,passed,passed,2
    bo.py,too slow,wrong answer,0
    cy.py,unable to judge,passed,

| Result | When |
|-|-|
| passed | It was within time, and the last attempt's output matches the answer |
| wrong answer | It was within time, and the output doesn't match |
| too slow, stuck waiting | As for `run`, whatever it printed |
| failed | Inside its limit, it crashed, exited with a code other than 0, or went over an allowance |
| unable to judge | Anything else, such as a disturbed computer or a program that couldn't be started |
| not run | The grader was interrupted before the test began, and it has no record |

Outputs match if their lines are the same, byte for byte, after dropping spaces, tabs and carriage
returns from the end of each line, and then empty lines from the very end. The score counts the tests
passed. The last two results are undecided: they leave the student's score empty, and make the exit
code 5 in place of 0.

**`{}` isn't quoted,** so don't put it inside a shell's script, where a name such as `Bo Lee` or `O'Neil`
would be read as code. Hand it to the shell as an argument, and write `"$1"` in the script:

    fairlimit class sort.json --tests tests --students handins --results marks -- \
      sh -c 'cd "$1" && python3 main.py' sh {}

**Records.** The results folder has to be new, unless you resume. For appeals, it gets
`STUDENT/TEST.txt`, which has the two names, the whole report, and a last line such as
`Result: wrong answer at line 3`. Beside it, `TEST.out` and `TEST.err` keep the first 100,000 bytes of
the last attempt's output and errors. They're only cut once the output has been checked, so that disk
needs room for both at the full allowance.

With or without `--resume`, a results folder is refused if it is or holds the students' or the tests'
folder, or lies inside the students', however they're spelled or linked. It may be inside the tests'.

After SIGINT, SIGTERM or SIGHUP, the test under way gets its record, the rest of the table is printed,
and the grader ends by that signal. Exit code 2 means that the exercise, a folder, a test or the
command was refused before anything was run, or that a record or the table couldn't be written.

The programs run in your working folder and with your rights, so a hostile one could read the answers
or change the records. Names go into the table unaltered, and a spreadsheet may take one that begins
with `=` for a formula.

Three things can still cost a right program its marks:
- The students share that working folder, so a scratch file that one leaves is there for the next.
- A hand-in that vanishes during a class may be `failed`, which resuming keeps.
- A byte-order mark, which some Windows editors add, is part of an answer. Save the tests without one.

## Resuming a class
    fairlimit class sort.json --tests tests --students handins --results marks --resume -- python3 {}

Use this after an interruption, or for a late student or an extra test. The students and tests are
listed afresh, and the whole table is printed. Scores and the exit code go by all of it.

| A listed student's record for a listed test | What happens |
|-|-|
| has a decided result | It stands, even if the program has changed. Nothing is run, and its files are untouched |
| is missing | The test is judged. Any `TEST.out` and `TEST.err` are replaced |
| says `unable to judge` | The test is judged again, with the attempts that are left. The new record has the earlier ones too |
| says `unable to judge`, with no attempt left | It stays as it is. A line on standard error names it, and says `no attempts left` |
| can't be read, or lacks its two names or its last line | The class is refused with exit code 2, before anything is run or changed |

A missing results folder is refused in the same way. Files of students or tests that are no longer
listed are left alone. After a signal, the recorded results still appear. To have one test judged
afresh, move its record away and resume.

Resuming gives no fresh attempts. Each one in a record counts against the cap, even if it was
interrupted, unless its program couldn't be started. That kind stays in the record, and the next attempt
reuses its number. So after mistyping `python3`, just resume with the right command.

**If the exercise, a working command or a test's files have changed, use a new folder.** The grader doesn't
notice, and would mix the old results with the new.

## Runaway programs
A program that goes over an allowance is stopped promptly, with all its children, and its `Ending`
line says which it was. It's judged as if it had crashed then, so inside its time limit it's unable
to judge, and isn't repeated. An MB is 1,000,000 bytes. The allowances are never scaled, and an
exercise file that has none gets the defaults.

**Output.** The `--output` and `--errors` files each have the whole allowance. A program that makes
either one longer has gone over, even if it then exits with 0, and the file is cut to the allowance.
Discarded output, and files that the program opens itself, aren't limited. The two files' lengths are
looked at every 10 ms and at the end. So one can briefly be tens of MB too long, and what a program
writes over, or erases before it's been seen to be too much, isn't counted.

**RAM.** What counts is resident memory, added up over the program's processes. Address space that's
only reserved doesn't count, and threads don't multiply it. It's a guard for the computer, and not an
exact measure: it's looked at every 10 ms, so a brief peak may be missed, and pages that processes
share may count for each.

A grader that's suspended stops nothing until it's resumed, and one that gets SIGKILL can't cut the
files.

## What's proved, and what's tested
These are proved, whatever times are measured:
- The verdict that's printed means what it says (src/promises.stet):
  - *Within time:* the last run exited with 0 inside the limit, even counting its untimed work.
  - *Too slow:* its calibrations agree, and its processor time is over the limit that either gives.
    If the machine was busy, it's over three times the limit.
  - *Stuck waiting:* it was stopped, and its measured sleep was over the allowance.
  - *Unable to judge:* no attempt was any of those three.
- A verdict's exit code is 0 only for within time.
- Every attempt has its paragraph, in order. Each line and table cell shows the numbers that were set
  and measured, or what working them out by hand gives, and so does the verdict. src/by_hand.stet has
  that arithmetic and src/report_spec.stet the text, both written apart from the program's own.
- A slower calibration never gives a shorter limit, and never takes a pass away. Slowing just one of
  the two gains no more than the tolerance allows.
- A computer that's N times as slow at both workloads, for a whole number N, gets N times the limit.
  Rounding in the scaling never shortens a limit.
- A program is run no more often than the exercise allows, and the attempts that are reported are the
  ones that were made. Each run that's judged is between two calibrations of the CPU chosen for it.
- A run is repeated only if it was over its limit on a busy machine or with calibrations that disagree,
  was stopped inside its limit, or finished with untimed work. Resuming a class has its own rule, below.
- While attempts remain, a run that isn't stuck is always repeated if it was over its limit with
  calibrations that disagree, or by 200% or less on a busy machine, or if the machine didn't let it
  finish and it was still inside its limit.
- An attempt is abandoned as interrupted, unless the grader checked for a signal after its run and its
  calibrations, and found none. That the check notices a signal is only tested.
- A longer measured wait for the machine never makes a run too slow or stuck.
- A program is only killed for its processor time when that's past any chance of passing, and its times
  so far aren't borderline on a busy machine.
- A run that's judged ends as having written too much exactly when one of its files was measured as
  longer than the exercise allows. Otherwise it ends as having held too much RAM exactly when a look
  found that. Either is judged just as a crash is, and so is never within time.
- However a run ends, each output file that's then measured as too long is cut to the allowance,
  unless the system refuses. None is cut shorter, except afterward for a class's record.

These are proved of a class:
- A student passes a test exactly when their last attempt was within time, in the sense above, and the
  comparison then found no difference from that test's answer.
- If the last attempt wasn't within time, the result is its verdict, except that it's `failed` if the
  program crashed, exited with an error or went over an allowance inside its limit. Being killed from
  outside counts as a crash, unless the grader is interrupted too.
- A score is empty if any of the student's results is undecided, and otherwise counts their passes.
- Each student gets one row, unless the class stops with exit code 2. Each of their results is the one
  that ends the record that was saved or found for that test. If there was neither, it's `not run`.
- When a resumed class finds a decided result, that stands, and nothing is run, written or removed for
  that test. Any other test is judged, unless the grader was interrupted or the record has no attempt
  left.
- The attempts that are found in an undecided record come first in the new report, and count against the
  cap, apart from those that are read as failed starts. Telling which those are is only tested. None
  plays a part in the new verdict. Attempts that reached no record, because of SIGKILL or a power cut, are
  neither counted nor reported, so resuming can then run a program more often than the exercise allows.

These are only tested:
- **Measuring:** timing the workloads, reading /proc, adding up children's time and RAM, noticing
  dropped children, telling sleep and untimed work from waiting for the machine, watching the right
  output files, starting and stopping programs, and handing what was measured on to be judged.
- **Files and reports:** the exercise file, the checks on `--input`, `--output` and `--errors`, lining
  up a report's table, joining its paragraphs, and the other exit codes.
- **Input:** that each attempt gets a whole copy of its own, and that the copy is removed.
- **Judging a class:** finding and ordering the students and tests, the refusals, running the right
  student's program on the right input, and stopping at a signal.
- **Answers:** the comparison, that the file it reads holds just the last attempt's output, and that a
  mismatch gives `wrong answer` rather than, say, `failed`.
- **The class's table:** turning results and scores into lines of CSV, with the right words, with names
  quoted, and with each result under its test's name.
- **Records:** finding one and its attempts, saying when none are left, that each one written can be
  read back, cutting the kept output, that judging one test leaves the tests, the hand-ins and the other
  records alone, and that graders take turns with a results folder.

The ranges of the options and of the exercise file's values are checked when they're read.

src/read_back.tests works generated reports out again from their text alone. src/watching.tests
measures generated programs in a simulated /proc. src/answers.tests checks the comparison against a
plain version of its rule. The scripts in test/ try real programs, including on a crowded CPU.
They need bash, perl with threads, and taskset.

Dropped children are found by looking at the program every 10 ms, and every 1 ms once it's known to
drop them, so the untimed figure is only good to about one look, and only for the CPUs that a look
saw it on. **A program can hide their work altogether, and pass when it shouldn't.** It's noticed
only if a look catches the parent ignoring SIGCHLD, or catches a child that the parent then outlives
by two looks, while no other child of its own and no orphan is collected.

On a crowded CPU, sleep in very brief children counts as waiting for the machine, so such a program
may pass, or be too slow or unable to judge, when it's really stuck. With hundreds of threads, sleep can
count as the machine's even on an idle CPU. A wait for asynchronous disk work, as in `io_getevents`, counts
as sleep, so a busy disk can make such a program stuck waiting.

A run on a busy machine is waited for no longer than any other. So an endless loop that gets under about a
sixth of a CPU is stopped before it has used three times its limit, and is unable to judge, not too slow.

How closely two workloads predict a given program's speed on other hardware is neither proved nor
tested. Try a model solution on an old computer, and leave room in the limit.
