# Fair Limits on Slow Computers

`fairlimit` scales a student program's time limit to the Linux computer that runs it. It times two
small workloads, one of calculation and one of memory work, before and after each run. It charges
the student only for processor time, and repeats a run that other work may have spoiled.

Build it with `stet build -o tmp/fairlimit`, and put that file on your PATH.

## Setting an exercise
The teacher runs this on the computer that the limit was chosen for, and hands out the file:

    fairlimit new sort.json --limit 2s --memory 30

| Option | Meaning | Default |
|-|-|-|
| `--limit` | The processor time that's allowed on this computer | |
| `--memory` | The percentage of it that's memory work. The rest is calculation | |
| `--tolerance` | The percentage by which a run's two calibrations may differ | 15 |
| `--attempts` | The most times to run one program | 3 |
| `--wait` | How long a program may sleep or block | 5s |

## Judging a program
    seq 1000000 | shuf > numbers
    fairlimit run sort.json --input numbers --output sorted -- sort -n

That prints a report, with a paragraph for each attempt:

    Teacher's limit: 2.000 s on the processor
    Mix: 70% calculation, 30% memory work

    Attempt 1 of at most 3, on CPU 0
      Workload      Before    After  Drift  Counted / teacher's = slowdown
      calculation  3222 us  3195 us   0.9%  3222 us / 3133 us = 1.029
      memory       7904 us  7904 us   0.0%  7904 us / 7788 us = 1.015
      Drift        within 15%, so the slower times count
      Limit        2.000 s x (70% x 1.029 + 30% x 1.015) = 2.050 s
      Processor    0.486 s
      Waiting      0.000 s for the machine and 0.000 s asleep, not charged
      Ending       exited with code 0
      Finding      0.486 s <= 2.050 s, and the program finished

    Verdict: within time

| Verdict | Exit code | When |
|-|-|-|
| within time | 0 | It exited with 0, inside the scaled limit |
| too slow | 3 | It went over the limit, and the calibrations agree |
| stuck waiting | 4 | It was stopped for sleeping or blocking too long |
| unable to judge | 5 | It failed or couldn't be run, or every attempt was disturbed |

Exit code 2 means that an option or a file couldn't be used, or the report couldn't be written.

A run that's over the limit is repeated if its calibrations disagree, or if it's over by 25% or less
on a busy machine. So is one that the machine didn't let finish. The program's output and errors are
discarded, unless `--output` and `--errors` name files for them.

`fairlimit` doesn't check the program's answer, and **it isn't a sandbox**: the program has your
rights, so a hostile one could tamper with the grading. It needs a kernel that has `schedstat` and
`children` in /proc/PID/task/TID, and about 70 MB of memory.

## What's proved, and what's tested
These are proved, whatever times are measured:
- A run is never too slow when its calibrations disagree beyond tolerance, or when it was inside the
  limit that either one gives.
- A slower calibration never gives a shorter limit, and never takes a pass away. Slowing just one of
  the two gains no more than the tolerance allows.
- A computer that's N times as slow at both workloads, for a whole number N, gets N times the limit.
  Rounding in the scaling never shortens a limit.
- A program is run no more often than the exercise allows, and is repeated only after a disturbed
  run. Each attempt gets its own paragraph for the report, in order.
- A run is within time only if it exited with 0 inside the limit, and stuck only if its measured
  sleep was over the allowance. A longer measured wait for the machine never makes it too slow or
  stuck.
- The processor time at which a program is to be stopped is past any chance of passing.

The measuring is only tested: timing the workloads, reading /proc, telling sleep from waiting for the
machine, and starting and stopping programs. So are the report's wording and printing, the exit codes
and the exercise file. The scripts in test/ try real programs, including on a crowded CPU.

How closely two workloads predict a given program's speed on other hardware is neither proved nor
tested. Try a model solution on an old computer, and leave room in the limit.
