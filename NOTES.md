# Notes

## Open questions about the spec
- **Does it have to withstand a student who sets out to hide work?** Here it doesn't, and rule 6 can
  be broken on purpose. A program whose brief children each set SA_NOCLDWAIT and drop a child of
  their own did 2.2 s of work, was charged 0.3 s, and passed a limit of 1 s with nothing untimed.
  From /proc, that looks like an honest program on a busy machine. Doubting every program that has
  children would leave shell scripts unjudged on busy machines. Counting exactly would take a control
  group or tracing, which schools would have to allow.
- **Is a program that crashes quickly "within time"?** The spec has four verdicts, and none is
  "crashed". Here it's *unable to judge*, so that nobody passes by failing early. Any exit code but
  0 counts as a failure.
- **Do both workloads have to agree, even if the exercise hardly uses one?** Here they do, which is
  the reading that's safest for the student. On a noisy computer it costs more repeats.
- **Does a fast computer get less than the teacher's limit?** Here it does, since otherwise a school
  with new computers would pass slower programs.
- **Can a run pass when its calibrations disagree?** Here it can. The slower calibration then counts
  only up to the tolerance above the faster, so that disturbing one buys little.
- **What if the kernel drops the time of a program's children?** It does if their parent ignores
  SIGCHLD or sets SA_NOCLDWAIT. Where that's noticed, the program is charged for what was seen, and
  the report shows what else may have been work as *untimed*. If that could put it over the limit,
  the run is repeated, and then *unable to judge*, which can befall an honest one on a busy machine.
- **May a program move itself to other CPUs?** Here it may, and is still held to the limit of the one
  that was calibrated, though cores can differ in speed. It could be *unable to judge* instead.
- **Should a repeat start from a clean folder?** Here it sees any files that the earlier attempt
  left, so it could pass on saved work, or fail because a file exists.
- **Should output and memory be limited?** Here they aren't. With `--output`, a program that prints in
  an endless loop can write over 1 GB a second until it's stopped.

## Rules that must always hold
1. I'm never marked too slow when the two calibrations around my run disagree beyond tolerance.
2. A slower calibration never gives me a shorter limit for the same exercise.
3. My program is never run more often than the exercise allows, and every attempt is in the report.
4. Time that I spent waiting for the machine never makes me too slow, or stuck.
5. I'm never stopped for using the processor while I could still be within time.
6. Nobody is within time unless their program finished, inside the scaled limit, even counting work
   that may have gone untimed.

## Other rules
- An attempt's calibrations run on one CPU, the quietest, and its program is started there. The time
  of all the program's threads and children is added up, and any that it leaves behind are killed.
- Once a program ignores SIGCHLD or drops a child, its waiting is untimed, and not sleep, wherever a
  child could have come or gone unseen. If the program has run between two looks, that's whenever
  anything on the machine started a process. That time counts once for each CPU that the program has
  been seen on.
- Slowdowns and the limit are rounded up, to the digits that the report shows.
- A machine was busy if the run waited for it for over 20 ms, and over 10% of its processor time.
- Time that can't be shown to be work or sleep counts as waiting for the machine. That includes the
  disk, part of very short naps, and the moments when a thread or a child starts or ends, unless the
  program is seen asleep on both sides of them and its CPU is idle.
- Suspending the grader doesn't suspend the program. If it ends meanwhile, its sleep in that time
  counts as waiting for the machine.
- A program that spins or polls while it waits is using the processor, so it can be too slow.
- A program is stopped 25% past the longest limit that its first calibration could lead to, after
  waiting for the machine for ten times that plus 2 s, or 0.1 s past its allowance for sleep.
- The allowance for sleep isn't scaled.
- The last attempt decides. A program that fails inside its limit, or can't be started, isn't repeated.
- After SIGINT, SIGTERM or SIGHUP, the attempts so far are reported, and the grader ends by that signal.
- `--input`, `--output` and `--errors` have to be ordinary files, and different from each other. An
  output can't be the exercise file, a file that a word of the program's command names, or the file
  that the grader's own output or errors go to. Nor can it be given as /dev/fd/N.
- Those files are opened before anything is run, and if that fails, it's exit code 2 and no verdict.
  Otherwise the outputs are created or emptied, even if the program then can't be started.
- `--limit` and `--wait` go from 1 ms to an hour, and `--attempts` from 1 to 100.
- `new` never replaces a file. It gives up if no two calibrations in a row agree, out of eight.
- An exercise file that was made with another version of the workloads is refused.
