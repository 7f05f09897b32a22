# Reviews

## 2027-01-08, at 0b7fb3a
This looked hardest at `class` and `--resume`. These all behaved as described: odd, long and non-UTF-8
names; records cut short; stale outputs that are links or pipes; a results folder reached through a
link, or renamed while in use; three graders resuming at once; signals to the grader alone or to its
process group; `nohup`; suspending; answers of 97 MB, and of 45 million CRLF lines; programs that poll,
stop themselves, fill the RAM or leave children; Java, and a Python process pool.

Below, the exercise is from `new e.json --limit 5s --memory 30 --tolerance 100` (1s does as well), the
one test `a` has the input `3 5` and the answer `8`, and the command, unless another is given, is

    fairlimit class e.json --tests t --students s --results r -- sh {}

### Bugs
**1. An interruption that reaches the program too gives a right program `failed`, for good.**
- Input: `s/ann` is `sleep 0.5; echo 8`. Start the class under `taskset -c 1`, as on a computer with one
  CPU. While ann's program sleeps, send SIGTERM to the grader and then at once to each of its
  descendants, as a shutdown or a logout would. Then resume.
- Right: `ann,unable to judge,` and, on resuming, `ann,passed,1`, as when only the grader gets the
  signal. The student did nothing wrong, and this is the interruption that `--resume` is for.
- Seen, in 17 of 20 tries: the grader ends by SIGTERM, but first records `killed by SIGTERM` and
  `Result: failed`. Resuming prints `ann,failed,0` and exits with 0, with no warning.
- On four idle CPUs, signals sent together never did it. With the grader's 20 ms after the others, it
  happened in 10 of 10 tries.

**2. Resuming with the students' folder as `--results` destroys handed-in files.**
- Input: `s/ann/a.out` is ann's working program. By mistake, or to keep the records with the work, run
  `class e.json --tests t --students s --results s --resume -- {}/a.out`.
- Right: the program survives. Without `--resume` this is refused, and `run` refuses an output that
  the command names. The ticket has stray output files replaced, but this is the program being graded.
- Seen: `s/ann/a.out` is replaced by an empty file, with no warning, and the row is
  `ann,unable to judge,`. It takes a handed-in file that's named like a test's `.out` or `.err`.

**3. A results folder inside the students' folder is graded as a student on resuming.**
- Input: `s/ann` answers rightly. Grade with `--students s --results s/marks`, which prints
  `ann,passed,1` and exits with 0. Change nothing, and run it again with `--resume`.
- Right: by rule 13 in NOTES.md, no program is run, no file changes, and the table is the same.
- Seen: it runs `sh s/marks`, writes three files in `s/marks/marks`, adds the row
  `marks,wrong answer,0`, and exits with 0.

### For the owner to decide
- **Attempts in which nothing ran use up the cap** (the open question in NOTES.md). With `--attempts 1`,
  I sent SIGTERM just as a test began, before the program had ever started. Resuming doesn't run it, and
  prints `unable to judge` without saying why. With three attempts, the same happens after three
  gradings of `{}/main` while it's missing, even once it's there. The ticket has open tests taken up,
  and running these wouldn't exceed the cap on runs.
- **Hand-ins that vanish during a class are failed, for good.** I renamed `s` during the first student's
  run, as if a USB stick had been pulled. `sh` couldn't open the next, who got `bo,failed,0`, with exit
  code 0, and kept it on resuming with `s` back. A test that vanishes gives `unable to judge`.
- **Runs cut off by SIGKILL aren't counted or reported.** With `--attempts 1`, I killed the grader twice
  and resumed. The program ran three times, and its record shows one attempt.
- **One student's scratch files can change the next one's result,** since all run in one folder. After
  a program that left `answer.tmp`, `echo 8 >>answer.tmp; cat answer.tmp` got `wrong answer`.
- **An answer saved with a byte-order mark,** as by some Windows editors, gives a right program
  `wrong answer`. That follows the rule, but the teacher can't see the difference.
- Three gaps that README.md warns of are real. A program that hid 2 s of work in dropped children passed
  a limit of 1 s, `cat t/a.out` passed, and a student named `=1+1` went into the CSV unaltered.

### What's called proved
In a scratch copy, `stet prove` still passed with all of these slips at once. None is in the program.
- An answer that's wrong at line 1 gives `failed`.
- A class runs another command than the student's, and gives it the test's answer as its input.
- The heading lists the tests backward, so results are under the wrong names.
- A printed row leaves out its `not run` results, and so gets a score.
- Every measured run is handed on to be judged as having exited with 0.
