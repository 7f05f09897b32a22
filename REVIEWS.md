# Reviews

Since these were written, bugs 1 to 3 have been fixed, and so have three of the owner's items: attempts
whose program couldn't be started, other work making a program too slow, and writing to /dev/stdin. The
owner has decided that the other findings stay as they are.

## 2027-01-08, at 0b7fb3a
This looked hardest at `class` and `--resume`. These all behaved as described: odd, long and non-UTF-8
names; records cut short; stale outputs that are links or pipes; a results folder reached through a
link, or renamed while in use; three graders resuming at once; signals to the grader alone or to its
process group; `nohup`; suspending; answers of 97 MB, and of 45 million CRLF lines; programs that poll,
stop themselves, fill the RAM or leave children; Java, and a Python process pool.

Below, the exercise is from `new e.json --limit 5s --memory 30 --tolerance 100` (1s does as well), the
one test `a` has the input `3 5` and the answer `8`, and the command, unless another is given, is

    fairlimit class e.json --tests t --students s --results r -- sh {}

### Bugs
**1. An interruption that reaches the program too gives a right program `failed`, for good.**
- Input: `s/ann` is `sleep 0.5; echo 8`. Start the class under `taskset -c 1`, as on a computer with one
  CPU. While ann's program sleeps, send SIGTERM to the grader and then at once to each of its
  descendants, as a shutdown or a logout would. Then resume.
- Right: `ann,unable to judge,` and, on resuming, `ann,passed,1`, as when only the grader gets the
  signal. The student did nothing wrong, and this is the interruption that `--resume` is for.
- Seen, in 17 of 20 tries: the grader ends by SIGTERM, but first records `killed by SIGTERM` and
  `Result: failed`. Resuming prints `ann,failed,0` and exits with 0, with no warning.
- On four idle CPUs, signals sent together never did it. With the grader's 20 ms after the others, it
  happened in 10 of 10 tries.

**2. Resuming with the students' folder as `--results` destroys handed-in files.**
- Input: `s/ann/a.out` is ann's working program. By mistake, or to keep the records with the work, run
  `class e.json --tests t --students s --results s --resume -- {}/a.out`.
- Right: the program survives. Without `--resume` this is refused, and `run` refuses an output that
  the command names. The ticket has stray output files replaced, but this is the program being graded.
- Seen: `s/ann/a.out` is replaced by an empty file, with no warning, and the row is
  `ann,unable to judge,`. It takes a handed-in file that's named like a test's `.out` or `.err`.

**3. A results folder inside the students' folder is graded as a student on resuming.**
- Input: `s/ann` answers rightly. Grade with `--students s --results s/marks`, which prints
  `ann,passed,1` and exits with 0. Change nothing, and run it again with `--resume`.
- Right: by rule 13 in NOTES.md, no program is run, no file changes, and the table is the same.
- Seen: it runs `sh s/marks`, writes three files in `s/marks/marks`, adds the row
  `marks,wrong answer,0`, and exits with 0.

### For the owner to decide
- **Attempts in which nothing ran use up the cap** (the open question in NOTES.md). With `--attempts 1`,
  I sent SIGTERM just as a test began, before the program had ever started. Resuming doesn't run it, and
  prints `unable to judge` without saying why. With three attempts, the same happens after three
  gradings of `{}/main` while it's missing, even once it's there. The ticket has open tests taken up,
  and running these wouldn't exceed the cap on runs.
- **Hand-ins that vanish during a class are failed, for good.** I renamed `s` during the first student's
  run, as if a USB stick had been pulled. `sh` couldn't open the next, who got `bo,failed,0`, with exit
  code 0, and kept it on resuming with `s` back. A test that vanishes gives `unable to judge`.
- **Runs cut off by SIGKILL aren't counted or reported.** With `--attempts 1`, I killed the grader twice
  and resumed. The program ran three times, and its record shows one attempt.
- **One student's scratch files can change the next one's result,** since all run in one folder. After
  a program that left `answer.tmp`, `echo 8 >>answer.tmp; cat answer.tmp` got `wrong answer`.
- **An answer saved with a byte-order mark,** as by some Windows editors, gives a right program
  `wrong answer`. That follows the rule, but the teacher can't see the difference.
- Three gaps that README.md warns of are real. A program that hid 2 s of work in dropped children passed
  a limit of 1 s, `cat t/a.out` passed, and a student named `=1+1` went into the CSV unaltered.

### What's called proved
In a scratch copy, `stet prove` still passed with all of these slips at once. None is in the program.
- An answer that's wrong at line 1 gives `failed`.
- A class runs another command than the student's, and gives it the test's answer as its input.
- The heading lists the tests backward, so results are under the wrong names.
- A printed row leaves out its `not run` results, and so gets a score.
- Every measured run is handed on to be judged as having exited with 0.

## 2027-01-08, at a05ef65
This looked where the review above didn't: at `new`, `run` and the measuring. These all behaved as
described: options at their edges; hand-edited and damaged exercise files; odd words in the command;
the program's environment and limits; closed and full streams; an inherited ignored SIGCHLD; signals at
each stage of `new` and `run`; up to 10,000 threads, or children never waited for, and such children on
one CPU or with the grader suspended; 1.5 million brief threads; `exec` from a thread; `kill 0`;
leftovers that keep writing; odd spellings of folders; and a class of 30 on 10 tests, which leaked nothing.

Below, the exercise is from `new e.json --limit 1s --memory 30`, made on the same computer while it was
quiet. The last five items for the owner used `--memory 0 --tolerance 50`.

### Bugs
**4. Waiting for a busy disk makes a program `stuck waiting`, if it uses Linux's asynchronous I/O.**
- Input: a C program opens a file with `O_DIRECT | O_DSYNC`, and 4,000 times writes 1 MiB at offset 0
  with `io_submit`, and waits for it with `io_getevents`. It never sleeps. Meanwhile four other processes
  each repeat `dd if=/dev/zero of=loadN bs=4M count=16 oflag=direct conv=notrunc` on that disk.
- Right: within time, or unable to judge. By rule 4 in NOTES.md, waiting for the machine never makes a
  program stuck, and NOTES.md says that this includes the disk.
- Seen, in 3 of 3 tries: about `0.2 s for the machine and 5.1 s asleep`, and `Verdict: stuck waiting`,
  with no repeat. With the disk quiet it's within time. With `pwrite` in place of those two calls, the
  wait is the machine's, and the busy disk gives unable to judge. Few students would use those calls.

**5. A linked test is refused with a message that's meant for a programmer.** This is minor.
- Input: a class in which `t/b.in` is a link to the readable file `../shared.in`.
- Right: a refusal that a teacher can act on. The ticket on runaway programs called a like message a fault.
- Seen: advice to "list the folder in package.stet as `FOLDER including $MORE_DATA`", or to "use
  Path.any_links", and then `"t/b.in": access is denied`. A link to `../t/a.in`, which is inside the
  tests' folder, gets the same.

### For the owner to decide
- **Other work can make a program that's well inside its limit `too slow`, with no repeat.** This follows
  the 25% rule in README.md, but it's the likeliest thing here to wrong a student.
  - The program fills `unsigned t[1 << 18]` with `t[i] = (i * 1664525 + 1013904223) % (1 << 18)`, and does
    `s = t[s]` 120 million times. Graded under `taskset -c 1`, as on a computer with one CPU, it used
    about 0.68 s of 1 s, and passed in 10 of 10 tries.
  - I then ran `while True: b'x' * 3_000_000; time.sleep(0.0005)` in Python on that CPU. The program was
    charged about 1.47 s, while its limit only rose to about 1.03 s. It was too slow in 10 of 10 tries,
    each at the first attempt, though each report showed a busy machine. A class gave `ann,too slow,0`.
  - On four CPUs with such a loop on each, it was too slow in 5 of 5. With a CPU free it passed, as it
    did beside `yes` or `xz`. Should a run on a busy machine be doubted further past its limit?
- **`run` silently ignores its own standard input.** With 4 million numbers, `run e.json -- sort -n < nums`
  sorts nothing, and is within time at 0.002 s. With `--input nums` it's too slow. Neither README.md nor
  the report says that the input was empty.
- **Shared pages make the RAM allowance depend on the computer.** README.md warns that they may count
  for each process. A Python program that holds 250 MB, and then uses `multiprocessing.Pool()` for small
  sums, `held more than the 1000 MB of RAM allowed` on four CPUs. With `Pool(2)`, as on two, it passes.
- **One student's slip can overwrite a test.** `bo` printed with `echo "Sum: $((a+b))" > /dev/stdin`.
  That replaced the teacher's `t/a.in` with `Sum: 8`, and the next student's right program got `failed`,
  with exit code 0 and no warning. README.md warns only of hostile programs.
- **`{}` inside a shell's command isn't quoted,** which matters to a teacher who compiles and then runs.
  With `-- sh -c 'sh {}'`, right programs named `Bo Lee` and `O'Neil` got `failed`, while `ann` passed.
- **With very many threads, sleep is blamed on an idle machine.** A program with 1,000 blocked threads,
  whose main thread napped 10 ms at a time for 8 s, passed an allowance of 5 s. One with 3,000 that
  kept napping took 77 s to be unable to judge, "as the machine was too busy". With 500 it was stuck.
