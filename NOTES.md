# Notes

## Open questions about the spec
- **Is a program that crashes quickly "within time"?** The spec has four verdicts, and none is
  "crashed". Here it's *unable to judge*, so that nobody passes by failing early. Any exit code but
  0 counts as a failure.
- **Do both workloads have to agree, even if the exercise hardly uses one?** Here they do, which is
  the reading that's safest for the student. On a noisy computer it costs more repeats.
- **Does a fast computer get less than the teacher's limit?** Here it does, since otherwise a school
  with new computers would pass slower programs.

## Rules that must always hold
1. I'm never marked too slow when the two calibrations around my run disagree beyond tolerance.
2. A slower calibration never gives me a shorter limit for the same exercise.
3. My program is never run more often than the exercise allows, and every attempt is in the report.
4. Time that I spent waiting for the machine never makes me too slow, or stuck.
5. I'm never stopped for using the processor while I could still be within time.
6. Nobody is within time unless their program finished, inside the scaled limit.
