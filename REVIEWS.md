# Reviews

## 2027-01-08, at 2c76f2f
One small bug was found, in source lines. No run, cost, profile or price was wrong.

**Tried,** in an optimized build of a new project that added the package as README.md says:
- 40,000 generated programs with shared and trial sets, against a Python model written for this review. They agreed on results, records, costs, faults, backtraces, rows, lines and prices. A fifth had damaged bytes, and agreed on the section, offset and problem.
- 300 dispatching loops with limits of one to five million cycles. `run` and `run_profiled` agreed.
- The limits. Filling the default memory in six ways took at most 674 MB and 4 seconds. Also a million nested handlers, the largest `max_words` and `dispatch_cycles`, and limits of 0.
- Loading 800,000 instructions of backward, random and converging jumps, which took at most about a second. A dispatch took as long among all 2,312 entries as with one.
- Odd text: CR LF, byte order marks, labels named like instructions, instructions in comments, and numbers at and past their limits.
- README.md's first example, and the demo.

### Bug
**1. A trial file that starts with a byte order mark runs, but then no place has a line.** It's minor, since the failure is loud and the figures are right.
- Input: follow "Trying a handler", reading each text with `io.read_text`. The shared file is `add r2, r0, r1 / output r2 / halt`, where ` / ` is a line break. The trial file is the bytes EF BB BF, as some Windows editors write, and then `handler add 2 * / add r0, r1, r1 / resume r0`. The arguments are 2:5 and 1.
- Right answer: the two rows are on lines 1 and 5, as they are without the mark. `assemble` accepts each text, and README.md says that their lines, joined with the trial text last, fit every place.
- What it did: the run gave the right result, 2. Then `source_lines("{source}\n{trial_source}")` failed with "line 4: expected an instruction", for a line that an editor shows as `handler add 2 *`. A mark on the shared file does no harm.

### For the owner to decide
Both give the shared set's figures with no warning, so an experiment can seem to have changed nothing.
1. **A trial wildcard may never run.** This is NOTES.md's open question. With a shared `add 2 *` that gives 11, and a trial `add * *` or `add * 0` that gives 22, adding 2:5 and 1 gives 11. Yet a trial `add 2 *` does take that pair from a shared `add * 0`. The ticket says only that "trial handlers override shared ones".
2. **Trial code above the first `handler` line is dropped.** If that line is missing or commented out, as in `; handler add 2 * / add r0, r1, r1 / resume r0`, the code assembles as a program. README.md's `assemble(trial_source).handlers` discards it, and the rest loads and runs.

README.md's other gaps are ones that the owner has already settled, and they behave as it says: a 17th argument panics, and there's no default limit on cycles or on the size of the bytes.
