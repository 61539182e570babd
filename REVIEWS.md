# Reviews

## 2027-01-08, at 2c76f2f
One small bug was found, in source lines. No run, cost, profile or price was wrong.

**Tried,** in an optimized build of a new project that added the package as README.md says:
- 40,000 generated programs with shared and trial sets, against a Python model written for this review. They agreed on results, records, costs, faults, backtraces, rows, lines and prices. A fifth had damaged bytes, and agreed on the section, offset and problem.
- 300 dispatching loops with limits of one to five million cycles. `run` and `run_profiled` agreed.
- The limits. Filling the default memory in six ways took at most 674 MB and 4 seconds. Also a million nested handlers, the largest `max_words` and `dispatch_cycles`, and limits of 0.
- Loading 800,000 instructions of backward, random and converging jumps, which took at most about a second. A dispatch took as long among all 2,312 entries as with one.
- Odd text: CR LF, byte order marks, labels named like instructions, instructions in comments, and numbers at and past their limits.
- README.md's first example, and the demo.

### Bug
**1. A trial file that starts with a byte order mark runs, but then no place has a line.** It's minor, since the failure is loud and the figures are right.
- Input: follow "Trying a handler", reading each text with `io.read_text`. The shared file is `add r2, r0, r1 / output r2 / halt`, where ` / ` is a line break. The trial file is the bytes EF BB BF, as some Windows editors write, and then `handler add 2 * / add r0, r1, r1 / resume r0`. The arguments are 2:5 and 1.
- Right answer: the two rows are on lines 1 and 5, as they are without the mark. `assemble` accepts each text, and README.md says that their lines, joined with the trial text last, fit every place.
- What it did: the run gave the right result, 2. Then `source_lines("{source}\n{trial_source}")` failed with "line 4: expected an instruction", for a line that an editor shows as `handler add 2 *`. A mark on the shared file does no harm.

### For the owner to decide
Both give the shared set's figures with no warning, so an experiment can seem to have changed nothing.
1. **A trial wildcard may never run.** This is NOTES.md's open question. With a shared `add 2 *` that gives 11, and a trial `add * *` or `add * 0` that gives 22, adding 2:5 and 1 gives 11. Yet a trial `add 2 *` does take that pair from a shared `add * 0`. The ticket says only that "trial handlers override shared ones".
2. **Trial code above the first `handler` line is dropped.** If that line is missing or commented out, as in `; handler add 2 * / add r0, r1, r1 / resume r0`, the code assembles as a program. README.md's `assemble(trial_source).handlers` discards it, and the rest loads and runs.

README.md's other gaps are ones that the owner has already settled, and they behave as it says: a 17th argument panics, and there's no default limit on cycles or on the size of the bytes.

## 2027-01-08, at e994d16
A second look, at what the first left out. It found one more way for the joined source lines to fail. No run, cost, profile or price was wrong.

**Tried,** from new projects that added the package:
- 8,000 runs of 2,000 generated loops with trial sets, against a Go model written for this review. Half ran for over a million cycles, and many stopped within four cycles of where the engine pauses. They had up to 3,000 instructions, more constants than the engine has slots for, and handlers that nest in themselves, over 100,000 deep. Both kinds of run agreed with it on results, records, costs, faults, backtraces, rows, lines and prices.
- Those runs were made four at a time on one `Processor`, by `parallel.map`. Another 48 agreed as JavaScript, as Wasm and unoptimized.
- Runaway code inside `tasks.isolated`, which stopped at its time or memory limit, and a caller's `stet release`.
- Four times the input for `assemble`, `load`, `line_of`, `price` and `report.fields`, which each took about four times as long. Also jumps over two million instructions, a 50 MB line and a million duplicate handlers.
- Known answers. A shared set given as its own trial set changes no cost, and with free checks and a free slow path, software's cycles are those of a run with no dispatch cost.
- Negative and huge places, as known sites and in `line_of`, and some 25 odd labels, numbers and headers.

### Bug
**1. A trial text with a label above its first `handler` line runs, but then no place may have a line.** It's minor, like the byte order mark above, since the failure is loud and the figures are right.
- Input: follow "Trying a handler". The shared text ends with `handler add 0 0 / less r3, r0, r1 / jump_if r3, wrap / wrap: / raw_add r0, r0, r1 / resume r0`. The trial text is `wrap: / handler add 0 0 / resume r0`, as if the label named the handler.
- Right answer: each place has its line. `assemble` accepts the trial text and finds no program in it, and README.md says that the joined lines fit every place.
- What it did: the trial set loaded and ran. Then `source_lines("{source}\n{trial_source}")` failed with "expected a label that isn't in use", for the trial text's first line.

### For the owner to decide
1. **A caller under `must not panic` can't call `load` or `run`.** Its release is refused with "`load` may panic", although both are proved not to. With `claim never panics` on the calling function instead, the release passes. README.md mentions neither.
2. **A profile is much slower where many sites each see many pairs.** A loop of 1,000 additions that each saw all 256 pairs took 8 times as long as an ordinary run. With 10,000 it took 22 times as long, which was 8 seconds for 200 million cycles. README.md's "three to four times" is only said of the benchmarks.
