# Notes

## Open questions
None.

## Rules that always hold
1. An addition finishes directly, in one cycle, only for two small integers whose sum fits, and then it's the true sum.
2. A small-integer overflow always reaches its handler with both original operands intact.
3. An exact tag-pair entry wins over a wildcard entry, whichever set each is in, and a missing handler faults.
4. A handler's result goes to the interrupted instruction's destination, even when handlers nest. The interrupted code resumes after that instruction, with its other registers as they were.
5. A field access never touches anything but the field that it names.
6. Nothing is lost or counted twice. The costs and the unchecked cycles add up to the total, and a pair's rows add up to its cost's direct count, dispatched count and cycles. The savings by row and by pair each add up to the total saving.
7. No bytes crash a host that has the memory to load them, or make loading hang. They're refused, or they run, or they fault. A run never exceeds `max_cycles`, `max_words` or `max_depth`.
8. An ordinary run, on the engine, and a profiled run, on the plain machine, report the same results, records, cycles, costs and fault, down to the fault's place.
9. A small integer never opens a record. Any other word opens just the record that its payload names, with the fields that it had when the run ended, whether it halted or faulted.
10. Reaching a trial handler takes the same cycles as reaching a shared one, and choosing a handler takes constant time.
11. No instruction or label in a trial text is ever silently dropped. Either it's part of a trial handler, or the text is refused.
12. Whenever a shared text and a trial text are each accepted, the lines of the two, joined with a line break and with the trial text last, give every place its right line.

## Other rules
- Handlers that a fault cuts short are still charged for what they did.
- If a dispatch could fault in several ways, a missing handler is reported before the depth limit, and that before a lack of cycles for the dispatch.
- Code is refused as it loads if a jump leaves its own program or handler, or its last instruction could run on. So is a `halt` in a handler, or a `resume` in the program.
- A handler that's cut short at the end of the shared set is refused, and doesn't go on into the trial set.
- The fields a, b and c have to be below 16 even where an opcode doesn't use them. An unused immediate may be anything.
- `assemble` writes 0 in the byte of a handler's header that's ignored.
- Above a trial text's first handler, a line of just commas isn't blank, so it's refused. Anywhere else it's ignored.
- `assemble` and `assemble_trial` only drop a byte order mark at the very start of a text. `source_lines` also drops one that starts a blank line, a line of just commas, a comment or a `handler` line.
- Records are numbered from 0 in each run. A word with the record tag whose payload names no record goes to a handler, like an index that's out of range.
- On the long runs of bench/suite and bench/main.stet, a profiled run takes at most about five times as long as an ordinary one.
