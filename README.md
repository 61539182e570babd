# tagged

This package measures how many cycles a scripting engine would save if its processor checked types in hardware. It does that by emulating an invented processor, on which every word has a small tag that gives its type.

The processor checks the tags of both operands as it does arithmetic, compares numbers or accesses a record's field. The common cases, such as adding two small integers whose sum fits, finish *directly*, in one cycle. Any other case is *dispatched* to a *handler*, which is code that you write to supply the result. A table chooses the handler by the *pair*, which is the operation and its two tags, such as `add 0 0`.

You give the package a program and its handlers. It gives you the results, what each pair cost, and how much longer the run would have taken with the checks in software.

## Measuring a saving
Add the package to your project with `stet add DIR local/tagged`, where DIR is this folder. That takes a few minutes the first time. Then assemble your program, run it with a profile, and price the profile.

```stet
import local/tagged { Processor, Word }

// Adds up half of each number from r0 down to 1.
const source = """
    constant r1, 1
    constant r2, 2
  next:
    divide r3, r0, r2
    add r4, r4, r3
    subtract r0, r0, r1
    jump_if r0, next
    output r4
    halt
  handler divide 0 0       ; Half of an odd number isn't an integer, so it comes here.
    raw_divide r0, r0, r1  ; This drops the remainder.
    resume r0
  """

fn main() {
  assembly = tagged.assemble(source)
  processor = Processor.load(assembly.program, assembly.handlers)
  run = processor.run_profiled([Word.small(1000)])
  Console.print("The result is {run.report.results[0]}, after {run.report.cycles} cycles.")
  for cost in run.report.costs {
    Console.print("{cost.pair}: {cost.direct} direct, {cost.dispatched} dispatched")
  }

  pricing = run.profile.price()
  Console.print("With checks in software, it would take {pricing.software_cycles} cycles.")
  Console.print("Hardware checks save {pricing.total_saving} of those.")
}
```

```text
The result is 250000, after 6504 cycles.
add 0 0: 1000 direct, 0 dispatched
subtract 0 0: 1000 direct, 0 dispatched
divide 0 0: 500 direct, 500 dispatched
With checks in software, it would take 15504 cycles.
Hardware checks save 9000 of those.
```

The program made 3,000 checks, and by default each would cost software 3 cycles. A profile has a *row* for each checked instruction, or *site*, and each pair that ran there. So you can also [set your own prices](#profiles-and-prices) and see what each line saves, or [try another handler](#trying-a-handler).

demo/ is a fuller example, whose handlers promote an overflowing sum to 64 bits. Build it with `stet build demo/main.stet -o tmp/demo`, and run `tmp/demo`.

## What's proved
What's proved holds for every input, and not just for those that a test tried.

**`run` reports just what a model of [the machine](#the-machine) does,** for any bytes that load, and any arguments and options. That covers the results, the records, each figure of each cost, and a fault's cause and backtrace. The model (core/model.stet) takes one instruction at a time, and core/account.stet says what its costs mean.

**Profiling never changes a run.** `run_profiled` gives the same report or fault as `run`.

**The model keeps these laws** (proved.stet), and so every run does too.
- While a cycle is left, checked arithmetic or a checked comparison is direct exactly when both operands and the exact result are small integers. A field access is direct exactly when the field exists. A direct instruction takes one cycle, and puts the true result in its destination.
- An overflow of `add`, `subtract`, `multiply` or `divide` is never direct. A check that fails starts the table's handler, with the original operands in r0 and r1 and a field store's value in r2, unless there's none or a limit is reached. It faults for a missing handler exactly when the table gives none and there's a cycle left.
- However handlers nest, a handler's result goes to the interrupted instruction's destination, and that code resumes after it with its other registers as they were.
- A field is made by `new_record`, and only changes by a store that names it. Reading one gives what was last stored there, or 0, and an index outside a record reaches nothing (core/records.stet).
- The results are the words that were output, in order.
- No run exceeds `max_words` or `max_depth`, and a limit only stops an instruction that would exceed it. With no cycle left, the fault is always for cycles.
- Each cycle is charged to the pair of the innermost checked instruction, or else to the program. It counts once in the inclusive cycles of each pair that's in progress, and each check is counted as direct or dispatched. An instruction that faults changes nothing and takes no cycle.

**The calls keep these promises.** Some are about a *trial set*, which is a second set of handlers that overrides the usual, *shared* one.
- `load` ends and doesn't panic, whatever the bytes. It accepts exactly those that are valid (core/format.stet), with each set judged by itself. It loads each instruction as it's written, and numbers the trial handlers on from the shared ones.
- A pair gets the handler for its exact entry, or else `left *`, then `* right`, then `* *`, whichever set that's in. If both sets have that entry, it gets the trial one. It has no handler exactly when no entry matches.
- A trial set changes no shared handler's code or number, and each pair either keeps what it had or gets a trial handler. A dispatch takes the same cycles, whichever set its handler is in.
- `run` and `run_profiled` end and don't panic, given at most 16 arguments. They keep to `max_cycles`, whether they halt or fault.
- In every `Report`, the costs and the unchecked cycles add up to the total.
- `report.fields` gives none for every small integer. For any other word, it gives just the fields that the program could last have read from the record with that number, and none exactly when it made no such record. That holds of a fault's report too.
- In every profile, a pair's rows add up to its cost's direct count, dispatched count and cycles, and every row's pair has a cost. The rows are in order of site and then pair, with none repeated and none empty.
- `price` is refused exactly when a known site has a row that dispatched, and names the first such row's site. Otherwise each row's saving follows [the formula](#profiles-and-prices), and each pair's is the sum of its rows'. The savings by row and by pair each add up to the total, and software's cycles are the run's plus that. A known site saves nothing, and only a cheaper slow path makes a saving negative.
- `assemble`, `assemble_trial` and `source_lines` end and don't panic, whatever the text, and `line_of` doesn't panic, whatever the place.

## What's only tested
The main tests run generated and damaged programs, with and without trial sets, and one for each kind of the engine's ops. Each runs with and without a profile, and on a separate version of the machine that was written from this page (tests/model.tests). They have to agree on all that they report. These two things rest on that comparison:
- **The model is the machine that this page describes,** beyond the laws above. That includes the opcodes' numbers, what the raw instructions, `constant`, `move`, `tag_of`, `retag` and the jumps do, and when an instruction faults for its operands.
- **Each check is counted at the right site,** so a pair's figures are split rightly among its rows, and each row has the right inclusive cycles. Each row's saving depends on that split, and so does any total that uses known sites, or different prices in handlers.

Other tests cover the rest:
- Choosing a handler takes constant time. test/built.sh compares a dispatch among 1,921 handlers, and among that many in each set, with one among 1.
- When `load` refuses some bytes, it reports the right section, problem and offset.
- `assemble` makes the right bytes of a text, and `source_lines` gives each instruction its line.
- `assemble_trial` drops no instruction or label, and a shared and a trial text give each place its line when they're joined. Both are tried on every short text that eleven kinds of line can make (tests/trial_texts.tests).
- `cycles_saved`, the default prices, the wording of messages and the panic for too many arguments are as they should be.
- An optimized build gives the same reports. test/optimized.sh repeats the comparison on one, and test/built.sh runs bench/suite and bench/main.stet, which go up to the default limits. test/profiled.sh profiles their long runs, and prices a million rows.
- Each example on this page prints what it says (test/readme.sh).

## Limits
A run's `Options` set its limits, and the cost of a dispatch.

| Option | Default | |
|-|-|-|
| `dispatch_cycles` | 3 | What it costs to reach a handler, beyond the instruction's own cycle. |
| `max_cycles` | No limit | Set it for code that might never halt. |
| `max_depth` | 2^20 | How deeply handlers may nest. |
| `max_words` | 2^27 | Memory, at up to 5 bytes a word. A result takes a word, and a record one more than it has fields. Nothing is freed during a run. |

- **A run takes up to 16 arguments.** A 17th panics.
- **Loading has no limit of its own.** It needs about 200 bytes for each instruction, so limit the size of bytes that you don't trust.
- **The proofs say nothing about time, or about the host running out of memory.** A run with no `max_cycles` is only known to end within 2^63 cycles.
- **A profiled run is slower than an ordinary one,** usually by three or four times. It can be far slower where many sites each see many pairs, and it isn't made for very short runs. [Speed](#speed) has the figures.
- **`price` would panic if a saving didn't fit in an Int.** That takes a run of over 10^14 checks.
- **A caller marked `must not panic` can't use `load`, `run` or `run_profiled`.** Its release is refused with "`load` may panic" and the like, although they're proved not to. Mark your program `must only panic explicitly` instead, and put `claim never panics` at the top of the function that calls them. The release then proves that claim from the package's own. Call `price` outside that function, since it could overflow.

## Calls
| Call | What it does |
|-|-|
| `assemble(source)` | Turns text into program and handler bytes, or fails with a `SyntaxError`. |
| `assemble_trial(source)` | Turns a text of just handlers into a trial set's bytes, or fails with a `SyntaxError`. |
| `Processor.load(program, handlers, trial)` | Checks the bytes, or fails with a `LoadError`. Leaving out the trial set is the same as giving an empty one. |
| `processor.run(arguments, options)` | Runs with the arguments in r0, r1 and so on. It returns a `Report`, or fails with a `Fault`, which has the cause, a backtrace and the report so far. |
| `report.results`, `report.fields(word)` | The words that were output, and the fields of the record that a word's payload names. A small integer gives none, and so does a word that names no record. Any tag from 1 to 15 will do, so a record that a handler has retagged still opens. |
| `report.cycles`, `report.costs` | The total, and a `Cost` for each operation and tag pair that ran. |
| `report.cycles_saved(n)` | The flat estimate: how many more cycles the run would take if each check cost n in software. |
| `processor.run_profiled(arguments, options)` | The same run, with a profile. It returns a `ProfiledRun` of the `report` and the `profile`, or fails with a `ProfiledFault` of the `fault` and the `profile` so far. |
| `profile.price(prices)` | Returns a `Pricing`, or fails with a `NeededCheck`. |
| `source_lines(source).line_of(place)` | The line, from 1, of a row's site or of a place in a backtrace. A place that names no instruction gives none. `source_lines` does all of `assemble`'s work, so keep its result for many places. It fails as `assemble` does, except on a joined trial text's byte order mark. |

## Profiles and prices
Run once with a profile, and then price it as often as you like.

```stet
import local/tagged { CheckPrices, Prices, Processor, Word }

const source = """
    add r2, r0, r1
    less r3, r1, r1
    halt
  handler add 0 0
    subtract r0, r0, r1
    resume r0
  """

fn main() {
  assembly = tagged.assemble(source)
  processor = Processor.load(assembly.program, assembly.handlers)
  profile = processor.run_profiled([Word.small(2_147_483_647), Word.small(1)]).profile

  pricing = profile.price(Prices {
    program: CheckPrices { add: 4 },
    handlers: CheckPrices { subtract: 1 },
    slow_path: 10,
    known_sites: [tagged.Location { handler: none, instruction: 1 }],
  })

  lines = tagged.source_lines(source)
  for priced in pricing.by_row {
    line = lines.line_of(priced.row.site) else panic("a row's site is an instruction")
    Console.print("line {line}, {priced.row.pair}: {priced.saving}")
  }

  Console.print("{pricing.total_saving} of {pricing.software_cycles} cycles")
}
```

```text
line 1, add 0 0: 11
line 2, less 0 0: 0
line 5, subtract 0 0: 1
12 of 20 cycles
```

A site is named by a `Location` as in a backtrace. `profile.rows` has one `Row` for each `site` and `pair` that ran, and an instruction that faults isn't counted. A row has a `Cost`'s four figures, with the same meanings. Rows are in order of site, left tag and right tag, with the program's sites first and then each handler's in turn.

| Price | Default | |
|-|-|-|
| `program` | 3 each | What a software check costs in the program, from 0 to 255 cycles for each of the eight operations. |
| `handlers` | 3 each | The same, inside handlers at any depth. |
| `slow_path` | The run's `dispatch_cycles` | What software pays to reach its slow path, from 0 to 65,535 cycles. |
| `known_sites` | None | Where a compiler would have dropped the check, which then costs 0. Order and repeats don't matter, and a place with no row changes nothing. |

A row saves (direct + dispatched) × its check's price + dispatched × (`slow_path` − `dispatch_cycles`), which may be negative. A `Pricing` has the savings `by_row` and `by_pair`, in the orders of the rows and the costs. It also has the `total_saving`, and `software_cycles`, which are the run's cycles plus that total. With no prices given, the total is `cycles_saved(3)`.

A site that dispatched needed its check. If any known site did, for any pair, `price` fails with the first such `site` in the order of the rows.

## Trying a handler
To see what another handler would do, leave the shared set as it is, and load a trial set with it. Make that with `assemble_trial`, from a text that has only handlers.

```stet
import local/tagged { Processor, Word }

const source = """
    add r2, r0, r1
    output r2
    halt
  handler add 0 0
    retag r0, r0, 2
    add r0, r0, r1
    resume r0
  handler add 2 *
    raw_add r0, r0, r1
    retag r0, r0, 2
    resume r0
  """

const trial_source = """
  handler add 2 *
    add r0, r1, r1
    resume r0
  """

fn main() {
  assembly = tagged.assemble(source)
  trial = tagged.assemble_trial(trial_source)
  arguments = [Word.small(2_147_483_647), Word.small(1)]
  before = Processor.load(assembly.program, assembly.handlers).run(arguments)
  after = Processor.load(assembly.program, assembly.handlers, trial).run_profiled(arguments)
  Console.print("{before.cycles} cycles, and {after.report.cycles} with the trial")

  lines = tagged.source_lines("{source}\n{trial_source}")
  for row in after.profile.rows {
    line = lines.line_of(row.site) else panic("a row's site is an instruction")
    Console.print("line {line}, {row.site}: {row.pair}")
  }
}
```

```text
15 cycles, and 14 with the trial
line 1, instruction 0 of the program: add 0 0
line 6, instruction 1 of handler 0: add 2 0
line 13, instruction 0 of handler 2: add 0 0
```

Only blank lines and comments may come before a trial text's first `handler` line. Anything else there, even a label, is refused at the first such line, with "expected a `handler` line". That goes for a text with no `handler` line too, which is an empty set if it's all blank lines and comments. Otherwise the handler bytes and the errors are those of `assemble`.

A trial handler overrides the shared one for the same entry, wherever the check is made, and takes the same cycles to reach. It may also be for an entry that the shared set lacks. The table then prefers entries in its usual order, whichever set they're from. So a trial `add 2 3` takes that pair from a shared `add 2 *`, but a trial `add * *` doesn't. To replace a shared handler, give yours the same tags and wildcards.

Shared handlers keep their numbers, even if they're overridden, and trial handlers are numbered on from the last shared one. Backtraces, rows and known sites all use those numbers, so the lines of the two texts, joined by a line break with the trial text last, fit every place. Either text may start with a byte order mark.

Both sets are checked in full, and two handlers for the same entry within one set are refused. A `LoadError`'s `section` is `:program`, `:handlers` for the shared set, or `:trial`, and its `offset` counts from the start of that one. If several are wrong, it's for the first in that order.

## The machine
A word has a tag from 0 to 15, and a signed 32-bit payload. Tag 0 is a small integer, tag 1 is a record whose payload is its number, and the rest are yours. There are 16 registers, which start as the small integer 0.

Below, a, b and c are registers. The first eight instructions check the tags of b and c.

| Opcode | Instruction | Meaning |
|-|-|-|
| 0–3 | `add`, `subtract`, `multiply`, `divide` `a, b, c` | Direct if b, c and the exact result are all small integers. So 7 / 2 goes to a handler. |
| 4–5 | `less`, `equal` `a, b, c` | Direct for two small integers, and gives 1 or 0. |
| 6 | `get_field a, b, c` | a = b[c]. Direct if b is a record, and c is a small integer from 0 to its last field. |
| 7 | `set_field a, b, c` | b[c] = a, with the same check. |
| 8–12 | `raw_add`, `raw_subtract`, `raw_multiply`, `raw_multiply_high`, `raw_divide` `a, b, c` | Raw instructions ignore tags, wrap, and give a small integer. Division rounds toward 0, and faults if c is 0. |
| 13–17 | `raw_and`, `raw_or`, `raw_xor`, `raw_shift_left`, `raw_shift_right` `a, b, c` | Shifts use the low five bits of c, and a right shift keeps the sign. |
| 18–20 | `raw_less`, `raw_below`, `raw_equal` `a, b, c` | Give 1 or 0. `raw_below` is unsigned. |
| 21 | `constant a, word` | The word is a small integer such as `-5`, or a tag and a payload such as `2:7`. |
| 22–23 | `move`, `tag_of` `a, b` | Copies b, or gives its tag as a small integer. |
| 24 | `retag a, b, tag` | Gives b's payload with another tag. |
| 25 | `new_record a, b` | Makes a record of b zeros. It faults unless b is a small integer of 0 or more. |
| 26 | `output a` | Adds a to the results. |
| 27–29 | `jump label`, `jump_if a, label`, `jump_unless a, label` | Only the small integer 0 is false. |
| 30 | `halt` | Ends the program. |
| 31 | `abort a` | Faults, with a as the reason. |
| 32 | `resume a` | Ends a handler, with a as its result. |

In assembly text, a `label:` has a line to itself, and `;` starts a comment. The program comes first. A line such as `handler add 2 *` starts a handler, where `*` matches any tag.

**Handlers.** When a check fails, one table lookup finds the handler for the operation and the tags of b and c. It prefers an exact entry, then `left *`, then `* right`, then `* *`, and faults if there's none. The handler gets fresh registers, with b in r0, c in r1 and, for `set_field`, a in r2. Its result goes to a, even for `set_field`, and the interrupted code goes on from its next instruction. So a field store's handler keeps the stored value in its register by ending with `resume r2`. A handler may use checked instructions itself, so handlers nest.

**Costs.** Each instruction takes one cycle, and a dispatch adds `dispatch_cycles`. A `Cost` counts the pair's `direct` and `dispatched` instructions. Its `cycles` are theirs, with those of their dispatches and their handlers' unchecked instructions, so all the costs and `report.unchecked_cycles` add up to the total. Its `inclusive_cycles` also cover the checked instructions that were nested inside. They count each cycle once, even where a pair or a row is nested in itself.

**Bytes.** An instruction is eight bytes: the opcode, a, b, c, and a little-endian signed immediate of 32 bits. `constant` has its tag in b and its payload in the immediate, and `retag` has its tag in c. A jump's immediate counts instructions from the jump itself. A program is just its instructions. Each handler starts with eight bytes: the opcode, the left and right tags (255 for any), a byte that's ignored, and a little-endian count of its instructions. The handler bytes are any number of those, joined.

## How it runs
core/ has the assembler, the loader (image.stet) and a plain machine (machine.stet), which runs one instruction at a time. `run_profiled` uses that one, whose meter also keeps each site's figures (sites.stet). `run` uses a faster one, in engine/.

| File in engine/ | Its job |
|-|-|
| layout, flow, slots | Find the constants, copies and unread results, which needn't run. |
| code | Translate the rest into ops, whose cycles are paid a stretch at a time. |
| fusion, kinds | Join neighboring ops. make_kinds.py writes kinds.stet. |
| engine | Run the hot loop, and then step to the exact halt or fault. |
| cursor, steps, state | Do each op, and enter and leave handlers. |
| ledger, counts | Charge the cycles to tag pairs. |
| proofs/ | Show that all of that follows the model. Start with shadow.stet. None of it runs. |

## Speed
bench/suite is a scripting engine's benchmark suite, with 40 handlers. These are its median times on one core of a shared machine. It peaks at 80 MB, which is the fields of its ten million boxes.

| Part | Million cycles | Plain machine | Engine |
|-|-|-|-|
| Branches on small integers | 289 | 0.92 s | 0.44 s |
| A sieve and a sort | 302 | 1.40 s | 0.65 s |
| Walks of a list | 307 | 1.31 s | 0.73 s |
| A hash that overflows | 375 | 1.43 s | 0.59 s |
| A boxed sum | 300 | 1.31 s | 0.49 s |
| A mixed loop | 309 | 1.65 s | 0.69 s |
| A million short runs | 282 | 7.91 s | 0.81 s |

bench/main.stet times other cases. The shortest run takes 0.14 µs, and a dispatch takes as long among 1,921 handlers as with one, even with as many again in a trial set. Filling the default memory with boxes takes under 2 seconds and 360 MB.

The engine has its costs. Loading takes 40 µs, and 0.1 to 0.2 µs more for each instruction, or some 0.6 µs in code that's dense with jumps and copies. Once `max_cycles` falls within the straight code ahead, a run steps at about 4 ns an instruction.

A profiled run takes three to four times as long as an ordinary one on the suite's six long parts, and up to about four times on bench/main.stet's. Give either program `--profiled` to time that. Even the shortest takes some 15 µs. While it runs, it keeps 8 bytes for each instruction and a tally for each row, however often the row runs. Profiling and pricing a million rows takes half a second.

**A profile can cost much more than that.** It's slower where a site's pair differs from the last one that it saw, since its row then has to be looked up. It's slower again with hundreds of thousands of rows, which outgrow the host's caches and have to be sorted at the end. bench/pairs times a loop of additions that all dispatch to a one-instruction handler, where each site sees its pairs in turn. Here is how many times as long as an ordinary run its profiled runs take, as medians of five. Each makes 40 million additions, which ordinarily take about 0.3 s.

| Additions in the loop | 1 pair each | 4 pairs each | 256 pairs each |
|-|-|-|-|
| 100 | 4 | 6 | 6 |
| 1,000 | 4.5 | 6 | 8 |
| 10,000 | 5 | 6 | 16 |

The last has 2.56 million rows, and peaks at about 430 MB. None of these is an upper limit: a similar loop has been timed at 26 times.

A caller's first wait falls on `stet add`. These times are for a new project with a small program like the one at the top of this page, on four cores, starting with nothing cached.

| Step | Wait | Processor time |
|-|-|-|
| `stet add` | 170 s | 570 s |
| The first `stet build` after that | 3 s | 7 s |
| A later build, after an edit | 0.1 s | 0.1 s |

If the project already has the package in deps/ but nothing is cached, as on another machine, its first build takes about 25 seconds.
