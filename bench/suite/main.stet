// Times a scripting engine's benchmark suite. Name some of its parts to run only those. With
// --profiled, each run is a profiled one, and has to print the same.
import random { Rng }
import tagged { Options, Processor, ProfiledRun, Report, Word }

const handlers: Str = embed "handlers.asm"
const branches: Str = embed "branches.asm"
const sieve_and_sort: Str = embed "sieve_and_sort.asm"
const list: Str = embed "list.asm"
const hash: Str = embed "hash.asm"
const boxed_sum: Str = embed "boxed_sum.asm"
const mixed_start: Str = embed "mixed_start.asm"

const arithmetic: List<Text> = ["add", "add", "subtract", "multiply"]
const operations: List<Text> = arithmetic + ["divide", "less", "equal", "get_field"]

// A loop of random statements, on small integers in r1 to r8 and on values of eight tags.
fn mixed(statements: Int) -> Text {
  var rng = random.new(1), source = "{mixed_start}"
  for tag in 3..8 {
    source.add("constant r9, {tag}\nconstant r10, {tag}:{tag * 9}\nset_field r10, r12, r9\n")
  }

  source.add("again:\n")
  for number in 0..statements { source.add(statement(edit rng, "after_{number}") + "\n") }
  source + "subtract r0, r0, r13\njump_if r0, again\noutput r1\noutput r2\nhalt\n"
}

fn statement(edit rng: Rng, label: Str) -> Text {
  (a, b, c) = ("r{1 + rng.below(8)}", "r{1 + rng.below(8)}", "r{1 + rng.below(8)}")
  match rng.below(20) {
    0..=1 => """
      constant r9, 7
      raw_and r9, {b}, r9
      get_field r10, r12, r9
      {operations[rng.below(operations.size)]} r10, r10, {c}
      raw_and {a}, r10, r14
      """
    2 => """
      constant r9, {rng.below(8)}
      get_field r10, r12, r9
      constant r9, {rng.below(8)}
      get_field r11, r12, r9
      {operations[rng.below(operations.size)]} r10, r10, r11
      tag_of r10, r10
      add {a}, {b}, r10
      """
    3..=4 => "less r9, {b}, {c}\njump_if r9, {label}\nadd {a}, {a}, r13\n{label}:"
    5..=7 => "add {a}, {b}, r0\nraw_xor {a}, {a}, {c}\nraw_and {a}, {a}, r14"
    else => """
      {arithmetic[rng.below(arithmetic.size)]} r9, {b}, {c}
      constant r10, {1 + rng.below(99)}
      {arithmetic[rng.below(arithmetic.size)]} r9, r9, r10
      raw_and {a}, r9, r14
      """
  }
}

fn load(program: Str) -> Processor {
  assembly = tagged.assemble(program + handlers)
  Processor.load(assembly.program, assembly.handlers)
}

// What some runs came to. The digest depends on every result and cost, so builds can be compared.
type Totals { cycles: Int = 0, direct: Int = 0, dispatched: Int = 0, digest: Int = 0 }

fn Totals.add(edit self, report: Report) {
  @cycles += report.cycles
  for word in report.results { @mix(Int(word.payload) * 16 + word.tag) }
  for cost in report.costs {
    @direct += cost.direct
    @dispatched += cost.dispatched
    @mix(cost.cycles * 3 + cost.inclusive_cycles + cost.pair.left)
  }
}

fn Totals.mix(edit self, number: Int) { @digest = @digest *% 31 +% number }

fn run(processor: Processor, arguments: [Word], options: Options, is_profiled: Bool) -> Report {
  if not is_profiled { return processor.run(arguments, options) }

  ProfiledRun { report, profile } = processor.run_profiled(arguments, options)
  if profile.rows.sum(row => row.cycles) + report.unchecked_cycles != report.cycles {
    panic("the rows don't add up")
  }

  report
}

fn wants_profiles() -> Bool { Env.args().any(argument => argument == "--profiled") }

fn long_run(program: Str, arguments: [i32]) -> Totals {
  var totals = Totals {}
  words = arguments.map(number => Word.small(number))
  totals.add(run(load(program), words, Options {}, wants_profiles()))
  totals
}

fn short_runs() -> Totals {
  processor = load(mixed(18))
  is_profiled = wants_profiles()
  var totals = Totals {}
  for turn in 0..1_000_000 {
    arguments = [Word.small(2), Word.small(i32(turn % 1000)), Word.small(i32(turn / 1000))]
    totals.add(run(processor, arguments, Options { dispatch_cycles: u16(turn % 16) }, is_profiled))
  }

  totals
}

fn time<E>(name: Str, work: fn() -> Totals fails E) {
  names = Env.args().filter(argument => argument != "--profiled")
  if not names.is_empty() and not names.any(wanted => wanted == name) { return }
  start = Clock.monotonic()
  Totals { cycles, direct, dispatched, digest } = work()
  Log.line("{name}: {(Clock.monotonic() - start).ms()} ms")
  Console.print(
    "{name}: {cycles} cycles, {direct} direct, {dispatched} dispatched, digest {digest}"
  )
}

fn main() {
  time("branches", () => long_run(branches, [250_000]))
  time("sort", () => long_run(sieve_and_sort, [1_350_000]))
  time("list", () => long_run(list, [1_000_000, 60]))
  time("hash", () => long_run(hash, [25_000_000]))
  time("boxes", () => long_run(boxed_sum, [10_000_000]))
  time("mixed", () => long_run(mixed(480), [125_000, 5, 9]))
  time("short", () => short_runs())
}
