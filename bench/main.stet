// Times the emulator on each kind of work, and runs it up to its default limits. With --profiled,
// it does just the long runs, and profiles them, and then prices a very large profile.
import tagged { Fault, Options, Processor, ProfiledFault, Word }

const wide_sum: Str = embed "../demo/sum.asm"

// Each of these loops r0 times.
const arithmetic = """
    constant r1, 1
  next:
    multiply r2, r0, r1
    add r3, r2, r1
    less r4, r2, r3
    subtract r0, r0, r4
    jump_if r0, next
    halt
  """

const fields = """
    constant r1, 1
    constant r2, 2
    new_record r2, r2
  next:
    get_field r3, r2, r1
    add r3, r3, r1
    set_field r3, r2, r1
    subtract r0, r0, r1
    jump_if r0, next
    halt
  """

const dispatches = """
    constant r1, 1
    constant r2, 9:0
  next:
    add r3, r2, r1
    subtract r0, r0, r1
    jump_if r0, next
    halt
  handler add * *
    resume r0
  """

const uneven_records = """
    constant r1, 1
    constant r2, 3
  next:
    raw_and r3, r0, r2
    new_record r3, r3
    output r3
    subtract r0, r0, r1
    jump_if r0, next
    halt
  """

const endless_nesting = "divide r0, r0, r1\nhalt\nhandler divide * *\ndivide r0, r0, r1\nresume r0"

// Handlers that never run, for nearly every exact entry. They shouldn't slow a dispatch down.
fn other_handlers() -> Text {
  var source = ""
  for operation in tagged.Operation.all {
    for left in 0..16 {
      for right in 0..16 {
        if left != 9 {
          source.add("\nhandler {operation.name} {left} {right}\nabort r0")
        }
      }
    }
  }

  source
}

fn wants_profiles() -> Bool { Env.args().any(argument => argument == "--profiled") }

fn cycles_of(processor: Processor, arguments: [Word], options: Options) -> Int fails Fault {
  if not wants_profiles() { return processor.run(arguments, options).cycles }
  processor.run_profiled(arguments, options).report.cycles catch ProfiledFault(stopped) {
    fail stopped.fault
  }
}

fn time(name: Str, source: Str, count: i32, trial: Str = "") {
  assembly = tagged.assemble(source)
  processor = Processor.load(assembly.program, assembly.handlers, tagged.assemble_trial(trial))
  options = Options { dispatch_cycles: 0 }  // So that each cycle is one instruction.

  start = Clock.monotonic()
  (cycles, ending) = (
    cycles_of(processor, [Word.small(count)], options),
    "halted",
  ) catch Fault(fault) {
    (fault.report.cycles, "{fault.cause}")
  }

  elapsed = Clock.monotonic() - start
  each = (elapsed.float_seconds() * 1e9 / F64(cycles)).to_fixed(2)
  Console.print("{name}: {cycles.with_commas()} instructions at {each} ns, {ending}")
}

// Times loading, and runs that are mostly starting and finishing.
fn time_briefly(name: Str, source: Str, max_cycles: Int, loads: Int) {
  assembly = tagged.assemble(source)
  var start = Clock.monotonic(), processor = Processor.load(assembly.program, assembly.handlers)
  for _ in 1..loads {
    processor = Processor.load(assembly.program, assembly.handlers)
  }

  loading = (Clock.monotonic() - start) / loads

  var cycles = 0
  start = Clock.monotonic()
  for _ in 0..100_000 {
    cycles += processor.run([], Options { max_cycles }).cycles catch Fault(fault) {
      fault.report.cycles
    }
  }

  each = (Clock.monotonic() - start).micros() / 100
  Console.print("{name}: loads in {loading}, and runs {cycles / 100_000} cycles in {each} ns")
}

// Profiles a million sites, which have all the pairs there are. Then prices that, with a million
// known places that have no row.
fn time_many_rows() {
  var source = "", handlers = ""
  for operation in tagged.Operation.all {
    handlers.add("handler {operation.name} * *\nresume r0\n")
    for tags in 0..256 {
      source.add("constant r0, {tags / 16}:1\nconstant r1, {tags % 16}:1\n")
      source.add("{operation.name} r2, r0, r1\n".repeat(500))
    }
  }

  source.add("halt\n{handlers}")
  assembly = tagged.assemble(source)
  processor = Processor.load(assembly.program, assembly.handlers)
  known_sites =
    List.filled_by(1_000_000, instruction => tagged.Location { handler: 8, instruction })

  start = Clock.monotonic()
  pricing = processor.run_profiled().profile.price(tagged.Prices { known_sites })
  each = (Clock.monotonic() - start).micros() * 1000 / pricing.by_row.size
  last = pricing.by_row[pricing.by_row.size - 1].row.site
  line = tagged.source_lines(source).line_of(last) else panic("a row's site is an instruction")
  Console.print(
    "{pricing.by_row.size} rows at {each} ns, {pricing.by_pair.size} pairs, up to line {line}"
  )
}

fn main() {
  if not wants_profiles() {
    time_briefly("one instruction", "halt", 100, 1000)
    time_briefly("2,000 instructions", "add r0, r0, r1\n".repeat(2000) + "halt", 200, 100)
    time_briefly("a million instructions", "add r0, r0, r1\n".repeat(1_000_000) + "halt", 2000, 1)
  }

  time("arithmetic", arithmetic, 200_000_000)
  time("fields", fields, 100_000_000)
  time("dispatch among 1 handler", dispatches, 50_000_000)
  time("dispatch among 1,921 handlers", dispatches + other_handlers(), 50_000_000)
  time(
    "dispatch among 1,921 in each set",
    dispatches + other_handlers(),
    50_000_000,
    trial: other_handlers() + "\nhandler add * *\nresume r1",
  )
  time("wide sum", wide_sum, 10_000_000)
  time("uneven records", uneven_records, 10_000_000)
  time("deepest nesting", endless_nesting, 1)
  time("most memory", wide_sum, i32.max_value())
  if wants_profiles() { time_many_rows() }
}
