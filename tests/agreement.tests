// Runs generated programs on the package and on the plain model, and compares all that they report.
import random { Rng }
import tagged { Fault, LoadError, Options, Processor, ProfiledFault, Report, Word, record_tag }
import ./model { Observed }

// With few tags and registers, instructions often meet each other's values.
const tags: List<u8> = [0, 0, 0, 0, 1, 1, 2, 15]
const registers: List<u8> = [0, 1, 2, 3, 15]
const payloads: List<i32> = [0, 0, 0, 1, 1, 2, 3, -1, 33, 65_536, 2_147_483_647, -2_147_483_648]

pub fn pick<T: Copy>(edit rng: Rng, choices: [T]) -> T { choices[rng.below(choices.size)] }

pub fn eight_bytes(first: [u8; 4], number: i32) -> List<u8> {
  concat([first, u32.wrap(number).le_bytes()])
}

// Some instructions, and then an ending. The program shows each of its registers before it halts.
fn any_routine(edit rng: Rng, size: Int, is_program: Bool) -> List<u8> {
  var code = List<u8>()
  for index in 0..size {
    // The kinds are checked, field, constant, new_record, abort, and any that doesn't end.
    opcode = match rng.below(100) {
      0..=19 => u8(rng.below(6))
      20..=34 => u8(6 + rng.below(2))
      35..=49 => 21
      50..=52 => 25
      53 => 31
      else => u8(rng.below(30))
    }

    a = pick(edit rng, registers)
    b = pick(edit rng, if opcode == 21 { tags } else { registers })
    c = pick(edit rng, registers)
    immediate = if opcode >= 27 {
      i32(rng.below(size + 1) - index)
    } else {
      pick(edit rng, payloads)
    }

    code += eight_bytes([opcode, a, b, c], immediate)
  }

  if not is_program {
    return code + eight_bytes([32, pick(edit rng, registers), 0, 0], 0)
  }

  for register in registers { code += eight_bytes([26, register, 0, 0], 0) }
  code + eight_bytes([30, 0, 0, 0], 0)
}

fn any_handlers(edit rng: Rng) -> List<u8> {
  var bytes = List<u8>()
  for opcode in 0..8 {
    for left in [u8(2), 255, 0, 1] {
      for right in [u8(0), 255, 2] {
        percent = if left == 255 and right == 255 { 90 } else { 20 }
        if rng.below(100) >= percent { continue }
        size = rng.below(4)
        bytes += eight_bytes([u8(opcode), left, right, 0], i32(size + 1))
        bytes += any_routine(edit rng, size, false)
      }
    }
  }

  bytes
}

fn observe(report: Report) -> Observed {
  var records = List<List<Word>>()
  while report.fields(Word { tag: record_tag, payload: i32(records.size) }) is some(fields) {
    records.push(fields)
  }

  Observed {
    results: report.results,
    records,
    cycles: report.cycles,
    unchecked_cycles: report.unchecked_cycles,
    costs: report.costs,
  }
}

pub data Sample {
  program: List<u8>,
  handlers: List<u8>,
  trial: List<u8> = [],
  arguments: List<Word>,
  options: Options,
}

pub fn any_sample(edit rng: Rng) -> Sample {
  // It begins with `new_record r3, r2` and `new_record r15, r2`, so that there are fields to use.
  program = eight_bytes([25, 3, 2, 0], 0)
    + eight_bytes([25, 15, 2, 0], 0)
    + any_routine(edit rng, rng.below(20), true)

  handlers = any_handlers(edit rng)
  arguments = [any_word(edit rng), any_word(edit rng), Word.small(2)]
  options = Options {
    dispatch_cycles: u16(rng.below(4)),
    max_cycles: 20 + rng.below(300),
    max_depth: rng.below(8),
    max_words: 6 + rng.below(40),
  }

  Sample { program, handlers, arguments, options }
}

pub fn any_word(edit rng: Rng) -> Word {
  Word { tag: pick(edit rng, tags), payload: pick(edit rng, payloads) }
}

fn observe_fault(fault: Fault) -> Observed {
  Observed { ..observe(fault.report), fault: fault.cause, backtrace: fault.backtrace }
}

// Runs a program with and without a profile, and on the model, and returns what they agreed on.
pub fn compare(sample: Sample) -> Observed fails LoadError {
  Sample { program, handlers, trial, arguments, options } = sample
  processor = Processor.load(program, handlers, trial)
  actual = observe(processor.run(arguments, options)) catch Fault(fault) { observe_fault(fault) }
  profiled = {
    run = processor.run_profiled(arguments, options)
    Observed { ..observe(run.report), rows: run.profile.rows }
  } catch ProfiledFault(stopped) {
    Observed { ..observe_fault(stopped.fault), rows: stopped.profile.rows }
  }

  expected = model.run(program, handlers, trial, arguments, options)
  expect actual == Observed { ..expected, rows: [] }
  expect profiled == expected
  expect actual.cycles == actual.unchecked_cycles + actual.costs.sum(cost => cost.cycles)
  profiled
}

test "the package agrees with the model" (seed: u64) {
  var rng = random.new(seed)
  _ = compare(any_sample(edit rng))
}

test "a run with a trial set agrees with the model, with or without a shared set" (seed: u64) {
  var rng = random.new(seed), sample = any_sample(edit rng)
  sample.trial = any_handlers(edit rng)
  _ = compare(sample)
  _ = compare(Sample { ..sample, handlers: [] })
}

test "handlers take the same cycles in the trial set as in the shared one" (seed: u64) {
  var rng = random.new(seed)
  sample = any_sample(edit rng)
  as_shared = compare(sample)
  expect compare(Sample { ..sample, handlers: [], trial: sample.handlers }) == as_shared
  expect compare(Sample { ..sample, trial: sample.handlers }).costs == as_shared.costs
}

test "each word opens what it does in the model, after a halt or a fault" (seed: u64, far: i32) {
  var rng = random.new(seed)
  Sample { program, handlers, trial, arguments, options } = any_sample(edit rng)
  report = Processor.load(program, handlers, trial).run(arguments, options) catch Fault(fault) {
    fault.report
  }

  expected = model.run(program, handlers, trial, arguments, options)
  for tag in 0..16 {
    for number in -1..=expected.records.size {
      word = Word { tag: u8(tag), payload: i32(number) }
      expect report.fields(word) == expected.fields(word)
    }

    word = Word { tag: u8(tag), payload: far }
    expect report.fields(word) == expected.fields(word)
  }
}

test "damaged bytes are refused, or else run as the model does" (seed: u64, byte: u8) {
  var rng = random.new(seed), sample = any_sample(edit rng)
  for _ in 0..=rng.below(3) {
    edit bytes = if rng.below(2) == 0 { sample.program } else { sample.handlers }
    if not bytes.is_empty() { bytes[rng.below(bytes.size)] = byte }
  }

  _ = compare(sample) catch _ { return }
}

test "a damaged trial set is refused just as a shared one is, or else runs" (seed: u64, byte: u8) {
  var rng = random.new(seed), sample = any_sample(edit rng)
  sample.trial = any_handlers(edit rng)
  for _ in 0..=rng.below(3) {
    if not sample.trial.is_empty() { sample.trial[rng.below(sample.trial.size)] = byte }
  }

  _ = Processor.load(sample.program, sample.trial) catch error {
    expect compare(sample) fails LoadError {
      section: :trial,
      offset: error.offset,
      problem: error.problem,
    }

    return
  }

  _ = compare(sample)
}

test "the generated programs reach every ending, and both paths of every operation" {
  set_time_limit(120s)

  var rng = random.new(1)
  runs = List.filled_by(500, _ => compare(any_sample(edit rng)))
  expect runs.count(run => run.fault is none) >= 100
  expect runs.any(run => run.fault is some(:missing_handler(_)) and run.backtrace.size > 2)
  expect runs.any(run => run.fault is some(:aborted(_)))
  expect runs.any(run => run.fault is some(:bad_record_size(_)))
  for cause in [tagged.Cause.division_by_zero, :out_of_memory, :out_of_cycles, :too_deep] {
    expect runs.any(run => run.fault == cause)
  }

  // Some rows are nested in themselves, and some sites have several rows.
  expect runs.any(run => Set.of(run.backtrace).size < run.backtrace.size - 1)
  expect runs.any(run => Set.of(run.rows.map(row => row.site)).size < run.rows.size)

  costs = runs.flat_map(run => run.costs)
  for operation in tagged.Operation.all {
    expect costs.any(cost => cost.pair.operation == operation and cost.direct > 0)
    expect costs.any(cost => cost.pair.operation == operation and cost.dispatched > 0)
  }
}
