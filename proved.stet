// The rules of SPEC.md, as laws of the model that `run` is proved to follow, and one law that
// compares the two kinds of run. This file is only here for its proofs, and users can't import it.
import ./core/instruction { Opcode, Operation, register_count }
import ./core/model { Model, Setup }
import ./core/table { Pair }
import ./core/word { Word }
import ./tagged { Fault, Options, Processor, ProfiledFault, Report }

// Profiling never changes a run. This claim isn't on `run` itself, where each caller would have to
// prove its `require`.
pub fn ordinary_report(processor: Processor, arguments: [Word], options: Options) -> Report
    fails Fault {
  require arguments.size <= register_count

  claim same as profiled_report

  processor.run(arguments, options)
}

fn profiled_report(processor: Processor, arguments: [Word], options: Options) -> Report
    fails Fault {
  require arguments.size <= register_count

  processor.run_profiled(arguments, options).report catch ProfiledFault(stopped) {
    fail stopped.fault
  }
}

// No direct result is ever a wrapped or a rounded one. `just_the_common_cases_are_direct` says that
// of a step, but this is about `direct_answer` itself, whatever the instruction and the cycles
// left.
pub proof fn a_direct_result_is_true(model: Model, operation: Operation) {
  spec (x, y) = (Int(model.left().payload), Int(model.right().payload))

  claim if model.direct_answer(operation) is some(word) {
    match operation {
      :subtract => word.payload + y == x
      :multiply => word.payload == x * y
      :divide => y != 0 and word.payload * y == x
      else => true
    }
  }
}

spec fn fits(number: Int) -> Bool { -2_147_483_648 <= number <= 2_147_483_647 }

spec fn overflows(opcode: Opcode, x: Int, y: Int) -> Bool {
  match opcode {
    :add => not fits(x + y)
    :subtract => not fits(x - y)
    :multiply => not fits(x * y)
    :divide => y == 0 or not fits(x / y)
    else => false
  }
}

// Whether the instruction finishes in one cycle, and changes no register but its destination.
spec fn finishes_with(before: Model, answer: Word) -> Bool {
  before.step() is :next(after)
    and after.account.cycles() == before.account.cycles() + 1
    and after.waiting == before.waiting
    and after.running.at == before.running.at + 1
    and every register in 0..register_count {
      after.running.registers[register]
        == if register == before.instruction().a {
          answer
        } else {
          before.running.registers[register]
        }
    }
}

spec fn goes_to_a_handler_or_faults(before: Model) -> Bool {
  match before.step() {
    :next(after) => after.waiting == before.waiting + [before.running]
    :halt => false
    :fault(_) => true
  }
}

// Arithmetic and comparison finish in one cycle if their operands and their exact result are small
// integers, and otherwise never.
pub proof fn just_the_common_cases_are_direct(before: Model, answer: i32) {
  require before.cycles_left() > 0
  require before.instruction().opcode is :add | :subtract | :multiply | :divide | :less | :equal

  spec (x, y) = (Int(before.left().payload), Int(before.right().payload))
  spec are_small = before.left().tag == 0 and before.right().tag == 0
  spec opcode = before.instruction().opcode

  claim if are_small and is_exact(opcode, x, y, answer) {
    finishes_with(before, Word { tag: 0, payload: answer })
  }

  claim if not goes_to_a_handler_or_faults(before) {
    are_small and any exact: i32 { is_exact(opcode, x, y, exact) }
  }

  prove if before.instruction().operation() is some(operation)
      and before.direct_answer(operation) is some(word) {
    is_exact(opcode, x, y, word.payload)
  }
}

spec fn is_exact(opcode: Opcode, x: Int, y: Int, answer: Int) -> Bool {
  match opcode {
    :add => answer == x + y
    :subtract => answer + y == x
    :multiply => answer == x * y
    :divide => y != 0 and answer * y == x
    :less => answer == Int(x < y)
    :equal => answer == Int(x == y)
    else => false
  }
}

// A field access finishes in one cycle if its field exists, and otherwise never.
pub proof fn just_a_field_that_exists_is_direct(before: Model) {
  require before.cycles_left() > 0 and before.instruction().opcode is :get_field | :set_field

  claim if before.records.get(before.left(), before.right()) is some(value) {
    finishes_with(
      before,
      if before.instruction().opcode is :get_field { value } else { before.target() },
    )
  } else {
    goes_to_a_handler_or_faults(before)
  }
}

// An overflow never gives a result of its own.
pub proof fn an_overflow_is_dispatched(before: Model) {
  require overflows(before.instruction().opcode, before.left().payload, before.right().payload)

  claim before.instruction().operation() is some(operation)
    and before.direct_answer(operation) is none
}

// A failed check starts the table's handler, with the operands in their order and a field store's
// value after them. Only a missing handler or a limit can stop it.
pub proof fn a_dispatch_starts_the_handler(before: Model) {
  require before.cycles_left() > 0

  claim if before.instruction().operation() is some(operation)
      and before.direct_answer(operation) is none {
    pair = Pair { operation, left: before.left().tag, right: before.right().tag }
    entry = before.setup.table.select(pair)
    match before.step() {
      :next(after) => entry is some(start)
        and after.running.at == start
        and after.running.registers[0] == before.left()
        and after.running.registers[1] == before.right()
        and (operation is not :set_field or after.running.registers[2] == before.target())
        and after.waiting == before.waiting + [before.running]
        and after.account.pairs() == before.account.pairs() + [pair]
      :fault(:missing_handler(missing)) => entry is none and missing == pair
      :fault(:too_deep) =>
        entry is not none and before.waiting.size >= before.setup.options.max_depth
      :fault(:out_of_cycles) =>
        entry is not none and before.cycles_left() < 1 + before.setup.options.dispatch_cycles
      else => false
    }
  }
}

// Runs until no more than `depth` handlers are in progress. Returns the states before and after the
// last step, or none if the run ends first.
spec fn run_to_depth(model: Model, depth: Int) -> (Model, Model)? {
  decreases max(0, model.cycles_left())

  :next(next) = model.step() else return none
  if next.waiting.size <= depth { (model, next) } else { run_to_depth(next, depth) }
}

// However handlers nest above a routine that's waiting, it only goes on after a `resume`, whose
// answer is then in its destination. It's at its next instruction, with its other registers as they
// were, and the routines below it haven't changed.
pub proof fn an_answer_reaches_its_destination(model: Model, depth: Int) {
  require 0 <= depth < model.waiting.size
  decreases max(0, model.cycles_left())

  spec caller = model.waiting[depth]
  spec destination = model.setup.instruction(caller.at).a

  claim if run_to_depth(model, depth) is some((last, after)) {
    last.instruction().opcode is :resume
      and last.waiting == model.waiting[..=depth]
      and after.waiting == model.waiting[..depth]
      and after.running.at == caller.at + 1
      and every register in 0..register_count {
        after.running.registers[register]
          == if register == destination { last.target() } else { caller.registers[register] }
      }
  }

  if model.step() is :next(next) and next.waiting.size > depth {
    an_answer_reaches_its_destination(next, depth)
  }
}

// Only a lack of cycles keeps a handler's answer from being delivered.
pub proof fn a_resume_goes_on(before: Model) {
  require before.instruction().opcode is :resume and not before.waiting.is_empty()

  claim before.cycles_left() <= 0
    or before.step() is :next(after) and after.waiting.size == before.waiting.size - 1
}

// Each step's cycles go to one place: to its own pair if it's a checked instruction, or else to the
// pair whose handler it's in, or else to the program.
pub proof fn a_cycle_is_charged_to_the_innermost_pair(before: Model, payer: Pair?) {
  spec innermost = if before.instruction().operation() is some(operation) {
    before.pair(operation)
  } else {
    before.account.pairs().last()
  }

  claim if before.step() is :next(after) {
    after.account.charged(payer) - before.account.charged(payer)
      == if payer == innermost { after.account.cycles() - before.account.cycles() } else { 0 }
  }
}

// A step takes one cycle, and more only for a dispatch. Those cycles are included in the time of
// each pair that's in progress, just once, and each check is counted as passed or failed.
pub proof fn a_step_is_counted_once(before: Model, pair: Pair) {
  spec is_checked =
    before.instruction().operation() is some(operation) and before.pair(operation) == pair
  spec was = before.account

  claim if before.step() is :next(after) {
    (now, is_dispatch) = (after.account, after.waiting.size > before.waiting.size)
    cycles = now.cycles() - was.cycles()
    cycles == 1 + (if is_dispatch { before.setup.options.dispatch_cycles } else { 0 })
      and now.included(pair) - was.included(pair)
        == (if is_checked or was.pairs().has(pair) { cycles } else { 0 })
      and now.direct(pair) - was.direct(pair) == Int(is_checked and not is_dispatch)
      and now.dispatched(pair) - was.dispatched(pair) == Int(is_checked and is_dispatch)
  }
}

// Those two laws are about the steps that go on. A halt takes one cycle like any other unchecked
// instruction, and a fault takes none and changes nothing.
pub proof fn the_last_step_is_counted_too(before: Model) {
  spec last = before.ending().last

  claim if before.step() is :halt {
    before.ending().cause is none
      and last.account == before.account.spend(1)
      and last.results == before.results
      and last.records == before.records
  }

  claim if before.step() is :fault(cause) { before.ending().cause == cause and last == before }
}

// The pairs in progress are those of the instructions that are waiting for their handlers.
spec fn knows_its_pairs(model: Model) -> Bool {
  model.account.pairs().size == model.waiting.size and every depth, running in model.waiting {
    caller = Model { ..model, running }
    caller.instruction().operation() is some(operation)
      and model.account.pairs()[depth] == caller.pair(operation)
  }
}

pub proof fn the_pairs_in_progress_are_those_that_wait(before: Model) {
  claim knows_its_pairs(Model.start(before.setup, []))
  claim if knows_its_pairs(before) and before.step() is :next(after) { knows_its_pairs(after) }
}

// A field that exists only changes by a store that names it, and then to the value that's stored.
pub proof fn only_a_store_changes_its_field(before: Model, record: Word, index: Word) {
  spec is_stored = before.instruction().opcode is :set_field
    and before.left() == record
    and before.right() == index

  claim if before.step() is :next(after) and before.records.get(record, index) is some(value) {
    after.records.get(record, index) == if is_stored { before.target() } else { value }
  }
}

// Only `new_record` adds fields, and those are zeros in a record that has the next number.
pub proof fn a_new_field_is_zero(before: Model, record: Word, index: Word) {
  spec is_new = before.instruction().opcode is :new_record
    and record.tag == 1
    and record.payload == before.records.count()
    and index.tag == 0
    and 0 <= index.payload < before.left().payload

  claim if before.step() is :next(after) and before.records.get(record, index) is none {
    after.records.get(record, index) == if is_new { Word { tag: 0, payload: 0 } } else { none }
  }

  claim if is_new and before.step() is :next(_) { finishes_with(before, record) }
}

// The results are the words that were output, in order.
pub proof fn only_an_output_adds_a_result(before: Model) {
  spec added = if before.instruction().opcode is :output { [before.target()] } else { [] }

  claim if before.step() is :next(after) { after.results == before.results + added }
}

spec fn words_taken(model: Model) -> Int { model.records.words_used() + model.results.size }

// A record takes a word for each field and one for itself, and a result takes one.
spec fn words_wanted(model: Model) -> Int {
  match model.instruction().opcode {
    :new_record if model.left().tag == 0 and model.left().payload >= 0 => model.left().payload + 1
    :output => 1
    else => 0
  }
}

spec fn is_within_limits(model: Model) -> Bool {
  words_taken(model) <= model.setup.options.max_words
    and model.waiting.size <= model.setup.options.max_depth
}

// No run takes more memory or nests deeper than its options allow, however it ends.
pub proof fn a_run_keeps_to_its_limits(setup: Setup, arguments: [Word]) {
  spec last = Model.start(setup, arguments).ending().last

  claim last.setup == setup and is_within_limits(last)

  stays_within_limits(Model.start(setup, arguments))
}

proof fn stays_within_limits(model: Model) {
  require is_within_limits(model)
  decreases max(0, model.cycles_left())

  claim model.ending().last.setup == model.setup and is_within_limits(model.ending().last)

  if model.step() is :next(next) { stays_within_limits(next) }
}

// Nor does a limit stop an instruction that would keep to it. With no cycle left, that's the fault.
pub proof fn a_limit_only_stops_what_would_pass_it(before: Model) {
  require is_within_limits(before)

  spec is_dispatch = before.instruction().operation() is some(operation)
    and before.direct_answer(operation) is none
    and before.setup.table.select(before.pair(operation)) is not none
  spec options = before.setup.options

  claim if before.step() is :next(after) {
    words_taken(after) == words_taken(before) + words_wanted(before)
  }

  claim if before.cycles_left() <= 0 {
    before.step() == :fault(:out_of_cycles)
  } else {
    (before.step() == :fault(:out_of_memory))
        == (words_taken(before) + words_wanted(before) > options.max_words)
      and (before.step() == :fault(:too_deep))
        == (is_dispatch and before.waiting.size == options.max_depth)
      and (before.step() == :fault(:out_of_cycles))
        == (is_dispatch
          and before.waiting.size < options.max_depth
          and before.cycles_left() < 1 + options.dispatch_cycles)
  }
}
