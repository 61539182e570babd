// The rules of SPEC.md, as laws of the model in core/model.stet. This file is only here
// for its proofs, and users can't import it.
import ./core/instruction { Opcode, register_count }
import ./core/model { Model }
import ./core/table { Pair }
import ./core/word { Word }

// An addition takes one cycle just when its operands and their sum are small integers.
pub proof fn only_a_sum_that_fits_is_direct(before: Model) {
  require before.instruction().opcode is :add

  spec (x, y) = (before.left(), before.right())

  claim if before.step() is :next(after) and after.waiting.size == before.waiting.size {
    x.tag == 0
      and y.tag == 0
      and after.running.registers[before.instruction().a].tag == 0
      and after.running.registers[before.instruction().a].payload == x.payload + y.payload
      and after.account.cycles() == before.account.cycles() + 1
  }

  claim if before.cycles_left() > 0 and x.tag == 0 and y.tag == 0 and fits(x.payload + y.payload) {
    before.step() is :next(after) and after.waiting == before.waiting
  }
}

spec fn fits(number: Int) -> Bool { -2_147_483_648 <= number <= 2_147_483_647 }

spec fn overflows(opcode: Opcode, x: Int, y: Int) -> Bool {
  match opcode {
    :add => not fits(x + y)
    :subtract => not fits(x - y)
    :multiply => not fits(x * y)
    :divide => y == 0 or not fits(x / y)
    else => false
  }
}

// An overflow never gives a result of its own.
pub proof fn an_overflow_is_dispatched(before: Model) {
  require overflows(before.instruction().opcode, before.left().payload, before.right().payload)

  claim before.instruction().operation() is some(operation)
    and before.direct_answer(operation) is none
}

// A failed check starts the table's handler, with the operands in their order and a field store's
// value after them. Only a missing handler or a limit can stop it.
pub proof fn a_dispatch_starts_the_handler(before: Model) {
  require before.cycles_left() > 0

  claim if before.instruction().operation() is some(operation)
      and before.direct_answer(operation) is none {
    pair = Pair { operation, left: before.left().tag, right: before.right().tag }
    entry = before.setup.table.select(pair)
    match before.step() {
      :next(after) => entry is some(start)
        and after.running.at == start
        and after.running.registers[0] == before.left()
        and after.running.registers[1] == before.right()
        and (operation is not :set_field or after.running.registers[2] == before.target())
        and after.waiting == before.waiting + [before.running]
        and after.account.pairs() == before.account.pairs() + [pair]
      :fault(:missing_handler(missing)) => entry is none and missing == pair
      :fault(:too_deep) =>
        entry is not none and before.waiting.size >= before.setup.options.max_depth
      :fault(:out_of_cycles) =>
        entry is not none and before.cycles_left() < 1 + before.setup.options.dispatch_cycles
      else => false
    }
  }
}

// Runs until no more than `depth` handlers are in progress. Returns the states before and after the
// last step, or none if the run ends first.
spec fn run_to_depth(model: Model, depth: Int) -> (Model, Model)? {
  decreases max(0, model.cycles_left())

  :next(next) = model.step() else return none
  if next.waiting.size <= depth { (model, next) } else { run_to_depth(next, depth) }
}

// However handlers nest above a routine that's waiting, it only goes on after a `resume`, whose
// answer is then in its destination. It's at its next instruction, with its other registers as they
// were, and the routines below it haven't changed.
pub proof fn an_answer_reaches_its_destination(model: Model, depth: Int) {
  require 0 <= depth < model.waiting.size
  decreases max(0, model.cycles_left())

  spec caller = model.waiting[depth]
  spec destination = model.setup.instruction(caller.at).a

  claim if run_to_depth(model, depth) is some((last, after)) {
    last.instruction().opcode is :resume
      and last.waiting == model.waiting[..=depth]
      and after.waiting == model.waiting[..depth]
      and after.running.at == caller.at + 1
      and every register in 0..register_count {
        after.running.registers[register]
          == if register == destination { last.target() } else { caller.registers[register] }
      }
  }

  if model.step() is :next(next) and next.waiting.size > depth {
    an_answer_reaches_its_destination(next, depth)
  }
}

// Each step's cycles go to one place: to its own pair if it's a checked instruction, or else to the
// pair whose handler it's in, or else to the program.
pub proof fn a_cycle_is_charged_to_the_innermost_pair(before: Model, payer: Pair?) {
  spec innermost = if before.instruction().operation() is some(operation) {
    before.pair(operation)
  } else {
    before.account.pairs().last()
  }

  claim if before.step() is :next(after) {
    after.account.charged(payer) - before.account.charged(payer)
      == if payer == innermost { after.account.cycles() - before.account.cycles() } else { 0 }
  }
}
