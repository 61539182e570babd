// Checks program and handler bytes, and decodes them for the machine.
//
// A program is a series of instructions. The handlers come in two sets, the shared set and the
// trial set. A set is any number of handlers, each of which is a header and then its instructions.
//
// Loading starts at Image.new, and decoder.stet does the rest. The other two parts never run.

part decoder, image_terms, proofs/loading

import ./format { are_handlers, is_code, is_instruction }
import ./header { decode_pattern, header_size, names }
import ./instruction { Instruction, decode, instruction_size, spells }
import ./load_error { LoadError, Problem, Section }
import ./location { Location }
import ./table { HandlerTable, Pair, Pattern, best_entry, with_overrides }

must not panic

// The code has the program, and then each handler, even one that's overridden.
pub type Image {
  pub readonly code: List<Instruction>,
  pub readonly table: HandlerTable,
  pub readonly handler_starts: List<Size>,
}
  claim every number in 0..=@handler_starts.size {
    (start, end) = extent(@handler_starts, @code.size, number)
    is_routine(@code, start, end, number == 0)
  }

  claim every pair: Pair {
    if @table.select(pair) is some(start) { @handler_starts.has(start) }
  }

pub fn Image.new(program: [u8], handlers: [u8], trial: [u8] = []) -> Image fails LoadError {
  claim succeeds == format.is_valid(program, handlers, trial)
  claim if succeeds { result.is_spelled_by(program, handlers + trial) }
  claim if succeeds { result.gives_best_handlers(handlers + trial, handlers.size) }
  claim if succeeds { result.prefers_exact_entries(handlers + trial) }

  var code = decode_routine(program, :program, 0)
  shared_entries = decode_handlers(handlers, :handlers, edit code)
  trial_entries = decode_handlers(trial, :trial, edit code)
  proof sets_load(
    handlers,
    trial,
    shared_entries,
    trial_entries,
    program.size / instruction_size,
    code,
  )

  handler_starts = shared_entries.values() + trial_entries.values()
  table = HandlerTable.new(with_overrides(shared_entries, trial_entries))
  Image { code, table, handler_starts }
}

pub fn Image.location(self, at: Size) -> Location {
  // It's the routine that has the instruction, and the count from that routine's start.
  claim every number in 0..=@handler_starts.size {
    (start, end) = extent(@handler_starts, @code.size, number)
    if start <= at < end {
      result.instruction == at - start
        and result.handler == if number == 0 { none } else { number - 1 }
    }
  }

  started = @handler_starts.partition_point(start => start <= at)
  if started == 0 { return Location { handler: none, instruction: at } }
  Location { handler: started - 1, instruction: at - @handler_starts[started - 1] }
}
