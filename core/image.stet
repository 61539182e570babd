// Checks program and handler bytes, and decodes them for the machine.
//
// A program is a series of instructions. The handlers come in two sets, the shared set and the
// trial set. A set is any number of handlers, each of which is a header and then its instructions.
//
// Loading starts at Image.new, and decoder.stet does the rest. The other two parts never run.

part decoder, image_terms, proofs/loading

import ./format { are_handlers, is_code, is_instruction }
import ./header { decode_pattern, header_size, names }
import ./instruction { Instruction, decode, instruction_size, spells }
import ./load_error { LoadError, Problem, Section }
import ./location { Location }
import ./table { HandlerTable, Pair, Pattern, best_entry, with_overrides }

must not panic

// The code has the program, and then each handler, even one that's overridden.
pub type Image {
  pub readonly code: List<Instruction>,
  pub readonly table: HandlerTable,
  pub readonly handler_starts: List<Size>,
}
  claim every number in 0..=@handler_starts.size {
    (start, end) = extent(@handler_starts, @code.size, number)
    is_routine(@code, start, end, number == 0)
  }

  claim every pair: Pair {
    if @table.select(pair) is some(start) { @handler_starts.has(start) }
  }

pub fn Image.new(program: [u8], handlers: [u8], trial: [u8] = []) -> Image fails LoadError {
  spec joined = handlers + trial

  claim succeeds == format.is_valid(program, handlers, trial)

  // The code is just what the bytes spell, with nothing left over.
  claim if succeeds {
    (starts, size) = (result.handler_starts, extent(result.handler_starts, result.code.size, 0).1)
    program.size == 8 * size
      and (every at in 0..size { spells(program, 8 * at, result.code[at]) })
      and joined.size == 8 * (result.code.size - size + starts.size)
      and every number in 0..starts.size {
        (start, end) = extent(starts, result.code.size, number + 1)
        is_handler_at(joined, header_offset(starts, number), result.code, start, end)
      }
  }

  // A pair has no handler exactly when no header is for it.
  claim if succeeds {
    every pair: Pair {
      (result.table.select(pair) is none) == every number in 0..result.handler_starts.size {
        rank(joined, header_offset(result.handler_starts, number), pair) < 0
      }
    }
  }

  // Otherwise it has the handler whose header suits it best.
  claim if succeeds {
    starts = result.handler_starts
    every pair: Pair {
      every number in 0..starts.size {
        if suits_best(joined, handlers.size, starts, number, pair) {
          result.table.select(pair) == starts[number]
        }
      }
    }
  }

  // And a pair never has any other handler.
  claim if succeeds {
    starts = result.handler_starts
    every pair: Pair {
      if result.table.select(pair) is some(start) {
        any number in 0..starts.size {
          starts[number] == start and suits_best(joined, handlers.size, starts, number, pair)
        }
      }
    }
  }

  // So an exact entry never loses to a wildcard, whichever set each is in.
  claim if succeeds {
    starts = result.handler_starts
    every pair: Pair {
      every exact in 0..starts.size {
        if rank(joined, header_offset(starts, exact), pair) == 3 {
          any number in 0..starts.size {
            result.table.select(pair) == starts[number]
              and rank(joined, header_offset(starts, number), pair) == 3
          }
        }
      }
    }
  }

  var code = decode_routine(program, :program, 0)
  spec first = code.size
  shared_entries = decode_handlers(handlers, :handlers, edit code)
  spec middle = code
  trial_entries = decode_handlers(trial, :trial, edit code)
  handler_starts = shared_entries.values() + trial_entries.values()
  proof sets_join(
    handlers,
    trial,
    shared_entries.entry_list(),
    trial_entries.entry_list(),
    first,
    middle,
    code,
  )
  prove handler_starts == starts_of(shared_entries.entry_list() + trial_entries.entry_list())

  spec all_shared = shared_entries
  entries = with_overrides(shared_entries, trial_entries)
  table = HandlerTable.new(entries)
  prove every pair: Pair {
    is_choice(joined, handlers.size, handler_starts, pair, table.select(pair))
  } by {
    follows_the_headers(joined, handlers.size, all_shared, trial_entries, entries, pair)
  }

  Image { code, table, handler_starts }
}

pub fn Image.location(self, at: Size) -> Location {
  // It's the routine that has the instruction, and the count from that routine's start.
  claim every number in 0..=@handler_starts.size {
    (start, end) = extent(@handler_starts, @code.size, number)
    if start <= at < end {
      result.instruction == at - start
        and result.handler == if number == 0 { none } else { number - 1 }
    }
  }

  started = @handler_starts.partition_point(start => start <= at)
  if started == 0 { return Location { handler: none, instruction: at } }
  Location { handler: started - 1, instruction: at - @handler_starts[started - 1] }
}
