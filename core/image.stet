// Checks program and handler bytes, and decodes them for the machine.
//
// A program is a series of instructions. The handlers come in two sets, the shared set and the
// trial set. A set is any number of handlers, each of which is a header and then its instructions.

part sets

import ./format { are_handlers, is_code, is_instruction }
import ./header { decode_pattern, header_size, names }
import ./instruction { Instruction, decode, instruction_size, spells }
import ./load_error { LoadError, Problem, Section }
import ./location { Location }
import ./table { HandlerTable, Pair, Pattern, best_entry, with_overrides }

must not panic

// The code has the program, and then each handler, even one that's overridden.
pub type Image {
  pub readonly code: List<Instruction>,
  pub readonly table: HandlerTable,
  pub readonly handler_starts: List<Size>,
}
  claim every number in 0..=@handler_starts.size {
    (start, end) = extent(@handler_starts, @code.size, number)
    is_routine(@code, start, end, number == 0)
  }

  claim every pair: Pair {
    if @table.select(pair) is some(start) { @handler_starts.has(start) }
  }

// Where a routine starts and ends in the code. The program is routine 0, and handler n is n + 1.
pub spec fn extent(handler_starts: [Size], size: Int, number: Int) -> (Int, Int) {
  (
    Int(handler_starts.get(number - 1) else 0),
    if handler_starts.get(number) is some(end) { end } else { size },
  )
}

// Control can't leave this part of the code, except by an ending that suits it.
pub spec fn is_routine(code: [Instruction], start: Int, end: Int, is_program: Bool) -> Bool {
  0 <= start < end <= code.size and not code[end - 1].can_continue() and every at in start..end {
    (not code[at].is_jump() or start <= at + code[at].immediate < end)
      and code[at].opcode != if is_program { :resume } else { :halt }
  }
}

pub spec fn Image.program_size(self) -> Int { extent(@handler_starts, @code.size, 0).1 }

// Whether the instruction is in the program, or else in one of the handlers.
pub spec fn Image.has(self, at: Int, is_program: Bool) -> Bool {
  0 <= at < @code.size and (at < @program_size()) == is_program
}

// So an instruction only leads to another of the program, or another of the handlers.
pub proof fn stays_inside(image: Image, at: Int, is_program: Bool) {
  require image.has(at, is_program)

  spec instruction = image.code[at]

  claim not instruction.can_continue() or image.has(at + 1, is_program)
  claim not instruction.is_jump() or image.has(at + instruction.immediate, is_program)
  claim instruction.opcode is not :resume or not is_program

  spec number = routine_with(image, at, image.handler_starts.size)
  prove number == 0
    or image.program_size() <= extent(image.handler_starts, image.code.size, number).0
}

// The last routine, up to this number, that starts at or before the instruction.
spec fn routine_with(image: Image, at: Int, last: Int) -> Int {
  require 0 <= last <= image.handler_starts.size
    and 0 <= at < extent(image.handler_starts, image.code.size, last).1
  decreases last

  claim 0 <= result <= last
    and extent(image.handler_starts, image.code.size, result).0
      <= at
      < extent(image.handler_starts, image.code.size, result).1

  if last == 0 or image.handler_starts[last - 1] <= at {
    last
  } else {
    routine_with(image, at, last - 1)
  }
}

pub proof fn starts_inside(image: Image) {
  claim image.has(0, true)
  claim every start in image.handler_starts { image.has(start, false) }
}

// Where a handler's header is in the bytes. It follows the earlier handlers and their headers.
spec fn header_offset(starts: [Size], number: Int) -> Int {
  require 0 <= number < starts.size

  8 * (starts[number] - starts[0] + number)
}

// Whether the bytes at this offset are a header and then these instructions.
spec fn is_handler_at(bytes: [u8], offset: Int, code: [Instruction], start: Int, end: Int) -> Bool {
  0 <= start <= end <= code.size
    and 0 <= offset <= bytes.size - 8 * (1 + end - start)
    and little_endian(bytes[offset + 4..offset + 8]) == end - start
    and every at in start..end { spells(bytes, offset + 8 * (1 + at - start), code[at]) }
}

// How well the header at this offset suits a pair, from 3 for an exact entry down to 0 for two
// wildcards. It's -1 if the header isn't for that pair at all.
spec fn rank(bytes: [u8], offset: Int, pair: Pair) -> Int {
  if not (0 <= offset <= bytes.size - 8) or bytes[offset] != Int(pair.operation) { return -1 }
  (left, right) = (bytes[offset + 1], bytes[offset + 2])
  if left == pair.left and right == pair.right { return 3 }
  if left == pair.left and right == 255 { return 2 }
  if left == 255 and right == pair.right { return 1 }
  if left == 255 and right == 255 { 0 } else { -1 }
}

// Whether no other header suits the pair better, and no trial one suits it as well. The bytes are
// both sets, joined.
spec fn suits_best(
  bytes: [u8],
  trial_offset: Int,
  starts: [Size],
  number: Int,
  pair: Pair,
) -> Bool {
  require 0 <= number < starts.size

  offset = header_offset(starts, number)
  best = rank(bytes, offset, pair)
  best >= 0 and every other in 0..starts.size {
    rival = header_offset(starts, other)
    rank(bytes, rival, pair) <= if offset < trial_offset <= rival { best - 1 } else { best }
  }
}

pub fn Image.new(program: [u8], handlers: [u8], trial: [u8] = []) -> Image fails LoadError {
  spec joined = handlers + trial

  claim succeeds == format.is_valid(program, handlers, trial)

  // The code is just what the bytes spell, with nothing left over.
  claim if succeeds {
    (starts, size) = (result.handler_starts, extent(result.handler_starts, result.code.size, 0).1)
    program.size == 8 * size
      and (every at in 0..size { spells(program, 8 * at, result.code[at]) })
      and joined.size == 8 * (result.code.size - size + starts.size)
      and every number in 0..starts.size {
        (start, end) = extent(starts, result.code.size, number + 1)
        is_handler_at(joined, header_offset(starts, number), result.code, start, end)
      }
  }

  // A pair has no handler exactly when no header is for it.
  claim if succeeds {
    every pair: Pair {
      (result.table.select(pair) is none) == every number in 0..result.handler_starts.size {
        rank(joined, header_offset(result.handler_starts, number), pair) < 0
      }
    }
  }

  // Otherwise it has the handler whose header suits it best.
  claim if succeeds {
    starts = result.handler_starts
    every pair: Pair {
      every number in 0..starts.size {
        if suits_best(joined, handlers.size, starts, number, pair) {
          result.table.select(pair) == starts[number]
        }
      }
    }
  }

  // And a pair never has any other handler.
  claim if succeeds {
    starts = result.handler_starts
    every pair: Pair {
      if result.table.select(pair) is some(start) {
        any number in 0..starts.size {
          starts[number] == start and suits_best(joined, handlers.size, starts, number, pair)
        }
      }
    }
  }

  // So an exact entry never loses to a wildcard, whichever set each is in.
  claim if succeeds {
    starts = result.handler_starts
    every pair: Pair {
      every exact in 0..starts.size {
        if rank(joined, header_offset(starts, exact), pair) == 3 {
          any number in 0..starts.size {
            result.table.select(pair) == starts[number]
              and rank(joined, header_offset(starts, number), pair) == 3
          }
        }
      }
    }
  }

  var code = decode_routine(program, :program, 0)
  spec first = code.size
  shared_entries = decode_handlers(handlers, :handlers, edit code)
  spec middle = code
  trial_entries = decode_handlers(trial, :trial, edit code)
  handler_starts = shared_entries.values() + trial_entries.values()
  proof sets_join(
    handlers,
    trial,
    shared_entries.entry_list(),
    trial_entries.entry_list(),
    first,
    middle,
    code,
  )
  prove handler_starts == starts_of(shared_entries.entry_list() + trial_entries.entry_list())

  spec all_shared = shared_entries
  entries = with_overrides(shared_entries, trial_entries)
  table = HandlerTable.new(entries)
  prove every pair: Pair {
    is_choice(joined, handlers.size, handler_starts, pair, table.select(pair))
  } by {
    follows_the_headers(joined, handlers.size, all_shared, trial_entries, entries, pair)
  }

  Image { code, table, handler_starts }
}

pub fn Image.location(self, at: Size) -> Location {
  // It's the routine that has the instruction, and the count from that routine's start.
  claim every number in 0..=@handler_starts.size {
    (start, end) = extent(@handler_starts, @code.size, number)
    if start <= at < end {
      result.instruction == at - start
        and result.handler == if number == 0 { none } else { number - 1 }
    }
  }

  started = @handler_starts.partition_point(start => start <= at)
  if started == 0 { return Location { handler: none, instruction: at } }
  Location { handler: started - 1, instruction: at - @handler_starts[started - 1] }
}

pub proof fn keeps_order(image: Image, first: Size, second: Size) {
  claim if first < second { image.location(first).is_before(image.location(second)) }
}

// Decodes a set of handlers onto the end of the code. Returns where each one starts, in the order
// of their bytes.
fn decode_handlers(
  bytes: [u8],
  section: Section,
  edit code: List<Instruction>,
) -> Map<Pattern, Size> {
  require section is not :program

  spec first = old code.size

  claim succeeds == are_handlers(bytes, 0, [])
  claim if succeeds {
    code.size >= first
      and code[..first] == old code
      and is_set(bytes, code, result.entry_list(), first, code.size)
  }

  var entries = Map<Pattern, Size>(), offset: Size = 0
  spec var headers = List<Int>()
  while offset < bytes.size {
    spec starts = entries.entry_list().map(entry => entry.value)

    invariant code.size >= first and code[..first] == old code
    invariant extent(starts, code.size, 0).1 == first
    invariant offset == 8 * (code.size - first + starts.size) and offset <= bytes.size
    invariant every number in 0..starts.size {
      (start, end) = extent(starts, code.size, number + 1)
      is_routine(code, start, end, false)
        and is_handler_at(bytes, header_offset(starts, number), code, start, end)
    }

    invariant every number, entry in entries.entry_list() {
      names(bytes, header_offset(starts, number), entry.key)
    }

    invariant headers.size == starts.size
      and every number in 0..starts.size { headers[number] == header_offset(starts, number) }
    invariant are_handlers(bytes, offset, headers) == are_handlers(bytes, 0, [])

    header = bytes.slice(offset, offset + header_size) else refuse(section, offset, :truncated)
    pattern = decode_pattern(header) else refuse(section, offset, :bad_header)
    if entries.has(pattern) { refuse(section, offset, :duplicate_handler) }

    start = offset + header_size
    end = start + Int(header.load_le32(4)) * instruction_size
    if end > bytes.size { refuse(section, offset, :truncated) }

    entries[pattern] = code.size
    code.append(decode_routine(bytes[..end], section, start))
    spec headers = headers + [offset]
    offset = end
  }

  entries
}

type Entry = MapEntry<Pattern, Size>

spec fn starts_of(entries: [Entry]) -> [Size] { entries.map(entry => entry.value) }

// Whether the bytes are just these entries' handlers, which fill the code from first to last.
spec fn is_set(bytes: [u8], code: [Instruction], entries: [Entry], first: Int, last: Int) -> Bool {
  starts = starts_of(entries)
  extent(starts, last, 0).1 == first
    and first <= last
    and bytes.size == 8 * (last - first + starts.size)
    and are_named(bytes, entries)
    and every number in 0..starts.size {
      (start, end) = extent(starts, last, number + 1)
      is_routine(code, start, end, false)
        and is_handler_at(bytes, header_offset(starts, number), code, start, end)
    }
}

spec fn are_named(bytes: [u8], entries: [Entry]) -> Bool {
  every number, entry in entries {
    names(bytes, header_offset(starts_of(entries), number), entry.key)
  }
}

// Decodes the program or one handler, which is all of the bytes from start on.
fn decode_routine(bytes: [u8], section: Section, start: Size) -> List<Instruction> {
  require start <= bytes.size

  claim succeeds == is_code(bytes, start, bytes.size, section is :program)
  claim if succeeds {
    is_routine(result, 0, result.size, section is :program)
      and start + 8 * result.size == bytes.size
      and every at in 0..result.size { spells(bytes, start + 8 * at, result[at]) }
  }

  count = (bytes.size - start) / instruction_size
  end = start + count * instruction_size
  if end < bytes.size { refuse(section, end, :truncated) }

  var routine = List<Instruction>()
  for index in 0..count {
    invariant routine.size == index
    invariant every at in 0..index {
      spells(bytes, start + 8 * at, routine[at])
        and (not routine[at].is_jump() or 0 <= at + routine[at].immediate < count)
        and routine[at].opcode != if section is :program { :resume } else { :halt }
    }

    offset = start + index * instruction_size
    instruction = decode(bytes[offset..offset + instruction_size])
      else refuse(section, offset, :bad_instruction)

    if instruction.is_jump() and not (0 <= index + instruction.immediate < count) {
      refuse(section, offset, :bad_jump)
    }

    if (section, instruction.opcode) is (:program, :resume) | (:handlers | :trial, :halt) {
      refuse(section, offset, :misplaced_ending)
    }

    routine.push(instruction)
  }

  if routine.is_empty() or routine[count - 1].can_continue() { refuse(section, end, :no_ending) }
  routine
}

fn refuse(section: Section, offset: Size, problem: Problem) -> never {
  fail LoadError { section, offset, problem }
}
