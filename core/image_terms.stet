// The terms in which the loader's claims are written. None of this runs.
//
// `joined` is the shared set's bytes and then the trial set's, which start at `trial_offset`.

part of image

// Where a routine starts and ends in the code. The program is routine 0, and handler n is n + 1.
pub spec fn extent(handler_starts: [Size], size: Int, number: Int) -> (Int, Int) {
  (
    Int(handler_starts.get(number - 1) else 0),
    if handler_starts.get(number) is some(end) { end } else { size },
  )
}

// Control can't leave this part of the code, except by an ending that suits it.
pub spec fn is_routine(code: [Instruction], start: Int, end: Int, is_program: Bool) -> Bool {
  0 <= start < end <= code.size and not code[end - 1].can_continue() and every at in start..end {
    (not code[at].is_jump() or start <= at + code[at].immediate < end)
      and code[at].opcode != if is_program { :resume } else { :halt }
  }
}

pub spec fn Image.program_size(self) -> Int { extent(@handler_starts, @code.size, 0).1 }

// Whether the instruction is in the program, or else in one of the handlers.
pub spec fn Image.has(self, at: Int, is_program: Bool) -> Bool {
  0 <= at < @code.size and (at < @program_size()) == is_program
}

// Where a handler's header is in the bytes. It follows the earlier handlers and their headers.
spec fn header_offset(starts: [Size], number: Int) -> Int {
  require 0 <= number < starts.size

  8 * (starts[number] - starts[0] + number)
}

// Whether the bytes at this offset are a header and then these instructions.
spec fn is_handler_at(bytes: [u8], offset: Int, code: [Instruction], start: Int, end: Int) -> Bool {
  0 <= start <= end <= code.size
    and 0 <= offset <= bytes.size - 8 * (1 + end - start)
    and little_endian(bytes[offset + 4..offset + 8]) == end - start
    and every at in start..end { spells(bytes, offset + 8 * (1 + at - start), code[at]) }
}

// How well the header at this offset suits a pair, from 3 for an exact entry down to 0 for two
// wildcards. It's -1 if the header isn't for that pair at all.
spec fn rank(bytes: [u8], offset: Int, pair: Pair) -> Int {
  if not (0 <= offset <= bytes.size - 8) or bytes[offset] != Int(pair.operation) { return -1 }
  (left, right) = (bytes[offset + 1], bytes[offset + 2])
  if left == pair.left and right == pair.right { return 3 }
  if left == pair.left and right == 255 { return 2 }
  if left == 255 and right == pair.right { return 1 }
  if left == 255 and right == 255 { 0 } else { -1 }
}

// Whether no other header suits the pair better, and no trial one suits it as well. The bytes are
// both sets, joined.
spec fn suits_best(
  bytes: [u8],
  trial_offset: Int,
  starts: [Size],
  number: Int,
  pair: Pair,
) -> Bool {
  require 0 <= number < starts.size

  offset = header_offset(starts, number)
  best = rank(bytes, offset, pair)
  best >= 0 and every other in 0..starts.size {
    rival = header_offset(starts, other)
    rank(bytes, rival, pair) <= if offset < trial_offset <= rival { best - 1 } else { best }
  }
}

// Whether this is the right handler for a pair.
spec fn is_choice(
  joined: [u8],
  trial_offset: Int,
  starts: [Size],
  pair: Pair,
  chosen: Size?,
) -> Bool {
  // A pair has no handler exactly when no header is for it.
  is_unserved = every number in 0..starts.size {
    rank(joined, header_offset(starts, number), pair) < 0
  }

  // Otherwise it has the handler whose header suits it best.
  has_the_best = every number in 0..starts.size {
    if suits_best(joined, trial_offset, starts, number, pair) { chosen == starts[number] }
  }

  // And it never has any other handler.
  has_no_other = if chosen is some(start) {
    any number in 0..starts.size {
      starts[number] == start and suits_best(joined, trial_offset, starts, number, pair)
    }
  } else {
    true
  }

  (chosen is none) == is_unserved and has_the_best and has_no_other
}

// Whether the code is just what the bytes spell, with nothing left over.
spec fn Image.is_spelled_by(self, program: [u8], joined: [u8]) -> Bool {
  (starts, size) = (@handler_starts, @program_size())
  program.size == 8 * size
    and (every at in 0..size { spells(program, 8 * at, @code[at]) })
    and joined.size == 8 * (@code.size - size + starts.size)
    and every number in 0..starts.size {
      (start, end) = extent(starts, @code.size, number + 1)
      is_handler_at(joined, header_offset(starts, number), @code, start, end)
    }
}

spec fn Image.gives_best_handlers(self, joined: [u8], trial_offset: Int) -> Bool {
  every pair: Pair {
    is_choice(joined, trial_offset, @handler_starts, pair, @table.select(pair))
  }
}

// Whether an exact entry never loses to a wildcard, whichever set each is in.
spec fn Image.prefers_exact_entries(self, joined: [u8]) -> Bool {
  starts = @handler_starts
  every pair: Pair {
    every exact in 0..starts.size {
      if rank(joined, header_offset(starts, exact), pair) == 3 {
        any number in 0..starts.size {
          @table.select(pair) == starts[number]
            and rank(joined, header_offset(starts, number), pair) == 3
        }
      }
    }
  }
}

type Entry = MapEntry<Pattern, Size>

spec fn starts_of(entries: [Entry]) -> [Size] { entries.map(entry => entry.value) }

// Whether the bytes are just these entries' handlers, which fill the code from first to last.
spec fn is_set(bytes: [u8], code: [Instruction], entries: [Entry], first: Int, last: Int) -> Bool {
  starts = starts_of(entries)
  extent(starts, last, 0).1 == first
    and first <= last
    and bytes.size == 8 * (last - first + starts.size)
    and are_named(bytes, entries)
    and every number in 0..starts.size {
      (start, end) = extent(starts, last, number + 1)
      is_routine(code, start, end, false)
        and is_handler_at(bytes, header_offset(starts, number), code, start, end)
    }
}

// Whether each entry's pattern is the one in its header.
spec fn are_named(bytes: [u8], entries: [Entry]) -> Bool {
  every number, entry in entries {
    names(bytes, header_offset(starts_of(entries), number), entry.key)
  }
}

// Whether these are the offsets of the entries' headers.
spec fn are_headers_of(entries: [Entry], offsets: [Int]) -> Bool {
  offsets.size == entries.size and every number in 0..entries.size {
    offsets[number] == header_offset(starts_of(entries), number)
  }
}
