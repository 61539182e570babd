// The terms in which the loader's claims are written. None of this runs.

part of image

// Where a routine starts and ends in the code. The program is routine 0, and handler n is n + 1.
pub spec fn extent(handler_starts: [Size], size: Int, number: Int) -> (Int, Int) {
  (
    Int(handler_starts.get(number - 1) else 0),
    if handler_starts.get(number) is some(end) { end } else { size },
  )
}

// Control can't leave this part of the code, except by an ending that suits it.
pub spec fn is_routine(code: [Instruction], start: Int, end: Int, is_program: Bool) -> Bool {
  0 <= start < end <= code.size and not code[end - 1].can_continue() and every at in start..end {
    (not code[at].is_jump() or start <= at + code[at].immediate < end)
      and code[at].opcode != if is_program { :resume } else { :halt }
  }
}

pub spec fn Image.program_size(self) -> Int { extent(@handler_starts, @code.size, 0).1 }

// Whether the instruction is in the program, or else in one of the handlers.
pub spec fn Image.has(self, at: Int, is_program: Bool) -> Bool {
  0 <= at < @code.size and (at < @program_size()) == is_program
}

// Where a handler's header is in the bytes. It follows the earlier handlers and their headers.
spec fn header_offset(starts: [Size], number: Int) -> Int {
  require 0 <= number < starts.size

  8 * (starts[number] - starts[0] + number)
}

// Whether the bytes at this offset are a header and then these instructions.
spec fn is_handler_at(bytes: [u8], offset: Int, code: [Instruction], start: Int, end: Int) -> Bool {
  0 <= start <= end <= code.size
    and 0 <= offset <= bytes.size - 8 * (1 + end - start)
    and little_endian(bytes[offset + 4..offset + 8]) == end - start
    and every at in start..end { spells(bytes, offset + 8 * (1 + at - start), code[at]) }
}

// How well the header at this offset suits a pair, from 3 for an exact entry down to 0 for two
// wildcards. It's -1 if the header isn't for that pair at all.
spec fn rank(bytes: [u8], offset: Int, pair: Pair) -> Int {
  if not (0 <= offset <= bytes.size - 8) or bytes[offset] != Int(pair.operation) { return -1 }
  (left, right) = (bytes[offset + 1], bytes[offset + 2])
  if left == pair.left and right == pair.right { return 3 }
  if left == pair.left and right == 255 { return 2 }
  if left == 255 and right == pair.right { return 1 }
  if left == 255 and right == 255 { 0 } else { -1 }
}

// Whether no other header suits the pair better, and no trial one suits it as well. The bytes are
// both sets, joined.
spec fn suits_best(
  bytes: [u8],
  trial_offset: Int,
  starts: [Size],
  number: Int,
  pair: Pair,
) -> Bool {
  require 0 <= number < starts.size

  offset = header_offset(starts, number)
  best = rank(bytes, offset, pair)
  best >= 0 and every other in 0..starts.size {
    rival = header_offset(starts, other)
    rank(bytes, rival, pair) <= if offset < trial_offset <= rival { best - 1 } else { best }
  }
}

// What Image.new claims of one pair's handler.
spec fn is_choice(
  joined: [u8],
  trial_offset: Int,
  starts: [Size],
  pair: Pair,
  chosen: Size?,
) -> Bool {
  (if chosen is some(start) {
    any number in 0..starts.size {
      starts[number] == start and suits_best(joined, trial_offset, starts, number, pair)
    }
  })
    and (chosen is none)
      == (every number in 0..starts.size { rank(joined, header_offset(starts, number), pair) < 0 })
    and every number in 0..starts.size {
      if suits_best(joined, trial_offset, starts, number, pair) { chosen == starts[number] }
    }
}

type Entry = MapEntry<Pattern, Size>

spec fn starts_of(entries: [Entry]) -> [Size] { entries.map(entry => entry.value) }

// Whether the bytes are just these entries' handlers, which fill the code from first to last.
spec fn is_set(bytes: [u8], code: [Instruction], entries: [Entry], first: Int, last: Int) -> Bool {
  starts = starts_of(entries)
  extent(starts, last, 0).1 == first
    and first <= last
    and bytes.size == 8 * (last - first + starts.size)
    and are_named(bytes, entries)
    and every number in 0..starts.size {
      (start, end) = extent(starts, last, number + 1)
      is_routine(code, start, end, false)
        and is_handler_at(bytes, header_offset(starts, number), code, start, end)
    }
}

spec fn are_named(bytes: [u8], entries: [Entry]) -> Bool {
  every number, entry in entries {
    names(bytes, header_offset(starts_of(entries), number), entry.key)
  }
}
