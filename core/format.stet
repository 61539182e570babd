// Which bytes are valid, in README.md's own numbers. This is only for proofs, and it shares nothing
// with the loader.

pub spec fn is_valid(program: [u8], handlers: [u8], trial: [u8]) -> Bool {
  is_code(program, 0, program.size, true)
    and are_handlers(handlers, 0, [])
    and are_handlers(trial, 0, [])
}

// Whether the bytes from start to end are the program, or else one handler's instructions.
pub spec fn is_code(bytes: [u8], start: Int, end: Int, is_program: Bool) -> Bool {
  count = (end - start) / 8
  0 <= start < end <= bytes.size
    and end == start + 8 * count
    and bytes[end - 8] is 27 | 30 | 31 | 32  // It ends with a jump, halt, abort or resume.
    and every index in 0..count { is_instruction(bytes, start, index, count, is_program) }
}

pub spec fn is_instruction(
  bytes: [u8],
  start: Int,
  index: Int,
  count: Int,
  is_program: Bool,
) -> Bool {
  offset = start + 8 * index
  if not (0 <= offset <= bytes.size - 8) { return false }

  opcode = bytes[offset]
  immediate = i32.wrap(little_endian(bytes[offset + 4..offset + 8]))
  opcode <= 32
    and bytes[offset + 1] <= 15
    and bytes[offset + 2] <= 15
    and bytes[offset + 3] <= 15
    and (opcode is not 27..=29 or 0 <= index + immediate < count)  // A jump stays inside.
    and opcode != if is_program { 32 } else { 30 }  // A program halts, and a handler resumes.
}

// Whether the rest of the bytes are handlers, given the offsets of the earlier headers.
pub spec fn are_handlers(bytes: [u8], offset: Int, earlier: [Int]) -> Bool {
  decreases max(0, bytes.size - offset)

  if not (0 <= offset <= bytes.size - 8) { return offset == bytes.size }

  end = offset + 8 + 8 * little_endian(bytes[offset + 4..offset + 8])
  is_entry(bytes[offset..offset + 3])
    and (every other in earlier { not is_same_entry(bytes, other, offset) })
    and is_code(bytes, offset + 8, end, false)
    and are_handlers(bytes, end, earlier + [offset])
}

// Whether a header starts with an opcode that checks tags, and then two tags or wildcards.
pub spec fn is_entry(header: [u8]) -> Bool {
  header.size >= 3 and header[0] <= 7 and header[1] is 0..=15 | 255 and header[2] is 0..=15 | 255
}

pub spec fn is_same_entry(bytes: [u8], first: Int, second: Int) -> Bool {
  bytes.get(first) == bytes.get(second)
    and bytes.get(first + 1) == bytes.get(second + 1)
    and bytes.get(first + 2) == bytes.get(second + 2)
}
