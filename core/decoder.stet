// Decodes the program and each set of handlers, and refuses the first mistake in their bytes.

part of image

// Decodes a set of handlers onto the end of the code. Returns where each one starts, in the order
// of their bytes.
fn decode_handlers(
  bytes: [u8],
  section: Section,
  edit code: List<Instruction>,
) -> Map<Pattern, Size> {
  require section is not :program

  spec first = old code.size

  claim succeeds == are_handlers(bytes, 0, [])
  claim if succeeds {
    code.size >= first
      and code[..first] == old code
      and is_set(bytes, code, result.entry_list(), first, code.size)
  }

  var entries = Map<Pattern, Size>(), offset: Size = 0
  spec var headers = List<Int>()
  while offset < bytes.size {
    // The bytes so far are a whole set, and all of them are valid if the rest are.
    invariant code.size >= first and code[..first] == old code and offset <= bytes.size
    invariant is_set(bytes[..offset], code, entries.entry_list(), first, code.size)
    invariant are_headers_of(entries.entry_list(), headers)
    invariant are_handlers(bytes, offset, headers) == are_handlers(bytes, 0, [])

    header = bytes.slice(offset, offset + header_size) else refuse(section, offset, :truncated)
    pattern = decode_pattern(header) else refuse(section, offset, :bad_header)
    if entries.has(pattern) { refuse(section, offset, :duplicate_handler) }

    start = offset + header_size
    end = start + Int(header.load_le32(4)) * instruction_size
    if end > bytes.size { refuse(section, offset, :truncated) }

    entries[pattern] = code.size
    code.append(decode_routine(bytes[..end], section, start))
    spec headers = headers + [offset]
    offset = end
  }

  entries
}

// Decodes the program or one handler, which is all of the bytes from start on.
fn decode_routine(bytes: [u8], section: Section, start: Size) -> List<Instruction> {
  require start <= bytes.size

  claim succeeds == is_code(bytes, start, bytes.size, section is :program)
  claim if succeeds {
    is_routine(result, 0, result.size, section is :program)
      and start + 8 * result.size == bytes.size
      and every at in 0..result.size { spells(bytes, start + 8 * at, result[at]) }
  }

  count = (bytes.size - start) / instruction_size
  end = start + count * instruction_size
  if end < bytes.size { refuse(section, end, :truncated) }

  var routine = List<Instruction>()
  for index in 0..count {
    invariant routine.size == index
    invariant every at in 0..index {
      spells(bytes, start + 8 * at, routine[at])
        and (not routine[at].is_jump() or 0 <= at + routine[at].immediate < count)
        and routine[at].opcode != if section is :program { :resume } else { :halt }
    }

    offset = start + index * instruction_size
    instruction = decode(bytes[offset..offset + instruction_size])
      else refuse(section, offset, :bad_instruction)

    if instruction.is_jump() and not (0 <= index + instruction.immediate < count) {
      refuse(section, offset, :bad_jump)
    }

    if (section, instruction.opcode) is (:program, :resume) | (:handlers | :trial, :halt) {
      refuse(section, offset, :misplaced_ending)
    }

    routine.push(instruction)
  }

  if routine.is_empty() or routine[count - 1].can_continue() { refuse(section, end, :no_ending) }
  routine
}

fn refuse(section: Section, offset: Size, problem: Problem) -> never {
  fail LoadError { section, offset, problem }
}
