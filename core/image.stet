// Checks program and handler bytes, and decodes them for the machine.
//
// A program is a series of instructions. The handler bytes are any number of handlers, one after
// another, each of which is a header and then its instructions:
//
//   byte 0       the opcode that it handles, from 0 to 7
//   bytes 1-2    the tags of the left and right operands, or 255 for any tag
//   byte 3       ignored
//   bytes 4-7    the number of instructions, lowest byte first
import ./instruction { Instruction, Operation, decode, instruction_size }
import ./table { HandlerTable, Pattern }
import ./word { Tag }

must not panic

const header_size = 8
const wildcard: u8 = 255

pub type Section = program | handlers

pub table Problem   | description: Str {
  truncated         | "the bytes end too soon"
  bad_instruction   | "unknown opcode, register or tag"
  bad_header        | "unknown operation or tag"
  duplicate_handler | "an earlier handler is for the same operation and tags"
  bad_jump          | "the jump leaves its program or handler"
  no_ending         | "the code could run past its end"
  misplaced_ending  | "only a program may halt, and only a handler may resume"
}

// The offset counts bytes from the start of the section.
pub data LoadError { section: Section, offset: Size, problem: Problem }

LoadError is Shown {
  fn text(self) -> Text {
    "byte {@offset} of the {@section.name}: {@problem.description}"
  }
}

// An instruction's place. Handlers are counted from 0 in the order of their bytes, and the
// instructions of each from 0. The handler is none for the program itself.
pub data Location { handler: Int?, instruction: Int }

Location is Shown {
  fn text(self) -> Text {
    routine = if @handler is some(number) { "handler {number}" } else { "the program" }
    "instruction {@instruction} of {routine}"
  }
}

// The code has the program, and then each handler.
pub type Image {
  pub readonly code: List<Instruction>,
  pub readonly table: HandlerTable,
  pub readonly handler_starts: List<Size>,
}

pub fn Image.new(program: [u8], handlers: [u8]) -> Image fails LoadError {
  var code = decode_routine(program, :program, 0), entries = Map<Pattern, Size>()
  var offset: Size = 0
  while offset < handlers.size {
    header = handlers.slice(offset, offset + header_size) else refuse(:handlers, offset, :truncated)
    pattern = decode_pattern(header) else refuse(:handlers, offset, :bad_header)
    if entries.has(pattern) { refuse(:handlers, offset, :duplicate_handler) }

    start = offset + header_size
    end = start + Int(header.load_le32(4)) * instruction_size
    if end > handlers.size { refuse(:handlers, offset, :truncated) }

    entries[pattern] = code.size
    code.append(decode_routine(handlers[..end], :handlers, start))
    offset = end
  }

  Image { code, table: HandlerTable.new(entries), handler_starts: entries.values() }
}

pub fn Image.location(self, at: Size) -> Location {
  started = @handler_starts.partition_point(start => start <= at)
  if started == 0 { return Location { handler: none, instruction: at } }
  Location { handler: started - 1, instruction: at - @handler_starts[started - 1] }
}

// Decodes the program or one handler, which is all of the bytes from start on.
fn decode_routine(bytes: [u8], section: Section, start: Size) -> List<Instruction> {
  require start <= bytes.size

  count = (bytes.size - start) / instruction_size
  end = start + count * instruction_size
  if end < bytes.size { refuse(section, end, :truncated) }

  var routine = List<Instruction>()
  for index in 0..count {
    offset = start + index * instruction_size
    instruction = decode(bytes[offset..offset + instruction_size])
      else refuse(section, offset, :bad_instruction)

    if instruction.is_jump() and not (0 <= index + instruction.immediate < count) {
      refuse(section, offset, :bad_jump)
    }

    if (section, instruction.opcode) is (:program, :resume) | (:handlers, :halt) {
      refuse(section, offset, :misplaced_ending)
    }

    routine.push(instruction)
  }

  if routine.is_empty() or routine[count - 1].can_continue() { refuse(section, end, :no_ending) }
  routine
}

pub fn write_header(pattern: Pattern, count: u32, edit bytes: List<u8>) {
  Pattern { operation, left, right } = pattern
  bytes.extend([u8(Int(operation)), left else wildcard, right else wildcard, 0])
  bytes.put_le32(count)
}

fn decode_pattern(header: [u8]) -> Pattern? {
  require header.size == header_size

  Pattern {
    operation: try Operation.all.get(header[0]),
    left: if header[1] == wildcard { none } else { try Tag.of(header[1]) },
    right: if header[2] == wildcard { none } else { try Tag.of(header[2]) },
  }
}

fn refuse(section: Section, offset: Size, problem: Problem) -> never {
  fail LoadError { section, offset, problem }
}
