// The instruction set, and how it's written in bytes. Each instruction takes eight:
//
//   byte 0       the opcode, which is its position in the table below
//   bytes 1-3    the fields a, b and c, each a register or a tag, and so from 0 to 15
//   bytes 4-7    a signed immediate, lowest byte first
//
// A field that an opcode has no use for is ignored.

must not panic

pub const instruction_size = 8
pub const register_count = 16

pub type Register = u8 where it < register_count

// Which fields an instruction uses. An offset is the immediate, in instructions from the jump
// itself. A word has its tag in b and its payload in the immediate.
pub type Operands = nothing | a | a_b | a_b_c | a_b_tag | a_word | offset | a_offset

// Add new opcodes at the end, or existing programs will change their meaning.
pub table Opcode    | operands: Operands {
  add               | :a_b_c
  subtract          | :a_b_c
  multiply          | :a_b_c
  divide            | :a_b_c
  less              | :a_b_c
  equal             | :a_b_c
  get_field         | :a_b_c
  set_field         | :a_b_c
  raw_add           | :a_b_c
  raw_subtract      | :a_b_c
  raw_multiply      | :a_b_c
  raw_multiply_high | :a_b_c
  raw_divide        | :a_b_c
  raw_and           | :a_b_c
  raw_or            | :a_b_c
  raw_xor           | :a_b_c
  raw_shift_left    | :a_b_c
  raw_shift_right   | :a_b_c
  raw_less          | :a_b_c
  raw_below         | :a_b_c
  raw_equal         | :a_b_c
  constant          | :a_word
  move              | :a_b
  tag_of            | :a_b
  retag             | :a_b_tag
  new_record        | :a_b
  output            | :a
  jump              | :offset
  jump_if           | :a_offset
  jump_unless       | :a_offset
  halt              | :nothing
  abort             | :a
  resume            | :a
}

// The instructions that check tags, and so may go to a handler. They're the first eight opcodes.
pub type Operation = add | subtract | multiply | divide | less | equal | get_field | set_field

pub data Instruction {
  opcode: Opcode,
  a: Register = 0,
  b: Register = 0,
  c: Register = 0,
  immediate: i32 = 0,
}

// Returns none if the instruction checks no tags.
pub fn Instruction.operation(self) -> Operation? {
  claim never panics
  claim terminates

  Operation.all.get(Int(@opcode))
}

pub fn Instruction.is_jump(self) -> Bool { @opcode is :jump | :jump_if | :jump_unless }

// Whether the instruction after this one may be the next to run.
pub fn Instruction.can_continue(self) -> Bool { @opcode is not (:jump | :halt | :abort | :resume) }

pub fn Instruction.write(self, edit bytes: List<u8>) {
  bytes.extend([u8(Int(@opcode)), @a, @b, @c])
  bytes.put_le32(u32.wrap(@immediate))
}

// Whether the eight bytes at this offset are the instruction.
pub spec fn spells(bytes: [u8], offset: Int, instruction: Instruction) -> Bool {
  0 <= offset <= bytes.size - 8
    and bytes[offset] == Int(instruction.opcode)
    and bytes[offset + 1] == instruction.a
    and bytes[offset + 2] == instruction.b
    and bytes[offset + 3] == instruction.c
    and little_endian(bytes[offset + 4..offset + 8]) == u32.wrap(instruction.immediate)
}

// Returns none if the opcode is unknown, or a field is out of range.
pub fn decode(bytes: [u8]) -> Instruction? {
  require bytes.size == instruction_size

  claim (result is not none)
    == (bytes[0] <= 32 and bytes[1] <= 15 and bytes[2] <= 15 and bytes[3] <= 15)
  claim if result is some(instruction) { spells(bytes, 0, instruction) }

  Instruction {
    opcode: try Opcode.all.get(bytes[0]),
    a: try Register.of(bytes[1]),
    b: try Register.of(bytes[2]),
    c: try Register.of(bytes[3]),
    immediate: i32.wrap(bytes.load_le32(4)),
  }
}
