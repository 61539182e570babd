// Follows the values in one routine, which is the program or a handler. An operand that's known to
// be a constant or a copy is read from its origin, and an instruction whose result is then never
// read needn't run. No caller can tell, since a report doesn't show registers.
import ../core/instruction { Instruction, Opcode, Register, register_count }
import ../core/packed { with_tag }
import ./slots { Constants, Slot, zero_slot }

// One bit for each register.
pub type RegisterSet = u16

// For each register, a slot that has its value.
type Origins = [Slot; register_count]

// What's known at an instruction that has to run.
pub data Facts { origins: Origins, live_after: RegisterSet }

// The routine's registers start at the slot `base`, and all but the first `inputs` start as 0.
// Returns each instruction's facts, or none if it needn't run, and the registers that are read
// before they're written.
pub fn analyze(
  routine: [Instruction],
  base: Slot,
  inputs: Size,
  edit constants: Constants,
) -> (List<Facts?>, RegisterSet) {
  origins = find_origins(routine, base, inputs, edit constants)

  var predecessors = List.filled(routine.size, List<Size>())
  for at, instruction in routine {
    each_successor(instruction, at, next => predecessors[next].push(at))
  }

  var facts = List<Facts?>.filled(routine.size, none)
  var live_before = List<RegisterSet>.filled(routine.size, 0)
  var pending = List<Size>.filled_by(routine.size, at => at)
  while pending.pop() is some(at) {
    instruction = routine[at]
    known = origins[at] else continue

    var live: RegisterSet = 0
    each_successor(instruction, at, next => { live |= live_before[next] })
    if has_effect(instruction) or live & only(instruction.a) != 0 {
      facts[at] = Facts { origins: known, live_after: live }
      live = (live & ~registers_written(instruction)) | registers_read(instruction, known)
    }

    if replace(edit live_before[at], live) != live { pending.extend(predecessors[at]) }
  }

  (facts, live_before[0])
}

// Returns the origins before each instruction, or none if it can't be reached.
fn find_origins(
  routine: [Instruction],
  base: Slot,
  inputs: Size,
  edit constants: Constants,
) -> List<Origins?> {
  var at_start = [zero_slot; register_count]
  for register in 0..inputs { at_start[register] = base + u8(register) }

  var origins = List<Origins?>.filled(routine.size, none)
  var pending: List<(Size, Origins)> = [(0, at_start)]
  while pending.pop() is some((at, arriving)) {
    var merged = origins[at] else arriving
    for register, edit origin in merged {
      if origin != arriving[register] { origin = base + u8(register) }
    }

    if origins[at] == merged { continue }
    origins[at] = merged
    follow(routine[at], base, edit merged, edit constants)
    each_successor(routine[at], at, next => pending.push((next, merged)))
  }

  origins
}

fn follow(instruction: Instruction, base: Slot, edit origins: Origins, edit constants: Constants) {
  if not may_write(instruction.opcode) { return }

  Instruction { opcode, a, b, immediate, .. } = instruction
  origin = match opcode {
    :constant => constants.place(with_tag(b, immediate)) else (base + a)
    :move => origins[b]
    else => base + a
  }

  // Any copies of the old value are now on their own.
  for register, edit other in origins {
    if other == base + a { other = base + u8(register) }
  }

  origins[a] = origin
}

inline fn each_successor(instruction: Instruction, at: Size, visit: fn(Size)) {
  if instruction.is_jump() { visit(at + instruction.immediate) }
  if instruction.can_continue() { visit(at + 1) }
}

// Whether it may change register a. A field store does, if it goes to a handler.
pub fn may_write(opcode: Opcode) -> Bool { opcode.operands is :a_b | :a_b_c | :a_b_tag | :a_word }

// Whether it may do more than change register a, as by faulting or going to a handler.
pub fn has_effect(instruction: Instruction) -> Bool {
  not may_write(instruction.opcode)
    or instruction.operation() is not none
    or instruction.opcode is :raw_divide | :new_record
}

pub fn registers_written(instruction: Instruction) -> RegisterSet {
  if may_write(instruction.opcode) { only(instruction.a) } else { 0 }
}

fn registers_read(instruction: Instruction, origins: Origins) -> RegisterSet {
  a = register_in(origins[instruction.a])
  b = register_in(origins[instruction.b])
  c = register_in(origins[instruction.c])
  match instruction.opcode.operands {
    :nothing | :a_word | :offset => 0
    :a | :a_offset => a
    :a_b | :a_b_tag => b
    :a_b_c => if instruction.opcode is :set_field { a | b | c } else { b | c }
  }
}

fn register_in(slot: Slot) -> RegisterSet {
  if slot < zero_slot { only(slot % register_count) } else { 0 }
}

pub fn only(register: Register) -> RegisterSet { u16(1) << register }
