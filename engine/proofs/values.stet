// Where a routine's registers are in the engine's slots, and why the analysis keeps that true. This
// is only for proofs.
import ../../core/execute { Registers }
import ../../core/instruction { Instruction, Register, register_count }
import ../../core/model { Routine, unchecked_answer }
import ../../core/packed { pack }
import ../../core/word { Word }
import ../flow { Flow, RegisterSet, has, leads_to, may_write, passes_on }
import ../layout { is_placed }
import ../slots { Base, Slot, Slots, program_base, zero_slot }

pub spec fn base_at(flow: Flow, at: Int) -> Base {
  if 0 <= at < flow.places.size { flow.places[at].base } else { program_base }
}

// Whether each of a routine's registers has the value of its origin.
pub spec fn has_origins(flow: Flow, routine: Routine) -> Bool {
  opaque

  claim not result or 0 <= routine.at < flow.origins.size and flow.origins[routine.at] is not none

  if not (0 <= routine.at < flow.origins.size) { return false }
  origins = flow.origins[routine.at] else return false
  every register in 0..register_count {
    is_origin(
      flow,
      base_at(flow, routine.at),
      routine.registers,
      origins[register],
      routine.registers[register],
    )
  }
}

spec fn is_origin(flow: Flow, base: Base, registers: Registers, slot: Slot, value: Word) -> Bool {
  if slot >= zero_slot { return flow.constants.holds(slot, pack(value)) }
  base <= slot < base + register_count and registers[slot - base] == value
}

pub spec fn are_in_slots(registers: Registers, set: RegisterSet, slots: Slots, base: Base) -> Bool {
  every register in 0..register_count {
    not has(set, u8(register)) or slots[base + register] == pack(registers[register])
  }
}

// Whether the running routine's live registers are in their slots, or else are zeros that have yet
// to be written there.
pub spec fn is_loaded(flow: Flow, routine: Routine, uncleared: RegisterSet, slots: Slots) -> Bool {
  0 <= routine.at < flow.live.size
    and has_origins(flow, routine)
    and every register in 0..register_count {
      value = routine.registers[register]
      if has(uncleared, u8(register)) {
        value == Word.small(0)
      } else {
        not has(flow.live[routine.at], u8(register))
          or slots[base_at(flow, routine.at) + register] == pack(value)
      }
    }
}

// Whether the slots have all that a routine will need after its current instruction's result.
pub spec fn is_kept(flow: Flow, routine: Routine, slots: Slots) -> Bool {
  flow.has_shape()
    and 0 <= routine.at < flow.code.size
    and are_in_slots(routine.registers, flow.kept(routine.at), slots, base_at(flow, routine.at))
}

pub proof fn keeps_what_is_loaded(flow: Flow, routine: Routine, slots: Slots) {
  require flow.is_sound() and is_loaded(flow, routine, 0, slots)
  claim is_kept(flow, routine, slots)
}

// An operand's origin has its value.
pub proof fn reads_its_origin(flow: Flow, routine: Routine, slots: Slots, register: Register) {
  require flow.is_sound() and flow.constants.are_in(slots) and is_loaded(flow, routine, 0, slots)
  require flow.runs(routine.at) and reads(flow.code[routine.at], register)
  claim flow.origins[routine.at] is some(origins)
    and slots[origins[register]] == pack(routine.registers[register])

  prove flow.live[routine.at] == flow.needs(routine.at)

  if flow.origins[routine.at] is some(origins) and origins[register] < zero_slot {
    prove has(flow.live[routine.at], origins[register] % register_count)
  }
}

pub spec fn reads(instruction: Instruction, register: Register) -> Bool {
  Instruction { opcode, a, b, c, .. } = instruction
  match opcode.operands {
    :nothing | :a_word | :offset => false
    :a | :a_offset => register == a
    :a_b | :a_b_tag => register == b
    :a_b_c => register == b or register == c or register == a and opcode is :set_field
  }
}

// After an instruction's result, its routine is loaded for the next one. The result only has to be
// in its slot if it's live.
pub proof fn loads_a_result(flow: Flow, routine: Routine, answer: Word, slots: Slots) {
  require flow.is_sound() and has_origins(flow, routine) and is_kept(flow, routine, slots)

  spec instruction = flow.code[routine.at]
  spec (left, right) = (routine.registers[instruction.b], routine.registers[instruction.c])

  require may_write(instruction.opcode)
  require instruction.opcode is not (:constant | :move)
    or answer == unchecked_answer(instruction, left, right)
  require not flow.runs(routine.at)
    or slots[base_at(flow, routine.at) + instruction.a] == pack(answer)

  claim is_loaded(flow, routine.finish(instruction.a, answer), 0, slots)
  claim base_at(flow, routine.at + 1) == base_at(flow, routine.at)

  prove is_placed(flow.code, flow.places, routine.at)
    and leads_to(instruction, routine.at, routine.at + 1)
  prove passes_on(flow.code, flow.places, flow.constants, flow.origins, routine.at)
  prove has_origins(flow, routine.finish(instruction.a, answer))
}

// So is one that goes on, or jumps, without a result.
pub proof fn loads_a_successor(flow: Flow, routine: Routine, next: Int, slots: Slots) {
  require flow.is_sound() and has_origins(flow, routine) and is_kept(flow, routine, slots)
  require not may_write(flow.code[routine.at].opcode)
    and leads_to(flow.code[routine.at], routine.at, next)
  claim is_loaded(flow, Routine { ..routine, at: next }, 0, slots)
  claim base_at(flow, next) == base_at(flow, routine.at)

  prove is_placed(flow.code, flow.places, routine.at)
  prove passes_on(flow.code, flow.places, flow.constants, flow.origins, routine.at)
}

// The program and each handler start with their origins.
pub proof fn starts_with_origins(flow: Flow, routine: Routine) {
  require flow.is_sound() and 0 <= routine.at < flow.code.size
  require routine.at == 0
    or flow.places[routine.at].starts_handler
      and every register in 3..register_count { routine.registers[register] == Word.small(0) }
  claim has_origins(flow, routine)
}
