// The register windows of the program, and of each handler that's in progress. A handler has
// registers of its own, so all that it can change in the code it interrupted is the destination.
import ./execute { Registers }
import ./instruction { Instruction, Register, register_count }
import ./word { Word }

must only panic explicitly

pub data Frame {
  registers: Registers,
  at: Size,  // The instruction that's about to run, or that's waiting for a handler.
  destination: Register = 0,  // While it's waiting, where the handler's result will go.
}

// The program's frame is the first, and the one that's running is the last.
pub type Frames { pub readonly stack: List<Frame> } where stack.size >= 1

pub fn Frames.new(registers: Registers) -> Frames { Frames { stack: [Frame { registers, at: 0 }] } }

// How many handlers are in progress.
pub fn Frames.depth(self) -> Size { @stack.size - 1 }

pub fn Frames.running(self) -> edit Frame { @stack[@stack.size - 1] }

// Suspends the running frame at an instruction, and starts a handler with that instruction's left
// operand in r0 and its right in r1. A field store's value goes in r2.
pub fn Frames.enter(edit self, instruction: Instruction, start: Size) {
  spec depth = old @depth()
  spec caller = old @running()

  claim @depth() == depth + 1 and @running().at == start
  claim @running().registers[0] == caller.registers[instruction.b]
  claim @running().registers[1] == caller.registers[instruction.c]
  claim @running().registers[2]
    == if instruction.opcode is :set_field {
      caller.registers[instruction.a]
    } else {
      Word.small(0)
    }

  claim every register in 3..register_count { @running().registers[register] == Word.small(0) }
  claim @stack[depth] == Frame { ..caller, destination: instruction.a }
  claim every outer in 0..depth { @stack[outer] == old @stack[outer] }

  edit frame = @running()
  frame.destination = instruction.a

  var registers = [Word.small(0); register_count]
  registers[0] = frame.registers[instruction.b]
  registers[1] = frame.registers[instruction.c]
  if instruction.opcode is :set_field { registers[2] = frame.registers[instruction.a] }
  @stack.push(Frame { registers, at: start })
}

// Ends the running handler, and finishes the instruction that it interrupted.
pub fn Frames.resume(edit self, answer: Word) {
  require @depth() > 0

  spec depth = old @depth() - 1
  spec caller = (old @stack)[depth]

  proved require @stack[@depth() - 1].at < 1 << 56
  claim never panics
  claim @depth() == depth and @running().at == caller.at + 1
  claim every register in 0..register_count {
    @running().registers[register]
      == if register == caller.destination { answer } else { caller.registers[register] }
  }

  claim every outer in 0..depth { @stack[outer] == old @stack[outer] }

  @stack.truncate(@stack.size - 1)
  edit frame = @running()
  frame.registers[frame.destination] = answer
  frame.at += 1
}
