// Laws about several calls. This file is only here for its proofs, and users can't import it.
import ./core/frames { Frame, Frames }
import ./core/instruction { Instruction, register_count }
import ./core/word { Word }

// All that a handler, or one that's nested in it, can do to the frames.
pub type Step = run(Frame) | enter(Instruction, Size) | resume(Word)

// However handlers nest after an instruction is interrupted, the answer of its own handler goes to
// its destination. The code resumes after it, and no other register or outer frame has changed.
// This returns that answer, or none if the steps end before it's given.
pub fn interrupt(
  edit frames: Frames,
  instruction: Instruction,
  start: Size,
  steps: [Step],
) -> Word? {
  spec depth = (old frames).depth()
  spec caller = (old frames).running()

  claim if result is some(answer) {
    frames.depth() == depth
      and frames.running().at == caller.at + 1
      and every register in 0..register_count {
        frames.running().registers[register]
          == if register == instruction.a { answer } else { caller.registers[register] }
      }
  }

  claim every outer in 0..depth { frames.stack[outer] == (old frames).stack[outer] }

  var unanswered = 1
  frames.enter(instruction, start)
  for step in steps {
    invariant unanswered >= 1 and frames.depth() == depth + unanswered
    invariant frames.stack[depth] == Frame { ..caller, destination: instruction.a }

    match step {
      :run(changed) => {
        edit frame = frames.running()
        frame = changed
      }
      :enter(inner, inner_start) => {
        frames.enter(inner, inner_start)
        unanswered += 1
      }
      :resume(answer) => {
        frames.resume(answer)
        unanswered -= 1
        if unanswered == 0 { return answer }
      }
    }
  }

  none
}
