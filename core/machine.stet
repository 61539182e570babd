// The plain machine, which engine/ has to agree with. It runs a loaded image, and dispatches to its
// handlers.
import ./execute { Cause, Memory, Outcome, Registers, WordCount, execute }
import ./frames { Frame, Frames }
import ./image { Image }
import ./instruction { Instruction, Operation }
import ./meter { Meter }
import ./table { Pair }

pub data Options {
  // What it costs to reach a handler, beyond the instruction's own cycle.
  dispatch_cycles: u16 = 3,

  // Set this for code that might never halt.
  max_cycles: Int = Int.max_value(),

  // These two keep runaway code from filling the host's memory. A handler in progress takes 32 to
  // 152 bytes, and a word up to 5.
  max_depth: Size = 1 << 20,
  max_words: WordCount = 1 << 27,
} where max_cycles >= 0

pub data Machine { options: Options, frames: Frames, memory: Memory, meter: Meter }

pub fn Machine.new(registers: Registers, options: Options) -> Machine {
  Machine {
    options,
    frames: Frames.new(registers),
    memory: Memory { max_words: options.max_words },
    meter: Meter.new(),
  }
}

// Returns none if the program halts. An instruction that faults changes nothing and takes no cycle.
pub fn Machine.run(edit self, image: Image) -> Cause? {
  require @meter.cycles <= @options.max_cycles

  claim terminates
  claim @meter.cycles <= old @options.max_cycles

  loop {
    invariant @options == old @options and @meter.cycles <= @options.max_cycles
    decreases @options.max_cycles - @meter.cycles

    stop =
      run_frame(image.code, edit @frames.running(), edit @memory, edit @meter, @options.max_cycles)
    instruction = image.code[@frames.running().at]
    match stop {
      :trap(operation) => if @dispatch(image, operation, instruction) is some(cause) {
        return cause
      }
      :resume => {
        @meter.count_unchecked()
        @meter.leave()
        @frames.resume(@frames.running().registers[instruction.a])
      }
      :halt => {
        @meter.count_unchecked()
        return none
      }
      :fault(cause) => return cause
    }
  }
}

// Starts the handler for an instruction whose check has failed, or says why it can't.
fn Machine.dispatch(
  edit self,
  image: Image,
  operation: Operation,
  instruction: Instruction,
) -> Cause? {
  spec x = (old @frames).running().registers[instruction.b]
  spec y = (old @frames).running().registers[instruction.c]
  spec entry = image.table.select(Pair { operation, left: x.tag, right: y.tag })

  // Only a missing handler or a limit keeps the chosen handler from starting, with both operands.
  claim (result is some(:missing_handler(_))) == (entry is none)
  claim (result is none)
    == (entry is not none
      and (old @frames).depth() < @options.max_depth
      and old @meter.cycles + 1 + @options.dispatch_cycles <= @options.max_cycles)

  claim if result is none {
    @frames.running().at == entry
      and @frames.running().registers[0] == x
      and @frames.running().registers[1] == y
  } else {
    identical(self, old self)
  }

  registers = @frames.running().registers
  pair = Pair { operation, left: registers[instruction.b].tag, right: registers[instruction.c].tag }
  start = image.table.select(pair) else return :missing_handler(pair)
  if @frames.depth() >= @options.max_depth { return :too_deep }

  cycles = 1 + Int(@options.dispatch_cycles)
  if @meter.cycles > @options.max_cycles - cycles { return :out_of_cycles }

  @meter.enter(pair, cycles)
  @frames.enter(instruction, start)
  none
}

// The outcomes that reach beyond one frame.
type Stop = trap(Operation) | resume | halt | fault(Cause)

// The hot loop. It leaves the frame at the instruction that stopped it, which it doesn't count.
inline fn run_frame(
  code: [Instruction],
  edit frame: Frame,
  edit memory: Memory,
  edit meter: Meter,
  max_cycles: Int,
) -> Stop {
  while meter.cycles < max_cycles {
    decreases max_cycles - meter.cycles

    instruction = code[frame.at]
    match execute(instruction, edit frame.registers, edit memory) {
      :next => {
        meter.count_unchecked()
        frame.at += 1
      }
      :jump => {
        meter.count_unchecked()
        frame.at += instruction.immediate
      }
      :direct(operation) => {
        meter.count_direct(operation)
        frame.at += 1
      }
      :trap(operation) => return :trap(operation)
      :resume => return :resume
      :halt => return :halt
      :fault(cause) => return :fault(cause)
    }
  }

  :fault(:out_of_cycles)
}
