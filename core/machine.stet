// The plain machine, which engine/ has to agree with. It runs a loaded image, and dispatches to its
// handlers. Profiled runs use it, since it stops at each instruction.
import ./execute { Cause, Memory, Registers, WordCount, execute }
import ./frames { Frame, Frames }
import ./image { Image, starts_inside, stays_inside }
import ./instruction { Instruction, Operation, register_count }
import ./meter { Meter }
import ./model { Ending, Model, Routine, Setup }
import ./profile as profiles { Profile }
import ./run { Run }
import ./table { Pair }
import ./word { Word }

pub data Options {
  // What it costs to reach a handler, beyond the instruction's own cycle.
  dispatch_cycles: u16 = 3,

  // Set this for code that might never halt.
  max_cycles: Int = Int.max_value(),

  // These two keep runaway code from filling the host's memory. A handler in progress takes 32 to
  // 152 bytes, or some 200 in a profiled run, and a word up to 5.
  max_depth: Size = 1 << 20,
  max_words: WordCount = 1 << 27,
} where max_cycles >= 0

pub fn run_profiled(image: Image, arguments: [Word], options: Options) -> (Run, Profile) {
  require arguments.size <= register_count

  spec first = Model.new(image, arguments, options)

  claim never panics
  claim terminates
  claim result.0.describes(first.ending()) and result.0.cycles <= options.max_cycles
  claim profiles.accounts_for(result.1, result.0.costs, result.0.cycles, options.dispatch_cycles)

  var registers = [Word.small(0); register_count]
  registers[..arguments.size].copy_from(arguments)

  var machine = Machine.new(image, registers, options)
  prove machine.model(image) == first
  cause = machine.run(image)
  costs = machine.meter.finish()
  profile = profiles.from_meter(machine.meter, image, options.dispatch_cycles)
  proof profiles.is_charged(profile)
  run = Run {
    cause,
    backtrace: if cause is none { [] } else { machine.frames.stack.map(frame => frame.at) },
    cycles: machine.meter.cycles,
    unchecked_cycles: machine.meter.unchecked,
    costs,
    results: take machine.memory.results,
    records: take machine.memory.records,
  }

  (run, profile)
}

type Machine { options: Options, frames: Frames, memory: Memory, meter: Meter }

// The model of a machine whose parts are these.
spec fn model_of(
  setup: Setup,
  waiting: [Routine],
  frame: Frame,
  memory: Memory,
  meter: Meter,
) -> Model {
  Model {
    setup,
    running: routine_of(frame),
    waiting,
    records: memory.records,
    results: memory.results,
    account: meter.account,
  }
}

pub spec fn routine_of(frame: Frame) -> Routine {
  Routine { registers: frame.registers, at: frame.at }
}

spec fn Machine.model(self, image: Image) -> Model {
  setup = Setup { code: image.code, table: image.table, options: @options }
  waiting = @frames.stack[..@frames.depth()].map(frame => routine_of(frame))
  model_of(setup, waiting, @frames.running(), @memory, @meter)
}

// Whether the parts that the model leaves out agree with those that it has.
spec fn Machine.is_consistent(self, image: Image) -> Bool {
  @memory.max_words == @options.max_words and every outer in 0..@frames.depth() {
    frame = @frames.stack[outer]
    frame.at < image.code.size and frame.destination == image.code[frame.at].a
  }
}

// Whether each frame is at an instruction that it can run, or go on from.
spec fn Machine.is_inside(self, image: Image) -> Bool {
  @meter.sites.code_size() == image.code.size
    and @meter.account.pairs().size == @frames.depth()
    and image.has(@frames.running().at, @frames.depth() == 0)
    and every outer in 0..@frames.depth() { image.has(@frames.stack[outer].at + 1, outer == 0) }
}

fn Machine.new(image: Image, registers: Registers, options: Options) -> Machine {
  Machine {
    options,
    frames: Frames.new(registers),
    memory: Memory { max_words: options.max_words },
    meter: Meter.new(image.code.size),
  }
}

// Returns none if the program halts. An instruction that faults changes nothing and takes no cycle.
fn Machine.run(edit self, image: Image) -> Cause? {
  require @meter.cycles <= @options.max_cycles

  proved require @is_consistent(image) and @is_inside(image)
  claim never panics
  claim terminates
  claim (old self).model(image).ending() == Ending { last: @model(image), cause: result }
  claim @meter.cycles <= old @options.max_cycles

  loop {
    invariant @options == old @options and @meter.cycles <= @options.max_cycles
    invariant @is_consistent(image) and @model(image).ending() == (old self).model(image).ending()
    invariant @is_inside(image)
    decreases @options.max_cycles - @meter.cycles

    spec before = @model(image)
    stop = run_frame(
      image,
      edit @frames.running(),
      edit @memory,
      edit @meter,
      @options.max_cycles,
      proof_only(before),
    )
    instruction = image.code[@frames.running().at]
    spec stopped = @model(image)
    prove stopped == model_of(before.setup, before.waiting, @frames.running(), @memory, @meter)
    proof unfold stopped.ending()
    proof stays_inside(image, @frames.running().at, @frames.depth() == 0)
    match stop {
      :trap(operation) => {
        if @dispatch(image, operation, instruction) is some(cause) { return cause }
      }
      :resume => {
        @meter.count_unchecked()
        @meter.leave()
        @frames.resume(@frames.running().registers[instruction.a])
        prove @model(image).waiting == stopped.resume().waiting
      }
      :halt => {
        @meter.count_unchecked()
        return none
      }
      :fault(cause) => return cause
    }
  }
}

// Starts the handler for an instruction whose check has failed, or says why it can't.
fn Machine.dispatch(
  edit self,
  image: Image,
  operation: Operation,
  instruction: Instruction,
) -> Cause? {
  spec x = (old @frames).running().registers[instruction.b]
  spec y = (old @frames).running().registers[instruction.c]
  spec entry = image.table.select(Pair { operation, left: x.tag, right: y.tag })
  spec before = (old self).model(image)

  proved require @is_inside(image) and image.has(@frames.running().at + 1, @frames.depth() == 0)
  claim never panics
  claim @is_inside(image)

  // Only a missing handler or a limit keeps the chosen handler from starting, with both operands.
  claim (result is some(:missing_handler(_))) == (entry is none)
  claim (result is none)
    == (entry is not none
      and (old @frames).depth() < @options.max_depth
      and old @meter.cycles + 1 + @options.dispatch_cycles <= @options.max_cycles)

  claim if result is none {
    @frames.running().at == entry
      and @frames.running().registers[0] == x
      and @frames.running().registers[1] == y
  } else {
    identical(self, old self)
  }

  claim @options == old @options
  claim if result is none {
    @meter.cycles == old @meter.cycles + 1 + @options.dispatch_cycles
  }

  // That's the model's step.
  claim if (old self).is_consistent(image)
      and before.cycles_left() > 0
      and is_stop(before, :trap(operation))
      and instruction == before.instruction() {
    @is_consistent(image)
      and before.step() == if result is some(cause) { :fault(cause) } else { :next(@model(image)) }
  }

  registers = @frames.running().registers
  pair = Pair { operation, left: registers[instruction.b].tag, right: registers[instruction.c].tag }
  start = image.table.select(pair) else return :missing_handler(pair)
  proof starts_inside(image)
  if @frames.depth() >= @options.max_depth { return :too_deep }

  cycles = 1 + Int(@options.dispatch_cycles)
  if @meter.cycles > @options.max_cycles - cycles { return :out_of_cycles }

  @meter.enter(@frames.running().at, pair, cycles)
  @frames.enter(instruction, start)
  prove @model(image).waiting == before.waiting + [before.running]
  prove if is_stop(before, :trap(operation)) and instruction == before.instruction() {
    @model(image).running == before.enter(operation, start).running
  }

  none
}

// The outcomes that reach beyond one frame.
type Stop = trap(Operation) | resume | halt | fault(Cause)

spec fn is_stop(model: Model, stop: Stop) -> Bool {
  instruction = model.instruction()
  match stop {
    :fault(cause) => model.step() == :fault(cause)
    _ if model.cycles_left() <= 0 => false
    :trap(operation) =>
      instruction.operation() == operation and model.direct_answer(operation) is none
    :resume => instruction.opcode is :resume
    :halt => instruction.opcode is :halt
  }
}

// The hot loop. It leaves the frame at the instruction that stopped it, which it doesn't count.
inline fn run_frame(
  image: Image,
  edit frame: Frame,
  edit memory: Memory,
  edit meter: Meter,
  max_cycles: Int,
  start: ProofOnly<Model>,
) -> Stop {
  proved require start == model_of(start.setup, start.waiting, frame, memory, meter)
  proved require start.setup.code == image.code and start.setup.options.max_cycles == max_cycles
  proved require start.setup.options.max_words == memory.max_words
  proved require image.has(frame.at, start.waiting.is_empty())
    and meter.sites.code_size() == image.code.size

  claim image.has(frame.at, start.waiting.is_empty()) and meter.sites.code_size() == image.code.size
  claim meter.account.pairs() == old meter.account.pairs()
  claim model_of(start.setup, start.waiting, frame, memory, meter).ending() == start.ending()
  claim is_stop(model_of(start.setup, start.waiting, frame, memory, meter), result)
  claim memory.max_words == old memory.max_words
  claim old meter.cycles <= meter.cycles <= max(old meter.cycles, max_cycles)
  claim result is :fault(_) or meter.cycles < max_cycles

  while meter.cycles < max_cycles {
    invariant image.has(frame.at, start.waiting.is_empty())
      and meter.sites.code_size() == image.code.size
    invariant model_of(start.setup, start.waiting, frame, memory, meter).ending() == start.ending()
    decreases max_cycles - meter.cycles

    spec before = model_of(start.setup, start.waiting, frame, memory, meter)
    proof stays_inside(image, frame.at, start.waiting.is_empty())
    instruction = image.code[frame.at]
    match execute(instruction, edit frame.registers, edit memory) {
      :next => {
        meter.count_unchecked()
        frame.at += 1
      }
      :jump => {
        meter.count_unchecked()
        frame.at += instruction.immediate
      }
      :direct(operation) => {
        meter.count_direct(frame.at, operation)
        frame.at += 1
      }
      :trap(operation) => return :trap(operation)
      :resume => return :resume
      :halt => return :halt
      :fault(cause) => return :fault(cause)
    }

    prove before.step() == :next(model_of(start.setup, start.waiting, frame, memory, meter))
  }

  :fault(:out_of_cycles)
}
