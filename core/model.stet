// The processor as README.md describes it, one instruction at a time. This is only for proofs. Both
// machines are proved to report how it ends, and proved.stet has its laws.
import ./account { Account }
import ./arithmetic { direct_answer }
import ./execute { Cause, Registers }
import ./image { Image }
import ./instruction { Instruction, Opcode, Operation, Register, register_count }
import ./machine { Options }
import ./records { Records }
import ./table { HandlerTable, Pair }
import ./word { Word }

// The program, or a handler that's in progress.
pub spec data Routine { registers: Registers, at: Int }

// Gives the current instruction its result, and goes on to the next.
pub spec fn Routine.finish(self, destination: Register, answer: Word) -> Routine {
  var registers = @registers
  registers[destination] = answer
  Routine { registers, at: @at + 1 }
}

// What stays the same throughout a run.
pub spec data Setup { code: List<Instruction>, table: HandlerTable, options: Options }

// Loading refuses any code that could get out of range.
pub spec fn Setup.instruction(self, at: Int) -> Instruction {
  if 0 <= at < @code.size { @code[at] } else { Instruction { opcode: :halt } }
}

pub spec data Model {
  setup: Setup,
  running: Routine,
  waiting: List<Routine> = [],  // Each is at the instruction that its handler interrupted.
  records: Records = Records.new(),
  results: List<Word> = [],
  account: Account = Account.new(),
}

pub spec fn Model.new(image: Image, arguments: [Word], options: Options) -> Model {
  Model.start(Setup { code: image.code, table: image.table, options }, arguments)
}

pub spec fn Model.start(setup: Setup, arguments: [Word]) -> Model {
  Model { setup, running: Routine { registers: registers_from(arguments), at: 0 } }
}

pub spec fn registers_from(words: [Word]) -> Registers {
  claim every n in 0..register_count {
    result[n] == if n < words.size { words[n] } else { Word.small(0) }
  }

  var registers = [Word.small(0); register_count]
  for n in 0..min(words.size, register_count) { registers[n] = words[n] }
  registers
}

pub spec fn Model.instruction(self) -> Instruction { @setup.instruction(@running.at) }
pub spec fn Model.target(self) -> Word { @running.registers[@instruction().a] }
pub spec fn Model.left(self) -> Word { @running.registers[@instruction().b] }
pub spec fn Model.right(self) -> Word { @running.registers[@instruction().c] }
pub spec fn Model.cycles_left(self) -> Int { @setup.options.max_cycles - @account.cycles() }

pub spec fn Model.free_words(self) -> Int {
  @setup.options.max_words - @records.words_used() - @results.size
}

pub spec fn Model.pair(self, operation: Operation) -> Pair {
  Pair { operation, left: @left().tag, right: @right().tag }
}

// How a run ends. The cause is none if the program halts.
pub spec data Ending { last: Model, cause: Cause? }

pub spec fn Model.ending(self) -> Ending {
  opaque

  decreases max(0, @cycles_left())

  match @step() {
    :next(model) => model.ending()
    :halt => Ending { last: @go_to(@running.at), cause: none }
    :fault(cause) => Ending { last: self, cause }
  }
}

pub spec type Step = next(Model) | halt | fault(Cause)

pub spec fn Model.step(self) -> Step {
  opaque

  claim if result is :next(model) {
    model.setup == @setup and 0 <= model.cycles_left() < @cycles_left()
  }

  claim if result is :halt { @cycles_left() > 0 }

  if @cycles_left() <= 0 { return :fault(:out_of_cycles) }
  if @instruction().operation() is some(operation) { return @check(operation) }

  (at, left) = (@running.at, @left())
  match @instruction().opcode {
    :raw_divide if @right().payload == 0 => :fault(:division_by_zero)
    :new_record if left.tag != 0 or left.payload < 0 => :fault(:bad_record_size(left))
    :new_record if left.payload >= @free_words() => :fault(:out_of_memory)
    :new_record => :next(@allocate())
    :output if @free_words() <= 0 => :fault(:out_of_memory)
    :output => :next(Model { ..@go_to(at + 1), results: @results + [@target()] })
    :jump | :jump_if | :jump_unless =>
      :next(@go_to(at + if @is_taken() { @instruction().immediate } else { 1 }))
    :abort => :fault(:aborted(@target()))
    :resume if not @waiting.is_empty() => :next(@resume())
    :halt | :resume => :halt
    else => :next(@finish(unchecked_answer(@instruction(), left, @right())))
  }
}

pub spec fn Model.is_taken(self) -> Bool {
  is_zero = @target() == Word.small(0)
  match @instruction().opcode {
    :jump_if => not is_zero
    :jump_unless => is_zero
    else => true
  }
}

// These two count an unchecked instruction's cycle.
pub spec fn Model.go_to(self, at: Int) -> Model {
  Model { ..self, running: Routine { ..@running, at }, account: @account.spend(1) }
}

pub spec fn Model.finish(self, answer: Word) -> Model {
  Model { ..self, running: @running.finish(@instruction().a, answer), account: @account.spend(1) }
}

pub spec fn Model.allocate(self) -> Model {
  require 0 <= @left().payload < @free_words()

  (records, record) = @records.with_record(@left().payload)
  Model { ..@finish(record), records }
}

pub spec fn unchecked_answer(instruction: Instruction, left: Word, right: Word) -> Word {
  match instruction.opcode {
    :constant => Word { tag: instruction.b, payload: instruction.immediate }
    :move => left
    :tag_of => Word.small(left.tag)
    :retag => Word { tag: instruction.c, payload: left.payload }
    else => Word.small(raw_answer(instruction.opcode, left.payload, right.payload))
  }
}

pub spec fn raw_answer(opcode: Opcode, x: i32, y: i32) -> i32 {
  match opcode {
    :raw_add => x +% y
    :raw_subtract => x -% y
    :raw_multiply => x *% y
    :raw_multiply_high => i32.wrap((Int(x) * y) >> 32)
    :raw_divide if y != 0 => i32.wrap(Int(x) / y)
    :raw_and => x & y
    :raw_or => x | y
    :raw_xor => x ^ y
    :raw_shift_left => x <<% (y & 31)
    :raw_shift_right => x >> (y & 31)
    :raw_less => i32(Int(x < y))
    :raw_below => i32(Int(u32.wrap(x) < u32.wrap(y)))
    :raw_equal => i32(Int(x == y))
    else => 0
  }
}

// What a checked instruction leaves in its destination, or none if it has to go to a handler.
pub spec fn Model.direct_answer(self, operation: Operation) -> Word? {
  match operation {
    :get_field => @records.get(@left(), @right())
    :set_field => if @records.get(@left(), @right()) is none { none } else { @target() }
    else => direct_answer(operation, @left(), @right())
  }
}

pub spec fn Model.check(self, operation: Operation) -> Step {
  if @direct_answer(operation) is some(answer) { return :next(@pass(operation, answer)) }

  pair = @pair(operation)
  start = @setup.table.select(pair) else return :fault(:missing_handler(pair))
  if @waiting.size >= @setup.options.max_depth { return :fault(:too_deep) }
  if @cycles_left() <= @setup.options.dispatch_cycles { return :fault(:out_of_cycles) }
  :next(@enter(operation, start))
}

pub spec fn Model.pass(self, operation: Operation, answer: Word) -> Model {
  records = if operation is :set_field {
    @records.with_field(@left(), @right(), answer)
  } else {
    @records
  }

  running = @running.finish(@instruction().a, answer)
  Model { ..self, running, records, account: @account.pass(@pair(operation)) }
}

pub spec fn Model.enter(self, operation: Operation, start: Int) -> Model {
  value = if operation is :set_field { @target() } else { Word.small(0) }
  Model {
    ..self,
    running: Routine { registers: registers_from([@left(), @right(), value]), at: start },
    waiting: @waiting + [@running],
    account: @account.enter(@pair(operation), @setup.options.dispatch_cycles),
  }
}

pub spec fn Model.resume(self) -> Model {
  require not @waiting.is_empty()

  caller = @waiting[@waiting.size - 1]
  Model {
    ..self,
    running: caller.finish(@setup.instruction(caller.at).a, @target()),
    waiting: @waiting[..@waiting.size - 1],
    account: @account.spend(1).leave(),
  }
}
