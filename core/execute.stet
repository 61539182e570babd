// What each instruction does to the registers and memory.
import ./arithmetic
import ./instruction { Instruction, Operation, register_count }
import ./records { Records }
import ./table { Pair, direct_pair }
import ./word { Word, small_tag }

must not panic

pub type Registers = [Word; register_count]

// A record's number has to fit in a payload.
pub type WordCount = Int where 0 <= it < 1 << 31

// Records and results share one limit.
pub data Memory { max_words: WordCount, records: Records = Records.new(), results: List<Word> = [] }

fn Memory.free_words(self) -> Int { @max_words - @records.words_used() - @results.size }

// Why a run stopped before it could halt.
pub type Cause =
  | missing_handler(Pair)
  | aborted(Word)
  | division_by_zero
  | bad_record_size(Word)
  | out_of_memory
  | out_of_cycles
  | too_deep

Cause is Shown {
  fn text(self) -> Text {
    match self {
      :missing_handler(pair) => "there's no handler for {pair}"
      :aborted(word) => "the code aborted with {word}"
      :division_by_zero => "raw_divide was given a divisor of 0"
      :bad_record_size(word) => "a record can't have {word} fields"
      :out_of_memory => "records and results would take more than max_words"
      :out_of_cycles => "the run would take more than max_cycles"
      :too_deep => "handlers would nest deeper than max_depth"
    }
  }
}

// What the machine has to do after an instruction.
pub type Outcome =
  | next  // An instruction with no check has finished.
  | jump
  | direct(Operation)  // A check has passed, and the instruction has finished.
  | trap(Operation)    // A check has failed, and nothing has changed.
  | resume
  | halt
  | fault(Cause)

pub inline fn execute(
  instruction: Instruction,
  edit registers: Registers,
  edit memory: Memory,
) -> Outcome {
  spec x = (old registers)[instruction.b]
  spec y = (old registers)[instruction.c]

  // An addition is direct just when its operands and their sum are all small integers.
  claim if instruction.opcode is :add {
    if x.tag == 0 and y.tag == 0 and -(1 << 31) <= x.payload + y.payload < 1 << 31 {
      result == :direct(:add)
        and registers[instruction.a].tag == 0
        and registers[instruction.a].payload == x.payload + y.payload
    } else {
      result == :trap(:add)
    }
  }

  // Each of the other checked opcodes keeps to its own rule too.
  claim if instruction.operation() is some(operation) {
    answer = match operation {
      :get_field => (old memory).records.get(x, y)
      :set_field => (old memory).records.get(x, y).map(_ => (old registers)[instruction.a])
      else => arithmetic.direct_answer(operation, x, y)
    }

    if answer is some(word) {
      result == :direct(operation) and registers[instruction.a] == word
    } else {
      result == :trap(operation)
    }
  }

  claim if result is :direct(operation) {
    direct_pair(operation) == Pair { operation, left: x.tag, right: y.tag }
  }

  // An instruction that traps or faults hasn't touched its operands, or anything else.
  claim if result is :trap(_) | :fault(_) {
    registers == old registers and identical(memory, old memory)
  }

  claim if result is :trap(operation) { Int(operation) == Int(instruction.opcode) }
  claim every other in 0..register_count {
    other == instruction.a or registers[other] == (old registers)[other]
  }

  Instruction { opcode, a, b, c, immediate } = instruction
  left = registers[b]
  right = registers[c]
  edit target = registers[a]
  match opcode {
    :add => return finish(:add, arithmetic.add(left, right), edit target)
    :subtract => return finish(:subtract, arithmetic.subtract(left, right), edit target)
    :multiply => return finish(:multiply, arithmetic.multiply(left, right), edit target)
    :divide => return finish(:divide, arithmetic.divide(left, right), edit target)
    :less => return finish(:less, arithmetic.less(left, right), edit target)
    :equal => return finish(:equal, arithmetic.equal(left, right), edit target)
    :get_field => return finish(:get_field, memory.records.get(left, right), edit target)
    :set_field => {
      is_stored = memory.records.set(left, right, target)
      return if is_stored { :direct(:set_field) } else { :trap(:set_field) }
    }

    // Raw instructions ignore tags, and wrap as ordinary hardware does.
    :raw_add => target = Word.small(left.payload +% right.payload)
    :raw_subtract => target = Word.small(left.payload -% right.payload)
    :raw_multiply => target = Word.small(left.payload *% right.payload)
    :raw_multiply_high => target = Word.small(i32((Int(left.payload) * right.payload) >> 32))
    :raw_divide => {
      if right.payload == 0 { return :fault(:division_by_zero) }
      target = Word.small(i32.wrap(Int(left.payload) / right.payload))
    }
    :raw_and => target = Word.small(left.payload & right.payload)
    :raw_or => target = Word.small(left.payload | right.payload)
    :raw_xor => target = Word.small(left.payload ^ right.payload)
    :raw_shift_left => target = Word.small(left.payload <<% (right.payload & 31))
    :raw_shift_right => target = Word.small(left.payload >> (right.payload & 31))
    :raw_less => target = Word.flag(left.payload < right.payload)
    :raw_below => target = Word.flag(u32.wrap(left.payload) < u32.wrap(right.payload))
    :raw_equal => target = Word.flag(left.payload == right.payload)

    :constant => target = Word { tag: b, payload: immediate }
    :move => target = left
    :tag_of => target = Word.small(left.tag)
    :retag => target = Word { tag: c, payload: left.payload }
    :new_record => {
      if left.tag != small_tag or left.payload < 0 { return :fault(:bad_record_size(left)) }
      if left.payload >= memory.free_words() { return :fault(:out_of_memory) }
      target = memory.records.allocate(left.payload)
    }
    :output => {
      if memory.free_words() <= 0 { return :fault(:out_of_memory) }
      memory.results.push(target)
    }

    :jump => return :jump
    :jump_if => if target.is_true() { return :jump }
    :jump_unless => if not target.is_true() { return :jump }
    :halt => return :halt
    :abort => return :fault(:aborted(target))
    :resume => return :resume
  }

  :next
}

// The destination may be an operand too, so it's only written once the check has passed.
inline fn finish(operation: Operation, answer: Word?, edit destination: Word) -> Outcome {
  destination = answer else return :trap(operation)
  :direct(operation)
}
