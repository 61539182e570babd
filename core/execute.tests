import ./instruction { Opcode }

fn registers_with(words: [Word]) -> Registers {
  var registers = [Word.small(0); register_count]
  registers[..words.size].copy_from(words)
  registers
}

// Runs `opcode r0, r0, r1`, and returns its outcome and what r0 then holds.
fn apply(opcode: Opcode, left: Word, right: Word) -> (Outcome, Word) {
  var registers = registers_with([left, right]), memory = Memory { max_words: 10 }
  outcome = execute(Instruction { opcode, c: 1 }, edit registers, edit memory)
  (outcome, registers[0])
}

fn raw(opcode: Opcode, left: i32, right: i32) -> i32 {
  (outcome, answer) = apply(opcode, Word { tag: 5, payload: left }, Word { tag: 6, payload: right })
  expect outcome == :next and answer.tag == small_tag
  answer.payload
}

test "an overflow leaves a destination that's also an operand as it was" {
  largest = Word.small(i32.max_value())
  expect apply(:add, largest, Word.small(1)) == (:trap(:add), largest)
  expect apply(:add, largest, Word.small(-7)) == (:direct(:add), Word.small(2_147_483_640))
}

test "raw instructions ignore tags, and wrap" {
  expect raw(:raw_add, i32.max_value(), 1) == i32.min_value()
  expect raw(:raw_subtract, i32.min_value(), 1) == i32.max_value()
  expect raw(:raw_multiply, 65_537, 65_536) == 65_536
  expect raw(:raw_multiply_high, 65_537, 65_536) == 1 and raw(:raw_multiply_high, -1, 1) == -1
  expect raw(:raw_divide, -7, 2) == -3 and raw(:raw_divide, i32.min_value(), -1) == i32.min_value()
  expect raw(:raw_and, 12, 10) == 8 and raw(:raw_or, 12, 10) == 14 and raw(:raw_xor, 12, 10) == 6
  expect raw(:raw_shift_left, 3, 31) == i32.min_value() and raw(:raw_shift_left, 3, 33) == 6
  expect raw(:raw_shift_right, -8, 2) == -2 and raw(:raw_shift_right, -8, -1) == -1
  expect raw(:raw_less, -1, 1) == 1 and raw(:raw_below, -1, 1) == 0 and raw(:raw_equal, 4, 4) == 1
}

test "only the small integer 0 is false" {
  zero = Word.small(0)
  expect apply(:jump_if, zero, zero).0 == :next and apply(:jump_unless, zero, zero).0 == :jump
  other = each(Word.small(-1), Word { tag: 3, payload: 0 })
  expect apply(:jump_if, other, zero).0 == :jump and apply(:jump_unless, other, zero).0 == :next
}

test "impossible requests fault" {
  zero = Word.small(0)
  expect apply(:raw_divide, zero, zero).0 == :fault(:division_by_zero)
  size = each(Word.small(-1), Word { tag: 2, payload: 1 })
  expect apply(:new_record, size, zero).0 == :fault(:bad_record_size(size))
}

test "records and results share the memory" {
  var registers = registers_with([Word.small(2)]), memory = Memory { max_words: 5 }
  new_record = Instruction { opcode: :new_record, a: 1 }
  output = Instruction { opcode: :output }
  outcomes = [new_record, output, new_record, output, output].map(
    instruction => execute(instruction, edit registers, edit memory)
  )

  expect outcomes == [:next, :next, :fault(:out_of_memory), :next, :fault(:out_of_memory)]
}
