test "the format, worked by hand" {
  expect decode([0, 1, 2, 15, 0, 0, 0, 0]) == Instruction { opcode: :add, a: 1, b: 2, c: 15 }
  expect decode([21, 3, 7, 0, 1, 2, 0, 0])
    == Instruction { opcode: :constant, a: 3, b: 7, immediate: 513 }
  expect decode([27, 0, 0, 0, 254, 255, 255, 255]) == Instruction { opcode: :jump, immediate: -2 }
}

test "an unknown opcode, register or tag is refused" {
  expect decode([33, 0, 0, 0, 0, 0, 0, 0]) is none
  expect decode([0, 16, 0, 0, 0, 0, 0, 0]) is none
  expect decode([0, 0, 16, 0, 0, 0, 0, 0]) is none
  expect decode([0, 0, 0, 16, 0, 0, 0, 0]) is none
}

test "decoding undoes writing" (instruction: Instruction) {
  var bytes = List<u8>()
  instruction.write(edit bytes)
  expect decode(bytes) == instruction
}

test "an operation has the same number as its opcode" {
  operation = each(Operation.all)
  expect Opcode.all[Int(operation)].name == operation.name
}
