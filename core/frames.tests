// Register n holds n, with the tag n.
const numbered = numbered_registers()

fn numbered_registers() -> Registers {
  var registers = [Word.small(0); register_count]
  for n, edit word in registers { word = Word { tag: u8(n), payload: i32(n) } }
  registers
}

test "a handler gets the operands, and nothing else of its caller's" {
  var frames = Frames.new(numbered)
  frames.enter(Instruction { opcode: :subtract, a: 3, b: 9, c: 4 }, 100)
  expect frames.running().registers[..2] == [numbered[9], numbered[4]]
  expect frames.running().registers[2..].all(word => word == Word.small(0))
}

test "a field store's handler also gets the value" {
  var frames = Frames.new(numbered)
  frames.enter(Instruction { opcode: :set_field, a: 3, b: 9, c: 4 }, 100)
  expect frames.running().registers[..3] == [numbered[9], numbered[4], numbered[3]]
}

test "each of two nested handlers answers its own instruction" {
  var frames = Frames.new(numbered)
  frames.enter(Instruction { opcode: :add, a: 3, b: 9, c: 4 }, 100)
  frames.enter(Instruction { opcode: :add, a: 7, b: 1, c: 0 }, 200)
  frames.resume(Word.small(70))
  expect frames.running().at == 101 and frames.running().registers[7] == Word.small(70)

  frames.resume(Word.small(30))
  var expected = numbered
  expected[3] = Word.small(30)
  expect frames.running().at == 1 and frames.running().registers == expected
}
