// Assembles odd texts, and generated programs whose bytes are written as README.md gives them.
import random { Rng }
import tagged { Assembly, Location, SyntaxError, Word }
import ./agreement { eight_bytes, pick }
import ./helpers { in_program, load }
import ./model { opcodes }

test "commas only separate words, so a line of them is ignored" {
  source = "add r2 r0,,r1\n,\noutput,r2\nhalt"
  report = load(source).run([Word.small(2), Word.small(3)])
  expect report.results == [Word.small(5)] and report.cycles == 3

  lines = tagged.source_lines(source)
  expect [0, 1, 2].map(instruction => lines.line_of(in_program(instruction))) == [1, 3, 4]
}

test "a repeated label is reported before its own routine's other mistakes, but not an earlier one's" {
  (source, line, expected) = each(
    ("bogus\ntop:\ntop:", 3, "a label that isn't in use"),
    ("bogus\nhandler add 0 0\ntop:\ntop:", 1, "an instruction"),
  )

  expect tagged.assemble(source) fails SyntaxError { line, expected }
  expect tagged.source_lines(source) fails SyntaxError { line, expected }
}

// One instruction's line and its bytes. Each instruction has a label, named for its index.
fn any_instruction(edit rng: Rng, index: Int, count: Int) -> (Text, List<u8>) {
  opcode = u8(rng.below(opcodes.size))
  (a, b, c) = (u8(rng.below(16)), u8(rng.below(16)), u8(rng.below(16)))
  payload = pick(edit rng, [i32.wrap(rng.below(1 << 32)), i32.min_value(), i32.max_value(), 0])
  target = rng.below(count)
  offset = i32(target - index)
  (operands, fields, immediate): (Text, [u8; 3], i32) = match opcode {
    0..=20 => ("r{a}, r{b}, r{c}", [a, b, c], 0)
    21 if rng.below(2) == 0 => ("r{a}, {payload}", [a, 0, 0], payload)
    21 => ("r{a}, {b}:{payload}", [a, b, 0], payload)
    22 | 23 | 25 => ("r{a}, r{b}", [a, b, 0], 0)
    24 => ("r{a}, r{b}, {c}", [a, b, c], 0)
    27 => ("at_{target}", [0, 0, 0], offset)
    28 | 29 => ("r{a}, at_{target}", [a, 0, 0], offset)
    30 => ("", [0, 0, 0], 0)
    else => ("r{a}", [a, 0, 0], 0)
  }

  bytes = eight_bytes([opcode, fields[0], fields[1], fields[2]], immediate)
  ("{opcodes[opcode]} {operands}", bytes)
}

fn add_line(edit rng: Rng, line: Str, edit source: Text) {
  source.add(pick(edit rng, ["", "  ", "\t"]) + line)
  source.add(pick(edit rng, ["\n", "\r\n", "\n\n", " ; halt, at_0:\n", ";\n; handler add 0 0\n"]))
}

// Returns the number of each instruction's line.
fn add_routine(edit rng: Rng, count: Int, edit source: Text, edit bytes: List<u8>) -> List<Int> {
  var numbers = List<Int>()
  for index in 0..count {
    (line, encoded) = any_instruction(edit rng, index, count)
    add_line(edit rng, "at_{index}:", edit source)
    numbers.push(source.count("\n") + 1)
    add_line(edit rng, line, edit source)
    bytes.extend(encoded)
  }

  numbers
}

fn any_tag(edit rng: Rng) -> (Text, u8) {
  tag = u8(rng.below(20))
  if tag < 16 { ("{tag}", tag) } else { ("*", 255) }
}

test "any program's text assembles to its bytes, and each instruction has its line" (seed: u64) {
  var rng = random.new(seed), source = "", expected = Assembly { program: [], handlers: [] }
  program_lines = add_routine(edit rng, rng.below(300), edit source, edit expected.program)
  var handler_lines = List<List<Int>>()
  for _ in 0..rng.below(4) {
    (opcode, count) = (u8(rng.below(8)), rng.below(300))
    (left_text, left) = any_tag(edit rng)
    (right_text, right) = any_tag(edit rng)
    add_line(edit rng, "handler {opcodes[opcode]} {left_text} {right_text}", edit source)
    expected.handlers.extend(eight_bytes([opcode, left, right, 0], i32(count)))
    handler_lines.push(add_routine(edit rng, count, edit source, edit expected.handlers))
  }

  expect tagged.assemble(source) == expected

  lines = tagged.source_lines(source)
  for instruction in -1..=300 {
    expect lines.line_of(Location { handler: none, instruction }) == program_lines.get(instruction)
    for handler in -1..=4 {
      expect lines.line_of(Location { handler, instruction })
        == handler_lines.get(handler)?.get(instruction)
    }
  }
}
