test "each form of instruction has its bytes" {
  assembly = assemble("""
    ; A comment takes the rest of its line.
    top:
      constant r1, -2
      constant r2, 7:258
      subtract r15, r1, r2  ; r15 = r1 - r2
      move r3, r4
      retag r3, r4, 9
      jump_if r3, top
      jump end
      output r5
    end:
      halt
    """)

  expect assembly.handlers.is_empty()
  expect assembly.program == concat([
    [21, 1, 0, 0, 254, 255, 255, 255],
    [21, 2, 7, 0, 2, 1, 0, 0],
    [1, 15, 1, 2, 0, 0, 0, 0],
    [22, 3, 4, 0, 0, 0, 0, 0],
    [24, 3, 4, 9, 0, 0, 0, 0],
    [28, 3, 0, 0, 251, 255, 255, 255],
    [27, 0, 0, 0, 2, 0, 0, 0],
    [26, 5, 0, 0, 0, 0, 0, 0],
    [30, 0, 0, 0, 0, 0, 0, 0],
  ])
}

test "each handler has a header, and labels of its own" {
  assembly = assemble("""
    handler multiply 2 *
    top:
      resume r1
      jump top
    handler get_field * 15
    top:
      jump top
    """)

  expect assembly.program.is_empty()
  expect assembly.handlers == concat([
    [2, 2, 255, 0, 2, 0, 0, 0],
    [32, 1, 0, 0, 0, 0, 0, 0],
    [27, 0, 0, 0, 255, 255, 255, 255],
    [6, 255, 15, 0, 1, 0, 0, 0],
    [27, 0, 0, 0, 0, 0, 0, 0],
  ])
}

test "a mistake is reported with its line" {
  (text, expected) = each(
    ("fly r0", "an instruction"),
    ("add r0, r1", "a different number of operands"),
    ("output r16", "a register from r0 to r15"),
    ("output 1", "a register from r0 to r15"),
    ("retag r0, r0, 16", "a tag from 0 to 15"),
    ("constant r0, 2147483648", "a signed 32-bit number"),
    ("constant r0, 2:", "a signed 32-bit number"),
    ("jump nowhere", "a label in the same program or handler"),
    ("top:", "a label that isn't in use"),
    ("handler add 0", "an operation and two tags"),
    ("handler move 0 0", "an operation that checks tags"),
  )

  expect mistake_in("top:\n\n{text}\nhalt") == SyntaxError { line: 3, expected }
}

fn mistake_in(source: Str) -> SyntaxError? {
  _ = assemble(source) catch mistake { return mistake }
  none
}
