import ./code { Code }
import ./helpers { image_of }

fn kinds_of(source: Str) -> List<Kind> { Code.new(image_of(source)).ops.map(op => op.kind) }

test "every opcode has a kind, and so do the first steps of every kind" {
  expect Opcode.all.all(opcode => plain_kind(Op { opcode }).name == opcode.name)
  expect Kind.all.all(kind => kind_of(kind.first, none) is not none)
}

test "the end of a counted loop is one turn, and a handler can return into the middle of it" {
  expect kinds_of("top:\nadd r0, r0, r1\nless r3, r0, r2\njump_if r3, top\nhalt")[..3]
    == [:add_then_chained_jump_if_less, :chained_jump_if_less, :chained_jump_if]
}

test "a comparison's result is kept if something else reads it" {
  expect kinds_of("top:\nless r3, r0, r2\njump_if r3, top\noutput r3\nhalt")[0] == :less
}

test "an op that a jump lands on doesn't rely on the latest result" {
  expect kinds_of("tag_of r0, r1\ntop:\noutput r0\ntag_of r2, r3\njump_if r2, top\nhalt")[1]
    == :output
}
