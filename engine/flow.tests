import ../core/assembler { assemble }
import ../core/image { Image }
import ./slots { program_base }

// Analyzes a program that has inputs in r0 and r1.
fn facts_of(source: Str) -> List<Facts?> {
  var constants = Constants.new()
  analyze(Image.new(assemble(source).program, []).code, program_base, 2, edit constants).0
}

fn needed(source: Str) -> List<Bool> { facts_of(source).map(facts => facts is not none) }

test "constants and copies are read from their origins" {
  source = "constant r2, 7\nmove r3, r0\nadd r4, r3, r2\nhalt"
  expect needed(source) == [false, false, true, true]
  expect facts_of(source)[2] is some(facts)
    and facts.origins[..5] == [0, 1, zero_slot + 1, 0, zero_slot]
}

test "a copy is made if its original changes first" {
  expect needed("move r2, r0\ntag_of r0, r1\noutput r2\nhalt") == [true, false, true, true]
}

test "a constant is written if another value can reach the same place" {
  expect needed("constant r2, 7\nagain:\noutput r2\nconstant r2, 8\njump again").all(it => it)
}

test "a field store's handler may replace its value" {
  expect facts_of("constant r2, 7\nset_field r2, r0, r1\noutput r2\nhalt")[2] is some(facts)
    and facts.origins[2] == 2
}

test "an unread result is still computed if that may trap or fault" {
  line = each("add r2, r0, r1", "raw_divide r2, r0, r1", "new_record r2, r0")
  expect needed("{line}\nraw_add r3, r0, r1\nhalt\nabort r0") == [true, false, true, false]
}

test "constants are written as usual once the slots are full" {
  source = List.filled_by(300, n => "constant r2, {n}\noutput r2\n").join("") + "halt"
  expect needed(source).count(it => not it) == 256 - Int(zero_slot)
}
