import ./helpers { image_of }
import ./layout

fn flow_of(source: Str) -> Flow {
  image = image_of(source)
  analyze(image.code, layout.places_of(image))
}

fn needed(source: Str) -> List<Bool> {
  flow = flow_of(source)
  List.filled_by(flow.code.size, at => flow.runs(at))
}

test "constants and copies are read from their origins" {
  source = "constant r2, 7\nmove r3, r0\nadd r4, r3, r2\nhalt"
  expect needed(source) == [false, false, true, true]
  expect flow_of(source).origins[2] is some(origins) and origins[..5] == [0, 1, zero_slot + 1, 0, 4]
}

test "a handler's registers start as the constant 0, apart from its inputs" {
  expect flow_of("halt\nhandler add * *\nabort r0").origins[1] is some(origins)
    and origins[..5] == [32, 33, 34, zero_slot, zero_slot]
}

test "a copy is made if its original changes first" {
  expect needed("move r2, r0\ntag_of r0, r1\noutput r2\nhalt") == [true, false, true, true]
}

test "a constant is written if another value can reach the same place" {
  expect needed("constant r2, 7\nagain:\noutput r2\nconstant r2, 8\njump again").all(it => it)
}

test "a field store's handler may replace its value" {
  expect flow_of("constant r2, 7\nset_field r2, r0, r1\noutput r2\nhalt").origins[2]
      is some(origins)
    and origins[2] == 2
}

test "an unread result is still computed if that may trap or fault" {
  line = each("add r2, r0, r1", "raw_divide r2, r0, r1", "new_record r2, r0")
  expect needed("{line}\nraw_add r3, r0, r1\nhalt\nabort r0") == [true, false, true, false]
}

test "constants are written as usual once the slots are full" {
  source = List.filled_by(300, n => "constant r2, {n}\noutput r2\n").join("") + "halt"
  expect needed(source).count(it => not it) == 256 - Int(zero_slot)
}
