const pear = Word { tag: 9, payload: -4 }

test "a field keeps its tag and payload, and its neighbors stay as they were" {
  var records = Records.new()
  first = records.allocate(2)
  second = records.allocate(1)
  expect records.set(first, Word.small(1), pear)
  expect records.get(first, Word.small(1)) == pear
  expect records.record(first.payload) == [Word.small(0), pear]
  expect records.record(second.payload) == [Word.small(0)]
  expect records.words_used() == 5
}

test "an index outside the record is refused, even where another record has a field" {
  var records = Records.new()
  _ = records.allocate(2)
  middle = records.allocate(2)
  _ = records.allocate(2)
  index = Word.small(each(-1, 2, i32.min_value(), i32.max_value()))
  expect records.get(middle, index) is none and not records.set(middle, index, pear)
}

test "a wrong tag or a forged record is refused" {
  var records = Records.new()
  record = records.allocate(1)
  expect records.get(Word { ..record, tag: 2 }, Word.small(0)) is none
  expect records.get(record, Word { tag: 2, payload: 0 }) is none

  forged = Word { tag: record_tag, payload: each(-1, 1, i32.max_value()) }
  expect records.get(forged, Word.small(0)) is none and records.record(forged.payload) is none
}

test "empty records are still told apart" {
  var records = Records.new()
  first = records.allocate(0)
  expect records.allocate(0) != first
  expect records.record(first.payload) == []
}

test "records keep their fields as batches of one size come and go" (sizes: List<u8>, value: Word) {
  var records = Records.new(), expected = List<List<Word>>()
  for turn, size in sizes.first_items(40) {
    _ = records.allocate(size % 3 * 40)
    expected.push(List.filled(size % 3 * 40, Word.small(0)))

    record = Word { tag: record_tag, payload: i32(size % (turn + 1)) }
    stored = if turn % 3 == 0 { value } else { Word.small(value.payload) }
    fits = turn < expected[record.payload].size
    expect records.set(record, Word.small(i32(turn)), stored) == fits
    if fits { expected[record.payload][turn] = stored }
  }

  for number, fields in expected { expect records.record(i32(number)) == fields }
  expect records.record(i32(expected.size)) is none
}
