// The records that a program has made. A record's word has its number as the payload, and not an
// address, so a word that's forged with retag can't reach across the edge of a record.
import ./word { Word, record_tag, small_tag }

must not panic

// Record n has the fields from bounds[n] up to bounds[n + 1].
pub type Records { fields: List<Word>, bounds: List<u32> }
  claim @bounds.size >= 1 and @bounds[@bounds.size - 1] == @fields.size
  claim every j in 0..@bounds.size {
    every i in 0..j { @bounds[i] <= @bounds[j] }
  }

pub fn Records.new() -> Records { Records { fields: [], bounds: [0] } }

// A record takes a word for each field, and one for itself.
pub fn Records.words_used(self) -> Int { @fields.size + @bounds.size - 1 }

// Makes a record whose fields are all the small integer 0.
pub fn Records.allocate(edit self, size: Size) -> Word {
  require @words_used() + size < i32.max_value()

  // The record is a new one, with just the fields that were asked for.
  claim every index: Word {
    (old self).get(result, index) is none
      and @get(result, index)
        == if index.tag == 0 and 0 <= index.payload < size { Word.small(0) } else { none }
  }

  claim every other: Word {
    every index: Word {
      other == result or @get(other, index) == (old self).get(other, index)
    }
  }

  number = @bounds.size - 1
  @fields.grow_by(size, Word.small(0))
  @bounds.push(u32(@fields.size))
  Word { tag: record_tag, payload: i32(number) }
}

// Returns none if the access has to go to a handler.
pub fn Records.get(self, record: Word, index: Word) -> Word? {
  claim if result is not none { record.tag == 1 and index.tag == 0 }

  @fields[try @locate(record, index)]
}

// Returns false if the access has to go to a handler.
pub fn Records.set(edit self, record: Word, index: Word, value: Word) -> Bool {
  claim result == ((old self).get(record, index) is not none)
  claim if result { @get(record, index) == value } else { identical(self, old self) }
  claim every other: Word {
    every at: Word {
      (other == record and at == index) or @get(other, at) == (old self).get(other, at)
    }
  }

  position = @locate(record, index) else return false
  @fields[position] = value
  true
}

// Returns a copy of the fields of the record with this number.
pub fn Records.record(self, number: i32) -> List<Word>? {
  (start, end) = try @extent(number)
  copy @fields[start..end]
}

fn Records.locate(self, record: Word, index: Word) -> Int? {
  if record.tag != record_tag or index.tag != small_tag { return none }
  (start, end) = try @extent(record.payload)
  if 0 <= index.payload < end - start { start + index.payload } else { none }
}

fn Records.extent(self, number: i32) -> (Int, Int)? {
  if not (0 <= number < @bounds.size - 1) { return none }
  (Int(@bounds[number]), Int(@bounds[Int(number) + 1]))
}
