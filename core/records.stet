// The records that a program has made. A record's word has its number as the payload, and not an
// address, so a word that's forged with retag can't reach across the edge of a record.
import ./packed { Packed, is_small, pack, payload_of, tag_of, unpack, with_tag }
import ./word { Tag, Word, record_tag }

must not panic

// A number of records or of fields.
type Count = Int where 0 <= it < 1 << 31

const record_zero = with_tag(record_tag, 0)

type RecordWord = Int where record_zero <= it < record_zero + (1 << 31)

// The next three let the lists grow less often, for a little unused memory. No answer depends on
// their values.

// Even a new batch has room to spare, so that its first few records don't each have to make room.
const first_spare_records = 3

// Records of mixed sizes each start a batch. With these extra fields, the next few small ones fit.
const spare_payloads = 32

// Fields tend to be filled in order, so this makes room for the tags of the next stores too.
const spare_tags = 64

pub type Records {
  payloads: List<i32> = [],  // This ends with some zeros, for the next few records.

  // This only reaches as far as other tags than 0 have been stored, so numbers take four bytes.
  tags: List<Tag> = [],

  // Each of the first `listed` records has the fields from bounds[n] up to bounds[n + 1].
  listed: Count = 0,
  bounds: List<u32> = [0],

  // The newest records that are all of one size are a batch, and are found by multiplying.
  batch_first: RecordWord = record_zero,
  batch_start: Count = 0,
  batch_count: Count = 0,
  batch_size: Count = 0,
  batch_room: Count = 0,  // How many it can have before the payloads have to grow.
} where bounds.size == listed + 1
  claim @batch_first == with_tag(record_tag, i32(@listed))
  claim @bounds[@listed] == @batch_start
  claim @batch_count <= @batch_room and @field_count() < 1 << 31
  claim @batch_start + @batch_room * @batch_size <= @payloads.size
  claim every position in @field_count()..@payloads.size { @payloads[position] == 0 }
  claim every position in @field_count()..@tags.size { @tags[position] == 0 }
  claim every j in 0..@bounds.size {
    every i in 0..j { @bounds[i] <= @bounds[j] }
  }

pub fn Records.new() -> Records {
  claim result.words_used() == 0 and result.count() == 0
  claim every record: Word {
    every index: Word { result.get(record, index) is none }
  }

  Records {}
}

pub spec fn Records.count(self) -> Int { @listed + @batch_count }

// A record takes a word for each field, and one for itself.
pub fn Records.words_used(self) -> Int { @field_count() + @listed + @batch_count }

pub fn Records.field_count(self) -> Int { @batch_start + @batch_count * @batch_size }

// Makes a record whose fields are all the small integer 0.
pub fn Records.allocate(edit self, size: Size) -> Word {
  require @words_used() + size < i32.max_value()

  // Records are numbered from 0, so even an empty one has a word of its own.
  claim result.tag == 1 and result.payload == old @count() and @count() == old @count() + 1

  // The record is a new one, with just the fields that were asked for.
  claim every index: Word {
    (old self).get(result, index) is none
      and @get(result, index)
        == if index.tag == 0 and 0 <= index.payload < size { Word.small(0) } else { none }
  }

  claim every other: Word {
    every index: Word {
      other == result or @get(other, index) == (old self).get(other, index)
    }
  }

  claim @words_used() == old @words_used() + size + 1

  unpack(@add_record(size))
}

pub inline fn Records.add_record(edit self, size: Count) -> Packed {
  require @has_room(size) or @words_used() + size < i32.max_value()

  proved require @words_used() + size < i32.max_value()

  if not @has_room(size) { @make_room(size) }

  @batch_count += 1
  @batch_first + @batch_count - 1
}

pub fn Records.has_room(self, size: Int) -> Bool {
  size == @batch_size and @batch_count < @batch_room
}

fn Records.make_room(edit self, size: Count) {
  require @words_used() + size < i32.max_value()

  if size != @batch_size {
    for done in 0..@batch_count { @bounds.push(u32(@batch_start + (done + 1) * @batch_size)) }
    @batch_start += @batch_count * @batch_size
    @batch_first += @batch_count
    @listed += @batch_count
    (@batch_count, @batch_size) = (0, size)
  }

  // The spare room doubles with the batch, up to some 16 KB.
  spare = min(@batch_count + first_spare_records, 4096 >> size.bit_width())
  @batch_room = Count.of(@batch_count + 1 + spare) else (@batch_count + 1)
  needed = @batch_start + @batch_room * size
  if needed > @payloads.size { @payloads.grow_to(needed + spare_payloads, 0) }
}

// Returns none if the access has to go to a handler.
pub fn Records.get(self, record: Word, index: Word) -> Word? {
  claim if result is not none {
    record.tag == 1 and 0 <= record.payload < @count() and index.tag == 0
  }

  unpack(@read(try @locate(pack(record), pack(index))))
}

// Returns false if the access has to go to a handler.
pub fn Records.set(edit self, record: Word, index: Word, value: Word) -> Bool {
  claim result == ((old self).get(record, index) is not none)
  claim if result { @get(record, index) == value } else { identical(self, old self) }
  claim every other: Word {
    every at: Word {
      (other == record and at == index) or @get(other, at) == (old self).get(other, at)
    }
  }

  claim @words_used() == old @words_used() and @count() == old @count()

  position = @locate(pack(record), pack(index)) else return false
  @write(position, pack(value))
  true
}

// These two are `set` and `allocate` for a proof, which can't edit.
pub fn Records.with_field(self, record: Word, index: Word, value: Word) -> Records {
  claim never panics
  claim terminates

  var changed = self
  _ = changed.set(record, index, value)
  changed
}

pub fn Records.with_record(self, size: Size) -> (Records, Word) {
  require @words_used() + size < i32.max_value()

  claim never panics
  claim terminates

  var changed = self
  record = changed.allocate(size)
  (changed, record)
}

// Returns a copy of the fields of the record with this number.
pub fn Records.record(self, number: i32) -> List<Word>? {
  claim never panics
  claim @is_record(number, result)

  extent = try @extent(with_tag(record_tag, number))
  List.filled_by(extent.size, index => unpack(@read(extent.start + index)))
}

// Whether these are just the fields that the program could read, or none if it made no such record.
pub spec fn Records.is_record(self, number: i32, fields: List<Word>?) -> Bool {
  words = fields else return not (0 <= number < @count())
  0 <= number < @count() and words.size < 1 << 31 and every index: i32 {
    @get(Word { tag: 1, payload: number }, Word.small(index)) == words.get(index)
  }
}

// The positions of one record's fields.
pub type Extent { start: Position, size: u32 }

type Position = Int where 0 <= it <= 1 << 62

// Returns none unless the word has the record tag, and names a record.
pub inline fn Records.extent(self, record: Packed) -> Extent? {
  place = record - @batch_first
  if is_index(place, @batch_count) {
    return Extent { start: @batch_start + place * @batch_size, size: u32(@batch_size) }
  }

  number = place + @listed
  if not is_index(number, @listed) { return none }
  Extent { start: @bounds[number], size: @bounds[number + 1] - @bounds[number] }
}

// Returns a field's position, or none if the access has to go to a handler.
pub inline fn Records.locate(self, record: Packed, index: Packed) -> Int? {
  (try @extent(record)).locate(index)
}

pub inline fn Extent.locate(self, index: Packed) -> Int? {
  if is_index(index, @size) { @start + index } else { none }
}

// Whether 0 <= number < size, in one comparison. No word with a tag passes.
inline fn is_index(number: Int, size: Int) -> Bool { u64.wrap(number) < u64.wrap(size) }

pub inline fn Records.read(self, position: Int) -> Packed {
  proved require 0 <= position < @field_count()

  payload = @payloads.get(position) else panic("a position comes from locate")
  if position < @tags.size { with_tag(@tags[position], payload) } else { payload }
}

pub inline fn Records.write(edit self, position: Int, value: Packed) {
  proved require 0 <= position < @field_count()

  edit payload = @payloads.get(position) else panic("a position comes from locate")
  payload = payload_of(value)
  if position >= @tags.size {
    if is_small(value) { return }
    @tags.grow_to(position + spare_tags, 0)
  }

  @tags[position] = tag_of(value)
}
