// A word as one number: its signed payload, plus its tag times 2^33. A small integer is then just
// its value, and every other word is far above those, so one comparison often checks both a tag and
// a range.
import ./word { Tag, Word, tag_count }

must not panic

const tag_shift = 33

pub type Packed = Int where -(1 << 31) <= it < ((tag_count - 1) << tag_shift) + (1 << 31)

pub fn with_tag(tag: Tag, payload: i32) -> Packed { (Int(tag) << tag_shift) + payload }

pub fn tag_of(word: Packed) -> Tag { u8((word + (1 << 31)) >> tag_shift) }

pub fn payload_of(word: Packed) -> i32 { i32.wrap(word) }

pub fn is_small(number: Int) -> Bool { Int(i32.wrap(number)) == number }

pub fn are_small(left: Packed, right: Packed) -> Bool { left + right < 1 << 32 }

pub fn pack(word: Word) -> Packed { with_tag(word.tag, word.payload) }

pub fn unpack(word: Packed) -> Word { Word { tag: tag_of(word), payload: payload_of(word) } }

claim every word: Word { unpack(pack(word)) == word }

// The one comparison is right for any two words.
claim every left: Word {
  every right: Word {
    are_small(pack(left), pack(right)) == (left.tag == 0 and right.tag == 0)
  }
}

// No tag can cancel out, so a sum that looks small is the true sum of two small integers.
claim every left: Word {
  every right: Word {
    is_small(pack(left) + pack(right))
      == (left.tag == 0 and right.tag == 0 and -(1 << 31) <= left.payload + right.payload < 1 << 31)
  }
}
