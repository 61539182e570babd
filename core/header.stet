// How a handler's header is written in bytes. It takes eight:
//
//   byte 0       the opcode that it handles, from 0 to 7
//   bytes 1-2    the tags of the left and right operands, or 255 for any tag
//   byte 3       ignored
//   bytes 4-7    the number of instructions, lowest byte first
import ./format { is_entry }
import ./instruction { Operation }
import ./table { Pattern }
import ./word { Tag }

must not panic

pub const header_size = 8
const wildcard: u8 = 255

pub fn write_header(pattern: Pattern, count: u32, edit bytes: List<u8>) {
  Pattern { operation, left, right } = pattern
  bytes.extend([u8(Int(operation)), left else wildcard, right else wildcard, 0])
  bytes.put_le32(count)
}

// Whether the header at this offset is for this pattern.
pub spec fn names(bytes: [u8], offset: Int, pattern: Pattern) -> Bool {
  0 <= offset <= bytes.size - 8
    and bytes[offset] == Int(pattern.operation)
    and bytes[offset + 1] == (if pattern.left is some(tag) { Int(tag) } else { 255 })
    and bytes[offset + 2] == (if pattern.right is some(tag) { Int(tag) } else { 255 })
}

// Returns none if the operation or a tag is unknown.
pub fn decode_pattern(header: [u8]) -> Pattern? {
  require header.size == header_size

  claim (result is not none) == is_entry(header)
  claim if result is some(pattern) { names(header, 0, pattern) }

  Pattern {
    operation: try Operation.all.get(header[0]),
    left: if header[1] == wildcard { none } else { try Tag.of(header[1]) },
    right: if header[2] == wildcard { none } else { try Tag.of(header[2]) },
  }
}
