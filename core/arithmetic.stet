// The arithmetic that the hardware finishes by itself. Each function returns none for a case that
// has to go to a handler.
import ./instruction { Operation }
import ./word { Word, small_tag }

must not panic

pub fn add(left: Word, right: Word) -> Word? {
  claim is_direct_answer(result, left, right, left.payload + right.payload)

  if not are_small(left, right) { return none }
  Word.small(try left.payload.checked_add(right.payload))
}

pub fn subtract(left: Word, right: Word) -> Word? {
  claim is_direct_answer(result, left, right, left.payload - right.payload)

  if not are_small(left, right) { return none }
  Word.small(try left.payload.checked_sub(right.payload))
}

pub fn multiply(left: Word, right: Word) -> Word? {
  claim is_direct_answer(result, left, right, left.payload * right.payload)

  if not are_small(left, right) { return none }
  Word.small(try left.payload.checked_mul(right.payload))
}

// Languages disagree about 7 / 2, so a division that leaves a remainder is left to a handler.
pub fn divide(left: Word, right: Word) -> Word? {
  claim if right.payload != 0 and left.payload % right.payload == 0 {
    is_direct_answer(result, left, right, left.payload / right.payload)
  } else {
    result is none
  }

  if not are_small(left, right) { return none }
  quotient = try left.payload.checked_div(right.payload)
  if left.payload % right.payload == 0 { Word.small(quotient) } else { none }
}

pub fn less(left: Word, right: Word) -> Word? {
  claim is_direct_answer(result, left, right, Int(left.payload < right.payload))

  if are_small(left, right) { Word.flag(left.payload < right.payload) } else { none }
}

pub fn equal(left: Word, right: Word) -> Word? {
  claim is_direct_answer(result, left, right, Int(left.payload == right.payload))

  if are_small(left, right) { Word.flag(left.payload == right.payload) } else { none }
}

fn are_small(left: Word, right: Word) -> Bool { (left.tag | right.tag) == small_tag }

// There's an answer exactly when both operands are small integers and the exact result is one too.
spec fn is_direct_answer(answer: Word?, left: Word, right: Word, exact: Int) -> Bool {
  if left.tag == 0 and right.tag == 0 and -(1 << 31) <= exact < 1 << 31 {
    answer is some(word) and word.tag == 0 and word.payload == exact
  } else {
    answer is none
  }
}

// The rule for any arithmetic or comparison: its direct answer, or none if it goes to a handler.
pub spec fn direct_answer(operation: Operation, left: Word, right: Word) -> Word? {
  (x, y) = (Int(left.payload), Int(right.payload))
  exact = match operation {
    :add => x + y
    :subtract => x - y
    :multiply => x * y
    :divide if y != 0 and x % y == 0 => x / y
    :less => Int(x < y)
    :equal => Int(x == y)
    else => return none
  }

  if left.tag != 0 or right.tag != 0 or not (-(1 << 31) <= exact < 1 << 31) { return none }
  Word { tag: 0, payload: i32(exact) }
}
