const largest = Word.small(i32.max_value())
const smallest = Word.small(i32.min_value())

test "results at the ends of the range are direct, and those one beyond aren't" {
  expect add(Word.small(2_147_483_646), Word.small(1)) == largest
  expect add(largest, Word.small(1)) is none
  expect add(smallest, Word.small(-1)) is none
  expect subtract(Word.small(-1), largest) == smallest
  expect subtract(Word.small(0), smallest) is none
  expect multiply(Word.small(-65_536), Word.small(32_768)) == smallest
  expect multiply(Word.small(65_536), Word.small(32_768)) is none
}

test "only a division with a whole, small quotient is direct" {
  expect divide(Word.small(-12), Word.small(4)) == Word.small(-3)
  expect divide(Word.small(7), Word.small(2)) is none
  expect divide(Word.small(0), Word.small(0)) is none
  expect divide(smallest, Word.small(-1)) is none
}

test "comparisons are signed, and give 1 or 0" {
  expect less(smallest, largest) == Word.small(1)
  expect less(largest, largest) == Word.small(0)
  expect equal(largest, largest) == Word.small(1)
  expect equal(smallest, largest) == Word.small(0)
}

test "no other tag is direct, on either side" {
  other = Word { tag: u8(each(1..16)), payload: 1 }
  one = Word.small(1)
  (left, right) = each((other, one), (one, other), (other, other))
  expect add(left, right) is none and subtract(left, right) is none
  expect multiply(left, right) is none and divide(left, right) is none
  expect less(left, right) is none and equal(left, right) is none
}
