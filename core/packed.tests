fn edge_word() -> Word {
  Word { tag: u8(each(0, 1, 15)), payload: each(i32.min_value(), -1, 0, i32.max_value()) }
}

test "a word survives packing" (word: Word) { expect unpack(pack(word)) == word }

test "tags are told apart at the ends of the payload's range" {
  (left, right) = (edge_word(), edge_word())
  expect unpack(pack(left)) == left and is_small(pack(left)) == (left.tag == 0)
  expect are_small(pack(left), pack(right)) == (left.tag == 0 and right.tag == 0)
}
