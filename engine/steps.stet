// What each op does. A step is given its first operand. It returns false if it can't finish, and
// then nothing has changed, or if it has jumped and the hot loop has to pause.

part of cursor

inline fn Cursor.left(self, state: State) -> Packed { state.slots[@op().b] }
inline fn Cursor.right(self, state: State) -> Packed { state.slots[@op().c] }
inline fn Cursor.raw_right(self, state: State) -> i32 { payload_of(@right(state)) }

inline fn Cursor.advance(edit self) -> Bool {
  @next += 1
  true
}

inline fn Cursor.finish(edit self, answer: Packed, edit state: State) -> Bool {
  state.slots[@op().a] = answer
  @last = answer
  @advance()
}

inline fn Cursor.finish_if_small(
  edit self,
  operation: Operation,
  exact: Int,
  edit counts: Counts,
  edit state: State,
) -> Bool {
  if not is_small(exact) { return false }
  counts.count(operation)
  @finish(exact, edit state)
}

inline fn Cursor.add(edit self, left: Packed, edit counts: Counts, edit state: State) -> Bool {
  @finish_if_small(:add, left + @right(state), edit counts, edit state)
}

inline fn Cursor.subtract(edit self, left: Packed, edit counts: Counts, edit state: State) -> Bool {
  right = @right(state)
  is_small(right) and @finish_if_small(:subtract, left - right, edit counts, edit state)
}

inline fn Cursor.multiply(edit self, left: Packed, edit counts: Counts, edit state: State) -> Bool {
  right = @right(state)
  are_small(left, right)
    and @finish_if_small(
      :multiply,
      Int(payload_of(left)) * payload_of(right),
      edit counts,
      edit state,
    )
}

inline fn Cursor.divide(edit self, left: Packed, edit counts: Counts, edit state: State) -> Bool {
  right = @right(state)
  if not are_small(left, right) or right == 0 { return false }

  // A shift rounds differently, but that only affects a quotient that isn't exact.
  quotient = if right & (right - 1) == 0 { left >> right.trailing_zeros() } else { left / right }
  quotient * right == left and @finish_if_small(:divide, quotient, edit counts, edit state)
}

inline fn Cursor.less(edit self, left: Packed, edit counts: Counts, edit state: State) -> Bool {
  right = @right(state)
  can_compare(:less, left, right, edit counts) and @finish(Int(left < right), edit state)
}

inline fn Cursor.equal(edit self, left: Packed, edit counts: Counts, edit state: State) -> Bool {
  right = @right(state)
  can_compare(:equal, left, right, edit counts) and @finish(Int(left == right), edit state)
}

inline fn can_compare(
  operation: Operation,
  left: Packed,
  right: Packed,
  edit counts: Counts,
) -> Bool {
  if not are_small(left, right) { return false }
  counts.count(operation)
  true
}

inline fn Cursor.get_field(
  edit self,
  record: Packed,
  edit counts: Counts,
  edit state: State,
) -> Bool {
  @get_from(state.records.extent(record) else return false, edit counts, edit state)
}

inline fn Cursor.set_field(
  edit self,
  record: Packed,
  edit counts: Counts,
  edit state: State,
) -> Bool {
  @set_in(state.records.extent(record) else return false, edit counts, edit state)
}

// These run two ops on one record, and only look it up once.
inline fn Cursor.get_field_twice(
  edit self,
  record: Packed,
  edit counts: Counts,
  edit state: State,
) -> Bool {
  extent = state.records.extent(record) else return false
  @get_from(extent, edit counts, edit state) and @get_from(extent, edit counts, edit state)
}

inline fn Cursor.set_field_twice(
  edit self,
  record: Packed,
  edit counts: Counts,
  edit state: State,
) -> Bool {
  extent = state.records.extent(record) else return false
  @set_in(extent, edit counts, edit state) and @set_in(extent, edit counts, edit state)
}

inline fn Cursor.get_from(
  edit self,
  extent: Extent,
  edit counts: Counts,
  edit state: State,
) -> Bool {
  position = extent.locate(@right(state)) else return false
  counts.count(:get_field)
  @finish(state.records.read(position), edit state)
}

// This writes the value's register too, as a handler would, since the value may be from its origin.
inline fn Cursor.set_in(edit self, extent: Extent, edit counts: Counts, edit state: State) -> Bool {
  position = extent.locate(@right(state)) else return false
  value = state.slots[@op().stored]
  state.records.write(position, value)
  counts.count(:set_field)
  @finish(value, edit state)
}

inline fn Cursor.raw_add(edit self, left: Packed, edit state: State) -> Bool {
  @finish(i32.wrap(left + @right(state)), edit state)
}

inline fn Cursor.raw_subtract(edit self, left: Packed, edit state: State) -> Bool {
  @finish(i32.wrap(left - @right(state)), edit state)
}

inline fn Cursor.raw_multiply(edit self, left: Packed, edit state: State) -> Bool {
  @finish(i32.wrap(left *% @right(state)), edit state)
}

inline fn Cursor.raw_multiply_high(edit self, left: Packed, edit state: State) -> Bool {
  @finish((Int(payload_of(left)) * @raw_right(state)) >> 32, edit state)
}

inline fn Cursor.raw_divide(edit self, left: Packed, edit state: State) -> Bool {
  divisor = @raw_right(state)
  divisor != 0 and @finish(i32.wrap(Int(payload_of(left)) / divisor), edit state)
}

inline fn Cursor.raw_and(edit self, left: Packed, edit state: State) -> Bool {
  @finish(i32.wrap(left & @right(state)), edit state)
}

inline fn Cursor.raw_or(edit self, left: Packed, edit state: State) -> Bool {
  @finish(i32.wrap(left | @right(state)), edit state)
}

inline fn Cursor.raw_xor(edit self, left: Packed, edit state: State) -> Bool {
  @finish(i32.wrap(left ^ @right(state)), edit state)
}

inline fn Cursor.raw_shift_left(edit self, left: Packed, edit state: State) -> Bool {
  @finish(i32.wrap(left <<% (@right(state) & 31)), edit state)
}

inline fn Cursor.raw_shift_right(edit self, left: Packed, edit state: State) -> Bool {
  @finish(payload_of(left) >> (@right(state) & 31), edit state)
}

inline fn Cursor.raw_less(edit self, left: Packed, edit state: State) -> Bool {
  @finish(Int(payload_of(left) < @raw_right(state)), edit state)
}

inline fn Cursor.raw_below(edit self, left: Packed, edit state: State) -> Bool {
  @finish(Int(u32.wrap(left) < u32.wrap(@right(state))), edit state)
}

inline fn Cursor.raw_equal(edit self, left: Packed, edit state: State) -> Bool {
  @finish(Int(payload_of(left) == @raw_right(state)), edit state)
}

inline fn Cursor.constant(edit self, edit state: State) -> Bool {
  @finish(state.code.sites[@next].literal, edit state)
}

inline fn Cursor.move(edit self, left: Packed, edit state: State) -> Bool {
  @finish(left, edit state)
}

inline fn Cursor.tag_of(edit self, left: Packed, edit state: State) -> Bool {
  @finish(tag_of(left), edit state)
}

inline fn Cursor.retag(edit self, left: Packed, edit state: State) -> Bool {
  @finish(with_tag(@op().c, payload_of(left)), edit state)
}

inline fn Cursor.new_record(edit self, size: Packed, edit state: State) -> Bool {
  if not (0 <= size < state.free_words) { return false }
  state.free_words -= size + 1
  @finish(state.records.add_record(size), edit state)
}

inline fn Cursor.output(edit self, value: Packed, edit state: State) -> Bool {
  if state.free_words == 0 { return false }
  state.free_words -= 1
  state.results.push(unpack(value))
  @advance()
}

inline fn Cursor.resume(edit self, answer: Packed, counts: Counts, edit state: State) -> Bool {
  @leave(counts, edit state)
  @finish(answer, edit state)
}

inline fn Cursor.end_leaf(edit self, answer: Packed, edit state: State) -> Bool {
  @next = state.leaf_caller
  @finish(answer, edit state)
}

inline fn Cursor.jump_if(edit self, is_taken: Bool, state: State) -> Bool {
  if not is_taken { return @advance() }

  link = @code.links[@next]
  @unchecked = @unchecked.checked_add(link.charge.unchecked) else panic("x")
  @fuel = @fuel.checked_sub(link.charge.cycles) else panic("x")
  @next = link.to
  @fuel >= state.pause_below
}

// These two run a comparison and then a jump, when nothing else reads the comparison's result.
inline fn Cursor.jump_if_less(
  edit self,
  left: Packed,
  wanted: Bool,
  edit counts: Counts,
  state: State,
) -> Bool {
  right = @right(state)
  can_compare(:less, left, right, edit counts)
    and @advance()
    and @jump_if((left < right) == wanted, state)
}

inline fn Cursor.jump_if_equal(
  edit self,
  left: Packed,
  wanted: Bool,
  edit counts: Counts,
  state: State,
) -> Bool {
  right = @right(state)
  can_compare(:equal, left, right, edit counts)
    and @advance()
    and @jump_if((left == right) == wanted, state)
}
