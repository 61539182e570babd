// Generated by make_kinds.py. Edit that, and not this.

part of cursor

pub type Kind =
  | add
  | subtract
  | multiply
  | divide
  | less
  | equal
  | get_field
  | set_field
  | raw_add
  | raw_subtract
  | raw_multiply
  | raw_multiply_high
  | raw_divide
  | raw_and
  | raw_or
  | raw_xor
  | raw_shift_left
  | raw_shift_right
  | raw_less
  | raw_below
  | raw_equal
  | move
  | tag_of
  | retag
  | new_record
  | output
  | jump_if
  | jump_unless
  | resume
  | constant
  | jump
  | halt
  | abort
  | chained_add
  | chained_subtract
  | chained_multiply
  | chained_divide
  | chained_less
  | chained_equal
  | chained_get_field
  | chained_set_field
  | chained_raw_add
  | chained_raw_subtract
  | chained_raw_multiply
  | chained_raw_multiply_high
  | chained_raw_divide
  | chained_raw_and
  | chained_raw_or
  | chained_raw_xor
  | chained_raw_shift_left
  | chained_raw_shift_right
  | chained_raw_less
  | chained_raw_below
  | chained_raw_equal
  | chained_move
  | chained_tag_of
  | chained_retag
  | chained_new_record
  | chained_output
  | chained_jump_if
  | chained_jump_unless
  | chained_resume
  | jump_if_less
  | jump_unless_less
  | jump_if_equal
  | jump_unless_equal
  | get_field_twice
  | set_field_twice
  | end_leaf
  | chained_jump_if_less
  | chained_jump_unless_less
  | chained_jump_if_equal
  | chained_jump_unless_equal
  | chained_get_field_twice
  | chained_set_field_twice
  | chained_end_leaf
  | raw_add_then_chained_end_leaf
  | raw_subtract_then_chained_end_leaf
  | raw_multiply_then_chained_end_leaf
  | raw_and_then_chained_end_leaf
  | raw_xor_then_chained_end_leaf
  | raw_less_then_chained_end_leaf
  | raw_equal_then_chained_end_leaf
  | retag_then_chained_end_leaf
  | chained_raw_add_then_chained_end_leaf
  | chained_raw_subtract_then_chained_end_leaf
  | chained_raw_multiply_then_chained_end_leaf
  | chained_raw_and_then_chained_end_leaf
  | chained_raw_xor_then_chained_end_leaf
  | chained_raw_less_then_chained_end_leaf
  | chained_raw_equal_then_chained_end_leaf
  | chained_retag_then_chained_end_leaf
  | add_then_add
  | add_then_subtract
  | add_then_multiply
  | add_then_raw_add
  | add_then_raw_multiply
  | add_then_raw_and
  | add_then_raw_xor
  | add_then_raw_shift_right
  | add_then_chained_add
  | add_then_chained_subtract
  | add_then_chained_multiply
  | add_then_chained_raw_add
  | add_then_chained_raw_multiply
  | add_then_chained_raw_and
  | add_then_chained_raw_xor
  | add_then_chained_raw_shift_right
  | subtract_then_add
  | subtract_then_subtract
  | subtract_then_multiply
  | subtract_then_raw_add
  | subtract_then_raw_multiply
  | subtract_then_raw_and
  | subtract_then_raw_xor
  | subtract_then_raw_shift_right
  | subtract_then_chained_add
  | subtract_then_chained_subtract
  | subtract_then_chained_multiply
  | subtract_then_chained_raw_add
  | subtract_then_chained_raw_multiply
  | subtract_then_chained_raw_and
  | subtract_then_chained_raw_xor
  | subtract_then_chained_raw_shift_right
  | multiply_then_add
  | multiply_then_subtract
  | multiply_then_multiply
  | multiply_then_raw_add
  | multiply_then_raw_multiply
  | multiply_then_raw_and
  | multiply_then_raw_xor
  | multiply_then_raw_shift_right
  | multiply_then_chained_add
  | multiply_then_chained_subtract
  | multiply_then_chained_multiply
  | multiply_then_chained_raw_add
  | multiply_then_chained_raw_multiply
  | multiply_then_chained_raw_and
  | multiply_then_chained_raw_xor
  | multiply_then_chained_raw_shift_right
  | raw_add_then_add
  | raw_add_then_subtract
  | raw_add_then_multiply
  | raw_add_then_raw_add
  | raw_add_then_raw_multiply
  | raw_add_then_raw_and
  | raw_add_then_raw_xor
  | raw_add_then_raw_shift_right
  | raw_add_then_chained_add
  | raw_add_then_chained_subtract
  | raw_add_then_chained_multiply
  | raw_add_then_chained_raw_add
  | raw_add_then_chained_raw_multiply
  | raw_add_then_chained_raw_and
  | raw_add_then_chained_raw_xor
  | raw_add_then_chained_raw_shift_right
  | raw_multiply_then_add
  | raw_multiply_then_subtract
  | raw_multiply_then_multiply
  | raw_multiply_then_raw_add
  | raw_multiply_then_raw_multiply
  | raw_multiply_then_raw_and
  | raw_multiply_then_raw_xor
  | raw_multiply_then_raw_shift_right
  | raw_multiply_then_chained_add
  | raw_multiply_then_chained_subtract
  | raw_multiply_then_chained_multiply
  | raw_multiply_then_chained_raw_add
  | raw_multiply_then_chained_raw_multiply
  | raw_multiply_then_chained_raw_and
  | raw_multiply_then_chained_raw_xor
  | raw_multiply_then_chained_raw_shift_right
  | raw_and_then_add
  | raw_and_then_subtract
  | raw_and_then_multiply
  | raw_and_then_raw_add
  | raw_and_then_raw_multiply
  | raw_and_then_raw_and
  | raw_and_then_raw_xor
  | raw_and_then_raw_shift_right
  | raw_and_then_chained_add
  | raw_and_then_chained_subtract
  | raw_and_then_chained_multiply
  | raw_and_then_chained_raw_add
  | raw_and_then_chained_raw_multiply
  | raw_and_then_chained_raw_and
  | raw_and_then_chained_raw_xor
  | raw_and_then_chained_raw_shift_right
  | raw_xor_then_add
  | raw_xor_then_subtract
  | raw_xor_then_multiply
  | raw_xor_then_raw_add
  | raw_xor_then_raw_multiply
  | raw_xor_then_raw_and
  | raw_xor_then_raw_xor
  | raw_xor_then_raw_shift_right
  | raw_xor_then_chained_add
  | raw_xor_then_chained_subtract
  | raw_xor_then_chained_multiply
  | raw_xor_then_chained_raw_add
  | raw_xor_then_chained_raw_multiply
  | raw_xor_then_chained_raw_and
  | raw_xor_then_chained_raw_xor
  | raw_xor_then_chained_raw_shift_right
  | raw_shift_right_then_add
  | raw_shift_right_then_subtract
  | raw_shift_right_then_multiply
  | raw_shift_right_then_raw_add
  | raw_shift_right_then_raw_multiply
  | raw_shift_right_then_raw_and
  | raw_shift_right_then_raw_xor
  | raw_shift_right_then_raw_shift_right
  | raw_shift_right_then_chained_add
  | raw_shift_right_then_chained_subtract
  | raw_shift_right_then_chained_multiply
  | raw_shift_right_then_chained_raw_add
  | raw_shift_right_then_chained_raw_multiply
  | raw_shift_right_then_chained_raw_and
  | raw_shift_right_then_chained_raw_xor
  | raw_shift_right_then_chained_raw_shift_right
  | chained_add_then_add
  | chained_add_then_subtract
  | chained_add_then_multiply
  | chained_add_then_raw_add
  | chained_add_then_raw_multiply
  | chained_add_then_raw_and
  | chained_add_then_raw_xor
  | chained_add_then_raw_shift_right
  | chained_add_then_chained_add
  | chained_add_then_chained_subtract
  | chained_add_then_chained_multiply
  | chained_add_then_chained_raw_add
  | chained_add_then_chained_raw_multiply
  | chained_add_then_chained_raw_and
  | chained_add_then_chained_raw_xor
  | chained_add_then_chained_raw_shift_right
  | chained_subtract_then_add
  | chained_subtract_then_subtract
  | chained_subtract_then_multiply
  | chained_subtract_then_raw_add
  | chained_subtract_then_raw_multiply
  | chained_subtract_then_raw_and
  | chained_subtract_then_raw_xor
  | chained_subtract_then_raw_shift_right
  | chained_subtract_then_chained_add
  | chained_subtract_then_chained_subtract
  | chained_subtract_then_chained_multiply
  | chained_subtract_then_chained_raw_add
  | chained_subtract_then_chained_raw_multiply
  | chained_subtract_then_chained_raw_and
  | chained_subtract_then_chained_raw_xor
  | chained_subtract_then_chained_raw_shift_right
  | chained_multiply_then_add
  | chained_multiply_then_subtract
  | chained_multiply_then_multiply
  | chained_multiply_then_raw_add
  | chained_multiply_then_raw_multiply
  | chained_multiply_then_raw_and
  | chained_multiply_then_raw_xor
  | chained_multiply_then_raw_shift_right
  | chained_multiply_then_chained_add
  | chained_multiply_then_chained_subtract
  | chained_multiply_then_chained_multiply
  | chained_multiply_then_chained_raw_add
  | chained_multiply_then_chained_raw_multiply
  | chained_multiply_then_chained_raw_and
  | chained_multiply_then_chained_raw_xor
  | chained_multiply_then_chained_raw_shift_right
  | chained_raw_add_then_add
  | chained_raw_add_then_subtract
  | chained_raw_add_then_multiply
  | chained_raw_add_then_raw_add
  | chained_raw_add_then_raw_multiply
  | chained_raw_add_then_raw_and
  | chained_raw_add_then_raw_xor
  | chained_raw_add_then_raw_shift_right
  | chained_raw_add_then_chained_add
  | chained_raw_add_then_chained_subtract
  | chained_raw_add_then_chained_multiply
  | chained_raw_add_then_chained_raw_add
  | chained_raw_add_then_chained_raw_multiply
  | chained_raw_add_then_chained_raw_and
  | chained_raw_add_then_chained_raw_xor
  | chained_raw_add_then_chained_raw_shift_right
  | chained_raw_multiply_then_add
  | chained_raw_multiply_then_subtract
  | chained_raw_multiply_then_multiply
  | chained_raw_multiply_then_raw_add
  | chained_raw_multiply_then_raw_multiply
  | chained_raw_multiply_then_raw_and
  | chained_raw_multiply_then_raw_xor
  | chained_raw_multiply_then_raw_shift_right
  | chained_raw_multiply_then_chained_add
  | chained_raw_multiply_then_chained_subtract
  | chained_raw_multiply_then_chained_multiply
  | chained_raw_multiply_then_chained_raw_add
  | chained_raw_multiply_then_chained_raw_multiply
  | chained_raw_multiply_then_chained_raw_and
  | chained_raw_multiply_then_chained_raw_xor
  | chained_raw_multiply_then_chained_raw_shift_right
  | chained_raw_and_then_add
  | chained_raw_and_then_subtract
  | chained_raw_and_then_multiply
  | chained_raw_and_then_raw_add
  | chained_raw_and_then_raw_multiply
  | chained_raw_and_then_raw_and
  | chained_raw_and_then_raw_xor
  | chained_raw_and_then_raw_shift_right
  | chained_raw_and_then_chained_add
  | chained_raw_and_then_chained_subtract
  | chained_raw_and_then_chained_multiply
  | chained_raw_and_then_chained_raw_add
  | chained_raw_and_then_chained_raw_multiply
  | chained_raw_and_then_chained_raw_and
  | chained_raw_and_then_chained_raw_xor
  | chained_raw_and_then_chained_raw_shift_right
  | chained_raw_xor_then_add
  | chained_raw_xor_then_subtract
  | chained_raw_xor_then_multiply
  | chained_raw_xor_then_raw_add
  | chained_raw_xor_then_raw_multiply
  | chained_raw_xor_then_raw_and
  | chained_raw_xor_then_raw_xor
  | chained_raw_xor_then_raw_shift_right
  | chained_raw_xor_then_chained_add
  | chained_raw_xor_then_chained_subtract
  | chained_raw_xor_then_chained_multiply
  | chained_raw_xor_then_chained_raw_add
  | chained_raw_xor_then_chained_raw_multiply
  | chained_raw_xor_then_chained_raw_and
  | chained_raw_xor_then_chained_raw_xor
  | chained_raw_xor_then_chained_raw_shift_right
  | chained_raw_shift_right_then_add
  | chained_raw_shift_right_then_subtract
  | chained_raw_shift_right_then_multiply
  | chained_raw_shift_right_then_raw_add
  | chained_raw_shift_right_then_raw_multiply
  | chained_raw_shift_right_then_raw_and
  | chained_raw_shift_right_then_raw_xor
  | chained_raw_shift_right_then_raw_shift_right
  | chained_raw_shift_right_then_chained_add
  | chained_raw_shift_right_then_chained_subtract
  | chained_raw_shift_right_then_chained_multiply
  | chained_raw_shift_right_then_chained_raw_add
  | chained_raw_shift_right_then_chained_raw_multiply
  | chained_raw_shift_right_then_chained_raw_and
  | chained_raw_shift_right_then_chained_raw_xor
  | chained_raw_shift_right_then_chained_raw_shift_right
  | add_then_jump
  | add_then_jump_if
  | add_then_jump_unless
  | add_then_chained_jump_if
  | add_then_chained_jump_unless
  | subtract_then_jump
  | subtract_then_jump_if
  | subtract_then_jump_unless
  | subtract_then_chained_jump_if
  | subtract_then_chained_jump_unless
  | multiply_then_jump
  | multiply_then_jump_if
  | multiply_then_jump_unless
  | multiply_then_chained_jump_if
  | multiply_then_chained_jump_unless
  | raw_add_then_jump
  | raw_add_then_jump_if
  | raw_add_then_jump_unless
  | raw_add_then_chained_jump_if
  | raw_add_then_chained_jump_unless
  | raw_multiply_then_jump
  | raw_multiply_then_jump_if
  | raw_multiply_then_jump_unless
  | raw_multiply_then_chained_jump_if
  | raw_multiply_then_chained_jump_unless
  | raw_and_then_jump
  | raw_and_then_jump_if
  | raw_and_then_jump_unless
  | raw_and_then_chained_jump_if
  | raw_and_then_chained_jump_unless
  | raw_xor_then_jump
  | raw_xor_then_jump_if
  | raw_xor_then_jump_unless
  | raw_xor_then_chained_jump_if
  | raw_xor_then_chained_jump_unless
  | raw_shift_right_then_jump
  | raw_shift_right_then_jump_if
  | raw_shift_right_then_jump_unless
  | raw_shift_right_then_chained_jump_if
  | raw_shift_right_then_chained_jump_unless
  | chained_add_then_jump
  | chained_add_then_jump_if
  | chained_add_then_jump_unless
  | chained_add_then_chained_jump_if
  | chained_add_then_chained_jump_unless
  | chained_subtract_then_jump
  | chained_subtract_then_jump_if
  | chained_subtract_then_jump_unless
  | chained_subtract_then_chained_jump_if
  | chained_subtract_then_chained_jump_unless
  | chained_multiply_then_jump
  | chained_multiply_then_jump_if
  | chained_multiply_then_jump_unless
  | chained_multiply_then_chained_jump_if
  | chained_multiply_then_chained_jump_unless
  | chained_raw_add_then_jump
  | chained_raw_add_then_jump_if
  | chained_raw_add_then_jump_unless
  | chained_raw_add_then_chained_jump_if
  | chained_raw_add_then_chained_jump_unless
  | chained_raw_multiply_then_jump
  | chained_raw_multiply_then_jump_if
  | chained_raw_multiply_then_jump_unless
  | chained_raw_multiply_then_chained_jump_if
  | chained_raw_multiply_then_chained_jump_unless
  | chained_raw_and_then_jump
  | chained_raw_and_then_jump_if
  | chained_raw_and_then_jump_unless
  | chained_raw_and_then_chained_jump_if
  | chained_raw_and_then_chained_jump_unless
  | chained_raw_xor_then_jump
  | chained_raw_xor_then_jump_if
  | chained_raw_xor_then_jump_unless
  | chained_raw_xor_then_chained_jump_if
  | chained_raw_xor_then_chained_jump_unless
  | chained_raw_shift_right_then_jump
  | chained_raw_shift_right_then_jump_if
  | chained_raw_shift_right_then_jump_unless
  | chained_raw_shift_right_then_chained_jump_if
  | chained_raw_shift_right_then_chained_jump_unless
  | get_field_then_jump
  | get_field_then_jump_if
  | get_field_then_jump_unless
  | get_field_then_chained_jump_if
  | get_field_then_chained_jump_unless
  | set_field_then_jump
  | set_field_then_jump_if
  | set_field_then_jump_unless
  | set_field_then_chained_jump_if
  | set_field_then_chained_jump_unless
  | add_then_jump_if_less
  | add_then_jump_unless_less
  | add_then_jump_if_equal
  | add_then_jump_unless_equal
  | add_then_chained_jump_if_less
  | add_then_chained_jump_unless_less
  | add_then_chained_jump_if_equal
  | add_then_chained_jump_unless_equal
  | subtract_then_jump_if_less
  | subtract_then_jump_unless_less
  | subtract_then_jump_if_equal
  | subtract_then_jump_unless_equal
  | subtract_then_chained_jump_if_less
  | subtract_then_chained_jump_unless_less
  | subtract_then_chained_jump_if_equal
  | subtract_then_chained_jump_unless_equal
  | get_field_then_jump_if_less
  | get_field_then_jump_unless_less
  | get_field_then_jump_if_equal
  | get_field_then_jump_unless_equal
  | get_field_then_chained_jump_if_less
  | get_field_then_chained_jump_unless_less
  | get_field_then_chained_jump_if_equal
  | get_field_then_chained_jump_unless_equal
  | get_field_then_chained_add
  | get_field_then_chained_subtract
  | get_field_then_chained_multiply
  | get_field_then_chained_raw_add
  | get_field_then_chained_raw_multiply
  | get_field_then_chained_raw_and
  | get_field_then_chained_raw_xor
  | get_field_then_chained_raw_shift_right
  | get_field_then_get_field
  | get_field_then_set_field
  | get_field_then_add
  | set_field_then_get_field
  | set_field_then_set_field
  | set_field_then_add
  | add_then_get_field
  | add_then_set_field
  | subtract_then_get_field
  | subtract_then_set_field
  | raw_and_then_get_field
  | raw_and_then_set_field
  | retag_then_chained_get_field
  | retag_then_chained_get_field_twice
  | retag_then_chained_resume
  | chained_retag_then_chained_get_field
  | chained_retag_then_chained_get_field_twice
  | chained_retag_then_chained_resume
  | new_record_then_chained_set_field
  | new_record_then_chained_set_field_twice
  | raw_less_then_chained_jump_if
  | raw_less_then_chained_jump_unless
  | raw_below_then_chained_jump_if
  | raw_below_then_chained_jump_unless
  | raw_equal_then_chained_jump_if
  | raw_equal_then_chained_jump_unless
  | chained_raw_less_then_chained_jump_if
  | chained_raw_less_then_chained_jump_unless
  | chained_raw_below_then_chained_jump_if
  | chained_raw_below_then_chained_jump_unless
  | chained_raw_equal_then_chained_jump_if
  | chained_raw_equal_then_chained_jump_unless
  | move_then_move
  | move_then_add
  | move_then_subtract
  | move_then_jump
  | raw_multiply_then_raw_multiply_high
  | chained_raw_multiply_then_raw_multiply_high
  | raw_add_then_chained_raw_below
  | chained_raw_add_then_chained_raw_below

// Runs all the ops that the next one's kind covers, as far as the first step that returns false.
pub inline fn Cursor.perform_kind(
  edit self,
  kind: Kind,
  edit counts: Counts,
  edit state: State,
) -> Bool {
  require @next + longest_kind <= @code.ops.size

  match kind {
    :add => @add(@left(state), edit counts, edit state)
    :subtract => @subtract(@left(state), edit counts, edit state)
    :multiply => @multiply(@left(state), edit counts, edit state)
    :divide => @divide(@left(state), edit counts, edit state)
    :less => @less(@left(state), edit counts, edit state)
    :equal => @equal(@left(state), edit counts, edit state)
    :get_field => @get_field(@left(state), edit counts, edit state)
    :set_field => @set_field(@left(state), edit counts, edit state)
    :raw_add => @raw_add(@left(state), edit state)
    :raw_subtract => @raw_subtract(@left(state), edit state)
    :raw_multiply => @raw_multiply(@left(state), edit state)
    :raw_multiply_high => @raw_multiply_high(@left(state), edit state)
    :raw_divide => @raw_divide(@left(state), edit state)
    :raw_and => @raw_and(@left(state), edit state)
    :raw_or => @raw_or(@left(state), edit state)
    :raw_xor => @raw_xor(@left(state), edit state)
    :raw_shift_left => @raw_shift_left(@left(state), edit state)
    :raw_shift_right => @raw_shift_right(@left(state), edit state)
    :raw_less => @raw_less(@left(state), edit state)
    :raw_below => @raw_below(@left(state), edit state)
    :raw_equal => @raw_equal(@left(state), edit state)
    :move => @move(@left(state), edit state)
    :tag_of => @tag_of(@left(state), edit state)
    :retag => @retag(@left(state), edit state)
    :new_record => @new_record(@left(state), edit state)
    :output => @output(@left(state), edit state)
    :jump_if => @jump_if(@left(state) != 0, state)
    :jump_unless => @jump_if(@left(state) == 0, state)
    :resume => @resume(@left(state), counts, edit state)
    :constant => @constant(edit state)
    :jump => @jump_if(true, state)
    :halt => false
    :abort => false
    :chained_add => @add(@last, edit counts, edit state)
    :chained_subtract => @subtract(@last, edit counts, edit state)
    :chained_multiply => @multiply(@last, edit counts, edit state)
    :chained_divide => @divide(@last, edit counts, edit state)
    :chained_less => @less(@last, edit counts, edit state)
    :chained_equal => @equal(@last, edit counts, edit state)
    :chained_get_field => @get_field(@last, edit counts, edit state)
    :chained_set_field => @set_field(@last, edit counts, edit state)
    :chained_raw_add => @raw_add(@last, edit state)
    :chained_raw_subtract => @raw_subtract(@last, edit state)
    :chained_raw_multiply => @raw_multiply(@last, edit state)
    :chained_raw_multiply_high => @raw_multiply_high(@last, edit state)
    :chained_raw_divide => @raw_divide(@last, edit state)
    :chained_raw_and => @raw_and(@last, edit state)
    :chained_raw_or => @raw_or(@last, edit state)
    :chained_raw_xor => @raw_xor(@last, edit state)
    :chained_raw_shift_left => @raw_shift_left(@last, edit state)
    :chained_raw_shift_right => @raw_shift_right(@last, edit state)
    :chained_raw_less => @raw_less(@last, edit state)
    :chained_raw_below => @raw_below(@last, edit state)
    :chained_raw_equal => @raw_equal(@last, edit state)
    :chained_move => @move(@last, edit state)
    :chained_tag_of => @tag_of(@last, edit state)
    :chained_retag => @retag(@last, edit state)
    :chained_new_record => @new_record(@last, edit state)
    :chained_output => @output(@last, edit state)
    :chained_jump_if => @jump_if(@last != 0, state)
    :chained_jump_unless => @jump_if(@last == 0, state)
    :chained_resume => @resume(@last, counts, edit state)
    :jump_if_less => @jump_if_less(@left(state), true, edit counts, state)
    :jump_unless_less => @jump_if_less(@left(state), false, edit counts, state)
    :jump_if_equal => @jump_if_equal(@left(state), true, edit counts, state)
    :jump_unless_equal => @jump_if_equal(@left(state), false, edit counts, state)
    :get_field_twice => @get_field_twice(@left(state), edit counts, edit state)
    :set_field_twice => @set_field_twice(@left(state), edit counts, edit state)
    :end_leaf => @end_leaf(@left(state), edit state)
    :chained_jump_if_less => @jump_if_less(@last, true, edit counts, state)
    :chained_jump_unless_less => @jump_if_less(@last, false, edit counts, state)
    :chained_jump_if_equal => @jump_if_equal(@last, true, edit counts, state)
    :chained_jump_unless_equal => @jump_if_equal(@last, false, edit counts, state)
    :chained_get_field_twice => @get_field_twice(@last, edit counts, edit state)
    :chained_set_field_twice => @set_field_twice(@last, edit counts, edit state)
    :chained_end_leaf => @end_leaf(@last, edit state)
    :raw_add_then_chained_end_leaf =>
      @raw_add(@left(state), edit state) and @end_leaf(@last, edit state)
    :raw_subtract_then_chained_end_leaf =>
      @raw_subtract(@left(state), edit state) and @end_leaf(@last, edit state)
    :raw_multiply_then_chained_end_leaf =>
      @raw_multiply(@left(state), edit state) and @end_leaf(@last, edit state)
    :raw_and_then_chained_end_leaf =>
      @raw_and(@left(state), edit state) and @end_leaf(@last, edit state)
    :raw_xor_then_chained_end_leaf =>
      @raw_xor(@left(state), edit state) and @end_leaf(@last, edit state)
    :raw_less_then_chained_end_leaf =>
      @raw_less(@left(state), edit state) and @end_leaf(@last, edit state)
    :raw_equal_then_chained_end_leaf =>
      @raw_equal(@left(state), edit state) and @end_leaf(@last, edit state)
    :retag_then_chained_end_leaf =>
      @retag(@left(state), edit state) and @end_leaf(@last, edit state)
    :chained_raw_add_then_chained_end_leaf =>
      @raw_add(@last, edit state) and @end_leaf(@last, edit state)
    :chained_raw_subtract_then_chained_end_leaf =>
      @raw_subtract(@last, edit state) and @end_leaf(@last, edit state)
    :chained_raw_multiply_then_chained_end_leaf =>
      @raw_multiply(@last, edit state) and @end_leaf(@last, edit state)
    :chained_raw_and_then_chained_end_leaf =>
      @raw_and(@last, edit state) and @end_leaf(@last, edit state)
    :chained_raw_xor_then_chained_end_leaf =>
      @raw_xor(@last, edit state) and @end_leaf(@last, edit state)
    :chained_raw_less_then_chained_end_leaf =>
      @raw_less(@last, edit state) and @end_leaf(@last, edit state)
    :chained_raw_equal_then_chained_end_leaf =>
      @raw_equal(@last, edit state) and @end_leaf(@last, edit state)
    :chained_retag_then_chained_end_leaf =>
      @retag(@last, edit state) and @end_leaf(@last, edit state)
    :add_then_add =>
      @add(@left(state), edit counts, edit state) and @add(@left(state), edit counts, edit state)
    :add_then_subtract => @add(@left(state), edit counts, edit state)
      and @subtract(@left(state), edit counts, edit state)
    :add_then_multiply => @add(@left(state), edit counts, edit state)
      and @multiply(@left(state), edit counts, edit state)
    :add_then_raw_add =>
      @add(@left(state), edit counts, edit state) and @raw_add(@left(state), edit state)
    :add_then_raw_multiply =>
      @add(@left(state), edit counts, edit state) and @raw_multiply(@left(state), edit state)
    :add_then_raw_and =>
      @add(@left(state), edit counts, edit state) and @raw_and(@left(state), edit state)
    :add_then_raw_xor =>
      @add(@left(state), edit counts, edit state) and @raw_xor(@left(state), edit state)
    :add_then_raw_shift_right =>
      @add(@left(state), edit counts, edit state) and @raw_shift_right(@left(state), edit state)
    :add_then_chained_add =>
      @add(@left(state), edit counts, edit state) and @add(@last, edit counts, edit state)
    :add_then_chained_subtract =>
      @add(@left(state), edit counts, edit state) and @subtract(@last, edit counts, edit state)
    :add_then_chained_multiply =>
      @add(@left(state), edit counts, edit state) and @multiply(@last, edit counts, edit state)
    :add_then_chained_raw_add =>
      @add(@left(state), edit counts, edit state) and @raw_add(@last, edit state)
    :add_then_chained_raw_multiply =>
      @add(@left(state), edit counts, edit state) and @raw_multiply(@last, edit state)
    :add_then_chained_raw_and =>
      @add(@left(state), edit counts, edit state) and @raw_and(@last, edit state)
    :add_then_chained_raw_xor =>
      @add(@left(state), edit counts, edit state) and @raw_xor(@last, edit state)
    :add_then_chained_raw_shift_right =>
      @add(@left(state), edit counts, edit state) and @raw_shift_right(@last, edit state)
    :subtract_then_add => @subtract(@left(state), edit counts, edit state)
      and @add(@left(state), edit counts, edit state)
    :subtract_then_subtract => @subtract(@left(state), edit counts, edit state)
      and @subtract(@left(state), edit counts, edit state)
    :subtract_then_multiply => @subtract(@left(state), edit counts, edit state)
      and @multiply(@left(state), edit counts, edit state)
    :subtract_then_raw_add =>
      @subtract(@left(state), edit counts, edit state) and @raw_add(@left(state), edit state)
    :subtract_then_raw_multiply =>
      @subtract(@left(state), edit counts, edit state) and @raw_multiply(@left(state), edit state)
    :subtract_then_raw_and =>
      @subtract(@left(state), edit counts, edit state) and @raw_and(@left(state), edit state)
    :subtract_then_raw_xor =>
      @subtract(@left(state), edit counts, edit state) and @raw_xor(@left(state), edit state)
    :subtract_then_raw_shift_right => @subtract(@left(state), edit counts, edit state)
      and @raw_shift_right(@left(state), edit state)
    :subtract_then_chained_add =>
      @subtract(@left(state), edit counts, edit state) and @add(@last, edit counts, edit state)
    :subtract_then_chained_subtract =>
      @subtract(@left(state), edit counts, edit state) and @subtract(@last, edit counts, edit state)
    :subtract_then_chained_multiply =>
      @subtract(@left(state), edit counts, edit state) and @multiply(@last, edit counts, edit state)
    :subtract_then_chained_raw_add =>
      @subtract(@left(state), edit counts, edit state) and @raw_add(@last, edit state)
    :subtract_then_chained_raw_multiply =>
      @subtract(@left(state), edit counts, edit state) and @raw_multiply(@last, edit state)
    :subtract_then_chained_raw_and =>
      @subtract(@left(state), edit counts, edit state) and @raw_and(@last, edit state)
    :subtract_then_chained_raw_xor =>
      @subtract(@left(state), edit counts, edit state) and @raw_xor(@last, edit state)
    :subtract_then_chained_raw_shift_right =>
      @subtract(@left(state), edit counts, edit state) and @raw_shift_right(@last, edit state)
    :multiply_then_add => @multiply(@left(state), edit counts, edit state)
      and @add(@left(state), edit counts, edit state)
    :multiply_then_subtract => @multiply(@left(state), edit counts, edit state)
      and @subtract(@left(state), edit counts, edit state)
    :multiply_then_multiply => @multiply(@left(state), edit counts, edit state)
      and @multiply(@left(state), edit counts, edit state)
    :multiply_then_raw_add =>
      @multiply(@left(state), edit counts, edit state) and @raw_add(@left(state), edit state)
    :multiply_then_raw_multiply =>
      @multiply(@left(state), edit counts, edit state) and @raw_multiply(@left(state), edit state)
    :multiply_then_raw_and =>
      @multiply(@left(state), edit counts, edit state) and @raw_and(@left(state), edit state)
    :multiply_then_raw_xor =>
      @multiply(@left(state), edit counts, edit state) and @raw_xor(@left(state), edit state)
    :multiply_then_raw_shift_right => @multiply(@left(state), edit counts, edit state)
      and @raw_shift_right(@left(state), edit state)
    :multiply_then_chained_add =>
      @multiply(@left(state), edit counts, edit state) and @add(@last, edit counts, edit state)
    :multiply_then_chained_subtract =>
      @multiply(@left(state), edit counts, edit state) and @subtract(@last, edit counts, edit state)
    :multiply_then_chained_multiply =>
      @multiply(@left(state), edit counts, edit state) and @multiply(@last, edit counts, edit state)
    :multiply_then_chained_raw_add =>
      @multiply(@left(state), edit counts, edit state) and @raw_add(@last, edit state)
    :multiply_then_chained_raw_multiply =>
      @multiply(@left(state), edit counts, edit state) and @raw_multiply(@last, edit state)
    :multiply_then_chained_raw_and =>
      @multiply(@left(state), edit counts, edit state) and @raw_and(@last, edit state)
    :multiply_then_chained_raw_xor =>
      @multiply(@left(state), edit counts, edit state) and @raw_xor(@last, edit state)
    :multiply_then_chained_raw_shift_right =>
      @multiply(@left(state), edit counts, edit state) and @raw_shift_right(@last, edit state)
    :raw_add_then_add =>
      @raw_add(@left(state), edit state) and @add(@left(state), edit counts, edit state)
    :raw_add_then_subtract =>
      @raw_add(@left(state), edit state) and @subtract(@left(state), edit counts, edit state)
    :raw_add_then_multiply =>
      @raw_add(@left(state), edit state) and @multiply(@left(state), edit counts, edit state)
    :raw_add_then_raw_add =>
      @raw_add(@left(state), edit state) and @raw_add(@left(state), edit state)
    :raw_add_then_raw_multiply =>
      @raw_add(@left(state), edit state) and @raw_multiply(@left(state), edit state)
    :raw_add_then_raw_and =>
      @raw_add(@left(state), edit state) and @raw_and(@left(state), edit state)
    :raw_add_then_raw_xor =>
      @raw_add(@left(state), edit state) and @raw_xor(@left(state), edit state)
    :raw_add_then_raw_shift_right =>
      @raw_add(@left(state), edit state) and @raw_shift_right(@left(state), edit state)
    :raw_add_then_chained_add =>
      @raw_add(@left(state), edit state) and @add(@last, edit counts, edit state)
    :raw_add_then_chained_subtract =>
      @raw_add(@left(state), edit state) and @subtract(@last, edit counts, edit state)
    :raw_add_then_chained_multiply =>
      @raw_add(@left(state), edit state) and @multiply(@last, edit counts, edit state)
    :raw_add_then_chained_raw_add =>
      @raw_add(@left(state), edit state) and @raw_add(@last, edit state)
    :raw_add_then_chained_raw_multiply =>
      @raw_add(@left(state), edit state) and @raw_multiply(@last, edit state)
    :raw_add_then_chained_raw_and =>
      @raw_add(@left(state), edit state) and @raw_and(@last, edit state)
    :raw_add_then_chained_raw_xor =>
      @raw_add(@left(state), edit state) and @raw_xor(@last, edit state)
    :raw_add_then_chained_raw_shift_right =>
      @raw_add(@left(state), edit state) and @raw_shift_right(@last, edit state)
    :raw_multiply_then_add =>
      @raw_multiply(@left(state), edit state) and @add(@left(state), edit counts, edit state)
    :raw_multiply_then_subtract =>
      @raw_multiply(@left(state), edit state) and @subtract(@left(state), edit counts, edit state)
    :raw_multiply_then_multiply =>
      @raw_multiply(@left(state), edit state) and @multiply(@left(state), edit counts, edit state)
    :raw_multiply_then_raw_add =>
      @raw_multiply(@left(state), edit state) and @raw_add(@left(state), edit state)
    :raw_multiply_then_raw_multiply =>
      @raw_multiply(@left(state), edit state) and @raw_multiply(@left(state), edit state)
    :raw_multiply_then_raw_and =>
      @raw_multiply(@left(state), edit state) and @raw_and(@left(state), edit state)
    :raw_multiply_then_raw_xor =>
      @raw_multiply(@left(state), edit state) and @raw_xor(@left(state), edit state)
    :raw_multiply_then_raw_shift_right =>
      @raw_multiply(@left(state), edit state) and @raw_shift_right(@left(state), edit state)
    :raw_multiply_then_chained_add =>
      @raw_multiply(@left(state), edit state) and @add(@last, edit counts, edit state)
    :raw_multiply_then_chained_subtract =>
      @raw_multiply(@left(state), edit state) and @subtract(@last, edit counts, edit state)
    :raw_multiply_then_chained_multiply =>
      @raw_multiply(@left(state), edit state) and @multiply(@last, edit counts, edit state)
    :raw_multiply_then_chained_raw_add =>
      @raw_multiply(@left(state), edit state) and @raw_add(@last, edit state)
    :raw_multiply_then_chained_raw_multiply =>
      @raw_multiply(@left(state), edit state) and @raw_multiply(@last, edit state)
    :raw_multiply_then_chained_raw_and =>
      @raw_multiply(@left(state), edit state) and @raw_and(@last, edit state)
    :raw_multiply_then_chained_raw_xor =>
      @raw_multiply(@left(state), edit state) and @raw_xor(@last, edit state)
    :raw_multiply_then_chained_raw_shift_right =>
      @raw_multiply(@left(state), edit state) and @raw_shift_right(@last, edit state)
    :raw_and_then_add =>
      @raw_and(@left(state), edit state) and @add(@left(state), edit counts, edit state)
    :raw_and_then_subtract =>
      @raw_and(@left(state), edit state) and @subtract(@left(state), edit counts, edit state)
    :raw_and_then_multiply =>
      @raw_and(@left(state), edit state) and @multiply(@left(state), edit counts, edit state)
    :raw_and_then_raw_add =>
      @raw_and(@left(state), edit state) and @raw_add(@left(state), edit state)
    :raw_and_then_raw_multiply =>
      @raw_and(@left(state), edit state) and @raw_multiply(@left(state), edit state)
    :raw_and_then_raw_and =>
      @raw_and(@left(state), edit state) and @raw_and(@left(state), edit state)
    :raw_and_then_raw_xor =>
      @raw_and(@left(state), edit state) and @raw_xor(@left(state), edit state)
    :raw_and_then_raw_shift_right =>
      @raw_and(@left(state), edit state) and @raw_shift_right(@left(state), edit state)
    :raw_and_then_chained_add =>
      @raw_and(@left(state), edit state) and @add(@last, edit counts, edit state)
    :raw_and_then_chained_subtract =>
      @raw_and(@left(state), edit state) and @subtract(@last, edit counts, edit state)
    :raw_and_then_chained_multiply =>
      @raw_and(@left(state), edit state) and @multiply(@last, edit counts, edit state)
    :raw_and_then_chained_raw_add =>
      @raw_and(@left(state), edit state) and @raw_add(@last, edit state)
    :raw_and_then_chained_raw_multiply =>
      @raw_and(@left(state), edit state) and @raw_multiply(@last, edit state)
    :raw_and_then_chained_raw_and =>
      @raw_and(@left(state), edit state) and @raw_and(@last, edit state)
    :raw_and_then_chained_raw_xor =>
      @raw_and(@left(state), edit state) and @raw_xor(@last, edit state)
    :raw_and_then_chained_raw_shift_right =>
      @raw_and(@left(state), edit state) and @raw_shift_right(@last, edit state)
    :raw_xor_then_add =>
      @raw_xor(@left(state), edit state) and @add(@left(state), edit counts, edit state)
    :raw_xor_then_subtract =>
      @raw_xor(@left(state), edit state) and @subtract(@left(state), edit counts, edit state)
    :raw_xor_then_multiply =>
      @raw_xor(@left(state), edit state) and @multiply(@left(state), edit counts, edit state)
    :raw_xor_then_raw_add =>
      @raw_xor(@left(state), edit state) and @raw_add(@left(state), edit state)
    :raw_xor_then_raw_multiply =>
      @raw_xor(@left(state), edit state) and @raw_multiply(@left(state), edit state)
    :raw_xor_then_raw_and =>
      @raw_xor(@left(state), edit state) and @raw_and(@left(state), edit state)
    :raw_xor_then_raw_xor =>
      @raw_xor(@left(state), edit state) and @raw_xor(@left(state), edit state)
    :raw_xor_then_raw_shift_right =>
      @raw_xor(@left(state), edit state) and @raw_shift_right(@left(state), edit state)
    :raw_xor_then_chained_add =>
      @raw_xor(@left(state), edit state) and @add(@last, edit counts, edit state)
    :raw_xor_then_chained_subtract =>
      @raw_xor(@left(state), edit state) and @subtract(@last, edit counts, edit state)
    :raw_xor_then_chained_multiply =>
      @raw_xor(@left(state), edit state) and @multiply(@last, edit counts, edit state)
    :raw_xor_then_chained_raw_add =>
      @raw_xor(@left(state), edit state) and @raw_add(@last, edit state)
    :raw_xor_then_chained_raw_multiply =>
      @raw_xor(@left(state), edit state) and @raw_multiply(@last, edit state)
    :raw_xor_then_chained_raw_and =>
      @raw_xor(@left(state), edit state) and @raw_and(@last, edit state)
    :raw_xor_then_chained_raw_xor =>
      @raw_xor(@left(state), edit state) and @raw_xor(@last, edit state)
    :raw_xor_then_chained_raw_shift_right =>
      @raw_xor(@left(state), edit state) and @raw_shift_right(@last, edit state)
    :raw_shift_right_then_add =>
      @raw_shift_right(@left(state), edit state) and @add(@left(state), edit counts, edit state)
    :raw_shift_right_then_subtract => @raw_shift_right(@left(state), edit state)
      and @subtract(@left(state), edit counts, edit state)
    :raw_shift_right_then_multiply => @raw_shift_right(@left(state), edit state)
      and @multiply(@left(state), edit counts, edit state)
    :raw_shift_right_then_raw_add =>
      @raw_shift_right(@left(state), edit state) and @raw_add(@left(state), edit state)
    :raw_shift_right_then_raw_multiply =>
      @raw_shift_right(@left(state), edit state) and @raw_multiply(@left(state), edit state)
    :raw_shift_right_then_raw_and =>
      @raw_shift_right(@left(state), edit state) and @raw_and(@left(state), edit state)
    :raw_shift_right_then_raw_xor =>
      @raw_shift_right(@left(state), edit state) and @raw_xor(@left(state), edit state)
    :raw_shift_right_then_raw_shift_right =>
      @raw_shift_right(@left(state), edit state) and @raw_shift_right(@left(state), edit state)
    :raw_shift_right_then_chained_add =>
      @raw_shift_right(@left(state), edit state) and @add(@last, edit counts, edit state)
    :raw_shift_right_then_chained_subtract =>
      @raw_shift_right(@left(state), edit state) and @subtract(@last, edit counts, edit state)
    :raw_shift_right_then_chained_multiply =>
      @raw_shift_right(@left(state), edit state) and @multiply(@last, edit counts, edit state)
    :raw_shift_right_then_chained_raw_add =>
      @raw_shift_right(@left(state), edit state) and @raw_add(@last, edit state)
    :raw_shift_right_then_chained_raw_multiply =>
      @raw_shift_right(@left(state), edit state) and @raw_multiply(@last, edit state)
    :raw_shift_right_then_chained_raw_and =>
      @raw_shift_right(@left(state), edit state) and @raw_and(@last, edit state)
    :raw_shift_right_then_chained_raw_xor =>
      @raw_shift_right(@left(state), edit state) and @raw_xor(@last, edit state)
    :raw_shift_right_then_chained_raw_shift_right =>
      @raw_shift_right(@left(state), edit state) and @raw_shift_right(@last, edit state)
    :chained_add_then_add =>
      @add(@last, edit counts, edit state) and @add(@left(state), edit counts, edit state)
    :chained_add_then_subtract =>
      @add(@last, edit counts, edit state) and @subtract(@left(state), edit counts, edit state)
    :chained_add_then_multiply =>
      @add(@last, edit counts, edit state) and @multiply(@left(state), edit counts, edit state)
    :chained_add_then_raw_add =>
      @add(@last, edit counts, edit state) and @raw_add(@left(state), edit state)
    :chained_add_then_raw_multiply =>
      @add(@last, edit counts, edit state) and @raw_multiply(@left(state), edit state)
    :chained_add_then_raw_and =>
      @add(@last, edit counts, edit state) and @raw_and(@left(state), edit state)
    :chained_add_then_raw_xor =>
      @add(@last, edit counts, edit state) and @raw_xor(@left(state), edit state)
    :chained_add_then_raw_shift_right =>
      @add(@last, edit counts, edit state) and @raw_shift_right(@left(state), edit state)
    :chained_add_then_chained_add =>
      @add(@last, edit counts, edit state) and @add(@last, edit counts, edit state)
    :chained_add_then_chained_subtract =>
      @add(@last, edit counts, edit state) and @subtract(@last, edit counts, edit state)
    :chained_add_then_chained_multiply =>
      @add(@last, edit counts, edit state) and @multiply(@last, edit counts, edit state)
    :chained_add_then_chained_raw_add =>
      @add(@last, edit counts, edit state) and @raw_add(@last, edit state)
    :chained_add_then_chained_raw_multiply =>
      @add(@last, edit counts, edit state) and @raw_multiply(@last, edit state)
    :chained_add_then_chained_raw_and =>
      @add(@last, edit counts, edit state) and @raw_and(@last, edit state)
    :chained_add_then_chained_raw_xor =>
      @add(@last, edit counts, edit state) and @raw_xor(@last, edit state)
    :chained_add_then_chained_raw_shift_right =>
      @add(@last, edit counts, edit state) and @raw_shift_right(@last, edit state)
    :chained_subtract_then_add =>
      @subtract(@last, edit counts, edit state) and @add(@left(state), edit counts, edit state)
    :chained_subtract_then_subtract =>
      @subtract(@last, edit counts, edit state) and @subtract(@left(state), edit counts, edit state)
    :chained_subtract_then_multiply =>
      @subtract(@last, edit counts, edit state) and @multiply(@left(state), edit counts, edit state)
    :chained_subtract_then_raw_add =>
      @subtract(@last, edit counts, edit state) and @raw_add(@left(state), edit state)
    :chained_subtract_then_raw_multiply =>
      @subtract(@last, edit counts, edit state) and @raw_multiply(@left(state), edit state)
    :chained_subtract_then_raw_and =>
      @subtract(@last, edit counts, edit state) and @raw_and(@left(state), edit state)
    :chained_subtract_then_raw_xor =>
      @subtract(@last, edit counts, edit state) and @raw_xor(@left(state), edit state)
    :chained_subtract_then_raw_shift_right =>
      @subtract(@last, edit counts, edit state) and @raw_shift_right(@left(state), edit state)
    :chained_subtract_then_chained_add =>
      @subtract(@last, edit counts, edit state) and @add(@last, edit counts, edit state)
    :chained_subtract_then_chained_subtract =>
      @subtract(@last, edit counts, edit state) and @subtract(@last, edit counts, edit state)
    :chained_subtract_then_chained_multiply =>
      @subtract(@last, edit counts, edit state) and @multiply(@last, edit counts, edit state)
    :chained_subtract_then_chained_raw_add =>
      @subtract(@last, edit counts, edit state) and @raw_add(@last, edit state)
    :chained_subtract_then_chained_raw_multiply =>
      @subtract(@last, edit counts, edit state) and @raw_multiply(@last, edit state)
    :chained_subtract_then_chained_raw_and =>
      @subtract(@last, edit counts, edit state) and @raw_and(@last, edit state)
    :chained_subtract_then_chained_raw_xor =>
      @subtract(@last, edit counts, edit state) and @raw_xor(@last, edit state)
    :chained_subtract_then_chained_raw_shift_right =>
      @subtract(@last, edit counts, edit state) and @raw_shift_right(@last, edit state)
    :chained_multiply_then_add =>
      @multiply(@last, edit counts, edit state) and @add(@left(state), edit counts, edit state)
    :chained_multiply_then_subtract =>
      @multiply(@last, edit counts, edit state) and @subtract(@left(state), edit counts, edit state)
    :chained_multiply_then_multiply =>
      @multiply(@last, edit counts, edit state) and @multiply(@left(state), edit counts, edit state)
    :chained_multiply_then_raw_add =>
      @multiply(@last, edit counts, edit state) and @raw_add(@left(state), edit state)
    :chained_multiply_then_raw_multiply =>
      @multiply(@last, edit counts, edit state) and @raw_multiply(@left(state), edit state)
    :chained_multiply_then_raw_and =>
      @multiply(@last, edit counts, edit state) and @raw_and(@left(state), edit state)
    :chained_multiply_then_raw_xor =>
      @multiply(@last, edit counts, edit state) and @raw_xor(@left(state), edit state)
    :chained_multiply_then_raw_shift_right =>
      @multiply(@last, edit counts, edit state) and @raw_shift_right(@left(state), edit state)
    :chained_multiply_then_chained_add =>
      @multiply(@last, edit counts, edit state) and @add(@last, edit counts, edit state)
    :chained_multiply_then_chained_subtract =>
      @multiply(@last, edit counts, edit state) and @subtract(@last, edit counts, edit state)
    :chained_multiply_then_chained_multiply =>
      @multiply(@last, edit counts, edit state) and @multiply(@last, edit counts, edit state)
    :chained_multiply_then_chained_raw_add =>
      @multiply(@last, edit counts, edit state) and @raw_add(@last, edit state)
    :chained_multiply_then_chained_raw_multiply =>
      @multiply(@last, edit counts, edit state) and @raw_multiply(@last, edit state)
    :chained_multiply_then_chained_raw_and =>
      @multiply(@last, edit counts, edit state) and @raw_and(@last, edit state)
    :chained_multiply_then_chained_raw_xor =>
      @multiply(@last, edit counts, edit state) and @raw_xor(@last, edit state)
    :chained_multiply_then_chained_raw_shift_right =>
      @multiply(@last, edit counts, edit state) and @raw_shift_right(@last, edit state)
    :chained_raw_add_then_add =>
      @raw_add(@last, edit state) and @add(@left(state), edit counts, edit state)
    :chained_raw_add_then_subtract =>
      @raw_add(@last, edit state) and @subtract(@left(state), edit counts, edit state)
    :chained_raw_add_then_multiply =>
      @raw_add(@last, edit state) and @multiply(@left(state), edit counts, edit state)
    :chained_raw_add_then_raw_add =>
      @raw_add(@last, edit state) and @raw_add(@left(state), edit state)
    :chained_raw_add_then_raw_multiply =>
      @raw_add(@last, edit state) and @raw_multiply(@left(state), edit state)
    :chained_raw_add_then_raw_and =>
      @raw_add(@last, edit state) and @raw_and(@left(state), edit state)
    :chained_raw_add_then_raw_xor =>
      @raw_add(@last, edit state) and @raw_xor(@left(state), edit state)
    :chained_raw_add_then_raw_shift_right =>
      @raw_add(@last, edit state) and @raw_shift_right(@left(state), edit state)
    :chained_raw_add_then_chained_add =>
      @raw_add(@last, edit state) and @add(@last, edit counts, edit state)
    :chained_raw_add_then_chained_subtract =>
      @raw_add(@last, edit state) and @subtract(@last, edit counts, edit state)
    :chained_raw_add_then_chained_multiply =>
      @raw_add(@last, edit state) and @multiply(@last, edit counts, edit state)
    :chained_raw_add_then_chained_raw_add =>
      @raw_add(@last, edit state) and @raw_add(@last, edit state)
    :chained_raw_add_then_chained_raw_multiply =>
      @raw_add(@last, edit state) and @raw_multiply(@last, edit state)
    :chained_raw_add_then_chained_raw_and =>
      @raw_add(@last, edit state) and @raw_and(@last, edit state)
    :chained_raw_add_then_chained_raw_xor =>
      @raw_add(@last, edit state) and @raw_xor(@last, edit state)
    :chained_raw_add_then_chained_raw_shift_right =>
      @raw_add(@last, edit state) and @raw_shift_right(@last, edit state)
    :chained_raw_multiply_then_add =>
      @raw_multiply(@last, edit state) and @add(@left(state), edit counts, edit state)
    :chained_raw_multiply_then_subtract =>
      @raw_multiply(@last, edit state) and @subtract(@left(state), edit counts, edit state)
    :chained_raw_multiply_then_multiply =>
      @raw_multiply(@last, edit state) and @multiply(@left(state), edit counts, edit state)
    :chained_raw_multiply_then_raw_add =>
      @raw_multiply(@last, edit state) and @raw_add(@left(state), edit state)
    :chained_raw_multiply_then_raw_multiply =>
      @raw_multiply(@last, edit state) and @raw_multiply(@left(state), edit state)
    :chained_raw_multiply_then_raw_and =>
      @raw_multiply(@last, edit state) and @raw_and(@left(state), edit state)
    :chained_raw_multiply_then_raw_xor =>
      @raw_multiply(@last, edit state) and @raw_xor(@left(state), edit state)
    :chained_raw_multiply_then_raw_shift_right =>
      @raw_multiply(@last, edit state) and @raw_shift_right(@left(state), edit state)
    :chained_raw_multiply_then_chained_add =>
      @raw_multiply(@last, edit state) and @add(@last, edit counts, edit state)
    :chained_raw_multiply_then_chained_subtract =>
      @raw_multiply(@last, edit state) and @subtract(@last, edit counts, edit state)
    :chained_raw_multiply_then_chained_multiply =>
      @raw_multiply(@last, edit state) and @multiply(@last, edit counts, edit state)
    :chained_raw_multiply_then_chained_raw_add =>
      @raw_multiply(@last, edit state) and @raw_add(@last, edit state)
    :chained_raw_multiply_then_chained_raw_multiply =>
      @raw_multiply(@last, edit state) and @raw_multiply(@last, edit state)
    :chained_raw_multiply_then_chained_raw_and =>
      @raw_multiply(@last, edit state) and @raw_and(@last, edit state)
    :chained_raw_multiply_then_chained_raw_xor =>
      @raw_multiply(@last, edit state) and @raw_xor(@last, edit state)
    :chained_raw_multiply_then_chained_raw_shift_right =>
      @raw_multiply(@last, edit state) and @raw_shift_right(@last, edit state)
    :chained_raw_and_then_add =>
      @raw_and(@last, edit state) and @add(@left(state), edit counts, edit state)
    :chained_raw_and_then_subtract =>
      @raw_and(@last, edit state) and @subtract(@left(state), edit counts, edit state)
    :chained_raw_and_then_multiply =>
      @raw_and(@last, edit state) and @multiply(@left(state), edit counts, edit state)
    :chained_raw_and_then_raw_add =>
      @raw_and(@last, edit state) and @raw_add(@left(state), edit state)
    :chained_raw_and_then_raw_multiply =>
      @raw_and(@last, edit state) and @raw_multiply(@left(state), edit state)
    :chained_raw_and_then_raw_and =>
      @raw_and(@last, edit state) and @raw_and(@left(state), edit state)
    :chained_raw_and_then_raw_xor =>
      @raw_and(@last, edit state) and @raw_xor(@left(state), edit state)
    :chained_raw_and_then_raw_shift_right =>
      @raw_and(@last, edit state) and @raw_shift_right(@left(state), edit state)
    :chained_raw_and_then_chained_add =>
      @raw_and(@last, edit state) and @add(@last, edit counts, edit state)
    :chained_raw_and_then_chained_subtract =>
      @raw_and(@last, edit state) and @subtract(@last, edit counts, edit state)
    :chained_raw_and_then_chained_multiply =>
      @raw_and(@last, edit state) and @multiply(@last, edit counts, edit state)
    :chained_raw_and_then_chained_raw_add =>
      @raw_and(@last, edit state) and @raw_add(@last, edit state)
    :chained_raw_and_then_chained_raw_multiply =>
      @raw_and(@last, edit state) and @raw_multiply(@last, edit state)
    :chained_raw_and_then_chained_raw_and =>
      @raw_and(@last, edit state) and @raw_and(@last, edit state)
    :chained_raw_and_then_chained_raw_xor =>
      @raw_and(@last, edit state) and @raw_xor(@last, edit state)
    :chained_raw_and_then_chained_raw_shift_right =>
      @raw_and(@last, edit state) and @raw_shift_right(@last, edit state)
    :chained_raw_xor_then_add =>
      @raw_xor(@last, edit state) and @add(@left(state), edit counts, edit state)
    :chained_raw_xor_then_subtract =>
      @raw_xor(@last, edit state) and @subtract(@left(state), edit counts, edit state)
    :chained_raw_xor_then_multiply =>
      @raw_xor(@last, edit state) and @multiply(@left(state), edit counts, edit state)
    :chained_raw_xor_then_raw_add =>
      @raw_xor(@last, edit state) and @raw_add(@left(state), edit state)
    :chained_raw_xor_then_raw_multiply =>
      @raw_xor(@last, edit state) and @raw_multiply(@left(state), edit state)
    :chained_raw_xor_then_raw_and =>
      @raw_xor(@last, edit state) and @raw_and(@left(state), edit state)
    :chained_raw_xor_then_raw_xor =>
      @raw_xor(@last, edit state) and @raw_xor(@left(state), edit state)
    :chained_raw_xor_then_raw_shift_right =>
      @raw_xor(@last, edit state) and @raw_shift_right(@left(state), edit state)
    :chained_raw_xor_then_chained_add =>
      @raw_xor(@last, edit state) and @add(@last, edit counts, edit state)
    :chained_raw_xor_then_chained_subtract =>
      @raw_xor(@last, edit state) and @subtract(@last, edit counts, edit state)
    :chained_raw_xor_then_chained_multiply =>
      @raw_xor(@last, edit state) and @multiply(@last, edit counts, edit state)
    :chained_raw_xor_then_chained_raw_add =>
      @raw_xor(@last, edit state) and @raw_add(@last, edit state)
    :chained_raw_xor_then_chained_raw_multiply =>
      @raw_xor(@last, edit state) and @raw_multiply(@last, edit state)
    :chained_raw_xor_then_chained_raw_and =>
      @raw_xor(@last, edit state) and @raw_and(@last, edit state)
    :chained_raw_xor_then_chained_raw_xor =>
      @raw_xor(@last, edit state) and @raw_xor(@last, edit state)
    :chained_raw_xor_then_chained_raw_shift_right =>
      @raw_xor(@last, edit state) and @raw_shift_right(@last, edit state)
    :chained_raw_shift_right_then_add =>
      @raw_shift_right(@last, edit state) and @add(@left(state), edit counts, edit state)
    :chained_raw_shift_right_then_subtract =>
      @raw_shift_right(@last, edit state) and @subtract(@left(state), edit counts, edit state)
    :chained_raw_shift_right_then_multiply =>
      @raw_shift_right(@last, edit state) and @multiply(@left(state), edit counts, edit state)
    :chained_raw_shift_right_then_raw_add =>
      @raw_shift_right(@last, edit state) and @raw_add(@left(state), edit state)
    :chained_raw_shift_right_then_raw_multiply =>
      @raw_shift_right(@last, edit state) and @raw_multiply(@left(state), edit state)
    :chained_raw_shift_right_then_raw_and =>
      @raw_shift_right(@last, edit state) and @raw_and(@left(state), edit state)
    :chained_raw_shift_right_then_raw_xor =>
      @raw_shift_right(@last, edit state) and @raw_xor(@left(state), edit state)
    :chained_raw_shift_right_then_raw_shift_right =>
      @raw_shift_right(@last, edit state) and @raw_shift_right(@left(state), edit state)
    :chained_raw_shift_right_then_chained_add =>
      @raw_shift_right(@last, edit state) and @add(@last, edit counts, edit state)
    :chained_raw_shift_right_then_chained_subtract =>
      @raw_shift_right(@last, edit state) and @subtract(@last, edit counts, edit state)
    :chained_raw_shift_right_then_chained_multiply =>
      @raw_shift_right(@last, edit state) and @multiply(@last, edit counts, edit state)
    :chained_raw_shift_right_then_chained_raw_add =>
      @raw_shift_right(@last, edit state) and @raw_add(@last, edit state)
    :chained_raw_shift_right_then_chained_raw_multiply =>
      @raw_shift_right(@last, edit state) and @raw_multiply(@last, edit state)
    :chained_raw_shift_right_then_chained_raw_and =>
      @raw_shift_right(@last, edit state) and @raw_and(@last, edit state)
    :chained_raw_shift_right_then_chained_raw_xor =>
      @raw_shift_right(@last, edit state) and @raw_xor(@last, edit state)
    :chained_raw_shift_right_then_chained_raw_shift_right =>
      @raw_shift_right(@last, edit state) and @raw_shift_right(@last, edit state)
    :add_then_jump => @add(@left(state), edit counts, edit state) and @jump_if(true, state)
    :add_then_jump_if =>
      @add(@left(state), edit counts, edit state) and @jump_if(@left(state) != 0, state)
    :add_then_jump_unless =>
      @add(@left(state), edit counts, edit state) and @jump_if(@left(state) == 0, state)
    :add_then_chained_jump_if =>
      @add(@left(state), edit counts, edit state) and @jump_if(@last != 0, state)
    :add_then_chained_jump_unless =>
      @add(@left(state), edit counts, edit state) and @jump_if(@last == 0, state)
    :subtract_then_jump =>
      @subtract(@left(state), edit counts, edit state) and @jump_if(true, state)
    :subtract_then_jump_if =>
      @subtract(@left(state), edit counts, edit state) and @jump_if(@left(state) != 0, state)
    :subtract_then_jump_unless =>
      @subtract(@left(state), edit counts, edit state) and @jump_if(@left(state) == 0, state)
    :subtract_then_chained_jump_if =>
      @subtract(@left(state), edit counts, edit state) and @jump_if(@last != 0, state)
    :subtract_then_chained_jump_unless =>
      @subtract(@left(state), edit counts, edit state) and @jump_if(@last == 0, state)
    :multiply_then_jump =>
      @multiply(@left(state), edit counts, edit state) and @jump_if(true, state)
    :multiply_then_jump_if =>
      @multiply(@left(state), edit counts, edit state) and @jump_if(@left(state) != 0, state)
    :multiply_then_jump_unless =>
      @multiply(@left(state), edit counts, edit state) and @jump_if(@left(state) == 0, state)
    :multiply_then_chained_jump_if =>
      @multiply(@left(state), edit counts, edit state) and @jump_if(@last != 0, state)
    :multiply_then_chained_jump_unless =>
      @multiply(@left(state), edit counts, edit state) and @jump_if(@last == 0, state)
    :raw_add_then_jump => @raw_add(@left(state), edit state) and @jump_if(true, state)
    :raw_add_then_jump_if =>
      @raw_add(@left(state), edit state) and @jump_if(@left(state) != 0, state)
    :raw_add_then_jump_unless =>
      @raw_add(@left(state), edit state) and @jump_if(@left(state) == 0, state)
    :raw_add_then_chained_jump_if =>
      @raw_add(@left(state), edit state) and @jump_if(@last != 0, state)
    :raw_add_then_chained_jump_unless =>
      @raw_add(@left(state), edit state) and @jump_if(@last == 0, state)
    :raw_multiply_then_jump => @raw_multiply(@left(state), edit state) and @jump_if(true, state)
    :raw_multiply_then_jump_if =>
      @raw_multiply(@left(state), edit state) and @jump_if(@left(state) != 0, state)
    :raw_multiply_then_jump_unless =>
      @raw_multiply(@left(state), edit state) and @jump_if(@left(state) == 0, state)
    :raw_multiply_then_chained_jump_if =>
      @raw_multiply(@left(state), edit state) and @jump_if(@last != 0, state)
    :raw_multiply_then_chained_jump_unless =>
      @raw_multiply(@left(state), edit state) and @jump_if(@last == 0, state)
    :raw_and_then_jump => @raw_and(@left(state), edit state) and @jump_if(true, state)
    :raw_and_then_jump_if =>
      @raw_and(@left(state), edit state) and @jump_if(@left(state) != 0, state)
    :raw_and_then_jump_unless =>
      @raw_and(@left(state), edit state) and @jump_if(@left(state) == 0, state)
    :raw_and_then_chained_jump_if =>
      @raw_and(@left(state), edit state) and @jump_if(@last != 0, state)
    :raw_and_then_chained_jump_unless =>
      @raw_and(@left(state), edit state) and @jump_if(@last == 0, state)
    :raw_xor_then_jump => @raw_xor(@left(state), edit state) and @jump_if(true, state)
    :raw_xor_then_jump_if =>
      @raw_xor(@left(state), edit state) and @jump_if(@left(state) != 0, state)
    :raw_xor_then_jump_unless =>
      @raw_xor(@left(state), edit state) and @jump_if(@left(state) == 0, state)
    :raw_xor_then_chained_jump_if =>
      @raw_xor(@left(state), edit state) and @jump_if(@last != 0, state)
    :raw_xor_then_chained_jump_unless =>
      @raw_xor(@left(state), edit state) and @jump_if(@last == 0, state)
    :raw_shift_right_then_jump =>
      @raw_shift_right(@left(state), edit state) and @jump_if(true, state)
    :raw_shift_right_then_jump_if =>
      @raw_shift_right(@left(state), edit state) and @jump_if(@left(state) != 0, state)
    :raw_shift_right_then_jump_unless =>
      @raw_shift_right(@left(state), edit state) and @jump_if(@left(state) == 0, state)
    :raw_shift_right_then_chained_jump_if =>
      @raw_shift_right(@left(state), edit state) and @jump_if(@last != 0, state)
    :raw_shift_right_then_chained_jump_unless =>
      @raw_shift_right(@left(state), edit state) and @jump_if(@last == 0, state)
    :chained_add_then_jump => @add(@last, edit counts, edit state) and @jump_if(true, state)
    :chained_add_then_jump_if =>
      @add(@last, edit counts, edit state) and @jump_if(@left(state) != 0, state)
    :chained_add_then_jump_unless =>
      @add(@last, edit counts, edit state) and @jump_if(@left(state) == 0, state)
    :chained_add_then_chained_jump_if =>
      @add(@last, edit counts, edit state) and @jump_if(@last != 0, state)
    :chained_add_then_chained_jump_unless =>
      @add(@last, edit counts, edit state) and @jump_if(@last == 0, state)
    :chained_subtract_then_jump =>
      @subtract(@last, edit counts, edit state) and @jump_if(true, state)
    :chained_subtract_then_jump_if =>
      @subtract(@last, edit counts, edit state) and @jump_if(@left(state) != 0, state)
    :chained_subtract_then_jump_unless =>
      @subtract(@last, edit counts, edit state) and @jump_if(@left(state) == 0, state)
    :chained_subtract_then_chained_jump_if =>
      @subtract(@last, edit counts, edit state) and @jump_if(@last != 0, state)
    :chained_subtract_then_chained_jump_unless =>
      @subtract(@last, edit counts, edit state) and @jump_if(@last == 0, state)
    :chained_multiply_then_jump =>
      @multiply(@last, edit counts, edit state) and @jump_if(true, state)
    :chained_multiply_then_jump_if =>
      @multiply(@last, edit counts, edit state) and @jump_if(@left(state) != 0, state)
    :chained_multiply_then_jump_unless =>
      @multiply(@last, edit counts, edit state) and @jump_if(@left(state) == 0, state)
    :chained_multiply_then_chained_jump_if =>
      @multiply(@last, edit counts, edit state) and @jump_if(@last != 0, state)
    :chained_multiply_then_chained_jump_unless =>
      @multiply(@last, edit counts, edit state) and @jump_if(@last == 0, state)
    :chained_raw_add_then_jump => @raw_add(@last, edit state) and @jump_if(true, state)
    :chained_raw_add_then_jump_if =>
      @raw_add(@last, edit state) and @jump_if(@left(state) != 0, state)
    :chained_raw_add_then_jump_unless =>
      @raw_add(@last, edit state) and @jump_if(@left(state) == 0, state)
    :chained_raw_add_then_chained_jump_if =>
      @raw_add(@last, edit state) and @jump_if(@last != 0, state)
    :chained_raw_add_then_chained_jump_unless =>
      @raw_add(@last, edit state) and @jump_if(@last == 0, state)
    :chained_raw_multiply_then_jump => @raw_multiply(@last, edit state) and @jump_if(true, state)
    :chained_raw_multiply_then_jump_if =>
      @raw_multiply(@last, edit state) and @jump_if(@left(state) != 0, state)
    :chained_raw_multiply_then_jump_unless =>
      @raw_multiply(@last, edit state) and @jump_if(@left(state) == 0, state)
    :chained_raw_multiply_then_chained_jump_if =>
      @raw_multiply(@last, edit state) and @jump_if(@last != 0, state)
    :chained_raw_multiply_then_chained_jump_unless =>
      @raw_multiply(@last, edit state) and @jump_if(@last == 0, state)
    :chained_raw_and_then_jump => @raw_and(@last, edit state) and @jump_if(true, state)
    :chained_raw_and_then_jump_if =>
      @raw_and(@last, edit state) and @jump_if(@left(state) != 0, state)
    :chained_raw_and_then_jump_unless =>
      @raw_and(@last, edit state) and @jump_if(@left(state) == 0, state)
    :chained_raw_and_then_chained_jump_if =>
      @raw_and(@last, edit state) and @jump_if(@last != 0, state)
    :chained_raw_and_then_chained_jump_unless =>
      @raw_and(@last, edit state) and @jump_if(@last == 0, state)
    :chained_raw_xor_then_jump => @raw_xor(@last, edit state) and @jump_if(true, state)
    :chained_raw_xor_then_jump_if =>
      @raw_xor(@last, edit state) and @jump_if(@left(state) != 0, state)
    :chained_raw_xor_then_jump_unless =>
      @raw_xor(@last, edit state) and @jump_if(@left(state) == 0, state)
    :chained_raw_xor_then_chained_jump_if =>
      @raw_xor(@last, edit state) and @jump_if(@last != 0, state)
    :chained_raw_xor_then_chained_jump_unless =>
      @raw_xor(@last, edit state) and @jump_if(@last == 0, state)
    :chained_raw_shift_right_then_jump =>
      @raw_shift_right(@last, edit state) and @jump_if(true, state)
    :chained_raw_shift_right_then_jump_if =>
      @raw_shift_right(@last, edit state) and @jump_if(@left(state) != 0, state)
    :chained_raw_shift_right_then_jump_unless =>
      @raw_shift_right(@last, edit state) and @jump_if(@left(state) == 0, state)
    :chained_raw_shift_right_then_chained_jump_if =>
      @raw_shift_right(@last, edit state) and @jump_if(@last != 0, state)
    :chained_raw_shift_right_then_chained_jump_unless =>
      @raw_shift_right(@last, edit state) and @jump_if(@last == 0, state)
    :get_field_then_jump =>
      @get_field(@left(state), edit counts, edit state) and @jump_if(true, state)
    :get_field_then_jump_if =>
      @get_field(@left(state), edit counts, edit state) and @jump_if(@left(state) != 0, state)
    :get_field_then_jump_unless =>
      @get_field(@left(state), edit counts, edit state) and @jump_if(@left(state) == 0, state)
    :get_field_then_chained_jump_if =>
      @get_field(@left(state), edit counts, edit state) and @jump_if(@last != 0, state)
    :get_field_then_chained_jump_unless =>
      @get_field(@left(state), edit counts, edit state) and @jump_if(@last == 0, state)
    :set_field_then_jump =>
      @set_field(@left(state), edit counts, edit state) and @jump_if(true, state)
    :set_field_then_jump_if =>
      @set_field(@left(state), edit counts, edit state) and @jump_if(@left(state) != 0, state)
    :set_field_then_jump_unless =>
      @set_field(@left(state), edit counts, edit state) and @jump_if(@left(state) == 0, state)
    :set_field_then_chained_jump_if =>
      @set_field(@left(state), edit counts, edit state) and @jump_if(@last != 0, state)
    :set_field_then_chained_jump_unless =>
      @set_field(@left(state), edit counts, edit state) and @jump_if(@last == 0, state)
    :add_then_jump_if_less => @add(@left(state), edit counts, edit state)
      and @jump_if_less(@left(state), true, edit counts, state)
    :add_then_jump_unless_less => @add(@left(state), edit counts, edit state)
      and @jump_if_less(@left(state), false, edit counts, state)
    :add_then_jump_if_equal => @add(@left(state), edit counts, edit state)
      and @jump_if_equal(@left(state), true, edit counts, state)
    :add_then_jump_unless_equal => @add(@left(state), edit counts, edit state)
      and @jump_if_equal(@left(state), false, edit counts, state)
    :add_then_chained_jump_if_less =>
      @add(@left(state), edit counts, edit state) and @jump_if_less(@last, true, edit counts, state)
    :add_then_chained_jump_unless_less => @add(@left(state), edit counts, edit state)
      and @jump_if_less(@last, false, edit counts, state)
    :add_then_chained_jump_if_equal => @add(@left(state), edit counts, edit state)
      and @jump_if_equal(@last, true, edit counts, state)
    :add_then_chained_jump_unless_equal => @add(@left(state), edit counts, edit state)
      and @jump_if_equal(@last, false, edit counts, state)
    :subtract_then_jump_if_less => @subtract(@left(state), edit counts, edit state)
      and @jump_if_less(@left(state), true, edit counts, state)
    :subtract_then_jump_unless_less => @subtract(@left(state), edit counts, edit state)
      and @jump_if_less(@left(state), false, edit counts, state)
    :subtract_then_jump_if_equal => @subtract(@left(state), edit counts, edit state)
      and @jump_if_equal(@left(state), true, edit counts, state)
    :subtract_then_jump_unless_equal => @subtract(@left(state), edit counts, edit state)
      and @jump_if_equal(@left(state), false, edit counts, state)
    :subtract_then_chained_jump_if_less => @subtract(@left(state), edit counts, edit state)
      and @jump_if_less(@last, true, edit counts, state)
    :subtract_then_chained_jump_unless_less => @subtract(@left(state), edit counts, edit state)
      and @jump_if_less(@last, false, edit counts, state)
    :subtract_then_chained_jump_if_equal => @subtract(@left(state), edit counts, edit state)
      and @jump_if_equal(@last, true, edit counts, state)
    :subtract_then_chained_jump_unless_equal => @subtract(@left(state), edit counts, edit state)
      and @jump_if_equal(@last, false, edit counts, state)
    :get_field_then_jump_if_less => @get_field(@left(state), edit counts, edit state)
      and @jump_if_less(@left(state), true, edit counts, state)
    :get_field_then_jump_unless_less => @get_field(@left(state), edit counts, edit state)
      and @jump_if_less(@left(state), false, edit counts, state)
    :get_field_then_jump_if_equal => @get_field(@left(state), edit counts, edit state)
      and @jump_if_equal(@left(state), true, edit counts, state)
    :get_field_then_jump_unless_equal => @get_field(@left(state), edit counts, edit state)
      and @jump_if_equal(@left(state), false, edit counts, state)
    :get_field_then_chained_jump_if_less => @get_field(@left(state), edit counts, edit state)
      and @jump_if_less(@last, true, edit counts, state)
    :get_field_then_chained_jump_unless_less => @get_field(@left(state), edit counts, edit state)
      and @jump_if_less(@last, false, edit counts, state)
    :get_field_then_chained_jump_if_equal => @get_field(@left(state), edit counts, edit state)
      and @jump_if_equal(@last, true, edit counts, state)
    :get_field_then_chained_jump_unless_equal => @get_field(@left(state), edit counts, edit state)
      and @jump_if_equal(@last, false, edit counts, state)
    :get_field_then_chained_add =>
      @get_field(@left(state), edit counts, edit state) and @add(@last, edit counts, edit state)
    :get_field_then_chained_subtract => @get_field(@left(state), edit counts, edit state)
      and @subtract(@last, edit counts, edit state)
    :get_field_then_chained_multiply => @get_field(@left(state), edit counts, edit state)
      and @multiply(@last, edit counts, edit state)
    :get_field_then_chained_raw_add =>
      @get_field(@left(state), edit counts, edit state) and @raw_add(@last, edit state)
    :get_field_then_chained_raw_multiply =>
      @get_field(@left(state), edit counts, edit state) and @raw_multiply(@last, edit state)
    :get_field_then_chained_raw_and =>
      @get_field(@left(state), edit counts, edit state) and @raw_and(@last, edit state)
    :get_field_then_chained_raw_xor =>
      @get_field(@left(state), edit counts, edit state) and @raw_xor(@last, edit state)
    :get_field_then_chained_raw_shift_right =>
      @get_field(@left(state), edit counts, edit state) and @raw_shift_right(@last, edit state)
    :get_field_then_get_field => @get_field(@left(state), edit counts, edit state)
      and @get_field(@left(state), edit counts, edit state)
    :get_field_then_set_field => @get_field(@left(state), edit counts, edit state)
      and @set_field(@left(state), edit counts, edit state)
    :get_field_then_add => @get_field(@left(state), edit counts, edit state)
      and @add(@left(state), edit counts, edit state)
    :set_field_then_get_field => @set_field(@left(state), edit counts, edit state)
      and @get_field(@left(state), edit counts, edit state)
    :set_field_then_set_field => @set_field(@left(state), edit counts, edit state)
      and @set_field(@left(state), edit counts, edit state)
    :set_field_then_add => @set_field(@left(state), edit counts, edit state)
      and @add(@left(state), edit counts, edit state)
    :add_then_get_field => @add(@left(state), edit counts, edit state)
      and @get_field(@left(state), edit counts, edit state)
    :add_then_set_field => @add(@left(state), edit counts, edit state)
      and @set_field(@left(state), edit counts, edit state)
    :subtract_then_get_field => @subtract(@left(state), edit counts, edit state)
      and @get_field(@left(state), edit counts, edit state)
    :subtract_then_set_field => @subtract(@left(state), edit counts, edit state)
      and @set_field(@left(state), edit counts, edit state)
    :raw_and_then_get_field =>
      @raw_and(@left(state), edit state) and @get_field(@left(state), edit counts, edit state)
    :raw_and_then_set_field =>
      @raw_and(@left(state), edit state) and @set_field(@left(state), edit counts, edit state)
    :retag_then_chained_get_field =>
      @retag(@left(state), edit state) and @get_field(@last, edit counts, edit state)
    :retag_then_chained_get_field_twice =>
      @retag(@left(state), edit state) and @get_field_twice(@last, edit counts, edit state)
    :retag_then_chained_resume =>
      @retag(@left(state), edit state) and @resume(@last, counts, edit state)
    :chained_retag_then_chained_get_field =>
      @retag(@last, edit state) and @get_field(@last, edit counts, edit state)
    :chained_retag_then_chained_get_field_twice =>
      @retag(@last, edit state) and @get_field_twice(@last, edit counts, edit state)
    :chained_retag_then_chained_resume =>
      @retag(@last, edit state) and @resume(@last, counts, edit state)
    :new_record_then_chained_set_field =>
      @new_record(@left(state), edit state) and @set_field(@last, edit counts, edit state)
    :new_record_then_chained_set_field_twice =>
      @new_record(@left(state), edit state) and @set_field_twice(@last, edit counts, edit state)
    :raw_less_then_chained_jump_if =>
      @raw_less(@left(state), edit state) and @jump_if(@last != 0, state)
    :raw_less_then_chained_jump_unless =>
      @raw_less(@left(state), edit state) and @jump_if(@last == 0, state)
    :raw_below_then_chained_jump_if =>
      @raw_below(@left(state), edit state) and @jump_if(@last != 0, state)
    :raw_below_then_chained_jump_unless =>
      @raw_below(@left(state), edit state) and @jump_if(@last == 0, state)
    :raw_equal_then_chained_jump_if =>
      @raw_equal(@left(state), edit state) and @jump_if(@last != 0, state)
    :raw_equal_then_chained_jump_unless =>
      @raw_equal(@left(state), edit state) and @jump_if(@last == 0, state)
    :chained_raw_less_then_chained_jump_if =>
      @raw_less(@last, edit state) and @jump_if(@last != 0, state)
    :chained_raw_less_then_chained_jump_unless =>
      @raw_less(@last, edit state) and @jump_if(@last == 0, state)
    :chained_raw_below_then_chained_jump_if =>
      @raw_below(@last, edit state) and @jump_if(@last != 0, state)
    :chained_raw_below_then_chained_jump_unless =>
      @raw_below(@last, edit state) and @jump_if(@last == 0, state)
    :chained_raw_equal_then_chained_jump_if =>
      @raw_equal(@last, edit state) and @jump_if(@last != 0, state)
    :chained_raw_equal_then_chained_jump_unless =>
      @raw_equal(@last, edit state) and @jump_if(@last == 0, state)
    :move_then_move => @move(@left(state), edit state) and @move(@left(state), edit state)
    :move_then_add =>
      @move(@left(state), edit state) and @add(@left(state), edit counts, edit state)
    :move_then_subtract =>
      @move(@left(state), edit state) and @subtract(@left(state), edit counts, edit state)
    :move_then_jump => @move(@left(state), edit state) and @jump_if(true, state)
    :raw_multiply_then_raw_multiply_high =>
      @raw_multiply(@left(state), edit state) and @raw_multiply_high(@left(state), edit state)
    :chained_raw_multiply_then_raw_multiply_high =>
      @raw_multiply(@last, edit state) and @raw_multiply_high(@left(state), edit state)
    :raw_add_then_chained_raw_below =>
      @raw_add(@left(state), edit state) and @raw_below(@last, edit state)
    :chained_raw_add_then_chained_raw_below =>
      @raw_add(@last, edit state) and @raw_below(@last, edit state)
  }
}

// Runs the next op alone.
pub fn Cursor.perform_one(edit self, edit counts: Counts, edit state: State) -> Bool {
  match @op().opcode {
    :add => @add(@left(state), edit counts, edit state)
    :subtract => @subtract(@left(state), edit counts, edit state)
    :multiply => @multiply(@left(state), edit counts, edit state)
    :divide => @divide(@left(state), edit counts, edit state)
    :less => @less(@left(state), edit counts, edit state)
    :equal => @equal(@left(state), edit counts, edit state)
    :get_field => @get_field(@left(state), edit counts, edit state)
    :set_field => @set_field(@left(state), edit counts, edit state)
    :raw_add => @raw_add(@left(state), edit state)
    :raw_subtract => @raw_subtract(@left(state), edit state)
    :raw_multiply => @raw_multiply(@left(state), edit state)
    :raw_multiply_high => @raw_multiply_high(@left(state), edit state)
    :raw_divide => @raw_divide(@left(state), edit state)
    :raw_and => @raw_and(@left(state), edit state)
    :raw_or => @raw_or(@left(state), edit state)
    :raw_xor => @raw_xor(@left(state), edit state)
    :raw_shift_left => @raw_shift_left(@left(state), edit state)
    :raw_shift_right => @raw_shift_right(@left(state), edit state)
    :raw_less => @raw_less(@left(state), edit state)
    :raw_below => @raw_below(@left(state), edit state)
    :raw_equal => @raw_equal(@left(state), edit state)
    :move => @move(@left(state), edit state)
    :tag_of => @tag_of(@left(state), edit state)
    :retag => @retag(@left(state), edit state)
    :new_record => @new_record(@left(state), edit state)
    :output => @output(@left(state), edit state)
    :jump_if => @jump_if(@left(state) != 0, state)
    :jump_unless => @jump_if(@left(state) == 0, state)
    :resume => @resume(@left(state), counts, edit state)
    :constant => @constant(edit state)
    :jump => @jump_if(true, state)
    :halt => false
    :abort => false
  }
}
