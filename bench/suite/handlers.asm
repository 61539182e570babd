; The handlers that every program in the suite is loaded with. The tags are 0 for a small integer,
; 1 a record, 2 a boxed 64-bit number, 3 fixed point with 8 bits of fraction, 4 a character,
; 5 a boolean, 6 nil and 7 an unsigned number. No handler writes r15, so it's always 0.

handler add 0 0  ; Boxes the left operand, and adds again.
  constant r3, 1
  constant r4, 2
  constant r5, 31
  raw_shift_right r5, r0, r5
  new_record r6, r4
  set_field r0, r6, r15
  set_field r5, r6, r3
  retag r6, r6, 2
  add r6, r6, r1
  resume r6
handler add 2 0
  constant r3, 1
  retag r0, r0, 1
  get_field r4, r0, r15
  get_field r5, r0, r3
  constant r7, 31
  raw_shift_right r7, r1, r7
  raw_add r4, r4, r1
  raw_below r6, r4, r1
  raw_add r8, r5, r7
  raw_add r8, r8, r6
  raw_xor r5, r5, r8
  raw_xor r7, r7, r8
  raw_and r5, r5, r7
  raw_less r5, r5, r15
  jump_if r5, overflow
  constant r6, 2
  new_record r6, r6
  set_field r4, r6, r15
  set_field r8, r6, r3
  retag r6, r6, 2
  resume r6
overflow:
  abort r1
handler add 0 2
  add r0, r1, r0
  resume r0
handler add 3 3
  raw_add r0, r0, r1
  retag r0, r0, 3
  resume r0
handler add 3 0
  constant r2, 8
  raw_shift_left r1, r1, r2
  retag r1, r1, 3
  add r0, r0, r1
  resume r0
handler add 0 3
  add r0, r1, r0
  resume r0
handler add 4 0
  raw_add r0, r0, r1
  constant r2, 255
  raw_and r0, r0, r2
  retag r0, r0, 4
  resume r0
handler add 7 *
  raw_add r0, r0, r1
  retag r0, r0, 7
  resume r0
handler add 6 *
  constant r0, 6:0
  resume r0
handler add 1 *  ; A record stands for its first field.
  get_field r0, r0, r15
  add r0, r0, r1
  resume r0
handler add * 1
  get_field r1, r1, r15
  add r0, r0, r1
  resume r0
handler add * *
  retag r0, r0, 0
  retag r1, r1, 0
  add r0, r0, r1
  resume r0

handler subtract 0 0
  raw_subtract r0, r0, r1
  resume r0
handler subtract 3 3
  raw_subtract r0, r0, r1
  retag r0, r0, 3
  resume r0
handler subtract 4 4
  raw_subtract r0, r0, r1
  resume r0
handler subtract 1 *
  get_field r0, r0, r15
  subtract r0, r0, r1
  resume r0
handler subtract * 0
  subtract r1, r15, r1
  add r0, r0, r1
  resume r0
handler subtract * *
  retag r0, r0, 0
  retag r1, r1, 0
  subtract r0, r0, r1
  resume r0

handler multiply 0 0  ; Folds the product's high half into its low one.
  raw_multiply r2, r0, r1
  raw_multiply_high r3, r0, r1
  raw_xor r2, r2, r3
  resume r2
handler multiply 3 3
  raw_multiply r2, r0, r1
  constant r3, 8
  raw_shift_right r2, r2, r3
  retag r2, r2, 3
  resume r2
handler multiply 3 0
  raw_multiply r0, r0, r1
  retag r0, r0, 3
  resume r0
handler multiply 0 3
  multiply r0, r1, r0
  resume r0
handler multiply 2 *
  retag r0, r0, 1
  get_field r0, r0, r15
  multiply r0, r0, r1
  resume r0
handler multiply 1 *
  get_field r0, r0, r15
  multiply r0, r0, r1
  resume r0
handler multiply * *
  raw_multiply r0, r0, r1
  retag r0, r0, 7
  resume r0

handler divide 0 0
  jump_unless r1, by_zero
  raw_divide r0, r0, r1
  resume r0
by_zero:
  constant r0, 6:0
  resume r0
handler divide 3 0
  retag r0, r0, 0
  divide r0, r0, r1
  retag r0, r0, 3
  resume r0
handler divide * *
  constant r0, 6:0
  resume r0

handler less 3 0
  constant r2, 8
  raw_shift_right r0, r0, r2
  less r0, r0, r1
  resume r0
handler less 7 7
  raw_below r0, r0, r1
  resume r0
handler less 2 0
  constant r3, 1
  constant r4, 31
  retag r0, r0, 1
  get_field r5, r0, r3
  raw_shift_right r4, r1, r4
  equal r6, r5, r4
  jump_if r6, low_half
  less r0, r5, r4
  resume r0
low_half:
  get_field r5, r0, r15
  raw_below r0, r5, r1
  resume r0
handler less 1 *
  get_field r0, r0, r15
  less r0, r0, r1
  resume r0
handler less * *  ; Orders by tag, and then by payload.
  tag_of r2, r0
  tag_of r3, r1
  raw_equal r4, r2, r3
  jump_if r4, same_tag
  raw_less r0, r2, r3
  resume r0
same_tag:
  raw_less r0, r0, r1
  resume r0

handler equal 6 6
  constant r0, 1
  resume r0
handler equal * 6
  constant r0, 0
  resume r0
handler equal * *
  tag_of r2, r0
  tag_of r3, r1
  raw_equal r2, r2, r3
  raw_equal r3, r0, r1
  raw_and r0, r2, r3
  resume r0

handler get_field 2 0
  retag r0, r0, 1
  get_field r0, r0, r1
  resume r0
handler get_field * *
  constant r0, 6:0
  resume r0
handler set_field 1 0
  move r0, r1
  abort r0
handler set_field * *
  move r0, r2
  resume r0
