; Outputs 1 + 2 + ... + r0, where r0 has to be at least 1. The total is a small integer until it
; overflows, and then a wide one.
  constant r1, 1
next:
  add r2, r2, r0
  subtract r0, r0, r1
  jump_if r0, next
  output r2
  halt

; A wide integer has the tag 2, and names a record with its low and high 32 bits.

; On overflow, this widens the left operand and adds again, which goes to the next handler.
handler add 0 0
  constant r3, 1
  constant r4, 2
  constant r5, 31
  raw_shift_right r5, r0, r5
  new_record r6, r4
  set_field r0, r6, r15  ; r15 is still 0.
  set_field r5, r6, r3
  retag r6, r6, 2
  add r6, r6, r1
  resume r6

handler add 2 0
  constant r3, 1
  retag r0, r0, 1
  get_field r4, r0, r15
  get_field r5, r0, r3
  raw_add r4, r4, r1
  raw_below r6, r4, r1  ; The carry.
  raw_less r7, r1, r15  ; A negative operand has -1 as its high half.
  raw_add r5, r5, r6
  raw_subtract r5, r5, r7
  constant r6, 2
  new_record r6, r6
  set_field r4, r6, r15
  set_field r5, r6, r3
  retag r6, r6, 2
  resume r6

; Any other addition is a type error.
handler add * *
  abort r0
