; Counts the primes below r0, and then merge sorts r0 random numbers.
  constant r1, 1
  new_record r2, r0
  constant r3, 2
candidate:
  get_field r4, r2, r3
  jump_if r4, next_candidate
  add r5, r5, r1
  add r6, r3, r3
cross_out:
  less r4, r6, r0
  jump_unless r4, next_candidate
  set_field r1, r2, r6
  add r6, r6, r3
  jump cross_out
next_candidate:
  add r3, r3, r1
  less r4, r3, r0
  jump_if r4, candidate
  output r5

  constant r3, 0
  constant r6, 1103515245
  constant r7, 12345
  constant r8, 8
fill:
  raw_multiply r5, r5, r6
  raw_add r5, r5, r7
  raw_shift_right r4, r5, r8
  set_field r4, r2, r3
  add r3, r3, r1
  less r4, r3, r0
  jump_if r4, fill

; Each pass merges runs of r5 numbers from r2 into r3. The runs are r7 to r8 and r9 to r10.
  new_record r3, r0
  constant r5, 1
pass:
  constant r6, 0
runs:
  move r7, r6
  add r8, r7, r5
  less r4, r0, r8
  jump_unless r4, left_fits
  move r8, r0
left_fits:
  move r9, r8
  add r10, r9, r5
  less r4, r0, r10
  jump_unless r4, right_fits
  move r10, r0
right_fits:
  less r4, r9, r10
  jump_unless r4, rest
merge:
  get_field r11, r2, r7
  get_field r12, r2, r9
  less r4, r12, r11
  jump_if r4, take_right
  set_field r11, r3, r6
  add r6, r6, r1
  add r7, r7, r1
  less r4, r7, r8
  jump_if r4, merge
  move r7, r9
  jump rest
take_right:
  set_field r12, r3, r6
  add r6, r6, r1
  add r9, r9, r1
  less r4, r9, r10
  jump_if r4, merge
rest:
  get_field r11, r2, r7
  set_field r11, r3, r6
  add r7, r7, r1
  add r6, r6, r1
  less r4, r6, r10
  jump_if r4, rest
  less r4, r6, r0
  jump_if r4, runs
  move r4, r2
  move r2, r3
  move r3, r4
  add r5, r5, r5
  less r4, r5, r0
  jump_if r4, pass

  raw_shift_right r4, r0, r1
  get_field r4, r2, r4
  output r4  ; The median.
  halt
