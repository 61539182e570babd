; Adds up r0 large numbers. Nearly every total is a new box.
  constant r1, 1
  constant r3, 1000000000
  constant r6, 7
next:
  multiply r4, r5, r6
  add r4, r4, r3
  add r2, r2, r4
  add r5, r5, r1
  less r4, r5, r0
  jump_if r4, next
  retag r2, r2, 1
  get_field r4, r2, r15
  output r4
  get_field r4, r2, r1
  output r4
  halt
