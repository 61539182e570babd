; Builds a list of r0 records, each with a value and a link, and walks it r1 times.
  constant r2, 1
  constant r3, 2
  constant r4, 1023
build:
  new_record r6, r3
  raw_and r7, r0, r4
  set_field r7, r6, r15
  set_field r5, r6, r2
  move r5, r6
  subtract r0, r0, r2
  jump_if r0, build
walk:
  move r6, r5
  constant r8, 0
  constant r9, 0
node:
  get_field r7, r6, r15
  add r8, r8, r7
  add r9, r9, r2
  get_field r6, r6, r2
  jump_if r6, node
  subtract r1, r1, r2
  jump_if r1, walk
  output r8
  output r9
  halt
