; Hashes the low bytes of the numbers below r0. The multiplication nearly always overflows.
  constant r1, 1
  constant r2, -2128831035
  constant r3, 16777619
  constant r4, 255
  constant r5, 15
next:
  raw_and r7, r6, r4
  raw_xor r2, r2, r7
  multiply r2, r2, r3
  raw_shift_right r7, r2, r5
  raw_xor r2, r2, r7
  add r6, r6, r1
  less r7, r6, r0
  jump_if r7, next
  output r2
  halt
