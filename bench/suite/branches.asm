; Counts the Collatz steps of r0 random numbers, and adds up the divisors that each one shares with
; another, by repeated subtraction.
  constant r1, 1
  constant r2, 2
  constant r3, 3
  constant r4, 12345
number:
  constant r5, 75
  multiply r4, r4, r5
  add r4, r4, r0
  constant r5, 65535
  raw_and r4, r4, r5
  add r6, r4, r1
collatz:
  equal r7, r6, r1
  jump_if r7, divisor
  add r8, r8, r1
  raw_and r7, r6, r1
  jump_if r7, odd
  divide r6, r6, r2
  jump collatz
odd:
  multiply r6, r6, r3
  add r6, r6, r1
  jump collatz
divisor:
  add r6, r4, r1
  constant r9, 30030
compare:
  equal r7, r6, r9
  jump_if r7, found
  less r7, r6, r9
  jump_if r7, smaller
  subtract r6, r6, r9
  jump compare
smaller:
  subtract r9, r9, r6
  jump compare
found:
  add r10, r10, r6
  subtract r0, r0, r1
  jump_if r0, number
  output r8
  output r10
  halt
