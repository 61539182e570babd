; The start of a generated loop, which runs r0 times. It fills r12 with a value of each tag.
  constant r13, 1
  constant r14, 1023
  constant r9, 8
  new_record r12, r9
  set_field r1, r12, r15
  constant r9, 2
  new_record r10, r9
  constant r11, 3:640
  set_field r11, r10, r15
  set_field r10, r12, r13
  new_record r10, r9
  set_field r2, r10, r15
  retag r10, r10, 2
  set_field r10, r12, r9
