import ./helpers { image_of }

const countdown = """
    jump_unless r0, done
  again:
    constant r1, 1
    subtract r0, r0, r1
    jump_if r0, again
  done:
    halt
  """

test "an instruction that needn't run is still paid for" {
  code = Code.new(image_of(countdown))
  expect code.details[..4].map(detail => detail.at) == [0, 2, 3, 4]
  expect code.landings[0] == Link { to: 0, charge: Charge { cycles: 5, unchecked: 4 } }
}

test "a jump pays for what it repeats, and gets back what it skips" {
  code = Code.new(image_of(countdown))
  expect code.links[0] == Link { to: 3, charge: Charge { cycles: -3, unchecked: -2 } }
  expect code.links[2] == Link { to: 1, charge: Charge { cycles: 3, unchecked: 2 } }
}

test "a handler's registers are cleared as it starts, and not when it jumps to its start" {
  code = Code.new(
    image_of("halt\nhandler add * *\ntop:\nraw_add r5, r5, r0\njump_if r5, top\nresume r5")
  )
  expect code.routes[0].link.to == 1 and code.links[3].to == 2
  expect code.ops[1].a == handler_base + 5 and code.ops[1].b == zero_slot
}
