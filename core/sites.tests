const small_add = Pair { operation: :add, left: 0, right: 0 }
const mixed_add = Pair { operation: :add, left: 2, right: 0 }

fn Sites.figures(self) -> List<[Int; 4]> {
  @in_order().map(tally => {
    figures = tally.value
    [figures.direct, figures.dispatched, figures.cycles(), figures.inclusive_cycles()]
  })
}

test "an instruction that changes its pair back and forth has one tally for each" {
  var sites = Sites.new(8)
  for turn in 0..100 {
    dispatch = sites.enter(Check { at: 7, pair: mixed_add }, 7 * turn, 4)
    sites.leave(dispatch, 7 * turn + 6, 2)
    sites.count_direct(Check { at: 7, pair: small_add }, proof_only(7 * turn + 6))
  }

  expect sites.figures() == [[100, 0, 100, 100], [0, 100, 600, 600]]
}

test "tallies are in order of instruction, left tag and right tag" {
  checks = [(0, 15, 15), (1, 0, 1), (1, 0, 15), (1, 1, 0), (2, 0, 0)].map(((at, left, right)) => {
    Check { at, pair: Pair { operation: :add, left: u8(left), right: u8(right) } }
  })

  var sites = Sites.new(3)
  for now, check in checks.reversed() { sites.leave(sites.enter(check, now, 1), now + 1, 0) }
  expect sites.in_order().map(tally => tally.key) == checks
}

test "a check that's nested in itself has each cycle included once" {
  check = Check { at: 0, pair: small_add }
  var sites = Sites.new(1)
  sites.count_direct(check, proof_only(0))
  outer = sites.enter(check, 1, 4)
  sites.count_direct(check, proof_only(5))
  inner = sites.enter(check, 6, 4)
  sites.leave(inner, 11, 1)
  sites.leave(outer, 13, 2)
  expect sites.figures() == [[2, 2, 13, 13]]
}
