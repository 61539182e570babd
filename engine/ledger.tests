import ./code { Charge, Link }

const small_add = Pair { operation: :add, left: 0, right: 0 }
const last_pair = Pair { operation: :set_field, left: 15, right: 15 }
const field_read = Pair { operation: :get_field, left: 1, right: 0 }
const add_route = Route { link: Link {}, is_leaf: false, direct_as: :add }
const other_route = Route { ..add_route, direct_as: none }

fn one(operation: Operation) -> Counts {
  var counts = Counts {}
  counts.count(operation)
  counts
}

test "costs come in order of their pairs, and nested work is included in the outer one" {
  var ledger = Ledger.new()
  outer = ledger.enter(ledger.open(index_of(last_pair), other_route), 99, 7, Counts {})
  ledger.add_direct(one(:get_field))
  inner = ledger.enter(ledger.open(index_of(small_add), add_route), 94, 3, Counts {})
  expect ledger.leave(inner, 90, 4, Counts {}) == 3 and ledger.leave(outer, 89, 4, Counts {}) == 7
  expect ledger.finish() == [
    Cost { pair: small_add, direct: 0, dispatched: 1, cycles: 5, inclusive_cycles: 5 },
    Cost { pair: field_read, direct: 1, dispatched: 0, cycles: 1, inclusive_cycles: 1 },
    Cost { pair: last_pair, direct: 0, dispatched: 1, cycles: 5, inclusive_cycles: 11 },
  ]
}

test "a pair that's nested in itself has each cycle included once, however much fuel there is" {
  fuel = each(Int.max_value(), 11, 0)
  var ledger = Ledger.new()
  tally = ledger.open(index_of(small_add), add_route)
  ledger.add_direct(one(:add))
  outer = ledger.enter(tally, fuel - 2, 0, Counts {})
  ledger.add_direct(one(:add))
  inner = ledger.enter(tally, fuel - 7, 3, Counts {})
  _ = ledger.leave(outer, fuel - 11, ledger.leave(inner, fuel - 11, 4, Counts {}), Counts {})
  expect ledger.finish()
    == [Cost { pair: small_add, direct: 2, dispatched: 2, cycles: 11, inclusive_cycles: 11 }]
}

test "each run of a leaf costs its instruction and its route's charge" {
  var ledger = Ledger.new()
  link = Link { charge: Charge { cycles: 5, unchecked: 5 } }
  tally = ledger.open(index_of(last_pair), Route { link, is_leaf: true, direct_as: none })
  for _ in 0..3 { ledger.count_leaf(tally) }
  expect ledger.finish()
    == [Cost { pair: last_pair, direct: 0, dispatched: 3, cycles: 18, inclusive_cycles: 18 }]
}
