const small_add = Pair { operation: :add, left: 0, right: 0 }
const mixed_add = Pair { operation: :add, left: 2, right: 0 }
const field_read = Pair { operation: :get_field, left: 1, right: 0 }

test "direct and dispatched instructions with the same tags share a cost" {
  var meter = Meter.new(3)
  meter.count_direct(0, :add)
  meter.enter(0, small_add, 4)
  meter.count_unchecked()
  meter.leave()
  expect meter.finish()
    == [Cost { pair: small_add, direct: 1, dispatched: 1, cycles: 6, inclusive_cycles: 6 }]
}

test "nested work is charged to its own pair, and included in the outer one's time" {
  var meter = Meter.new(3)
  meter.count_unchecked()
  meter.enter(1, mixed_add, 4)
  meter.count_unchecked()
  meter.count_direct(2, :get_field)
  meter.enter(0, small_add, 4)
  meter.count_unchecked()

  // It comes to the same whether the handlers end, or are cut short.
  for _ in 0..each(0..=2) { meter.leave() }
  expect meter.finish() == [
    Cost { pair: small_add, direct: 0, dispatched: 1, cycles: 5, inclusive_cycles: 5 },
    Cost { pair: mixed_add, direct: 0, dispatched: 1, cycles: 5, inclusive_cycles: 11 },
    Cost { pair: field_read, direct: 1, dispatched: 0, cycles: 1, inclusive_cycles: 1 },
  ]

  expect meter.cycles == 12 and meter.unchecked == 1
  expect meter.sites.in_order().map(tally => (tally.value.cycles(), tally.value.inclusive_cycles()))
    == [(5, 5), (5, 11), (1, 1)]
}

test "a pair that's nested in itself has each cycle included once" {
  var meter = Meter.new(3)
  meter.count_direct(0, :add)
  meter.enter(0, small_add, 4)
  meter.count_direct(0, :add)
  meter.enter(0, small_add, 4)
  meter.count_unchecked()
  expect meter.finish()
    == [Cost { pair: small_add, direct: 2, dispatched: 2, cycles: 11, inclusive_cycles: 11 }]
}

test "a long run inside deeply nested handlers doesn't overflow" {
  var meter = Meter.new(3)
  for _ in 0..1000 { meter.enter(1, mixed_add, 1) }
  meter.enter(1, mixed_add, 1 << 60)
  expect meter.finish()[0].inclusive_cycles == (1 << 60) + 1000
}
