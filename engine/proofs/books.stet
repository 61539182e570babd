// What it means for the ledger to agree with a run's account, and why each op keeps that so.

part of ledger

// The engine's figures are only kept modulo 2^64, since it pays for cycles that may never run.
pub spec fn is_like(figure: Int, exact: Int) -> Bool { (figure - exact) % (1 << 64) == 0 }

// A handler that has a frame, and what its caller has paid for and not yet run.
pub spec data Pending { pair: Pair, visit: Visit, ahead: Charge } where ahead.cycles >= 0

pub spec data Books {
  max_cycles: Int,
  account: Account,
  pending: List<Pending>,

  // What the running routine has paid for and not yet run.
  ahead_cycles: Int,
  ahead_unchecked: Int,
}

pub spec fn prepaid(pending: [Pending]) -> Int {
  claim result >= 0

  pending.sum(each => each.ahead.cycles)
}

// The exact figure that the cursor's fuel stands for.
pub spec fn Books.fuel(self) -> Int {
  @max_cycles - @account.cycles() - prepaid(@pending) - @ahead_cycles
}

pub spec fn Ledger.agrees(self, counts: Counts, fuel: Int, unchecked: Int, books: Books) -> Bool {
  opaque

  spent = unchecked - books.ahead_unchecked
  is_like(fuel, books.fuel())
    and books.pending.map(each => each.pair) == books.account.pairs()
    and (every each in books.pending { @find(index_of(each.pair)) == each.visit.tally })
    and is_like(unposted(books.pending, spent, none), books.account.charged(none))
    and every pair: Pair { @agrees_on(pair, counts, spent, books) }
}

spec fn Ledger.agrees_on(self, pair: Pair, counts: Counts, spent: Int, books: Books) -> Bool {
  @errors(pair, counts, spent, books).vanish()
    and (@tally_for(pair) is none or @tally_or_zeros(pair).route.direct_as == direct_as(pair))
}

// How far each of a pair's figures is from the account's.
spec data Errors { direct: Int, dispatched: Int, charged: Int, included: Int }

spec fn Errors.vanish(self) -> Bool {
  is_like(@direct, 0) and is_like(@dispatched, 0) and is_like(@charged, 0) and is_like(@included, 0)
}

spec fn Ledger.errors(self, pair: Pair, counts: Counts, spent: Int, books: Books) -> Errors {
  opaque

  (account, tally) = (books.account, @tally_or_zeros(pair))
  direct = account.direct(pair)
  counted = @direct[Int(pair.operation)] + counts.of(pair.operation)
  flat = direct + tally.leaf_runs + tally.leaf_runs * tally.route.link.charge.cycles
  clock = books.max_cycles - account.cycles() + direct
  framed = if first_base(books.pending, pair) is some(base) {
    base - clock
  } else {
    tally.inclusive_cycles
  }

  posted = flat + tally.dispatched + tally.cycles
  Errors {
    direct: (if pair == direct_pair(pair.operation) { counted } else { 0 }) - direct,
    dispatched: tally.leaf_runs + tally.dispatched - account.dispatched(pair),
    charged: posted + unposted(books.pending, spent, pair) - account.charged(pair),
    included: flat + framed - account.included(pair),
  }
}

proof fn still_vanish(before: Errors, after: Errors) {
  require before.vanish()
    and after.direct == before.direct
    and is_like(after.dispatched, before.dispatched)
  require is_like(after.charged, before.charged) and is_like(after.included, before.included)
  claim after.vanish()
}

pub spec fn Ledger.tally_for(self, pair: Pair) -> Tally? {
  if @find(index_of(pair)) is some(number) { @tallies[number] } else { none }
}

spec fn Ledger.tally_or_zeros(self, pair: Pair) -> Tally {
  @tally_for(pair) else Tally { route: Route { link: Link {}, is_leaf: false, direct_as: none } }
}

// The unchecked cycles that a pair's handlers in progress have spent, or else the program.
spec fn unposted(pending: [Pending], spent: Int, payer: Pair?) -> Int {
  innermost = if pending.last() is some(last) { last.pair } else { none }
  unposted_by_callers(pending, payer) + if innermost == payer { spent } else { 0 }
}

spec fn unposted_by_callers(pending: [Pending], payer: Pair?) -> Int {
  last = pending.last() else return 0
  outer = pending[..pending.size - 1]
  caller = if outer.last() is some(before) { before.pair } else { none }
  unposted_by_callers(outer, payer)
    + if caller == payer { last.visit.caller_unchecked - last.ahead.unchecked } else { 0 }
}

// What the outermost of a pair's visits noted of the clock, without what had been paid ahead.
spec fn first_base(pending: [Pending], pair: Pair) -> Int? {
  claim (result is not none) == pending.map(each => each.pair).has(pair)

  last = pending.last() else return none
  if first_base(pending[..pending.size - 1], pair) is some(base) { return base }
  if last.pair == pair { last.visit.inclusive_base + prepaid(pending) } else { none }
}

// The costs of the first `count` pairs, without those that have no cycles.
pub spec fn Ledger.costs(self, count: Int) -> [Cost] {
  require 0 <= count <= pair_count

  if count == 0 { return [] }
  cost = @cost(count - 1)
  @costs(count - 1) + if cost.cycles > 0 { [cost] } else { [] }
}

proof fn skips(ledger: Ledger, from: Int, to: Int) {
  require 0 <= from <= to <= pair_count
  require every index in from..to { ledger.cost(index).cycles <= 0 }
  claim ledger.costs(to) == ledger.costs(from)
}

// These say what the ledger's methods do.

pub spec fn Ledger.is_blank(self) -> Bool { @direct == [0; 8] and @tallies.is_empty() }

pub spec fn Ledger.has_tally_for(self, visit: Visit) -> Bool { 0 <= visit.tally < @tallies.size }

pub spec fn Ledger.has_added(self, counts: Counts, before: Ledger) -> Bool {
  @tallies == before.tallies and @tally_of == before.tally_of and every operation: Operation {
    @direct[Int(operation)] == before.direct[Int(operation)] +% counts.of(operation)
  }
}

pub spec fn Ledger.has_opened(self, index: PairIndex, route: Route, before: Ledger) -> Bool {
  @direct == before.direct
    and @tallies == before.tallies + [Tally { route }]
    and @tallies.size <= pair_count
    and every other in 0..pair_count {
      @find(other) == if other == index { before.tallies.size } else { before.find(other) }
    }
}

pub spec fn Ledger.only_differs_in(self, number: Int, before: Ledger) -> Bool {
  @direct == before.direct
    and @tally_of == before.tally_of
    and 0 <= number < @tallies.size
    and @tallies.size == before.tallies.size
    and every other, tally in @tallies { other == number or tally == before.tallies[other] }
}

pub spec fn Ledger.has_counted_leaf(self, number: Int, before: Ledger) -> Bool {
  if not @only_differs_in(number, before) { return false }
  tally = before.tallies[number]
  @tallies[number] == Tally { ..tally, leaf_runs: tally.leaf_runs +% 1 }
}

pub spec fn Ledger.has_entered(
  self,
  number: Int,
  visit: Visit,
  fuel: Int,
  unchecked: Int,
  counts: Counts,
  before: Ledger,
) -> Bool {
  if not @only_differs_in(number, before) { return false }
  tally = before.tallies[number]
  @tallies[number] == Tally { ..tally, dispatched: tally.dispatched +% 1 }
    and visit.tally == number
    and visit.caller_unchecked == unchecked
    and is_like(
      visit.inclusive_base,
      tally.inclusive_cycles + fuel + before.direct_of(tally, counts) + 1,
    )
}

pub spec fn Ledger.has_left(
  self,
  visit: Visit,
  fuel: Int,
  unchecked: Int,
  counts: Counts,
  before: Ledger,
  caller_unchecked: Int,
) -> Bool {
  if not @only_differs_in(visit.tally, before) { return false }
  (tally, now) = (before.tallies[visit.tally], @tallies[visit.tally])
  now == Tally { ..tally, cycles: now.cycles, inclusive_cycles: now.inclusive_cycles }
    and is_like(now.cycles, tally.cycles + unchecked)
    and is_like(now.inclusive_cycles, visit.inclusive_base - fuel - before.direct_of(tally, counts))
    and caller_unchecked == visit.caller_unchecked
}

spec fn Ledger.direct_of(self, tally: Tally, counts: Counts) -> Int {
  operation = tally.route.direct_as else return 0
  @direct[Int(operation)] + counts.of(operation)
}

// These say how the books change.

pub spec fn Books.spend(self) -> Books {
  Books {
    ..self,
    account: @account.spend(1),
    ahead_cycles: @ahead_cycles - 1,
    ahead_unchecked: @ahead_unchecked - 1,
  }
}

pub spec fn Books.pass(self, operation: Operation) -> Books {
  Books { ..self, account: @account.pass(direct_pair(operation)), ahead_cycles: @ahead_cycles - 1 }
}

pub spec fn Books.paying(self, charge: Charge) -> Books {
  Books { ..self, ahead_cycles: charge.cycles, ahead_unchecked: charge.unchecked }
}

pub spec fn Books.enter(self, call: Pending, dispatch_cycles: u16, charge: Charge) -> Books {
  Books {
    ..@paying(charge),
    account: @account.enter(call.pair, dispatch_cycles),
    pending: @pending + [call],
  }
}

pub spec fn Books.leave(self) -> Books {
  require not @pending.is_empty()

  outer = @pending.size - 1
  Books { ..@paying(@pending[outer].ahead), account: @account.leave(), pending: @pending[..outer] }
}

pub spec fn Books.run_leaf(self, pair: Pair, dispatch_cycles: u16, cycles: Size) -> Books {
  Books {
    ..self,
    account: @account.enter(pair, dispatch_cycles).spend(cycles).leave(),
    ahead_cycles: @ahead_cycles - 1,
  }
}

pub proof fn after_spending(
  ledger: Ledger,
  counts: Counts,
  fuel: Int,
  unchecked: Int,
  books: Books,
) {
  require ledger.agrees(counts, fuel, unchecked, books)
  claim ledger.agrees(counts, fuel, unchecked, books.spend())

  unfold ledger.agrees(counts, fuel, unchecked, books)
}

pub proof fn after_passing(
  ledger: Ledger,
  counts: Counts,
  fuel: Int,
  unchecked: Int,
  books: Books,
  operation: Operation,
  counted: Counts,
) {
  require ledger.agrees(counts, fuel, unchecked, books) and counted.has_one_more(operation, counts)
  claim ledger.agrees(counted, fuel, unchecked, books.pass(operation))

  unfold ledger.agrees(counts, fuel, unchecked, books)
  unfold ledger.agrees(counted, fuel, unchecked, books.pass(operation))
}

pub proof fn after_paying(
  ledger: Ledger,
  counts: Counts,
  fuel: Int,
  unchecked: Int,
  books: Books,
  charge: Charge,
  new_fuel: Int,
  new_unchecked: Int,
) {
  require ledger.agrees(counts, fuel, unchecked, books)
  require is_like(new_fuel, fuel - charge.cycles + books.ahead_cycles)
  require is_like(new_unchecked, unchecked + charge.unchecked - books.ahead_unchecked)
  claim ledger.agrees(counts, new_fuel, new_unchecked, books.paying(charge))
}

pub proof fn at_first(ledger: Ledger, fuel: Int, books: Books) {
  require ledger.is_blank()
    and books.account == Account.new()
    and books.pending.is_empty()
    and fuel == books.fuel()
  claim ledger.agrees(Counts {}, fuel, books.ahead_unchecked, books)
}

pub proof fn after_adding(
  before: Ledger,
  counts: Counts,
  fuel: Int,
  unchecked: Int,
  books: Books,
  after: Ledger,
) {
  require before.agrees(counts, fuel, unchecked, books) and after.has_added(counts, before)
  claim after.agrees(Counts {}, fuel, unchecked, books)

  unfold before.agrees(counts, fuel, unchecked, books)
}

pub proof fn after_opening(
  before: Ledger,
  counts: Counts,
  fuel: Int,
  unchecked: Int,
  books: Books,
  pair: Pair,
  route: Route,
  after: Ledger,
) {
  require before.agrees(counts, fuel, unchecked, books) and before.tally_for(pair) is none
  require after.has_opened(index_of(pair), route, before) and route.direct_as == direct_as(pair)
  claim after.agrees(counts, fuel, unchecked, books)

  unfold before.agrees(counts, fuel, unchecked, books)
  unfold after.agrees(counts, fuel, unchecked, books)
}

pub proof fn after_a_leaf(
  before: Ledger,
  counts: Counts,
  fuel: Int,
  unchecked: Int,
  books: Books,
  pair: Pair,
  dispatch_cycles: u16,
  cycles: Size,
  after: Ledger,
  new_fuel: Int,
) {
  require before.agrees(counts, fuel, unchecked, books)
    and every each in books.pending { each.pair != pair }
  require before.find(index_of(pair)) is some(number)
    and after.has_counted_leaf(number, before)
    and before.tallies[number].route.link.charge.cycles == dispatch_cycles + cycles
  require is_like(new_fuel, fuel - dispatch_cycles - cycles)
  claim after.agrees(counts, new_fuel, unchecked, books.run_leaf(pair, dispatch_cycles, cycles))

  (later, spent) =
    (books.run_leaf(pair, dispatch_cycles, cycles), unchecked - books.ahead_unchecked)
  (account, cost) = (books.account, 1 + dispatch_cycles + cycles)
  has_dispatched(account, pair, dispatch_cycles, cycles)
  prove later.account.pairs() == account.pairs() and is_like(new_fuel, later.fuel())
  prove first_base(books.pending, pair) is none

  prove every other: Pair {
    other == pair or after.tally_for(other) == before.tally_for(other)
  }

  prove every other: Pair {
    if other != pair {
      after.errors(other, counts, spent, later) == before.errors(other, counts, spent, books)
    }
  }

  (was, now) = (before.errors(pair, counts, spent, books), after.errors(pair, counts, spent, later))
  (tally, runs) = (before.tally_or_zeros(pair), after.tally_or_zeros(pair).leaf_runs)
  slip = runs - tally.leaf_runs - 1
  prove after.tally_or_zeros(pair) == Tally { ..tally, leaf_runs: runs }
  prove tally.route.link.charge.cycles == cost - 1 and (slip == 0 or slip == -(1 << 64))
  prove now.direct == was.direct and now.dispatched == was.dispatched + slip
  prove is_like(slip * cost, 0)
  still_vanish(was, now)
}

pub proof fn after_entering(
  before: Ledger,
  counts: Counts,
  fuel: Int,
  unchecked: Int,
  books: Books,
  call: Pending,
  dispatch_cycles: u16,
  charge: Charge,
  after: Ledger,
  new_fuel: Int,
) {
  require before.agrees(counts, fuel, unchecked, books)
  require before.find(index_of(call.pair)) is some(number)
    and after.has_entered(number, call.visit, fuel, unchecked, counts, before)
  require call.ahead.cycles == books.ahead_cycles - 1
    and call.ahead.unchecked == books.ahead_unchecked
  require is_like(new_fuel, fuel - dispatch_cycles - charge.cycles)
  claim after.agrees(
    counts,
    new_fuel,
    dispatch_cycles + charge.unchecked,
    books.enter(call, dispatch_cycles, charge),
  )

  (later, spent) = (books.enter(call, dispatch_cycles, charge), unchecked - books.ahead_unchecked)
  prove later.pending[..books.pending.size] == books.pending
  prove every payer: Pair? {
    unposted_by_callers(later.pending, payer) == unposted(books.pending, spent, payer)
  }

  (account, pair) = (books.account, call.pair)
  has_dispatched(account, pair, dispatch_cycles, 0)
  prove is_like(new_fuel, later.fuel())

  prove every other: Pair {
    other == pair or after.tally_for(other) == before.tally_for(other)
  }

  prove every other: Pair {
    if other != pair {
      after.errors(other, counts, dispatch_cycles, later)
        == before.errors(other, counts, spent, books)
    }
  } by {
    prove first_base(later.pending, other) == first_base(books.pending, other)
  }

  (was, now) =
    (before.errors(pair, counts, spent, books), after.errors(pair, counts, dispatch_cycles, later))
  (tally, base) = (before.tally_or_zeros(pair), call.visit.inclusive_base + prepaid(later.pending))
  slip =
    base - (tally.inclusive_cycles + books.max_cycles - account.cycles() + account.direct(pair))
  reads_the_clock(before, counts, spent, books, pair)
  prove is_like(slip, 0)
  prove first_base(later.pending, pair) == (first_base(books.pending, pair) else base)
  dispatched = after.tally_or_zeros(pair).dispatched
  wrapped = dispatched - tally.dispatched - 1
  prove after.tally_or_zeros(pair) == Tally { ..tally, dispatched }
    and (wrapped == 0 or wrapped == -(1 << 64))
  prove now.direct == was.direct and now.dispatched == was.dispatched + wrapped
  still_vanish(was, now)
}

pub proof fn after_leaving(
  before: Ledger,
  counts: Counts,
  fuel: Int,
  unchecked: Int,
  books: Books,
  after: Ledger,
  new_unchecked: Int,
) {
  require before.agrees(counts, fuel, unchecked, books)
  require books.ahead_cycles == 0 and books.ahead_unchecked == 0
  require books.pending.last() is some(call)
    and after.has_left(call.visit, fuel, unchecked, counts, before, new_unchecked)
  claim after.agrees(counts, fuel, new_unchecked, books.leave())

  unfold before.agrees(counts, fuel, unchecked, books)
  (later, call) = (books.leave(), books.pending[books.pending.size - 1])
  (account, pair, spent) = (books.account, call.pair, new_unchecked - later.ahead_unchecked)
  prove prepaid(books.pending) == prepaid(later.pending) + call.ahead.cycles
  prove later.account.has_figures_of(account) and later.fuel() == books.fuel()
  prove every payer: Pair? {
    unposted(later.pending, spent, payer) == unposted_by_callers(books.pending, payer)
  }

  prove every other: Pair {
    other == pair or after.tally_for(other) == before.tally_for(other)
  }

  prove every other: Pair {
    if other != pair {
      after.errors(other, counts, spent, later) == before.errors(other, counts, unchecked, books)
    }
  } by {
    prove first_base(later.pending, other) == first_base(books.pending, other)
  }

  (was, now) =
    (before.errors(pair, counts, unchecked, books), after.errors(pair, counts, spent, later))
  base = call.visit.inclusive_base + prepaid(books.pending)
  slip = after.tally_or_zeros(pair).inclusive_cycles
    - base
    + books.max_cycles
    - account.cycles()
    + account.direct(pair)
  reads_the_clock(before, counts, unchecked, books, pair)
  prove is_like(slip, 0)
  prove first_base(books.pending, pair) == (first_base(later.pending, pair) else base)
  prove now.direct == was.direct
    and now.dispatched == was.dispatched
    and is_like(now.charged, was.charged)
    and now.included
      == was.included + if first_base(later.pending, pair) is none { slip } else { 0 }

  still_vanish(was, now)
}

proof fn reads_the_clock(ledger: Ledger, counts: Counts, spent: Int, books: Books, pair: Pair) {
  require ledger.agrees_on(pair, counts, spent, books) and ledger.tally_for(pair) is not none
  claim is_like(ledger.direct_of(ledger.tally_or_zeros(pair), counts), books.account.direct(pair))
}

// Once no handler is in progress, and nothing is paid ahead, each figure is exact.
pub proof fn is_exact(ledger: Ledger, fuel: Int, unchecked: Int, books: Books) {
  require ledger.agrees(Counts {}, fuel, unchecked, books) and books.pending.is_empty()
  require books.ahead_cycles == 0 and books.ahead_unchecked == 0
  require books.account.cycles() <= books.max_cycles <= Int.max_value()
  require Int.min_value() <= fuel <= Int.max_value()
    and Int.min_value() <= unchecked <= Int.max_value()
  claim fuel == books.max_cycles - books.account.cycles()
    and unchecked == books.account.charged(none)
  claim ledger.costs(pair_count) == books.account.costs(pair_count)

  unfold ledger.agrees(Counts {}, fuel, unchecked, books)
  is_bounded(books.account, pair_at(0))
  prove every index in 0..pair_count {
    ledger.cost(index) == books.account.cost(pair_at(index))
  } by {
    is_bounded(books.account, pair_at(index))
    prove ledger.agrees_on(pair_at(index), Counts {}, unchecked, books)
  }

  prove every count in 0..=pair_count { ledger.costs(count) == books.account.costs(count) }
}
