// The engine's account of a run's cycles. It only has a tally for each pair that goes to a handler,
// so a short run doesn't pay for the other two thousand.
import ../core/instruction { Operation }
import ../core/meter { Cost }
import ../core/table { Pair, PairIndex, direct_pair, index_of, pair_at, pair_count }
import ./code { Route }
import ./counts { Counts }

pub data Tally {
  route: Route,        // Its charge includes the dispatch.
  leaf_runs: Int = 0,  // These all cost the same, and aren't in the figures below.
  dispatched: Int = 0,
  cycles: Int = 0,
  inclusive_cycles: Int = 0,
}

// A handler that's in progress.
pub type Visit { tally: Int = 0, caller_unchecked: Int = 0, inclusive_base: Int = 0 }

pub fn Visit.new() -> Visit { Visit {} }

pub type Ledger {
  direct: [Int; 8] = [0; 8],
  pub readonly tallies: List<Tally> = [],

  // For each pair, one more than the number of its tally, or else 0.
  tally_of: [u16; pair_count] = [0; pair_count],

  // A bit for each pair that has a cost, and one for each group of 64 that has any.
  seen: [u64; pair_count / 64] = [0; pair_count / 64],
  seen_groups: u64 = 0,
}

pub inline fn Ledger.new() -> Ledger { Ledger {} }

pub inline fn Ledger.add_direct(edit self, counts: Counts) {
  for number, operation in Operation.all { @direct[number] += counts.of(operation) }
}

pub inline fn Ledger.find(self, pair: PairIndex) -> Int? {
  number = Int(@tally_of[pair]) - 1
  if 0 <= number < @tallies.size { number } else { none }
}

// Gives a pair its tally, and returns its number.
pub inline fn Ledger.open(edit self, index: PairIndex, route: Route) -> Int {
  if @tallies.is_empty() { @tallies.reserve(16) }
  @tallies.push(Tally { route })
  @tally_of[index] = u16(@tallies.size)
  @mark_seen(index)
  @tallies.size - 1
}

inline fn Ledger.mark_seen(edit self, pair: PairIndex) {
  @seen[pair / 64] |= u64(1) << (pair % 64)
  @seen_groups |= u64(1) << (pair / 64)
}

pub inline fn Ledger.count_leaf(edit self, tally: Int) { @tallies[tally].leaf_runs += 1 }

// Starts a handler. `fuel` falls by one with each cycle, and has paid for the instruction's own.
pub inline fn Ledger.enter(
  edit self,
  number: Int,
  fuel: Int,
  caller_unchecked: Int,
  counts: Counts,
) -> Visit {
  clock = @clock(number, fuel, counts)
  edit tally = @tallies[number]
  tally.dispatched += 1
  Visit { tally: number, caller_unchecked, inclusive_base: tally.inclusive_cycles + clock + 1 }
}

// Ends a handler, and returns its caller's count of unchecked cycles.
pub inline fn Ledger.leave(
  edit self,
  visit: Visit,
  fuel: Int,
  unchecked: Int,
  counts: Counts,
) -> Int {
  clock = @clock(visit.tally, fuel, counts)
  edit tally = @tallies[visit.tally]
  tally.cycles += unchecked

  // This overwrites what any nested visit to the pair added, so each cycle is included once.
  tally.inclusive_cycles = visit.inclusive_base - clock
  visit.caller_unchecked
}

// This falls with each cycle, except those of the pair's direct instructions, which `finish` adds.
inline fn Ledger.clock(self, tally: Int, fuel: Int, counts: Counts) -> Int {
  operation = @tallies[tally].route.direct_as else return fuel
  fuel + @direct[Int(operation)] + counts.of(operation)
}

// Returns the cost of each pair that has one, in order.
pub fn Ledger.finish(edit self) -> List<Cost> {
  for number, operation in Operation.all {
    if @direct[number] > 0 { @mark_seen(index_of(direct_pair(operation))) }
  }

  var costs = List<Cost>()
  costs.reserve(@tallies.size + @direct.count(count => count > 0))
  each_bit(@seen_groups, group => each_bit(@seen[group], bit => {
    // A tally is empty if its first dispatch faulted.
    cost = @cost(group * 64 + bit)
    if cost.cycles > 0 { costs.push(cost) }
  }))

  costs
}

inline fn each_bit(bits: u64, visit: fn(Int)) {
  var rest = bits
  while rest != 0 {
    visit(rest.trailing_zeros())
    rest &= rest - 1
  }
}

inline fn Ledger.cost(self, index: PairIndex) -> Cost {
  pair = pair_at(index)
  var direct = @direct[Int(pair.operation)]
  number = @find(index)
    else return Cost { pair, direct, dispatched: 0, cycles: direct, inclusive_cycles: direct }

  tally = @tallies[number]
  if tally.route.direct_as is none { direct = 0 }
  flat_cycles = direct + tally.leaf_runs * (1 + tally.route.link.charge.cycles)
  Cost {
    pair,
    direct,
    dispatched: tally.leaf_runs + tally.dispatched,
    cycles: flat_cycles + tally.dispatched + tally.cycles,
    inclusive_cycles: flat_cycles + tally.inclusive_cycles,
  }
}
