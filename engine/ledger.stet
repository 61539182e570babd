// The engine's account of a run's cycles. It only has a tally for each pair that goes to a handler,
// so a short run doesn't pay for the other two thousand.
//
// A figure can wrap while it counts cycles that were paid ahead. Those that are reported are exact.

part proofs/books

import masks { clear_first_set_bit, first_set_bit }
import ../core/account { Account, has_dispatched, is_bounded }
import ../core/instruction { Operation }
import ../core/meter { Cost }
import ../core/table { Pair, PairIndex, direct_pair, index_of, pair_at, pair_count }
import ./code { Charge, Link, Route, direct_as }
import ./counts { Counts }

pub data Tally {
  route: Route,        // Its charge includes the dispatch.
  leaf_runs: Int = 0,  // These all cost the same, and aren't in the figures below.
  dispatched: Int = 0,
  cycles: Int = 0,
  inclusive_cycles: Int = 0,
}

// A handler that's in progress.
pub type Visit { tally: Int = 0, caller_unchecked: Int = 0, inclusive_base: Int = 0 }

pub fn Visit.new() -> Visit { Visit {} }

pub type Ledger {
  direct: [Int; 8] = [0; 8],
  pub readonly tallies: List<Tally> = [],

  // For each pair, one more than the number of its tally, or else 0.
  tally_of: [u16; pair_count] = [0; pair_count],

  // A bit for each pair that has a cost, and one for each group of 64 that has any.
  seen: [u64; pair_count / 64] = [0; pair_count / 64],
  seen_groups: u64 = 0,
}
  claim @tallies.size == @tally_of.count(number => number != 0)
  claim every index, number in @tally_of {
    number == 0
      or number <= @tallies.size
        and @has_seen(index)
        and every other in 0..index { @tally_of[other] != number }
  }

  claim every group in 0..64 {
    has_bit(@seen_groups, group) == (group < @seen.size and @seen[group] != 0)
  }

spec fn Ledger.has_seen(self, index: PairIndex) -> Bool { has_bit(@seen[index / 64], index % 64) }

pub inline fn Ledger.new() -> Ledger {
  claim result.is_blank()

  Ledger {}
}

pub inline fn Ledger.add_direct(edit self, counts: Counts) {
  claim @has_added(counts, old self)

  for number, operation in Operation.all { @direct[number] +%= counts.of(operation) }
}

pub inline fn Ledger.find(self, pair: PairIndex) -> Int? {
  number = Int(@tally_of[pair]) - 1
  if 0 <= number < @tallies.size { number } else { none }
}

// Gives a pair its tally, and returns its number.
pub inline fn Ledger.open(edit self, index: PairIndex, route: Route) -> Int {
  proved require @find(index) is none
  claim never panics
  claim @has_opened(index, route, old self) and result == old @tallies.size

  if @tallies.is_empty() { @tallies.reserve(16) }
  @mark_seen(index)
  @tallies.push(Tally { route })
  @tally_of[index] = u16(@tallies.size)
  @tallies.size - 1
}

inline fn Ledger.mark_seen(edit self, pair: PairIndex) {
  claim every other in 0..pair_count {
    @has_seen(other) == (other == pair or (old self).has_seen(other))
  }

  claim @direct == old @direct and @tallies == old @tallies and @tally_of == old @tally_of

  @seen[pair / 64] |= u64(1) << (pair % 64)
  @seen_groups |= u64(1) << (pair / 64)
}

pub inline fn Ledger.count_leaf(edit self, tally: Int) {
  proved require 0 <= tally < @tallies.size
  claim @has_counted_leaf(tally, old self)

  @tallies[tally].leaf_runs +%= 1
}

// Starts a handler. `fuel` falls by one with each cycle, and has paid for the instruction's own.
pub inline fn Ledger.enter(
  edit self,
  number: Int,
  fuel: Int,
  caller_unchecked: Int,
  counts: Counts,
) -> Visit {
  proved require 0 <= number < @tallies.size
  claim @has_entered(number, result, fuel, caller_unchecked, counts, old self)

  clock = @clock(number, fuel, counts)
  edit tally = @tallies[number]
  tally.dispatched +%= 1
  Visit { tally: number, caller_unchecked, inclusive_base: tally.inclusive_cycles +% clock +% 1 }
}

// Ends a handler, and returns its caller's count of unchecked cycles.
pub inline fn Ledger.leave(
  edit self,
  visit: Visit,
  fuel: Int,
  unchecked: Int,
  counts: Counts,
) -> Int {
  proved require @has_tally_for(visit)
  claim @has_left(visit, fuel, unchecked, counts, old self, result)

  clock = @clock(visit.tally, fuel, counts)
  edit tally = @tallies[visit.tally]
  tally.cycles +%= unchecked

  // This overwrites what any nested visit to the pair added, so each cycle is included once.
  tally.inclusive_cycles = visit.inclusive_base -% clock
  visit.caller_unchecked
}

// This falls with each cycle, except those of the pair's direct instructions, which `finish` adds.
inline fn Ledger.clock(self, tally: Int, fuel: Int, counts: Counts) -> Int {
  operation = @tallies[tally].route.direct_as else return fuel
  fuel +% @direct[Int(operation)] +% counts.of(operation)
}

// Returns the cost of each pair that has one, in order.
pub fn Ledger.finish(edit self) -> List<Cost> {
  claim never panics
  claim terminates
  claim result == (old self).costs(pair_count)

  for number, operation in Operation.all {
    invariant every done in 0..number {
      @direct[done] <= 0 or @has_seen(index_of(direct_pair(Operation.all[done])))
    }

    if @direct[number] > 0 { @mark_seen(index_of(direct_pair(operation))) }
  }

  prove every index in 0..pair_count { @has_seen(index) or @cost(index).cycles <= 0 }

  var costs = List<Cost>(), groups = @seen_groups
  costs.reserve(@tallies.size + @direct.count(count => count > 0))
  spec var from = 0
  while groups != 0 {
    invariant 0 <= from <= 32 and costs == @costs(from * 64)
    invariant every bit in 0..64 {
      has_bit(groups, bit) == (bit >= from and has_bit(@seen_groups, bit))
    }

    decreases groups

    group = first_set_bit(groups)
    proof skips(self, from * 64, group * 64)
    @add_costs(group, edit costs)
    groups = clear_first_set_bit(groups)
    spec from = group + 1
  }

  proof skips(self, from * 64, pair_count)
  costs
}

// Adds the costs of one group of 64 pairs.
inline fn Ledger.add_costs(self, group: Int, edit costs: List<Cost>) {
  proved require 0 <= group < 32 and costs == @costs(group * 64)
  proved require every index in 0..pair_count { @has_seen(index) or @cost(index).cycles <= 0 }
  claim never panics
  claim terminates
  claim costs == @costs(group * 64 + 64)

  var rest = @seen[group]
  spec var from = 0
  while rest != 0 {
    invariant 0 <= from <= 64 and costs == @costs(group * 64 + from)
    invariant every bit in 0..64 {
      has_bit(rest, bit) == (bit >= from and has_bit(@seen[group], bit))
    }

    decreases rest

    index = group * 64 + first_set_bit(rest)
    proof skips(self, group * 64 + from, index)

    // A tally is empty if its first dispatch faulted.
    cost = @cost(index)
    if cost.cycles > 0 { costs.push(cost) }
    spec from = first_set_bit(rest) + 1
    rest = clear_first_set_bit(rest)
  }

  proof skips(self, group * 64 + from, group * 64 + 64)
}

fn Ledger.cost(self, index: PairIndex) -> Cost {
  pair = pair_at(index)
  direct = if direct_as(pair) is some(operation) { @direct[Int(operation)] } else { 0 }
  number = @find(index)
    else return Cost { pair, direct, dispatched: 0, cycles: direct, inclusive_cycles: direct }

  tally = @tallies[number]
  flat_cycles = direct +% tally.leaf_runs +% tally.leaf_runs *% tally.route.link.charge.cycles
  Cost {
    pair,
    direct,
    dispatched: tally.leaf_runs +% tally.dispatched,
    cycles: flat_cycles +% tally.dispatched +% tally.cycles,
    inclusive_cycles: flat_cycles +% tally.inclusive_cycles,
  }
}
