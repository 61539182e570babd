// Counts cycles, and charges each one to a tag pair or to the program itself. A pair's cycles are
// also charged to the instruction that ran with it.
import ./account { Account, is_bounded }
import ./figures { Figures }
import ./instruction { Operation }
import ./sites { Check, Dispatch, Sites }
import ./table { Pair, direct_pair, index_of, pair_at, pair_count }

// What the checked instructions with one operation and pair of tags cost.
pub data Cost {
  pair: Pair,
  direct: Int,      // How many finished in one cycle.
  dispatched: Int,  // How many went to a handler.

  // Their own cycles, their dispatches, and their handlers' unchecked instructions. A checked
  // instruction inside a handler is charged to its own pair.
  cycles: Int,

  // The cycles during which any of them was in progress, with all that was nested inside them.
  inclusive_cycles: Int,
}

// A handler that's in progress.
type Visit { pair: Pair, inclusive_base: Int, caller_unchecked: Int, dispatch: Dispatch }

pub type Meter {
  pub readonly cycles: Int = 0,

  // The cycles of the running frame's unchecked instructions. A handler's are charged as it ends.
  pub readonly unchecked: Int = 0,

  tallies: List<Figures> = List.filled(pair_count, Figures {}),
  visits: List<Visit> = [],
  pub readonly sites: Sites,
  pub readonly account: ProofOnly<Account> = proof_only(Account.new()),
} where tallies.size == pair_count
  // No cycle is lost, or charged twice.
  claim @cycles
    == @unchecked
      + @visits.sum(visit => visit.caller_unchecked)
      + @tallies.sum(tally => tally.get(:cycles))

  // Each figure is the one that the run's history gives.
  claim @cycles == @account.cycles() and @visits.map(visit => visit.pair) == @account.pairs()
  claim @account.charged(none) == unposted(@visits, @unchecked, none)
  claim every pair: Pair {
    tally = @tallies[index_of(pair)]
    included = if outermost_base(@visits, pair) is some(base) {
      base + @cycles
    } else {
      tally.direct + tally.indirect_inclusive
    }

    @account.direct(pair) == tally.direct
      and @account.dispatched(pair) == tally.dispatched
      and @account.charged(pair) == tally.get(:cycles) + unposted(@visits, @unchecked, pair)
      and @account.included(pair) == included
  }

  // A pair that has no cycles has no other figure either.
  claim every pair: Pair {
    @account.direct(pair) + @account.dispatched(pair) <= @account.charged(pair)
      and (@account.dispatched(pair) > 0 or not @account.pairs().has(pair))
      and (@account.charged(pair) > 0 or @account.included(pair) == 0)
  }

  // A pair's instructions add up to it, but for what its handlers in progress have yet to post.
  claim every visit in @visits { @sites.pair_of(visit.dispatch) == visit.pair }
  claim every pair: Pair {
    @sites.total(pair, :direct) == @account.direct(pair)
      and @sites.total(pair, :dispatched) == @account.dispatched(pair)
      and @sites.total(pair, :cycles) + unposted(@visits, @unchecked, pair)
        == @account.charged(pair)
  }

  // No figure is below 0, or ahead of the clock. So none can overflow.
  claim @unchecked >= 0 and @sites.is_within(@cycles)
  claim every tally in @tallies { tally.is_within(@cycles) }
  claim every visit in @visits {
    visit.caller_unchecked >= 0
      and visit.dispatch.started_by(@cycles)
      and -@cycles <= visit.inclusive_base <= 0
  }

// The unchecked cycles that a pair's handlers in progress have spent, or else the program.
spec fn unposted(visits: [Visit], running: Int, pair: Pair?) -> Int {
  claim if running >= 0 and every visit in visits { visit.caller_unchecked >= 0 } { result >= 0 }

  visit = visits.last() else return if pair is none { running } else { 0 }
  own = if pair == visit.pair { running } else { 0 }
  own + unposted(visits[..visits.size - 1], visit.caller_unchecked, pair)
}

// The base of the outermost of a pair's handlers in progress, which is the one that counts.
spec fn outermost_base(visits: [Visit], pair: Pair) -> Int? {
  claim (result is none) == (visits.map(visit => visit.pair).count_of(pair) == 0)

  visit = visits.last() else return none
  if outermost_base(visits[..visits.size - 1], pair) is some(base) { return base }
  if visit.pair == pair { visit.inclusive_base } else { none }
}

pub fn Meter.new(code_size: Size) -> Meter {
  claim result.account == Account.new() and result.sites.code_size() == code_size

  Meter { sites: Sites.new(code_size) }
}

pub fn Meter.count_unchecked(edit self) {
  proved require @cycles < Int.max_value()
  claim never panics
  claim @account == (old @account).spend(1)

  @account = proof_only(@account.spend(1))
  @cycles += 1
  @unchecked += 1
}

pub fn Meter.count_direct(edit self, at: Size, operation: Operation) {
  proved require at < @sites.code_size() and @cycles < Int.max_value()
  claim never panics
  claim @account == (old @account).pass(direct_pair(operation))
  claim @sites.code_size() == old @sites.code_size()

  pair = direct_pair(operation)
  proof is_bounded(@account, pair)
  @sites.count_direct(Check { at, pair }, proof_only(@cycles))
  @tallies[index_of(pair)].direct += 1
  @account = proof_only(@account.pass(pair))
  @cycles += 1
}

// Starts a handler. The cycles are those of the instruction and of its dispatch.
pub fn Meter.enter(edit self, at: Size, pair: Pair, cycles: Int) {
  proved require at < @sites.code_size() and 1 <= cycles <= Int.max_value() - @cycles
  claim never panics
  claim @account == (old @account).enter(pair, cycles - 1)
  claim @sites.code_size() == old @sites.code_size()

  proof is_bounded(@account, pair)
  dispatch = @sites.enter(Check { at, pair }, @cycles, cycles)
  inclusive_base = @tallies[index_of(pair)].enter(@cycles, cycles)
  @visits.push(Visit { pair, inclusive_base, caller_unchecked: @unchecked, dispatch })
  @account = proof_only(@account.enter(pair, cycles - 1))
  @cycles += cycles
  @unchecked = 0
}

// Ends the innermost handler.
pub fn Meter.leave(edit self) {
  proved require not @account.pairs().is_empty()
  claim never panics
  claim @account == (old @account).leave() and @sites.code_size() == old @sites.code_size()

  visit = @visits.last() else panic("no handler is in progress")
  proof is_bounded(@account, visit.pair)
  proof unfold outermost_base(@visits, visit.pair)
  @account = proof_only(@account.leave())
  _ = @visits.pop()
  @sites.leave(visit.dispatch, @cycles, @unchecked)
  @tallies[index_of(visit.pair)].leave(visit.inclusive_base, @cycles, @unchecked)
  @unchecked = visit.caller_unchecked
}

// Ends any handlers that a fault cut short, and returns the cost of each pair that has one.
pub fn Meter.finish(edit self) -> List<Cost> {
  claim never panics
  claim @cycles == old @cycles
  claim @cycles == @unchecked + result.sum(cost => cost.cycles)
  claim result == (old @account).costs(pair_count) and @unchecked == (old @account).charged(none)
  claim every pair: Pair {
    @sites.total(pair, :cycles) <= 0 or result.any(cost => cost.pair == pair)
  }

  claim every cost in result {
    @sites.total(cost.pair, :direct) == cost.direct
      and @sites.total(cost.pair, :dispatched) == cost.dispatched
      and @sites.total(cost.pair, :cycles) == cost.cycles
  }

  while not @visits.is_empty() {
    invariant @account.has_figures_of(old @account)

    @leave()
  }

  var costs = List<Cost>()
  for index, tally in @tallies {
    invariant costs.sum(cost => cost.cycles) == @tallies[..index].sum(each => each.get(:cycles))
    invariant costs == (old @account).costs(index)
    invariant every pair: Pair {
      index_of(pair) >= index
        or @sites.total(pair, :cycles) <= 0
        or costs.any(cost => cost.pair == pair)
    }

    proof is_bounded(@account, pair_at(index))
    if tally == Figures {} { continue }
    costs.push(Cost {
      pair: pair_at(index),
      direct: tally.direct,
      dispatched: tally.dispatched,
      cycles: tally.cycles(),
      inclusive_cycles: tally.inclusive_cycles(),
    })
  }

  costs
}
