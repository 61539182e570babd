// Counts cycles, and charges each one to a tag pair or to the program itself. A pair's cycles are
// also charged to the instruction that ran with it.
import ./account { Account, is_bounded }
import ./instruction { Operation }
import ./sites { Check, Entry, Sites }
import ./table { Pair, direct_pair, index_of, pair_at, pair_count }

// What the checked instructions with one operation and pair of tags cost.
pub data Cost {
  pair: Pair,
  direct: Int,      // How many finished in one cycle.
  dispatched: Int,  // How many went to a handler.

  // Their own cycles, their dispatches, and their handlers' unchecked instructions. A checked
  // instruction inside a handler is charged to its own pair.
  cycles: Int,

  // The cycles during which any of them was in progress, with all that was nested inside them.
  inclusive_cycles: Int,
}

type Tally {
  direct: Int = 0,
  dispatched: Int = 0,
  cycles: Int = 0,
  inclusive_cycles: Int = 0,
  in_progress: Int = 0,
}

// A handler that's in progress.
type Visit { pair: Pair, started_at: Int, caller_unchecked: Int, entry: Entry }

pub type Meter {
  pub readonly cycles: Int = 0,

  // The cycles of the running frame's unchecked instructions. A handler's are charged as it ends.
  pub readonly unchecked: Int = 0,

  // An operation only ever finishes directly with one pair of tags, so it needs just one count.
  direct: [Int; 8] = [0; 8],
  tallies: List<Tally> = List.filled(pair_count, Tally {}),
  visits: List<Visit> = [],
  pub readonly sites: Sites,
  pub readonly account: ProofOnly<Account> = proof_only(Account.new()),
} where tallies.size == pair_count
  // No cycle is lost, or charged twice.
  claim @cycles
    == @unchecked
      + @visits.sum(visit => visit.caller_unchecked)
      + @direct.sum()
      + @tallies.sum(tally => tally.cycles)

  // Each figure is the one that the run's history gives.
  claim @cycles == @account.cycles() and @visits.map(visit => visit.pair) == @account.pairs()
  claim @account.charged(none) == unposted(@visits, @unchecked, none)
  claim every pair: Pair {
    (tally, direct) = (@tallies[index_of(pair)], direct_count(@direct, pair))
    elapsed = if first_start(@visits, pair) is some(start) { @cycles - direct - start } else { 0 }
    @account.direct(pair) == tally.direct + direct
      and @account.dispatched(pair) == tally.dispatched
      and @account.charged(pair) == tally.cycles + direct + unposted(@visits, @unchecked, pair)
      and @account.included(pair) == tally.inclusive_cycles + direct + elapsed
      and @account.pairs().count_of(pair) == tally.in_progress
  }

  // A pair that has no cycles has no other figure either.
  claim every pair: Pair {
    @account.direct(pair) + @account.dispatched(pair) <= @account.charged(pair)
      and (@account.dispatched(pair) > 0 or not @account.pairs().has(pair))
      and (@account.charged(pair) > 0 or @account.included(pair) == 0)
  }

  // A pair's instructions add up to it, but for what its handlers in progress have yet to post.
  claim every visit in @visits { @sites.pair_of(visit.entry) == visit.pair }
  claim every pair: Pair {
    @sites.direct(pair) == @account.direct(pair)
      and @sites.dispatched(pair) == @account.dispatched(pair)
      and @sites.charged(pair) + unposted(@visits, @unchecked, pair) == @account.charged(pair)
  }

  // No figure is below 0, or ahead of the clock. So none can overflow.
  claim @unchecked >= 0 and @sites.is_within(@cycles) and every count in @direct { count >= 0 }
  claim every tally in @tallies {
    tally.direct >= 0 and tally.cycles >= 0 and tally.inclusive_cycles >= 0
  }
  claim every visit in @visits {
    visit.caller_unchecked >= 0
      and visit.entry.started_by(@cycles)
      and 0 <= visit.started_at <= @cycles - direct_count(@direct, visit.pair)
  }

pub spec fn direct_count(counts: [Int; 8], pair: Pair) -> Int {
  if pair == direct_pair(pair.operation) { counts[Int(pair.operation)] } else { 0 }
}

// The unchecked cycles that a pair's handlers in progress have spent, or else the program.
spec fn unposted(visits: [Visit], running: Int, pair: Pair?) -> Int {
  claim if running >= 0 and every visit in visits { visit.caller_unchecked >= 0 } { result >= 0 }

  visit = visits.last() else return if pair is none { running } else { 0 }
  own = if pair == visit.pair { running } else { 0 }
  own + unposted(visits[..visits.size - 1], visit.caller_unchecked, pair)
}

// When the outermost of a pair's handlers in progress started.
spec fn first_start(visits: [Visit], pair: Pair) -> Int? {
  claim (result is none) == (visits.map(visit => visit.pair).count_of(pair) == 0)

  visit = visits.last() else return none
  if first_start(visits[..visits.size - 1], pair) is some(start) { return start }
  if visit.pair == pair { visit.started_at } else { none }
}

pub fn Meter.new(code_size: Size) -> Meter {
  claim result.account == Account.new() and result.sites.code_size() == code_size

  Meter { sites: Sites.new(code_size) }
}

pub fn Meter.count_unchecked(edit self) {
  proved require @cycles < Int.max_value()
  claim never panics
  claim @account == (old @account).spend(1)

  @account = proof_only(@account.spend(1))
  @cycles += 1
  @unchecked += 1
}

pub fn Meter.count_direct(edit self, at: Size, operation: Operation) {
  proved require at < @sites.code_size() and @cycles < Int.max_value()
  claim never panics
  claim @account == (old @account).pass(direct_pair(operation))
  claim @sites.code_size() == old @sites.code_size()

  proof is_bounded(@account, direct_pair(operation))
  @sites.count_direct(Check { at, pair: direct_pair(operation) }, proof_only(@cycles))
  @account = proof_only(@account.pass(direct_pair(operation)))
  @cycles += 1
  @direct[Int(operation)] += 1
}

// Starts a handler. The cycles are those of the instruction and of its dispatch.
pub fn Meter.enter(edit self, at: Size, pair: Pair, cycles: Int) {
  proved require at < @sites.code_size() and 1 <= cycles <= Int.max_value() - @cycles
  claim never panics
  claim @account == (old @account).enter(pair, cycles - 1)
  claim @sites.code_size() == old @sites.code_size()

  proof is_bounded(@account, pair)
  started_at = @clock(pair)
  entry = @sites.enter(Check { at, pair }, @cycles, cycles)
  @visits.push(Visit { pair, started_at, caller_unchecked: @unchecked, entry })
  @account = proof_only(@account.enter(pair, cycles - 1))
  edit tally = @tallies[index_of(pair)]
  tally.dispatched += 1
  tally.in_progress += 1
  tally.cycles += cycles
  @cycles += cycles
  @unchecked = 0
}

// Ends the innermost handler.
pub fn Meter.leave(edit self) {
  proved require not @account.pairs().is_empty()
  claim never panics
  claim @account == (old @account).leave() and @sites.code_size() == old @sites.code_size()

  visit = @visits.last() else panic("no handler is in progress")
  proof is_bounded(@account, visit.pair)
  proof unfold first_start(@visits, visit.pair)
  prove if @tallies[index_of(visit.pair)].in_progress == 1 {
    first_start(@visits, visit.pair) == visit.started_at
  }

  elapsed = @clock(visit.pair) - visit.started_at
  @account = proof_only(@account.leave())
  _ = @visits.pop()
  @sites.leave(visit.entry, @cycles, @unchecked)

  edit tally = @tallies[index_of(visit.pair)]
  tally.cycles += replace(edit @unchecked, visit.caller_unchecked)
  tally.in_progress -= 1

  // An outer handler for the same pair will include this one's time in its own.
  if tally.in_progress == 0 { tally.inclusive_cycles += elapsed }
}

// The cycles so far, without those of the pair's own direct instructions, which are added later.
fn Meter.clock(self, pair: Pair) -> Int {
  if pair == direct_pair(pair.operation) { @cycles - @direct[Int(pair.operation)] } else { @cycles }
}

// Ends any handlers that a fault cut short, and returns the cost of each pair that has one.
pub fn Meter.finish(edit self) -> List<Cost> {
  claim never panics
  claim @cycles == old @cycles
  claim @cycles == @unchecked + result.sum(cost => cost.cycles)
  claim result == (old @account).costs(pair_count) and @unchecked == (old @account).charged(none)
  claim every pair: Pair {
    @sites.charged(pair) <= 0 or result.any(cost => cost.pair == pair)
  }

  claim every cost in result {
    @sites.direct(cost.pair) == cost.direct
      and @sites.dispatched(cost.pair) == cost.dispatched
      and @sites.charged(cost.pair) == cost.cycles
  }

  while not @visits.is_empty() {
    invariant @account.has_figures_of(old @account)

    @leave()
  }

  for number, operation in Operation.all {
    invariant @account.has_figures_of(old @account)
    invariant @visits.is_empty() and every done in 0..number { @direct[done] == 0 }

    @tally_direct(operation)
  }

  var costs = List<Cost>()
  for index, tally in @tallies {
    invariant costs.sum(cost => cost.cycles) == @tallies[..index].sum(each => each.cycles)
    invariant costs == (old @account).costs(index)
    invariant every pair: Pair {
      index_of(pair) >= index or @sites.charged(pair) <= 0 or costs.any(cost => cost.pair == pair)
    }

    proof is_bounded(@account, pair_at(index))
    if tally == Tally {} { continue }
    Tally { direct, dispatched, cycles, inclusive_cycles, .. } = tally
    costs.push(Cost { pair: pair_at(index), direct, dispatched, cycles, inclusive_cycles })
  }

  costs
}

// Moves an operation's direct count to its pair's tally.
fn Meter.tally_direct(edit self, operation: Operation) {
  proved require @visits.is_empty()

  proof is_bounded(@account, direct_pair(operation))
  count = replace(edit @direct[Int(operation)], 0)
  edit tally = @tallies[index_of(direct_pair(operation))]
  tally.direct += count
  tally.cycles += count
  tally.inclusive_cycles += count
}
