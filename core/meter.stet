// Counts cycles, and charges each one to a tag pair or to the program itself.
import ./instruction { Operation }
import ./table { Pair, index_of, pair_at, pair_count }
import ./word { record_tag, small_tag }

// What the checked instructions with one operation and pair of tags cost.
pub data Cost {
  pair: Pair,
  direct: Int,      // How many finished in one cycle.
  dispatched: Int,  // How many went to a handler.

  // Their own cycles, their dispatches, and their handlers' unchecked instructions. A checked
  // instruction inside a handler is charged to its own pair.
  cycles: Int,

  // The cycles during which any of them was in progress, with all that was nested inside them.
  inclusive_cycles: Int,
}

type Tally {
  direct: Int = 0,
  dispatched: Int = 0,
  cycles: Int = 0,
  inclusive_cycles: Int = 0,
  in_progress: Int = 0,
}

// A handler that's in progress.
type Visit { pair: Pair, started_at: Int, caller_unchecked: Int }

pub type Meter {
  pub readonly cycles: Int = 0,

  // The cycles of the running frame's unchecked instructions. A handler's are charged as it ends.
  pub readonly unchecked: Int = 0,

  // An operation only ever finishes directly with one pair of tags, so it needs just one count.
  direct: [Int; 8] = [0; 8],
  tallies: List<Tally> = List.filled(pair_count, Tally {}),
  visits: List<Visit> = [],
} where tallies.size == pair_count
  // No cycle is lost, or charged twice.
  claim @cycles
    == @unchecked
      + @visits.sum(visit => visit.caller_unchecked)
      + @direct.sum()
      + @tallies.sum(tally => tally.cycles)

pub fn Meter.new() -> Meter { Meter {} }

pub fn Meter.count_unchecked(edit self) {
  @cycles += 1
  @unchecked += 1
}

pub fn Meter.count_direct(edit self, operation: Operation) {
  @cycles += 1
  @direct[Int(operation)] += 1
}

// Starts a handler. The cycles are those of the instruction and of its dispatch.
pub fn Meter.enter(edit self, pair: Pair, cycles: Int) {
  @visits.push(Visit { pair, started_at: @clock(pair), caller_unchecked: @unchecked })
  edit tally = @tallies[index_of(pair)]
  tally.dispatched += 1
  tally.in_progress += 1
  tally.cycles += cycles
  @cycles += cycles
  @unchecked = 0
}

// Ends the innermost handler.
pub fn Meter.leave(edit self) {
  visit = @visits.last() else panic("no handler is in progress")
  elapsed = @clock(visit.pair) - visit.started_at
  _ = @visits.pop()

  edit tally = @tallies[index_of(visit.pair)]
  tally.cycles += replace(edit @unchecked, visit.caller_unchecked)
  tally.in_progress -= 1

  // An outer handler for the same pair will include this one's time in its own.
  if tally.in_progress == 0 { tally.inclusive_cycles += elapsed }
}

// The cycles so far, without those of the pair's own direct instructions, which are added later.
fn Meter.clock(self, pair: Pair) -> Int {
  if pair == direct_pair(pair.operation) { @cycles - @direct[Int(pair.operation)] } else { @cycles }
}

// Ends any handlers that a fault cut short, and returns the cost of each pair that has one.
pub fn Meter.finish(edit self) -> List<Cost> {
  claim @cycles == old @cycles
  claim @cycles == @unchecked + result.sum(cost => cost.cycles)

  while not @visits.is_empty() { @leave() }
  for number, operation in Operation.all {
    invariant @visits.is_empty() and every done in 0..number { @direct[done] == 0 }

    @tally_direct(operation)
  }

  var costs = List<Cost>()
  for index, tally in @tallies {
    invariant costs.sum(cost => cost.cycles) == @tallies[..index].sum(each => each.cycles)

    if tally == Tally {} { continue }
    Tally { direct, dispatched, cycles, inclusive_cycles, .. } = tally
    costs.push(Cost { pair: pair_at(index), direct, dispatched, cycles, inclusive_cycles })
  }

  costs
}

// Moves an operation's direct count to its pair's tally.
fn Meter.tally_direct(edit self, operation: Operation) {
  count = replace(edit @direct[Int(operation)], 0)
  edit tally = @tallies[index_of(direct_pair(operation))]
  tally.direct += count
  tally.cycles += count
  tally.inclusive_cycles += count
}

// The only pair with which an operation can finish directly.
pub fn direct_pair(operation: Operation) -> Pair {
  left = if operation is :get_field | :set_field { record_tag } else { small_tag }
  Pair { operation, left, right: small_tag }
}
