// What a run's costs mean. This is only for proofs, so it keeps the whole history, and works each
// figure out from that.
import ./meter { Cost }
import ./table { Pair, index_of, pair_at, pair_count }

// Some cycles during which the same checked instructions were in progress. These are their pairs,
// with the innermost last.
pub spec data Spell { pairs: List<Pair>, cycles: Int } where cycles >= 0

// A cycle is charged to the innermost pair, or if there's none, to the program itself.
spec fn Spell.charged(self, pair: Pair?) -> Int {
  if @pairs.last() == pair { @cycles } else { 0 }
}

spec fn Spell.included(self, pair: Pair) -> Int {
  if @pairs.has(pair) { @cycles } else { 0 }
}

pub spec type Account {
  past: List<Spell> = [],
  current: Spell = Spell { pairs: [], cycles: 0 },
  direct_checks: List<Pair> = [],
  failed_checks: List<Pair> = [],
}
  claim @direct_checks.size + @failed_checks.size <= @cycles()

pub spec fn Account.new() -> Account {
  claim result.cycles() == 0 and result.pairs() == [] and result.charged(none) == 0
  claim every pair: Pair {
    result.charged(pair) == 0
      and result.included(pair) == 0
      and result.direct(pair) == 0
      and result.dispatched(pair) == 0
  }

  Account {}
}

// The pairs whose handlers are in progress.
pub spec fn Account.pairs(self) -> [Pair] { @current.pairs }

pub spec fn Account.cycles(self) -> Int { @past.sum(spell => spell.cycles) + @current.cycles }

pub spec fn Account.charged(self, pair: Pair?) -> Int {
  @past.sum(spell => spell.charged(pair)) + @current.charged(pair)
}

pub spec fn Account.included(self, pair: Pair) -> Int {
  @past.sum(spell => spell.included(pair)) + @current.included(pair)
}

pub spec fn Account.direct(self, pair: Pair) -> Int { @direct_checks.count_of(pair) }
pub spec fn Account.dispatched(self, pair: Pair) -> Int { @failed_checks.count_of(pair) }

// Counts instructions that check no tags.
pub spec fn Account.spend(self, cycles: Int) -> Account {
  require cycles >= 0

  Account { ..self, current: Spell { pairs: @pairs(), cycles: @current.cycles + cycles } }
}

// Counts an instruction whose check has passed.
pub spec fn Account.pass(self, pair: Pair) -> Account {
  Account {
    ..self,
    past: @past + [Spell { pairs: @pairs() + [pair], cycles: 1 }],
    direct_checks: @direct_checks + [pair],
  }
}

// Counts an instruction whose check has failed, and its dispatch.
pub spec fn Account.enter(self, pair: Pair, dispatch_cycles: Int) -> Account {
  require dispatch_cycles >= 0

  Account {
    ..self,
    past: @past + [@current],
    current: Spell { pairs: @pairs() + [pair], cycles: 1 + dispatch_cycles },
    failed_checks: @failed_checks + [pair],
  }
}

// Ends the innermost handler.
pub spec fn Account.leave(self) -> Account {
  pairs = @pairs()[..max(0, @pairs().size - 1)]
  Account { ..self, past: @past + [@current], current: Spell { pairs, cycles: 0 } }
}

pub spec fn Account.has_figures_of(self, other: Account) -> Bool {
  @cycles() == other.cycles() and @charged(none) == other.charged(none) and every pair: Pair {
    @direct(pair) == other.direct(pair)
      and @dispatched(pair) == other.dispatched(pair)
      and @charged(pair) == other.charged(pair)
      and @included(pair) == other.included(pair)
  }
}

pub spec fn Account.cost(self, pair: Pair) -> Cost {
  require @cycles() <= Int.max_value()

  proof is_bounded(self, pair)

  Cost {
    pair,
    direct: @direct(pair),
    dispatched: @dispatched(pair),
    cycles: @charged(pair),
    inclusive_cycles: @included(pair),
  }
}

// The costs of the first `count` pairs, without those that never ran.
pub spec fn Account.costs(self, count: Int) -> [Cost] {
  require @cycles() <= Int.max_value() and 0 <= count <= pair_count

  if count == 0 { return [] }
  cost = @cost(pair_at(count - 1))
  @costs(count - 1) + if cost.cycles > 0 { [cost] } else { [] }
}

// What a dispatch adds, and then what a whole handler of unchecked instructions does.
pub proof fn has_dispatched(account: Account, pair: Pair, dispatch_cycles: Size, cycles: Size) {
  spec entered = account.enter(pair, dispatch_cycles)

  claim entered.adds_a_dispatch(account, pair, 1 + dispatch_cycles)
  claim entered.spend(cycles).leave().adds_a_dispatch(account, pair, 1 + dispatch_cycles + cycles)
}

pub spec fn Account.adds_a_dispatch(self, before: Account, pair: Pair, cycles: Int) -> Bool {
  @cycles() == before.cycles() + cycles
    and @charged(none) == before.charged(none)
    and every other: Pair {
      @direct(other) == before.direct(other)
        and @dispatched(other) == before.dispatched(other) + Int(other == pair)
        and @charged(other) == before.charged(other) + (if other == pair { cycles } else { 0 })
        and @included(other)
          == before.included(other)
            + if other == pair or before.pairs().has(other) { cycles } else { 0 }
    }
}

pub proof fn is_bounded(account: Account, pair: Pair) {
  claim 0 <= account.charged(pair) <= account.included(pair) <= account.cycles()
  claim 0 <= account.charged(none) <= account.cycles()
}

// No cycle is lost, or charged twice.
pub proof fn adds_up(account: Account) {
  require account.cycles() <= Int.max_value()

  claim account.cycles()
    == account.charged(none) + account.costs(pair_count).sum(cost => cost.cycles)

  adds_up_below(account, pair_count)
}

proof fn adds_up_below(account: Account, count: Int) {
  require account.cycles() <= Int.max_value() and 0 <= count <= pair_count

  claim account.charged(none) + account.costs(count).sum(cost => cost.cycles)
    == account.past.sum(spell => spell.charged_below(count)) + account.current.charged_below(count)

  if count > 0 {
    adds_up_below(account, count - 1)
    pair = pair_at(count - 1)
    is_bounded(account, pair)
    prove every spell in account.past {
      spell.charged_below(count) == spell.charged_below(count - 1) + spell.charged(pair)
    }
  }
}

spec fn Spell.charged_below(self, count: Int) -> Int {
  if @pairs.last() is some(pair) and index_of(pair) >= count { 0 } else { @cycles }
}
