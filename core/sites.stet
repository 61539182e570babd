// Keeps a cost's four figures for each checked instruction, and each pair of tags that ran there.
import ./figures { Figure, Figures }
import ./table { Pair, index_of }

// A checked instruction's index in the image, and the pair that it ran with.
pub data Check { at: Size, pair: Pair }

pub spec fn Check.is_before(self, other: Check) -> Bool {
  @at < other.at or @at == other.at and index_of(@pair) < index_of(other.pair)
}

// A dispatch that's in progress.
pub type Dispatch { position: Size, inclusive_base: Int }

pub spec fn Dispatch.started_by(self, now: Int) -> Bool { -now <= @inclusive_base <= 0 }

pub type Sites {
  tallies: Map<Check, Figures> = Map(),

  // For each instruction, where its latest check is in the tallies. Most only ever see one pair, so
  // this saves hashing. It's only a guess, which `position_of` tests.
  latest: List<Size>,
}
  claim every _, figures in @tallies { figures.has_run() }

// One figure of one pair, added up over its instructions.
spec fn total_of(tallies: [MapEntry<Check, Figures>], pair: Pair, figure: Figure) -> Int {
  tallies.sum(tally => if tally.key.pair == pair { tally.value.get(figure) } else { 0 })
}

pub spec fn Sites.total(self, pair: Pair, figure: Figure) -> Int {
  total_of(@tallies.entry_list(), pair, figure)
}

// Whether this pair's totals have grown by so much, and no other's have changed.
pub spec fn Sites.adds(self, before: Sites, pair: Pair, added: Figures) -> Bool {
  every other: Pair {
    every figure: Figure {
      @total(other, figure)
        == before.total(other, figure) + if other == pair { added.get(figure) } else { 0 }
    }
  }
}

pub spec fn Sites.pair_of(self, dispatch: Dispatch) -> Pair? {
  if dispatch.position < @tallies.size {
    @tallies.entry_list()[dispatch.position].key.pair
  } else {
    none
  }
}

pub spec fn Sites.keeps_dispatches(self, before: Sites) -> Bool {
  @code_size() == before.code_size() and every dispatch: Dispatch {
    before.pair_of(dispatch) is none or @pair_of(dispatch) == before.pair_of(dispatch)
  }
}

pub spec fn Sites.code_size(self) -> Int { @latest.size }

pub spec fn Sites.is_within(self, now: Int) -> Bool {
  every _, figures in @tallies { figures.is_within(now) }
}

proof fn is_part_of_its_pair(sites: Sites) {
  claim every check, figures in sites.tallies {
    figures.get(:cycles) <= sites.total(check.pair, :cycles)
  }
}

pub fn Sites.new(code_size: Size) -> Sites {
  claim result.code_size() == code_size and result.is_within(0)
  claim every pair: Pair {
    every figure: Figure { result.total(pair, figure) == 0 }
  }

  Sites { latest: List.filled(code_size, 0) }
}

// Returns where a check is in the tallies, and adds it if it's new. The guess is kept up to date.
inline fn position_of(check: Check, edit tallies: Map<Check, Figures>, edit guess: Size) -> Size {
  if guess >= tallies.size or tallies.key_at(guess) != check {
    guess = tallies.position_or_insert(check, Figures {})
  }

  guess
}

pub inline fn Sites.count_direct(edit self, check: Check, now: ProofOnly<Int>) {
  proved require check.at < @code_size() and @is_within(now)
  proved require 0 <= now < Int.max_value() and @total(check.pair, :cycles) <= now
  claim never panics
  claim @adds(old self, check.pair, Figures { direct: 1 })
  claim @keeps_dispatches(old self) and @is_within(now + 1)

  proof is_part_of_its_pair(self)
  position = position_of(check, edit @tallies, edit @latest[check.at])
  @tallies.value_at(position).direct += 1
}

// Counts a dispatch that starts after `now` cycles of the run, and that takes `cycles` itself.
pub fn Sites.enter(edit self, check: Check, now: Int, cycles: Int) -> Dispatch {
  proved require check.at < @code_size() and @is_within(now) and cycles >= 1
  proved require 0 <= now <= Int.max_value() - cycles and @total(check.pair, :cycles) <= now
  claim never panics
  claim @adds(old self, check.pair, Figures { dispatched: 1, indirect_cycles: cycles })
  claim @keeps_dispatches(old self) and @is_within(now + cycles)
  claim @pair_of(result) == check.pair and result.started_by(now)

  position = position_of(check, edit @tallies, edit @latest[check.at])
  Dispatch { position, inclusive_base: @tallies.value_at(position).enter(now, cycles) }
}

// Ends a dispatch, whose handler spent `unchecked` cycles on instructions that check no tags.
pub fn Sites.leave(edit self, dispatch: Dispatch, now: Int, unchecked: Int) {
  proved require @is_within(now) and dispatch.started_by(now) and unchecked >= 0
  proved require @pair_of(dispatch) is some(pair) and @total(pair, :cycles) + unchecked <= now
  claim never panics
  claim (old self).pair_of(dispatch) is some(pair)
    and @adds(old self, pair, Figures { indirect_cycles: unchecked })
  claim @keeps_dispatches(old self) and @is_within(now)

  @tallies.value_at(dispatch.position).leave(dispatch.inclusive_base, now, unchecked)
}

// Returns each check that ran, in order of instruction, left tag and right tag.
pub fn Sites.in_order(self) -> List<MapEntry<Check, Figures>> {
  claim every tally in result { tally.value.has_run() }
  claim every j in 0..result.size {
    every i in 0..j { result[i].key.is_before(result[j].key) }
  }

  claim every pair: Pair {
    every figure: Figure { total_of(result, pair, figure) == @total(pair, figure) }
  }

  var tallies = @tallies.entry_list()
  tallies.sort_by(tally => (tally.key.at, index_of(tally.key.pair)))
  tallies
}
