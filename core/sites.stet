// Keeps a cost's four figures for each checked instruction, and each pair of tags that ran there.
import ./table { Pair, index_of, pair_count }

// A checked instruction's index in the image, and the pair that it ran with.
pub data Check { at: Size, pair: Pair }

pub data Figures {
  direct: Int = 0,
  dispatched: Int = 0,
  cycles: Int = 0,
  inclusive_cycles: Int = 0,
}

// A dispatch that's in progress.
pub type Entry { position: Size, inclusive_base: Int }

pub type Sites {
  tallies: Map<Check, Figures> = Map(),

  // For each instruction, where its latest check is in the tallies. Most only ever see one pair, so
  // this saves hashing. It's only a guess, which `position` tests.
  latest: List<Size>,
}

pub fn Sites.new(code_size: Size) -> Sites { Sites { latest: List.filled(code_size, 0) } }

inline fn Sites.position(edit self, check: Check) -> Size {
  guess = @latest[check.at]
  if guess < @tallies.size and @tallies.key_at(guess) == check { return guess }

  position = @tallies.position_or_insert(check, Figures {})
  @latest[check.at] = position
  position
}

pub inline fn Sites.count_direct(edit self, check: Check) {
  position = @position(check)
  edit figures = @tallies.value_at(position)
  figures.direct += 1
  figures.cycles += 1
  figures.inclusive_cycles += 1
}

// Counts a dispatch that starts after `now` cycles of the run, and that takes `cycles` itself.
pub fn Sites.enter(edit self, check: Check, now: Int, cycles: Int) -> Entry {
  position = @position(check)
  edit figures = @tallies.value_at(position)
  figures.dispatched += 1
  figures.cycles += cycles
  Entry { position, inclusive_base: figures.inclusive_cycles - now }
}

// Ends a dispatch, whose handler spent `unchecked` cycles on instructions that check no tags.
pub fn Sites.leave(edit self, entry: Entry, now: Int, unchecked: Int) {
  edit figures = @tallies.value_at(entry.position)
  figures.cycles += unchecked

  // This overwrites what the same check added while nested inside, so each cycle is included once.
  figures.inclusive_cycles = entry.inclusive_base + now
}

// Returns each check that ran, in order of instruction, left tag and right tag.
pub fn Sites.in_order(self) -> List<MapEntry<Check, Figures>> {
  var tallies = @tallies.entry_list()
  tallies.sort_by_int(tally => tally.key.at * pair_count + index_of(tally.key.pair))
  tallies
}
