// A cost's four figures, as the plain machine counts them for each pair and for each row.

pub data Figures {
  direct: Int = 0,
  dispatched: Int = 0,

  // These leave out each direct instruction's one cycle, so the hot loop only adds to one number.
  indirect_cycles: Int = 0,
  indirect_inclusive: Int = 0,
}

pub fn Figures.cycles(self) -> Int { @direct + @indirect_cycles }
pub fn Figures.inclusive_cycles(self) -> Int { @direct + @indirect_inclusive }

// Counts a dispatch that starts after `now` cycles of the run, and that takes `cycles` itself.
// Returns the base that `leave` needs. Until then, each cycle of the run is an inclusive one, so
// the true figure is the base plus the run's cycles.
pub inline fn Figures.enter(edit self, now: Int, cycles: Int) -> Int {
  @dispatched += 1
  @indirect_cycles += cycles
  @inclusive_cycles() - now
}

// Ends a dispatch, whose handler spent `unchecked` cycles on instructions that check no tags.
pub inline fn Figures.leave(edit self, inclusive_base: Int, now: Int, unchecked: Int) {
  @indirect_cycles += unchecked

  // This overwrites what was added while nested inside, so each cycle is included once.
  @indirect_inclusive = inclusive_base + now - @direct
}

// The figures that add up from a pair's rows to its cost. Inclusive cycles don't, since one row may
// be nested in another.
pub spec type Figure = direct | dispatched | cycles

pub spec fn Figures.get(self, figure: Figure) -> Int {
  match figure {
    :direct => @direct
    :dispatched => @dispatched
    :cycles => @direct + @indirect_cycles
  }
}

pub spec fn Figures.has_run(self) -> Bool {
  0 <= @direct and 0 <= @dispatched <= @indirect_cycles and 0 < @direct + @dispatched
}

// Whether no figure is ahead of the run's cycles, so that none can overflow.
pub spec fn Figures.is_within(self, now: Int) -> Bool {
  0 <= @direct <= now
    and 0 <= @indirect_cycles <= now - @direct
    and 0 <= @direct + @indirect_inclusive <= now
}
