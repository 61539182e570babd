// The part of a run that's kept in memory. The rest is in a Cursor.
import ../core/execute { WordCount }
import ../core/machine { Options }
import ../core/packed { Packed }
import ../core/records { Records }
import ../core/table { PairIndex }
import ../core/word { Word }
import ./code { Code }
import ./ledger { Ledger, Visit }
import ./slots { Slots, handler_base }

// A handler that's in progress, and the op that's waiting for it.
pub data Frame { caller: Size = 0, visit: Visit = Visit.new() }

pub data State {
  code: read Code,
  options: Options,
  slots: Slots,
  pause_below: Int = 0,  // The hot loop pauses when there's less fuel than this.
  ledger: Ledger = Ledger.new(),

  records: Records = Records.new(),
  results: List<Word> = [],
  free_words: WordCount,

  // The innermost frame is kept apart, so that a dispatch from the program touches no list.
  frame: Frame = Frame {},
  outer_frames: List<Frame> = [],
  saved: List<Packed> = [],
  leaf_caller: Size = 0,
}

// Opens the tally for a pair's first dispatch, or returns none if it has no handler.
pub fn State.open_tally(edit self, pair: PairIndex) -> Int? {
  var route = copy (try @code.routes.get(@code.route_of[pair]))
  route.link.charge.cycles += @options.dispatch_cycles
  route.link.charge.unchecked += @options.dispatch_cycles
  @ledger.open(pair, route)
}

// Handlers all use the same slots, so one that's interrupted saves the registers it still needs.
pub inline fn State.suspend_handler(edit self, op: Size) {
  @outer_frames.push(@frame)
  var kept = @code.sites[op].kept
  while kept != 0 {
    @saved.push(@slots[handler_base + kept.trailing_zeros()])
    kept &= kept - 1
  }
}

pub inline fn State.restore_handler(edit self) {
  var kept = @code.sites[@frame.caller].kept
  while kept != 0 {
    register = kept.bit_width() - 1
    @slots[handler_base + register] = @saved.pop() else panic("each kept register was saved")
    kept ^= u16(1) << register
  }

  @frame = @outer_frames.pop() else panic("each outer handler has a frame")
}
