// The part of a run that changes with every op. Its methods are inlined, so that it stays in the
// host's registers.

part kinds, steps

import hint
import ../core/instruction { Operation }
import ../core/packed { Packed, are_small, is_small, pack, payload_of, tag_of, unpack, with_tag }
import ../core/table { Pair, index_of }
import ./code { Code, Op }
import ./counts { Counts }
import ./slots { handler_base }
import ./state { Frame, State }

// The most ops that one kind covers.
pub const longest_kind = 4

pub data Cursor {
  code: read Code,
  next: Size = 0,    // The op that's about to run.
  last: Packed = 0,  // The latest result.

  // The cycles that are left, and the running routine's unchecked ones, as they'll be when the
  // stretches that are under way have finished.
  fuel: Int,
  unchecked: Int,
}

pub inline fn Cursor.op(self) -> read Op { @code.ops[@next] }

// The operands, in the order that the instruction gave them.
inline fn Cursor.operands(self, state: State) -> (Packed, Packed) {
  (state.slots[@op().b ^ @op().swap], state.slots[@op().c ^ @op().swap])
}

// Returns none if the next op checks no tags.
pub inline fn Cursor.pair(self, state: State) -> Pair? {
  operation = try Operation.all.get(Int(@op().opcode))
  (left, right) = @operands(state)
  Pair { operation, left: tag_of(left), right: tag_of(right) }
}

// Starts the handler for an op that couldn't finish. Returns false if there's none, if handlers are
// at their deepest, or if that would leave less fuel than `least_fuel`.
pub inline fn Cursor.dispatch(
  edit self,
  counts: Counts,
  edit state: State,
  least_fuel: Int,
) -> Bool {
  pair = index_of(@pair(state) else return false)
  tally = state.ledger.find(pair) else {
    hint.cold_path()
    state.open_tally(pair) else return false
  }

  handler = state.ledger.tallies[tally].handler
  fuel = @fuel - handler.charge.cycles
  if fuel < least_fuel or state.depth >= state.options.max_depth { return false }

  visit = state.ledger.enter(tally, @fuel, @unchecked, counts)
  state.push_frame(Frame { caller: @next, visit })
  (left, right) = @operands(state)
  inputs = [left, right, state.slots[@op().stored]]
  for register, input in inputs { state.slots[handler_base + register] = input }
  (@next, @last, @fuel, @unchecked) = (handler.to, left, fuel, handler.charge.unchecked)
  true
}

// Ends the running handler, and goes back to the op that it interrupted.
pub inline fn Cursor.leave(edit self, counts: Counts, edit state: State) {
  @unchecked = state.ledger.leave(state.frame.visit, @fuel, @unchecked, counts)
  @next = state.frame.caller
  state.pop_frame()
}
