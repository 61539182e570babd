// The part of a run that changes with every op. Its methods are inlined, so that it stays in the
// host's registers.

part kinds, moves, shadow, steps

import ../core/account
import ../core/instruction { Opcode, Operation, register_count }
import ../core/model { Model, Routine, unchecked_answer }
import ../core/packed { Packed, are_small, is_small, pack, payload_of, tag_of, unpack, with_tag }
import ../core/records { Extent }
import ../core/table { Pair, direct_pair, index_of }
import ./code as translation { Charge, Code, Op, Route, arrives }
import ./counts { Counts }
import ./flow { Flow, RegisterSet, first_of, has, has_effect, may_write, without_first }
import ./fusion
import ./ledger { Books, Ledger, Pending, is_like }
import ./slots { Base, Slot, Slots, handler_base, leaf_base, program_base }
import ./state as stack { Caller, Frame, State, base_for, is_waiting }
import ./values { base_at, is_kept, is_loaded }

// The most ops that one kind covers.
pub const longest_kind = 4

// What a step does besides its opcode's usual work.
pub type Form =
  | single
  | leaf_end        // It's the `resume` of a handler that has no frame.
  | twice           // It also runs the next op, which has the same opcode and record.
  | before_jump_if  // It also runs the jump that alone reads its result.
  | before_jump_unless

pub data Cursor {
  code: read Code,
  next: Size = 0,    // The op that's about to run.
  last: Packed = 0,  // The latest result.

  // The cycles that are left, and the running routine's unchecked ones, as they'll be when the
  // stretches that are under way have finished.
  fuel: Int,
  unchecked: Int,
  shadow: ProofOnly<Shadow>,
}

pub inline fn Cursor.op(self) -> read Op { @code.ops[@next] }

// The operands, in the order that the instruction gave them.
inline fn Cursor.operands(self, state: State) -> (Packed, Packed) {
  (state.slots[@op().b ^ @op().swap], state.slots[@op().c ^ @op().swap])
}

// Returns none if the next op checks no tags.
pub inline fn Cursor.pair(self, state: State) -> Pair? {
  operation = try Operation.all.get(Int(@op().opcode))
  (left, right) = @operands(state)
  Pair { operation, left: tag_of(left), right: tag_of(right) }
}

// Starts the handler for an op that couldn't finish, or gets ready for the op to try again. Returns
// false if there's none, if handlers are at their deepest, or if the fuel doesn't cover a stretch.
pub inline fn Cursor.dispatch(edit self, counts: Counts, edit state: State) -> Bool {
  pair = index_of(@pair(state) else return false)
  tally = state.ledger.find(pair) else {
    is_open = state.options.max_depth > 0 and state.open_tally(pair) is not none
    @last = @left(state)
    return is_open
  }

  is_nested = not @op().is_in_program()
  if is_nested and @depth(state) >= state.options.max_depth { return false }

  route = state.ledger.tallies[tally].route
  if @fuel < route.link.charge.cycles { return false }
  if not route.is_leaf {
    @enter(tally, handler_base, counts, edit state)
    return @fuel >= state.pause_below
  }

  // Nothing can interrupt a leaf that's been paid for, so it needs no frame.
  @pass_operands(leaf_base, edit state)
  state.leaf_caller = @next
  @next = route.link.to
  @fuel -= route.link.charge.cycles
  state.ledger.count_leaf(tally)
  true
}

// How many handlers are in progress.
pub inline fn Cursor.depth(self, state: State) -> Int {
  if @op().is_in_program() { 0 } else { state.outer_frames.size + 1 }
}

// Starts a handler, with its registers at `base`.
pub inline fn Cursor.enter(edit self, tally: Int, base: Slot, counts: Counts, edit state: State) {
  spec model = @shadow.model
  if not @op().is_in_program() {
    state.suspend_handler(
      @next,
      proof_only(
        Caller { routine: model.running, waiting: model.waiting, pending: @shadow.pending }
      ),
    )
  }

  @pass_operands(base, edit state)
  state.frame = Frame { caller: @next, visit: state.ledger.enter(tally, @fuel, @unchecked, counts) }

  link = state.ledger.tallies[tally].route.link
  (@next, @fuel, @unchecked) = (link.to, @fuel - link.charge.cycles, link.charge.unchecked)
}

inline fn Cursor.pass_operands(edit self, base: Slot, edit state: State) {
  (left, right) = @operands(state)
  state.slots[base + 2] = state.slots[@op().stored]
  state.slots[base + 1] = right
  state.slots[base] = left
  @last = left
}

// Ends the running handler, and goes back to the op that it interrupted.
pub inline fn Cursor.leave(edit self, counts: Counts, edit state: State) {
  @unchecked = state.ledger.leave(state.frame.visit, @fuel, @unchecked, counts)
  @next = state.frame.caller
  if not @op().is_in_program() {
    state.restore_handler(proof_only(innermost(@shadow.model.waiting, @shadow.pending)))
  }
}
