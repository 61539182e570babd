// The part of a run that changes with every op. Its methods are inlined, so that it stays in the
// host's registers.

part kinds, steps, proofs/calls, proofs/moves, proofs/shadow, proofs/turns

import ../core/account
import ../core/instruction { Opcode, Operation, register_count }
import ../core/model { Model, Routine, unchecked_answer }
import ../core/packed { Packed, are_small, is_small, pack, payload_of, tag_of, unpack, with_tag }
import ../core/records { Extent }
import ../core/table { Pair, direct_pair, index_of }
import ../core/word { Word }
import ./code as translation { Charge, Code, Op, Route, arrives }
import ./counts { Counts }
import ./flow { Flow, RegisterSet, first_of, has, may_write, without_first }
import ./fusion
import ./layout
import ./ledger { Books, Ledger, Pending, is_like, prepaid }
import ./slots { Base, Slot, Slots, handler_base, leaf_base, program_base }
import ./state as stack { Caller, Frame, State, base_for, is_charged, is_waiting }
import ./proofs/values { base_at, is_kept, is_loaded }

// The most ops that one kind covers.
pub const longest_kind = 4

// What a step does besides its opcode's usual work.
pub type Form =
  | single
  | leaf_end        // It's the `resume` of a handler that has no frame.
  | twice           // It also runs the next op, which has the same opcode and record.
  | before_jump_if  // It also runs the jump that alone reads its result.
  | before_jump_unless

pub data Cursor {
  code: read Code,
  next: Size = 0,    // The op that's about to run.
  last: Packed = 0,  // The latest result.

  // The cycles that are left, and the running routine's unchecked ones, as they'll be when the
  // stretches that are under way have finished.
  fuel: Int,
  unchecked: Int,
  shadow: ProofOnly<Shadow>,
}

pub inline fn Cursor.op(self) -> read Op { @code.ops[@next] }

// The operands, in the order that the instruction gave them.
inline fn Cursor.operands(self, state: State) -> (Packed, Packed) {
  (state.slots[@op().b ^ @op().swap], state.slots[@op().c ^ @op().swap])
}

// Returns none if the next op checks no tags.
pub inline fn Cursor.pair(self, state: State) -> Pair? {
  proved require @is_ready(state) and @shadow.is_blocked()
  claim never panics
  claim result == @exact_pair()

  proof reads_operands(self, state)
  operation = try Operation.all.get(Int(@op().opcode))
  (left, right) = @operands(state)
  Pair { operation, left: tag_of(left), right: tag_of(right) }
}

// Starts the handler for an op that couldn't finish, or gets ready for the op to try again. Returns
// false if there's none, if handlers are at their deepest, or if the fuel doesn't cover a stretch.
pub inline fn Cursor.dispatch(edit self, counts: Counts, edit state: State) -> Bool {
  proved require @is_ready(state) and @shadow.is_blocked() and counts == @shadow.counts
  proved require not @shadow.is_walking and @slack() >= 0
  claim never panics
  claim terminates
  claim @is_ready(state) and @continues(old self) and counts == @shadow.counts and @slack() >= 0
  claim if result {
    @work_left() < old @work_left() or state.ledger.tallies.size > old state.ledger.tallies.size
  } else {
    @base() != leaf_base
  }

  proof is_stopped(self, state)
  proof knows_the_fuel(self, state)
  pair = @pair(state) else return false
  tally = state.ledger.find(index_of(pair)) else {
    if state.options.max_depth == 0 { return false }
    opened = state.open_tally(index_of(pair))
    @last = @left(state)
    proof after_opening(old self, old state, self, state, pair, opened)
    return opened is not none
  }

  is_nested = not @op().is_in_program()
  if is_nested and @depth(state) >= state.options.max_depth { return false }

  route = state.ledger.tallies[tally].route
  if @fuel < route.link.charge.cycles { return false }
  proof knows_the_route(self, state, pair, tally)
  if not route.is_leaf {
    @enter(tally, handler_base, counts, edit state)
    return @fuel >= state.pause_below
  }

  // Nothing can interrupt a leaf that's been paid for, so it needs no frame.
  proof reads_operands(self, state)
  @pass_operands(leaf_base, edit state)
  state.leaf_caller = @next
  @next = route.link.to
  @fuel -= route.link.charge.cycles
  state.ledger.count_leaf(tally)
  @shadow = proof_only(@entered(@shadow.pending).settled(@code.flow()))
  proof after_entering_a_leaf(old self, old state, self, state, pair, tally)
  true
}

// How many handlers are in progress.
pub inline fn Cursor.depth(self, state: State) -> Int {
  if @op().is_in_program() { 0 } else { state.outer_frames.size + 1 }
}

// Starts a handler, with its registers at `base`.
pub inline fn Cursor.enter(edit self, tally: Int, base: Slot, counts: Counts, edit state: State) {
  spec route = (old state).ledger.tallies[tally].route
  spec model = (old self).model()

  proved require @may_dispatch(tally, state) and counts == @shadow.counts
  proved require base == base_of(route) and (@shadow.is_walking or not route.is_leaf)
  claim never panics
  claim terminates
  claim @is_beyond(old self, state) and counts == @shadow.counts and @base() == base
  claim @slack() == old @slack() - route.link.charge.cycles
  claim prepaid(@shadow.pending)
    == prepaid(old @shadow.pending) + @code.charge_at(model.running.at + 1).cycles

  proof is_stopped(self, state)
  proof reads_operands(self, state)
  proof waits_at(@code, model.running, @next)
  if not @op().is_in_program() {
    caller: ProofOnly<Caller> = proof_only(
      Caller { routine: model.running, waiting: model.waiting, pending: @shadow.pending }
    )
    state.suspend_handler(@next, caller)
  }

  @pass_operands(base, edit state)
  state.frame = Frame { caller: @next, visit: state.ledger.enter(tally, @fuel, @unchecked, counts) }

  link = state.ledger.tallies[tally].route.link
  (@next, @fuel, @unchecked) = (link.to, @fuel -% link.charge.cycles, link.charge.unchecked)

  spec pair = @exact_pair() else Pair { operation: :add, left: 0, right: 0 }
  spec call = Pending {
    pair,
    visit: state.frame.visit,
    ahead: @code.charge_at(model.running.at + 1),
  }

  @shadow = proof_only(@entered(@shadow.pending + [call]).settled(@code.flow()))
  proof after_entering(old self, old state, self, state, pair, tally, call)
}

inline fn Cursor.pass_operands(edit self, base: Slot, edit state: State) {
  (left, right) = @operands(state)
  state.slots[base + 2] = state.slots[@op().stored]
  state.slots[base + 1] = right
  state.slots[base] = left
  @last = left
}

// Ends the running handler, and goes back to the op that it interrupted.
pub inline fn Cursor.leave(
  edit self,
  counts: Counts,
  edit state: State,
  waiting: ProofOnly<List<Routine>>,
  books: ProofOnly<Books>,
) {
  spec depth = waiting.size - 1
  spec caller = waiting[depth]

  proved require @has_books(state, counts, waiting, books) and depth >= 0
  proved require books.ahead_cycles == 0 and books.ahead_unchecked == 0
  claim never panics
  claim terminates
  claim @has_books(state, counts, waiting[..depth], books.leave())
    and is_waiting(@code, caller, @next)
  claim books.pending[depth].ahead == @code.charge_at(caller.at + 1)
    and base_at(@code.flow(), caller.at) == base_for(depth)
  claim state.differs_only_at(handler_base, old state.slots)
    and (depth == 0 or is_kept(@code.flow(), caller, state.slots))
  claim state.ledger.tallies.size == old state.ledger.tallies.size
  claim if has_routes(old state.ledger, @code, state.options.dispatch_cycles) {
    has_routes(state.ledger, @code, state.options.dispatch_cycles)
  }

  proof stack.pops_a_frame(state, waiting, books.pending)
  proof waits_at(@code, caller, state.frame.caller)
  @unchecked = state.ledger.leave(state.frame.visit, @fuel, @unchecked, counts)
  proof ledger.after_leaving(
    old state.ledger,
    counts,
    @fuel,
    old @unchecked,
    books,
    state.ledger,
    @unchecked,
  )
  @next = state.frame.caller
  if not @op().is_in_program() {
    state.restore_handler(proof_only(innermost(waiting, books.pending)))
  }

  proof if depth == 0 { stack.has_no_frames(state) }
}

// Gives the ledger the counts of direct instructions, after which they have to start again.
pub inline fn Cursor.hand_over(edit self, counts: Counts, edit state: State) {
  proved require @is_ready(state) and counts == @shadow.counts
  claim never panics
  claim terminates
  claim @stands_as(old self, state) and @shadow.counts == Counts {}

  state.ledger.add_direct(counts)
  proof ledger.after_adding(old state.ledger, counts, @fuel, @unchecked, @books(), state.ledger)
  @shadow = proof_only(Shadow { ..@shadow, counts: Counts {} })
  proof after_bookkeeping(old self, old state, self, state)
}
